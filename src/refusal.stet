// Why a request was refused. The client gets "ERR" and this text.
import ./units { Name, Second }

pub type Refusal =
  | unknown          // There's no such command, or it has the wrong number of arguments.
  | bad(Text)        // The argument for this field is malformed or out of range.
  | no_draft         // The command needs a BEGIN first.
  | in_draft         // A draft is open already.
  | no_cursor        // FETCH needs a TIMELINE first.
  | missing(Name)    // Nothing of that kind has this name, or the contact is over.
  | exists(Name)     // A picture already has this name.
  | not_yours(Name)  // Someone else sold this picture.
  | past(Name)       // This picture, its turn or this contact would change after it has begun.
  | stale_charge     // The draft's CHARGE was given too long ago to commit.
  | timeout          // The search for a time to take a picture took too long.
  | conflict(Name)   // This has changed in the committed plan since the draft touched it.
  | full             // The plan or the draft holds as much as it may.
  | clock(Second)    // The clock is too far behind the last commit, which was at this time.

pub Refusal is Shown {
  fn text(self) -> Text {
    match self {
      :unknown => "unknown"
      :bad(field) => "bad {field}"
      :no_draft => "no-draft"
      :in_draft => "in-draft"
      :no_cursor => "no-cursor"
      :missing(name) => "missing {name}"
      :exists(name) => "exists {name}"
      :not_yours(name) => "not-yours {name}"
      :past(name) => "past {name}"
      :stale_charge => "stale-charge"
      :timeout => "timeout"
      :conflict(name) => "conflict {name}"
      :full => "full"
      :clock(at) => "clock {units.time_text(at)}"
    }
  }
}
