// Why a plan can't be flown. The client gets "ERR" and this text.
import ./units { Name, Second }

pub type Fault =
  | overlap(Name, Name)  // Two sunlight windows overlap, or two contacts do.
  | no_charge            // Nobody has said how much the battery holds now.
  | overcharged          // It's said to hold more than it can.
  | battery(Second)      // The charge is below the reserve at this time.

pub Fault is Shown {
  fn text(self) -> Text {
    match self {
      :overlap(first, second) => "overlap {first} {second}"
      :no_charge => "no-charge"
      :overcharged => "overcharged"
      :battery(at) => "battery {units.time_text(at)}"
    }
  }
}
