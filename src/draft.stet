// One seller's proposed changes. A draft may be in any state while it's being edited, so windows
// can be loaded in any order. It's checked as a whole when it's committed.
import ./changes { Changes }
import ./plan { Aim, Plan }
import ./satellite { Satellite }
import ./spans { Span }
import ./units { ByteRate, Name, Watts }
import ./refusal { Refusal }

pub type Kind = sun | contact | target

pub type Edit =
  | satellite(Satellite)
  | sun(Span<Watts>)
  | contact(Span<ByteRate>)
  | target(Span<Aim>)
  | drop(Kind, Name)
  | undo(Kind, Name)

data Refit { before: Satellite, after: Satellite }

pub type Draft {
  refit: Refit? = none,
  sunlight: Changes<Watts> = Changes.new(),
  contacts: Changes<ByteRate> = Changes.new(),
  views: Changes<Aim> = Changes.new(),
}

pub fn Draft.new() -> Draft { Draft {} }

// An edit that's refused leaves the draft as it was.
pub fn Draft.apply(edit self, committed: Plan, change: Edit) {
  match change {
    :satellite(after) => @refit = Refit { before: committed.satellite, after }
    :sun(window) => @sunlight.put(committed.sunlight, window)
    :contact(window) => @contacts.put(committed.contacts, window)
    :target(window) => @views.put(committed.views, window)
    :drop(:sun, name) => @sunlight.remove(committed.sunlight, name)
    :drop(:contact, name) => @contacts.remove(committed.contacts, name)
    :drop(:target, name) => @views.remove(committed.views, name)
    :undo(:sun, name) => @sunlight.undo(name)
    :undo(:contact, name) => @contacts.undo(name)
    :undo(:target, name) => @views.undo(name)
  }
}

// Returns the plan as it would be if the draft were committed. It has yet to be checked.
pub fn Draft.proposal(self, committed: Plan) -> Plan {
  if @refit is some(refit) and refit.before != committed.satellite {
    fail Refusal.conflict("satellite")
  }

  Plan {
    satellite: @refit?.after else committed.satellite,
    sunlight: @sunlight.laid_over(committed.sunlight),
    contacts: @contacts.laid_over(committed.contacts),
    views: @views.laid_over(committed.views),
  }
}
