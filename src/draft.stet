// One seller's proposed changes. A draft may be in any state while it's being edited, so windows
// can be loaded in any order. It's checked as a whole when it's committed.
import ./changes { Changes }
import ./history
import ./plan { Aim, Level, Plan }
import ./refusal { Refusal }
import ./satellite { Satellite }
import ./spans { Span }
import ./units { ByteRate, Joules, Name, Second, Watts }

pub type Kind = sun | contact | target

pub type Edit =
  | satellite(Satellite)
  | charge(Joules)
  | sun(Span<Watts>)
  | contact(Span<ByteRate>)
  | target(Span<Aim>)
  | drop(Kind, Name)
  | undo(Kind, Name)

data Refit { before: Satellite, after: Satellite }

pub type Draft {
  refit: Refit? = none,
  charge: Joules? = none,
  sunlight: Changes<Watts> = Changes.new(),
  contacts: Changes<ByteRate> = Changes.new(),
  views: Changes<Aim> = Changes.new(),
}

pub fn Draft.new() -> Draft { Draft {} }

// An edit that's refused leaves the draft as it was.
pub fn Draft.apply(edit self, committed: Plan, change: Edit) {
  match change {
    :satellite(after) => @refit = Refit { before: committed.satellite, after }
    :charge(joules) => @charge = joules
    :sun(window) => @sunlight.put(committed.sunlight, window)
    :contact(window) => @contacts.put(committed.contacts, window)
    :target(window) => @views.put(committed.views, window)
    :drop(:sun, name) => @sunlight.remove(committed.sunlight, name)
    :drop(:contact, name) => @contacts.remove(committed.contacts, name)
    :drop(:target, name) => @views.remove(committed.views, name)
    :undo(:sun, name) => @sunlight.undo(name)
    :undo(:contact, name) => @contacts.undo(name)
    :undo(:target, name) => @views.undo(name)
  }
}

// Returns the plan as it would be if the draft were committed now. It has yet to be checked.
pub fn Draft.proposal(self, committed: Plan, now: Second) -> Plan {
  current = history.as_of(committed, now)
  if @refit is some(refit) and refit.before != current.satellite {
    fail Refusal.conflict("satellite")
  }

  opens = current.opening.at
  Plan {
    ..current,
    satellite: @refit?.after else current.satellite,
    opening: Level { ..current.opening, charge: @charge else current.opening.charge },
    is_charge_known: current.is_charge_known or @charge is not none,
    sunlight: @sunlight.laid_over(current.sunlight, opens),
    contacts: @contacts.laid_over(current.contacts, opens),
    views: @views.laid_over(current.views, opens),
  }
}
