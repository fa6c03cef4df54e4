// One seller's proposed changes. A draft may be in any state while it's being edited, so windows
// can be loaded in any order. It's checked as a whole when it's committed.
import ./changes { Changes }
import ./fault { Fault }
import ./history
import ./plan { Aim, Level, Picture, Plan }
import ./projection
import ./refusal { Refusal }
import ./satellite { Satellite }
import ./spans { Span }
import ./units { ByteRate, Joules, Name, Second, Watts }

// A CHARGE can't be committed once it's older than this many seconds.
const max_reading_age = 60

pub type Kind = sun | contact | target | picture

pub type Edit =
  | satellite(Satellite)
  | charge(Joules)
  | sun(Span<Watts>)
  | contact(Span<ByteRate>)
  | target(Span<Aim>)
  | drop(Kind, Name)
  | undo(Kind, Name)

data Refit { before: Satellite, after: Satellite }

// `readings` and `drained` are the committed plan's counts when this one was given.
data Reading { charge: Joules, at: Second, readings: Int, drained: Int }

// The battery holds at least this much by a later level. What the sun has given meanwhile isn't
// added, since the battery may have been full.
fn Reading.left_at(self, level: Level) -> Joules {
  (@charge - (level.drained - @drained)).clamp(0, @charge)  // The clock may have been set back.
}

pub type Draft {
  seller: Name,
  refit: Refit? = none,
  reading: Reading? = none,
  sunlight: Changes<Watts> = Changes.new(),
  contacts: Changes<ByteRate> = Changes.new(),
  views: Changes<Aim> = Changes.new(),
  pictures: Changes<Picture> = Changes.new(),
}

pub fn Draft.new(seller: Name) -> Draft { Draft { seller } }

pub fn Draft.apply(edit self, committed: Plan, change: Edit, now: Second) {
  // An edit that's refused leaves the draft as it was.
  claim if fails { identical(self, old self) }

  match change {
    :satellite(after) => @refit = Refit { before: committed.satellite, after }
    :charge(charge) => @reading = Reading {
      charge,
      at: now,
      readings: committed.readings,
      drained: history.as_of(committed, now).opening.drained,
    }
    :sun(window) => @sunlight.put(committed.sunlight, window)
    :contact(window) => @contacts.put(committed.contacts, window)
    :target(window) => @views.put(committed.views, window)
    :drop(:sun, name) => @sunlight.remove(committed.sunlight, name)
    :drop(:contact, name) => @drop_contact(committed, name, now)
    :drop(:target, name) => @views.remove(committed.views, name)
    :drop(:picture, name) => @drop_picture(history.as_of(committed, now), name)
    :undo(:sun, name) => @sunlight.undo(name)
    :undo(:contact, name) => @contacts.undo(name)
    :undo(:target, name) => @views.undo(name)
    :undo(:picture, name) => @pictures.undo(name)
  }
}

// Refuses at once if pictures depend on the contact. Another fault can hide that, or a picture can
// be committed later, and then it's the commit that's refused.
fn Draft.drop_contact(edit self, committed: Plan, name: Name, now: Second) {
  var without = self
  without.contacts.remove(committed.contacts, name)
  if without.fault(committed, now) is some(fault) and fault is :late(_) | :storage(_) {
    if @fault(committed, now) != fault { fail fault }
  }

  self = without
}

// Returns none if there's no fault, or if a conflict leaves no plan to check.
fn Draft.fault(self, committed: Plan, now: Second) -> Fault? {
  proposal = @proposal(committed, now) catch _ { return none }
  _ = projection.check(proposal) catch fault { return fault }
  none
}

fn Draft.drop_picture(edit self, current: Plan, name: Name) {
  picture = @pictures.get(current.pictures, name) else fail Refusal.missing(name)
  if picture.what.seller != @seller { fail Refusal.not_yours(name) }
  if history.has_begun(current, picture) { fail Refusal.past(name) }
  @pictures.remove(current.pictures, name)
}

// Adds a picture that has been placed in this draft's proposal.
pub fn Draft.add_picture(edit self, proposal: Plan, picture: Span<Picture>) {
  check_room_for(proposal, picture.name)
  @pictures.put(proposal.pictures, picture)
}

pub fn check_room_for(proposal: Plan, name: Name) {
  if proposal.pictures.any(picture => picture.name == name) { fail Refusal.exists(name) }
  if proposal.pictures.size >= changes.max_spans { fail Refusal.full }
}

pub fn Draft.check_reading_is_fresh(self, now: Second) {
  if @reading is some(reading) and now - reading.at > max_reading_age { fail Refusal.stale_charge }
}

// Returns the plan as it would be if the draft were committed now. It has yet to be checked.
pub fn Draft.proposal(self, committed: Plan, now: Second) -> Plan {
  current = history.as_of(committed, now)
  if @refit is some(refit) and refit.before != current.satellite {
    fail Refusal.conflict("satellite")
  }

  if @reading is some(reading) and reading.readings != current.readings {
    fail Refusal.conflict("charge")
  }

  opens = current.opening.at
  charge = @reading?.left_at(current.opening) else current.opening.charge
  proposal = Plan {
    ..current,
    satellite: @refit?.after else current.satellite,
    opening: Level { ..current.opening, charge },
    is_charge_known: current.is_charge_known or @reading is not none,
    readings: current.readings + if @reading is none { 0 } else { 1 },
    sunlight: @sunlight.laid_over(current.sunlight, opens),
    contacts: @contacts.laid_over(current.contacts, opens),
    views: @views.laid_over(current.views, opens),
    // A picture whose time has passed is refused below, and not quietly left out like a window.
    pictures: @pictures.laid_over(current.pictures),
  }

  history.check_same_past(current, proposal)
  proposal
}
