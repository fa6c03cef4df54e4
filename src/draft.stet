// One seller's proposed changes. A draft may be in any state while it's being edited, so windows
// can be loaded in any order. It's checked as a whole when it's committed.
import ./changes { Changes }
import ./contact_changes { ContactChanges }
import ./fault { Fault }
import ./history
import ./physics
import ./picture_changes { PictureChanges }
import ./plan {
  Aim, Level, Picture, Plan, are_one_sale, is_move, is_same_but_for_due, moved, with_due,
}
import ./projection
import ./reading { Reading }
import ./refit { Move }
import ./refusal { Refusal }
import ./satellite { Satellite }
import ./spans { Span }
import ./units { ByteRate, Joules, Name, Second, Watts }

pub type Kind = sun | contact | target | picture

// What SATELLITE gives. With `keeps_margin`, the margin was left out, and stays as it is.
pub data GivenSatellite { satellite: Satellite, keeps_margin: Bool = false }

pub type Edit =
  | satellite(GivenSatellite)
  | charge(Joules)
  | sun(Span<Watts>)
  | contact(Span<ByteRate>)
  | target(Span<Aim>)
  | due(Name, Second)
  | drop(Kind, Name)
  | undo(Kind, Name)
  | undo_satellite

// `before` is what was committed when the draft first gave a satellite.
data SatelliteChange { before: Satellite, after: Satellite }

pub type Draft {
  pub readonly seller: Name,
  satellite: SatelliteChange? = none,
  reading: Reading? = none,
  sunlight: Changes<Watts> = Changes.new(),
  contacts: ContactChanges = ContactChanges.new(),
  views: Changes<Aim> = Changes.new(),
  pictures: PictureChanges = PictureChanges.new(),
}
  // A draft only ever replaces or removes its own seller's pictures. It may move anyone's.
  claim every picture: Span<Picture> {
    if @pictures.changes.saw(picture) and picture.what.seller != @seller {
      @pictures.changes.wanted(picture.name) is some(to) and is_move(picture, to)
    }
  }

pub fn Draft.new(seller: Name) -> Draft { Draft { seller } }

spec fn Draft.touches(self, kind: Kind, name: Name) -> Bool {
  match kind {
    :sun => @sunlight.touches(name)
    :contact => @contacts.changes.touches(name)
    :target => @views.touches(name)
    :picture => @pictures.changes.touches(name)
  }
}

spec fn Edit.is_about(self, kind: Kind, name: Name) -> Bool {
  match self {
    :sun(window) => kind is :sun and name == window.name
    :contact(window) => kind is :contact and name == window.name
    :target(window) => kind is :target and name == window.name
    :due(its_name, _) => kind is :picture and name == its_name
    :drop(its_kind, its_name) => kind == its_kind and name == its_name
    :satellite(_) | :charge(_) | :undo(_, _) | :undo_satellite => false
  }
}

pub fn Draft.apply(edit self, committed: Plan, change: Edit, now: Second) {
  // An edit that's refused leaves the draft as it was.
  claim if fails { identical(self, old self) }

  // An edit touches only what it names.
  claim change is :satellite(_) | :undo_satellite or @satellite == old @satellite
  claim change is :charge(_) or @reading == old @reading
  claim every kind: Kind {
    every name: Name {
      if @touches(kind, name) {
        (old self).touches(kind, name) or change.is_about(kind, name)
      }
    }
  }

  // No edit moves a picture (rule 9), and DUE changes just the due time of one (rule 11).
  claim every picture: Span<Picture> {
    if @has_picture(picture) and not (old self).has_picture(picture) {
      change == :due(picture.name, picture.what.due)
        and picture.what.seller == @seller
        and any was: Span<Picture> {
          is_same_but_for_due(was, picture) and (old self).shows_picture(committed, was)
        }
    }
  }

  // DUE does give that time, and leaves the rest of the draft alone.
  claim if succeeds and change is :due(name, due) {
    @pictures.changes.wanted(name)?.what.due == due
      and identical(self, Draft { ..old self, pictures: @pictures })
      and identical(@pictures.ordered, old @pictures.ordered)
      and every other: Name {
        other == name or @pictures.changes.agree_on(old @pictures.changes, other)
      }
  }

  // As with a window, a second edit doesn't count as having seen what was committed since the
  // first.
  claim if (old @satellite) is some(earlier) and @satellite is some(made) {
    made.before == earlier.before
  }

  // Only UNDO lets a draft off a drop's deadline.
  claim every name: Name {
    every time: Int {
      if (old self).is_too_late(name, time) {
        @is_too_late(name, time) or change == :undo(:contact, name)
      }
    }
  }

  match change {
    :satellite(given) => {
      var after = given.satellite
      if given.keeps_margin {
        after.margin = @satellite?.after.margin else committed.satellite.margin
      }

      @satellite = SatelliteChange { before: @satellite?.before else committed.satellite, after }
    }
    :charge(charge) => @reading = Reading(charge, history.as_of(committed, now), now)
    :sun(window) => @sunlight.put(committed.sunlight, window)
    :contact(window) => @contacts.put(committed, window)
    :target(window) => @views.put(committed.views, window)
    :due(name, due) => @pictures.set_due(history.as_of(committed, now), name, due, @seller)
    :drop(:sun, name) => @sunlight.remove(committed.sunlight, name)
    :drop(:contact, name) => @drop_contact_unless_needed(committed, name, now)
    :drop(:target, name) => @views.remove(committed.views, name)
    :drop(:picture, name) => @pictures.drop(history.as_of(committed, now), name, @seller)
    :undo(:sun, name) => @sunlight.undo(name)
    :undo(:contact, name) => @contacts.undo(name)
    :undo(:target, name) => @views.undo(name)
    :undo(:picture, name) => @pictures.undo(name)
    :undo_satellite => {
      if @satellite is none { fail Refusal.missing("satellite") }
      @satellite = none
    }
  }
}

// Refuses at once if pictures depend on the contact. Another fault can hide that, or a picture can
// be committed later, and then it's the commit that's refused.
fn Draft.drop_contact_unless_needed(edit self, committed: Plan, name: Name, now: Second) {
  contact = @contacts.changes.get(committed.contacts, name) else fail Refusal.missing(name)
  var without = self
  without.contacts.drop(committed, name, now)
  if without.fault(committed, now) is some(fault) and @could_mend(committed, fault, contact.start) {
    if @fault(committed, now) != fault { fail fault }
  }

  self = without
}

// A contact can only help a picture that's due, or storage that overfills, after it has started.
fn Draft.could_mend(self, committed: Plan, fault: Fault, contact_start: Second) -> Bool {
  match fault {
    :late(name) => {
      picture =
        @pictures.changes.get(committed.pictures, name) else panic("the draft's plan has it")
      picture.what.due > contact_start
    }
    :storage(at) => at > contact_start
    else => false
  }
}

// By this time, it's too late to commit the draft's drop of this contact.
pub spec fn Draft.is_too_late(self, contact: Name, time: Int) -> Bool {
  @contacts.is_too_late(contact, time)
}

// Returns none if there's no fault, or if a conflict leaves no plan to check.
fn Draft.fault(self, committed: Plan, now: Second) -> Fault? {
  proposal = @proposal(committed, now) catch _ { return none }
  _ = projection.check(proposal) catch fault { return fault }
  none
}

pub spec fn Draft.has_picture(self, picture: Span<Picture>) -> Bool {
  @pictures.changes.wants(picture)
}

// The picture is the draft's own version, or else a committed one that it hasn't touched.
spec fn Draft.shows_picture(self, committed: Plan, picture: Span<Picture>) -> Bool {
  if @pictures.changes.touches(picture.name) {
    @has_picture(picture)
  } else {
    committed.pictures.has(picture)
  }
}

// Adds a picture that has been placed in this draft's proposal.
pub fn Draft.add_picture(edit self, proposal: Plan, picture: Span<Picture>) {
  claim if succeeds { @has_picture(picture) }
  claim every other: Span<Picture> {
    if @has_picture(other) { other == picture or (old self).has_picture(other) }
  }

  claim identical(self, Draft { ..old self, pictures: @pictures })
  claim every name: Name {
    name == picture.name or @pictures.changes.touches(name) == (old @pictures).changes.touches(name)
  }

  check_room_for(proposal, picture.name)
  @pictures.order(proposal, picture)
}

pub fn check_room_for(proposal: Plan, name: Name) {
  if proposal.pictures.any(picture => picture.name == name) { fail Refusal.exists(name) }
  if proposal.pictures.size >= changes.max_spans { fail Refusal.full }
}

pub fn Draft.check_reading_is_fresh(self, now: Second) {
  if @reading is some(reading) { reading.check_is_fresh(now) }
}

// Returns the plan as it would be if the draft were committed now. It has yet to be checked.
pub fn Draft.proposal(self, committed: Plan, now: Second) -> Plan {
  spec is_usual = succeeds and physics.is_flyable(committed) and committed.has_own_names()

  claim if succeeds { result.opening.at == max(now, committed.opening.at) }
  claim if is_usual { result.has_own_names() }
  claim if succeeds { @is_saved_in(committed, result) }
  claim if succeeds and result.is_charge_known and @reading is none {
    @knows_the_charge(committed, now)
  }

  claim if is_usual { @keeps_the_rest(committed, result) }
  claim if is_usual { @has_seen(committed, result.opening.at) }
  claim if is_usual { history.keeps_the_past(committed, result) }
  claim if succeeds {
    every name: Name { not @is_too_late(name, result.opening.at) }
  }

  current = history.as_of(committed, now)
  proposal = @laid_over(current, committed.horizon())
  history.check_same_past(current, proposal)
  proposal
}

// `current` is what's left of the committed plan, which ended at `horizon`.
fn Draft.laid_over(self, current: Plan, horizon: Second) -> Plan {
  if @satellite is some(change) and change.before != current.satellite {
    fail Refusal.conflict("satellite")
  }

  if @reading is some(reading) { reading.check_no_conflict(current) }

  opens = current.opening.at
  var proposal = Plan {
    ..current,
    satellite: @satellite?.after else current.satellite,
    sunlight: @sunlight.laid_over(current.sunlight, opens),
    contacts: @contacts.changes.laid_over(current.contacts, opens),
    views: @views.laid_over(current.views, opens),
    // A picture whose time has passed is refused later, and not quietly left out like a window.
    pictures: @pictures.changes.laid_over(current.pictures),
  }

  if @reading is some(reading) { reading.put_into(edit proposal, horizon) }

  // A conflict comes first, since a contact that a colleague has moved may not have begun at all.
  @contacts.check_drops_are_in_time(opens)
  proposal
}

// ## Refitting

pub data Refitted { draft: Draft, moves: List<Move> }

// Returns the draft without this contact, and with its pictures moved so that it can be flown.
pub fn Draft.refitted(self, committed: Plan, contact: Name?, now: Second) -> Refitted {
  // Only starts and rolls change, and only as the moves say (rule 9).
  claim if succeeds {
    every move in result.moves { is_move(move.from, move.to) }
  }

  claim if succeeds { changes_only(@pictures, result.draft.pictures, result.moves) }
  claim if succeeds {
    identical(self, Draft { ..result.draft, contacts: @contacts, pictures: @pictures })
  }

  // A plan that passes CHECK is left alone (rule 10).
  claim if contact is none and @passes_check(committed, now) {
    succeeds and result.moves.is_empty() and identical(result.draft, self)
  }

  var edited = self
  if contact is some(name) { edited.contacts.drop(committed, name, now) }

  // Every picture would be kept, and this finds that out with one projection.
  if edited.passes_check(committed, now) { return Refitted { draft: edited, moves: [] } }

  current = history.as_of(committed, now)
  proposal = edited.laid_over(current, committed.horizon())
  begun = history.names_begun(current)
  fixed = Plan { ..proposal, pictures: proposal.pictures.filter(it => begun.has(it.name)) }
  history.check_same_past(current, fixed)

  moves =
    refit.put_back(fixed, proposal.pictures.filter(it => not begun.has(it.name)), @pictures.ordered)
  for move in moves {
    invariant changes_only(@pictures, edited.pictures, moves)

    edited.pictures.make_move(current, move)
  }

  Refitted { draft: edited, moves }
}

// Under each name, the draft has what it had or what a move gave it. So no picture is dropped, and
// its own orders are the same ones.
spec fn changes_only(before: PictureChanges, after: PictureChanges, moves: [Move]) -> Bool {
  (was, now) = (before.changes, after.changes)
  identical(after.ordered, before.ordered) and every name: Name {
    (now.touches(name) == was.touches(name) and now.wanted(name) == was.wanted(name))
      or any move in moves { now.wanted(name) == move.to }
  }
}

pub fn Draft.passes_check(self, committed: Plan, now: Second) -> Bool {
  _ = projection.check(@proposal(committed, now)) catch _ { return false }
  true
}

// ## What a commit owes the draft, and everyone else (rule 6)

// All that the draft asks for is in the plan, apart from windows that are over.
pub spec fn Draft.is_saved_in(self, before: Plan, after: Plan) -> Bool {
  now = after.opening.at
  @sunlight.are_made_in(after.sunlight, now)
    and @contacts.changes.are_made_in(after.contacts, now)
    and @views.are_made_in(after.views, now)
    and @pictures.changes.are_made_in(after.pictures, 0)
    and (@satellite is none or @satellite?.after == after.satellite)
    and match @reading {
      none => true
      some(reading) =>
        has_charge_of(reading, before, after) and after.readings == reading.charge_commits + 1
    }
}

pub spec fn Draft.knows_the_charge(self, before: Plan, now: Int) -> Bool {
  match @reading {
    some(reading) => now <= reading.at + 60
    none => before.is_charge_known and now <= before.horizon()
  }
}

// The charge has lost what the plan drained, and the most that any seconds past its horizon can
// have. It has gained no more than the sun gave, and no gain has overcharged it.
spec fn has_charge_of(given: Reading, before: Plan, after: Plan) -> Bool {
  level = after.opening
  seconds_past = min(level.at - given.at, level.at - before.horizon())
  watts = after.satellite.idle + after.satellite.radio
  left = given.charge - max(level.drained - given.drained, 0) - max(seconds_past, 0) * watts
  max(left, 0) <= level.charge <= max(left + max(level.gained - given.gained, 0), 0)
    and level.charge <= max(left, after.satellite.battery)
}

// What the draft doesn't touch is as it was, apart from what time does to it.
pub spec fn Draft.keeps_the_rest(self, before: Plan, after: Plan) -> Bool {
  now = after.opening.at
  @sunlight.keep_the_rest(before.sunlight, after.sunlight, now)
    and @contacts.changes.keep_the_rest(before.contacts, after.contacts, now)
    and @views.keep_the_rest(before.views, after.views, now)
    and every i, picture in before.pictures {
      @pictures.changes.touches(picture.name) or history.keeps_picture(before, after, i)
    }
    and every picture in after.pictures {
      @pictures.changes.touches(picture.name) or before.pictures.has(picture)
    }
    and (@satellite is not none or after.satellite == before.satellite)
    and (@reading is not none or after.readings == before.readings)
    and (now > before.horizon() or @keeps_levels(before, after.opening))
}

spec fn Draft.keeps_levels(self, before: Plan, level: Level) -> Bool {
  level.captured == physics.captured_at(before, level.at)
    and level.delivered == physics.delivered_at(before, level.at)
    and level.drained == physics.drained_at(before, level.at)
    and level.gained == physics.gained_at(before, level.at)
    and (@reading is not none or level.charge == physics.charge_at(before, level.at))
}

// Whatever the draft touches is still as it was when the draft touched it.
pub spec fn Draft.has_seen(self, before: Plan, now: Int) -> Bool {
  @sunlight.have_seen(before.sunlight, now)
    and @contacts.changes.have_seen(before.contacts, now)
    and @views.have_seen(before.views, now)
    and every i, picture in before.pictures {
      not @pictures.changes.touches(picture.name)
        or @pictures.changes.saw(picture)
        or physics.has_arrived(before, i, now)
    }
    and every picture: Span<Picture> {
      not @pictures.changes.saw(picture) or before.pictures.has(picture)
    }
    and (@satellite is none or @satellite?.before == before.satellite)
    and (@reading is none or @reading?.charge_commits == before.readings)
}
