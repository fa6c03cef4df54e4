// One seller's proposed changes. A draft may be in any state while it's being edited, so windows
// can be loaded in any order. It's checked as a whole when it's committed.
//
// This file has the draft and its edits. Its parts have the plan that it proposes, what REFIT does
// to it, and the terms in which a commit's claims are stated.
part draft/proposal, draft/refitting, draft/promises

import ./changes { Changes }
import ./contact_changes { ContactChanges }
import ./fault { Fault }
import ./history
import ./physics
import ./picture_changes { PictureChanges }
import ./plan { Aim, Level, Picture, Plan, is_move, is_same_but_for_due }
import ./projection
import ./reading { Reading }
import ./refit { Move }
import ./refusal { Refusal }
import ./satellite { Satellite }
import ./spans { Span }
import ./units { ByteRate, Joules, Name, Second, Watts }

pub type Kind = sun | contact | target | picture

// What SATELLITE gives. With `keeps_margin`, the margin was left out, and stays as it is.
pub data GivenSatellite { satellite: Satellite, keeps_margin: Bool = false }

pub type Edit =
  | satellite(GivenSatellite)
  | charge(Joules)
  | sun(Span<Watts>)
  | contact(Span<ByteRate>)
  | target(Span<Aim>)
  | due(Name, Second)
  | drop(Kind, Name)
  | undo(Kind, Name)
  | undo_satellite

// `before` is what was committed when the draft first gave a satellite.
data SatelliteChange { before: Satellite, after: Satellite }

pub type Draft {
  pub readonly seller: Name,
  satellite: SatelliteChange? = none,
  reading: Reading? = none,
  sunlight: Changes<Watts> = Changes.new(),
  contacts: ContactChanges = ContactChanges.new(),
  views: Changes<Aim> = Changes.new(),
  pictures: PictureChanges = PictureChanges.new(),
}
  // A draft only ever replaces or removes its own seller's pictures. It may move anyone's.
  claim every picture: Span<Picture> {
    if @pictures.changes.saw(picture) and picture.what.seller != @seller {
      @pictures.changes.wanted(picture.name) is some(to) and is_move(picture, to)
    }
  }

pub fn Draft.new(seller: Name) -> Draft { Draft { seller } }

// ## Edits

spec fn Draft.touches(self, kind: Kind, name: Name) -> Bool {
  match kind {
    :sun => @sunlight.touches(name)
    :contact => @contacts.changes.touches(name)
    :target => @views.touches(name)
    :picture => @pictures.changes.touches(name)
  }
}

spec fn Edit.is_about(self, kind: Kind, name: Name) -> Bool {
  match self {
    :sun(window) => kind is :sun and name == window.name
    :contact(window) => kind is :contact and name == window.name
    :target(window) => kind is :target and name == window.name
    :due(its_name, _) => kind is :picture and name == its_name
    :drop(its_kind, its_name) => kind == its_kind and name == its_name
    :satellite(_) | :charge(_) | :undo(_, _) | :undo_satellite => false
  }
}

pub fn Draft.apply(edit self, committed: Plan, change: Edit, now: Second) {
  // An edit that's refused leaves the draft as it was.
  claim if fails { identical(self, old self) }

  // An edit touches only what it names.
  claim change is :satellite(_) | :undo_satellite or @satellite == old @satellite
  claim change is :charge(_) or @reading == old @reading
  claim every kind: Kind {
    every name: Name {
      if @touches(kind, name) {
        (old self).touches(kind, name) or change.is_about(kind, name)
      }
    }
  }

  // No edit moves a picture (rule 9), and DUE changes just the due time of one (rule 11).
  claim every picture: Span<Picture> {
    if @has_picture(picture) and not (old self).has_picture(picture) {
      change == :due(picture.name, picture.what.due)
        and picture.what.seller == @seller
        and any was: Span<Picture> {
          is_same_but_for_due(was, picture) and (old self).shows_picture(committed, was)
        }
    }
  }

  // DUE does give that time, and leaves the rest of the draft alone.
  claim if succeeds and change is :due(name, due) {
    @pictures.changes.wanted(name)?.what.due == due
      and identical(self, Draft { ..old self, pictures: @pictures })
      and identical(@pictures.ordered, old @pictures.ordered)
      and every other: Name {
        other == name or @pictures.changes.agree_on(old @pictures.changes, other)
      }
  }

  // As with a window, a second edit doesn't count as having seen what was committed since the
  // first.
  claim if (old @satellite) is some(earlier) and @satellite is some(made) {
    made.before == earlier.before
  }

  // Only UNDO lets a draft off a drop's deadline.
  claim every name: Name {
    every time: Int {
      if (old self).is_too_late(name, time) {
        @is_too_late(name, time) or change == :undo(:contact, name)
      }
    }
  }

  match change {
    :satellite(given) => {
      var after = given.satellite
      if given.keeps_margin {
        after.margin = @satellite?.after.margin else committed.satellite.margin
      }

      @satellite = SatelliteChange { before: @satellite?.before else committed.satellite, after }
    }
    :charge(charge) => @reading = Reading(charge, history.as_of(committed, now), now)
    :sun(window) => @sunlight.put(committed.sunlight, window)
    :contact(window) => @contacts.put(committed, window)
    :target(window) => @views.put(committed.views, window)
    :due(name, due) => @pictures.set_due(history.as_of(committed, now), name, due, @seller)
    :drop(:sun, name) => @sunlight.remove(committed.sunlight, name)
    :drop(:contact, name) => @drop_contact_unless_needed(committed, name, now)
    :drop(:target, name) => @views.remove(committed.views, name)
    :drop(:picture, name) => @pictures.drop(history.as_of(committed, now), name, @seller)
    :undo(:sun, name) => @sunlight.undo(name)
    :undo(:contact, name) => @contacts.undo(name)
    :undo(:target, name) => @views.undo(name)
    :undo(:picture, name) => @pictures.undo(name)
    :undo_satellite => {
      if @satellite is none { fail Refusal.missing("satellite") }
      @satellite = none
    }
  }
}

// ## Dropping a contact

// Refuses at once if pictures depend on the contact. Another fault can hide that, or a picture can
// be committed later, and then it's the commit that's refused.
fn Draft.drop_contact_unless_needed(edit self, committed: Plan, name: Name, now: Second) {
  contact = @contacts.changes.get(committed.contacts, name) else fail Refusal.missing(name)
  var without = self
  without.contacts.drop(committed, name, now)
  if without.fault(committed, now) is some(fault) and @could_mend(committed, fault, contact.start) {
    if @fault(committed, now) != fault { fail fault }
  }

  self = without
}

// A contact can only help a picture that's due, or storage that overfills, after it has started.
fn Draft.could_mend(self, committed: Plan, fault: Fault, contact_start: Second) -> Bool {
  match fault {
    :late(name) => {
      picture =
        @pictures.changes.get(committed.pictures, name) else panic("the draft's plan has it")
      picture.what.due > contact_start
    }
    :storage(at) => at > contact_start
    else => false
  }
}

// ## Pictures

pub spec fn Draft.has_picture(self, picture: Span<Picture>) -> Bool {
  @pictures.changes.wants(picture)
}

// The picture is the draft's own version, or else a committed one that it hasn't touched.
spec fn Draft.shows_picture(self, committed: Plan, picture: Span<Picture>) -> Bool {
  if @pictures.changes.touches(picture.name) {
    @has_picture(picture)
  } else {
    committed.pictures.has(picture)
  }
}

// Adds a picture that has been placed in this draft's proposal.
pub fn Draft.add_picture(edit self, proposal: Plan, picture: Span<Picture>) {
  claim if succeeds { @has_picture(picture) }
  claim every other: Span<Picture> {
    if @has_picture(other) { other == picture or (old self).has_picture(other) }
  }

  claim identical(self, Draft { ..old self, pictures: @pictures })
  claim every name: Name {
    name == picture.name or @pictures.changes.touches(name) == (old @pictures).changes.touches(name)
  }

  check_room_for(proposal, picture.name)
  @pictures.order(proposal, picture)
}

pub fn check_room_for(proposal: Plan, name: Name) {
  if proposal.pictures.any(picture => picture.name == name) { fail Refusal.exists(name) }
  if proposal.pictures.size >= changes.max_spans { fail Refusal.full }
}
