// What a commit owes the draft, and everyone else (rule 6). Only claims use these definitions.
part of draft

// All that the draft asks for is in the plan, apart from windows that are over.
pub spec fn Draft.is_saved_in(self, before: Plan, after: Plan) -> Bool {
  now = after.opening.at
  @sunlight.are_made_in(after.sunlight, now)
    and @contacts.changes.are_made_in(after.contacts, now)
    and @views.are_made_in(after.views, now)
    and @pictures.changes.are_made_in(after.pictures, 0)
    and (@satellite is none or @satellite?.after == after.satellite)
    and match @reading {
      none => true
      some(reading) =>
        has_charge_of(reading, before, after) and after.readings == reading.charge_commits + 1
    }
}

pub spec fn Draft.knows_the_charge(self, before: Plan, now: Int) -> Bool {
  match @reading {
    some(reading) => now <= reading.at + 60
    none => before.is_charge_known and now <= before.horizon()
  }
}

// The charge has lost what the plan drained, and the most that any seconds past its horizon can
// have. It has gained no more than the sun gave, and no gain has overcharged it.
spec fn has_charge_of(given: Reading, before: Plan, after: Plan) -> Bool {
  level = after.opening
  seconds_past = min(level.at - given.at, level.at - before.horizon())
  watts = after.satellite.idle + after.satellite.radio
  left = given.charge - max(level.drained - given.drained, 0) - max(seconds_past, 0) * watts
  max(left, 0) <= level.charge <= max(left + max(level.gained - given.gained, 0), 0)
    and level.charge <= max(left, after.satellite.battery)
}

// What the draft doesn't touch is as it was, apart from what time does to it.
pub spec fn Draft.keeps_the_rest(self, before: Plan, after: Plan) -> Bool {
  now = after.opening.at
  @sunlight.keep_the_rest(before.sunlight, after.sunlight, now)
    and @contacts.changes.keep_the_rest(before.contacts, after.contacts, now)
    and @views.keep_the_rest(before.views, after.views, now)
    and every i, picture in before.pictures {
      @pictures.changes.touches(picture.name) or history.keeps_picture(before, after, i)
    }
    and every picture in after.pictures {
      @pictures.changes.touches(picture.name) or before.pictures.has(picture)
    }
    and (@satellite is not none or after.satellite == before.satellite)
    and (@reading is not none or after.readings == before.readings)
    and (now > before.horizon() or @keeps_levels(before, after.opening))
}

spec fn Draft.keeps_levels(self, before: Plan, level: Level) -> Bool {
  level.captured == physics.captured_at(before, level.at)
    and level.delivered == physics.delivered_at(before, level.at)
    and level.drained == physics.drained_at(before, level.at)
    and level.gained == physics.gained_at(before, level.at)
    and (@reading is not none or level.charge == physics.charge_at(before, level.at))
}

// Whatever the draft touches is still as it was when the draft touched it.
pub spec fn Draft.has_seen(self, before: Plan, now: Int) -> Bool {
  @sunlight.have_seen(before.sunlight, now)
    and @contacts.changes.have_seen(before.contacts, now)
    and @views.have_seen(before.views, now)
    and every i, picture in before.pictures {
      not @pictures.changes.touches(picture.name)
        or @pictures.changes.saw(picture)
        or physics.has_arrived(before, i, now)
    }
    and every picture: Span<Picture> {
      not @pictures.changes.saw(picture) or before.pictures.has(picture)
    }
    and (@satellite is none or @satellite?.before == before.satellite)
    and (@reading is none or @reading?.charge_commits == before.readings)
}

// By this time, it's too late to commit the draft's drop of this contact.
pub spec fn Draft.is_too_late(self, contact: Name, time: Int) -> Bool {
  @contacts.is_too_late(contact, time)
}
