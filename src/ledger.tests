// A plain model of drafts and commits, written from rule 6 and README.md. It knows no physics, so
// its things are chosen to be flyable together in any mix, over the windows that main.tests loads.
import random

// Each kind has its own names, so several share one.
pub table Thing | kind: Str   | label: Str {
  satellite     | "SATELLITE" | "satellite"
  charge        | "CHARGE"    | "charge"
  sun           | "SUN"       | "x"
  contact       | "CONTACT"   | "x"
  target        | "TARGET"    | "x"
  oslo          | "PICTURE"   | "x"
  lima          | "PICTURE"   | "y"
}

// What a seller gave for a thing. No two have the same number, which is under 60. A picture may
// since have been given a due time, which has a number of its own.
pub data Version { seller: Text, number: Int, new_due: Int? = none }

pub type Action =
  | put(Thing, Version)
  | due(Thing, Int)
  | drop(Thing)
  | undo(Thing)
  | commit
  | rollback

pub fn random_action(edit rng: random.Rng, version: Version) -> Action {
  named = Thing.all[2 + rng.below(Thing.all.size - 2)]
  match rng.below(19) {
    0..=6 => :put(Thing.all[rng.below(Thing.all.size)], version)
    7..=9 => :drop(named)
    10 => :undo(if rng.below(4) == 0 { :satellite } else { named })
    11 => :rollback
    12..=14 => :due(if rng.below(2) == 0 { :oslo } else { :lima }, version.number)
    else => :commit
  }
}

// ## What's sent and shown

// Times are in the short form that client.tests takes and gives.
fn at(minute: Str, second: Int = 0) -> Text { "{minute}:{second.zero_pad(2)}" }

pub fn Action.request(self) -> Text {
  match self {
    :put(thing, version) => "{thing.kind} {arguments(thing, version.number)}"
    :due(thing, number) => "DUE {thing.label} {at("11:00", number)}"
    :drop(thing) => "DROP {thing.kind} {thing.label}"
    :undo(:satellite) => "UNDO SATELLITE"
    :undo(thing) => "UNDO {thing.kind} {thing.label}"
    :commit => "COMMIT"
    :rollback => "ROLLBACK"
  }
}

fn arguments(thing: Thing, n: Int) -> Text {
  window = "x {at("10:10", n)} {at("10:11")}"
  match thing {
    :satellite => "battery=100000 reserve=20000 storage={1_000 + n} idle=10 camera=100 wheels=20 "
      + "radio=30 turn=60 settle=5"
    :charge => "{100_000 - n}"
    :sun | :contact => "{window} {n}"
    :target => "{window} rome {n}"
    :oslo => "x oslo 10 {n} {at("11:00", n)} {at("09:30", n)}"
    :lima => "y lima 10 {n} {at("11:00", n)} {at("09:40", n)}"
  }
}

// Says whether the figures and the timeline's rows have this version of a thing, and no other.
pub fn shows(lines: [Str], thing: Thing, version: Version?) -> Bool {
  heading = match thing {
    :satellite => "OK battery="
    :charge => " now - "
    else => " {thing.kind.lower_ascii()} {thing.label} "
  }

  found = lines.filter(line => line.contains(heading))
  Version { seller, number: n, new_due } = version else return found.is_empty()
  sale = "seller={seller} bytes={n} due={at("11:00", new_due else n)}"
  fields: List<Text> = match thing {
    :satellite => ["storage={1_000 + n}"]
    :charge => ["charge={100_000 - n}"]
    :sun => ["from={at("10:10", n)}", "watts={n}"]
    :contact => ["from={at("10:10", n)}", "rate={n}"]
    :target => ["from={at("10:10", n)}", "roll={n}"]
    :oslo => ["from={at("09:30", n)}", sale]
    :lima => ["from={at("09:40", n)}", sale]
  }

  found.size == 1 and fields.all(field => found[0].contains(" {field} "))
}

// ## The rules

pub type Things = Map<Thing, Version>

pub fn first_things() -> Things {
  first = Version { seller: "ann", number: 0 }
  Map.of_pairs([(Thing.satellite, first), (Thing.charge, first)])
}

data Entry { seen: Version?, wanted: Version? }

pub type Sheet { seller: Text, entries: Map<Thing, Entry> = Map() }

pub fn Sheet.new(seller: Str) -> Sheet { Sheet { seller } }

// What this seller should see.
pub fn Sheet.get(self, committed: Things, thing: Thing) -> Version? {
  if @entries.get(thing) is some(entry) { entry.wanted } else { committed.get(thing) }
}

// The server may give any one of these.
pub fn Sheet.conflicts(self, committed: Things) -> List<Text> {
  @entries.filter_map((thing, entry) => {
    if committed.get(thing) == entry.seen { none } else { some("ERR conflict {thing.label}") }
  })
}

// Returns the refusals that would be right, of which there are none if it has to be accepted.
pub fn Sheet.act(edit self, edit committed: Things, action: Action) -> List<Text> {
  conflicts = @conflicts(committed)
  match action {
    :put(thing, version) => {
      if thing.kind == "PICTURE" {
        if not conflicts.is_empty() { return conflicts }
        if @get(committed, thing) is not none { return ["ERR exists {thing.label}"] }
      }

      // A new reading is newer than any that's been committed.
      if thing is :charge { @entries.swap_remove(thing) }
      @want(committed, thing, version)
    }
    :due(thing, number) => {
      version = @get(committed, thing) else return ["ERR missing {thing.label}"]
      if @has_lost(committed, thing) { return ["ERR missing {thing.label}"] }
      if version.seller != @seller { return ["ERR not-yours {thing.label}"] }
      @want(committed, thing, Version { ..version, new_due: number })
    }
    :drop(thing) => {
      version = @get(committed, thing) else return ["ERR missing {thing.label}"]
      if thing.kind == "PICTURE" and version.seller != @seller {
        return ["ERR not-yours {thing.label}"]
      }

      @want(committed, thing, none)
    }
    :undo(thing) => if @entries.swap_remove(thing) is none { return ["ERR missing {thing.label}"] }
    :rollback => @entries.clear()
    :commit => {
      if not conflicts.is_empty() { return conflicts }
      for thing, entry in @entries {
        committed.swap_remove(thing)
        if entry.wanted is some(version) { committed[thing] = version }
      }

      @entries.clear()
    }
  }

  []
}

// Says whether the sheet's picture is a committed one that someone has since removed.
fn Sheet.has_lost(self, committed: Things, thing: Thing) -> Bool {
  Entry { seen, wanted } = @entries.get(thing) else return false
  seen?.number == wanted?.number and committed.get(thing)?.number != seen?.number
}

fn Sheet.want(edit self, committed: Things, thing: Thing, wanted: Version?) {
  @entries.get_or_insert(thing, Entry { seen: committed.get(thing), wanted }).wanted = wanted
  @entries.retain((_, entry) => entry.seen != entry.wanted)
}
