// Small plans for tests, with figures that are easy to work out by hand.
import ./plan { Level, Plan }
import ./satellite { Satellite }
import ./spans { Span }
import ./units { Name, Second }

// A turn takes 2 s, and 1 s more for each degree.
pub const craft = Satellite {
  battery: 1_000,
  reserve: 200,
  storage: 100,
  idle: 1,
  camera: 20,
  wheels: 5,
  radio: 3,
  turn: 60,
  settle: 2,
}

pub fn span<T>(name: Name, start: Second, end: Second, take what: T) -> Span<T> {
  Span { name, start, end, what }
}

// Opens at time 0 with a full battery, and has no windows.
pub fn empty_plan() -> Plan {
  Plan { satellite: craft, opening: Level { at: 0, charge: craft.battery }, is_charge_known: true }
}
