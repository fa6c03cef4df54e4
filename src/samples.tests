// Small plans for tests, with figures that are easy to work out by hand, and helpers for any plan.
import ./fault { Fault }
import ./plan { Aim, Level, Picture, Plan }
import ./projection
import ./satellite { Satellite }
import ./spans { Span }
import ./units { Name, PictureSize, Roll, Second }

// A turn takes 2 s, and 1 s more for each degree.
pub const craft = Satellite {
  battery: 1_000,
  reserve: 200,
  storage: 100,
  idle: 1,
  camera: 20,
  wheels: 5,
  radio: 3,
  turn: 60,
  settle: 2,
}

pub fn span<T>(name: Name, start: Second, end: Second, take what: T) -> Span<T> {
  Span { name, start, end, what }
}

// Opens at time 0 with a full battery, and has no windows.
pub fn empty_plan() -> Plan {
  Plan { satellite: craft, opening: Level { at: 0, charge: craft.battery }, is_charge_known: true }
}

// Is in sunlight until 2,000, with every target always in view. A target is named after its roll.
pub fn sunny_plan() -> Plan {
  Plan {
    ..empty_plan(),
    sunlight: [span("day", 0, 2_000, 30)],
    views: [Roll(0), 10, -10].map(roll => span("view{roll}", 0, 2_000, aim(roll))),
  }
}

pub fn aim(roll: Roll) -> Aim { Aim { target: "at{roll}", roll } }

// Takes five seconds.
pub fn picture(
  name: Name,
  start: Second,
  bytes: PictureSize = 10,
  due: Second = 2_000,
  roll: Roll = 0,
) -> Span<Picture> {
  span(name, start, start + 5, Picture { seller: "ann", aim: aim(roll), bytes, due })
}

pub fn with_picture(take plan: Plan, new: Span<Picture>) -> Plan {
  plan.pictures.push(new)
  plan.pictures.sort_by(it => it.start)
  plan
}

// The fault that the planner finds, if there is one.
pub fn fault_in(plan: Plan) -> Fault? {
  _ = projection.check(plan) catch fault { return fault }
  none
}
