// Projects a plan forward in time. It moves in steps over which nothing changes its rate, so every
// level rises or falls steadily within a step, and only the ends of a step need checking.
import ./conditions
import ./fault { Fault }
import ./layout
import ./plan { Level, Plan }
import ./units { Second }

// Where a step ends. Pictures are sent oldest first, so those that have arrived are the first ones
// in the plan.
pub data Stop {
  level: Level,
  arrived: Size,
  arrived_bytes: Int,  // their size, with the plan's retired bytes
}

// The stops from the opening of a plan to its horizon.
pub type Forecast { stops: List<Stop> }

// Returns when the last byte of the picture at this position reaches the ground.
pub fn Forecast.arrival(self, index: Size) -> Second {
  @stops[@stops.partition_point(stop => stop.arrived <= index)].level.at
}

// Returns the last stop that's no later than this time, which can't be before the opening.
pub fn Forecast.stop_by(self, time: Int) -> Stop {
  @stops[@stops.partition_point(stop => stop.level.at <= time) - 1]
}

pub fn opening_stop(plan: Plan) -> Stop {
  Stop { level: plan.opening, arrived: 0, arrived_bytes: plan.retired_bytes }
}

// Fails with the first thing that's found wrong with the plan.
pub fn check(plan: Plan) -> Forecast {
  layout.check(plan)
  check_opening(plan)
  Forecast { stops: run(plan, opening_stop(plan)) }
}

fn check_opening(plan: Plan) {
  Level { at, charge, aboard, .. } = plan.opening
  if not plan.is_charge_known { fail Fault.no_charge }
  if charge > plan.satellite.battery { fail Fault.overcharged }
  if charge < plan.satellite.reserve { fail Fault.battery(at) }
  if aboard > plan.satellite.storage { fail Fault.storage(at) }
}

// Returns the stops from this one to the horizon.
pub fn run(plan: Plan, from: Stop) -> List<Stop> {
  var stop = from, stops: List<Stop> = [from]
  while stop.level.at < plan.horizon() {
    stop = step(plan, stop, plan.horizon())
    stops.push(stop)
  }

  if plan.pictures.get(stop.arrived) is some(stranded) { fail Fault.late(stranded.name) }
  stops
}

// Moves on to a later time, in a plan that has passed `check`.
pub fn advance(plan: Plan, from: Stop, to: Second) -> Stop {
  var stop = from
  while stop.level.at < to {
    stop = step(plan, stop, to) catch _ { panic("the plan has been checked") }
  }

  stop
}

// Moves on by at least a second, and no further than `limit` or the next picture's arrival.
fn step(plan: Plan, from: Stop, limit: Second) -> Stop {
  level = from.level
  now = conditions.at(plan, level.at, limit)
  var seconds = now.until - level.at, sent = 0
  if now.link > 0 and level.aboard > 0 {
    unsent = from.arrived_bytes + plan.pictures[from.arrived].what.bytes - level.delivered
    seconds = min(seconds, unsent.ceil_div(now.link))
    sent = min(now.link * seconds, level.aboard)
  }

  at = level.at + seconds
  charge = min(level.charge + now.watts * seconds, plan.satellite.battery)
  if charge < plan.satellite.reserve {
    safe_seconds = (level.charge - plan.satellite.reserve) / -now.watts
    fail Fault.battery(level.at + safe_seconds + 1)
  }

  aboard = level.aboard + now.captures - sent
  if aboard > plan.satellite.storage { fail Fault.storage(at) }

  count_arrivals(plan, Stop {
    ..from,
    level: Level {
      at,
      charge,
      captured: level.captured + now.captures,
      delivered: level.delivered + sent,
      aboard,
    },
  })
}

// Counts the pictures that have just arrived. Fails if one of those, or the next, is overdue.
fn count_arrivals(plan: Plan, take stop: Stop) -> Stop {
  while plan.pictures.get(stop.arrived) is some(picture) {
    if picture.what.due < stop.level.at { fail Fault.late(picture.name) }
    if stop.level.delivered < stop.arrived_bytes + picture.what.bytes { break }
    stop.arrived += 1
    stop.arrived_bytes += picture.what.bytes
  }

  stop
}
