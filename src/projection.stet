// Projects a plan forward in time. It moves in steps over which nothing changes its rate, so every
// level rises or falls steadily within a step, and only the ends of a step need checking.
import ./conditions
import ./fault { Fault }
import ./layout
import ./physics { arrives_at, delivered_at, has_arrived, is_flyable, is_in_order, is_true_level }
import ./plan { Level, Plan }
import ./steady
import ./units { Second }

// Where a step ends. Pictures are sent oldest first, so those that have arrived are the first ones
// in the plan.
pub data Stop {
  level: Level,
  arrived: Size,
  arrived_bytes: Int,  // their size, with the plan's retired bytes
}

// The stop is right, and no rule has been broken on the way to it.
pub spec fn is_reached_safely(plan: Plan, stop: Stop) -> Bool {
  is_safe_so_far(plan, stop)
    and (stop.arrived >= plan.pictures.size or not has_arrived(plan, stop.arrived, stop.level.at))
}

// The same, except that some arrivals may have yet to be counted.
spec fn is_safe_so_far(plan: Plan, stop: Stop) -> Bool {
  is_in_order(plan)
    and is_true_level(plan, stop.level)
    and stop.level.charge <= plan.satellite.battery
    and physics.keeps_reserve_until(plan, stop.level.at)
    and physics.fits_storage_until(plan, stop.level.at)
    and stop.arrived_bytes == physics.bytes_of_first(plan, stop.arrived)
    and physics.first_are_on_time(plan, stop.arrived)
    and every i in 0..stop.arrived { has_arrived(plan, i, stop.level.at) }
}

// Each picture is first counted at a stop that's at the very second of its arrival.
spec fn stops_at_arrivals(plan: Plan, stops: [Stop]) -> Bool {
  every k in 1..stops.size {
    every i in stops[k - 1].arrived..stops[k].arrived { arrives_at(plan, i, stops[k].level.at) }
  }
}

// All the stops from the opening of a plan to its horizon. For a plan that changes, see
// GrowingPlan.
pub type Forecast { pub readonly stops: List<Stop> }

pub spec fn Forecast.is_of(self, plan: Plan) -> Bool {
  every stop in @stops { is_reached_safely(plan, stop) }
    and stops_at_arrivals(plan, @stops)
    and @stops.first()?.arrived == 0
}

// Returns when the last byte of the picture at this position reaches the ground.
pub fn Forecast.arrival(self, index: Size) -> Second {
  claim every plan: Plan {
    if @is_of(plan) { arrives_at(plan, index, result) }
  }

  @stops[@stops.partition_point(stop => stop.arrived <= index)].level.at
}

pub fn Forecast.stop_by(self, time: Int) -> Stop { last_stop_by(@stops, time) }

// Returns the last stop that's no later than this time, which can't be before the first.
pub fn last_stop_by(stops: [Stop], time: Int) -> Stop { stops[count_stops_by(stops, time) - 1] }

pub fn count_stops_by(stops: [Stop], time: Int) -> Size {
  stops.partition_point(stop => stop.level.at <= time)
}

pub fn opening_stop(plan: Plan) -> Stop {
  Stop { level: plan.opening, arrived: 0, arrived_bytes: plan.retired_bytes }
}

// Fails with the first thing that's found wrong with the plan.
pub fn check(plan: Plan) -> Forecast {
  claim if succeeds { is_flyable(plan) and plan.is_charge_known }
  claim if succeeds { result.is_of(plan) }

  layout.check(plan)
  check_opening(plan)
  Forecast { stops: run(plan, opening_stop(plan)) }
}

fn check_opening(plan: Plan) {
  claim if succeeds and is_in_order(plan) { is_reached_safely(plan, opening_stop(plan)) }

  Level { at, charge, captured, delivered, aboard, .. } = plan.opening
  taken = plan.pictures.sum(it => if it.start < at { it.what.bytes } else { 0 })
  if captured != plan.retired_bytes + taken or captured != delivered + aboard or aboard < 0 {
    panic("the opening comes from a projection, and no draft changes the past")
  }

  if plan.pictures.first() is some(first) and delivered >= plan.retired_bytes + first.what.bytes {
    panic("a picture is retired once it has arrived")
  }

  if not plan.is_charge_known { fail Fault.no_charge }
  if charge > plan.satellite.battery { fail Fault.overcharged }
  if charge < plan.satellite.reserve { fail Fault.battery(at) }
  if aboard > plan.satellite.storage { fail Fault.storage(at) }
}

// Returns the stops from this one to the horizon.
pub fn run(plan: Plan, from: Stop) -> List<Stop> {
  spec starts_safely = is_reached_safely(plan, from)

  claim if succeeds and starts_safely {
    every stop in result { is_reached_safely(plan, stop) }
      and physics.keeps_reserve_until(plan, plan.horizon())
      and physics.ends_with_margin(plan)
      and physics.fits_storage_until(plan, plan.horizon())
      and physics.first_are_on_time(plan, plan.pictures.size)
  }

  claim if succeeds and starts_safely { result.first() == from and stops_at_arrivals(plan, result) }

  var stop = from, stops: List<Stop> = [from]
  while stop.level.at < plan.horizon() {
    invariant if starts_safely {
      is_reached_safely(plan, stop) and every each in stops { is_reached_safely(plan, each) }
    }

    invariant stops.first() == from and stops.last() == stop

    stop = step(plan, stop, plan.horizon())
    stops.push(stop)
  }

  check_ending(plan, stop)
  stops
}

// Fails with the fault of a plan that has come to this stop at its horizon, if it has one.
pub fn check_ending(plan: Plan, stop: Stop) {
  if plan.pictures.get(stop.arrived) is some(stranded) { fail Fault.late(stranded.name) }

  // This comes last, since it's only named if there's no other fault.
  if stop.level.charge < plan.satellite.reserve + plan.satellite.margin {
    fail Fault.margin(plan.horizon())
  }
}

// Moves on to a later time, in a plan that has passed `check`.
pub fn advance(plan: Plan, from: Stop, to: Second) -> Stop {
  claim result.level.at == max(from.level.at, to)
  claim if is_reached_safely(plan, from) { is_reached_safely(plan, result) }

  stops = stops_until(plan, from, to)
  stops[stops.size - 1]
}

// The same, with every stop on the way, beginning with `from`.
pub fn stops_until(plan: Plan, from: Stop, to: Second) -> List<Stop> {
  claim result.last() is some(last)
    and last.level.at == max(from.level.at, to)
    and (not is_reached_safely(plan, from) or is_reached_safely(plan, last))

  var stop = from, stops: List<Stop> = [from]
  while stop.level.at < to {
    invariant stops.last() == stop

    stop = step(plan, stop, to) catch _ { panic("the plan has been checked") }
    stops.push(stop)
  }

  stops
}

// Moves on by at least a second, and no further than `limit` or the next picture's arrival.
pub fn step(plan: Plan, from: Stop, limit: Second) -> Stop {
  require from.level.at < limit

  claim if succeeds { from.level.at < result.level.at <= limit }
  claim if succeeds and is_reached_safely(plan, from) { is_reached_safely(plan, result) }
  claim if succeeds and is_reached_safely(plan, from) {
    every i in from.arrived..result.arrived { arrives_at(plan, i, result.level.at) }
  }

  level = from.level
  now = conditions.at(plan, level.at, limit)
  var seconds = now.until - level.at, sent = 0
  if now.link > 0 and level.aboard > 0 {
    unsent = from.arrived_bytes + plan.pictures[from.arrived].what.bytes - level.delivered
    if unsent <= 0 { panic("a picture that has been sent is counted as arrived") }
    seconds = min(seconds, unsent.ceil_div(now.link))
    sent = min(now.link * seconds, level.aboard)
  }

  at = level.at + seconds
  prove if is_reached_safely(plan, from) {
    physics.charge_at(plan, at) == min(level.charge + now.watts * seconds, plan.satellite.battery)
      and every t in level.at..=at {
        physics.charge_at(plan, t) >= min(level.charge, physics.charge_at(plan, at))
      }
  } by {
    steady.charge_moves_steadily(plan, level.at, at, now.watts)
  }

  // `sent` is what the link really delivers in this step.
  prove if is_reached_safely(plan, from) { delivered_at(plan, at) == level.delivered + sent } by {
    steady.link_sends_steadily(plan, level.at, at, now.link)
  }

  // The step doesn't run on past an arrival.
  prove if is_reached_safely(plan, from) and from.arrived < plan.pictures.size {
    not has_arrived(plan, from.arrived, at - 1)
  } by {
    steady.link_sends_steadily(plan, level.at, at - 1, now.link)
  }

  prove if is_reached_safely(plan, from) {
    physics.drained_at(plan, at) == level.drained + max(-now.watts, 0) * seconds
      and physics.gained_at(plan, at) == level.gained + max(now.watts, 0) * seconds
  } by {
    steady.counts_rise_steadily(plan, level.at, at, now.watts)
  }

  charge = min(level.charge + now.watts * seconds, plan.satellite.battery)
  if charge < plan.satellite.reserve {
    safe_seconds = (level.charge - plan.satellite.reserve) / -now.watts
    fail Fault.battery(level.at + safe_seconds + 1)
  }

  aboard = level.aboard + now.captures - sent
  if aboard > plan.satellite.storage { fail Fault.storage(at) }

  count_arrivals(plan, Stop {
    ..from,
    level: Level {
      at,
      charge,
      captured: level.captured + now.captures,
      delivered: level.delivered + sent,
      aboard,
      drained: level.drained + max(-now.watts, 0) * seconds,
      gained: level.gained + max(now.watts, 0) * seconds,
    },
  })
}

// Counts the pictures that have just arrived. Fails if one of those, or the next, is overdue.
fn count_arrivals(plan: Plan, take stop: Stop) -> Stop {
  claim if succeeds { result.level == (old stop).level }
  claim if succeeds and is_safe_so_far(plan, old stop) { is_reached_safely(plan, result) }

  while plan.pictures.get(stop.arrived) is some(picture) {
    if picture.what.due < stop.level.at { fail Fault.late(picture.name) }
    if stop.level.delivered < stop.arrived_bytes + picture.what.bytes { break }
    proof steady.delivered_never_falls(plan, stop.level.at, picture.what.due)
    stop.arrived += 1
    stop.arrived_bytes += picture.what.bytes
  }

  stop
}
