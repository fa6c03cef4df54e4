// Projects a plan forward in time. It moves in steps over which nothing changes its rate, so every
// level rises or falls steadily within a step, and only the ends of a step need checking.
import ./conditions
import ./fault { Fault }
import ./layout
import ./plan { Level, Plan }
import ./units { Second }

// Fails with the first thing that's wrong with the plan. Otherwise returns the levels at its
// opening and after each step.
pub fn check(plan: Plan) -> List<Level> {
  layout.check(plan)
  if not plan.is_charge_known { fail Fault.no_charge }
  if plan.opening.charge > plan.satellite.battery { fail Fault.overcharged }
  if plan.opening.charge < plan.satellite.reserve { fail Fault.battery(plan.opening.at) }

  var level = plan.opening, levels: List<Level> = [level]
  while level.at < plan.horizon() {
    level = step(plan, level, plan.horizon())
    levels.push(level)
  }

  levels
}

// Returns the level at a later time, in a plan that has passed `check`.
pub fn advance(plan: Plan, from: Level, to: Second) -> Level {
  var level = from
  while level.at < to {
    level = step(plan, level, to) catch _ { panic("the plan has been checked") }
  }

  level
}

// Moves on by at least a second, and no further than `limit`.
fn step(plan: Plan, level: Level, limit: Second) -> Level {
  now = conditions.at(plan, level.at, limit)
  charge = min(level.charge + now.watts * (now.until - level.at), plan.satellite.battery)
  if charge < plan.satellite.reserve {
    safe_seconds = (level.charge - plan.satellite.reserve) / -now.watts
    fail Fault.battery(level.at + safe_seconds + 1)
  }

  Level { at: now.until, charge }
}
