// The passing of time. Whatever is over is folded into the plan's opening levels, so a plan doesn't
// grow with age.
import ./plan { Level, Plan }
import ./projection
import ./units { Second }

// Returns what's left of a committed plan at this time. If the clock has been set back, the plan
// stays where it had got to.
pub fn as_of(plan: Plan, now: Second) -> Plan {
  if now <= plan.opening.at { return plan }
  reached = projection.advance(plan, projection.opening_stop(plan), min(now, plan.horizon()))

  Plan {
    ..plan,
    opening: Level { ..reached.level, at: now },
    // Nothing says whether the sun shone after the last window.
    is_charge_known: plan.is_charge_known and now <= plan.horizon(),
    sunlight: plan.sunlight.filter(window => window.end > now),
    contacts: plan.contacts.filter(window => window.end > now),
    views: plan.views.filter(window => window.end > now),
    pictures: plan.pictures[reached.arrived..],
    retired_bytes: reached.arrived_bytes,
    retired_roll: plan.roll_before(reached.arrived),
  }
}
