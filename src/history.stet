// The passing of time. Whatever is over is folded into the plan's opening levels, so a plan doesn't
// grow with age.
import ./physics
import ./plan { Level, Picture, Plan }
import ./projection
import ./refusal { Refusal }
import ./spans { Span }
import ./units { Second }

// Returns what's left of a committed plan at this time. If the clock has been set back, the plan
// stays where it had got to.
pub fn as_of(plan: Plan, now: Second) -> Plan {
  // No charge and no bytes are gained or lost in the folding.
  claim if physics.is_flyable(plan) and now <= plan.horizon() {
    physics.is_true_level(plan, result.opening)
  }

  claim if physics.is_flyable(plan) { physics.is_balanced(result.opening) }

  if now <= plan.opening.at { return plan }
  reached = projection.advance(plan, projection.opening_stop(plan), min(now, plan.horizon()))

  Plan {
    ..plan,
    opening: Level { ..reached.level, at: now },
    // Nothing says whether the sun shone after the last window.
    is_charge_known: plan.is_charge_known and now <= plan.horizon(),
    sunlight: plan.sunlight.filter(window => window.end > now),
    contacts: plan.contacts.filter(window => window.end > now),
    views: plan.views.filter(window => window.end > now),
    pictures: plan.pictures[reached.arrived..],
    retired_bytes: reached.arrived_bytes,
    retired_roll: plan.roll_before(reached.arrived),
  }
}

// A picture has begun once its turn has. Only a turn that's still going on is recorded.
data Begun { picture: Span<Picture>, turning_since: Int? }

pub fn has_begun(plan: Plan, picture: Span<Picture>) -> Bool {
  begun(plan).any(it => it.picture == picture)
}

// Fails unless two plans with the same opening have begun the same pictures and turns.
pub fn check_same_past(current: Plan, proposal: Plan) {
  real = begun(current)
  proposed = begun(proposal)
  if real == proposed { return }
  changed = real.first_where(it => not proposed.has(it))
    else proposed.first_where(it => not real.has(it))
    else panic("both lists are in order of time")
  fail Refusal.past(changed.picture.name)
}

fn begun(plan: Plan) -> List<Begun> {
  var found = List<Begun>()
  for index, picture in plan.pictures {
    if picture.start < plan.opening.at {
      found.push(Begun { picture, turning_since: none })
    } else if plan.turn_start(index) < plan.opening.at {
      found.push(Begun { picture, turning_since: plan.turn_start(index) })
    }
  }

  found
}
