// The passing of time. Whatever is over is folded into the plan's opening levels, so a plan doesn't
// grow with age. Those levels and the peaks keep as much of it as a CHARGE needs (reading.stet).
import ./physics { turn_begins }
import ./plan { Level, Picture, Plan, are_one_sale, is_same_but_for_due, with_due }
import ./projection
import ./reading
import ./refusal { Refusal }
import ./spans { Span }
import ./steady
import ./units { Name, Second }

// The clock may be this many seconds behind the last commit, as after a small correction.
const max_clock_lag = 60

spec fn agree_after<T: Equal>(before: [Span<T>], after: [Span<T>], now: Int) -> Bool {
  every span: Span<T> {
    if span.end > now { after.has(span) == before.has(span) }
  }
}

// The picture at this position is in the later plan just as it was, or is on the ground by then.
pub spec fn keeps_picture(plan: Plan, later: Plan, i: Int) -> Bool {
  plan.pictures.get(i) is some(picture)
    and (later.pictures.has(picture) or physics.has_arrived(plan, i, later.opening.at))
}

// No picture is added, moved or removed once the turn for it has begun (rule 7). Only its due time
// can still change.
pub spec fn keeps_the_past(plan: Plan, later: Plan) -> Bool {
  now = later.opening.at
  every i, picture in plan.pictures {
    turn_begins(plan, i) >= now or takes(later, picture) or physics.has_arrived(plan, i, now)
  } and every i, picture in later.pictures { turn_begins(later, i) >= now or takes(plan, picture) }
}

spec fn takes(plan: Plan, picture: Span<Picture>) -> Bool {
  any it in plan.pictures { is_same_but_for_due(it, picture) }
}

// A plan can't go back in time, so with a clock that's far behind it, today's windows would count
// as over.
pub fn check_clock(committed: Plan, now: Second) {
  claim fails == (now < committed.opening.at - 60)

  if committed.opening.at - now > max_clock_lag { fail Refusal.clock(committed.opening.at) }
}

// Returns what's left of a committed plan at this time. If the clock has been set back, the plan
// stays where it had got to.
pub fn as_of(plan: Plan, now: Second) -> Plan {
  // No charge and no bytes are gained or lost in the folding.
  claim if physics.is_flyable(plan) and now <= plan.horizon() {
    physics.is_true_level(plan, result.opening)
  }

  claim if physics.is_flyable(plan) { physics.is_balanced(result.opening) }
  claim result.is_charge_known == (plan.is_charge_known and now <= plan.horizon())

  // Nothing is added, and all that goes is windows that are over and pictures that have arrived.
  claim result.opening.at == max(now, plan.opening.at)
  claim result.satellite == plan.satellite and result.readings == plan.readings
  claim agree_after(plan.sunlight, result.sunlight, now)
  claim agree_after(plan.contacts, result.contacts, now)
  claim agree_after(plan.views, result.views, now)
  claim every picture in result.pictures { plan.pictures.has(picture) }
  claim if physics.is_flyable(plan) {
    every i in 0..plan.pictures.size { keeps_picture(plan, result, i) }
  }

  claim if physics.is_flyable(plan) {
    every i, picture in plan.pictures {
      turn_begins(plan, i) >= result.opening.at
        or is_under_way(result, picture)
        or physics.has_arrived(plan, i, result.opening.at)
    }
  }

  claim if plan.has_own_names() { result.has_own_names() }

  if now <= plan.opening.at { return plan }
  stops = projection.stops_until(plan, projection.opening_stop(plan), min(now, plan.horizon()))
  reached = stops[stops.size - 1]
  proof steady.delivered_never_falls(plan, reached.level.at, now)

  Plan {
    ..plan,
    opening: Level { ..reached.level, at: now },
    // Nothing says whether the sun shone after the last window.
    is_charge_known: plan.is_charge_known and now <= plan.horizon(),
    sunlight: plan.sunlight.filter(window => window.end > now),
    contacts: plan.contacts.filter(window => window.end > now),
    views: plan.views.filter(window => window.end > now),
    pictures: plan.pictures[reached.arrived..],
    retired_bytes: reached.arrived_bytes,
    retired_roll: plan.roll_before(reached.arrived),
    peaks: reading.peaks_after(plan, stops),
  }
}

// A picture has begun once its turn has. Only a turn that's still going on is recorded. The due
// time isn't part of the past, so it's 0 here.
data Begun { picture: Span<Picture>, turning_since: Int? }

spec fn is_under_way(plan: Plan, picture: Span<Picture>) -> Bool {
  any i, it in plan.pictures {
    is_same_but_for_due(it, picture) and turn_begins(plan, i) < plan.opening.at
  }
}

// It makes no difference if a draft has moved the picture, or given it another due time.
pub fn has_begun(plan: Plan, picture: Span<Picture>) -> Bool {
  begun(plan).any(it => are_one_sale(it.picture, picture))
}

pub fn names_begun(plan: Plan) -> Set<Name> { Set.of(begun(plan).map(it => it.picture.name)) }

// Fails unless two plans with the same opening have begun the same pictures and turns.
pub fn check_same_past(current: Plan, proposal: Plan) {
  claim if succeeds {
    every picture: Span<Picture> {
      is_under_way(current, picture) == is_under_way(proposal, picture)
    }
  }

  real = begun(current)
  proposed = begun(proposal)
  if real == proposed { return }
  changed = real.first_where(it => not proposed.has(it))
    else proposed.first_where(it => not real.has(it))
    else panic("both lists are in order of time")
  fail Refusal.past(changed.picture.name)
}

fn begun(plan: Plan) -> List<Begun> {
  claim every picture: Span<Picture> {
    is_under_way(plan, picture) == any it in result { it.picture == with_due(picture, 0) }
  }

  var found = List<Begun>()
  for index, picture in plan.pictures {
    if picture.start < plan.opening.at {
      found.push(Begun { picture: with_due(picture, 0), turning_since: none })
    } else if plan.turn_start(index) < plan.opening.at {
      found.push(Begun { picture: with_due(picture, 0), turning_since: plan.turn_start(index) })
    }
  }

  found
}
