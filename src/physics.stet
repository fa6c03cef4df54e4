// What a plan means, a second at a time, and what makes it safe to fly. Only claims use these
// definitions. They share no code with the projection, which is proved to agree with them.
import ./plan { Level, Plan }
import ./spans { Span }

// ## What happens in the second that starts at `t`

pub spec fn covers<T>(span: Span<T>, t: Int) -> Bool { span.start <= t < span.end }

pub spec fn happening<T: Copy>(spans: [Span<T>], t: Int) -> T? {
  spans.first_where(span => covers(span, t))?.what
}

// A picture that has started needs no more time to turn.
pub spec fn turn_begins(plan: Plan, i: Int) -> Int {
  picture = plan.pictures.get(i) else return 0
  if picture.start < plan.opening.at { return picture.start }
  from = plan.pictures.get(i - 1)?.what.aim.roll else plan.retired_roll
  degrees = (picture.what.aim.roll - from).abs()
  picture.start - plan.satellite.settle - (60 * degrees).ceil_div(plan.satellite.turn)
}

pub spec fn is_turning(plan: Plan, t: Int) -> Bool {
  any i in 0..plan.pictures.size { turn_begins(plan, i) <= t < plan.pictures[i].start }
}

pub spec fn is_shooting(plan: Plan, t: Int) -> Bool {
  any picture in plan.pictures { covers(picture, t) }
}

pub spec fn net_watts(plan: Plan, t: Int) -> Int {
  radio = if happening(plan.contacts, t) is none { 0 } else { plan.satellite.radio }
  wheels = if is_turning(plan, t) { plan.satellite.wheels } else { 0 }
  camera = if is_shooting(plan, t) { plan.satellite.camera } else { 0 }
  (happening(plan.sunlight, t) else 0) - plan.satellite.idle - radio - wheels - camera
}

pub spec fn link_speed(plan: Plan, t: Int) -> Int {
  if is_shooting(plan, t) { 0 } else { happening(plan.contacts, t) else 0 }
}

// ## The levels at time `t`

pub spec fn charge_at(plan: Plan, t: Int) -> Int {
  if t <= plan.opening.at { return plan.opening.charge }
  min(charge_at(plan, t - 1) + net_watts(plan, t - 1), plan.satellite.battery)
}

pub spec fn drained_at(plan: Plan, t: Int) -> Int {
  if t <= plan.opening.at { return plan.opening.drained }
  drained_at(plan, t - 1) + max(-net_watts(plan, t - 1), 0)
}

pub spec fn gained_at(plan: Plan, t: Int) -> Int {
  if t <= plan.opening.at { return plan.opening.gained }
  gained_at(plan, t - 1) + max(net_watts(plan, t - 1), 0)
}

pub spec fn captured_at(plan: Plan, t: Int) -> Int {
  plan.retired_bytes + plan.pictures.sum(it => if it.start < t { it.what.bytes } else { 0 })
}

pub spec fn delivered_at(plan: Plan, t: Int) -> Int {
  if t <= plan.opening.at { return plan.opening.delivered }
  waiting = max(captured_at(plan, t - 1) - delivered_at(plan, t - 1), 0)
  delivered_at(plan, t - 1) + min(link_speed(plan, t - 1), waiting)
}

// Pictures are sent oldest first, so this much has been delivered when the first `count` have.
pub spec fn bytes_of_first(plan: Plan, count: Int) -> Int {
  plan.retired_bytes + plan.pictures[..count.clamp(0, plan.pictures.size)].sum(it => it.what.bytes)
}

pub spec fn has_arrived(plan: Plan, i: Int, t: Int) -> Bool {
  delivered_at(plan, t) >= bytes_of_first(plan, i + 1)
}

// Its last byte is sent in the second that ends at `t`.
pub spec fn arrives_at(plan: Plan, i: Int, t: Int) -> Bool {
  has_arrived(plan, i, t) and not has_arrived(plan, i, t - 1)
}

// ## The rules

// Bytes captured equal bytes delivered plus bytes aboard.
pub spec fn is_balanced(level: Level) -> Bool {
  level.captured == level.delivered + level.aboard and level.aboard >= 0
}

// The level is what the plan really comes to at that time.
pub spec fn is_true_level(plan: Plan, level: Level) -> Bool {
  level.at >= plan.opening.at
    and level.charge == charge_at(plan, level.at)
    and level.drained == drained_at(plan, level.at)
    and level.gained == gained_at(plan, level.at)
    and level.captured == captured_at(plan, level.at)
    and level.delivered == delivered_at(plan, level.at)
    and is_balanced(level)
}

pub spec fn keeps_reserve_until(plan: Plan, end: Int) -> Bool {
  every t in plan.opening.at..=end { charge_at(plan, t) >= plan.satellite.reserve }
}

pub spec fn ends_with_margin(plan: Plan) -> Bool {
  charge_at(plan, plan.horizon()) >= plan.satellite.reserve + plan.satellite.margin
}

pub spec fn fits_storage_until(plan: Plan, end: Int) -> Bool {
  every t in plan.opening.at..=end {
    captured_at(plan, t) - delivered_at(plan, t) <= plan.satellite.storage
  }
}

pub spec fn first_are_on_time(plan: Plan, count: Int) -> Bool {
  every i, picture in plan.pictures {
    if i < count {
      delivered_at(plan, picture.what.due) >= bytes_of_first(plan, i + 1)
    }
  }
}

pub spec fn are_apart<T>(spans: [Span<T>]) -> Bool {
  every j in 0..spans.size {
    every i in 0..j { spans[i].end <= spans[j].start }
  }
}

// No picture or turn overlaps an earlier picture.
pub spec fn has_time_to_turn(plan: Plan) -> Bool {
  every j in 0..plan.pictures.size {
    every i in 0..j { plan.pictures[i].end <= turn_begins(plan, j) }
  }
}

pub spec fn sees_its_targets(plan: Plan) -> Bool {
  every picture in plan.pictures {
    picture.end <= plan.opening.at or any view in plan.views {
      view.what == picture.what.aim and view.start <= picture.start and picture.end <= view.end
    }
  }
}

pub spec fn is_in_order(plan: Plan) -> Bool {
  are_apart(plan.sunlight) and are_apart(plan.contacts) and has_time_to_turn(plan)
}

pub spec fn is_flyable(plan: Plan) -> Bool {
  is_in_order(plan)
    and sees_its_targets(plan)
    and is_true_level(plan, plan.opening)
    and (plan.pictures.is_empty() or not has_arrived(plan, 0, plan.opening.at))
    and plan.opening.charge <= plan.satellite.battery
    and keeps_reserve_until(plan, plan.horizon())
    and ends_with_margin(plan)
    and fits_storage_until(plan, plan.horizon())
    and first_are_on_time(plan, plan.pictures.size)
    and every window in plan.sunlight { window.end <= plan.horizon() }
    and every window in plan.contacts { window.end <= plan.horizon() }
}
