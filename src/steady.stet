// Why the projection may take many seconds in one step, and what follows about arrivals.
import ./physics {
  captured_at, charge_at, delivered_at, drained_at, gained_at, link_speed, net_watts,
}
import ./plan { Plan }

// Under a steady load the charge moves in a line until the battery is full, so it's lowest at one
// of the ends.
pub proof fn charge_moves_steadily(plan: Plan, from: Int, to: Int, watts: Int) {
  require plan.opening.at <= from <= to, charge_at(plan, from) <= plan.satellite.battery
  require every t in from..to { net_watts(plan, t) == watts }

  claim charge_at(plan, to)
    == min(charge_at(plan, from) + watts * (to - from), plan.satellite.battery)
  claim every t in from..=to {
    charge_at(plan, t) >= min(charge_at(plan, from), charge_at(plan, to))
  }

  decreases to - from

  if from < to { charge_moves_steadily(plan, from, to - 1, watts) }
}

pub proof fn counts_rise_steadily(plan: Plan, from: Int, to: Int, watts: Int) {
  require plan.opening.at <= from <= to
  require every t in from..to { net_watts(plan, t) == watts }

  claim drained_at(plan, to) == drained_at(plan, from) + max(-watts, 0) * (to - from)
  claim gained_at(plan, to) == gained_at(plan, from) + max(watts, 0) * (to - from)

  decreases to - from

  if from < to { counts_rise_steadily(plan, from, to - 1, watts) }
}

// While nothing is captured, the link sends at its full speed until storage is empty.
pub proof fn link_sends_steadily(plan: Plan, from: Int, to: Int, speed: Int) {
  require plan.opening.at <= from <= to, speed >= 0
  require delivered_at(plan, from) <= captured_at(plan, from)
  require every t in from..to {
    link_speed(plan, t) == speed and captured_at(plan, t) == captured_at(plan, from)
  }

  claim delivered_at(plan, to)
    == min(delivered_at(plan, from) + speed * (to - from), captured_at(plan, from))

  decreases to - from

  if from < to { link_sends_steadily(plan, from, to - 1, speed) }
}

pub proof fn delivered_never_falls(plan: Plan, from: Int, to: Int) {
  claim if from <= to { delivered_at(plan, from) <= delivered_at(plan, to) }

  decreases to - from

  if from < to { delivered_never_falls(plan, from, to - 1) }
}

// No customer is told of an arrival before the picture is taken, or after its due time, or later
// than it's really there.
pub proof fn arrival_can_be_quoted(plan: Plan, i: Int, t: Int) {
  require physics.is_flyable(plan), 0 <= i < plan.pictures.size, physics.arrives_at(plan, i, t)

  claim plan.pictures[i].start < t <= plan.pictures[i].what.due
  claim every time: Int { physics.has_arrived(plan, i, time) == (time >= t) }

  only_what_is_captured_is_delivered(plan, t)
  if t <= plan.pictures[i].start { is_not_captured_early(plan, i, t) }

  // It's there by its due time and stays there, so the second before `t` is earlier than that.
  delivered_never_falls(plan, plan.pictures[i].what.due, t - 1)
  prove every time: Int { physics.has_arrived(plan, i, time) == (time >= t) } by {
    delivered_never_falls(plan, t, time)
  }
}

proof fn only_what_is_captured_is_delivered(plan: Plan, t: Int) {
  require physics.is_true_level(plan, plan.opening), t >= plan.opening.at

  claim delivered_at(plan, t) <= captured_at(plan, t)

  decreases t - plan.opening.at

  if t > plan.opening.at { only_what_is_captured_is_delivered(plan, t - 1) }
}

proof fn is_not_captured_early(plan: Plan, i: Int, t: Int) {
  require physics.has_time_to_turn(plan), 0 <= i < plan.pictures.size, t <= plan.pictures[i].start

  claim captured_at(plan, t) < physics.bytes_of_first(plan, i + 1)

  prove every j in i..plan.pictures.size { plan.pictures[j].start >= t }
}
