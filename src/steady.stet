// Why the projection may take many seconds in one step.
import ./physics { captured_at, charge_at, delivered_at, drained_at, link_speed, net_watts }
import ./plan { Plan }

// Under a steady load the charge moves in a line until the battery is full, so it's lowest at one
// of the ends.
pub proof fn charge_moves_steadily(plan: Plan, from: Int, to: Int, watts: Int) {
  require plan.opening.at <= from <= to, charge_at(plan, from) <= plan.satellite.battery
  require every t in from..to { net_watts(plan, t) == watts }

  claim charge_at(plan, to)
    == min(charge_at(plan, from) + watts * (to - from), plan.satellite.battery)
  claim every t in from..=to {
    charge_at(plan, t) >= min(charge_at(plan, from), charge_at(plan, to))
  }

  decreases to - from

  if from < to { charge_moves_steadily(plan, from, to - 1, watts) }
}

pub proof fn battery_drains_steadily(plan: Plan, from: Int, to: Int, watts: Int) {
  require plan.opening.at <= from <= to
  require every t in from..to { net_watts(plan, t) == watts }

  claim drained_at(plan, to) == drained_at(plan, from) + max(-watts, 0) * (to - from)

  decreases to - from

  if from < to { battery_drains_steadily(plan, from, to - 1, watts) }
}

// While nothing is captured, the link sends at its full speed until storage is empty.
pub proof fn link_sends_steadily(plan: Plan, from: Int, to: Int, speed: Int) {
  require plan.opening.at <= from <= to, speed >= 0
  require delivered_at(plan, from) <= captured_at(plan, from)
  require every t in from..to {
    link_speed(plan, t) == speed and captured_at(plan, t) == captured_at(plan, from)
  }

  claim delivered_at(plan, to)
    == min(delivered_at(plan, from) + speed * (to - from), captured_at(plan, from))

  decreases to - from

  if from < to { link_sends_steadily(plan, from, to - 1, speed) }
}

pub proof fn delivered_never_falls(plan: Plan, from: Int, to: Int) {
  claim if from <= to { delivered_at(plan, from) <= delivered_at(plan, to) }

  decreases to - from

  if from < to { delivered_never_falls(plan, from, to - 1) }
}
