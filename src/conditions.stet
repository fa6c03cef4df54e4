// What the satellite is doing at a given time, and how long that lasts.
import ./plan { Plan }
import ./spans
import ./units { Second }

pub data Conditions {
  watts: Int,     // what the battery gains, or loses if it's negative
  until: Second,  // They're the same from the given time up to this one.
}

// The plan has to have passed layout.check, and `limit` has to be after `time`.
pub fn at(plan: Plan, time: Second, limit: Second) -> Conditions {
  (solar, sun_until) = spans.steady(plan.sunlight, time, limit)
  (link, until) = spans.steady(plan.contacts, time, sun_until)
  var watts = (solar else 0) - plan.satellite.idle
  if link is not none { watts -= plan.satellite.radio }

  Conditions { watts, until }
}
