// What the satellite is doing at a given time, and how long that lasts.
import ./physics { captured_at, is_shooting, is_turning, link_speed, net_watts }
import ./plan { Plan }
import ./spans
import ./units { ByteCount, Second }

pub data Conditions {
  watts: Int,           // what the battery gains, or loses if it's negative
  link: ByteCount,      // how many bytes can be sent in a second
  captures: ByteCount,  // A picture takes all its storage in its first second.
  until: Second,        // They're the same from the given time up to this one.
}

pub spec fn hold(plan: Plan, these: Conditions, from: Int) -> Bool {
  every t in from..these.until { net_watts(plan, t) == these.watts }
    and every t in from..these.until { link_speed(plan, t) == these.link }
    and every t in from + 1..=these.until {
      captured_at(plan, t) == captured_at(plan, from) + these.captures
    }
    and (these.captures == 0 or (these.link == 0 and these.until == from + 1))
}

type Camera = resting | turning | starting(ByteCount) | running

// The plan has to have passed layout.check, and `limit` has to be after `time`.
pub fn at(plan: Plan, time: Second, limit: Second) -> Conditions {
  claim if time < limit { time < result.until <= limit }
  claim if physics.is_in_order(plan) and time < limit { hold(plan, result, time) }

  (solar, sun_until) = spans.steady(plan.sunlight, time, limit)
  (link, contact_until) = spans.steady(plan.contacts, time, sun_until)
  (camera, until) = camera_at(plan, time, contact_until)

  craft = plan.satellite
  radio = if link is none { 0 } else { craft.radio }
  watts = (solar else 0) - craft.idle - radio

  // Nothing is sent while the camera runs.
  match camera {
    :resting => Conditions { watts, link: link else 0, captures: 0, until }
    :turning => Conditions { watts: watts - craft.wheels, link: link else 0, captures: 0, until }
    :starting(bytes) => Conditions { watts: watts - craft.camera, link: 0, captures: bytes, until }
    :running => Conditions { watts: watts - craft.camera, link: 0, captures: 0, until }
  }
}

// Also returns when that next changes, or `limit` if that's sooner.
fn camera_at(plan: Plan, time: Second, limit: Second) -> (Camera, Second) {
  spec is_usual = physics.has_time_to_turn(plan) and time < limit
  spec captures = if result.0 is :starting(bytes) { bytes } else { 0 }

  claim if time < limit { time < result.1 <= limit }
  claim if result.0 is :starting(_) { result.1 == time + 1 }
  claim if is_usual {
    every t in time..result.1 { is_turning(plan, t) == (result.0 is :turning) }
  }

  claim if is_usual {
    every t in time..result.1 {
      is_shooting(plan, t) == (result.0 is :starting(_) | :running)
    }
  }

  claim if is_usual {
    every t in time + 1..=result.1 { captured_at(plan, t) == captured_at(plan, time) + captures }
  }

  index = plan.pictures.partition_point(picture => picture.end <= time)
  picture = plan.pictures.get(index) else return (:resting, limit)
  turn_start = plan.turn_start(index)
  if time < turn_start { return (:resting, min(turn_start, limit)) }
  if time < picture.start { return (:turning, min(picture.start, limit)) }
  if time == picture.start { return (:starting(picture.what.bytes), time + 1) }
  (:running, min(picture.end, limit))
}
