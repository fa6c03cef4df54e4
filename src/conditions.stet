// What the satellite is doing at a given time, and how long that lasts.
import ./plan { Plan }
import ./spans
import ./units { ByteCount, Second }

pub data Conditions {
  watts: Int,           // what the battery gains, or loses if it's negative
  link: ByteCount,      // how many bytes can be sent in a second
  captures: ByteCount,  // A picture takes all its storage in its first second.
  until: Second,        // They're the same from the given time up to this one.
}

type Camera = resting | turning | starting(ByteCount) | running

// The plan has to have passed layout.check, and `limit` has to be after `time`.
pub fn at(plan: Plan, time: Second, limit: Second) -> Conditions {
  (solar, sun_until) = spans.steady(plan.sunlight, time, limit)
  (link, contact_until) = spans.steady(plan.contacts, time, sun_until)
  (camera, until) = camera_at(plan, time, contact_until)

  craft = plan.satellite
  radio = if link is none { 0 } else { craft.radio }
  watts = (solar else 0) - craft.idle - radio

  // Nothing is sent while the camera runs.
  match camera {
    :resting => Conditions { watts, link: link else 0, captures: 0, until }
    :turning => Conditions { watts: watts - craft.wheels, link: link else 0, captures: 0, until }
    :starting(bytes) => Conditions { watts: watts - craft.camera, link: 0, captures: bytes, until }
    :running => Conditions { watts: watts - craft.camera, link: 0, captures: 0, until }
  }
}

// Also returns when that next changes, or `limit` if that's sooner.
fn camera_at(plan: Plan, time: Second, limit: Second) -> (Camera, Second) {
  index = plan.pictures.partition_point(picture => picture.end <= time)
  picture = plan.pictures.get(index) else return (:resting, limit)
  turn_start = plan.turn_start(index)
  if time < turn_start { return (:resting, min(turn_start, limit)) }
  if time < picture.start { return (:turning, min(picture.start, limit)) }
  if time == picture.start { return (:starting(picture.what.bytes), time + 1) }
  (:running, min(picture.end, limit))
}
