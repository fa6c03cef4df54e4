// A plan that can be flown, to which pictures are added one at a time. It remembers its projection,
// so that a new picture only has to be projected from its own turn.
import ./fault { Fault }
import ./placement
import ./plan { Level, Picture, Plan }
import ./projection { Stop, last_stop_by }
import ./spans { Span }
import ./units { Second }

// The stops are always right for the plan, and run from its opening with no gap. They may end at
// any time up to the horizon, since `add` drops those that it has no need to work out again. That
// doesn't show outside this module: each method projects as much further as it needs, and keeps
// the new stops, which is why even a question takes `edit self`.
pub type GrowingPlan { pub readonly plan: Plan, stops: List<Stop> }

// The plan has passed `projection.check`, and `stops` are one or more of its first stops.
pub fn GrowingPlan.new(take plan: Plan, take stops: List<Stop>) -> GrowingPlan {
  GrowingPlan { plan, stops }
}

// ## Adding a picture

// Adds a picture that's in view and has time to turn. If it causes a Fault, this fails with that,
// and the plan stays as it was.
pub fn GrowingPlan.add(edit self, take picture: Span<Picture>) {
  index = placement.position(@plan, picture.start)
  @plan.pictures.insert(index, picture)
  changed = @stops_changed_by(index) catch fault {
    _ = @plan.pictures.remove(index)
    fail fault
  }

  @stops.truncate(projection.count_stops_by(@stops, @plan.turn_start(index)))
  @stops.append(changed)
}

// Returns the fault that `add` would fail with, and adds nothing.
pub fn GrowingPlan.fault_with(edit self, take picture: Span<Picture>) -> Fault? {
  index = placement.position(@plan, picture.start)
  @plan.pictures.insert(index, picture)
  var found: Fault? = none
  _ = @stops_changed_by(index) catch fault { found = fault }
  _ = @plan.pictures.remove(index)
  found
}

// Returns the new stops from the turn of the picture that has just been put at this position, or
// fails with the fault that it causes. It changes the next picture's turn too. Once the battery has
// filled and storage has emptied after both, the rest is as safe as it was, so the stops end there.
fn GrowingPlan.stops_changed_by(edit self, index: Size) -> List<Stop> {
  turns_at = @plan.turn_start(index)
  differs_until = @plan.pictures.get(index + 1)?.start else @plan.pictures[index].end
  horizon = @plan.horizon()
  var stop = last_stop_by(@stops, turns_at), changed = List<Stop>()
  var has_filled = false, has_emptied = false
  while not (has_filled and has_emptied) {
    if stop.level.at == horizon {
      projection.check_ending(@plan, stop)
      break
    }

    // A stop before the turn is right with or without the picture, so it's kept for the next try.
    stop = projection.step(@plan, stop, horizon)
    if stop.level.at < turns_at { @stops.push(stop) } else { changed.push(stop) }
    if stop.level.at < differs_until { continue }
    if stop.level.charge == @plan.satellite.battery { has_filled = true }
    if stop.level.aboard == 0 { has_emptied = true }
  }

  changed
}

// ## Levels, at any time from the opening to the horizon

pub fn GrowingPlan.level_at(edit self, time: Second) -> Level {
  @project_until(time)
  projection.advance(@plan, last_stop_by(@stops, time), time).level
}

// Returns the time of the first stop whose level passes a test. The level has to pass it by
// `latest`, and go on passing it.
pub fn GrowingPlan.first_stop_when(edit self, latest: Second, passes: fn(Level) -> Bool) -> Second {
  @project_until(latest)
  @stops[@stops.partition_point(stop => not passes(stop.level))].level.at
}

fn GrowingPlan.project_until(edit self, time: Second) {
  last = @stops[@stops.size - 1]
  if last.level.at < time {
    @stops.extend(projection.stops_until(@plan, last, time)[1..])
  }
}
