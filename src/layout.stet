// Checks that the things in a plan fit together in time.
import ./fault { Fault }
import ./physics
import ./plan { Picture, Plan }
import ./spans { Span }

pub fn check(plan: Plan) {
  claim if succeeds { physics.is_in_order(plan) and physics.sees_its_targets(plan) }

  check_apart(plan.sunlight)
  check_apart(plan.contacts)
  check_turns(plan)
  check_views(plan)
}

fn check_apart<T>(windows: [Span<T>]) {
  if spans.find_overlap(windows) is some(i) {
    fail Fault.overlap(windows[i - 1].name, windows[i].name)
  }
}

fn check_turns(plan: Plan) {
  claim succeeds == physics.has_time_to_turn(plan)

  for i in 1..plan.pictures.size {
    if plan.turn_start(i) < plan.pictures[i - 1].end {
      fail Fault.turn(plan.pictures[i - 1].name, plan.pictures[i].name)
    }
  }
}

// A picture that has been taken no longer needs its window.
fn check_views(plan: Plan) {
  claim if succeeds { physics.sees_its_targets(plan) }

  for picture in plan.pictures {
    if picture.end > plan.opening.at and not is_in_view(plan, picture) {
      fail Fault.unseen(picture.name)
    }
  }
}

// The right window is usually among the last to have opened, so the search goes backward.
pub fn is_in_view(plan: Plan, picture: Span<Picture>) -> Bool {
  opened = plan.views.partition_point(view => view.start <= picture.start)
  for view in reverse plan.views[..opened] {
    is_inside = view.start <= picture.start and picture.end <= view.end
    if is_inside and view.what == picture.what.aim { return true }
  }

  false
}
