// Checks that the things in a plan fit together in time.
import ./fault { Fault }
import ./plan { Plan }
import ./spans { Span }

pub fn check(plan: Plan) {
  check_apart(plan.sunlight)
  check_apart(plan.contacts)
}

fn check_apart<T>(windows: [Span<T>]) {
  if spans.find_overlap(windows) is some(i) {
    fail Fault.overlap(windows[i - 1].name, windows[i].name)
  }
}
