import ./history
import ./samples { aim, empty_plan, picture, span }
import ./satellite { Satellite }

// This is the example at the top of reading.stet.
test "what the sun offered a full battery doesn't pay for a later picture" {
  var plan = Plan {
    ..empty_plan(),
    sunlight: [span("day", 0, 10, 5)],
    contacts: [span("pass", 100, 110, 1)],
    views: [span("view", 0, 100, aim(0))],
    pictures: [picture("a", 20)],
  }

  plan.satellite = Satellite { ..plan.satellite, idle: 0, wheels: 0, camera: 6 }
  var proposal = history.as_of(plan, 30)
  expect (proposal.opening.gained, proposal.opening.drained) == (50, 30)
  Reading(990, plan, 0).put_into(edit proposal, plan.horizon())
  expect proposal.opening.charge == 970
}
