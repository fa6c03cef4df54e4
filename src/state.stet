// The stored data, and the one way to change it.
import server/saved_state
import server/store
import ./draft { Draft }
import ./physics
import ./plan { Plan }
import ./projection
import ./units { Second }

// Only this module can write the plan, and `commit` is its one way to do so.
pub type State { pub readonly plan: Plan = Plan {} }

pub State is store.Tables

pub fn State.new() -> State { State {} }

pub const database = saved_state.Database<State>.new()

pub State is saved_state.Stored {
  // This runs after every change, and nothing is saved if a rule is broken.
  fn rules(before: State, after: State, edit tx: saved_state.Tx) {
    was = before.plan.opening
    now = after.plan.opening
    tx.guard_rule("time never goes back", now.at >= was.at)
    tx.guard_rule(
      "bytes that were captured or delivered stay counted",
      now.captured >= was.captured and now.delivered >= was.delivered,
    )
  }
}

pub fn State.commit(edit self, proposed: Draft, now: Second) {
  claim if succeeds { physics.is_flyable(@plan) }
  claim if fails { identical(self, old self) }

  proposed.check_reading_is_fresh(now)
  proposal = proposed.proposal(@plan, now)
  _ = projection.check(proposal)
  @plan = proposal
}
