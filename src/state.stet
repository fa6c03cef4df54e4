// The stored data, and the one way to change it.
import server/saved_state
import server/store
import ./draft { Draft }
import ./physics
import ./plan { Plan }
import ./projection
import ./units { Second }

pub type State { pub readonly plan: Plan = Plan {} }

pub State is store.Tables

pub fn State.new() -> State { State {} }

pub const database = saved_state.Database<State>.new()

pub State is saved_state.Stored {
  fn rules(_before: State, _after: State, edit _tx: saved_state.Tx) {}
}

pub fn State.commit(edit self, proposed: Draft, now: Second) {
  claim if succeeds { physics.is_flyable(@plan) }
  claim if fails { identical(self, old self) }

  proposal = proposed.proposal(@plan, now)
  _ = projection.check(proposal)
  @plan = proposal
}
