// What one signed-in connection holds, and what each request does. The draft is kept here and
// nowhere else, which is what makes it private.
import server/rules
import ./clock { PlanClock }
import ./draft { Draft }
import ./plan { Plan }
import ./projection
import ./protocol { Request }
import ./refusal { Refusal }
import ./state { database }
import ./units { Second }

pub type Session { clock: PlanClock, draft: Draft? = none }

pub fn Session.new(clock: PlanClock) -> Session { Session { clock } }

// Returns the reply.
pub fn Session.respond(edit self, request: Request) -> Text {
  saved = database.state()
  now = @clock.second_at(Clock.now())
  match request {
    :begin => {
      if @draft is not none { fail Refusal.in_draft }
      @draft = Draft.new()
    }
    :change(change) => @open_draft().apply(saved.plan, change)
    :check => _ = projection.check(@visible_plan(saved.plan, now))
    :commit => {
      commit(@draft else fail Refusal.no_draft, @clock)
      @draft = none
    }
    :rollback => if @draft.take() is none { fail Refusal.no_draft }
    :show_satellite =>
      return "OK {protocol.satellite_text(@visible_plan(saved.plan, now).satellite)}"
  }

  "OK"
}

fn Session.open_draft(edit self) -> edit Draft fails Refusal {
  edit open = @draft else fail Refusal.no_draft
  open
}

// The committed plan, with this session's draft laid over it if there is one.
fn Session.visible_plan(self, committed: Plan, now: Second) -> Plan {
  (@draft else Draft.new()).proposal(committed, now)
}

// Returns once the new plan is on disk. The check and the write are one change to the store, so no
// other commit can come between them.
fn commit(proposed: Draft, clock: PlanClock) {
  database.change(rules.no_caller(), (state, tx) => state.commit(proposed, clock.second_at(tx.now)))
}
