// What one signed-in connection holds, and what each request does. The draft is kept here and
// nowhere else, which is what makes it private.
import server/rules
import ./draft { Draft }
import ./layout
import ./plan { Plan }
import ./protocol { Request }
import ./refusal { Refusal }
import ./state { database }

pub type Session { draft: Draft? = none }

pub fn Session.new() -> Session { Session {} }

// Returns the reply.
pub fn Session.respond(edit self, request: Request) -> Text {
  saved = database.state()
  match request {
    :begin => {
      if @draft is not none { fail Refusal.in_draft }
      @draft = Draft.new()
    }
    :change(change) => @open_draft().apply(saved.plan, change)
    :check => layout.check(@visible_plan(saved.plan))
    :commit => {
      commit(@open_draft())
      @draft = none
    }
    :rollback => if @draft.take() is none { fail Refusal.no_draft }
    :show_satellite => return "OK {protocol.satellite_text(@visible_plan(saved.plan).satellite)}"
  }

  "OK"
}

fn Session.open_draft(edit self) -> edit Draft fails Refusal {
  edit open = @draft else fail Refusal.no_draft
  open
}

// The committed plan, with this session's draft laid over it if there is one.
fn Session.visible_plan(self, committed: Plan) -> Plan {
  (@draft else Draft.new()).proposal(committed)
}

// Returns once the new plan is on disk. The check and the write are one change to the store, so no
// other commit can come between them.
fn commit(proposed: Draft) {
  database.change(rules.no_caller(), (state, _) => state.commit(proposed))
}
