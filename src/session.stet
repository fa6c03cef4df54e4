// What one signed-in connection holds, and what each request does. The draft is kept here and
// nowhere else, which is what makes it private.
import cores
import tasks
import server/rules
import server/saved_state
import ./clock { PlanClock }
import ./draft { Draft, Refitted }
import ./history
import ./placement { Order, Placed }
import ./plan { Picture, Plan }
import ./projection
import ./protocol { Request }
import ./refit { Move }
import ./refusal { Refusal }
import ./spans { Span }
import ./state { database }
import ./timeline { Cursor }
import ./units { Name, Second, time_text }

const max_search_time = 10s

pub type Session { seller: Name, clock: PlanClock, draft: Draft? = none, cursor: Cursor? = none }

pub fn Session.new(seller: Name, clock: PlanClock) -> Session { Session { seller, clock } }

// Returns the reply.
pub fn Session.respond(edit self, request: Request) -> Text
    uses Clock, Log, Random, tasks, saved_state.Store {
  // Sessions share nothing but the store, and only COMMIT writes to that. So no reply can depend on
  // another session's draft.
  claim if request is not :commit { saved_state.Database.change never called }

  // COMMIT gets OK only once the store has taken the change, and a refused one keeps the draft.
  claim if request is :commit and succeeds { saved_state.Database.change returned _ }
  claim if fails { identical(@draft, old @draft) }

  saved = database.state()
  now = @clock.second_at(Clock.now())
  if request is not :rollback { history.check_clock(saved.plan, now) }
  match request {
    :begin => {
      if @draft is not none { fail Refusal.in_draft }
      @draft = Draft.new(@seller)
    }
    :change(change) => @open_draft().apply(saved.plan, change, now)
    :picture(order) => return @add_picture(saved.plan, order, now)
    :refit(contact) => return tasks.limit_waits(max_search_time, () => @refit(contact))
    :check => _ = projection.check(@visible_plan(saved.plan, now))
    :commit => {
      commit(@draft else fail Refusal.no_draft, @clock)
      @draft = none
    }
    :rollback => if @draft.take() is none { fail Refusal.no_draft }
    :show_satellite =>
      return "OK {protocol.satellite_text(@visible_plan(saved.plan, now).satellite)}"
    :timeline(from) => return @open_cursor(saved.plan, from, now)
    :fetch(count) => return @fetch(count)
  }

  "OK"
}

// The search runs on another thread, so that a long one doesn't hold up the other sellers.
fn Session.add_picture(edit self, committed: Plan, order: Order, now: Second) -> Text {
  // The reply has the start and the true arrival of the picture that's now in the draft.
  claim if succeeds {
    (old @draft) is some(before) and @draft is some(after) and any placed: Placed {
      result == "OK {time_text(placed.picture.start)} {time_text(placed.arrival)}"
        and placed.fills(order, @seller)
        and placed.is_true_of(before.proposal(committed, now))
        and after.has_picture(placed.picture)
        and every other: Span<Picture> {
          if after.has_picture(other) { other == placed.picture or before.has_picture(other) }
        }
    }
  }

  seller = @seller
  edit open = @open_draft()
  proposal = open.proposal(committed, now)
  draft.check_room_for(proposal, order.name)
  placed = tasks.limit_waits(max_search_time, () => {
    cores.compute(() => placement.place(proposal, order, seller))
  }) else fail Refusal.timeout

  open.add_picture(proposal, placed.picture)
  "OK {time_text(placed.picture.start)} {time_text(placed.arrival)}"
}

// Time passes and others commit during the search, so its answer is checked against the plan as it
// is afterward. If that has spoiled it, the search starts again.
fn Session.refit(edit self, contact: Name?) -> Text {
  // The draft that's kept is the one that was checked for the reply, and so can be flown (rule 10).
  claim if succeeds {
    @draft is some(kept) and any found: Refitted {
      identical(found.draft, kept) and last list_moves(found, _, _) returned result
    }
  }

  claim if succeeds {
    (old @draft) is some(before) and @draft is some(kept) and any seen: Plan {
      any at: Second {
        before.refitted(seen, contact, at) succeeds
          and identical(kept, before.refitted(seen, contact, at).draft)
      }
    }
  }

  claim if fails { identical(@draft, old @draft) }

  clock = @clock
  edit open = @open_draft()
  loop {
    (committed, now) = committed_now(clock)
    found = cores.compute(() => open.refitted(committed, contact, now)) else fail Refusal.timeout
    (latest, later) = committed_now(clock)
    reply = list_moves(found, latest, later) catch _ { continue }
    open = found.draft
    return reply
  }
}

fn committed_now(clock: PlanClock) -> (Plan, Second) {
  saved = database.state()
  now = clock.second_at(Clock.now())
  history.check_clock(saved.plan, now)
  (saved.plan, now)
}

// Fails if CHECK would.
fn list_moves(found: Refitted, committed: Plan, now: Second) -> Text {
  claim succeeds == found.draft.passes_check(committed, now)

  finished = found.draft.proposal(committed, now)
  forecast = projection.check(finished)
  var reply = "OK {found.moves.size}"
  for Move { from, to } in found.moves {
    arrival = forecast.arrival(placement.position(finished, to.start))
    reply.add("\n{to.name} {to.what.seller} ")
    reply.add("{time_text(from.start)} {time_text(to.start)} {time_text(arrival)}")
  }

  reply
}

fn Session.open_cursor(edit self, committed: Plan, from: Second, now: Second) -> Text {
  @cursor = none  // If this is refused, a FETCH mustn't pass off an older plan as the answer.
  cursor = Cursor.open(@visible_plan(committed, now), from)
  reply = "OK {cursor.remaining()}"
  @cursor = cursor
  reply
}

fn Session.fetch(edit self, count: Size) -> Text {
  edit cursor = @cursor else fail Refusal.no_cursor
  rows = cursor.fetch(count)
  var reply = "OK {rows.size} {cursor.remaining()}"
  for row in rows { reply.add("\n{row}") }
  reply
}

fn Session.open_draft(edit self) -> edit Draft fails Refusal {
  edit open = @draft else fail Refusal.no_draft
  open
}

// The committed plan, with this session's draft laid over it if there is one.
fn Session.visible_plan(self, committed: Plan, now: Second) -> Plan {
  (@draft else Draft.new(@seller)).proposal(committed, now)
}

// Returns once the new plan is on disk. The check and the write are one change to the store, so no
// other commit can come between them.
fn commit(proposed: Draft, clock: PlanClock) {
  database.change(rules.no_caller(), (state, tx) => state.commit(proposed, clock.second_at(tx.now)))
}
