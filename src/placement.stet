// Finds a time for a new picture, without moving any other.
import ./fault { Fault }
import ./physics
import ./plan { Aim, Picture, Plan, Sale }
import ./projection { Forecast }
import ./spans { Span }
import ./steady
import ./units { Name, PictureSize, Roll, Second }

// A new picture's turn begins at least this many seconds from now, to leave time to commit it.
const notice = 600

pub type PictureSeconds = Int where 1 <= it <= 86_400

pub data Order {
  name: Name,
  target: Name,
  seconds: PictureSeconds,
  bytes: PictureSize,
  due: Second,
  not_before: Second = 0,
}

// `in_plan` is the plan with the picture in it.
pub data Placed { picture: Span<Picture>, arrival: Second, in_plan: ProofOnly<Plan> }

// With the picture added and nothing else changed, the plan can be flown, and that's its arrival.
pub spec fn Placed.is_true_of(self, plan: Plan) -> Bool {
  physics.is_flyable(@in_plan)
    and plan == Plan { ..@in_plan, pictures: plan.pictures }
    and any i, picture in @in_plan.pictures {
      picture == @picture
        and @in_plan.pictures.without(i) == plan.pictures
        and physics.arrives_at(@in_plan, i, @arrival)
    }
}

pub spec fn Placed.fills(self, order: Order, seller: Name) -> Bool {
  Span { name, start, end, what } = @picture
  (name, what.aim.target, what.bytes, what.due)
      == (order.name, order.target, order.bytes, order.due)
    and what.seller == seller
    and what.sale == Sale { not_before: order.not_before, quoted: start }
    and end - start == order.seconds
    and order.not_before <= start < @arrival <= order.due
}

// Why an order can't be placed. The client gets "ERR" and this text.
pub type NoFit =
  | window        // No window of the target has enough of the time that the order allows.
  | turn          // Other pictures and the turns between them take up every such window.
  | fault(Fault)  // Every free time has a fault, and this is the first one's.

pub NoFit is Shown {
  fn text(self) -> Text {
    match self {
      :window => "no-fit window"
      :turn => "no-fit turn"
      :fault(reason) => "no-fit {reason}"
    }
  }
}

// The times at which a picture could start, both included.
pub data Starts { first: Int, last: Int }

// Uses the earliest second that works, in the first window of the target that has one. Fails with a
// Fault if the plan has one already.
pub fn place(plan: Plan, order: Order, seller: Name) -> Placed {
  claim if succeeds { result.is_true_of(plan) }
  claim if succeeds { result.fills(order, seller) }

  forecast = projection.check(plan)
  var trial = plan, obstacle = NoFit.window
  for view in plan.views {
    invariant trial == plan

    if not has_time_in(plan, order, view) { continue }
    if obstacle is :window { obstacle = :turn }

    allowed = starts_in_view(plan, order, view)
    what = Picture { seller, aim: view.what, bytes: order.bytes, due: order.due }
    for index in position(plan, allowed.first)..=position(plan, allowed.last) {
      starts = starts_in_gap(plan, order, view.what, index, allowed)
      if starts.first > starts.last { continue }

      picture = Span {
        name: order.name,
        start: starts.first,
        end: starts.first + order.seconds,
        what,
      }

      trial.pictures.insert(index, picture)
      slide(edit trial, index, starts.last, forecast) catch first_fault {
        if obstacle is :turn { obstacle = :fault(first_fault) }
        _ = trial.pictures.remove(index)
        continue
      }

      quoted = trial.pictures[index].start
      trial.pictures[index].what.sale = Sale { not_before: order.not_before, quoted }
      arrival = projection.check(trial).arrival(index)
      proof steady.arrival_can_be_quoted(trial, index, arrival)
      return Placed { picture: trial.pictures[index], arrival, in_plan: proof_only(trial) }
    }
  }

  fail obstacle
}

// Where a picture that starts at this time would go in the plan's list.
pub fn position(plan: Plan, start: Int) -> Size {
  plan.pictures.partition_point(picture => picture.start < start)
}

fn starts_in_view(plan: Plan, order: Order, view: Span<Aim>) -> Starts {
  Starts {
    first: max(max(view.start, order.not_before), plan.opening.at + notice),
    last: min(view.end, order.due) - order.seconds,
  }
}

// The starts at which a picture at this position has time to turn from the one before, and on to
// the one that's there now. Its own turn can't begin before `earliest_turn`.
fn starts_between_turns(
  plan: Plan,
  index: Size,
  roll: Roll,
  seconds: Int,
  earliest_turn: Int,
) -> Starts {
  free_from = max(earliest_turn, plan.pictures.get(index - 1)?.end else 0)
  first = free_from + plan.satellite.turn_seconds(plan.roll_before(index), roll)

  next = plan.pictures.get(index) else return Starts { first, last: Int.max_value() }
  turn_out = plan.satellite.turn_seconds(roll, next.what.aim.roll)
  Starts { first, last: next.start - turn_out - seconds }
}

// Narrows `allowed` to the order's starts at this position that leave notice and time to turn.
fn starts_in_gap(plan: Plan, order: Order, aim: Aim, index: Size, allowed: Starts) -> Starts {
  free = starts_between_turns(plan, index, aim.roll, order.seconds, plan.opening.at + notice)
  Starts { first: max(allowed.first, free.first), last: min(allowed.last, free.last) }
}

// Says whether a picture that isn't in the plan has time to turn at the start that it has. One that
// keeps its start needs no notice, but its turn can't begin in the past.
pub fn fits_between_neighbors(plan: Plan, picture: Span<Picture>) -> Bool {
  Span { start, end, what, .. } = picture
  index = position(plan, start)
  free = starts_between_turns(plan, index, what.aim.roll, end - start, plan.opening.at)
  free.first <= start <= free.last
}

// Says whether this is a window of the order's target, with enough of the time that it allows.
pub fn has_time_in(plan: Plan, order: Order, view: Span<Aim>) -> Bool {
  if view.what.target != order.target { return false }
  allowed = starts_in_view(plan, order, view)
  allowed.first <= allowed.last
}

// Returns the start and the roll that `place` tries first. Fails as it would if there are none.
pub fn first_free_start(plan: Plan, order: Order) -> (Second, Roll) {
  var obstacle = NoFit.window
  for view in plan.views {
    if not has_time_in(plan, order, view) { continue }
    if free_start_from(plan, order, view, view.start) is some(start) {
      return (start, view.what.roll)
    }

    obstacle = :turn
  }

  fail obstacle
}

// Returns the order's first start in a window that leaves time to turn, and isn't before `from`.
pub fn free_start_from(plan: Plan, order: Order, view: Span<Aim>, from: Int) -> Second? {
  claim if result is some(start) { start >= order.not_before }

  var allowed = starts_in_view(plan, order, view)
  allowed.first = max(allowed.first, from)
  for index in position(plan, allowed.first)..=position(plan, allowed.last) {
    starts = starts_in_gap(plan, order, view.what, index, allowed)
    if starts.first <= starts.last { return starts.first }
  }

  none
}

// Returns the last such start that isn't after `latest`.
pub fn free_start_by(plan: Plan, order: Order, view: Span<Aim>, latest: Int) -> Second? {
  claim if result is some(start) { start >= order.not_before }

  var allowed = starts_in_view(plan, order, view)
  allowed.last = min(allowed.last, latest)
  for index in reverse position(plan, allowed.first)..position(plan, allowed.last) + 1 {
    starts = starts_in_gap(plan, order, view.what, index, allowed)
    if starts.first <= starts.last { return starts.last }
  }

  none
}

// Moves the new picture later, a second at a time, until the plan has no fault. If there's no such
// time, fails with the fault where it began. `without` is the forecast before it was added.
fn slide(edit trial: Plan, index: Size, last_start: Int, without: Forecast) {
  claim trial == Plan { ..old trial, pictures: trial.pictures }
  claim trial.pictures.get(index) is some(moved)
    and trial.pictures == (old trial).pictures.with_item_at(index, moved)
    and is_put_off((old trial).pictures[index], moved)

  first_fault = fault_in(trial, index, without) else return
  while trial.pictures[index].start < last_start {
    trial.pictures[index].end += 1
    trial.pictures[index].start += 1
    if fault_in(trial, index, without) is none { return }
  }

  fail first_fault
}

spec fn is_put_off(was: Span<Picture>, moved: Span<Picture>) -> Bool {
  moved.name == was.name
    and moved.what == was.what
    and moved.start >= was.start
    and moved.end - moved.start == was.end - was.start
}

// Nothing differs until the new picture's turn begins, so only the rest is projected again.
fn fault_in(trial: Plan, index: Size, without: Forecast) -> Fault? {
  _ = projection.run(trial, without.stop_by(trial.turn_start(index))) catch fault { return fault }
  none
}
