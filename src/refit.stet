// Puts sold pictures back into a plan whose windows have changed, each as near as it can to where
// it was. It makes one pass, and never moves a picture that's already back.
import ./growing_plan { GrowingPlan }
import ./hopeless { Shortfall }
import ./layout
import ./placement { NoFit, Order, Starts }
import ./plan { Picture, Plan, is_move, moved, sale_of }
import ./projection
import ./satellite { Satellite }
import ./spans { Span }
import ./units { Name, Second }

pub data Move { from: Span<Picture>, to: Span<Picture> }

pub data StuckPicture { name: Name, seller: Name, reason: NoFit }

// The client gets "ERR" and this text.
pub data Stuck { pictures: List<StuckPicture> }

pub Stuck is Shown {
  fn text(self) -> Text {
    var text = "stuck {@pictures.size}"
    for picture in @pictures {
      text.add("\n{picture.name} {picture.seller} {picture.reason}")
    }

    text
  }
}

// `fixed` has just the pictures that have begun, and this fails with its Fault if it has one.
// The pictures that the draft `ordered` go back last, so they can't displace one that's sold
// (rule 14). Returns the moves in the order that they were made.
pub fn put_back(fixed: Plan, waiting: [Span<Picture>], ordered: Set<Name> = Set()) -> List<Move> {
  claim if succeeds {
    every move in result { is_move(move.from, move.to) }
  }

  var so_far = GrowingPlan(fixed, projection.check(fixed).stops)
  var moves = List<Move>(), stuck = List<StuckPicture>()
  for picture in waiting.sorted_by(it => (ordered.has(it.name), it.start, it.name[..])) {
    if keep(edit so_far, picture) { continue }
    to = add_nearest(edit so_far, picture) catch reason {
      stuck.push(StuckPicture { name: picture.name, seller: picture.what.seller, reason })
      continue
    }

    moves.push(Move { from: picture, to })
  }

  if not stuck.is_empty() { fail Stuck { pictures: stuck } }
  moves
}

// Puts a picture back just as it was, if CHECK would accept that. Returns whether it did.
fn keep(edit so_far: GrowingPlan, picture: Span<Picture>) -> Bool {
  if not layout.is_in_view(so_far.plan, picture) { return false }
  if not has_time_to_turn(so_far.plan, picture) { return false }
  so_far.add(picture) catch _ { return false }
  true
}

// A picture that keeps its start needs no notice, but its turn can't begin in the past.
fn has_time_to_turn(plan: Plan, picture: Span<Picture>) -> Bool {
  index = placement.position(plan, picture.start)
  roll = picture.what.aim.roll
  free_from = max(plan.opening.at, plan.pictures.get(index - 1)?.end else 0)
  turn_in = plan.satellite.turn_seconds(plan.roll_before(index), roll)
  if picture.start < free_from + turn_in { return false }

  next = plan.pictures.get(index) else return true
  picture.end + plan.satellite.turn_seconds(roll, next.what.aim.roll) <= next.start
}

// ## The nearest start

// The next free start to try in one window, on one side of the picture's old start. The nearest
// comes first, then the earliest, and then the first window.
data Candidate { distance: Int, start: Second, view: Size }

Candidate is Ordered

// Adds a picture at the nearest start that PICTURE would allow, and returns it as it is there.
// Fails as PICTURE would.
fn add_nearest(edit so_far: GrowingPlan, picture: Span<Picture>) -> Span<Picture> {
  claim if succeeds { is_move(picture, result) }

  order = order_for(picture)
  var candidates = Heap<Candidate>(), obstacle = NoFit.window
  var first_free: (Size, Second)? = none  // PICTURE gives the fault at this window and start.
  for index, view in so_far.plan.views {
    if not placement.has_time_in(so_far.plan, order, view) { continue }
    obstacle = :turn
    first = placement.free_start_from(so_far.plan, order, view, view.start) else continue
    if first_free is none { first_free = (index, first) }

    earlier = placement.free_start_by(so_far.plan, order, view, picture.start)
    later = placement.free_start_from(so_far.plan, order, view, picture.start + 1)
    for start in [earlier, later] { offer(edit candidates, picture.start, start, index) }
  }

  var shortfall: Shortfall? = none  // The latest one that a start has run into.
  while candidates.pop((a, b) => a < b) is some(Candidate { start, view: index, .. }) {
    invariant every it in candidates.items() { it.start >= order.not_before }

    trial = moved(picture, start, so_far.plan.views[index].what.roll)
    failed = add_or_rule_out(edit so_far, trial, edit shortfall) else return trial
    next = if start <= picture.start {
      placement.free_start_by(so_far.plan, order, so_far.plan.views[index], failed.first - 1)
    } else {
      placement.free_start_from(so_far.plan, order, so_far.plan.views[index], failed.last + 1)
    }

    offer(edit candidates, picture.start, next, index)
  }

  (index, start) = first_free else fail obstacle
  fault = so_far.fault_with(moved(picture, start, so_far.plan.views[index].what.roll))
  fail NoFit.fault(fault else panic("every free start has been ruled out"))
}

// Adds a picture that's at a free start, or else returns starts around that one which are all sure
// to have a fault. In a month that's sold out, one shortfall rules out most of them.
fn add_or_rule_out(
  edit so_far: GrowingPlan,
  picture: Span<Picture>,
  edit shortfall: Shortfall?,
) -> Starts? {
  if shortfall?.starts(edit so_far, picture) is some(starts) { return starts }

  Satellite { reserve, margin, .. } = so_far.plan.satellite
  so_far.add(picture) catch fault {
    others = match fault {
      :late(_) | :storage(_) => hopeless.starts_between_contacts(so_far.plan, picture)
      :battery(at) | :margin(at) if at >= picture.end => {
        shortfall =
          Shortfall(edit so_far, at, reserve + if fault is :margin(_) { margin } else { 0 })
        shortfall?.starts(edit so_far, picture)
      }
      else => none
    }

    return others else Starts { first: picture.start, last: picture.start }
  }

  none
}

fn offer(edit candidates: Heap<Candidate>, old_start: Second, found: Second?, view: Size) {
  start = found else return
  candidates.push(Candidate { distance: (start - old_start).abs(), start, view }, (a, b) => a < b)
}

fn order_for(picture: Span<Picture>) -> Order {
  Order {
    name: picture.name,
    target: picture.what.aim.target,
    seconds: picture.end - picture.start,
    bytes: picture.what.bytes,
    due: picture.what.due,
    not_before: sale_of(picture).not_before,
  }
}
