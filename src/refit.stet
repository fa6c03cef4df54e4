// Puts sold pictures back into a plan whose windows have changed, each as near as it can to where
// it was. It makes one pass, and never moves a picture that's already back.
import ./growing_plan { GrowingPlan }
import ./hopeless { Shortfall }
import ./layout
import ./placement { NoFit, Order, Starts }
import ./plan { Picture, Plan, is_move, moved, sale_of }
import ./projection
import ./spans { Span }
import ./units { Name, Second }

pub data Move { from: Span<Picture>, to: Span<Picture> }

pub data StuckPicture { name: Name, seller: Name, reason: NoFit }

// The client gets "ERR" and this text.
pub data Stuck { pictures: List<StuckPicture> }

pub Stuck is Shown {
  fn text(self) -> Text {
    var text = "stuck {@pictures.size}"
    for picture in @pictures {
      text.add("\n{picture.name} {picture.seller} {picture.reason}")
    }

    text
  }
}

// `fixed` has just the pictures that have begun, and this fails with its Fault if it has one.
// The pictures that the draft `ordered` go back last, so they can't displace one that's sold
// (rule 14). Returns the moves in the order that they were made.
pub fn put_back(fixed: Plan, waiting: [Span<Picture>], ordered: Set<Name> = Set()) -> List<Move> {
  claim if succeeds {
    every move in result { is_move(move.from, move.to) }
  }

  var so_far = GrowingPlan(fixed, projection.check(fixed).stops)
  var moves = List<Move>(), stuck = List<StuckPicture>()
  for picture in waiting.sorted_by(it => (ordered.has(it.name), it.start, it.name[..])) {
    if keep(edit so_far, picture) { continue }
    to = add_nearest(edit so_far, picture) catch reason {
      stuck.push(StuckPicture { name: picture.name, seller: picture.what.seller, reason })
      continue
    }

    moves.push(Move { from: picture, to })
  }

  if not stuck.is_empty() { fail Stuck { pictures: stuck } }
  moves
}

// Puts a picture back just as it was, if CHECK would accept that. Returns whether it did.
fn keep(edit so_far: GrowingPlan, picture: Span<Picture>) -> Bool {
  if not layout.is_in_view(so_far.plan, picture) { return false }
  if not placement.fits_between_neighbors(so_far.plan, picture) { return false }
  so_far.add(picture) catch _ { return false }
  true
}

// ## The nearest start
//
// The search works outward from the picture's old start. It holds two candidates for each window,
// one on each side, and always tries the nearest. One that has a fault is replaced by the next free
// start on its side, past any others that the fault rules out.

// The next free start to try in one window, on one side of the picture's old start. The nearest
// comes first, then the earliest, and then the first window.
data Candidate { distance: Int, start: Second, view: Size }

Candidate is Ordered

type Attempt =
  | added
  | ruled_out(Starts)  // These starts, which include the one that was tried, all have a fault.

// Adds a picture at the nearest start that PICTURE would allow, and returns it as it is there.
// Fails with the NoFit that PICTURE would.
fn add_nearest(edit so_far: GrowingPlan, picture: Span<Picture>) -> Span<Picture> {
  claim if succeeds { is_move(picture, result) }

  order = order_for(picture)
  var candidates = first_candidates(so_far.plan, order, picture.start), shortfall: Shortfall? = none
  while candidates.pop((a, b) => a < b) is some(Candidate { start, view, .. }) {
    invariant every it in candidates.items() { it.start >= order.not_before }

    trial = moved(picture, start, so_far.plan.views[view].what.roll)
    match attempt(edit so_far, trial, edit shortfall) {
      :added => return trial
      :ruled_out(starts) => {
        next = if start <= picture.start {
          placement.free_start_by(so_far.plan, order, so_far.plan.views[view], starts.first - 1)
        } else {
          placement.free_start_from(so_far.plan, order, so_far.plan.views[view], starts.last + 1)
        }

        offer(edit candidates, picture.start, next, view)
      }
    }
  }

  fail why_stuck(edit so_far, picture, order)
}

fn first_candidates(plan: Plan, order: Order, old_start: Second) -> Heap<Candidate> {
  claim every it in result.items() { it.start >= order.not_before }

  var candidates = Heap<Candidate>()
  for index, view in plan.views {
    if not placement.has_time_in(plan, order, view) { continue }
    earlier = placement.free_start_by(plan, order, view, old_start)
    later = placement.free_start_from(plan, order, view, old_start + 1)
    for start in [earlier, later] { offer(edit candidates, old_start, start, index) }
  }

  candidates
}

// Tries to add a picture that's at a free start. `shortfall` is the latest that this search has run
// into. In a month that's sold out, it rules out most starts without projecting them.
fn attempt(
  edit so_far: GrowingPlan,
  picture: Span<Picture>,
  edit shortfall: Shortfall?,
) -> Attempt {
  if shortfall?.starts(edit so_far, picture) is some(starts) { return :ruled_out(starts) }
  so_far.add(picture) catch fault {
    starts = hopeless.starts_after_fault(edit so_far, picture, fault, edit shortfall)
    return :ruled_out(starts else Starts { first: picture.start, last: picture.start })
  }

  :added
}

// PICTURE gives the fault at the first free start, which the search may have skipped.
fn why_stuck(edit so_far: GrowingPlan, picture: Span<Picture>, order: Order) -> NoFit {
  (start, roll) = placement.first_free_start(so_far.plan, order) catch obstacle { return obstacle }
  fault = so_far.fault_with(moved(picture, start, roll))
  :fault(fault else panic("every free start has been ruled out"))
}

fn offer(edit candidates: Heap<Candidate>, old_start: Second, found: Second?, view: Size) {
  start = found else return
  candidates.push(Candidate { distance: (start - old_start).abs(), start, view }, (a, b) => a < b)
}

fn order_for(picture: Span<Picture>) -> Order {
  Order {
    name: picture.name,
    target: picture.what.aim.target,
    seconds: picture.end - picture.start,
    bytes: picture.what.bytes,
    due: picture.what.due,
    not_before: sale_of(picture).not_before,
  }
}
