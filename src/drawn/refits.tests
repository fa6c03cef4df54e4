// Compares REFIT with the model.
import random
import /src/draft { Draft }
import /src/fault { Fault }
import /src/history
import /src/placement { Order }
import /src/plan { Picture, Plan }
import /src/refit { Stuck }
import /src/refusal { Refusal }
import /src/samples { craft, fault_in, span, with_picture }
import /src/satellite { Satellite }
import /src/spans { Span }
import /src/units { Name, Second }
import ./generators {
  before_the_rush, busy_from, commit_sky, random_order, random_prediction, random_sky,
  sell_pictures, try_order,
}
import ./model { Flight, Refilled, can_follow, last_window_end, refit_by_flying }

// ## What the model expects

data Expected { plan: Plan, moved: List<Span<Picture>>, stuck: List<Text> }

// What the model does, with a line of REFIT's reply for each picture that it can't place.
fn expected_refit(
  flight: Flight,
  fixed: Plan,
  waiting: [Span<Picture>],
  ordered: Set<Name> = Set(),
) -> Expected {
  Refilled { plan, moved, unplaced } = refit_by_flying(flight, fixed, waiting, ordered)
  Expected { plan, moved, stuck: unplaced.map(it => stuck_line(it.beside, it.picture)) }
}

// The reason that a picture is stuck is defined as PICTURE's, so this asks the planner for that.
fn stuck_line(plan: Plan, picture: Span<Picture>) -> Text {
  Picture { seller, aim, bytes, due, sale } = picture.what
  (name, seconds) = (picture.name, picture.end - picture.start)
  not_before = sale?.not_before else panic("this build sold it")
  order = Order { name, target: aim.target, seconds, bytes, due, not_before }
  _ = placement.place(plan, order, seller) catch reason { return "{name} {seller} {reason}" }
  panic("{name} was placed where it can't be flown")
}

fn flown_until(time: Int, plan: Plan) -> Flight {
  var flight = Flight { charge: craft.battery }
  while flight.now < time { flight.fly_one_second(plan) }
  flight
}

fn load_prediction(edit rng: random.Rng, edit open: Draft, committed: Plan, now: Second) {
  for change in random_prediction(edit rng, committed) {
    open.apply(committed, change, now) catch _ {}
  }
}

// ## After a new prediction

// How many pictures moved each way, and the reasons that others were stuck.
data Tally { earlier: Int = 0, later: Int = 0, reasons: Set<Text> = Set() }

// Puts a proposal's pictures back before any has begun, and expects what the model does.
fn compare_refits(seed: Int, proposal: Plan, edit tally: Tally) {
  fixed = Plan { ..proposal, pictures: [] }
  if fault_in(fixed) is not none { return }
  expected = expected_refit(flown_until(busy_from - 50, fixed), fixed, proposal.pictures)
  moves = refit.put_back(fixed, proposal.pictures) catch Stuck(stuck) {
    expect (seed, stuck.text())
      == (seed, "stuck {expected.stuck.size}\n{expected.stuck.join("\n")}")
    for line in expected.stuck { tally.reasons.add(line.words().list()[3]) }
    return
  }

  expect (seed, moves.map(it => it.to), expected.stuck) == (seed, expected.moved, [])
  tally.earlier += moves.count(it => it.to.start < it.from.start)
  tally.later += moves.count(it => it.to.start > it.from.start)
}

test "pictures are put back at the nearest times that can be flown, and stuck only if there's none" {
  set_time_limit(120s)
  var tally = Tally {}
  for seed in 0..800 {
    var rng = random.new(u64(seed)), open = Draft.new("bob")
    var state = commit_sky(random_sky(edit rng)) catch _ { continue }
    sell_pictures(edit rng, edit state)
    load_prediction(edit rng, edit open, state.plan, 0)
    compare_refits(seed, open.proposal(state.plan, 0), edit tally)
  }

  expect tally.earlier > 10 and tally.later > 100
  expect tally.reasons.keys().sorted() == ["battery", "late", "margin", "storage", "turn", "window"]
}

test "pictures are put back by the due times that their seller has just given them" {
  set_time_limit(120s)
  var tally = Tally {}
  for seed in 800..1_000 {
    var rng = random.new(u64(seed)), open = Draft.new("ann")
    var state = commit_sky(random_sky(edit rng)) catch _ { continue }
    sell_pictures(edit rng, edit state)
    load_prediction(edit rng, edit open, state.plan, 0)
    for picture in open.proposal(state.plan, 0).pictures {
      if rng.below(2) == 0 {
        open.apply(state.plan, :due(picture.name, busy_from + rng.below(200)), 0)
      }
    }

    compare_refits(seed, open.proposal(state.plan, 0), edit tally)
  }

  expect tally.later > 10 and tally.reasons.has("late")
}

// ## In flight

fn repeated<T: Copy>(windows: [Span<T>], after: Int) -> List<Span<T>> {
  windows + windows.map(it => span("{it.name}-again", it.start + after, it.end + after, it.what))
}

// The same sky comes round again, late enough to give notice of from the first.
fn two_orbits(take sky: Plan) -> Plan {
  orbit = last_window_end(sky)
  sky.sunlight = repeated(sky.sunlight, orbit)
  sky.contacts = repeated(sky.contacts, orbit)
  sky.views = repeated(sky.views, orbit)
  sky
}

// Bob's own picture was placed before Ann sold hers, so it may clash with them, or be in the past.
test "a refit in flight leaves what has begun, and commits a plan that can be followed" {
  set_time_limit(120s)
  bobs: Name = "bobs"
  var moved = 0, untouched = 0, stuck_count = 0
  for seed in 0..250 {
    var rng = random.new(u64(seed)), open = Draft.new("bob"), flight = before_the_rush()
    var state = commit_sky(two_orbits(random_sky(edit rng))) catch _ { continue }
    var sales = Draft.new("ann")
    for i in 0..2 + rng.below(6) {
      order = Order { ..random_order(edit rng, if i == 0 { bobs } else { "p{i}" }), due: 2_000 }
      edit seller = if i == 0 { open } else { sales }
      try_order(edit seller, state.plan, order, seller.seller) catch _ {}
    }

    state.commit(sales, 0)
    now = busy_from + rng.below(50)
    while flight.now < now { flight.fly_one_second(state.plan) }
    load_prediction(edit rng, edit open, state.plan, now)

    has_begun = state.plan.pictures.count(it => it.start < now) + min(flight.turned_for, 1)
    begun = state.plan.pictures[..has_begun]
    sky = open.proposal(state.plan, 0)
    waiting = sky.pictures.filter(it => not begun.has(it))
    current = history.as_of(state.plan, now)
    fixed = Plan {
      ..sky,
      opening: flight.level(),
      sunlight: sky.sunlight.filter(it => it.end > now),
      contacts: sky.contacts.filter(it => it.end > now),
      pictures: begun.filter(it => not flight.arrivals.has(it.name)),
      retired_bytes: current.retired_bytes,
      retired_roll: current.retired_roll,
    }

    done = open.refitted(state.plan, none, now) catch e {
      match e {
        Stuck(stuck) => {
          expect stuck.text().lines()[1..].join("/")
            == expected_refit(flight, fixed, waiting, Set.of([bobs])).stuck.join("/")
          stuck_count += 1
        }
        Fault(fault) => expect fault is :overlap(_, _) or not can_follow(flight, fixed)
        Refusal(reason) =>
          expect reason is :past(_) and flight.turned_for > 0 and sky.satellite != current.satellite
      }

      continue
    }

    expected = expected_refit(flight, fixed, waiting, Set.of([bobs]))
    expect (seed, done.moves.map(it => it.to), expected.stuck) == (seed, expected.moved, [])
    expect done.draft.refitted(state.plan, none, now).moves == []
    state.commit(done.draft, now)
    expect state.plan.pictures == expected.plan.pictures and can_follow(flight, state.plan)
    if done.moves.is_empty() { untouched += 1 } else { moved += 1 }
  }

  expect moved > 30 and untouched > 10 and stuck_count > 30
}

// ## Beside a draft's own orders

fn move_line(to: Span<Picture>) -> Text { "{to.name} {to}" }

fn name_in(line: Str) -> Name {
  Name.of(line.cut(' ').0) else panic("a line begins with a name")
}

// Returns a line for each picture that a refit moves, or else for each one that's stuck.
fn refit_lines(open: Draft, committed: Plan) -> List<Text> {
  done = open.refitted(committed, none, 0) catch Stuck(stuck) {
    return stuck.text().lines()[1..].map(line => "{line}")
  }

  done.moves.map(it => move_line(it.to))
}

// Bob orders his pictures before Ann sells hers, so they often want the same time and storage.
test "whatever a draft has ordered, a refit does the same to the pictures that are sold" {
  set_time_limit(120s)
  ordered = Set<Name>.of(["b0", "b1", "b2"])
  var sold_lines = 0, new_moved = 0, new_stuck = 0
  for seed in 0..800 {
    var rng = random.new(u64(seed)), with_orders = Draft.new("bob"), without = Draft.new("bob")
    var state = commit_sky(random_sky(edit rng)) catch _ { continue }
    for name in ordered {
      try_order(edit with_orders, state.plan, random_order(edit rng, name), "bob") catch _ {}
    }

    sell_pictures(edit rng, edit state)
    for change in random_prediction(edit rng, state.plan) {
      // Both drafts get the same edits, though a drop may be refused in only one.
      var edited = copy with_orders
      edited.apply(state.plan, change, 0) catch _ { continue }
      without.apply(state.plan, change, 0) catch _ { continue }
      with_orders = edited
    }

    proposal = with_orders.proposal(state.plan, 0)
    fixed = Plan { ..proposal, pictures: [] }
    if fault_in(fixed) is not none { continue }

    // A refit with a stuck picture lists no moves.
    expected = expected_refit(flown_until(busy_from - 50, fixed), fixed, proposal.pictures, ordered)
    lines = refit_lines(with_orders, state.plan)
    about_sold = lines.filter(line => not ordered.has(name_in(line)))
    has_only_new_stuck = about_sold.is_empty() and not expected.stuck.is_empty()
    alone = refit_lines(without, state.plan)
    if has_only_new_stuck {
      expect (seed, alone.any(line => line.contains("no-fit"))) == (seed, false)
    } else {
      expect (seed, about_sold) == (seed, alone)
    }

    if expected.stuck.is_empty() {
      expect (seed, lines) == (seed, expected.moved.map(move_line))
      new_moved += lines.size - about_sold.size
    } else {
      expect (seed, lines) == (seed, expected.stuck)
      new_stuck += lines.size - about_sold.size
    }

    sold_lines += about_sold.size
  }

  expect sold_lines > 100 and new_moved > 30 and new_stuck > 30
}

// ## In a plan that's sold out

// Places pictures until few more fit, in a battery that fills now and then. Also returns the names
// of some that count as a draft's orders.
fn sold_out_plan(edit rng: random.Rng) -> (Plan, Set<Name>) {
  var plan = random_sky(edit rng), ordered = Set<Name>()
  plan.satellite = Satellite { ..plan.satellite, reserve: 300, margin: 0, wheels: rng.below(12) }
  plan.sunlight[0].what = craft.idle
  plan.sunlight.push(span("last", 850, 850 + 1 + rng.below(30), rng.below(9)))
  for edit window in plan.sunlight[1..] { window.what *= 1 + rng.below(4) }
  for i in 0..10 {
    name: Name = "p{i}"
    if rng.below(3) == 2 { ordered.add(name) }
    order = Order { ..random_order(edit rng, name), bytes: 1 + rng.below(30) }
    placed = placement.place(plan, order, "ann") catch _ { continue }
    plan = with_picture(plan, placed.picture)
  }

  (plan, ordered)
}

// A search skips the starts that a fault has ruled out, and here it meets many faults.
test "when a sold-out plan runs short, every move and stuck picture is as if each start was flown" {
  set_time_limit(120s)
  var moved = 0, reasons = Map<Text, Int>()
  for seed in 0..600 {
    var rng = random.new(u64(seed))
    (sold, ordered) = sold_out_plan(edit rng)
    var fixed = Plan { ..sold, pictures: [] }
    match rng.below(4) {
      0 => fixed.opening.charge -= rng.below(600)
      1 => fixed.satellite.reserve += rng.below(600)
      2 => fixed.satellite.margin = rng.below(700)
      else => {
        fixed.satellite.storage = 20 + rng.below(60)
        for edit contact in fixed.contacts { contact.what = 1 + rng.below(contact.what) }
      }
    }

    // Some have to look for an earlier start.
    for edit view in fixed.views {
      if rng.below(3) == 0 { view.start -= rng.below(30) }
    }

    fixed.views.sort_by(view => view.start)
    if fault_in(fixed) is not none { continue }
    flight = Flight { now: busy_from - 50, charge: fixed.opening.charge }
    expected = expected_refit(flight, fixed, sold.pictures, ordered)

    // Without the stuck pictures, the rest go back in the same way, and their moves are listed.
    stuck_names = expected.stuck.map(line => name_in(line))
    rest = sold.pictures.filter(it => not stuck_names.has(it.name))
    expect (seed, refit.put_back(fixed, rest, ordered).map(it => it.to)) == (seed, expected.moved)
    moved += expected.moved.size
    _ = refit.put_back(fixed, sold.pictures, ordered) catch Stuck(stuck) {
      expect (seed, stuck.text().lines()[1..].join("/")) == (seed, expected.stuck.join("/"))
      for line in expected.stuck { reasons.increment(line.words().list()[3]) }
      continue
    }

    expect (seed, expected.stuck) == (seed, [])
  }

  expect moved > 150
    and ["battery", "margin", "storage", "late"].all(it => (reasons.get(it) else 0) > 10)
}
