// Draws the skies, orders and edits that the tests in this folder use, and takes them through the
// planner.
import random
import /src/draft { Draft, Edit, GivenSatellite }
import /src/placement { Order }
import /src/plan { Aim, Plan }
import /src/samples { craft, empty_plan, span }
import /src/satellite { Satellite }
import /src/spans { Span }
import /src/state { State }
import /src/timeline { Cursor }
import /src/units { Joules, Name, Second }
import ./model { Flight }

// ## Skies

// Everything happens in the 150 s after the notice that a new picture needs, with sunlight before.
pub const busy_from = 600
const busy_until = 750
const dawn_watts = 5

fn random_windows(edit rng: random.Rng, prefix: Str, max_gap: Int) -> List<Span<Int>> {
  var windows = List<Span<Int>>(), free_from = busy_from
  while free_from < busy_until {
    start = free_from + rng.below(max_gap)
    free_from = start + 1 + rng.below(30)
    windows.push(span("{prefix}{windows.size}", start, free_from, 1 + rng.below(8)))
  }

  windows
}

fn random_aim(edit rng: random.Rng) -> Aim {
  Aim { target: "t{rng.below(2)}", roll: rng.below(11) - 5 }
}

fn random_view(edit rng: random.Rng, name: Name) -> Span<Aim> {
  start = busy_from + rng.below(100)
  span(name, start, start + 1 + rng.below(50), random_aim(edit rng))
}

pub fn random_sky(edit rng: random.Rng) -> Plan {
  var plan = empty_plan()
  plan.satellite.turn = 30 + rng.below(200)
  plan.satellite.settle = rng.below(3)
  plan.satellite.reserve = 200 + rng.below(600)
  if rng.below(2) == 0 {
    plan.satellite.margin = rng.below(craft.battery - plan.satellite.reserve)
  }

  plan.sunlight = [span("dawn", 0, busy_from, dawn_watts)]
  for it in random_windows(edit rng, "s", 20) {
    plan.sunlight.push(span(it.name, it.start, it.end, it.what))
  }

  for it in random_windows(edit rng, "c", 40) {
    plan.contacts.push(span(it.name, it.start, it.end, it.what))
  }

  for i in 0..6 { plan.views.push(random_view(edit rng, "v{i}")) }
  plan.views.sort_by(view => view.start)
  plan
}

// Nothing happens in the first 500 s but sunlight on a full battery.
pub fn before_the_rush() -> Flight {
  Flight { now: 500, charge: craft.battery, gained: 500 * (dawn_watts - craft.idle) }
}

// ## Orders and edits

pub fn random_order(edit rng: random.Rng, name: Name) -> Order {
  Order {
    name,
    target: "t{rng.below(2)}",
    seconds: 1 + rng.below(6),
    bytes: 1 + rng.below(80),
    due: busy_from + 50 + rng.below(150),
    not_before: busy_from + rng.below(60),
  }
}

// Any figure may change. Most stay as they were, or few such commits would be accepted.
fn random_satellite(edit rng: random.Rng) -> Satellite {
  var figures = Satellite { ..craft, storage: 50 + rng.below(99), turn: 30 + rng.below(200) }
  if rng.below(3) == 0 { figures.battery = 800 + rng.below(400) }
  if rng.below(3) == 0 { figures.reserve = rng.below(801) }
  if rng.below(3) == 0 { figures.idle = rng.below(5) }
  if rng.below(3) == 0 { figures.camera = rng.below(60) }
  if rng.below(3) == 0 { figures.wheels = rng.below(20) }
  if rng.below(3) == 0 { figures.radio = rng.below(10) }
  if rng.below(3) == 0 { figures.settle = rng.below(6) }
  if rng.below(3) == 0 { figures.margin = rng.below(500) }
  figures
}

pub fn random_edit(edit rng: random.Rng) -> Edit {
  start = busy_from + rng.below(150)
  end = start + 1 + rng.below(20)
  match rng.below(10) {
    0 => :sun(span("s{rng.below(9)}", start, end, rng.below(9)))
    1 => :contact(span("c{rng.below(9)}", start, end, 1 + rng.below(9)))
    2 => :target(random_view(edit rng, "v{rng.below(9)}"))
    3 => :satellite(GivenSatellite { satellite: random_satellite(edit rng) })
    4 => :drop(:sun, "s{rng.below(9)}")
    5 | 6 => :drop(:contact, "c{rng.below(9)}")
    7 => :drop(:target, "v{rng.below(9)}")
    else => :drop(:picture, "p{rng.below(40)}")
  }
}

// Shifts, shortens, tilts or loses some of the windows, as a new prediction would.
pub fn random_prediction(edit rng: random.Rng, plan: Plan) -> List<Edit> {
  var edits = List<Edit>()
  for view in plan.views {
    start = view.start + rng.below(21) - 10
    seconds = if rng.below(4) == 0 { 1 + rng.below(12) } else { view.end - view.start }
    aim = if rng.below(4) == 0 { Aim { ..view.what, roll: rng.below(11) - 5 } } else { view.what }
    if rng.below(2) == 0 {
      edits.push(:target(span(view.name, start, start + seconds, aim)))
    }
  }

  for _ in 0..rng.below(3) { edits.push(random_edit(edit rng)) }
  edits
}

// ## Drafts and commits

pub fn draft_sky(sky: Plan, charge: Joules, committed: Plan, now: Second) -> Draft {
  var edits: List<Edit> = [:satellite(GivenSatellite { satellite: sky.satellite }), :charge(charge)]
  for window in sky.sunlight { edits.push(:sun(window)) }
  for window in sky.contacts { edits.push(:contact(window)) }
  for window in sky.views { edits.push(:target(window)) }

  var loading = Draft.new("ann")
  for change in edits { loading.apply(committed, change, now) }
  loading
}

pub fn commit_sky(sky: Plan) -> State {
  var state = State.new()
  state.commit(draft_sky(sky, sky.opening.charge, state.plan, 0), 0)
  state
}

pub fn try_order(edit open: Draft, committed: Plan, order: Order, seller: Name) {
  proposal = open.proposal(committed, 0)
  open.add_picture(proposal, placement.place(proposal, order, seller).picture)
}

pub fn sell_pictures(edit rng: random.Rng, edit state: State) {
  for i in 0..8 {
    var sale = Draft.new("ann")
    try_order(edit sale, state.plan, random_order(edit rng, "p{i}"), "ann") catch _ { continue }
    state.commit(sale, 0)
  }
}

pub fn random_draft(edit rng: random.Rng, committed: Plan, picture_name: Name) -> Draft {
  seller: Name = "seller{rng.below(2)}"
  var open = Draft.new(seller)
  for _ in 0..rng.below(2) {
    open.apply(committed, random_edit(edit rng), 0) catch _ {}
  }

  if rng.below(2) == 0 {
    try_order(edit open, committed, random_order(edit rng, picture_name), seller) catch _ {}
  }

  open
}

// ## Reading the timeline

// Returns each picture's name and arrival, once for each row that gives them.
pub fn arrivals_shown(plan: Plan) -> List<Text> {
  var cursor = Cursor.open(plan, 0)
  cursor.fetch(1_000).filter_map(row => match row.words().list() {
    [time, "arrival", name, ..] => some("{name} arrives={time}")
    [_, "picture", name, _, _, _, _, _, _, arrives, ..] => some("{name} {arrives}")
    else => none
  })
}
