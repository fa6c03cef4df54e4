// A slow, plain satellite that flies a plan one second at a time, and the tests that compare the
// planner with it. It's written from README.md's rules, and calls none of the planner's code.
import random
import ./draft { Draft, Edit, Figures }
import ./fault { Fault }
import ./history
import ./placement { Order }
import ./plan { Aim, Level, Picture, Plan, Sale }
import ./projection
import ./refit { Stuck }
import ./refusal { Refusal }
import ./satellite { Satellite }
import ./samples { craft, empty_plan, fault_in, span, with_picture }
import ./spans { Span }
import ./state { State }
import ./timeline { Cursor }
import ./units { ByteRate, Joules, Name, Second, time_text }

data File { name: Name, unsent: Int, due: Int }

data Flight {
  now: Int = 0,
  charge: Int,
  drained: Int = 0,
  gained: Int = 0,
  roll: Int = 0,
  turned_for: Int = 0,  // seconds spent on the present turn
  files: List<File> = [],
  captured: Int = 0,
  delivered: Int = 0,
  arrivals: Map<Name, Int> = Map(),
}

type Harm = battery | storage | late | turn | unseen | margin

fn covers<T>(window: Span<T>, now: Int) -> Bool { window.start <= now and now < window.end }

fn Flight.turn_needed(self, plan: Plan, to: Int) -> Int {
  var seconds = 0
  while seconds * plan.satellite.turn < 60 * (to - @roll).abs() { seconds += 1 }
  seconds + plan.satellite.settle
}

fn Flight.fly_one_second(edit self, plan: Plan) {
  figures = plan.satellite
  var watts = -figures.idle, link = 0
  for window in plan.sunlight {
    if covers(window, @now) { watts += window.what }
  }

  for window in plan.contacts {
    if covers(window, @now) {
      watts -= figures.radio
      link = window.what
    }
  }

  if plan.pictures.count(picture => covers(picture, @now)) > 1 { fail Harm.turn }
  if plan.pictures.first_where(picture => covers(picture, @now)) is some(picture) {
    @take_picture(plan, picture)
    watts -= figures.camera
    link = 0
  } else if plan.pictures.filter(it => it.start > @now).min_by(it => it.start) is some(next) {
    if next.start - @now <= @turn_needed(plan, next.what.aim.roll) {
      watts -= figures.wheels
      @turned_for += 1
    }
  }

  @now += 1
  if watts < 0 { @drained -= watts } else { @gained += watts }
  @charge = min(@charge + watts, figures.battery)
  for _ in 0..link { @send_one_byte() }

  if @charge < figures.reserve { fail Harm.battery }
  if @files.sum(file => file.unsent) > figures.storage { fail Harm.storage }
  if @files.any(file => file.due <= @now) { fail Harm.late }
}

fn Flight.take_picture(edit self, plan: Plan, picture: Span<Picture>) {
  is_in_view = plan.views.any(view => {
    view.what == picture.what.aim and covers(view, picture.start) and covers(view, picture.end - 1)
  })

  if not is_in_view { fail Harm.unseen }
  if picture.start != @now { return }
  if @turned_for < @turn_needed(plan, picture.what.aim.roll) { fail Harm.turn }

  @turned_for = 0
  @roll = picture.what.aim.roll
  @captured += picture.what.bytes
  @files.push(File { name: picture.name, unsent: picture.what.bytes, due: picture.what.due })
}

fn Flight.send_one_byte(edit self) {
  if @files.is_empty() { return }
  @delivered += 1
  @files[0].unsent -= 1
  if @files[0].unsent == 0 { @arrivals[@files.remove(0).name] = @now }
}

fn Flight.level(self) -> Level {
  aboard = @files.sum(file => file.unsent)
  Level {
    at: @now,
    charge: @charge,
    captured: @captured,
    delivered: @delivered,
    aboard,
    drained: @drained,
    gained: @gained,
  }
}

fn last_window_end(plan: Plan) -> Int {
  (plan.sunlight.map(it => Int(it.end)) + plan.contacts.map(it => Int(it.end))).max() else 0
}

// Flies from wherever the flight has got to, to the end of the plan.
fn finish(take flight: Flight, plan: Plan) -> Flight {
  while flight.now < last_window_end(plan) { flight.fly_one_second(plan) }
  if plan.pictures.any(picture => not flight.arrivals.has(picture.name)) { fail Harm.late }
  if flight.charge - plan.satellite.reserve < plan.satellite.margin { fail Harm.margin }
  flight
}

fn harm_in(flight: Flight, plan: Plan) -> Harm? {
  _ = finish(flight, plan) catch harm { return harm }
  none
}

// ## Random plans

// Everything happens in the 150 s after the notice that a new picture needs, with sunlight before.
const busy_from = 600
const busy_until = 750
const dawn_watts = 5

fn random_windows(edit rng: random.Rng, prefix: Str, max_gap: Int) -> List<Span<Int>> {
  var windows = List<Span<Int>>(), free_from = busy_from
  while free_from < busy_until {
    start = free_from + rng.below(max_gap)
    free_from = start + 1 + rng.below(30)
    windows.push(span("{prefix}{windows.size}", start, free_from, 1 + rng.below(8)))
  }

  windows
}

fn random_aim(edit rng: random.Rng) -> Aim {
  Aim { target: "t{rng.below(2)}", roll: rng.below(11) - 5 }
}

fn random_view(edit rng: random.Rng, name: Name) -> Span<Aim> {
  start = busy_from + rng.below(100)
  span(name, start, start + 1 + rng.below(50), random_aim(edit rng))
}

fn random_sky(edit rng: random.Rng) -> Plan {
  var plan = empty_plan()
  plan.satellite.turn = 30 + rng.below(200)
  plan.satellite.settle = rng.below(3)
  plan.satellite.reserve = 200 + rng.below(600)
  if rng.below(2) == 0 {
    plan.satellite.margin = rng.below(craft.battery - plan.satellite.reserve)
  }

  plan.sunlight = [span("dawn", 0, busy_from, dawn_watts)]
  for it in random_windows(edit rng, "s", 20) {
    plan.sunlight.push(span(it.name, it.start, it.end, it.what))
  }

  for it in random_windows(edit rng, "c", 40) {
    plan.contacts.push(span(it.name, it.start, it.end, it.what))
  }

  for i in 0..6 { plan.views.push(random_view(edit rng, "v{i}")) }
  plan.views.sort_by(view => view.start)
  plan
}

fn random_order(edit rng: random.Rng, name: Name) -> Order {
  Order {
    name,
    target: "t{rng.below(2)}",
    seconds: 1 + rng.below(6),
    bytes: 1 + rng.below(80),
    due: busy_from + 50 + rng.below(150),
    not_before: busy_from + rng.below(60),
  }
}

// The picture that fills Ann's order at this start.
fn picture_for(order: Order, view: Span<Aim>, start: Second) -> Span<Picture> {
  sale = Sale { not_before: order.not_before, quoted: start }
  what = Picture { seller: "ann", aim: view.what, bytes: order.bytes, due: order.due, sale }
  span(order.name, start, start + order.seconds, what)
}

// Nothing happens in the first 500 s but sunlight on a full battery.
fn before_the_rush() -> Flight {
  Flight { now: 500, charge: craft.battery, gained: 500 * (dawn_watts - craft.idle) }
}

// ## Tests

test "a plan is accepted exactly when it can be flown, and projected as it's flown" {
  var outcomes = Set<Harm?>()
  for seed in 0..1_500 {
    var rng = random.new(u64(seed)), plan = random_sky(edit rng)
    for i in 0..rng.below(5) {
      view = plan.views[rng.below(6)]
      start = view.start + rng.below(view.end - view.start)
      plan = with_picture(plan, picture_for(random_order(edit rng, "p{i}"), view, start))
    }

    harm = harm_in(before_the_rush(), plan)
    outcomes.add(harm)
    forecast = projection.check(plan) catch fault {
      expect (seed, fault, harm is none) == (seed, fault, false)
      expect (seed, fault == :margin(last_window_end(plan))) == (seed, harm == :margin)
      continue
    }

    expect (seed, harm) == (seed, none)
    var flight = before_the_rush()
    while flight.now < last_window_end(plan) {
      flight.fly_one_second(plan)
      expect projection.advance(plan, forecast.stop_by(flight.now), flight.now).level
        == flight.level()
    }

    for i, picture in plan.pictures {
      expect flight.arrivals.get(picture.name) == forecast.arrival(i)
    }
  }

  expect outcomes.size == Harm.all.size + 1
}

fn earliest_flyable(plan: Plan, order: Order) -> Plan? {
  for view in plan.views.filter(view => view.what.target == order.target) {
    for start in max(view.start, order.not_before)..view.end {
      tried = with_picture(plan, picture_for(order, view, start))
      var flight = before_the_rush()
      while flight.now < busy_from {
        flight.fly_one_second(tried) catch _ { break }
      }

      is_allowed = flight.turned_for == 0 and start + order.seconds <= view.end
      if is_allowed and harm_in(flight, tried) is none { return tried }
    }
  }

  none
}

test "a picture is placed at the first time that can be flown, and refused only if there's none" {
  set_time_limit(120s)
  var placed_count = 0, refused_count = 0
  for seed in 0..60 {
    var rng = random.new(u64(seed)), plan = random_sky(edit rng)
    if harm_in(before_the_rush(), plan) is not none { continue }
    for i in 0..8 {
      order = random_order(edit rng, "p{i}")
      expected = earliest_flyable(plan, order)
      placed = placement.place(plan, order, "ann") catch _ {
        expect (seed, expected) == (seed, none)
        refused_count += 1
        continue
      }

      plan = expected else panic("seed {seed} placed a picture that can't be flown")
      expect plan.pictures.has(placed.picture)
      expect finish(before_the_rush(), plan).arrivals.get(order.name) == placed.arrival
      placed_count += 1
    }
  }

  expect placed_count > 100 and refused_count > 100
}

// Any figure may change. Most stay as they were, or few such commits would be accepted.
fn random_satellite(edit rng: random.Rng) -> Satellite {
  var figures = Satellite { ..craft, storage: 50 + rng.below(99), turn: 30 + rng.below(200) }
  if rng.below(3) == 0 { figures.battery = 800 + rng.below(400) }
  if rng.below(3) == 0 { figures.reserve = rng.below(801) }
  if rng.below(3) == 0 { figures.idle = rng.below(5) }
  if rng.below(3) == 0 { figures.camera = rng.below(60) }
  if rng.below(3) == 0 { figures.wheels = rng.below(20) }
  if rng.below(3) == 0 { figures.radio = rng.below(10) }
  if rng.below(3) == 0 { figures.settle = rng.below(6) }
  if rng.below(3) == 0 { figures.margin = rng.below(500) }
  figures
}

fn changed_figures(was: Satellite, now: Satellite) -> List<Text> {
  [
    ("battery", was.battery != now.battery),
    ("reserve", was.reserve != now.reserve),
    ("storage", was.storage != now.storage),
    ("idle", was.idle != now.idle),
    ("camera", was.camera != now.camera),
    ("wheels", was.wheels != now.wheels),
    ("radio", was.radio != now.radio),
    ("turn", was.turn != now.turn),
    ("settle", was.settle != now.settle),
    ("margin", was.margin != now.margin),
  ].filter_map(((name, has_changed)) => if has_changed { some("{name}") } else { none })
}

fn random_edit(edit rng: random.Rng) -> Edit {
  start = busy_from + rng.below(150)
  end = start + 1 + rng.below(20)
  match rng.below(10) {
    0 => :sun(span("s{rng.below(9)}", start, end, rng.below(9)))
    1 => :contact(span("c{rng.below(9)}", start, end, 1 + rng.below(9)))
    2 => :target(random_view(edit rng, "v{rng.below(9)}"))
    3 => :satellite(Figures { satellite: random_satellite(edit rng) })
    4 => :drop(:sun, "s{rng.below(9)}")
    5 | 6 => :drop(:contact, "c{rng.below(9)}")
    7 => :drop(:target, "v{rng.below(9)}")
    else => :drop(:picture, "p{rng.below(40)}")
  }
}

fn draft_sky(sky: Plan, charge: Joules, committed: Plan, now: Second) -> Draft {
  var edits: List<Edit> = [:satellite(Figures { satellite: sky.satellite }), :charge(charge)]
  for window in sky.sunlight { edits.push(:sun(window)) }
  for window in sky.contacts { edits.push(:contact(window)) }
  for window in sky.views { edits.push(:target(window)) }

  var loading = Draft.new("ann")
  for change in edits { loading.apply(committed, change, now) }
  loading
}

fn commit_sky(sky: Plan) -> State {
  var state = State.new()
  state.commit(draft_sky(sky, sky.opening.charge, state.plan, 0), 0)
  state
}

fn try_order(edit open: Draft, committed: Plan, order: Order, seller: Name) {
  proposal = open.proposal(committed, 0)
  open.add_picture(proposal, placement.place(proposal, order, seller).picture)
}

fn sell_pictures(edit rng: random.Rng, edit state: State) {
  for i in 0..8 {
    var sale = Draft.new("ann")
    try_order(edit sale, state.plan, random_order(edit rng, "p{i}"), "ann") catch _ { continue }
    state.commit(sale, 0)
  }
}

fn random_draft(edit rng: random.Rng, committed: Plan, picture_name: Name) -> Draft {
  seller: Name = "seller{rng.below(2)}"
  var open = Draft.new(seller)
  for _ in 0..rng.below(2) {
    open.apply(committed, random_edit(edit rng), 0) catch _ {}
  }

  if rng.below(2) == 0 {
    try_order(edit open, committed, random_order(edit rng, picture_name), seller) catch _ {}
  }

  open
}

// The one flight keeps its own charge and files from start to end, and follows whichever plan is
// committed at each second. So this also fails if a commit rewrites the past.
test "whatever sellers commit while it flies, the satellite comes to no harm" {
  set_time_limit(120s)
  var arrived = 0, commits_in_flight = 0, new_charges = 0, new_figures = Map<Text, Int>()
  for seed in 0..300 {
    var rng = random.new(u64(seed)), flight = Flight { charge: craft.battery }
    var state = commit_sky(random_sky(edit rng)) catch _ { continue }

    // Each draft is made before the rush, and committed at some second of it or just before.
    var waiting = List<(Int, Draft)>()
    for i in 0..40 {
      open = random_draft(edit rng, state.plan, "p{i}")
      if rng.below(4) == 0 {
        state.commit(open, 0) catch _ {}
      } else {
        waiting.push((busy_from - 10 + rng.below(140), open))
      }
    }

    var promised = Set<Name>()
    while flight.now < last_window_end(state.plan) {
      for (commits_at, made) in waiting {
        if commits_at != flight.now { continue }

        // The battery may turn out to hold more or less than was projected.
        found: Joules? = if rng.below(5) == 0 { some(rng.below(1_200)) } else { none }
        var open = copy made
        if found is some(charge) { open.apply(state.plan, :charge(charge), flight.now) }

        figures = state.plan.satellite
        state.commit(open, flight.now) catch _ { continue }
        commits_in_flight += 1
        for name in changed_figures(figures, state.plan.satellite) { new_figures.increment(name) }
        if found is some(charge) {
          flight.charge = charge
          new_charges += 1
        }

        expect state.plan.satellite.reserve <= flight.charge <= state.plan.satellite.battery
        expect flight.level().aboard <= state.plan.satellite.storage
      }

      expect history.as_of(state.plan, flight.now).opening == flight.level()
      for picture in state.plan.pictures {
        if picture.start <= flight.now { promised.add(picture.name) }
      }

      flight.fly_one_second(state.plan) catch harm { panic("seed {seed}: {harm}") }
    }

    expect every name in promised { flight.arrivals.has(name) }
    expect flight.captured == flight.delivered
    arrived += flight.arrivals.size
  }

  expect arrived > 300 and commits_in_flight > 1_000 and new_charges > 300
  expect new_figures.size == 10 and new_figures.all((_, count) => count > 20)
}

// The night begins when the last window ends, wherever the sellers have left that.
test "whatever is sold or dropped, the next day loads if its night uses no more than the margin" {
  set_time_limit(120s)
  var loaded = 0
  for seed in 0..200 {
    var rng = random.new(u64(seed))
    var state = commit_sky(random_sky(edit rng)) catch _ { continue }
    for i in 0..20 {
      var open = random_draft(edit rng, state.plan, "p{i}")
      if rng.below(4) == 0 and state.plan.sunlight.last() is some(last) {
        open.apply(state.plan, :drop(:sun, last.name), 0) catch _ {}
      }

      state.commit(open, 0) catch _ { continue }
      figures = state.plan.satellite
      if figures.margin == 0 or figures.idle == 0 { continue }

      dawn = last_window_end(state.plan) + figures.margin / figures.idle
      var later = copy state, next_day = Draft.new("ann")
      next_day.apply(later.plan, :sun(span("next", dawn, dawn + 100, 100)), 0)
      later.commit(next_day, 0) catch refusal { panic("seed {seed}: {refusal}") }
      loaded += 1
    }
  }

  expect loaded > 500
}

// Says whether the satellite can go on with this plan from where it has got to.
fn can_follow(flight: Flight, plan: Plan) -> Bool {
  figures = plan.satellite
  figures.reserve <= flight.charge <= figures.battery
    and flight.level().aboard <= figures.storage
    and flight.files.all(file => file.due > flight.now)
    and harm_in(flight, plan) is none
}

// What has already happened can't be mended, so it's no reason to refuse an edit.
test "an edit in flight is accepted exactly when the rest of the plan can be flown" {
  set_time_limit(120s)
  var accepted = 0, refused = 0
  for seed in 0..100 {
    var rng = random.new(u64(seed)), flight = before_the_rush()
    var state = commit_sky(random_sky(edit rng)) catch _ { continue }
    sell_pictures(edit rng, edit state)
    while flight.now < busy_from { flight.fly_one_second(state.plan) }
    while flight.now < last_window_end(state.plan) {
      flight.fly_one_second(state.plan)
      var open = Draft.new("ann")
      open.apply(state.plan, random_edit(edit rng), flight.now) catch _ { continue }
      proposal = open.proposal(state.plan, flight.now) catch Refusal.past(_) { continue }
      _ = projection.check(proposal) catch Fault(fault) {
        if fault is :overlap(_, _) { continue }  // The flight doesn't mind those.
        expect (seed, fault, can_follow(flight, proposal)) == (seed, fault, false)
        refused += 1
        continue
      }

      expect (seed, can_follow(flight, proposal)) == (seed, true)
      accepted += 1
    }
  }

  expect accepted > 1_000 and refused > 100
}

// The battery really holds what was read, and goes on being used and filled until the commit.
test "if the plan is right, a charge that's committed late is just what the battery holds" {
  set_time_limit(120s)
  var outcomes = Map<Text, Int>()
  for seed in 0..1_000 {
    var rng = random.new(u64(seed)), flight = before_the_rush()
    var state = commit_sky(random_sky(edit rng)) catch _ { continue }
    sell_pictures(edit rng, edit state)

    read_at = busy_from + rng.below(90)
    while flight.now < read_at { flight.fly_one_second(state.plan) }
    found = min(flight.charge + rng.below([20, 200][rng.below(2)]), craft.battery)
    flight.charge = found
    (gained_before, drained_before) = (flight.gained, flight.drained)
    var open = Draft.new("ann"), has_filled = false
    open.apply(state.plan, :charge(found), read_at)

    // Other commits fold those seconds away, so the plan no longer has all that happened in them.
    // They also change the windows and figures for the seconds that are left.
    for _ in 0..rng.below(90) {
      if flight.now >= last_window_end(state.plan) { break }
      flight.fly_one_second(state.plan)
      if flight.charge == state.plan.satellite.battery { has_filled = true }
      if rng.below(8) == 0 { commit_any_edit(edit rng, edit state, flight) }
      expect (seed, open.proposal(state.plan, flight.now).opening.charge) == (seed, flight.charge)
    }

    // A fuller battery does no harm, so only the charge's age can be a reason to refuse it.
    if flight.now > read_at + 60 {
      expect state.commit(open, flight.now) fails Refusal.stale_charge
      outcomes.increment("stale")
      continue
    }

    state.commit(open, flight.now)
    expect (seed, harm_in(flight, state.plan)) == (seed, none)
    expect (seed, state.plan.opening.charge) == (seed, flight.charge)
    if flight.drained == drained_before {
      outcomes.increment(if has_filled { "filled" } else { "gained" })
    } else if has_filled {
      outcomes.increment("filled and drained")
    } else if found + flight.gained - gained_before > craft.battery {
      outcomes.increment("only had room because it drained")
    } else {
      outcomes.increment(if flight.charge < found { "fell" } else { "rose" })
    }
  }

  expect outcomes.size == 7 and outcomes.all((_, count) => count > 10)
}

// Bob doesn't know of the reading, but the battery that he commits is big enough for it.
fn commit_any_edit(edit rng: random.Rng, edit state: State, flight: Flight) {
  change = random_edit(edit rng)
  if change is :satellite(given) and given.satellite.battery < flight.charge { return }
  var open = Draft.new("bob")
  open.apply(state.plan, change, flight.now) catch _ {}
  state.commit(open, flight.now) catch _ {}
}

fn cut_off<T: Copy>(windows: [Span<T>], end: Second) -> List<Span<T>> {
  windows.filter(it => it.start < end).map(it => Span { ..it, end: min(it.end, end) })
}

// The satellite flies the whole sky, of which the server has been told none, or only the first
// part. The rest comes with the charge, so the horizon may pass before, during or after the wait.
test "wherever a correct plan ends, a new charge is no more than the battery holds" {
  set_time_limit(120s)
  var committed = 0, had_fallen = 0
  for seed in 0..600 {
    var rng = random.new(u64(seed)), flight = before_the_rush(), state = State.new()
    sky = random_sky(edit rng)
    if harm_in(flight, sky) is not none { continue }
    if rng.below(4) > 0 {
      known_until = busy_from + rng.below(150)
      state = commit_sky(Plan {
        ..sky,
        satellite: Satellite { ..sky.satellite, margin: 0 },
        sunlight: cut_off(sky.sunlight, known_until),
        contacts: cut_off(sky.contacts, known_until),
      })
    }

    read_at = busy_from + rng.below(90)
    while flight.now < read_at { flight.fly_one_second(sky) }
    found = flight.charge
    open = draft_sky(sky, found, state.plan, read_at)
    (waited, horizon) = (rng.below(61), last_window_end(state.plan))
    for _ in 0..waited { flight.fly_one_second(sky) }

    state.commit(open, flight.now) catch Fault.battery(_) | Fault.margin(_) { continue }
    charge = state.plan.opening.charge
    expect (seed, charge <= flight.charge) == (seed, true)

    // It's only low if some of the wait was past the horizon.
    if flight.now <= horizon { expect (seed, charge) == (seed, flight.charge) }

    // Nor is more taken off than a satellite without pictures can use.
    expect charge >= found - waited * (craft.idle + craft.radio)
    committed += 1
    if flight.charge < found { had_fallen += 1 }
  }

  expect committed > 300 and had_fallen > 100
}

// Returns each picture's name and arrival, once for each row that gives them.
fn arrivals_shown(plan: Plan) -> List<Text> {
  var cursor = Cursor.open(plan, 0)
  cursor.fetch(1_000).filter_map(row => match row.words().list() {
    [time, "arrival", name, ..] => some("{name} arrives={time}")
    [_, "picture", name, _, _, _, _, _, _, arrives, ..] => some("{name} {arrives}")
    else => none
  })
}

test "a picture lands when it was quoted, and the timeline says so all through the flight" {
  set_time_limit(120s)
  var sold = 0
  for seed in 0..100 {
    var rng = random.new(u64(seed))
    var state = commit_sky(random_sky(edit rng)) catch _ { continue }
    for i in 0..8 {
      var sale = Draft.new("ann")
      proposal = sale.proposal(state.plan, 0)
      placed = placement.place(proposal, random_order(edit rng, "p{i}"), "ann") catch _ { continue }
      sale.add_picture(proposal, placed.picture)
      state.commit(sale, 0)
      expect finish(before_the_rush(), state.plan).arrivals.get("p{i}") == placed.arrival
      sold += 1
    }

    arrivals = finish(before_the_rush(), state.plan).arrivals
    for now in busy_from + rng.below(7)..last_window_end(state.plan) by 7 {
      awaited = arrivals.filter_map((name, at) => {
        if at > now { some("{name} arrives={time_text(at)}") } else { none }
      })

      expect arrivals_shown(history.as_of(state.plan, now)).sorted() == (awaited + awaited).sorted()
    }
  }

  expect sold > 200
}

// ## Losing a contact

fn near_an_end(edit rng: random.Rng, contact: Span<ByteRate>) -> Int {
  [contact.start, contact.end][rng.below(2)] + rng.below(9) - 5
}

// A contact that's dropped before it begins really is lost, so the satellite sends nothing on it.
test "a drop is committed exactly when it's in time, and no byte of a lost contact is counted" {
  set_time_limit(120s)
  var outcomes = Map<Text, Int>()
  for seed in 0..1_000 {
    var rng = random.new(u64(seed)), flight = before_the_rush(), open = Draft.new("ann")
    var state = commit_sky(random_sky(edit rng)) catch _ { continue }
    sell_pictures(edit rng, edit state)
    lost = state.plan.contacts[rng.below(state.plan.contacts.size)]
    times = List.filled_by(2, _ => near_an_end(edit rng, lost))
    (dropped_at, committed_at) = (min(times[0], times[1]), max(times[0], times[1]))
    var real = copy state.plan
    if dropped_at <= lost.start { real.contacts.retain(it => it != lost) }

    // Bob's commits fold the contact away once it's over.
    if rng.below(2) == 0 {
      state.commit(Draft.new("bob"), dropped_at) catch _ {}
    }

    {
      if rng.below(2) == 0 {
        open.apply(state.plan, :drop(:contact, lost.name), dropped_at)
      } else {
        open = open.refitted(state.plan, lost.name, dropped_at).draft
      }
    } catch refusal {
      expect (seed, "{refusal}" == "missing {lost.name}") == (seed, lost.end <= dropped_at)
      outcomes.increment(if lost.end <= dropped_at { "missing" } else { "needed" })
      continue
    }

    expect (seed, dropped_at < lost.end) == (seed, true)
    if rng.below(3) == 0 {
      open.apply(state.plan, :contact(span(lost.name, 900, 901, 1)), dropped_at)
    }

    if rng.below(2) == 0 {
      state.commit(Draft.new("bob"), committed_at) catch _ {}
    }

    is_too_late = dropped_at <= lost.start < committed_at or lost.end <= committed_at
    state.commit(open, committed_at) catch refusal {
      expect (seed, "{refusal}" == "past {lost.name}") == (seed, is_too_late)
      outcomes.increment(if is_too_late { "past" } else { "needed" })
      continue
    }

    expect (seed, is_too_late) == (seed, false)
    while flight.now < committed_at { flight.fly_one_second(real) }
    expect (seed, state.plan.opening.delivered) == (seed, flight.delivered)
    outcomes.increment(if dropped_at <= lost.start { "whole" } else { "rest" })
  }

  expect outcomes.size == 5 and outcomes.all((_, count) => count > 20)
}

// The draft has cut some contacts short or lost storage, and may have loaded one's replacement.
test "a drop is refused just for a new fault that comes after its contact starts" {
  set_time_limit(120s)
  var outcomes = Map<Text, Int>()
  for seed in 0..1_000 {
    var rng = random.new(u64(seed)), open = Draft.new("ann")
    var state = commit_sky(random_sky(edit rng)) catch _ { continue }
    sell_pictures(edit rng, edit state)
    for contact in state.plan.contacts {
      if rng.below(4) == 0 {
        open.apply(state.plan, :contact(Span { ..contact, end: contact.start + 1 }), 0)
      }
    }

    if rng.below(3) == 0 {
      satellite = Satellite { ..state.plan.satellite, storage: rng.below(100) }
      open.apply(state.plan, :satellite(Figures { satellite }), 0)
    }

    // The replacement and a due time may start on the very second of a fault, or next to it.
    replaced = state.plan.contacts[rng.below(state.plan.contacts.size)]
    var start = replaced.start
    if rng.below(2) == 0 and fault_in(open.proposal(state.plan, 0)) is some(:storage(at)) {
      start = at - rng.below(2)
    }

    if rng.below(4) > 0 {
      open.apply(state.plan, :contact(span("swap", start, start + 20, 1)), 0)
    }

    if rng.below(3) == 0 and state.plan.pictures.first() is some(first) {
      open.apply(state.plan, :due(first.name, start + rng.below(2)), 0)
    }

    before = open.proposal(state.plan, 0)
    for contact in before.contacts {
      after = Plan { ..before, contacts: before.contacts.filter(it => it != contact) }
      fault = fault_in(after)
      harm_at = match fault {
        some(:late(name)) => after.pictures.first_where(it => it.name == name)?.what.due
        some(:storage(at)) => some(at)
        else => none
      }

      var dropping = copy open, refusal: Fault? = none
      dropping.apply(state.plan, :drop(:contact, contact.name), 0) catch Fault(it) { refusal = it }
      is_new = harm_at is not none and fault != fault_in(before)
      is_refused = is_new and harm_at is some(at) and at > contact.start
      expect (seed, refusal) == (seed, if is_refused { fault } else { none })

      // No drop that's let through spoils a plan's promises.
      if refusal is none and fault_in(before) is none {
        expect harm_in(before_the_rush(), after) is not some(:late | :storage)
      }

      if is_new and harm_at is some(at) {
        outcomes.increment("{fault is some(:late(_))} {(at - contact.start).clamp(-1, 2)}")
      }
    }
  }

  expect outcomes.size == 8 and outcomes.all((_, count) => count > 5)
}

// ## Changing a due time

fn agree_to(edit flight: Flight, edit plan: Plan, name: Name, due: Second) {
  for edit file in flight.files {
    if file.name == name { file.due = due }
  }

  for edit picture in plan.pictures {
    if picture.name == name { picture.what.due = due }
  }
}

test "a due time in flight changes nothing else, and is committed exactly when it can be met" {
  set_time_limit(120s)
  var aboard = 0, waiting = 0, refused = 0, missing = 0, cured = 0
  for seed in 0..200 {
    var rng = random.new(u64(seed)), flight = before_the_rush()
    var state = commit_sky(random_sky(edit rng)) catch _ { continue }
    sell_pictures(edit rng, edit state)
    while flight.now < busy_from { flight.fly_one_second(state.plan) }
    while flight.now < last_window_end(state.plan) {
      flight.fly_one_second(state.plan)
      now = flight.now
      name: Name = "p{rng.below(8)}"
      due = now - 10 + rng.below(150)
      var open = Draft.new("ann")
      if flight.arrivals.has(name) or not state.plan.pictures.any(it => it.name == name) {
        expect open.apply(state.plan, :due(name, due), now) fails Refusal.missing(_)
        missing += 1
        continue
      }

      // Now and then, a contact has been cut short first.
      if rng.below(4) == 0 and state.plan.contacts.first_where(it => it.start > now) is some(next) {
        open.apply(state.plan, :contact(Span { ..next, end: next.start + 1 }), now)
      }

      before = open.proposal(state.plan, now)
      var agreed = copy flight, expected = copy before
      agree_to(edit agreed, edit expected, name, due)
      open.apply(state.plan, :due(name, due), now)
      expect open.proposal(state.plan, now) == expected

      can_be_met = can_follow(agreed, expected)
      state.commit(open, now) catch refusal {
        expect (seed, "{refusal}", can_be_met) == (seed, "{refusal}", false)
        refused += 1
        continue
      }

      expect (seed, can_be_met) == (seed, true)
      expect state.plan == expected
      if can_follow(flight, before) {
        expect arrivals_shown(state.plan) == arrivals_shown(before)
      } else {
        cured += 1
      }

      if flight.files.any(file => file.name == name) { aboard += 1 } else { waiting += 1 }
      flight = agreed
    }
  }

  expect aboard > 500 and waiting > 500 and refused > 500 and missing > 500 and cured > 10
}

// ## Refitting

// Shifts, shortens, tilts or loses some of the windows, as a new prediction would.
fn random_prediction(edit rng: random.Rng, plan: Plan) -> List<Edit> {
  var edits = List<Edit>()
  for view in plan.views {
    start = view.start + rng.below(21) - 10
    seconds = if rng.below(4) == 0 { 1 + rng.below(12) } else { view.end - view.start }
    aim = if rng.below(4) == 0 { Aim { ..view.what, roll: rng.below(11) - 5 } } else { view.what }
    if rng.below(2) == 0 {
      edits.push(:target(span(view.name, start, start + seconds, aim)))
    }
  }

  for _ in 0..rng.below(3) { edits.push(random_edit(edit rng)) }
  edits
}

fn has_notice(flight: Flight, plan: Plan, picture: Span<Picture>) -> Bool {
  roll = plan.pictures.last_where(it => it.start < picture.start)?.what.aim.roll else flight.roll
  turn = Flight { ..flight, roll }.turn_needed(plan, picture.what.aim.roll)
  picture.start - turn >= plan.opening.at + 600
}

// Tries every second of every window of the picture's target.
fn nearest_flyable(flight: Flight, plan: Plan, picture: Span<Picture>) -> Span<Picture>? {
  sale = picture.what.sale else panic("this build sold it")
  seconds = picture.end - picture.start
  var choices = List<Span<Picture>>()
  for view in plan.views.filter(view => view.what.target == picture.what.aim.target) {
    for start in max(view.start, sale.not_before)..=view.end - seconds {
      what = Picture { ..picture.what, aim: view.what }
      choices.push(span(picture.name, start, start + seconds, what))
    }
  }

  choices.sort_by(it => ((it.start - picture.start).abs(), it.start))
  try choices.first_where(
    it => has_notice(flight, plan, it) and can_follow(flight, with_picture(plan, it))
  )
}

// `beside` is the plan with the pictures that were back before it.
data Unplaced { picture: Span<Picture>, beside: Plan }

data Refilled { plan: Plan, moved: List<Span<Picture>> = [], unplaced: List<Unplaced> = [] }

// `ordered` names the pictures that the draft ordered, and the rest are committed.
fn refit_by_flying(
  flight: Flight,
  fixed: Plan,
  waiting: [Span<Picture>],
  ordered: Set<Name>,
) -> Refilled {
  var done = Refilled { plan: fixed }
  by_start = waiting.sorted_by(it => it.name[..]).sorted_by(it => it.start)
  for picture in by_start.sorted_by(it => ordered.has(it.name)) {
    if can_follow(flight, with_picture(done.plan, picture)) {
      done.plan = with_picture(done.plan, picture)
    } else if nearest_flyable(flight, done.plan, picture) is some(nearest) {
      done.plan = with_picture(done.plan, nearest)
      done.moved.push(nearest)
    } else {
      done.unplaced.push(Unplaced { picture, beside: done.plan })
    }
  }

  done
}

data Expected { plan: Plan, moved: List<Span<Picture>>, stuck: List<Text> }

// What the model does, with a line of REFIT's reply for each picture that it can't place.
fn expected_refit(
  flight: Flight,
  fixed: Plan,
  waiting: [Span<Picture>],
  ordered: Set<Name> = Set(),
) -> Expected {
  Refilled { plan, moved, unplaced } = refit_by_flying(flight, fixed, waiting, ordered)
  Expected { plan, moved, stuck: unplaced.map(it => stuck_line(it.beside, it.picture)) }
}

// The reason that a picture is stuck is defined as PICTURE's, so this asks the planner for that.
fn stuck_line(plan: Plan, picture: Span<Picture>) -> Text {
  Picture { seller, aim, bytes, due, sale } = picture.what
  (name, seconds) = (picture.name, picture.end - picture.start)
  not_before = sale?.not_before else panic("this build sold it")
  order = Order { name, target: aim.target, seconds, bytes, due, not_before }
  _ = placement.place(plan, order, seller) catch reason { return "{name} {seller} {reason}" }
  panic("{name} was placed where it can't be flown")
}

// How many pictures moved each way, and the reasons that others were stuck.
data Tally { earlier: Int = 0, later: Int = 0, reasons: Set<Text> = Set() }

// Puts a proposal's pictures back before any has begun, and expects what the model does.
fn compare_refits(seed: Int, proposal: Plan, edit tally: Tally) {
  fixed = Plan { ..proposal, pictures: [] }
  if fault_in(fixed) is not none { return }
  expected = expected_refit(flown_until(busy_from - 50, fixed), fixed, proposal.pictures)
  moves = refit.put_back(fixed, proposal.pictures) catch Stuck(stuck) {
    expect (seed, stuck.text())
      == (seed, "stuck {expected.stuck.size}\n{expected.stuck.join("\n")}")
    for line in expected.stuck { tally.reasons.add(line.words().list()[3]) }
    return
  }

  expect (seed, moves.map(it => it.to), expected.stuck) == (seed, expected.moved, [])
  tally.earlier += moves.count(it => it.to.start < it.from.start)
  tally.later += moves.count(it => it.to.start > it.from.start)
}

fn flown_until(time: Int, plan: Plan) -> Flight {
  var flight = Flight { charge: craft.battery }
  while flight.now < time { flight.fly_one_second(plan) }
  flight
}

fn load_prediction(edit rng: random.Rng, edit open: Draft, committed: Plan, now: Second) {
  for change in random_prediction(edit rng, committed) {
    open.apply(committed, change, now) catch _ {}
  }
}

test "pictures are put back at the nearest times that can be flown, and stuck only if there's none" {
  set_time_limit(120s)
  var tally = Tally {}
  for seed in 0..800 {
    var rng = random.new(u64(seed)), open = Draft.new("bob")
    var state = commit_sky(random_sky(edit rng)) catch _ { continue }
    sell_pictures(edit rng, edit state)
    load_prediction(edit rng, edit open, state.plan, 0)
    compare_refits(seed, open.proposal(state.plan, 0), edit tally)
  }

  expect tally.earlier > 10 and tally.later > 100
  expect tally.reasons.keys().sorted() == ["battery", "late", "margin", "storage", "turn", "window"]
}

test "pictures are put back by the due times that their seller has just given them" {
  set_time_limit(120s)
  var tally = Tally {}
  for seed in 800..1_000 {
    var rng = random.new(u64(seed)), open = Draft.new("ann")
    var state = commit_sky(random_sky(edit rng)) catch _ { continue }
    sell_pictures(edit rng, edit state)
    load_prediction(edit rng, edit open, state.plan, 0)
    for picture in open.proposal(state.plan, 0).pictures {
      if rng.below(2) == 0 {
        open.apply(state.plan, :due(picture.name, busy_from + rng.below(200)), 0)
      }
    }

    compare_refits(seed, open.proposal(state.plan, 0), edit tally)
  }

  expect tally.later > 10 and tally.reasons.has("late")
}

fn repeated<T: Copy>(windows: [Span<T>], after: Int) -> List<Span<T>> {
  windows + windows.map(it => span("{it.name}-again", it.start + after, it.end + after, it.what))
}

// The same sky comes round again, late enough to give notice of from the first.
fn two_orbits(take sky: Plan) -> Plan {
  orbit = last_window_end(sky)
  sky.sunlight = repeated(sky.sunlight, orbit)
  sky.contacts = repeated(sky.contacts, orbit)
  sky.views = repeated(sky.views, orbit)
  sky
}

// Bob's own picture was placed before Ann sold hers, so it may clash with them, or be in the past.
test "a refit in flight leaves what has begun, and commits a plan that can be followed" {
  set_time_limit(120s)
  bobs: Name = "bobs"
  var moved = 0, untouched = 0, stuck_count = 0
  for seed in 0..250 {
    var rng = random.new(u64(seed)), open = Draft.new("bob"), flight = before_the_rush()
    var state = commit_sky(two_orbits(random_sky(edit rng))) catch _ { continue }
    var sales = Draft.new("ann")
    for i in 0..2 + rng.below(6) {
      order = Order { ..random_order(edit rng, if i == 0 { bobs } else { "p{i}" }), due: 2_000 }
      edit seller = if i == 0 { open } else { sales }
      try_order(edit seller, state.plan, order, seller.seller) catch _ {}
    }

    state.commit(sales, 0)
    now = busy_from + rng.below(50)
    while flight.now < now { flight.fly_one_second(state.plan) }
    load_prediction(edit rng, edit open, state.plan, now)

    has_begun = state.plan.pictures.count(it => it.start < now) + min(flight.turned_for, 1)
    begun = state.plan.pictures[..has_begun]
    sky = open.proposal(state.plan, 0)
    waiting = sky.pictures.filter(it => not begun.has(it))
    current = history.as_of(state.plan, now)
    fixed = Plan {
      ..sky,
      opening: flight.level(),
      sunlight: sky.sunlight.filter(it => it.end > now),
      contacts: sky.contacts.filter(it => it.end > now),
      pictures: begun.filter(it => not flight.arrivals.has(it.name)),
      retired_bytes: current.retired_bytes,
      retired_roll: current.retired_roll,
    }

    done = open.refitted(state.plan, none, now) catch e {
      match e {
        Stuck(stuck) => {
          expect stuck.text().lines()[1..].join("/")
            == expected_refit(flight, fixed, waiting, Set.of([bobs])).stuck.join("/")
          stuck_count += 1
        }
        Fault(fault) => expect fault is :overlap(_, _) or not can_follow(flight, fixed)
        Refusal(reason) =>
          expect reason is :past(_) and flight.turned_for > 0 and sky.satellite != current.satellite
      }

      continue
    }

    expected = expected_refit(flight, fixed, waiting, Set.of([bobs]))
    expect (seed, done.moves.map(it => it.to), expected.stuck) == (seed, expected.moved, [])
    expect done.draft.refitted(state.plan, none, now).moves == []
    state.commit(done.draft, now)
    expect state.plan.pictures == expected.plan.pictures and can_follow(flight, state.plan)
    if done.moves.is_empty() { untouched += 1 } else { moved += 1 }
  }

  expect moved > 30 and untouched > 10 and stuck_count > 30
}

fn move_line(to: Span<Picture>) -> Text { "{to.name} {to}" }

fn name_in(line: Str) -> Name {
  Name.of(line.cut(' ').0) else panic("a line begins with a name")
}

// Returns a line for each picture that a refit moves, or else for each one that's stuck.
fn refit_lines(open: Draft, committed: Plan) -> List<Text> {
  done = open.refitted(committed, none, 0) catch Stuck(stuck) {
    return stuck.text().lines()[1..].map(line => "{line}")
  }

  done.moves.map(it => move_line(it.to))
}

// Bob orders his pictures before Ann sells hers, so they often want the same time and storage.
test "whatever a draft has ordered, a refit does the same to the pictures that are sold" {
  set_time_limit(120s)
  ordered = Set<Name>.of(["b0", "b1", "b2"])
  var sold_lines = 0, new_moved = 0, new_stuck = 0
  for seed in 0..800 {
    var rng = random.new(u64(seed)), with_orders = Draft.new("bob"), without = Draft.new("bob")
    var state = commit_sky(random_sky(edit rng)) catch _ { continue }
    for name in ordered {
      try_order(edit with_orders, state.plan, random_order(edit rng, name), "bob") catch _ {}
    }

    sell_pictures(edit rng, edit state)
    for change in random_prediction(edit rng, state.plan) {
      // Both drafts get the same edits, though a drop may be refused in only one.
      var edited = copy with_orders
      edited.apply(state.plan, change, 0) catch _ { continue }
      without.apply(state.plan, change, 0) catch _ { continue }
      with_orders = edited
    }

    proposal = with_orders.proposal(state.plan, 0)
    fixed = Plan { ..proposal, pictures: [] }
    if fault_in(fixed) is not none { continue }

    // A refit with a stuck picture lists no moves.
    expected = expected_refit(flown_until(busy_from - 50, fixed), fixed, proposal.pictures, ordered)
    lines = refit_lines(with_orders, state.plan)
    about_sold = lines.filter(line => not ordered.has(name_in(line)))
    has_only_new_stuck = about_sold.is_empty() and not expected.stuck.is_empty()
    alone = refit_lines(without, state.plan)
    if has_only_new_stuck {
      expect (seed, alone.any(line => line.contains("no-fit"))) == (seed, false)
    } else {
      expect (seed, about_sold) == (seed, alone)
    }

    if expected.stuck.is_empty() {
      expect (seed, lines) == (seed, expected.moved.map(move_line))
      new_moved += lines.size - about_sold.size
    } else {
      expect (seed, lines) == (seed, expected.stuck)
      new_stuck += lines.size - about_sold.size
    }

    sold_lines += about_sold.size
  }

  expect sold_lines > 100 and new_moved > 30 and new_stuck > 30
}

// Places pictures until few more fit, in a battery that fills now and then. Also returns the names
// of some that count as a draft's orders.
fn sold_out_plan(edit rng: random.Rng) -> (Plan, Set<Name>) {
  var plan = random_sky(edit rng), ordered = Set<Name>()
  plan.satellite = Satellite { ..plan.satellite, reserve: 300, margin: 0, wheels: rng.below(12) }
  plan.sunlight[0].what = craft.idle
  plan.sunlight.push(span("last", 850, 850 + 1 + rng.below(30), rng.below(9)))
  for edit window in plan.sunlight[1..] { window.what *= 1 + rng.below(4) }
  for i in 0..10 {
    name: Name = "p{i}"
    if rng.below(3) == 2 { ordered.add(name) }
    order = Order { ..random_order(edit rng, name), bytes: 1 + rng.below(30) }
    placed = placement.place(plan, order, "ann") catch _ { continue }
    plan = with_picture(plan, placed.picture)
  }

  (plan, ordered)
}

// A search skips the starts that a fault has ruled out, and here it meets many faults.
test "when a sold-out plan runs short, every move and stuck picture is as if each start was flown" {
  set_time_limit(120s)
  var moved = 0, reasons = Map<Text, Int>()
  for seed in 0..600 {
    var rng = random.new(u64(seed))
    (sold, ordered) = sold_out_plan(edit rng)
    var fixed = Plan { ..sold, pictures: [] }
    match rng.below(4) {
      0 => fixed.opening.charge -= rng.below(600)
      1 => fixed.satellite.reserve += rng.below(600)
      2 => fixed.satellite.margin = rng.below(700)
      else => {
        fixed.satellite.storage = 20 + rng.below(60)
        for edit contact in fixed.contacts { contact.what = 1 + rng.below(contact.what) }
      }
    }

    // Some have to look for an earlier start.
    for edit view in fixed.views {
      if rng.below(3) == 0 { view.start -= rng.below(30) }
    }

    fixed.views.sort_by(view => view.start)
    if fault_in(fixed) is not none { continue }
    flight = Flight { now: busy_from - 50, charge: fixed.opening.charge }
    expected = expected_refit(flight, fixed, sold.pictures, ordered)

    // Without the stuck pictures, the rest go back in the same way, and their moves are listed.
    stuck_names = expected.stuck.map(line => name_in(line))
    rest = sold.pictures.filter(it => not stuck_names.has(it.name))
    expect (seed, refit.put_back(fixed, rest, ordered).map(it => it.to)) == (seed, expected.moved)
    moved += expected.moved.size
    _ = refit.put_back(fixed, sold.pictures, ordered) catch Stuck(stuck) {
      expect (seed, stuck.text().lines()[1..].join("/")) == (seed, expected.stuck.join("/"))
      for line in expected.stuck { reasons.increment(line.words().list()[3]) }
      continue
    }

    expect (seed, expected.stuck) == (seed, [])
  }

  expect moved > 150
    and ["battery", "margin", "storage", "late"].all(it => (reasons.get(it) else 0) > 10)
}
