// A slow, plain satellite that flies a plan one second at a time, and the searches that try every
// second with it. It's written from README.md's rules. It uses the planner's types, and calls none
// of its code.
import /src/placement { Order }
import /src/plan { Aim, Level, Picture, Plan, Sale }
import /src/samples { span, with_picture }
import /src/spans { Span }
import /src/units { Name, Second }

// ## Flying

pub data File { name: Name, unsent: Int, due: Int }

pub data Flight {
  now: Int = 0,
  charge: Int,
  drained: Int = 0,
  gained: Int = 0,
  roll: Int = 0,
  turned_for: Int = 0,  // seconds spent on the present turn
  files: List<File> = [],
  captured: Int = 0,
  delivered: Int = 0,
  arrivals: Map<Name, Int> = Map(),
}

pub type Harm = battery | storage | late | turn | unseen | margin

fn covers<T>(window: Span<T>, now: Int) -> Bool { window.start <= now and now < window.end }

fn Flight.turn_needed(self, plan: Plan, to: Int) -> Int {
  var seconds = 0
  while seconds * plan.satellite.turn < 60 * (to - @roll).abs() { seconds += 1 }
  seconds + plan.satellite.settle
}

pub fn Flight.fly_one_second(edit self, plan: Plan) {
  figures = plan.satellite
  var watts = -figures.idle, link = 0
  for window in plan.sunlight {
    if covers(window, @now) { watts += window.what }
  }

  for window in plan.contacts {
    if covers(window, @now) {
      watts -= figures.radio
      link = window.what
    }
  }

  if plan.pictures.count(picture => covers(picture, @now)) > 1 { fail Harm.turn }
  if plan.pictures.first_where(picture => covers(picture, @now)) is some(picture) {
    @take_picture(plan, picture)
    watts -= figures.camera
    link = 0
  } else if plan.pictures.filter(it => it.start > @now).min_by(it => it.start) is some(next) {
    if next.start - @now <= @turn_needed(plan, next.what.aim.roll) {
      watts -= figures.wheels
      @turned_for += 1
    }
  }

  @now += 1
  if watts < 0 { @drained -= watts } else { @gained += watts }
  @charge = min(@charge + watts, figures.battery)
  for _ in 0..link { @send_one_byte() }

  if @charge < figures.reserve { fail Harm.battery }
  if @files.sum(file => file.unsent) > figures.storage { fail Harm.storage }
  if @files.any(file => file.due <= @now) { fail Harm.late }
}

fn Flight.take_picture(edit self, plan: Plan, picture: Span<Picture>) {
  is_in_view = plan.views.any(view => {
    view.what == picture.what.aim and covers(view, picture.start) and covers(view, picture.end - 1)
  })

  if not is_in_view { fail Harm.unseen }
  if picture.start != @now { return }
  if @turned_for < @turn_needed(plan, picture.what.aim.roll) { fail Harm.turn }

  @turned_for = 0
  @roll = picture.what.aim.roll
  @captured += picture.what.bytes
  @files.push(File { name: picture.name, unsent: picture.what.bytes, due: picture.what.due })
}

fn Flight.send_one_byte(edit self) {
  if @files.is_empty() { return }
  @delivered += 1
  @files[0].unsent -= 1
  if @files[0].unsent == 0 { @arrivals[@files.remove(0).name] = @now }
}

pub fn Flight.level(self) -> Level {
  aboard = @files.sum(file => file.unsent)
  Level {
    at: @now,
    charge: @charge,
    captured: @captured,
    delivered: @delivered,
    aboard,
    drained: @drained,
    gained: @gained,
  }
}

pub fn last_window_end(plan: Plan) -> Int {
  (plan.sunlight.map(it => Int(it.end)) + plan.contacts.map(it => Int(it.end))).max() else 0
}

// Flies from wherever the flight has got to, to the end of the plan.
pub fn finish(take flight: Flight, plan: Plan) -> Flight {
  while flight.now < last_window_end(plan) { flight.fly_one_second(plan) }
  if plan.pictures.any(picture => not flight.arrivals.has(picture.name)) { fail Harm.late }
  if flight.charge - plan.satellite.reserve < plan.satellite.margin { fail Harm.margin }
  flight
}

pub fn harm_in(flight: Flight, plan: Plan) -> Harm? {
  _ = finish(flight, plan) catch harm { return harm }
  none
}

// Says whether the satellite can go on with this plan from where it has got to.
pub fn can_follow(flight: Flight, plan: Plan) -> Bool {
  figures = plan.satellite
  figures.reserve <= flight.charge <= figures.battery
    and flight.level().aboard <= figures.storage
    and flight.files.all(file => file.due > flight.now)
    and harm_in(flight, plan) is none
}

// ## Finding a time for a picture

// How many seconds ahead a new or moved picture's turn has to be.
const notice = 600

// The picture that fills Ann's order at this start.
pub fn picture_for(order: Order, view: Span<Aim>, start: Second) -> Span<Picture> {
  sale = Sale { not_before: order.not_before, quoted: start }
  what = Picture { seller: "ann", aim: view.what, bytes: order.bytes, due: order.due, sale }
  span(order.name, start, start + order.seconds, what)
}

// Tries every second of every window of the order's target. `flight` has yet to reach the end of
// the notice.
pub fn earliest_flyable(flight: Flight, plan: Plan, order: Order) -> Plan? {
  for view in plan.views.filter(view => view.what.target == order.target) {
    for start in max(view.start, order.not_before)..view.end {
      tried = with_picture(plan, picture_for(order, view, start))
      var flown = copy flight
      while flown.now < plan.opening.at + notice {
        flown.fly_one_second(tried) catch _ { break }
      }

      is_allowed = flown.turned_for == 0 and start + order.seconds <= view.end
      if is_allowed and harm_in(flown, tried) is none { return tried }
    }
  }

  none
}

fn has_notice(flight: Flight, plan: Plan, picture: Span<Picture>) -> Bool {
  roll = plan.pictures.last_where(it => it.start < picture.start)?.what.aim.roll else flight.roll
  turn = Flight { ..flight, roll }.turn_needed(plan, picture.what.aim.roll)
  picture.start - turn >= plan.opening.at + notice
}

// Tries every second of every window of the picture's target.
fn nearest_flyable(flight: Flight, plan: Plan, picture: Span<Picture>) -> Span<Picture>? {
  sale = picture.what.sale else panic("this build sold it")
  seconds = picture.end - picture.start
  var choices = List<Span<Picture>>()
  for view in plan.views.filter(view => view.what.target == picture.what.aim.target) {
    for start in max(view.start, sale.not_before)..=view.end - seconds {
      what = Picture { ..picture.what, aim: view.what }
      choices.push(span(picture.name, start, start + seconds, what))
    }
  }

  choices.sort_by(it => ((it.start - picture.start).abs(), it.start))
  try choices.first_where(
    it => has_notice(flight, plan, it) and can_follow(flight, with_picture(plan, it))
  )
}

// `beside` is the plan with the pictures that were back before it.
pub data Unplaced { picture: Span<Picture>, beside: Plan }

pub data Refilled { plan: Plan, moved: List<Span<Picture>> = [], unplaced: List<Unplaced> = [] }

// `ordered` names the pictures that the draft ordered, and the rest are committed.
pub fn refit_by_flying(
  flight: Flight,
  fixed: Plan,
  waiting: [Span<Picture>],
  ordered: Set<Name>,
) -> Refilled {
  var done = Refilled { plan: fixed }
  by_start = waiting.sorted_by(it => it.name[..]).sorted_by(it => it.start)
  for picture in by_start.sorted_by(it => ordered.has(it.name)) {
    if can_follow(flight, with_picture(done.plan, picture)) {
      done.plan = with_picture(done.plan, picture)
    } else if nearest_flyable(flight, done.plan, picture) is some(nearest) {
      done.plan = with_picture(done.plan, nearest)
      done.moved.push(nearest)
    } else {
      done.unplaced.push(Unplaced { picture, beside: done.plan })
    }
  }

  done
}
