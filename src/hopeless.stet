// What a fault at one start says about a picture's other starts, so that a search needn't project
// each of them. Every plan here can be flown, and doesn't have the picture, whose start leaves time
// to turn. Each answer has that start, and only others that are between the same two pictures.
import ./fault { Fault }
import ./growing_plan { GrowingPlan }
import ./placement { Starts }
import ./plan { Level, Picture, Plan }
import ./satellite { Satellite }
import ./spans { Span }
import ./units { Second }

// Returns the starts that are ruled out along with the picture's own, which has this fault, or none
// if the fault says nothing about any others. Notes a new shortfall if that's what the fault is.
pub fn starts_after_fault(
  edit so_far: GrowingPlan,
  picture: Span<Picture>,
  fault: Fault,
  edit shortfall: Shortfall?,
) -> Starts? {
  Satellite { reserve, margin, .. } = so_far.plan.satellite
  match fault {
    :late(_) | :storage(_) => starts_between_contacts(so_far.plan, picture)
    :battery(at) | :margin(at) if at >= picture.end => {
      needed = reserve + if fault is :margin(_) { margin } else { 0 }
      shortfall = Shortfall(edit so_far, at, needed)
      shortfall?.starts(edit so_far, picture)
    }
    else => none
  }
}

// Past another picture, the turns and the order of sending are different.
fn in_gap(plan: Plan, index: Size, starts: Starts) -> Starts {
  Starts {
    first: max(starts.first, plan.pictures.get(index - 1)?.end else starts.first),
    last: min(starts.last, plan.pictures.get(index)?.start else starts.last),
  }
}

// ## Too little charge

// A time at which the battery had too little for a picture, and what it has to spare without one.
// It only holds until a picture is added to the plan.
pub type Shortfall { at: Second, spare: Int, spilled: Int }

// `needed` is the least that the battery may hold at this time.
fn Shortfall.new(edit so_far: GrowingPlan, at: Second, needed: Int) -> Shortfall {
  level = so_far.level_at(at)
  Shortfall { at, spare: level.charge - needed, spilled: spilled_by(level) }
}

// A picture that ends by the shortfall can only be paid for from what's spare then, and from what a
// full battery would have spilled since its turn. Returns the starts where that's too little.
pub fn Shortfall.starts(self, edit so_far: GrowingPlan, picture: Span<Picture>) -> Starts? {
  if picture.end > @at { return none }
  index = placement.position(so_far.plan, picture.start)
  turn_in =
    so_far.plan.satellite.turn_seconds(so_far.plan.roll_before(index), picture.what.aim.roll)
  missing = @cost_of(so_far.plan, picture, index, turn_in) - @spare
  if @spilled_since(so_far.level_at(picture.start - turn_in)) >= missing { return none }

  since = so_far.first_stop_when(@at, level => @spilled_since(level) < missing)
  first = min(since + turn_in, picture.start)
  in_gap(so_far.plan, index, Starts { first, last: @at - (picture.end - picture.start) })
}

// The joules that a picture at this position takes by the time of the shortfall.
fn Shortfall.cost_of(self, plan: Plan, picture: Span<Picture>, index: Size, turn_in: Int) -> Int {
  craft = plan.satellite
  var turning = turn_in

  // The next picture's turn gets longer or shorter, which counts for as much as comes in time.
  if plan.pictures.get(index) is some(next) {
    turn_out_start = next.start - craft.turn_seconds(picture.what.aim.roll, next.what.aim.roll)
    turning += @seconds_before(turn_out_start, next.start)
    turning -= @seconds_before(plan.turn_start(index), next.start)
  }

  craft.camera * (picture.end - picture.start) + craft.wheels * turning
}

// How many of the seconds from `start` to `end` come before the shortfall.
fn Shortfall.seconds_before(self, start: Int, end: Int) -> Int { max(min(end, @at) - start, 0) }

fn Shortfall.spilled_since(self, level: Level) -> Int { @spilled - spilled_by(level) }

// This rises by whatever the sun offers that the battery has no room for.
fn spilled_by(level: Level) -> Int { level.gained - level.drained - level.charge }

// ## Too little downlink

// Between two contacts nothing is sent, so every start there is as late and fills as much storage.
// Returns those starts, unless the picture is during a contact.
fn starts_between_contacts(plan: Plan, picture: Span<Picture>) -> Starts? {
  over = plan.contacts.partition_point(contact => contact.end <= picture.start)
  until = plan.contacts.get(over)?.start else Int.max_value()
  if until < picture.end { return none }

  first = plan.contacts.get(over - 1)?.end else 0
  last = until - (picture.end - picture.start)
  in_gap(plan, placement.position(plan, picture.start), Starts { first, last })
}
