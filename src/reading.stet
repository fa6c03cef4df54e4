// How a charge gets from its reading to its commit (rule 13).
//
// CHARGE says what the battery holds now, but the draft is committed later, and the satellite flies
// on in between. That time can't just be projected again from the reading, since other sellers'
// commits may have folded it away and changed its windows. So the committed plan keeps a small
// record as time passes, in `history.as_of`:
// - `Level.gained` and `Level.drained` are running totals of the joules that the sun has offered
//   beyond the loads, and the loads have taken beyond the sun. They're the same for any charge.
// - `Plan.peaks` marks the times when the battery had been gaining. The totals can't say how much
//   a full battery spilled, but it was no more than full at a peak, which caps it from then on.
// - `Plan.readings` counts the commits that have given a charge.
//
// A charge then goes through these steps, which are below in the same order:
// 1. CHARGE makes a Reading, which notes the totals and the count.
// 2. Whenever the draft is laid over the plan, it conflicts if the count has changed. Otherwise
//    `put_into` gives the proposal what the reading has become by then.
// 3. COMMIT also refuses a reading that's over a minute old, and saves that proposal.
//
// For example, a battery of 1,000 J is read at 990. The sun then offers 50, and a picture takes 30.
// By the totals it would hold 1,010. But it held at most 1,000 at the peak before the picture, so
// the commit saves 970.
import ./plan { Level, Peak, Plan }
import ./projection { Stop }
import ./refusal { Refusal }
import ./units { Joules, Second }

// A CHARGE can't be committed once it's older than this many seconds.
const max_age = 60

// ## 1. The reading

pub data Reading {
  charge: Joules,
  at: Second,

  // The rest are the committed plan's at that time.
  charge_commits: Int,  // its `readings`
  gained: Int,
  drained: Int,
  battery: Joules,
}

// `current` is what's left of the committed plan at this time.
pub fn Reading.new(charge: Joules, current: Plan, at: Second) -> Reading {
  Level { gained, drained, .. } = current.opening
  Reading {
    charge,
    at,
    charge_commits: current.readings,
    gained,
    drained,
    battery: current.satellite.battery,
  }
}

// ## 2. Laying it over the plan

pub fn Reading.check_no_conflict(self, current: Plan) {
  if @charge_commits != current.readings { fail Refusal.conflict("charge") }
}

// `proposal` has the draft's satellite, and the committed plan's opening and peaks as they are now.
// That plan ended at `horizon`.
pub fn Reading.put_into(self, edit proposal: Plan, horizon: Second) {
  proposal.opening.charge = @charge_in(proposal, horizon)
  proposal.is_charge_known = true
  proposal.readings += 1
  proposal.peaks = []  // Only an older reading could need them, and it would now conflict.
}

// What the battery holds at the opening, if the committed plan was right about the time between.
// Past its horizon there are no pictures, but nothing else is known, so that time counts as dark
// with the radio on.
fn Reading.charge_in(self, proposal: Plan, horizon: Second) -> Joules {
  level = proposal.opening
  craft = proposal.satellite

  // The clock may have been set back, and then the totals are lower than they were.
  left = @charge - max(level.drained - @drained, 0)
  gain = max(min(level.gained - @gained, @ceiling(proposal) - left), 0)
  unplanned_seconds = max(level.at - max(@at, horizon), 0)
  max(left + gain - unplanned_seconds * (craft.idle + craft.radio), 0)
}

// The most that the battery can hold now, since it was no more than full at each peak. The first
// peak since the reading is the one that allows least.
fn Reading.ceiling(self, proposal: Plan) -> Int {
  size = proposal.satellite.battery
  peak = proposal.peaks.first_where(it => it.gained > @gained) else return size

  // A peak has the committed battery's size, which is trusted unless the reading shows it to be
  // wrong. Say that's 100,000 J, and the draft gives 200,000. A reading of 99,999 fits the
  // committed battery, so it gains only up to 100,000. A reading of 150,000 can't, so the draft's
  // size must have been right all along. The peak is raised by 100,000, and the charge can gain up
  // to 200,000.
  larger_by = if @charge > @battery { size - @battery } else { 0 }
  min(most_left(peak, proposal.opening) + larger_by, size)
}

// ## 3. The commit

pub fn Reading.check_is_fresh(self, now: Second) {
  if now - @at > max_age { fail Refusal.stale_charge }
}

// ## Keeping the peaks

// Returns the plan's peaks once it has been flown through these stops, from its opening. A peak is
// forgotten once a later one caps the charge as tightly.
pub fn peaks_after(plan: Plan, stops: [Stop]) -> List<Peak> {
  battery = plan.satellite.battery
  var peaks = plan.peaks
  for i in 1..stops.size {
    level = stops[i].level
    if level.gained == stops[i - 1].level.gained { continue }
    while peaks.last() is some(peak) and most_left(peak, level) >= battery { _ = peaks.pop() }
    peaks.push(Peak { gained: level.gained, drained: level.drained, battery })
  }

  peaks
}

// What a battery that was full at the peak holds at a later level, if it has spilled nothing since.
fn most_left(peak: Peak, level: Level) -> Int {
  peak.battery + (level.gained - peak.gained) - (level.drained - peak.drained)
}
