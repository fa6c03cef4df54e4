// A charge that a seller has given, and what has become of it since. Other commits fold that time
// away, so it's worked out from the counts and the peaks that the committed plan keeps.
import ./plan { Level, Peak, Plan }
import ./projection { Stop }
import ./satellite { Satellite }
import ./units { Joules, Second }

// The fields after `at` are the committed plan's when the charge was given.
pub data Reading {
  charge: Joules,
  at: Second,
  readings: Int,
  gained: Int,
  drained: Int,
  battery: Joules,
}

// `current` is what's left of the committed plan at this time.
pub fn Reading.new(charge: Joules, current: Plan, at: Second) -> Reading {
  Level { gained, drained, .. } = current.opening
  Reading {
    charge,
    at,
    readings: current.readings,
    gained,
    drained,
    battery: current.satellite.battery,
  }
}

// What the battery holds at the opening of `current`, if the committed plan was right about the
// time between (rule 13). Past its horizon there are no pictures, but nothing else is known, so
// that time counts as dark with the radio on. `figures` are the draft's.
pub fn Reading.charge_in(self, current: Plan, horizon: Second, figures: Satellite) -> Joules {
  level = current.opening

  // The clock may have been set back, and then the counts are lower than they were.
  left = @charge - max(level.drained - @drained, 0)
  gain = max(min(level.gained - @gained, @ceiling(current, figures) - left), 0)
  unplanned_seconds = max(level.at - max(@at, horizon), 0)
  max(left + gain - unplanned_seconds * (figures.idle + figures.radio), 0)
}

// The most that the battery can hold now, since it was no more than full at each peak.
fn Reading.ceiling(self, current: Plan, figures: Satellite) -> Int {
  peak = current.peaks.first_where(it => it.gained > @gained) else return figures.battery

  // A charge that the committed battery couldn't hold shows that the draft's is the right size.
  larger_by = if @charge > @battery { figures.battery - @battery } else { 0 }
  min(most_left(peak, current.opening) + larger_by, figures.battery)
}

// What a battery that was full at the peak holds at a later level, if it has spilled nothing since.
fn most_left(peak: Peak, level: Level) -> Int {
  peak.battery + (level.gained - peak.gained) - (level.drained - peak.drained)
}

// Returns the plan's peaks once it has been flown through these stops, from its opening.
pub fn peaks_after(plan: Plan, stops: [Stop]) -> List<Peak> {
  battery = plan.satellite.battery
  var peaks = plan.peaks
  for i in 1..stops.size {
    level = stops[i].level
    if level.gained == stops[i - 1].level.gained { continue }
    while peaks.last() is some(peak) and most_left(peak, level) >= battery { _ = peaks.pop() }
    peaks.push(Peak { gained: level.gained, drained: level.drained, battery })
  }

  peaks
}
