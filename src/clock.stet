// The time that plans are made at.
import ./units { Second }

// With `fixed`, it's always that time, which suits a rehearsal on old or made-up windows.
pub data PlanClock { fixed: Second? }

pub fn PlanClock.second_at(self, moment: Moment) -> Second {
  @fixed else Second.of(moment.seconds()) else panic("the clock is between 1970 and 9999")
}
