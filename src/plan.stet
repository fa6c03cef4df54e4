// A plan, whether committed or proposed. Nothing here says that it can be flown.
import ./satellite { Satellite }
import ./spans { Span }
import ./units { ByteRate, Joules, Name, Roll, Second, Watts }

// What the camera points at, and how the satellite has to lean to see it.
pub data Aim { target: Name, roll: Roll }

// The state of the satellite at one time.
pub data Level { at: Second = 0, charge: Joules = 0 }

// Each list is in order of time, and has its own names.
pub data Plan {
  satellite: Satellite = satellite.blank,
  opening: Level = Level {},  // where the projection starts
  is_charge_known: Bool = false,
  sunlight: List<Span<Watts>> = [],     // with what the panels give
  contacts: List<Span<ByteRate>> = [],  // with the speed of the link
  views: List<Span<Aim>> = [],          // when each target can be seen
}

// The plan ends with its last sunlight or contact window, since nothing is known after that.
pub fn Plan.horizon(self) -> Second {
  max(@opening.at, max(@sunlight.last()?.end else 0, @contacts.last()?.end else 0))
}
