// A plan, whether committed or proposed. Nothing here says that it can be flown.
import ./satellite { Satellite }
import ./spans { Span }
import ./units { ByteRate, Name, Roll, Watts }

// What the camera points at, and how the satellite has to lean to see it.
pub data Aim { target: Name, roll: Roll }

// Each list is in order of time, and has its own names.
pub data Plan {
  satellite: Satellite = satellite.blank,
  sunlight: List<Span<Watts>> = [],     // with what the panels give
  contacts: List<Span<ByteRate>> = [],  // with the speed of the link
  views: List<Span<Aim>> = [],          // when each target can be seen
}
