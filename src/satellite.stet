// The satellite's own figures.
import ./units { ByteCount, Joules, Roll, Watts }

pub type DegreesPerMinute = Int where 1 <= it <= 21_600
pub type SettleSeconds = Int where 0 <= it <= 3_600

pub data Satellite {
  battery: Joules,  // what a full battery holds
  reserve: Joules,  // the charge that no plan may go below
  storage: ByteCount,
  idle: Watts,    // drawn at all times
  camera: Watts,  // drawn during a picture
  wheels: Watts,  // drawn during a turn
  radio: Watts,   // drawn for the whole of a contact
  turn: DegreesPerMinute,
  settle: SettleSeconds,  // added to every turn, for the shaking to stop
  margin: Joules = 0,     // what a plan has to end with above the reserve, for the night after it
} where reserve <= battery

pub fn Satellite.turn_seconds(self, from: Roll, to: Roll) -> Int {
  @settle + (60 * (to - from).abs()).ceil_div(@turn)
}

// Stands in until someone gives the real figures. It has no storage, so no picture fits.
pub const blank = Satellite {
  battery: 0,
  reserve: 0,
  storage: 0,
  idle: 0,
  camera: 0,
  wheels: 0,
  radio: 0,
  turn: 1,
  settle: 0,
}
