// A plan, whether committed or proposed. Nothing here says that it can be flown.
import ./physics
import ./satellite { Satellite }
import ./spans { Span, have_own_names }
import ./units { ByteRate, Joules, Name, PictureSize, Roll, Second, Watts }

// What the camera points at, and how the satellite has to lean to see it.
pub data Aim { target: Name, roll: Roll }

// The earliest start that a picture's order allowed, and the start that its seller was told.
pub data Sale { not_before: Second, quoted: Second }

pub data Picture {
  seller: Name,
  aim: Aim,
  bytes: PictureSize,
  due: Second,         // when the customer has been promised that it will be on the ground
  sale: Sale? = none,  // Older data has none, so read it with `sale_of`.
}

// A picture that was saved without a sale has never moved, and its start counts as both times.
pub fn sale_of(picture: Span<Picture>) -> Sale {
  picture.what.sale else Sale { not_before: picture.start, quoted: picture.start }
}

// Only the start and the roll differ, and the start is one that the order allowed (rule 9).
pub spec fn is_move(from: Span<Picture>, to: Span<Picture>) -> Bool {
  (to.name, to.what.seller, to.what.aim.target, to.what.bytes, to.what.due)
      == (from.name, from.what.seller, from.what.aim.target, from.what.bytes, from.what.due)
    and to.end - to.start == from.end - from.start
    and to.what.sale is some(sale)
    and sale.not_before == (from.what.sale?.not_before else from.start)
    and sale.quoted == (from.what.sale?.quoted else from.start)
    and to.start >= sale.not_before
}

pub fn moved(picture: Span<Picture>, start: Second, roll: Roll) -> Span<Picture> {
  claim is_move(picture, result) == (start >= sale_of(picture).not_before)

  what = Picture { ..picture.what, aim: Aim { ..picture.what.aim, roll }, sale: sale_of(picture) }
  Span { name: picture.name, start, end: start + (picture.end - picture.start), what }
}

// Everything is the same, except perhaps the due time (rule 11).
pub spec fn is_same_but_for_due(a: Span<Picture>, b: Span<Picture>) -> Bool {
  (a.name, a.start, a.end) == (b.name, b.start, b.end)
    and a.what == Picture { ..b.what, due: a.what.due }
}

pub fn with_due(picture: Span<Picture>, due: Second) -> Span<Picture> {
  Span { ..picture, what: Picture { ..picture.what, due } }
}

// Says whether two pictures are the same, apart from any moves and new due times.
pub fn are_one_sale(a: Span<Picture>, b: Span<Picture>) -> Bool {
  with_due(moved(a, start: 0, roll: 0), b.what.due) == moved(b, start: 0, roll: 0)
}

// The state of the satellite at one time. Bytes are counted from the very first picture.
pub data Level {
  at: Second = 0,
  charge: Joules = 0,
  captured: Int = 0,
  delivered: Int = 0,
  aboard: Int = 0,

  // reading.stet uses these two totals to bring a CHARGE up to date.
  drained: Int = 0,  // all the joules that have left the battery, whatever was put back
  gained: Int = 0,   // all that the sun has offered it beyond the loads, even while it was full
}

// A time when the battery had been gaining, and so may have been full. It has the level's totals
// and the battery's size as they were then. reading.stet says what it's for.
pub data Peak { gained: Int, drained: Int, battery: Joules }

// Each list is in order of time, and has its own names.
pub data Plan {
  satellite: Satellite = satellite.blank,
  opening: Level = Level {},  // where the projection starts
  is_charge_known: Bool = false,
  sunlight: List<Span<Watts>> = [],     // with what the panels give
  contacts: List<Span<ByteRate>> = [],  // with the speed of the link
  views: List<Span<Aim>> = [],          // when each target can be seen
  pictures: List<Span<Picture>> = [],

  // A picture is retired from the plan once it has reached the ground.
  retired_bytes: Int = 0,
  retired_roll: Roll = 0,  // how the last of them left the satellite leaning

  // How many commits have given the charge (reading.stet). The charge itself moves with time, so it
  // can't show whether someone has given it since a draft did.
  readings: Int = 0,

  // The peaks since the last of those commits, oldest first. One is only kept while it's higher
  // than every later one, so the first after any time is the highest since then.
  peaks: List<Peak> = [],
}

pub spec fn Plan.has_own_names(self) -> Bool {
  have_own_names(@sunlight)
    and have_own_names(@contacts)
    and have_own_names(@views)
    and have_own_names(@pictures)
}

// The plan ends with its last sunlight or contact window, since nothing is known after that.
pub fn Plan.horizon(self) -> Second {
  max(@opening.at, max(@sunlight.last()?.end else 0, @contacts.last()?.end else 0))
}

// How the satellite leans before it turns for the picture at this position.
pub fn Plan.roll_before(self, index: Size) -> Roll {
  if index == 0 { @retired_roll } else { @pictures[index - 1].what.aim.roll }
}

// The satellite turns as late as it can, and has settled just as the picture starts. Once that has
// started, its turn takes no time, since it may have been made with other figures.
pub fn Plan.turn_start(self, index: Size) -> Int {
  claim result == physics.turn_begins(self, index)

  picture = @pictures[index]
  if picture.start < @opening.at { return picture.start }
  picture.start - @satellite.turn_seconds(@roll_before(index), picture.what.aim.roll)
}
