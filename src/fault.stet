// Why a plan can't be flown. The client gets "ERR" and this text.
import ./units { Name, Second }

pub type Fault =
  | overlap(Name, Name)  // Two sunlight windows overlap, or two contacts do.
  | turn(Name, Name)     // There's no time to turn between these two pictures.
  | unseen(Name)         // This picture isn't inside a window of its target, at its roll.
  | no_charge            // Nobody has said how much the battery holds now.
  | overcharged          // It's said to hold more than it can.
  | battery(Second)      // The charge is below the reserve at this time.
  | storage(Second)      // More is aboard than storage holds at this time.
  | late(Name)           // This picture doesn't reach the ground by its due time.
  | margin(Second)       // The plan ends at this time with less than the reserve plus the margin.

pub Fault is Shown {
  fn text(self) -> Text {
    match self {
      :overlap(first, second) => "overlap {first} {second}"
      :turn(first, second) => "turn {first} {second}"
      :unseen(picture) => "unseen {picture}"
      :no_charge => "no-charge"
      :overcharged => "overcharged"
      :battery(at) => "battery {units.time_text(at)}"
      :storage(at) => "storage {units.time_text(at)}"
      :late(picture) => "late {picture}"
      :margin(at) => "margin {units.time_text(at)}"
    }
  }
}
