// Why a plan can't be flown. The client gets "ERR" and this text.
import ./units { Name }

pub type Fault = overlap(Name, Name)  // Two sunlight windows overlap, or two contacts do.

pub Fault is Shown {
  fn text(self) -> Text {
    match self {
      :overlap(first, second) => "overlap {first} {second}"
    }
  }
}
