// Why a request was refused. The client gets "ERR" and this text.
pub type Refusal =
  | unknown    // There's no such command, or it has the wrong number of arguments.
  | bad(Text)  // The argument for this field is malformed or out of range.

pub Refusal is Shown {
  fn text(self) -> Text {
    match self {
      :unknown => "unknown"
      :bad(field) => "bad {field}"
    }
  }
}
