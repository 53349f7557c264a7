// Why a request was rejected. The client gets "ERR" and `describe`'s text.
import ./layout { Mistake }

pub type Rejection =
  | unknown          // There's no such command.
  | args             // An argument is missing, extra or malformed.
  | layout(Mistake)  // The layout's text has a mistake.
  | exists           // That name is already in use for something different.

pub fn Rejection.describe(self) -> Text {
  match self {
    :unknown => "unknown"
    :args => "args"
    :layout(mistake) => "layout line {mistake.line}: {mistake.reason}"
    :exists => "exists"
  }
}
