// Why a request was rejected. The client gets "ERR" and `describe`'s text.
import ./layout { Mistake }

pub type Rejection =
  | unknown          // There's no such command.
  | args             // An argument is missing, extra or malformed.
  | layout(Mistake)  // The layout's text has a mistake.
  | exists           // That name is already in use for something different.
  | missing(Text)    // There's nothing of this kind by that name.
  | mismatch         // The layout has another stream or counter than the recording's.
  | closed           // The recording takes no more bits.
  | offset(Int)      // The bench isn't continuing from here, where the recording's bytes end.
  | full             // The recording has reached its largest size.

pub fn Rejection.describe(self) -> Text {
  match self {
    :unknown => "unknown"
    :args => "args"
    :layout(mistake) => "layout line {mistake.line}: {mistake.reason}"
    :exists => "exists"
    :missing(kind) => "missing {kind}"
    :mismatch => "mismatch"
    :closed => "closed"
    :offset(bytes) => "offset {bytes}"
    :full => "full"
  }
}
