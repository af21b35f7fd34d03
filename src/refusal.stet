// Why a request was refused.

pub type Refusal =
  | syntax            // The line isn't a request.
  | busy(open: Text)  // The instrument has an update open already.
  | release           // The catalog doesn't have that release.
  | long_serial       // The new layout has no room for the instrument's serial number.

// The words that follow "ERR" in the reply.
pub fn Refusal.words(self) -> Text {
  match self {
    :syntax => "syntax"
    :busy(open) => "busy {open}"
    :release => "release"
    :long_serial => "long_serial"
  }
}
