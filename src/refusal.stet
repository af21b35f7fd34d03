// Why a request was refused.

pub type Refusal =
  | syntax            // The line isn't a request.
  | busy(open: Text)  // The instrument has an update open already.

// The words that follow "ERR" in the reply.
pub fn Refusal.words(self) -> Text {
  match self {
    :syntax => "syntax"
    :busy(open) => "busy {open}"
  }
}
