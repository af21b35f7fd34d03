// Why a request was refused.

pub type Refusal =
  | syntax  // The line isn't a request.
  | denied  // The token doesn't belong to that name and role.
  | down  // The server can't do it now. The request may have taken effect, and is safe to repeat.
  | busy(open: Text)  // The instrument has an update open already.
  | release  // The catalog doesn't have that release.
  | long_serial  // The new layout has no room for the instrument's serial number.

// The words that follow "ERR" in the reply.
pub fn Refusal.words(self) -> Text {
  match self {
    :syntax => "syntax"
    :denied => "denied"
    :down => "down"
    :busy(open) => "busy {open}"
    :release => "release"
    :long_serial => "long_serial"
  }
}

// After a bad line, the client may be speaking another protocol, so its later lines mustn't be run.
pub fn Refusal.ends_connection(self) -> Bool { self is :syntax | :denied | :down }
