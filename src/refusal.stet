// Why a request was refused.
import ./conversion { Stop }
import ./memory { Fault }
import ./names { Name }
import ./stage { Stage }

pub type Refusal =
  | syntax  // The line isn't a request.
  | denied  // The token doesn't belong to that name and role.
  | down  // The server can't do it now. The request may have taken effect, and is safe to repeat.
  | busy(open: Text)  // The instrument has an update open already.
  | release  // The catalog doesn't have that release, or has changed since the image was built.
  | long_serial  // The new layout has no room for the instrument's serial number.
  | missing  // The instrument has no such update.
  | stage(Stage)  // The update is at a stage that doesn't allow it.
  | choice(field: Name)  // An approval doesn't have just one offered choice for this field.
  | model  // The update was ordered for another model.
  | memory(Fault)  // The old memory didn't pass verification.
  | stopped(Stop)  // A field can't be converted.
  | changed  // The balance's memory isn't the one that was saved.
  | range  // The image has no such block.
  | mismatch(Mismatch)  // The balance doesn't hold what was built for it.

pub type Mismatch =
  | field(Name)  // This is the first field that holds another number.
  | memory       // Some other part of the memory differs.
  | image        // The memory is right, but the image's digest isn't.
  | release      // The balance came up with other firmware.

// The words that follow "ERR" in the reply.
pub fn Refusal.words(self) -> Text {
  match self {
    :syntax => "syntax"
    :denied => "denied"
    :down => "down"
    :busy(open) => "busy {open}"
    :release => "release"
    :long_serial => "long_serial"
    :missing => "missing"
    :stage(stage) => "stage {stage.name}"
    :choice(field) => "choice {field}"
    :model => "model"
    :memory(fault) => "memory {fault.name}"
    :stopped(stop) => "stopped {stop.field} {stop.reason.name}"
    :changed => "changed"
    :range => "range"
    :mismatch(:field(name)) => "mismatch field {name}"
    :mismatch(:memory) => "mismatch memory"
    :mismatch(:image) => "mismatch image"
    :mismatch(:release) => "mismatch release"
  }
}

// After a bad line, the client may be speaking another protocol, so its later lines mustn't be run.
pub fn Refusal.ends_connection(self) -> Bool { self is :syntax | :denied | :down }
