// A plain model of PROTOCOL.md, which model_driver.tests compares the server with. It shares no
// code with the server, and has just one instrument's data, so its replies can't depend on
// another's.
import codec
import crc
import sha256
import ../samples

// Which memory a balance sends. `foreign` is the other instrument's. `imprecise` is `measured` with
// a reference of 21.4 degC, and is the only one that's ever approved.
pub type Sent = measured | retuned | unfit | foreign | imprecise

pub type Request =
  | memory(Sent)
  | image
  | erase(Sent)
  | block(Index)
  | read_back(Sent)
  | running(is_new: Bool)
  | own_backup
  | backup
  | cancel
  | abandon
  | choices

pub type Index = Int where 0 <= it <= 3

pub data Update {
  id: Text,
  stage: Text = "pulling",
  saved: Sent? = none,
  from: Text? = none,
  fill: u8 = 0xff,  // The table's fill when its memory was saved.
}

// `fill` is that of today's table for release 2.0, which is all that's ever edited.
pub data Instrument { serial: Text, updates: List<Update> = [], fill: u8 = 0xff }

// The old memory, and the new one that it converts to.
fn Instrument.memories(self, sent: Sent) -> (Text, Text) {
  match (@serial, sent) {
    ("B1001", :measured) | ("B1002", :foreign) => (samples.old_b1001, samples.new_b1001)
    ("B1001", :retuned) => (samples.old_retuned, samples.new_retuned)
    ("B1001", :unfit) => (samples.unfit_b1001, "00")
    ("B1001", :imprecise) => (samples.imprecise_b1001, samples.rounded_b1001)
    (_, :measured | :foreign) => (samples.old_b1002, samples.new_b1002)
    (_, :retuned) => (samples.old_retuned_b1002, samples.new_retuned_b1002)
    (_, :unfit) => (samples.unfit_b1002, "00")
    (_, :imprecise) => (samples.imprecise_b1002, samples.rounded_b1002)
  }
}

fn Instrument.new_memory(self, sent: Sent, fill: u8) -> List<u8> {
  var bytes = samples.unhex(@memories(sent).1)
  if sent is :unfit { return bytes }

  bytes.truncate(25)
  bytes.grow_to(28, fill)
  bytes.put_le32(crc.crc32(0, bytes))
  bytes
}

fn Instrument.image(self, sent: Sent, fill: u8) -> List<u8> {
  samples.firmware + @new_memory(sent, fill)
}

fn Instrument.digest(self, sent: Sent, fill: u8) -> Text {
  codec.hex(sha256.sha256(@image(sent, fill)))
}

fn Instrument.is_out_of_date(self, update: Update, saved: Sent) -> Bool {
  @new_memory(saved, @fill) != @new_memory(saved, update.fill)
}

pub fn Instrument.line(self, id: Str, request: Request) -> Text {
  match request {
    :memory(sent) => "MEMORY {id} MX5 1.4 {@memories(sent).0}"
    :image => "IMAGE {id}"
    :erase(sent) => "ERASE {id} {@memories(sent).0}"
    :block(index) => "BLOCK {id} {index}"
    :read_back(sent) => {
      fill = @updates.first_where(update => update.id == id)?.fill else @fill
      "READBACK {id} {@digest(sent, fill)} {codec.hex(@new_memory(sent, fill))}"
    }
    :running(is_new) => "RUNNING {id} MX5 {if is_new { "2.0" } else { "1.4" }}"
    :own_backup => "BACKUP {id}"
    :backup => "BACKUP {@serial} {id}"
    :cancel => "CANCEL {@serial} {id}"
    :abandon => "ABANDON {@serial} {id}"
    :choices => "CHOICES {@serial} {id}"
  }
}

pub fn Instrument.open(self) -> Update? {
  @updates.first_where(update => update.stage is "pulling" | "ready" | "writing" | "activating")
}

pub fn Instrument.status(self) -> Text {
  if @open() is some(update) { "OK {update.stage} {update.id}" } else { "OK idle" }
}

// Its line in the reply to STOPPED.
pub fn Instrument.stopped_line(self) -> Text? {
  newest = try @updates.last()
  if newest.stage == "stopped" { "{@serial} {newest.id} MX5 2.0" } else { none }
}

// Recalls release 2.0, which all its updates go to. Returns its line in the reply.
pub fn Instrument.recall(edit self) -> Text? {
  update = copy try @open()
  if @reply(update.id, :cancel) != "OK canceled" { _ = @reply(update.id, :abandon) }
  "{@serial} {update.id} {update.stage}"
}

// The refusal of an APPROVE with `reference=342`, if there is one.
pub fn Instrument.refusal_to_approve(self, id: Str) -> Text? {
  update = @updates.first_where(it => it.id == id) else return "ERR missing"
  if update.stage != "stopped" { return "ERR stage {update.stage}" }
  if update.saved != :imprecise { return "ERR choice reference" }
  "ERR busy {(try @open()).id}"
}

fn Update.is_stopped_by(self, sent: Sent) -> Bool {
  sent is :unfit or (sent is :imprecise and @from is none)
}

// The request that takes an open update to its next stage.
pub fn Update.next_request(self) -> Request {
  saved = @saved else return :memory(if @from is none { :measured } else { :imprecise })
  match @stage {
    "ready" => :erase(saved)
    "writing" => :read_back(saved)
    else => :running(true)
  }
}

pub fn Instrument.reply(edit self, id: Str, request: Request) -> Text {
  at = @updates.find_where(update => update.id == id) else return "ERR missing"
  var update = @updates[at]
  reply = @answer(edit update, request)
  @updates[at] = update
  reply
}

fn Instrument.answer(self, edit update: Update, request: Request) -> Text {
  match (request, copy update.stage, update.saved) {
    (:memory(:foreign), "pulling", _) => "ERR memory serial"
    (:memory(sent), "pulling", _) => {
      update.saved = sent
      update.fill = @fill
      stage = if update.is_stopped_by(sent) { "stopped" } else { "ready" }
      update.move_to(stage, @reply_to_memory(update, sent))
    }
    (:memory(sent), "ready" | "writing" | "stopped", some(saved)) => if sent == saved {
      @reply_to_memory(update, sent)
    } else {
      "ERR changed"
    }
    (:image, _, some(saved)) if not update.is_stopped_by(saved) =>
      "OK 2030 32 3 {@digest(saved, update.fill)}"
    (:erase(sent), "ready" | "writing", some(saved)) => if sent == saved {
      if @is_out_of_date(update, saved) { return "ERR release" }
      update.move_to("writing", "OK erase")
    } else {
      "ERR changed"
    }
    (:block(index), "writing" | "activating", some(saved)) => {
      bytes = copy @image(saved, update.fill).chunks(1024).list().get(index) else return "ERR range"
      check = crc.crc32(0, concat(["{@serial} {update.id} {index} ", bytes]))
      "OK {codec.hex(bytes)} {check.hex(8)}"
    }
    (:read_back(sent), "writing" | "activating", some(saved)) => {
      if sent == saved and @is_out_of_date(update, saved) { return "ERR release" }
      if sent == saved { return update.move_to("activating", "OK activate") }
      mismatch = match (sent, saved) {
        (:unfit, _) => "memory"
        (:measured, :imprecise) | (:imprecise, :measured) => "field reference"
        else => "field span"
      }

      update.move_to("writing", "ERR mismatch {mismatch}")
    }
    (:running(true), "activating" | "done", _) => update.move_to("done", "OK done")
    (:running(false), "activating" | "done", _) => "ERR mismatch release"
    (:backup, _, some(saved)) | (:own_backup, "abandoned", some(saved)) =>
      "OK MX5 1.4 {@memories(saved).0}"
    (:cancel, "pulling" | "ready" | "canceled", _) => update.move_to("canceled", "OK canceled")
    (:abandon, "writing" | "activating" | "abandoned", _) =>
      update.move_to("abandoned", "OK abandoned")
    (:choices, "stopped", some(saved)) => @choices(saved)
    else => "ERR stage {update.stage}"
  }
}

fn Instrument.reply_to_memory(self, update: Update, sent: Sent) -> Text {
  if not update.is_stopped_by(sent) { return "OK saved" }
  if @serial == "B1001" and sent is :unfit { return "ERR stopped drift overflow" }
  "ERR stopped reference precision"
}

fn Instrument.choices(self, saved: Sent) -> Text {
  match (@serial, saved) {
    (_, :imprecise) => "OK 1\nreference precision: 342 (21.375 degC) or 343 (21.4375 degC)"
    ("B1001", _) =>
      "OK 2\ndrift overflow: none\nreference precision: 341 (21.3125 degC) or 340 (21.25 degC)"
    else => "OK 1\nreference precision: 370 (23.125 degC) or 369 (23.0625 degC)"
  }
}

fn Update.move_to(edit self, stage: Str, reply: Str) -> Text {
  @stage = stage
  reply
}
