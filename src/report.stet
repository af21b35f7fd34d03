// The lines that tell a technician about an update.
import ./approval { Offer }
import ./conversion { Entry, Reading }
import ./layout { Field }
import ./names { Serial }
import ./refusal { Refusal }
import ./stage { Stage }
import ./state { State, Update, UpdateKey }

// An instrument's updates, oldest first.
pub fn history(state: State, serial: Serial) -> List<Text> {
  state.updates.all().under(serial).to_list().map(((key, update)) => {
    summary(key.1, update, state.approvals.read(key, given => given.stopped))
  })
}

fn summary(id: Str, update: Update, stopped_id: Text?) -> Text {
  Update { stage, target, ordered_by, ordered_at, trouble } = update
  var line =
    "{id} {stage.name} {target.model} {target.version}, ordered by {ordered_by} at {ordered_at}"
  if stopped_id is some(earlier) { line.add(", from {earlier}") }
  if trouble is some(words) { line.add(", last refused: {words}") }
  line
}

// Each instrument whose newest update is stopped, in the order of their serial numbers.
pub fn stopped(state: State) -> List<Text> {
  state.updates.all_by(it => it.stopped).to_list().filter_map(((key, update)) => {
    if not state.is_newest(key) { return none }
    "{key.0} {key.1} {update.target.model} {update.target.version}"
  })
}

// A line for each update that a recall ended, with the stage that it had reached.
pub fn recalled(ended: [(UpdateKey, Stage)]) -> List<Text> {
  ended.map((((serial, id), stage)) => "{serial} {id} {stage.name}")
}

// A line for each stop, in the account's order.
pub fn choices(state: State, key: UpdateKey) -> List<Text> {
  state.stopped_account(key).entries.filter_map(entry => {
    stop = try entry.stop()
    "{stop.field} {stop.reason.name}: {offer_words(approval.offer_for(entry))}"
  })
}

fn offer_words(offer: Offer) -> Text {
  match offer {
    :either(nearer, farther) =>
      "{nearer.raw} ({amount(nearer)}) or {farther.raw} ({amount(farther)})"
    :any_count(kind) => "{kind.lowest} to {kind.highest}"
    :drop => "drop"
    :nothing => "none"
  }
}

pub fn backup(state: State, key: UpdateKey) -> Text {
  saved = state.backups.get(key) else fail Refusal.stage(state.update(key).stage)
  saved.words()
}

// A line for each field of the new layout, and then for each old field that has no place in it.
pub fn account(state: State, key: UpdateKey) -> List<Text> {
  saved = state.accounts.get(key) else fail Refusal.stage(state.update(key).stage)
  account_lines(saved.entries)
}

pub fn account_lines(entries: [Entry]) -> List<Text> { entries.map(entry => entry_line(entry)) }

fn entry_line(entry: Entry) -> Text {
  reason = entry.reason()?.name else ""
  match entry {
    :carried(source, target) => {
      verbs = changes(source.field, target.field)
      "{target.field.name} {verbs}: {value(source)} -> {value(target)}"
    }
    :added(target) => "{target.field.name} added: none -> {value(target)}"
    :unfit(source, target, _) => "{target.name} STOP {reason}: {value(source)} -> ({place(target)})"
    :no_default(target) => "{target.name} STOP {reason}: none -> ({place(target)})"
    :no_place(source) => "{source.field.name} STOP {reason}: {value(source)} -> none"
    :rounded(source, target, by) =>
      "{target.field.name} APPROVED {reason} by {by}: {value(source)} -> {value(target)}"
    :supplied(target, by) =>
      "{target.field.name} APPROVED {reason} by {by}: none -> {value(target)}"
    :dropped(source, by) => "{source.field.name} APPROVED {reason} by {by}: {value(source)} -> none"
  }
}

fn changes(source: Field, target: Field) -> Text {
  var verbs = List<Text>()
  if target.offset != source.offset { verbs.push("moved") }
  if target.kind.size > source.kind.size { verbs.push("widened") }
  if target.kind.size < source.kind.size { verbs.push("narrowed") }
  if target.kind.size == source.kind.size and target.kind != source.kind { verbs.push("retyped") }
  if not target.step.is_worth(source.step) { verbs.push("rescaled") }
  if verbs.is_empty() { "kept" } else { verbs.join(",") }
}

fn value(reading: Reading) -> Text {
  "{amount(reading)} ({reading.raw} in {place(reading.field)})"
}

fn place(field: Field) -> Text {
  "{field.kind.name} at {field.offset}, step {amount(Reading { field, raw: 1 })}"
}

fn amount(reading: Reading) -> Text {
  number = reading.field.step.show_amount(reading.raw)
  if reading.field.unit is some(unit) { "{number} {unit}" } else { number }
}
