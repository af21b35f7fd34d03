// Converts a calibration memory from one layout to another. Fields are matched by name, so the two
// tables alone say what is moved, widened, rescaled and added.
import ./layout { Field, Layout }
import ./memory { is_genuine, number_at }
import ./names { Name, Serial }
import ./numbers { Raw }
import ./scale

// A field, and the number that's stored in it.
pub data Reading { field: Field, raw: Raw }

// Why a field can't be converted. Each case's name is its word in the protocol.
pub type Reason = overflow | precision | unit | no_default | no_place

// A field that stops the update.
pub data Stop { field: Name, reason: Reason }

// What became of one field.
pub type Entry =
  | carried(source: Reading, target: Reading)
  | added(target: Reading)
  // These stop the update.
  | unfit(source: Reading, target: Field, why: Reason)
  | no_default(target: Field)
  | no_place(source: Reading)
  // These are the ways past those stops, each with the technician who approved it.
  | rounded(source: Reading, target: Reading, by: Name)
  | supplied(target: Reading, by: Name)
  | dropped(source: Reading, by: Name)

// There's no new memory if any entry is a stop.
pub data Conversion { entries: List<Entry>, new_memory: List<u8>? }

// Why this field stopped an update, even if a technician then approved a way past that.
pub fn Entry.reason(self) -> Reason? {
  match self {
    :carried(_, _) | :added(_) => none
    :unfit(_, _, why) => why
    :rounded(_, _, _) => :precision
    :no_default(_) | :supplied(_, _) => :no_default
    :no_place(_) | :dropped(_, _) => :no_place
  }
}

pub fn Entry.stop(self) -> Stop? {
  match self {
    :carried(_, _) | :added(_) | :rounded(_, _, _) | :supplied(_, _) | :dropped(_, _) => none
    :unfit(_, target, _) | :no_default(target) => Stop { field: target.name, reason: try @reason() }
    :no_place(source) => Stop { field: source.field.name, reason: try @reason() }
  }
}

// The field that a technician chose for, if this entry is an approved one.
pub spec fn Entry.approved_field(self) -> Name? {
  match self {
    :rounded(_, target, _) | :supplied(target, _) => target.field.name
    :dropped(source, _) => source.field.name
    :carried(_, _) | :added(_) | :unfit(_, _, _) | :no_default(_) | :no_place(_) => none
  }
}

pub fn Entry.new_reading(self) -> Reading? {
  match self {
    :carried(_, target) | :added(target) | :rounded(_, target, _) | :supplied(target, _) => target
    :unfit(_, _, _) | :no_default(_) | :no_place(_) | :dropped(_, _) => none
  }
}

spec fn means_the_same(source: Field, old_raw: Int, target: Field, new_raw: Int) -> Bool {
  source.name == target.name
    and source.unit == target.unit
    and scale.is_same_amount(old_raw, source.step, new_raw, target.step)
}

// The new firmware finds this old field's value, and it means exactly the same.
spec fn is_kept(
  source: Field,
  old_memory: [u8],
  from: Layout,
  new_memory: [u8],
  to: Layout,
) -> Bool {
  any target in to.fields {
    means_the_same(
      source,
      number_at(old_memory, from, source),
      target,
      number_at(new_memory, to, target),
    )
  }
}

spec fn is_approved(source: Field, entries: [Entry]) -> Bool {
  any entry in entries { entry.approved_field() == source.name }
}

// The only exceptions are the values that `entries` shows as approved.
pub spec fn keeps_every_value(
  old_memory: [u8],
  from: Layout,
  new_memory: [u8],
  to: Layout,
  entries: [Entry],
) -> Bool {
  every source in from.fields {
    is_kept(source, old_memory, from, new_memory, to) or is_approved(source, entries)
  }
}

// Each byte of the old calibration is part of a value that's kept or shown as approved, unless the
// maker says that it's unused. This goes by the memory's bytes, so a field that the table doesn't
// list can't escape it.
pub spec fn leaves_no_byte_behind(
  old_memory: [u8],
  from: Layout,
  new_memory: [u8],
  to: Layout,
  entries: [Entry],
) -> Bool {
  every at in 0..old_memory.size {
    from.is_framing(at) or (any span in from.unused { span.has(at) }) or any source in from.fields {
      source.span().has(at)
        and (is_kept(source, old_memory, from, new_memory, to) or is_approved(source, entries))
    }
  }
}

// Some number that the new field can hold means exactly what the old one does.
spec fn can_carry(source: Field, old_raw: Int, target: Field) -> Bool {
  any new_raw: Raw {
    target.kind.holds(new_raw) and means_the_same(source, old_raw, target, new_raw)
  }
}

spec fn can_fill(target: Field, old_memory: [u8], from: Layout) -> Bool {
  source = from.field_named(target.name) else return target.default is not none
  can_carry(source, number_at(old_memory, from, source), target)
}

// Every old field has a place, and every new one can hold its old value or else has a default.
pub spec fn everything_fits(old_memory: [u8], from: Layout, to: Layout) -> Bool {
  has_places = every source in from.fields { to.field_named(source.name) is not none }
  has_places and every target in to.fields { can_fill(target, old_memory, from) }
}

// Why an old value that can't be carried doesn't go in its new field.
spec fn true_reason(source: Field, old_raw: Int, target: Field) -> Reason {
  if source.unit != target.unit { return :unit }
  if scale.is_out_of_range(old_raw, source.step, target.step, target.kind) { return :overflow }
  :precision
}

// The field with that name really can't be converted, and for that reason.
pub spec fn Stop.is_real(self, old_memory: [u8], from: Layout, to: Layout) -> Bool {
  match (from.field_named(@field), to.field_named(@field)) {
    (some(source), some(target)) => {
      old_raw = number_at(old_memory, from, source)
      not can_carry(source, old_raw, target) and @reason == true_reason(source, old_raw, target)
    }
    (none, some(target)) => target.default is none and @reason == :no_default
    (some(_), none) => @reason == :no_place
    (none, none) => false
  }
}

// This is the old layout's field of that name, with the number that the old memory has there.
spec fn Reading.is_old(self, name: Name, old_memory: [u8], from: Layout) -> Bool {
  from.field_named(name) == @field and @raw == number_at(old_memory, from, @field)
}

// The new field has the value of the old one with its name, or its default if there's no such
// field. Or else it can have neither, and the entry says why, or what was approved instead.
pub spec fn Entry.explains(self, field: Field, old_memory: [u8], from: Layout) -> Bool {
  match self {
    :carried(source, target) => target.field == field
      and source.is_old(field.name, old_memory, from)
      and field.kind.holds(target.raw)
      and means_the_same(source.field, source.raw, field, target.raw)
    :added(target) => target.field == field
      and from.field_named(field.name) is none
      and field.default is some(default)
      and target.raw == default.raw
    :unfit(source, target, why) => target == field
      and source.is_old(field.name, old_memory, from)
      and not can_carry(source.field, source.raw, field)
      and why == true_reason(source.field, source.raw, field)
    :no_default(target) =>
      target == field and from.field_named(field.name) is none and field.default is none
    :rounded(source, target, _) => target.field == field
      and source.is_old(field.name, old_memory, from)
      and not can_carry(source.field, source.raw, field)
      and true_reason(source.field, source.raw, field) == :precision
      and field.kind.holds(target.raw)
    :supplied(target, _) => target.field == field
      and from.field_named(field.name) is none
      and field.default is none
      and field.kind.holds(target.raw)
    :no_place(_) | :dropped(_, _) => false
  }
}

// The entries explain each new field in turn, and then list the old fields that have no place.
pub spec fn is_true_account(entries: [Entry], old_memory: [u8], from: Layout, to: Layout) -> Bool {
  left_over = from.fields.filter(source => to.field_named(source.name) is none)
  if entries.size != to.fields.size + left_over.size { return false }

  has_new = every i in 0..to.fields.size { entries[i].explains(to.fields[i], old_memory, from) }
  has_new and every i in 0..left_over.size {
    entries[to.fields.size + i] is :no_place(source) | :dropped(source, _)
      and source.field == left_over[i]
      and source.raw == number_at(old_memory, from, source.field)
  }
}

// Each new field has an entry, with the number that's really stored in the new memory.
pub spec fn shows_new_memory(entries: [Entry], new_memory: [u8], to: Layout) -> Bool {
  entries.size >= to.fields.size and every i in 0..to.fields.size {
    entries[i].new_reading() is some(target)
      and target.raw == number_at(new_memory, to, to.fields[i])
  }
}

pub fn convert(old_memory: [u8], from: Layout, to: Layout, serial: Serial) -> Conversion {
  require old_memory.size == from.size and serial.size <= to.serial.size

  // **Nothing is lost,** and there are no exceptions.
  claim every entry in result.entries { entry.approved_field() is none }
  claim if result.new_memory is some(new_memory) {
    keeps_every_value(old_memory, from, new_memory, to, result.entries)
  }

  claim if result.new_memory is some(new_memory) {
    leaves_no_byte_behind(old_memory, from, new_memory, to, result.entries)
  }

  claim if result.new_memory is some(new_memory) { is_genuine(new_memory, to, serial) }
  claim (result.new_memory is none) == result.entries.any(entry => entry.stop() is not none)

  // **Nothing stops it without cause,** and what's named is the cause.
  claim (result.new_memory is not none) == everything_fits(old_memory, from, to)
  claim every entry in result.entries {
    if entry.stop() is some(stop) { stop.is_real(old_memory, from, to) }
  }

  // **The account is true,** whether or not the conversion succeeds.
  claim is_true_account(result.entries, old_memory, from, to)
  claim if result.new_memory is some(new_memory) {
    shows_new_memory(result.entries, new_memory, to)
  }

  entries = to.fields.map(target => entry_for(target, old_memory, from))
  left_over = from.fields.filter(source => to.field_named(source.name) is none)
  if not left_over.is_empty() or entries.any(entry => entry.stop() is not none) {
    lost = left_over.map(source => Entry.no_place(reading(old_memory, from, source)))

    // This shows the prover where the stop is, which saves it a long search.
    prove if not lost.is_empty() { (entries + lost)[entries.size].stop() is not none }
    prove (entries + lost).any(entry => entry.stop() is not none)
    return Conversion { entries: entries + lost, new_memory: none }
  }

  new_memory = build_memory(entries, to, serial)
  proof true_account_loses_nothing(entries, old_memory, from, new_memory, to)
  Conversion { entries, new_memory }
}

// If a true account has no stop, then nothing is lost but what it shows as approved.
pub proof fn true_account_loses_nothing(
  entries: [Entry],
  old_memory: [u8],
  from: Layout,
  new_memory: [u8],
  to: Layout,
) {
  require old_memory.size == from.size
  require is_true_account(entries, old_memory, from, to)
    and shows_new_memory(entries, new_memory, to)
  require every entry in entries { entry.stop() is none }
  claim keeps_every_value(old_memory, from, new_memory, to, entries)
  claim leaves_no_byte_behind(old_memory, from, new_memory, to, entries)

  spec left_over = from.fields.filter(source => to.field_named(source.name) is none)
  prove every source in from.fields {
    if to.fields.find_where(target => target.name == source.name) is some(at) {
      from.field_named(source.name) == source
        and entries[at].explains(to.fields[at], old_memory, from)
        and entries[at].new_reading()?.raw == number_at(new_memory, to, to.fields[at])
    } else {
      left_over.find(source) is some(at)
        and entries[to.fields.size + at].approved_field() == source.name
    }
  }

  prove keeps_every_value(old_memory, from, new_memory, to, entries)
}

// The first entries give a number for each of the new layout's fields.
pub fn build_memory(entries: [Entry], to: Layout, serial: Serial) -> List<u8> {
  require serial.size <= to.serial.size and entries.size >= to.fields.size
  proved require every i in 0..to.fields.size {
    entries[i].new_reading() is some(target) and to.fields[i].kind.holds(target.raw)
  }

  claim is_genuine(result, to, serial) and shows_new_memory(entries, result, to)

  values = entries[..to.fields.size].map(entry => {
    entry.new_reading()?.raw else panic("each new field has a value")
  })

  memory.build(to, serial, values)
}

fn entry_for(target: Field, old_memory: [u8], from: Layout) -> Entry {
  proved require old_memory.size == from.size and target.holds_its_default()
  claim result.explains(target, old_memory, from) and result.approved_field() is none
  claim (result.stop() is none) == can_fill(target, old_memory, from)

  if from.field_named(target.name) is some(source) {
    return carry(reading(old_memory, from, source), target)
  }

  default = target.default else return :no_default(target)
  :added(Reading { field: target, raw: default.raw })
}

fn carry(source: Reading, target: Field) -> Entry {
  if source.field.unit != target.unit { return :unfit(source, target, :unit) }

  match scale.rescale(source.raw, source.field.step, target.step, target.kind) {
    :exact(raw) => :carried(source, Reading { field: target, raw })
    :overflow => :unfit(source, target, :overflow)
    :precision => :unfit(source, target, :precision)
  }
}

fn reading(old_memory: [u8], from: Layout, field: Field) -> Reading {
  require field.span().end() <= old_memory.size

  Reading { field, raw: memory.read_field(old_memory, from, field) }
}
