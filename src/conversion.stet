// Converts a calibration memory from one layout to another. Fields are matched by name, so the two
// tables alone say what is moved, widened, rescaled and added.
import ./layout { Field, Layout }
import ./memory { is_genuine, number_at }
import ./names { Name, Serial }
import ./numbers { Raw }
import ./scale

// A field, and the number that's stored in it.
pub data Reading { field: Field, raw: Raw }

// Why an old value can't go in its new field.
pub type Misfit = overflow | precision | unit

// What became of one field. The last three stop the update.
pub type Entry =
  | carried(source: Reading, target: Reading)
  | added(target: Reading)
  | unfit(source: Reading, target: Field, why: Misfit)
  | no_default(target: Field)
  | no_place(source: Reading)

// A field that stops the update, and the word for why.
pub data Obstacle { field: Name, reason: Text }

// There's no new memory if any entry is an obstacle.
pub data Conversion { entries: List<Entry>, new_memory: List<u8>? }

pub fn Entry.obstacle(self) -> Obstacle? {
  match self {
    :carried(_, _) | :added(_) => none
    :unfit(_, target, why) => Obstacle { field: target.name, reason: why.name }
    :no_default(target) => Obstacle { field: target.name, reason: "no_default" }
    :no_place(source) => Obstacle { field: source.field.name, reason: "no_place" }
  }
}

fn Entry.new_reading(self) -> Reading {
  require @obstacle() is none

  match self {
    :carried(_, target) | :added(target) => target
    :unfit(_, _, _) | :no_default(_) | :no_place(_) => panic("an obstacle has no new value")
  }
}

spec fn means_the_same(source: Field, old_raw: Int, target: Field, new_raw: Int) -> Bool {
  source.name == target.name
    and source.unit == target.unit
    and scale.is_same_amount(old_raw, source.step, new_raw, target.step)
}

// The new firmware finds every old value, and it means exactly the same.
pub spec fn keeps_every_value(
  old_memory: [u8],
  from: Layout,
  new_memory: [u8],
  to: Layout,
) -> Bool {
  every source in from.fields {
    any target in to.fields {
      means_the_same(
        source,
        number_at(old_memory, from, source),
        target,
        number_at(new_memory, to, target),
      )
    }
  }
}

// The field has the value of the old one with its name, or its default if there's no such field.
spec fn Entry.explains(self, field: Field, old_memory: [u8], from: Layout) -> Bool {
  match self {
    :carried(source, target) => target.field == field
      and from.field_named(field.name) == source.field
      and source.raw == number_at(old_memory, from, source.field)
      and means_the_same(source.field, source.raw, field, target.raw)
    :added(target) => target.field == field
      and from.field_named(field.name) is none
      and field.default is some(default)
      and target.raw == default
    :unfit(_, _, _) | :no_default(_) | :no_place(_) => false
  }
}

pub fn convert(old_memory: [u8], from: Layout, to: Layout, serial: Serial) -> Conversion {
  require old_memory.size == from.size and serial.size <= to.serial.size

  // **Nothing is lost.**
  claim if result.new_memory is some(new_memory) {
    keeps_every_value(old_memory, from, new_memory, to)
  }

  claim if result.new_memory is some(new_memory) { is_genuine(new_memory, to, serial) }
  claim (result.new_memory is none) == result.entries.any(entry => entry.obstacle() is not none)

  // **The account is true.** It has each new field, with the numbers that are really stored.
  claim if result.new_memory is some(new_memory) {
    result.entries.size == to.fields.size and every i in 0..to.fields.size {
      result.entries[i].explains(to.fields[i], old_memory, from)
        and result.entries[i].new_reading().raw == number_at(new_memory, to, to.fields[i])
    }
  }

  entries = to.fields.map(target => entry_for(target, old_memory, from))
  left_over = from.fields.filter(source => to.field_named(source.name) is none)
  if not left_over.is_empty() or entries.any(entry => entry.obstacle() is not none) {
    lost = left_over.map(source => Entry.no_place(reading(old_memory, from, source)))
    return Conversion { entries: entries + lost, new_memory: none }
  }

  new_memory = memory.build(to, serial, entries.map(entry => entry.new_reading().raw))
  prove every source in from.fields {
    to.fields.find_where(target => target.name == source.name) is some(at)
      and from.field_named(source.name) == source
      and entries[at].explains(to.fields[at], old_memory, from)
      and entries[at].new_reading().raw == number_at(new_memory, to, to.fields[at])
  }

  Conversion { entries, new_memory }
}

fn entry_for(target: Field, old_memory: [u8], from: Layout) -> Entry {
  proved require old_memory.size == from.size and target.holds_its_default()
  claim if result.obstacle() is none {
    result.explains(target, old_memory, from) and target.kind.holds(result.new_reading().raw)
  }

  if from.field_named(target.name) is some(source) {
    return carry(reading(old_memory, from, source), target)
  }

  default = target.default else return :no_default(target)
  :added(Reading { field: target, raw: default })
}

fn carry(source: Reading, target: Field) -> Entry {
  if source.field.unit != target.unit { return :unfit(source, target, :unit) }

  match scale.rescale(source.raw, source.field.step, target.step, target.kind) {
    :exact(raw) => :carried(source, Reading { field: target, raw })
    :overflow => :unfit(source, target, :overflow)
    :imprecise => :unfit(source, target, :precision)
  }
}

fn reading(old_memory: [u8], from: Layout, field: Field) -> Reading {
  require field.span().end() <= old_memory.size

  Reading { field, raw: memory.read_field(old_memory, from, field) }
}
