// The ways past a stop that a technician may choose from, and what was chosen.
import ./conversion { Conversion, Entry, Reading }
import ./layout { Layout }
import ./memory
import ./names { Name, Serial }
import ./numbers { NumberType, Raw }
import ./refusal { Refusal }
import ./scale

pub type Choice = count(Raw) | drop

// A technician's choice for each stop of an earlier update, whose id is `stopped`.
pub data Approval { stopped: Text, by: Name, choices: Map<Name, Choice> }

// ## Offers

pub type Offer =
  | either(nearer: Reading, farther: Reading)  // The counts on either side of the old value.
  | any_count(NumberType)
  | drop
  | nothing  // The entry isn't a stop, or else the balance or the table needs correcting.

// Whether a technician may get this entry past its stop by this choice.
pub spec fn is_offered(entry: Entry, choice: Choice) -> Bool {
  match (entry, choice) {
    (:unfit(source, field, :precision), :count(raw)) => field.kind.holds(raw)
      and scale.is_within_a_count(source.raw, source.field.step, raw, field.step)
    (:no_default(field), :count(raw)) => field.kind.holds(raw)
    (:no_place(_), :drop) => true
    else => false
  }
}

// An offer comes from the entry alone, so it stays the same if a table is edited.
pub fn offer_for(entry: Entry) -> Offer {
  claim every choice: Choice { result.has(choice) == is_offered(entry, choice) }

  match entry {
    :unfit(source, field, :precision) => {
      (nearer, farther) = scale.neighbors(source.raw, source.field.step, field.step, field.kind)
        else panic("a value that only lacks precision is within its field's range")
      :either(Reading { field, raw: nearer }, Reading { field, raw: farther })
    }
    :no_default(target) => :any_count(target.kind)
    :no_place(_) => :drop
    :unfit(_, _, _) | :carried(_, _) | :added(_) => :nothing
    :rounded(_, _, _) | :supplied(_, _) | :dropped(_, _) => :nothing
  }
}

fn Offer.has(self, choice: Choice) -> Bool {
  match self {
    :either(nearer, farther) => choice == :count(nearer.raw) or choice == :count(farther.raw)
    :any_count(kind) => choice is :count(raw) and kind.holds(raw)
    :drop => choice is :drop
    :nothing => false
  }
}

// ## Choosing

// One word of an APPROVE. It has no choice if its count is too large for any type.
pub data Pair { field: Name, choice: Choice? }

// The choices are the pairs' own. There's one for each stop, and each was offered for its field.
pub spec fn are_chosen(choices: Map<Name, Choice>, entries: [Entry], pairs: [Pair]) -> Bool {
  has_pairs = every pair in pairs {
    pair.choice is some(choice) and choices.get(pair.field) == choice
  }

  has_stops = every entry in entries {
    if entry.stop() is some(stop) { choices.has(stop.field) }
  }

  has_pairs and has_stops and every field, choice in choices {
    pairs.has(Pair { field, choice })
      and any entry in entries { entry.stop()?.field == field and is_offered(entry, choice) }
  }
}

// Refuses the pairs unless they give one offered choice for each of the account's stops.
pub fn check_choices(entries: [Entry], pairs: [Pair]) -> Map<Name, Choice> {
  claim if succeeds { are_chosen(result, entries, pairs) }

  var offers = Map<Name, Offer>()
  for done, entry in entries {
    invariant every earlier in entries[..done] {
      if earlier.stop() is some(stop) { offers.has(stop.field) }
    }

    invariant every field, offer in offers {
      any stop in entries {
        stop.stop()?.field == field
          and every choice: Choice { offer.has(choice) == is_offered(stop, choice) }
      }
    }

    if entry.stop() is some(stop) { offers[stop.field] = offer_for(entry) }
  }

  var choices = Map<Name, Choice>()
  for done, pair in pairs {
    invariant every earlier in pairs[..done] {
      earlier.choice is some(choice) and choices.get(earlier.field) == choice
    }

    invariant every field, choice in choices {
      pairs[..done].has(Pair { field, choice })
        and offers.get(field) is some(offer)
        and offer.has(choice)
    }

    offer = offers.get(pair.field) else fail Refusal.choice(pair.field)
    choice = pair.choice else fail Refusal.choice(pair.field)
    if choices.has(pair.field) or not offer.has(choice) { fail Refusal.choice(pair.field) }
    choices[pair.field] = choice
  }

  for field, _ in offers {
    if not choices.has(field) { fail Refusal.choice(field) }
  }

  choices
}

// ## Applying the choices

// An approved entry has this technician's name, and the offered choice that was made for its field.
pub spec fn Approval.stands_behind(self, entry: Entry) -> Bool {
  match entry {
    :rounded(source, target, by) => by == @by
      and @choices.get(target.field.name) == Choice.count(target.raw)
      and scale.is_within_a_count(source.raw, source.field.step, target.raw, target.field.step)
    :supplied(target, by) =>
      by == @by and @choices.get(target.field.name) == Choice.count(target.raw)
    :dropped(source, by) => by == @by and @choices.get(source.field.name) == Choice.drop
    :carried(_, _) | :added(_) | :unfit(_, _, _) | :no_default(_) | :no_place(_) => false
  }
}

// Takes an account past its stops, which have to be those that the choices were made for.
pub fn Approval.apply(
  self,
  entries: [Entry],
  old_memory: [u8],
  from: Layout,
  to: Layout,
  serial: Serial,
) -> Conversion {
  require old_memory.size == from.size and serial.size <= to.serial.size
  proved require conversion.is_true_account(entries, old_memory, from, to)
  proved require every entry in entries { entry.approved_field() is none }

  // **Nothing else is lost,** and the account is still true.
  claim result.new_memory is some(new_memory)
    and memory.is_genuine(new_memory, to, serial)
    and conversion.keeps_every_value(old_memory, from, new_memory, to, result.entries)
    and conversion.leaves_no_byte_behind(old_memory, from, new_memory, to, result.entries)
    and conversion.shows_new_memory(result.entries, new_memory, to)
  claim conversion.is_true_account(result.entries, old_memory, from, to)

  // **Each exception was chosen,** and no stop is left.
  claim every entry in result.entries {
    entry.stop() is none and (entry.approved_field() is none or @stands_behind(entry))
  }

  settled = entries.map(entry => @settle(entry))
  prove conversion.is_true_account(settled, old_memory, from, to)

  new_memory = conversion.build_memory(settled, to, serial)
  proof conversion.true_account_loses_nothing(settled, old_memory, from, new_memory, to)
  Conversion { entries: settled, new_memory }
}

fn Approval.settle(self, entry: Entry) -> Entry {
  stop = entry.stop() else return entry
  choice = @choices.get(stop.field) else panic("an approval has a choice for each stop")
  if not offer_for(entry).has(choice) { panic("accounts with the same lines have the same offers") }

  match (entry, choice) {
    (:unfit(source, field, _), :count(raw)) => :rounded(source, Reading { field, raw }, @by)
    (:no_default(field), :count(raw)) => :supplied(Reading { field, raw }, @by)
    (:no_place(source), :drop) => :dropped(source, @by)
    else => panic("no other choice is offered")
  }
}
