// The ways past a stop that a technician may choose from, and what was chosen.
import ./conversion { Conversion, Entry, Reading }
import ./layout { Layout }
import ./names { Name, Serial }
import ./numbers { NumberType, Raw }
import ./refusal { Refusal }
import ./scale

pub type Choice = count(Raw) | drop

// A technician's choice for each stop of an earlier update, whose id is `stopped`.
pub data Approval { stopped: Text, by: Name, choices: Map<Name, Choice> }

// ## Offers

pub type Offer =
  | either(nearer: Reading, farther: Reading)  // The counts on either side of the old value.
  | any_count(NumberType)
  | drop
  | nothing  // The entry isn't a stop, or else the balance or the table needs correcting.

// An offer comes from the entry alone, so it stays the same if a table is edited.
pub fn offer_for(entry: Entry) -> Offer {
  match entry {
    :unfit(source, field, :precision) => {
      (nearer, farther) = scale.neighbors(source.raw, source.field.step, field.step, field.kind)
        else panic("a value that only lacks precision is within its field's range")
      :either(Reading { field, raw: nearer }, Reading { field, raw: farther })
    }
    :no_default(target) => :any_count(target.kind)
    :no_place(_) => :drop
    :unfit(_, _, :overflow | :unit) | :carried(_, _) | :added(_) => :nothing
    :rounded(_, _, _) | :supplied(_, _) | :dropped(_, _) => :nothing
  }
}

fn Offer.has(self, choice: Choice) -> Bool {
  match self {
    :either(nearer, farther) => choice == :count(nearer.raw) or choice == :count(farther.raw)
    :any_count(kind) => choice is :count(raw) and kind.holds(raw)
    :drop => choice is :drop
    :nothing => false
  }
}

// ## Choosing

// One word of an APPROVE. It has no choice if its count is too large for any type.
pub data Pair { field: Name, choice: Choice? }

// Refuses the pairs unless they give one offered choice for each of the account's stops.
pub fn check_choices(entries: [Entry], pairs: [Pair]) -> Map<Name, Choice> {
  var offers = Map<Name, Offer>()
  for entry in entries {
    if entry.obstacle() is some(stop) { offers[stop.field] = offer_for(entry) }
  }

  var choices = Map<Name, Choice>()
  for pair in pairs {
    offer = offers.get(pair.field) else fail Refusal.choice(pair.field)
    choice = pair.choice else fail Refusal.choice(pair.field)
    if choices.has(pair.field) or not offer.has(choice) { fail Refusal.choice(pair.field) }
    choices[pair.field] = choice
  }

  for field, _ in offers {
    if not choices.has(field) { fail Refusal.choice(field) }
  }

  choices
}

// ## Applying the choices

// Takes a conversion past its stops, which have to be those that the choices were made for.
pub fn Approval.apply(self, entries: [Entry], to: Layout, serial: Serial) -> Conversion {
  settled = entries.map(entry => @settle(entry))
  Conversion { entries: settled, new_memory: conversion.build_memory(settled, to, serial) }
}

fn Approval.settle(self, entry: Entry) -> Entry {
  stop = entry.obstacle() else return entry
  choice = @choices.get(stop.field) else panic("an approval has a choice for each stop")
  if not offer_for(entry).has(choice) { panic("accounts with the same lines have the same offers") }

  match (entry, choice) {
    (:unfit(source, field, _), :count(raw)) => :rounded(source, Reading { field, raw }, @by)
    (:no_default(field), :count(raw)) => :supplied(Reading { field, raw }, @by)
    (:no_place(source), :drop) => :dropped(source, @by)
    else => panic("no other choice is offered")
  }
}
