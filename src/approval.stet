// The ways past a stop that a technician may choose from.
import ./conversion { Entry, Reading }
import ./numbers { NumberType }
import ./scale

pub type Offer =
  | either(nearer: Reading, farther: Reading)  // The counts on either side of the old value.
  | any_count(NumberType)
  | drop
  | nothing  // The entry isn't a stop, or else the balance or the table needs correcting.

// An offer comes from the entry alone, so it stays the same if a table is edited.
pub fn offer_for(entry: Entry) -> Offer {
  match entry {
    :unfit(source, field, :precision) => {
      (nearer, farther) = scale.neighbors(source.raw, source.field.step, field.step, field.kind)
        else panic("a value that only lacks precision is within its field's range")
      :either(Reading { field, raw: nearer }, Reading { field, raw: farther })
    }
    :no_default(target) => :any_count(target.kind)
    :no_place(_) => :drop
    :unfit(_, _, :overflow | :unit) | :carried(_, _) | :added(_) => :nothing
  }
}
