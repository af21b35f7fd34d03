// Each saved account has its Fields, so one that an earlier server saved has to be brought up to
// date.
part of layout

import server/store

pub Field is store.Row {
  version = 2

  fn upgrade(take old: FieldV1) -> Field {
    FieldV1 { name, offset, kind, step, unit, default } = take old
    Field { name, offset, kind, step, unit, default: default.map(raw => Count { raw }) }
  }
}

// A Field as the accounts of earlier servers have it.
data FieldV1 {
  name: Name,
  offset: Offset,
  kind: NumberType,
  step: Step = Step { numerator: 1, denominator: 1 },
  unit: Name? = none,
  default: Int? = none,
}

pub FieldV1 is store.Row
