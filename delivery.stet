// What has become of an order's units, which is all that its shipping has to know of them.

import ./unit { Unit }

pub type Delivery =
  | some_billable
  | all_gone
  // Each unit is gone or written off, but not all are gone.
  | only_written_off
  // None is billable, but one still may be.
  | undecided

pub fn Delivery.of(units: [Unit]) -> Delivery {
  if units.any(unit => unit.is_billable()) { return :some_billable }
  if units.all(unit => unit.is_gone()) { return :all_gone }
  if units.all(unit => unit.is_gone() or unit.is_written_off()) { return :only_written_off }
  :undecided
}
