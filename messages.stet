// What the backend tells an order, and what the order answers.

// A unit's position in its order, from 0.
pub type UnitNumber = Size

// Something that happened to an order. A list of units may be any part of the order, so a reply or
// a parcel doesn't have to match an instruction.
pub type Event =
  // The payment service holds the order's total on the customer's account.
  | authorized
  // The payment service refused to hold it. The customer may try again.
  | declined
  // The warehouse set these units aside.
  | reserved(List<UnitNumber>)
  // The warehouse couldn't set these units aside.
  | out_of_stock(List<UnitNumber>)
  // A parcel with these units was scanned on its way out.
  | shipped(List<UnitNumber>)

// Returns the units that the event names.
pub fn Event.units(self) -> [UnitNumber] {
  match self {
    :reserved(units) | :out_of_stock(units) | :shipped(units) => units
    :authorized | :declined => []
  }
}

// Something for the backend to do. Each is issued once, and lists its units in ascending order.
pub type Instruction =
  // Ask the warehouse to set these units aside, and report `reserved` or `out_of_stock`.
  | reserve(List<UnitNumber>)
  // Ask the warehouse to pack and send these units, and report `shipped` for each parcel.
  | ship(List<UnitNumber>)

// Why an event can't be true of an order. A refused event changes nothing.
pub type Refusal =
  | no_such_unit(UnitNumber)
  // The event answers an instruction that was never issued for this unit.
  | not_asked(UnitNumber)
  // The warehouse gave the opposite answer for this unit before.
  | contradicts_warehouse(UnitNumber)

pub Refusal is Shown {
  fn text(self) -> Text {
    match self {
      :no_such_unit(unit) => "the order has no unit {unit}"
      :not_asked(unit) => "the warehouse was never asked to do that with unit {unit}"
      :contradicts_warehouse(unit) => "the warehouse gave the opposite answer for unit {unit}"
    }
  }
}
