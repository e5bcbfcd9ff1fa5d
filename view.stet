// A unit as a customer or a support desk would see it.

import ./pricing { Price }
import ./unit { Unit }

// Where a unit is.
pub type Status = awaiting_payment | reserving | out_of_stock | packing | shipped

pub data UnitView { price: Price, status: Status }

pub fn view_of(unit: Unit) -> UnitView { UnitView { price: unit.price, status: status_of(unit) } }

fn status_of(unit: Unit) -> Status {
  match unit.parcel {
    :shipped => :shipped
    :packing => :packing
    :unasked => match unit.stock {
      :unasked => :awaiting_payment
      :pending | :reserved => :reserving
      :unavailable => :out_of_stock
    }
  }
}
