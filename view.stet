// A unit as a customer or a support desk would see it.

import ./pricing { Cents, Price }
import ./unit { Transfer, Unit }

// Where a unit is.
pub type Status = awaiting_payment | reserving | out_of_stock | packing | shipped | returned

pub data UnitView {
  price: Price,
  status: Status,
  charge: Transfer,
  refund: Transfer,
  // What the payment service has confirmed that it took.
  charged: Cents,
  // What the payment service has confirmed that it paid back.
  refunded: Cents,
}

pub fn view_of(unit: Unit) -> UnitView {
  UnitView {
    price: unit.price,
    status: status_of(unit),
    charge: unit.charge,
    refund: unit.refund,
    charged: if unit.charge is :succeeded(_) { unit.price.net() } else { 0 },
    refunded: if unit.refund is :succeeded(_) { unit.price.net() } else { 0 },
  }
}

fn status_of(unit: Unit) -> Status {
  match unit.parcel {
    :returned => :returned
    :shipped => :shipped
    :packing => :packing
    :unasked => match unit.stock {
      :unasked => :awaiting_payment
      :pending | :reserved => :reserving
      :unavailable => :out_of_stock
    }
  }
}
