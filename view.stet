// A unit as a customer or a support desk would see it.

import ./pricing { Cents, Price }
import ./unit { Transfer, Unit }

// Where a unit is.
pub type Status =
  | awaiting_payment
  | reserving
  | out_of_stock
  | packing
  | shipped
  | returned
  | canceled
  // It was scanned, but the warehouse says that it stopped it. The customer doesn't pay for it, so
  // the shop may want to check that it really has it.
  | intercepted
  // The warehouse couldn't find it. It's never charged, and doesn't go back into stock.
  | lost

// What came of a request to cancel a unit.
pub type Cancellation = not_requested | pending | accepted | too_late

pub data UnitView {
  price: Price,
  status: Status,
  cancellation: Cancellation,
  charge: Transfer,
  refund: Transfer,
  // What the payment service has confirmed that it took.
  charged: Cents,
  // What the payment service has confirmed that it paid back.
  refunded: Cents,
}

pub fn view_of(unit: Unit) -> UnitView {
  UnitView {
    price: unit.price,
    status: status_of(unit),
    cancellation: cancellation_of(unit),
    charge: unit.charge,
    refund: unit.refund,
    charged: unit.charged(),
    refunded: unit.refunded(),
  }
}

fn status_of(unit: Unit) -> Status {
  match unit.parcel {
    :lost => :lost
    :returned => :returned
    :shipped => if unit.is_canceled() { :intercepted } else { :shipped }
    :packing => if unit.is_canceled() { :canceled } else { :packing }
    :unasked if unit.is_canceled() => :canceled
    :unasked => match unit.stock {
      :unasked => :awaiting_payment
      :unavailable => :out_of_stock
      :pending | :reserved | :released => :reserving
    }
  }
}

fn cancellation_of(unit: Unit) -> Cancellation {
  if not unit.is_unwanted { return :not_requested }
  if unit.is_canceled() or unit.parcel == :lost { return :accepted }
  if unit.recall == :pending { :pending } else { :too_late }
}
