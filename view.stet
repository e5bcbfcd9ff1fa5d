// An order and its units as a customer, a support desk or the shop's books would see them.

import ./hold { Hold }
import ./pricing { Cents, Price }
import ./shipping { Shipping }
import ./transfer { Transfer }
import ./unit { Unit }

// Where a unit is.
pub type Status =
  | awaiting_payment
  | reserving
  | out_of_stock
  | packing
  | shipped
  | returned
  | canceled
  // It was scanned, but the warehouse says that it stopped it. The customer doesn't pay for it, so
  // the shop may want to check that it really has it.
  | intercepted
  // The warehouse couldn't find it. It's never charged, and doesn't go back into stock.
  | lost

// What came of a request to cancel a unit.
pub type Cancellation = not_requested | pending | accepted | too_late

pub data UnitView {
  price: Price,
  status: Status,
  cancellation: Cancellation,
  charge: Transfer,
  // The refund for a return or a stop, which leaves out any credit.
  refund: Transfer,
  // The amount of its credit, or 0 if it has none.
  credit: Cents,
  credit_payment: Transfer,
  // What the payment service has confirmed that it took.
  charged: Cents,
  // What the payment service has confirmed that it paid back, including any credit.
  refunded: Cents,
}

pub fn view_of(unit: Unit) -> UnitView {
  UnitView {
    price: unit.price,
    status: status_of(unit),
    cancellation: cancellation_of(unit),
    charge: unit.charge,
    refund: unit.refund,
    credit: unit.credit.cents(),
    credit_payment: unit.credit.payment(),
    charged: unit.charged(),
    refunded: unit.refunded(),
  }
}

fn status_of(unit: Unit) -> Status {
  match unit.parcel {
    :lost => :lost
    :returned => :returned
    :shipped => if unit.is_canceled() { :intercepted } else { :shipped }
    :packing => if unit.is_canceled() { :canceled } else { :packing }
    :unasked if unit.is_canceled() => :canceled
    :unasked => match unit.stock {
      :unasked => :awaiting_payment
      :unavailable => :out_of_stock
      :pending | :reserved | :released => :reserving
    }
  }
}

fn cancellation_of(unit: Unit) -> Cancellation {
  if not unit.is_unwanted { return :not_requested }
  if unit.is_canceled() or unit.parcel == :lost { return :accepted }
  if unit.recall == :pending { :pending } else { :too_late }
}

// An order's money.
pub data Summary {
  // The units' prices, before discounts and tax.
  subtotal: Cents,
  // The lines' discounts and the order's.
  discounts: Cents,
  // The tax on the lines and on the shipping.
  tax: Cents,
  // The fee alone, without its tax.
  shipping_fee: Cents,
  // What the hold is for.
  total: Cents,
  // What the payment service has confirmed that it took.
  charged: Cents,
  // What the payment service has confirmed that it paid back.
  refunded: Cents,
  // What `release_hold` gave up, which is 0 until the hold is settled.
  released: Cents,
  shipping_charge: Transfer,
  shipping_refund: Transfer,
}

pub fn summary_of(units: [Unit], shipping: Shipping, hold: Hold) -> Summary {
  proved require units.sum(unit => unit.price.full) <= Int.max_value()
  proved require units.sum(unit => unit.price.cost()) + shipping.cost() <= Int.max_value()

  proof sum_le(
    units,
    unit => unit.price.line_discount + unit.price.discount,
    unit => unit.price.full,
  )
  discounts = units.sum(unit => unit.price.line_discount + unit.price.discount)
  proof sum_le(units, unit => unit.price.tax, unit => unit.price.cost())
  proof sum_le(units, unit => unit.charged(), unit => unit.price.cost())
  proof sum_le(units, unit => unit.refunded(), unit => unit.price.cost())
  total = units.sum(unit => unit.price.cost()) + shipping.cost()
  charged = units.sum(unit => unit.charged()) + shipping.charged()
  Summary {
    subtotal: units.sum(unit => unit.price.full),
    discounts,
    tax: units.sum(unit => unit.price.tax) + shipping.tax,
    shipping_fee: shipping.fee,
    total,
    charged,
    refunded: units.sum(unit => unit.refunded()) + shipping.refunded(),
    released: if hold == :settled { total - charged } else { 0 },
    shipping_charge: shipping.charge,
    shipping_refund: shipping.refund,
  }
}
