// An order that several files of tests start from, and short ways to write its payments.

import ../messages { Event, Instruction, Payment, PaymentId, UnitNumber }
import ../orders { Order }
import ../pricing { Cents, Checkout, CheckoutLine }

// Three mugs and a lamp, which cost 978, 979, 978 and 5058. Shipping is 647, and the total 8640.
pub fn checkout() -> Checkout {
  mugs = CheckoutLine { price: 1000, quantity: 3, discount: 100, tax: 218 }
  lamp = CheckoutLine { price: 5000, quantity: 1, discount: 0, tax: 375 }
  Checkout { lines: [mugs, lamp], discounts: [500], shipping_fee: 599, shipping_tax: 48 }
}

pub fn order_after(placed: Checkout, events: [Event]) -> Order {
  var order = Order.from_checkout(placed, 4)
  for event in events { _ = order.apply(event) }
  order
}

pub fn packed_then(events: [Event]) -> Order {
  order_after(checkout(), [Event.authorized, :reserved([0, 1, 2, 3])] + events)
}

pub fn charge(
  id: PaymentId,
  units: [UnitNumber],
  cents: Cents,
  tax: Cents,
  fee: Cents,
) -> Instruction {
  :charge(Payment { id, units, cents, tax, shipping_fee: fee })
}

pub fn refund(
  id: PaymentId,
  units: [UnitNumber],
  cents: Cents,
  tax: Cents,
  fee: Cents,
) -> Instruction {
  :refund(Payment { id, units, cents, tax, shipping_fee: fee })
}
