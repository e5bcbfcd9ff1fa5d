// The orders that the tests start from, and short ways to write payments, to read units and to
// write a row in an old layout.

import ../messages { Event, Instruction, Payment, PaymentId, UnitNumber }
import ../orders { Order }
import ../pricing { Cents, Checkout, CheckoutLine, Line }
import ../view { Cancellation, Status }

// Three mugs, which cost 966, 967 and 967.
pub fn mugs() -> Checkout { Checkout.plain([Line { price: 1000, quantity: 3 }], [100]) }

// Two plates and a bowl, which cost 959, 960 and 480.
pub fn dishes() -> Checkout {
  Checkout.plain([Line { price: 1000, quantity: 2 }, Line { price: 500, quantity: 1 }], [101])
}

// Three mugs and a lamp, which cost 978, 979, 978 and 5058. Shipping is 647, and the total 8640.
pub fn mugs_and_lamp() -> Checkout {
  three_mugs = CheckoutLine { price: 1000, quantity: 3, discount: 100, tax: 218 }
  lamp = CheckoutLine { price: 5000, quantity: 1, discount: 0, tax: 375 }
  Checkout { lines: [three_mugs, lamp], discounts: [500], shipping_fee: 599, shipping_tax: 48 }
}

pub fn order_after(checkout: Checkout, events: [Event]) -> Order {
  var order = Order.from_checkout(checkout, 4)
  for event in events { _ = order.apply(event) }
  order
}

// Returns the order once all its units have been ordered out, and then the events have happened.
pub fn packed_then(checkout: Checkout, events: [Event]) -> Order {
  count = checkout.lines.sum(line => line.quantity)
  order_after(checkout, [Event.authorized, :reserved(List.filled_by(count, n => n))] + events)
}

pub fn charge(
  id: PaymentId,
  units: [UnitNumber],
  cents: Cents,
  tax: Cents = 0,
  fee: Cents = 0,
) -> Instruction {
  :charge(Payment { id, units, cents, tax, shipping_fee: fee })
}

pub fn refund(
  id: PaymentId,
  units: [UnitNumber],
  cents: Cents,
  tax: Cents = 0,
  fee: Cents = 0,
) -> Instruction {
  :refund(Payment { id, units, cents, tax, shipping_fee: fee })
}

pub fn statuses(order: Order) -> List<Status> { order.units().map(unit => unit.status) }

pub fn cancellations(order: Order) -> List<Cancellation> {
  order.units().map(unit => unit.cancellation)
}

// Returns a row with no credits as the version before credits wrote it.
pub fn before_credits(saved: Str) -> Text {
  saved.replace(`"stet_version":3,`, `"stet_version":2,`).replace(`,"credit":"absent"`, "")
}

// Returns such a row, with no line discount, tax or shipping, as the versions before checkouts
// wrote it.
pub fn before_checkouts(saved: Str) -> Text {
  before_credits(saved)
    .replace(`"stet_version":2,`, "")
    .replace(`"shipping":{"fee":0,"tax":0,"charge":"unasked","refund":"unasked"},`, "")
    .replace(`"line_discount":0,`, "")
    .replace(`,"tax":0`, "")
}
