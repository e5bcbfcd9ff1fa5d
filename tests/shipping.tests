// Follows an order's shipping through its charge, its refund and the hold.

import ./helpers { charge, mugs_and_lamp, order_after, packed_then, refund }
import ../messages { Event }
import ../orders { Order }
import ../pricing { Cents, Checkout, CheckoutLine }
import ../view { Summary }

test "shipping is charged with the first parcel, and refunded with the last return" {
  var order = packed_then(mugs_and_lamp(), [])
  expect order.units().map(unit => unit.price.line_discount) == [34, 33, 33, 0]
  expect order.units().map(unit => unit.price.discount) == [61, 61, 61, 317]
  expect order.units().map(unit => unit.price.tax) == [73, 73, 72, 375]
  placed = Summary {
    subtotal: 8000,
    discounts: 600,
    tax: 641,
    shipping_fee: 599,
    total: 8640,
    charged: 0,
    refunded: 0,
    released: 0,
    shipping_charge: :unasked,
    shipping_refund: :unasked,
  }

  expect order.summary() == placed
  expect order.apply(:shipped([0])) == [charge(0, [0], 1625, 121, 599)]
  expect order.apply(:shipped([1, 2, 3])) == [charge(1, [1, 2, 3], 7015, 520, 0)]
  expect order.apply(:payment_succeeded(0)) == []
  expect order.apply(:payment_succeeded(1)) == []
  expect order.hold() == :settled
  expect order.apply(:returned([0])) == [refund(2, [0], 978, 73, 0)]
  expect order.apply(:returned([1, 2, 3])) == [refund(3, [1, 2, 3], 7662, 568, 599)]
  expect order.apply(:payment_succeeded(2)) == []
  expect order.summary() == Summary {
    ..placed,
    charged: 8640,
    refunded: 978,
    shipping_charge: :succeeded(0),
    shipping_refund: :pending(3),
  }
}

test "no discount comes off the shipping" {
  mug = CheckoutLine { price: 2000, quantity: 1, discount: 1000, tax: 0 }
  item = CheckoutLine { price: 80_000, quantity: 1, discount: 0, tax: 0 }
  placed = Checkout { lines: [mug, item], discounts: [81_000], shipping_fee: 599, shipping_tax: 0 }
  expect Order.from_checkout(
    Checkout { ..placed, discounts: [81_001] },
    2,
  ) fails :discount_exceeds_subtotal

  var order = order_after(placed, [:authorized])
  expect order.summary().total == 599
  expect order.apply(:out_of_stock([0])) == []
  expect order.apply(:out_of_stock([1])) == [:release_hold(599)]
}

test "the total has to fit with its shipping" {
  most = Int.max_value()
  line = CheckoutLine { price: most, quantity: 1, discount: 0, tax: 0 }
  (shipping_fee, shipping_tax) = each((1, 0), (0, 1))
  placed = Checkout { lines: [line], discounts: [], shipping_fee, shipping_tax }
  expect Order.from_checkout(placed, 1) fails :total_too_large

  var order = packed_then(Checkout { ..placed, discounts: [1] }, [])
  expect order.apply(:shipped([0])) == [charge(0, [0], most, shipping_tax, shipping_fee)]
}

test "shipping gets a refund of its own if the last unit to go was never paid for" {
  var order = order_after(mugs_and_lamp(), [:authorized])
  expect order.apply(:reserved([0])) == [:ship([0])]
  expect order.apply(:shipped([0])) == [charge(0, [0], 1625, 121, 599)]
  expect order.apply(:payment_succeeded(0)) == []
  expect order.apply(:returned([0])) == [refund(1, [0], 978, 73, 0)]
  expect order.apply(:cancel_requested([1, 2])) == []
  expect order.apply(:out_of_stock([3])) == [refund(2, [], 647, 48, 599), :release_hold(7015)]
  expect order.apply(:payment_failed(2)) == []
  expect order.apply(:written_off(2)) fails :cannot_write_off(2)

  order = Order.load(order.save())
  expect order.apply(:retry_requested(2)) == [refund(3, [], 647, 48, 599)]
  expect order.apply(:retry_requested(2)) == []
  expect order.apply(:out_of_stock([3])) == []
}

test "retried shipping waits until a unit is kept" {
  var order = packed_then(mugs_and_lamp(), [])
  expect order.apply(:shipped([0])) == [charge(0, [0], 1625, 121, 599)]
  expect order.apply(:payment_failed(0)) == []
  expect order.apply(:returned([0])) == []
  expect order.apply(:retry_requested(0)) == []
  expect order.summary().shipping_charge == :unasked
  expect order.apply(:shipped([1])) == [charge(1, [1], 1626, 121, 599)]
}

test "shipping is refunded if every unit is stopped after a scan" {
  var order = packed_then(mugs_and_lamp(), [])
  expect order.apply(:cancel_requested([0, 1, 2, 3])) == [:recall([0, 1, 2, 3])]
  expect order.apply(:shipped([3])) == [charge(0, [3], 5705, 423, 599)]
  expect order.apply(:recall_succeeded([0, 1, 2, 3])) == [:release_stock([0, 1, 2, 3])]
  expect order.apply(:payment_succeeded(0)) == [refund(1, [3], 5705, 423, 599), :release_hold(2935)]
}

test "shipping is never charged if every unit is stopped before a scan" {
  var order = packed_then(mugs_and_lamp(), [:cancel_requested([0, 1, 2, 3])])
  expect order.apply(:recall_succeeded([0, 1, 2, 3]))
    == [:release_stock([0, 1, 2, 3]), :release_hold(8640)]
  expect order.apply(:shipped([3])) == []
}

// A free sample and a gift that only costs its tax, which are both being packed.
fn sample_and_gift(shipping_fee: Cents, shipping_tax: Cents) -> Order {
  sample = CheckoutLine { price: 0, quantity: 1, discount: 0, tax: 0 }
  gift = CheckoutLine { price: 500, quantity: 1, discount: 500, tax: 40 }
  placed = Checkout { lines: [sample, gift], discounts: [], shipping_fee, shipping_tax }
  packed_then(placed, [])
}

test "a free unit is enough for shipping to be charged, even if that's only tax" {
  (fee, tax) = each((499, 0), (0, 499))
  var order = sample_and_gift(fee, tax)
  expect order.apply(:shipped([0])) == [charge(0, [], 499, tax, fee)]
  expect order.apply(:shipped([1])) == [charge(1, [1], 40, 40, 0)]
}

test "a payment with no units has only one result" {
  var order = sample_and_gift(499, 0)
  _ = order.apply(:shipped([0]))
  expect order.apply(:retry_requested(0)) fails :payment_has_not_failed(0)
  expect order.apply(:written_off(0)) fails :payment_has_not_failed(0)
  expect order.apply(:payment_succeeded(0)) == []
  expect order.apply(:payment_succeeded(0)) == []
  expect order.apply(:payment_failed(0)) fails :contradicts_payment_service(0)
}

test "failed shipping lets the hold go once every unit is gone" {
  var order = packed_then(mugs_and_lamp(), [:shipped([0]), :payment_failed(0), :returned([0])])
  expect order.apply(:lost([1, 2, 3])) == [:release_hold(8640)]
  expect order.apply(each(Event.retry_requested(0), :written_off(0))) == []
}

test "a gift that ships alone is charged the shipping, unless the backend cancels it" {
  gift = CheckoutLine { price: 0, quantity: 1, discount: 0, tax: 0 }
  placed = Checkout { ..mugs_and_lamp(), lines: [gift, mugs_and_lamp().lines[1]] }
  var order = order_after(placed, [:authorized, :out_of_stock([1]), :reserved([0])])
  expect order.apply(:shipped([0])) == [charge(0, [], 647, 48, 599)]

  order = order_after(placed, [:authorized, :out_of_stock([1])])
  expect order.apply(:cancel_requested([0])) == [:release_hold(5522)]
  expect order.apply(:reserved([0])) == [:release_stock([0])]
}
