// Checks when the hold is released, and for how much.

import ./helpers { dishes, order_after, packed_then, refund }
import ../pricing { Checkout, CheckoutLine }
import ../view { Summary }

test "the rest of the hold is released once nothing more can be charged" {
  var order =
    order_after(dishes(), [:authorized, :reserved([0, 1]), :out_of_stock([2]), :shipped([0])])
  expect order.apply(:cancel_requested([1])) == [:recall([1])]
  expect order.apply(:recall_succeeded([1])) == [:release_stock([1])]
  expect order.apply(:payment_succeeded(0)) == [:release_hold(1440)]
  expect order.apply(:authorized) == []
  expect order.apply(:returned([0])) == [refund(1, [0], 959)]
  expect order.hold() == :settled
}

test "a hold that was all charged has nothing to release" {
  var order = packed_then(dishes(), [:shipped([0, 1, 2])])
  expect order.apply(:payment_succeeded(0)) == []
  expect order.hold() == :settled
}

test "an approval that crosses a full cancellation is released at once" {
  var order = order_after(dishes(), [:cancel_requested([0, 1, 2])])
  expect order.apply(:authorized) == [:release_hold(2399)]
}

test "the hold is kept for a failed charge until the unit comes back" {
  var order = packed_then(dishes(), [:shipped([0, 1, 2])])
  expect order.apply(:payment_failed(0)) == []
  expect order.apply(:returned([0, 1])) == []
  expect order.apply(:returned([2])) == [:release_hold(2399)]
  expect order.apply(:retry_requested(0)) == []
}

test "a free order's hold is settled as soon as it's authorized, and no money moves" {
  line = CheckoutLine { price: 500, quantity: 1, discount: 500, tax: 0 }
  checkout = Checkout { lines: [line], discounts: [], shipping_fee: 0, shipping_tax: 0 }
  var order = order_after(checkout, [])
  expect order.hold() == :awaited
  expect order.apply(:authorized) == [:reserve([0])]
  expect order.hold() == :settled
  expect order.apply(:reserved([0])) == [:ship([0])]
  expect order.apply(:credit_requested(0, 1)) fails :cannot_credit(0)
  expect order.apply(:shipped([0])) == []
  expect order.apply(:credit_requested(0, 1)) fails :cannot_credit(0)
  expect order.apply(:returned([0])) == []
  expect order.summary() == Summary {
    subtotal: 500,
    discounts: 500,
    tax: 0,
    shipping_fee: 0,
    total: 0,
    charged: 0,
    refunded: 0,
    released: 0,
    shipping_charge: :unasked,
    shipping_refund: :unasked,
  }
}
