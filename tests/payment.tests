// Follows the units' charges, and the refunds for their returns.

import ./helpers { charge, dishes, mugs, order_after, packed_then, refund, statuses }
import ../messages { Event, Refusal }
import ../orders { Order }
import ../pricing { Checkout, CheckoutLine, Line }

test "each parcel is charged for the units that are in it" {
  var order = packed_then(dishes(), [])
  expect order.apply(:shipped([2, 0])) == [charge(0, [0, 2], 1439)]
  expect order.apply(:shipped([0, 1])) == [charge(1, [1], 960)]
  expect order.units().map(unit => unit.charged) == [0, 0, 0]
  expect order.apply(:payment_succeeded(1)) == []
  expect order.units().map(unit => unit.charged) == [0, 960, 0]
}

test "a payment says how much of it is tax, and a unit that only costs tax isn't free" {
  gift = CheckoutLine { price: 500, quantity: 1, discount: 500, tax: 40 }
  mugs = CheckoutLine { price: 1000, quantity: 2, discount: 100, tax: 151 }
  checkout = Checkout { lines: [gift, mugs], discounts: [], shipping_fee: 0, shipping_tax: 0 }
  var order = packed_then(checkout, [])
  expect order.apply(:shipped([0])) == [charge(0, [0], 40, tax: 40)]
  expect order.apply(:shipped([1, 2])) == [charge(1, [1, 2], 2051, tax: 151)]
  expect order.apply(:payment_succeeded(1)) == []
  expect order.apply(:returned([2])) == [refund(2, [2], 1025, tax: 75)]
}

test "a free unit ships without a charge" {
  var order = Order.place([Line { price: 0, quantity: 1 }, Line { price: 5, quantity: 1 }], [], 2)
  for event in [Event.authorized, :reserved([0, 1])] { _ = order.apply(event) }
  expect order.apply(:shipped([0])) == []
  expect order.apply(:shipped([1])) == [charge(0, [1], 5)]
}

test "a failed charge is tried again only on request, under a new id" {
  var order = packed_then(dishes(), [:shipped([0])])
  expect order.apply(:payment_failed(0)) == []
  expect order.apply(:shipped([0, 1])) == [charge(1, [1], 960)]
  expect order.apply(:retry_requested(0)) == [charge(2, [0], 959)]

  // Late copies of the first try's events don't touch the second.
  expect order.apply(:payment_failed(0)) == []
  expect order.apply(:retry_requested(0)) == []
  expect order.units()[0].charge == :pending(2)
}

test "a payment has only one result" {
  var order = packed_then(dishes(), [:shipped([0]), :shipped([1])])
  expect order.apply(:payment_succeeded(2)) fails :no_such_payment(2)
  expect order.apply(:retry_requested(0)) fails :payment_has_not_failed(0)

  _ = order.apply(:payment_succeeded(0))
  expect order.apply(:payment_failed(0)) fails :contradicts_payment_service(0)
  expect order.apply(:retry_requested(0)) fails :payment_has_not_failed(0)

  _ = order.apply(:payment_failed(1))
  expect order.apply(:payment_succeeded(1)) fails :contradicts_payment_service(1)
  _ = order.apply(:retry_requested(1))
  expect order.apply(:payment_succeeded(1)) fails :contradicts_payment_service(1)
}

test "a returned unit is refunded what it was charged, and not its full price" {
  var order = packed_then(dishes(), [:shipped([0, 1, 2]), :payment_succeeded(0)])
  expect order.apply(:returned([0])) == [refund(1, [0], 959)]
  expect order.apply(:returned([0, 1])) == [refund(2, [1], 960)]
  expect order.apply(:payment_succeeded(2)) == []
  expect order.units().map(unit => unit.refunded) == [0, 960, 0]
  expect statuses(order) == [:returned, :returned, :shipped]
}

test "a refund waits for its charge to succeed" {
  var order = packed_then(dishes(), [:shipped([0, 1])])
  expect order.apply(:returned([1])) == []
  expect order.apply(:payment_succeeded(0)) == [refund(1, [1], 960)]
}

test "a unit whose charge failed isn't refunded, or charged again once it's back" {
  var order = packed_then(dishes(), [:shipped([0, 1]), :payment_failed(0)])
  expect order.apply(:returned([1])) == []
  expect order.apply(:retry_requested(0)) == [charge(1, [0], 959)]
  expect order.apply(:payment_succeeded(1)) == []
}

test "a return is refused until its scan is in" {
  var order = packed_then(mugs(), [])
  expect order.apply(:returned([0])) fails :not_shipped(0)
  expect statuses(order)[0] == :packing
  expect order.apply(:shipped([0])) == [charge(0, [0], 966)]
  expect order.apply(:returned([0, 1])) fails :not_shipped(1)
  expect statuses(order) == [:shipped, :packing, :packing]
  expect order.apply(:returned([0])) == []
  expect order.apply(:payment_succeeded(0)) == [refund(1, [0], 966)]
}

test "a failed refund can be tried again" {
  var order = packed_then(dishes(), [:shipped([2]), :payment_succeeded(0), :returned([2])])
  expect order.apply(:payment_failed(1)) == []
  expect order.apply(:retry_requested(1)) == [refund(2, [2], 480)]
  expect order.apply(:retry_requested(1)) == []
}

test "a unit that was never sent can't be returned" {
  expect order_after(dishes(), [:authorized, :returned([0])]) fails Refusal.not_asked(0)
}
