// Follows a credit through its payment, and through its unit's return.

import ./helpers { charge, mugs_and_lamp, packed_then, refund }
import ../messages { Event }
import ../orders { Order }
import ../pricing { Cents, Checkout, CheckoutLine }

fn paid_then(events: [Event]) -> Order {
  packed_then(mugs_and_lamp(), [Event.shipped([0, 1, 2, 3]), :payment_succeeded(0)] + events)
}

fn one_paid_unit(price: Cents, tax: Cents) -> Order {
  line = CheckoutLine { price, quantity: 1, discount: 0, tax }
  placed = Checkout { lines: [line], discounts: [], shipping_fee: 0, shipping_tax: 0 }
  packed_then(placed, [:shipped([0]), :payment_succeeded(0)])
}

test "a credit is a refund of its own, and counts once it has succeeded" {
  var order = paid_then([])
  before = order.summary()
  expect order.apply(:credit_requested(3, 1000)) == [refund(1, [3], 1000, 74, 0)]
  lamp = order.units()[3]
  expect (lamp.status, lamp.credit, lamp.credit_payment) == (:shipped, 1000, :pending(1))
  expect (lamp.refund, lamp.refunded) == (:unasked, 0)
  expect order.summary() == before

  expect order.apply(:payment_succeeded(1)) == []
  expect (order.units()[3].charged, order.units()[3].refunded) == (5058, 1000)
  seen = order.summary()
  expect (seen.total, seen.charged, seen.refunded, seen.released) == (8640, 8640, 1000, 0)
  expect order.apply(:credit_requested(3, 1000)) == []
  expect order.apply(:credit_requested(3, 500)) fails :cannot_credit(3)
  expect order.apply(:payment_failed(1)) fails :contradicts_payment_service(1)
  expect order.apply(:retry_requested(1)) fails :payment_has_not_failed(1)
}

test "a failed credit is tried again only on request, and for the same amount" {
  var order = paid_then([])
  expect order.apply(:credit_requested(0, 300)) == [refund(1, [0], 300, 22, 0)]
  expect order.apply(:payment_failed(1)) == []
  expect order.apply(:written_off(1)) fails :cannot_write_off(1)
  expect order.apply(:credit_requested(0, 200)) fails :cannot_credit(0)
  expect order.apply(:credit_requested(0, 300)) == []

  order = Order.load(order.save())
  expect order.apply(:retry_requested(1)) == [refund(2, [0], 300, 22, 0)]
  expect order.apply(:retry_requested(1)) == []
}

test "a credit needs a unit that's shipped and paid for, and leaves the hold alone" {
  var order = packed_then(mugs_and_lamp(), [])
  expect order.apply(:credit_requested(4, each(300, 0))) fails :no_such_unit(4)
  expect order.apply(:credit_requested(0, 300)) fails :not_paid_yet(0)
  expect order.apply(:shipped([0])) == [charge(0, [0], 1625, 121, 599)]
  expect order.apply(:credit_requested(0, 300)) fails :not_paid_yet(0)
  expect order.apply(:payment_succeeded(0)) == []
  expect order.apply(:credit_requested(0, 0)) fails :cannot_credit(0)
  expect order.apply(:credit_requested(0, 1)) == [refund(1, [0], 1, 0, 0)]
  expect order.hold() == :held
  expect order.apply(:lost([1, 2, 3])) == [:release_hold(7015)]
}

test "a unit that's written off, returned or stopped gets no credit" {
  endings: List<List<Event>> = [
    [:payment_failed(0), :written_off(0)],
    [:payment_succeeded(0), :returned([0])],
    [:payment_succeeded(0), :recall_succeeded([0])],
  ]

  var order =
    packed_then(mugs_and_lamp(), [Event.cancel_requested([0]), :shipped([0])] + endings[each(0..3)])
  expect order.apply(:credit_requested(0, 300)) fails :cannot_credit(0)
}

test "a credit that's early isn't refused like one that can never be given" {
  var order = packed_then(mugs_and_lamp(), [])
  expect order.apply(:credit_requested(3, 1000)) fails :not_paid_yet(3)
  expect order.apply(:shipped([0, 1, 2, 3])) == [charge(0, [0, 1, 2, 3], 8640, 641, 599)]
  expect order.apply(:credit_requested(3, each(1, 1000, 5058))) fails :not_paid_yet(3)
  expect order.apply(:credit_requested(3, each(5059, 0))) fails :cannot_credit(3)
  expect order.apply(:payment_failed(0)) == []
  expect order.apply(:credit_requested(3, 1000)) fails :not_paid_yet(3)
  expect order.apply(:retry_requested(0)) == [charge(1, [0, 1, 2, 3], 8640, 641, 599)]
  expect order.apply(:payment_succeeded(1)) == []
  expect order.apply(:credit_requested(3, 1000)) == [refund(2, [3], 1000, 74, 0)]
}

test "a credit isn't early if its unpaid unit is gone or written off" {
  var order = packed_then(mugs_and_lamp(), [])
  expect order.apply(:shipped([0, 3])) == [charge(0, [0, 3], 6683, 496, 599)]
  expect order.apply(:returned([0])) == []
  expect order.apply(:credit_requested(0, 300)) fails :cannot_credit(0)
  for event in [Event.payment_failed(0), :written_off(0)] { expect order.apply(event) == [] }
  expect order.apply(:credit_requested(3, 1000)) fails :cannot_credit(3)
  expect order.apply(:lost([1])) == []
  expect order.apply(:credit_requested(1, 300)) fails :cannot_credit(1)
}

test "a credited unit counts as kept, so the shipping isn't refunded" {
  var order = paid_then([])
  expect order.apply(:credit_requested(1, 500)) == [refund(1, [1], 500, 37, 0)]
  expect order.apply(:returned([0, 2, 3])) == [refund(2, [0, 2, 3], 7014, 520, 0)]
  for id in [1, 2] { expect order.apply(:payment_succeeded(id)) == [] }
  expect (order.summary().refunded, order.summary().shipping_refund) == (7514, :unasked)
}

test "a credit's tax is exact for the largest amounts" {
  var order = one_paid_unit(6_000_000_000_000_000_000, 3_000_000_000_000_000_000)
  expect order.apply(:credit_requested(0, 4_000_000_000_000_000_000))
    == [refund(1, [0], 4_000_000_000_000_000_000, 1_333_333_333_333_333_333, 0)]
  expect order.apply(:returned([0]))
    == [refund(2, [0], 5_000_000_000_000_000_000, 1_666_666_666_666_666_667, 0)]
}

test "a credit can't be more than its unit cost" {
  var order = paid_then([])
  expect order.apply(:credit_requested(0, each(979, Int.max_value()))) fails :cannot_credit(0)
  expect order.apply(:credit_requested(0, 978)) == [refund(1, [0], 978, 73, 0)]
}

test "a return refunds what the credit left, however far the credit has got" {
  var order = paid_then([:credit_requested(3, 1000)])
  _ = order.apply(each(Event.credit_requested(3, 1000), :payment_succeeded(1), :payment_failed(1)))
  expect order.apply(:returned([3])) == [refund(2, [3], 4058, 301, 0)]
  expect order.apply(:credit_requested(3, 1000)) == []
  expect order.apply(:credit_requested(3, 999)) fails :cannot_credit(3)
}

test "a stop refunds what the credit left" {
  var order =
    packed_then(mugs_and_lamp(), [:cancel_requested([3]), :shipped([3]), :payment_succeeded(0)])
  expect order.apply(:credit_requested(3, 1000)) == [refund(1, [3], 1000, 74, 0)]
  expect order.units()[3].cancellation == :pending
  expect order.apply(:recall_succeeded([3])) == [:release_stock([3]), refund(2, [3], 4058, 301, 0)]
}

test "a credit and a return are retried apart, and add up to the charge" {
  var order = paid_then([:credit_requested(3, 1000), :payment_failed(1)])
  expect order.apply(:returned([0, 1, 2, 3])) == [refund(2, [0, 1, 2, 3], 7640, 567, 599)]
  expect order.apply(:payment_failed(2)) == []
  expect order.apply(:retry_requested(2)) == [refund(3, [0, 1, 2, 3], 7640, 567, 599)]
  expect order.apply(:payment_succeeded(3)) == []
  expect order.units()[3].refunded == 4058
  expect order.apply(:retry_requested(1)) == [refund(4, [3], 1000, 74, 0)]
  expect order.apply(:payment_succeeded(4)) == []
  expect (order.units()[3].refunded, order.summary().refunded) == (5058, 8640)
}

test "a unit that was credited its whole cost is in no further refund" {
  var order = paid_then([:credit_requested(0, 978), :credit_requested(3, 5058)])
  expect order.apply(:returned([0, 1, 2])) == [refund(3, [1, 2], 1957, 145, 0)]
  expect order.apply(:returned([3])) == [refund(4, [], 647, 48, 599)]
  expect order.units()[3].refund == :unasked
}
