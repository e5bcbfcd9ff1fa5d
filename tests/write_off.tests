// Follows an order's units, its shipping and its hold once a charge is written off.

import ./helpers { charge, mugs, mugs_and_lamp, packed_then, refund }
import ../messages { Event }
import ../orders { Order }
import ../pricing { Line }

test "writing off a failed charge lets the hold go, for good" {
  lines = [Line { price: 1000, quantity: 1 }, Line { price: 80_000, quantity: 1 }]
  var order = Order.place(lines, [], 2)
  expect order.apply(:authorized) == [:reserve([0, 1])]
  expect order.apply(:reserved([0])) == [:ship([0])]
  expect order.apply(:out_of_stock([1])) == []
  expect order.apply(:lost([1])) fails :not_asked(1)
  expect order.apply(:shipped([0])) == [charge(0, [0], 1000)]
  expect order.apply(:payment_failed(0)) == []
  expect order.apply(:written_off(0)) == [:release_hold(81_000)]
  expect order.hold() == :settled
  seen = order.units()[0]
  expect (seen.status, seen.charge, seen.charged) == (:shipped, :written_off(0), 0)

  order = Order.load(order.save())
  expect order.apply(:written_off(0)) == []
  expect order.apply(:payment_failed(0)) == []
  expect order.apply(:returned([0])) == []
  expect order.apply(:retry_requested(0)) fails :payment_written_off(0)
  expect order.apply(:payment_succeeded(0)) fails :contradicts_payment_service(0)
}

test "the other units go on shipping after a write-off" {
  var order = packed_then(mugs(), [])
  expect order.apply(:shipped([0])) == [charge(0, [0], 966)]
  expect order.apply(:payment_failed(0)) == []
  expect order.apply(:written_off(0)) == []
  expect order.apply(:shipped([1, 2])) == [charge(1, [1, 2], 1934)]
  expect order.apply(:payment_succeeded(1)) == [:release_hold(966)]
}

test "only a failed charge that hasn't been retried can be written off" {
  var order = packed_then(mugs(), [])
  expect order.apply(:shipped([0, 1])) == [charge(0, [0, 1], 1933)]
  expect order.apply(:written_off(0)) fails :payment_has_not_failed(0)
  expect order.apply(:payment_failed(0)) == []
  expect order.apply(:retry_requested(0)) == [charge(1, [0, 1], 1933)]
  expect order.apply(:written_off(0)) fails :cannot_write_off(0)
  expect order.apply(:payment_succeeded(1)) == []
  expect order.apply(:written_off(1)) fails :payment_has_not_failed(1)
  expect order.apply(:returned([0])) == [refund(2, [0], 966)]
  expect order.apply(:written_off(2)) fails :payment_has_not_failed(2)
  expect order.apply(:payment_failed(2)) == []
  expect order.apply(:written_off(2)) fails :cannot_write_off(2)
  expect order.apply(:written_off(3)) fails :no_such_payment(3)
  expect order.apply(:retry_requested(2)) == [refund(3, [0], 966)]
}

test "a retry that had nothing left to charge still rules out a write-off" {
  var order = packed_then(mugs(), [:shipped([0]), :payment_failed(0), :returned([0])])
  expect order.apply(:retry_requested(0)) == []
  expect order.apply(:written_off(0)) fails :cannot_write_off(0)
}

test "a write-off covers all of its charge's units, even one that's back, and no others" {
  var order =
    packed_then(mugs(), [:shipped([0, 1]), :shipped([2]), :payment_failed(0), :payment_failed(1)])
  expect order.apply(:returned([1])) == []
  expect order.apply(:written_off(0)) == []
  expect order.units().map(unit => unit.charge) == [:written_off(0), :written_off(0), :failed(1)]
  expect order.apply(:retry_requested(1)) == [charge(2, [2], 967)]
}

test "failed shipping stays with its payment, and keeps the hold until it's written off" {
  var order = packed_then(mugs_and_lamp(), [])
  expect order.apply(:shipped([0])) == [charge(0, [0], 1625, 121, 599)]
  expect order.apply(:payment_failed(0)) == []
  expect order.apply(:shipped([3])) == [charge(1, [3], 5058, 375, 0)]
  expect order.apply(:returned([0])) == []
  expect order.apply(:retry_requested(0)) == [charge(2, [], 647, 48, 599)]
  expect order.apply(:payment_failed(2)) == []
  expect order.apply(:lost([1, 2])) == []
  expect order.apply(:payment_succeeded(1)) == []
  expect order.hold() == :held
  expect order.apply(:written_off(2)) == [:release_hold(3582)]
  seen = order.summary()
  expect (seen.charged, seen.released, seen.shipping_charge) == (5058, 3582, :written_off(2))
  expect order.apply(:returned([3])) == [refund(3, [3], 5058, 375, 0)]
  expect order.apply(:written_off(2)) == []
  expect order.apply(:retry_requested(2)) fails :payment_written_off(2)
}

test "shipping that was retried before the last unit was written off is still paid for" {
  var order = packed_then(mugs_and_lamp(), [
    :shipped([0]),
    :shipped([1]),
    :payment_failed(0),
    :payment_failed(1),
  ])
  for event in [Event.returned([0]), :lost([2, 3])] { expect order.apply(event) == [] }
  expect order.apply(:retry_requested(0)) == [charge(2, [], 647, 48, 599)]
  expect order.apply(:written_off(1)) == []
  expect order.apply(:payment_succeeded(2)) == [:release_hold(7993)]
  expect order.apply(:returned([1])) == [refund(3, [], 647, 48, 599)]
}

test "shipping that's written off with a unit joins no later charge" {
  var order = packed_then(mugs_and_lamp(), [:shipped([0]), :payment_failed(0), :written_off(0)])
  expect order.apply(:shipped([1, 2, 3])) == [charge(1, [1, 2, 3], 7015, 520, 0)]
  expect order.apply(:payment_succeeded(1)) == [:release_hold(1625)]
}

// Charge 0 had unit 0 and the shipping, and charge 1 had the lamp.
fn twice_failed_then(events: [Event]) -> Order {
  packed_then(
    mugs_and_lamp(),
    [Event.shipped([0]), :payment_failed(0), :shipped([3]), :payment_failed(1)] + events,
  )
}

test "failed shipping lets the hold go once each unit is gone or written off" {
  events = [Event.written_off(1), :returned([0]), :lost([1, 2])]
  last = each(0..3)
  var order = twice_failed_then([])
  for event in events[..last] + events[last + 1..] { expect order.apply(event) == [] }
  expect order.apply(events[last]) == [:release_hold(8640)]

  order = Order.load(order.save())
  expect order.apply(:retry_requested(0)) == []
  expect order.summary().shipping_charge == :unasked
  expect order.apply(:returned([3])) == []
}

test "retried shipping waits for a unit that isn't written off, and is refunded once all are gone" {
  var order = twice_failed_then([:written_off(1), :returned([0])])
  expect order.apply(:retry_requested(0)) == []
  expect order.hold() == :held

  order = Order.load(order.save())
  expect order.apply(:shipped([1])) == [charge(2, [1], 1626, 121, 599)]
  expect order.apply(:payment_succeeded(2)) == []
  expect order.apply(:lost([2])) == [:release_hold(7014)]
  expect order.apply(:returned([1])) == [refund(3, [1], 979, 73, 0)]
  expect order.apply(:returned([3])) == [refund(4, [], 647, 48, 599)]
}

test "a charge that's pending keeps the hold, but only until it has its result" {
  var order = twice_failed_then([:shipped([1]), :written_off(1), :returned([0, 1]), :lost([2])])
  order = Order.load(order.save())
  expect order.hold() == :held
  expect order.apply(:payment_failed(2)) == [:release_hold(8640)]
}
