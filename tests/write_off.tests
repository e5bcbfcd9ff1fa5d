// Follows the shipping and the hold of an order in which all that's kept is written off.

import ./helpers { charge, mugs_and_lamp, packed_then, refund }
import ../messages { Event }
import ../orders { Order }

// Charge 0 had unit 0 and the shipping, and charge 1 had the lamp.
fn twice_failed_then(events: [Event]) -> Order {
  packed_then(
    mugs_and_lamp(),
    [Event.shipped([0]), :payment_failed(0), :shipped([3]), :payment_failed(1)] + events,
  )
}

test "failed shipping lets the hold go once each unit is gone or written off" {
  events = [Event.written_off(1), :returned([0]), :lost([1, 2])]
  last = each(0..3)
  var order = twice_failed_then([])
  for event in events[..last] + events[last + 1..] { expect order.apply(event) == [] }
  expect order.apply(events[last]) == [:release_hold(8640)]

  order = Order.load(order.save())
  expect order.apply(:retry_requested(0)) == []
  expect order.summary().shipping_charge == :unasked
  expect order.apply(:returned([3])) == []
}

test "retried shipping waits for a unit that isn't written off, and is refunded once all are gone" {
  var order = twice_failed_then([:written_off(1), :returned([0])])
  expect order.apply(:retry_requested(0)) == []
  expect order.hold() == :held

  order = Order.load(order.save())
  expect order.apply(:shipped([1])) == [charge(2, [1], 1626, 121, 599)]
  expect order.apply(:payment_succeeded(2)) == []
  expect order.apply(:lost([2])) == [:release_hold(7014)]
  expect order.apply(:returned([1])) == [refund(3, [1], 979, 73, 0)]
  expect order.apply(:returned([3])) == [refund(4, [], 647, 48, 599)]
}

// An earlier version wrote this for that order, after `written_off(1)`, `returned([0])` and
// `lost([1, 2])`.
fn stuck_row() -> Text {
  `{"stet_version":3,"units":[{"price":{"line":0,"full":1000,"line_discount":34,"discount":61,`
    + `"tax":73},"stock":"reserved","parcel":"returned","is_unwanted":false,"recall":"unasked",`
    + `"charge":{"failed":0},"refund":"unasked","credit":"absent"},{"price":{"line":0,"full":1000,`
    + `"line_discount":33,"discount":61,"tax":73},"stock":"reserved","parcel":"lost",`
    + `"is_unwanted":false,"recall":"unasked","charge":"unasked","refund":"unasked",`
    + `"credit":"absent"},{"price":{"line":0,"full":1000,"line_discount":33,"discount":61,`
    + `"tax":72},"stock":"reserved","parcel":"lost","is_unwanted":false,"recall":"unasked",`
    + `"charge":"unasked","refund":"unasked","credit":"absent"},{"price":{"line":1,"full":5000,`
    + `"line_discount":0,"discount":317,"tax":375},"stock":"reserved","parcel":"shipped",`
    + `"is_unwanted":false,"recall":"unasked","charge":{"written_off":1},"refund":"unasked",`
    + `"credit":"absent"}],"discount":500,"shipping":{"fee":599,"tax":48,"charge":{"failed":0},`
    + `"refund":"unasked"},"hold":"held","next_payment":2}`
}

test "an order that was saved while stuck loads as it was, and can have its hold released" {
  before_credits =
    stuck_row().replace(`"stet_version":3`, `"stet_version":2`).replace(`,"credit":"absent"`, "")
  var order = Order.load(each(stuck_row(), before_credits))
  expect (order.hold(), order.summary().released) == (:held, 0)
  for repeat in [Event.lost([1, 2]), :written_off(1), :payment_failed(0), :authorized] {
    expect order.apply(repeat) == []
  }

  expect order.save() == stuck_row()

  order = Order.load(order.save())
  expect order.apply(each(Event.retry_requested(0), :written_off(0), :returned([3])))
    == [:release_hold(8640)]
  expect Order.load(order.save()).summary().released == 8640
}

test "other news leaves a stuck hold as it was" {
  var order = Order.load(stuck_row())
  expect order.apply(each(Event.cancel_requested([3]), :declined, :shipped([]))) == []
  expect Order.load(order.save()).hold() == :held
}

test "a charge that's pending keeps the hold, but only until it has its result" {
  var order = twice_failed_then([:shipped([1]), :written_off(1), :returned([0, 1]), :lost([2])])
  order = Order.load(order.save())
  expect order.hold() == :held
  expect order.apply(:payment_failed(2)) == [:release_hold(8640)]
}
