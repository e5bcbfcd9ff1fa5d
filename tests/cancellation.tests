// Follows a cancellation, as it crosses the reservation, the packing and the scan.

import ./helpers {
  cancellations, charge, dishes, mugs, mugs_and_lamp, order_after, packed_then, refund, statuses,
}
import ../orders { Order }

test "a unit that's canceled before the payment is never reserved" {
  var order = order_after(dishes(), [])
  expect order.apply(:cancel_requested([1])) == []
  expect cancellations(order) == [:not_requested, :accepted, :not_requested]
  expect order.apply(:authorized) == [:reserve([0, 2])]
}

test "a reservation that crosses a cancellation is released" {
  var order = order_after(dishes(), [:authorized])
  expect order.apply(:cancel_requested([0, 1])) == []
  expect order.apply(:reserved([0, 2])) == [:ship([2]), :release_stock([0])]
  expect order.apply(:out_of_stock([1])) == []
  expect order.apply(:out_of_stock([0])) fails :contradicts_warehouse(0)
  expect statuses(order) == [:canceled, :canceled, :packing]
}

test "a cancellation during packing waits for the warehouse's answer on each unit" {
  var order = packed_then(dishes(), [])
  expect order.apply(:cancel_requested([0, 1, 2])) == [:recall([0, 1, 2])]
  expect order.apply(:recall_succeeded([0])) == [:release_stock([0])]
  expect order.apply(:recall_failed([1])) == []
  expect cancellations(order) == [:accepted, :too_late, :pending]
  expect statuses(order) == [:canceled, :packing, :packing]

  expect order.apply(:cancel_requested([0, 1, 2])) == []
  expect order.apply(:shipped([1])) == [charge(0, [1], 960)]
}

test "a scan doesn't answer a recall" {
  var order = packed_then(dishes(), [:cancel_requested([0])])
  expect order.apply(:shipped([0])) == [charge(0, [0], 959)]
  expect cancellations(order)[0] == :pending
  expect order.apply(:recall_failed([0])) == []
  expect cancellations(order)[0] == :too_late
}

test "a unit that's stopped after its scan is refunded" {
  var order =
    packed_then(dishes(), [:cancel_requested([0]), :shipped([0, 1]), :payment_succeeded(0)])
  expect order.apply(:recall_succeeded([0])) == [:release_stock([0]), refund(1, [0], 959)]
  expect statuses(order) == [:intercepted, :shipped, :packing]
  expect order.apply(:returned([0])) fails :contradicts_warehouse(0)
}

test "a unit that was stopped before any scan can't be returned" {
  var order = packed_then(mugs(), [:cancel_requested([0]), :recall_succeeded([0])])
  expect order.apply(:returned([0])) fails :contradicts_warehouse(0)
}

test "a unit that's stopped after its return isn't put back into stock again" {
  var order = packed_then(mugs(), [])
  expect order.apply(:cancel_requested([0, 1])) == [:recall([0, 1])]
  expect order.apply(:shipped([0, 1])) == [charge(0, [0, 1], 1933)]
  expect order.apply(:payment_succeeded(0)) == []
  expect order.apply(:returned([0])) == [refund(1, [0], 966)]
  expect order.apply(:recall_succeeded([0, 1])) == [:release_stock([1]), refund(2, [1], 967)]
  expect statuses(order) == [:returned, :intercepted, :packing]
  expect cancellations(order) == [:accepted, :accepted, :not_requested]

  order = Order.load(order.save())
  expect order.apply(:returned([0])) == []
  expect order.apply(:returned([1])) fails :contradicts_warehouse(1)
}

test "a scan that arrives after the unit was stopped isn't charged" {
  var order = packed_then(dishes(), [:cancel_requested([0]), :recall_succeeded([0])])
  expect order.apply(:shipped([0, 1])) == [charge(0, [1], 960)]
  expect statuses(order) == [:intercepted, :shipped, :packing]
}

test "a cancellation after the scan is too late" {
  var order = packed_then(dishes(), [:shipped([0])])
  expect order.apply(:cancel_requested([0, 1])) == [:recall([1])]
  expect cancellations(order) == [:too_late, :pending, :not_requested]
}

test "a recall has only one answer" {
  var order =
    packed_then(dishes(), [:cancel_requested([0, 1]), :recall_succeeded([0]), :recall_failed([1])])
  expect order.apply(:recall_failed([0])) fails :contradicts_warehouse(0)
  expect order.apply(:recall_succeeded([1])) fails :contradicts_warehouse(1)
  expect order.apply(:recall_succeeded([2])) fails :not_asked(2)
  expect order.apply(:recall_failed([2])) fails :not_asked(2)
}

test "one stop can release the stock, refund the parcel and release the hold, in that order" {
  var order = packed_then(mugs_and_lamp(), [])
  expect order.apply(:cancel_requested([0, 1, 2, 3])) == [:recall([0, 1, 2, 3])]
  expect order.apply(:shipped([3])) == [charge(0, [3], 5705, 423, 599)]
  expect order.apply(:payment_succeeded(0)) == []
  expect order.apply(:recall_succeeded([3, 2, 1, 0]))
    == [:release_stock([0, 1, 2, 3]), refund(1, [3], 5705, 423, 599), :release_hold(2935)]
  expect statuses(order) == [:canceled, :canceled, :canceled, :intercepted]
}
