// Follows units through their reservation, their parcel and their loss.

import ./helpers { cancellations, charge, dishes, mugs, order_after, packed_then, statuses }
import ../messages { Refusal }
import ../orders { Order }

test "nothing is reserved until a payment is authorized" {
  var order = order_after(dishes(), [])
  expect order.apply(:declined) == []
  expect order.hold() == :declined
  expect statuses(order) == [:awaiting_payment, :awaiting_payment, :awaiting_payment]
  expect order.apply(:authorized) == [:reserve([0, 1, 2])]
  expect order.apply(:declined) == []
  expect order.hold() == :held
}

test "units still ship after a late decline, unless the backend cancels them" {
  var order = order_after(dishes(), [:authorized, :declined, :cancel_requested([0])])
  expect order.apply(:reserved([0, 1, 2])) == [:ship([1, 2]), :release_stock([0])]
}

test "each unit ships as soon as it's reserved" {
  var order = order_after(dishes(), [:authorized])
  expect order.apply(:reserved([2, 0, 2])) == [:ship([0, 2])]
  expect statuses(order) == [:packing, :reserving, :packing]
  expect order.apply(:out_of_stock([1])) == []
  expect statuses(order) == [:packing, :out_of_stock, :packing]
}

test "a parcel may hold any of the units that are being packed" {
  expect statuses(packed_then(dishes(), [:shipped([1])])) == [:packing, :shipped, :packing]
}

test "an event that can't be true is refused whole" {
  expect order_after(dishes(), [:reserved([0])]) fails Refusal.not_asked(0)

  var order = order_after(dishes(), [:authorized, :reserved([0]), :out_of_stock([1])])
  expect order.apply(:shipped([0, 3])) fails :no_such_unit(3)
  expect order.apply(:shipped([0, 2])) fails :not_asked(2)
  expect order.apply(:reserved([2, 1])) fails :contradicts_warehouse(1)
  expect order.apply(:out_of_stock([0])) fails :contradicts_warehouse(0)
  expect statuses(order) == [:packing, :out_of_stock, :reserving]
}

test "a unit that's lost after a failed recall lets the hold go, and releases no stock" {
  var order = packed_then(mugs(), [])
  expect order.apply(:shipped([0, 1])) == [charge(0, [0, 1], 1933)]
  expect order.apply(:payment_succeeded(0)) == []
  expect order.apply(:cancel_requested([2])) == [:recall([2])]
  expect order.apply(:recall_failed([2])) == []
  expect order.apply(:lost([2])) == [:release_hold(967)]
  expect (statuses(order)[2], cancellations(order)[2]) == (:lost, :accepted)

  saved = order.save()
  expect order.apply(:lost([2])) == []
  expect order.apply(:recall_failed([2])) == []
  expect order.apply(:reserved([2])) == []
  expect order.apply(:shipped([2])) fails :contradicts_warehouse(2)
  expect order.apply(:returned([2])) fails :not_shipped(2)
  expect order.apply(:lost([0])) fails :contradicts_warehouse(0)
  expect order == Order.load(saved)
}

test "a lost unit's cancellation is accepted, whenever it was requested" {
  var order = packed_then(mugs(), [])
  expect order.apply(:cancel_requested([0])) == [:recall([0])]
  expect order.apply(:lost([0, 1])) == []
  expect statuses(order) == [:lost, :lost, :packing]
  expect cancellations(order) == [:accepted, :not_requested, :not_requested]
  expect order.apply(:recall_succeeded([0])) fails :contradicts_warehouse(0)
  expect order.apply(:recall_failed([0])) == []
  expect order.apply(:cancel_requested([1])) == []
  expect cancellations(order) == [:accepted, :accepted, :not_requested]

  // Unit 1 was never recalled.
  expect order.apply(:recall_succeeded([1])) fails :not_asked(1)
  expect order.apply(:recall_failed([1])) fails :not_asked(1)
  expect order.apply(:lost([2])) == [:release_hold(2900)]
}

test "a unit that was returned or stopped can't be lost" {
  var order = packed_then(mugs(), [:shipped([0]), :returned([0]), :cancel_requested([1])])
  expect order.apply(:recall_succeeded([1])) == [:release_stock([1])]
  expect order.apply(:lost([2, 0])) fails :contradicts_warehouse(0)
  expect order.apply(:lost([2, 1])) fails :contradicts_warehouse(1)
  expect order.apply(:lost([2, 3])) fails :no_such_unit(3)
  expect statuses(order) == [:returned, :canceled, :packing]
}

test "a unit that was never ordered out can't be lost" {
  var order = order_after(dishes(), [:authorized, :cancel_requested([0]), :reserved([0])])
  expect order.apply(:lost([0])) fails :not_asked(0)
  expect order.apply(:lost([1])) fails :not_asked(1)
}
