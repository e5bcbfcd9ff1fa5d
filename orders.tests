import ./pricing { CheckoutLine }
import ./tests/helpers {
  cancellations, charge, dishes, mugs, order_after, packed_then, refund, statuses,
}

test "an order's units are numbered line by line" {
  prices = order_after(dishes(), []).units().map(unit => (unit.price.line, unit.price.cost()))
  expect prices == [(0, 959), (0, 960), (1, 480)]
}

test "nothing is reserved until a payment is authorized" {
  var order = order_after(dishes(), [])
  expect order.apply(:declined) == []
  expect order.hold() == :declined
  expect statuses(order) == [:awaiting_payment, :awaiting_payment, :awaiting_payment]
  expect order.apply(:authorized) == [:reserve([0, 1, 2])]
  expect order.apply(:declined) == []
  expect order.hold() == :held
}

test "units still ship after a late decline, unless the backend cancels them" {
  var order = order_after(dishes(), [:authorized, :declined, :cancel_requested([0])])
  expect order.apply(:reserved([0, 1, 2])) == [:ship([1, 2]), :release_stock([0])]
}

test "each unit ships as soon as it's reserved" {
  var order = order_after(dishes(), [:authorized])
  expect order.apply(:reserved([2, 0, 2])) == [:ship([0, 2])]
  expect statuses(order) == [:packing, :reserving, :packing]
  expect order.apply(:out_of_stock([1])) == []
  expect statuses(order) == [:packing, :out_of_stock, :packing]
}

test "a parcel may hold any of the units that are being packed" {
  expect statuses(packed_then(dishes(), [:shipped([1])])) == [:packing, :shipped, :packing]
}

test "an event that can't be true is refused whole" {
  expect order_after(dishes(), [:reserved([0])]) fails Refusal.not_asked(0)

  var order = order_after(dishes(), [:authorized, :reserved([0]), :out_of_stock([1])])
  expect order.apply(:shipped([0, 3])) fails :no_such_unit(3)
  expect order.apply(:shipped([0, 2])) fails :not_asked(2)
  expect order.apply(:reserved([2, 1])) fails :contradicts_warehouse(1)
  expect order.apply(:out_of_stock([0])) fails :contradicts_warehouse(0)
  expect statuses(order) == [:packing, :out_of_stock, :reserving]
}

test "each parcel is charged for the units that are in it" {
  var order = packed_then(dishes(), [])
  expect order.apply(:shipped([2, 0])) == [charge(0, [0, 2], 1439)]
  expect order.apply(:shipped([0, 1])) == [charge(1, [1], 960)]
  expect order.units().map(unit => unit.charged) == [0, 0, 0]
  expect order.apply(:payment_succeeded(1)) == []
  expect order.units().map(unit => unit.charged) == [0, 960, 0]
}

test "a payment says how much of it is tax, and a unit that only costs tax isn't free" {
  gift = CheckoutLine { price: 500, quantity: 1, discount: 500, tax: 40 }
  mugs = CheckoutLine { price: 1000, quantity: 2, discount: 100, tax: 151 }
  checkout = Checkout { lines: [gift, mugs], discounts: [], shipping_fee: 0, shipping_tax: 0 }
  var order = packed_then(checkout, [])
  expect order.apply(:shipped([0])) == [charge(0, [0], 40, tax: 40)]
  expect order.apply(:shipped([1, 2])) == [charge(1, [1, 2], 2051, tax: 151)]
  expect order.apply(:payment_succeeded(1)) == []
  expect order.apply(:returned([2])) == [refund(2, [2], 1025, tax: 75)]
}

test "a free unit ships without a charge" {
  var order = Order.place([Line { price: 0, quantity: 1 }, Line { price: 5, quantity: 1 }], [], 2)
  for event in [Event.authorized, :reserved([0, 1])] { _ = order.apply(event) }
  expect order.apply(:shipped([0])) == []
  expect order.apply(:shipped([1])) == [charge(0, [1], 5)]
}

test "a failed charge is tried again only on request, under a new id" {
  var order = packed_then(dishes(), [:shipped([0])])
  expect order.apply(:payment_failed(0)) == []
  expect order.apply(:shipped([0, 1])) == [charge(1, [1], 960)]
  expect order.apply(:retry_requested(0)) == [charge(2, [0], 959)]

  // Late copies of the first try's events don't touch the second.
  expect order.apply(:payment_failed(0)) == []
  expect order.apply(:retry_requested(0)) == []
  expect order.units()[0].charge == :pending(2)
}

test "a payment has only one result" {
  var order = packed_then(dishes(), [:shipped([0]), :shipped([1])])
  expect order.apply(:payment_succeeded(2)) fails :no_such_payment(2)
  expect order.apply(:retry_requested(0)) fails :payment_has_not_failed(0)

  _ = order.apply(:payment_succeeded(0))
  expect order.apply(:payment_failed(0)) fails :contradicts_payment_service(0)
  expect order.apply(:retry_requested(0)) fails :payment_has_not_failed(0)

  _ = order.apply(:payment_failed(1))
  expect order.apply(:payment_succeeded(1)) fails :contradicts_payment_service(1)
  _ = order.apply(:retry_requested(1))
  expect order.apply(:payment_succeeded(1)) fails :contradicts_payment_service(1)
}

test "a returned unit is refunded what it was charged, and not its full price" {
  var order = packed_then(dishes(), [:shipped([0, 1, 2]), :payment_succeeded(0)])
  expect order.apply(:returned([0])) == [refund(1, [0], 959)]
  expect order.apply(:returned([0, 1])) == [refund(2, [1], 960)]
  expect order.apply(:payment_succeeded(2)) == []
  expect order.units().map(unit => unit.refunded) == [0, 960, 0]
  expect statuses(order) == [:returned, :returned, :shipped]
}

test "a refund waits for its charge to succeed" {
  var order = packed_then(dishes(), [:shipped([0, 1])])
  expect order.apply(:returned([1])) == []
  expect order.apply(:payment_succeeded(0)) == [refund(1, [1], 960)]
}

test "a unit whose charge failed isn't refunded, or charged again once it's back" {
  var order = packed_then(dishes(), [:shipped([0, 1]), :payment_failed(0)])
  expect order.apply(:returned([1])) == []
  expect order.apply(:retry_requested(0)) == [charge(1, [0], 959)]
  expect order.apply(:payment_succeeded(1)) == []
}

test "a return is refused until its scan is in" {
  var order = packed_then(mugs(), [])
  expect order.apply(:returned([0])) fails :not_shipped(0)
  expect statuses(order)[0] == :packing
  expect order.apply(:shipped([0])) == [charge(0, [0], 966)]
  expect order.apply(:returned([0, 1])) fails :not_shipped(1)
  expect statuses(order) == [:shipped, :packing, :packing]
  expect order.apply(:returned([0])) == []
  expect order.apply(:payment_succeeded(0)) == [refund(1, [0], 966)]
}

test "a failed refund can be tried again" {
  var order = packed_then(dishes(), [:shipped([2]), :payment_succeeded(0), :returned([2])])
  expect order.apply(:payment_failed(1)) == []
  expect order.apply(:retry_requested(1)) == [refund(2, [2], 480)]
  expect order.apply(:retry_requested(1)) == []
}

test "a unit that was never sent can't be returned" {
  expect order_after(dishes(), [:authorized, :returned([0])]) fails Refusal.not_asked(0)
}

test "a unit that's canceled before the payment is never reserved" {
  var order = order_after(dishes(), [])
  expect order.apply(:cancel_requested([1])) == []
  expect cancellations(order) == [:not_requested, :accepted, :not_requested]
  expect order.apply(:authorized) == [:reserve([0, 2])]
}

test "a reservation that crosses a cancellation is released" {
  var order = order_after(dishes(), [:authorized])
  expect order.apply(:cancel_requested([0, 1])) == []
  expect order.apply(:reserved([0, 2])) == [:ship([2]), :release_stock([0])]
  expect order.apply(:out_of_stock([1])) == []
  expect order.apply(:out_of_stock([0])) fails :contradicts_warehouse(0)
  expect statuses(order) == [:canceled, :canceled, :packing]
}

test "a cancellation during packing waits for the warehouse's answer on each unit" {
  var order = packed_then(dishes(), [])
  expect order.apply(:cancel_requested([0, 1, 2])) == [:recall([0, 1, 2])]
  expect order.apply(:recall_succeeded([0])) == [:release_stock([0])]
  expect order.apply(:recall_failed([1])) == []
  expect cancellations(order) == [:accepted, :too_late, :pending]
  expect statuses(order) == [:canceled, :packing, :packing]

  expect order.apply(:cancel_requested([0, 1, 2])) == []
  expect order.apply(:shipped([1])) == [charge(0, [1], 960)]
}

test "a scan doesn't answer a recall" {
  var order = packed_then(dishes(), [:cancel_requested([0])])
  expect order.apply(:shipped([0])) == [charge(0, [0], 959)]
  expect cancellations(order)[0] == :pending
  expect order.apply(:recall_failed([0])) == []
  expect cancellations(order)[0] == :too_late
}

test "a unit that's stopped after its scan is refunded" {
  var order =
    packed_then(dishes(), [:cancel_requested([0]), :shipped([0, 1]), :payment_succeeded(0)])
  expect order.apply(:recall_succeeded([0])) == [:release_stock([0]), refund(1, [0], 959)]
  expect statuses(order) == [:intercepted, :shipped, :packing]
  expect order.apply(:returned([0])) fails :contradicts_warehouse(0)
}

test "a unit that was stopped before any scan can't be returned" {
  var order = packed_then(mugs(), [:cancel_requested([0]), :recall_succeeded([0])])
  expect order.apply(:returned([0])) fails :contradicts_warehouse(0)
}

test "a unit that's stopped after its return isn't put back into stock again" {
  var order = packed_then(mugs(), [])
  expect order.apply(:cancel_requested([0, 1])) == [:recall([0, 1])]
  expect order.apply(:shipped([0, 1])) == [charge(0, [0, 1], 1933)]
  expect order.apply(:payment_succeeded(0)) == []
  expect order.apply(:returned([0])) == [refund(1, [0], 966)]
  expect order.apply(:recall_succeeded([0, 1])) == [:release_stock([1]), refund(2, [1], 967)]
  expect statuses(order) == [:returned, :intercepted, :packing]
  expect cancellations(order) == [:accepted, :accepted, :not_requested]

  order = Order.load(order.save())
  expect order.apply(:returned([0])) == []
  expect order.apply(:returned([1])) fails :contradicts_warehouse(1)
}

test "a scan that arrives after the unit was stopped isn't charged" {
  var order = packed_then(dishes(), [:cancel_requested([0]), :recall_succeeded([0])])
  expect order.apply(:shipped([0, 1])) == [charge(0, [1], 960)]
  expect statuses(order) == [:intercepted, :shipped, :packing]
}

test "a cancellation after the scan is too late" {
  var order = packed_then(dishes(), [:shipped([0])])
  expect order.apply(:cancel_requested([0, 1])) == [:recall([1])]
  expect cancellations(order) == [:too_late, :pending, :not_requested]
}

test "a recall has only one answer" {
  var order =
    packed_then(dishes(), [:cancel_requested([0, 1]), :recall_succeeded([0]), :recall_failed([1])])
  expect order.apply(:recall_failed([0])) fails :contradicts_warehouse(0)
  expect order.apply(:recall_succeeded([1])) fails :contradicts_warehouse(1)
  expect order.apply(:recall_succeeded([2])) fails :not_asked(2)
  expect order.apply(:recall_failed([2])) fails :not_asked(2)
}

test "the rest of the hold is released once nothing more can be charged" {
  var order =
    order_after(dishes(), [:authorized, :reserved([0, 1]), :out_of_stock([2]), :shipped([0])])
  expect order.apply(:cancel_requested([1])) == [:recall([1])]
  expect order.apply(:recall_succeeded([1])) == [:release_stock([1])]
  expect order.apply(:payment_succeeded(0)) == [:release_hold(1440)]
  expect order.apply(:authorized) == []
  expect order.apply(:returned([0])) == [refund(1, [0], 959)]
  expect order.hold() == :settled
}

test "a hold that was all charged has nothing to release" {
  var order = packed_then(dishes(), [:shipped([0, 1, 2])])
  expect order.apply(:payment_succeeded(0)) == []
  expect order.hold() == :settled
}

test "an approval that crosses a full cancellation is released at once" {
  var order = order_after(dishes(), [:cancel_requested([0, 1, 2])])
  expect order.apply(:authorized) == [:release_hold(2399)]
}

test "the hold is kept for a failed charge until the unit comes back" {
  var order = packed_then(dishes(), [:shipped([0, 1, 2])])
  expect order.apply(:payment_failed(0)) == []
  expect order.apply(:returned([0, 1])) == []
  expect order.apply(:returned([2])) == [:release_hold(2399)]
  expect order.apply(:retry_requested(0)) == []
}

test "writing off a failed charge lets the hold go, for good" {
  lines = [Line { price: 1000, quantity: 1 }, Line { price: 80_000, quantity: 1 }]
  var order = Order.place(lines, [], 2)
  expect order.apply(:authorized) == [:reserve([0, 1])]
  expect order.apply(:reserved([0])) == [:ship([0])]
  expect order.apply(:out_of_stock([1])) == []
  expect order.apply(:lost([1])) fails :not_asked(1)
  expect order.apply(:shipped([0])) == [charge(0, [0], 1000)]
  expect order.apply(:payment_failed(0)) == []
  expect order.apply(:written_off(0)) == [:release_hold(81_000)]
  expect order.hold() == :settled
  seen = order.units()[0]
  expect (seen.status, seen.charge, seen.charged) == (:shipped, :written_off(0), 0)

  order = Order.load(order.save())
  expect order.apply(:written_off(0)) == []
  expect order.apply(:payment_failed(0)) == []
  expect order.apply(:returned([0])) == []
  expect order.apply(:retry_requested(0)) fails :payment_written_off(0)
  expect order.apply(:payment_succeeded(0)) fails :contradicts_payment_service(0)
}

test "the other units go on shipping after a write-off" {
  var order = packed_then(mugs(), [])
  expect order.apply(:shipped([0])) == [charge(0, [0], 966)]
  expect order.apply(:payment_failed(0)) == []
  expect order.apply(:written_off(0)) == []
  expect order.apply(:shipped([1, 2])) == [charge(1, [1, 2], 1934)]
  expect order.apply(:payment_succeeded(1)) == [:release_hold(966)]
}

test "only a failed charge that hasn't been retried can be written off" {
  var order = packed_then(mugs(), [])
  expect order.apply(:shipped([0, 1])) == [charge(0, [0, 1], 1933)]
  expect order.apply(:written_off(0)) fails :payment_has_not_failed(0)
  expect order.apply(:payment_failed(0)) == []
  expect order.apply(:retry_requested(0)) == [charge(1, [0, 1], 1933)]
  expect order.apply(:written_off(0)) fails :cannot_write_off(0)
  expect order.apply(:payment_succeeded(1)) == []
  expect order.apply(:written_off(1)) fails :payment_has_not_failed(1)
  expect order.apply(:returned([0])) == [refund(2, [0], 966)]
  expect order.apply(:written_off(2)) fails :payment_has_not_failed(2)
  expect order.apply(:payment_failed(2)) == []
  expect order.apply(:written_off(2)) fails :cannot_write_off(2)
  expect order.apply(:written_off(3)) fails :no_such_payment(3)
  expect order.apply(:retry_requested(2)) == [refund(3, [0], 966)]
}

test "a retry that had nothing left to charge still rules out a write-off" {
  var order = packed_then(mugs(), [:shipped([0]), :payment_failed(0), :returned([0])])
  expect order.apply(:retry_requested(0)) == []
  expect order.apply(:written_off(0)) fails :cannot_write_off(0)
}

test "a write-off covers all of its charge's units, even one that's back, and no others" {
  var order =
    packed_then(mugs(), [:shipped([0, 1]), :shipped([2]), :payment_failed(0), :payment_failed(1)])
  expect order.apply(:returned([1])) == []
  expect order.apply(:written_off(0)) == []
  expect order.units().map(unit => unit.charge) == [:written_off(0), :written_off(0), :failed(1)]
  expect order.apply(:retry_requested(1)) == [charge(2, [2], 967)]
}

test "a unit that's lost after a failed recall lets the hold go, and releases no stock" {
  var order = packed_then(mugs(), [])
  expect order.apply(:shipped([0, 1])) == [charge(0, [0, 1], 1933)]
  expect order.apply(:payment_succeeded(0)) == []
  expect order.apply(:cancel_requested([2])) == [:recall([2])]
  expect order.apply(:recall_failed([2])) == []
  expect order.apply(:lost([2])) == [:release_hold(967)]
  expect (statuses(order)[2], cancellations(order)[2]) == (:lost, :accepted)

  saved = order.save()
  expect order.apply(:lost([2])) == []
  expect order.apply(:recall_failed([2])) == []
  expect order.apply(:reserved([2])) == []
  expect order.apply(:shipped([2])) fails :contradicts_warehouse(2)
  expect order.apply(:returned([2])) fails :not_shipped(2)
  expect order.apply(:lost([0])) fails :contradicts_warehouse(0)
  expect order == Order.load(saved)
}

test "a lost unit's cancellation is accepted, whenever it was requested" {
  var order = packed_then(mugs(), [])
  expect order.apply(:cancel_requested([0])) == [:recall([0])]
  expect order.apply(:lost([0, 1])) == []
  expect statuses(order) == [:lost, :lost, :packing]
  expect cancellations(order) == [:accepted, :not_requested, :not_requested]
  expect order.apply(:recall_succeeded([0])) fails :contradicts_warehouse(0)
  expect order.apply(:recall_failed([0])) == []
  expect order.apply(:cancel_requested([1])) == []
  expect cancellations(order) == [:accepted, :accepted, :not_requested]

  // Unit 1 was never recalled.
  expect order.apply(:recall_succeeded([1])) fails :not_asked(1)
  expect order.apply(:recall_failed([1])) fails :not_asked(1)
  expect order.apply(:lost([2])) == [:release_hold(2900)]
}

test "a unit that was returned or stopped can't be lost" {
  var order = packed_then(mugs(), [:shipped([0]), :returned([0]), :cancel_requested([1])])
  expect order.apply(:recall_succeeded([1])) == [:release_stock([1])]
  expect order.apply(:lost([2, 0])) fails :contradicts_warehouse(0)
  expect order.apply(:lost([2, 1])) fails :contradicts_warehouse(1)
  expect order.apply(:lost([2, 3])) fails :no_such_unit(3)
  expect statuses(order) == [:returned, :canceled, :packing]
}

test "a unit that was never ordered out can't be lost" {
  var order = order_after(dishes(), [:authorized, :cancel_requested([0]), :reserved([0])])
  expect order.apply(:lost([0])) fails :not_asked(0)
  expect order.apply(:lost([1])) fails :not_asked(1)
}

test "each event of an order's life can be repeated at any later point" {
  life: List<Event> = [
    :declined,
    :authorized,
    :reserved([0, 1, 2]),
    :cancel_requested([0, 1]),
    :recall_succeeded([0]),
    :recall_failed([1]),
    :shipped([1, 2]),
    :payment_failed(0),
    :retry_requested(0),
    :payment_succeeded(1),
    :returned([1]),
    :payment_succeeded(2),
  ]

  so_far = life[..each(1..=life.size)]
  var order = order_after(dishes(), so_far)
  for event in so_far { expect order.apply(event) == [] }
  expect order == order_after(dishes(), so_far)
}

test "a loaded order carries on where it was saved" {
  var order = Order.load(packed_then(dishes(), [:shipped([0]), :returned([0])]).save())
  expect order.apply(:shipped([0])) == []
  expect order.apply(:payment_succeeded(0)) == [refund(1, [0], 959)]
}

test "a saved order that's damaged or breaks a rule isn't loaded" {
  saved = packed_then(dishes(), [:shipped([0])]).save()
  (good, bad) = each(
    ("]", ""),
    (`"discount":41`, `"discount":42`),
    (`"parcel":"shipped"`, `"parcel":"packing"`),
    (`"refund":"unasked"`, `"refund":{"pending":0}`),
    (`{"pending":0}`, `"unasked"`),
    (`"next_payment":1`, `"next_payment":0`),
    (`"held"`, `"settled"`),
    (`"held"`, `"awaited"`),
    (`"hold"`, `"surprise":1,"hold"`),
  )
  expect saved.contains(good)
  expect Order.load(saved.replace(good, bad)) fails BadSave { .. }
}
