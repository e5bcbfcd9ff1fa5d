import ./pricing { CheckoutLine }
import ./view { Cancellation, Status }

// An order of three units, which cost 959, 960 and 480 after its discount.
fn order_after(events: [Event]) -> Order {
  lines = [Line { price: 1000, quantity: 2 }, Line { price: 500, quantity: 1 }]
  var order = Order.place(lines, [101], 3)
  for event in events { _ = order.apply(event) }
  order
}

// That order, with all its units being packed, and then some more events.
fn packing_then(events: [Event]) -> Order {
  var order = order_after([:authorized, :reserved([0, 1, 2])])
  for event in events { _ = order.apply(event) }
  order
}

// An order of three mugs that are being packed, and then some more events. They cost 966, 967 and
// 967.
fn mugs_then(events: [Event]) -> Order {
  var order = Order.place([Line { price: 1000, quantity: 3 }], [100], 3)
  for event in [Event.authorized, :reserved([0, 1, 2])] { _ = order.apply(event) }
  for event in events { _ = order.apply(event) }
  order
}

fn charge(id: PaymentId, units: [UnitNumber], cents: Cents, tax: Cents = 0) -> Instruction {
  :charge(Payment { id, units, cents, tax, shipping_fee: 0 })
}

fn refund(id: PaymentId, units: [UnitNumber], cents: Cents, tax: Cents = 0) -> Instruction {
  :refund(Payment { id, units, cents, tax, shipping_fee: 0 })
}

fn Order.refunded(self) -> List<Cents> { @units().map(unit => unit.refunded) }

fn Order.charged(self) -> List<Cents> { @units().map(unit => unit.charged) }

fn Order.cancellations(self) -> List<Cancellation> { @units().map(unit => unit.cancellation) }

fn Order.statuses(self) -> List<Status> { @units().map(unit => unit.status) }

test "an order's units are numbered line by line" {
  prices = order_after([]).units().map(unit => (unit.price.line, unit.price.cost()))
  expect prices == [(0, 959), (0, 960), (1, 480)]
}

test "nothing is reserved until a payment is authorized" {
  var order = order_after([])
  expect order.apply(:declined) == []
  expect order.hold() == :declined
  expect order.statuses() == [:awaiting_payment, :awaiting_payment, :awaiting_payment]
  expect order.apply(:authorized) == [:reserve([0, 1, 2])]
  expect order.apply(:declined) == []
  expect order.hold() == :held
}

test "units still ship after a late decline, unless the backend cancels them" {
  var order = order_after([:authorized, :declined, :cancel_requested([0])])
  expect order.apply(:reserved([0, 1, 2])) == [:ship([1, 2]), :release_stock([0])]
}

test "each unit ships as soon as it's reserved" {
  var order = order_after([:authorized])
  expect order.apply(:reserved([2, 0, 2])) == [:ship([0, 2])]
  expect order.statuses() == [:packing, :reserving, :packing]
  expect order.apply(:out_of_stock([1])) == []
  expect order.statuses() == [:packing, :out_of_stock, :packing]
}

test "a parcel may hold any of the units that are being packed" {
  expect packing_then([:shipped([1])]).statuses() == [:packing, :shipped, :packing]
}

test "an event that can't be true is refused whole" {
  expect order_after([:reserved([0])]) fails Refusal.not_asked(0)

  var order = order_after([:authorized, :reserved([0]), :out_of_stock([1])])
  expect order.apply(:shipped([0, 3])) fails :no_such_unit(3)
  expect order.apply(:shipped([0, 2])) fails :not_asked(2)
  expect order.apply(:reserved([2, 1])) fails :contradicts_warehouse(1)
  expect order.apply(:out_of_stock([0])) fails :contradicts_warehouse(0)
  expect order.statuses() == [:packing, :out_of_stock, :reserving]
}

test "each parcel is charged for the units that are in it" {
  var order = packing_then([])
  expect order.apply(:shipped([2, 0])) == [charge(0, [0, 2], 1439)]
  expect order.apply(:shipped([0, 1])) == [charge(1, [1], 960)]
  expect order.charged() == [0, 0, 0]
  expect order.apply(:payment_succeeded(1)) == []
  expect order.charged() == [0, 960, 0]
}

test "a payment says how much of it is tax, and a unit that only costs tax isn't free" {
  gift = CheckoutLine { price: 500, quantity: 1, discount: 500, tax: 40 }
  mugs = CheckoutLine { price: 1000, quantity: 2, discount: 100, tax: 151 }
  checkout = Checkout { lines: [gift, mugs], discounts: [], shipping_fee: 0, shipping_tax: 0 }
  var order = Order.from_checkout(checkout, 3)
  for event in [Event.authorized, :reserved([0, 1, 2])] { _ = order.apply(event) }
  expect order.apply(:shipped([0])) == [charge(0, [0], 40, tax: 40)]
  expect order.apply(:shipped([1, 2])) == [charge(1, [1, 2], 2051, tax: 151)]
  expect order.apply(:payment_succeeded(1)) == []
  expect order.apply(:returned([2])) == [refund(2, [2], 1025, tax: 75)]
}

test "a free unit ships without a charge" {
  var order = Order.place([Line { price: 0, quantity: 1 }, Line { price: 5, quantity: 1 }], [], 2)
  for event in [Event.authorized, :reserved([0, 1])] { _ = order.apply(event) }
  expect order.apply(:shipped([0])) == []
  expect order.apply(:shipped([1])) == [charge(0, [1], 5)]
}

test "a failed charge is tried again only on request, under a new id" {
  var order = packing_then([:shipped([0])])
  expect order.apply(:payment_failed(0)) == []
  expect order.apply(:shipped([0, 1])) == [charge(1, [1], 960)]
  expect order.apply(:retry_requested(0)) == [charge(2, [0], 959)]

  // Late copies of the first try's events don't touch the second.
  expect order.apply(:payment_failed(0)) == []
  expect order.apply(:retry_requested(0)) == []
  expect order.units()[0].charge == :pending(2)
}

test "a payment has only one result" {
  var order = packing_then([:shipped([0]), :shipped([1])])
  expect order.apply(:payment_succeeded(2)) fails :no_such_payment(2)
  expect order.apply(:retry_requested(0)) fails :payment_has_not_failed(0)

  _ = order.apply(:payment_succeeded(0))
  expect order.apply(:payment_failed(0)) fails :contradicts_payment_service(0)
  expect order.apply(:retry_requested(0)) fails :payment_has_not_failed(0)

  _ = order.apply(:payment_failed(1))
  expect order.apply(:payment_succeeded(1)) fails :contradicts_payment_service(1)
  _ = order.apply(:retry_requested(1))
  expect order.apply(:payment_succeeded(1)) fails :contradicts_payment_service(1)
}

test "a returned unit is refunded what it was charged, and not its full price" {
  var order = packing_then([:shipped([0, 1, 2]), :payment_succeeded(0)])
  expect order.apply(:returned([0])) == [refund(1, [0], 959)]
  expect order.apply(:returned([0, 1])) == [refund(2, [1], 960)]
  expect order.apply(:payment_succeeded(2)) == []
  expect order.refunded() == [0, 960, 0]
  expect order.statuses() == [:returned, :returned, :shipped]
}

test "a refund waits for its charge to succeed" {
  var order = packing_then([:shipped([0, 1])])
  expect order.apply(:returned([1])) == []
  expect order.apply(:payment_succeeded(0)) == [refund(1, [1], 960)]
}

test "a unit whose charge failed isn't refunded, or charged again once it's back" {
  var order = packing_then([:shipped([0, 1]), :payment_failed(0)])
  expect order.apply(:returned([1])) == []
  expect order.apply(:retry_requested(0)) == [charge(1, [0], 959)]
  expect order.apply(:payment_succeeded(1)) == []
}

test "a return is refused until its scan is in" {
  var order = mugs_then([])
  expect order.apply(:returned([0])) fails :not_shipped(0)
  expect order.statuses()[0] == :packing
  expect order.apply(:shipped([0])) == [charge(0, [0], 966)]
  expect order.apply(:returned([0, 1])) fails :not_shipped(1)
  expect order.statuses() == [:shipped, :packing, :packing]
  expect order.apply(:returned([0])) == []
  expect order.apply(:payment_succeeded(0)) == [refund(1, [0], 966)]
}

test "a failed refund can be tried again" {
  var order = packing_then([:shipped([2]), :payment_succeeded(0), :returned([2])])
  expect order.apply(:payment_failed(1)) == []
  expect order.apply(:retry_requested(1)) == [refund(2, [2], 480)]
  expect order.apply(:retry_requested(1)) == []
}

test "a unit that was never sent can't be returned" {
  expect order_after([:authorized, :returned([0])]) fails Refusal.not_asked(0)
}

test "a unit that's canceled before the payment is never reserved" {
  var order = order_after([])
  expect order.apply(:cancel_requested([1])) == []
  expect order.cancellations() == [:not_requested, :accepted, :not_requested]
  expect order.apply(:authorized) == [:reserve([0, 2])]
}

test "a reservation that crosses a cancellation is released" {
  var order = order_after([:authorized])
  expect order.apply(:cancel_requested([0, 1])) == []
  expect order.apply(:reserved([0, 2])) == [:ship([2]), :release_stock([0])]
  expect order.apply(:out_of_stock([1])) == []
  expect order.apply(:out_of_stock([0])) fails :contradicts_warehouse(0)
  expect order.statuses() == [:canceled, :canceled, :packing]
}

test "a cancellation during packing waits for the warehouse's answer on each unit" {
  var order = packing_then([])
  expect order.apply(:cancel_requested([0, 1, 2])) == [:recall([0, 1, 2])]
  expect order.apply(:recall_succeeded([0])) == [:release_stock([0])]
  expect order.apply(:recall_failed([1])) == []
  expect order.cancellations() == [:accepted, :too_late, :pending]
  expect order.statuses() == [:canceled, :packing, :packing]

  expect order.apply(:cancel_requested([0, 1, 2])) == []
  expect order.apply(:shipped([1])) == [charge(0, [1], 960)]
}

test "a scan doesn't answer a recall" {
  var order = packing_then([:cancel_requested([0])])
  expect order.apply(:shipped([0])) == [charge(0, [0], 959)]
  expect order.cancellations()[0] == :pending
  expect order.apply(:recall_failed([0])) == []
  expect order.cancellations()[0] == :too_late
}

test "a unit that's stopped after its scan is refunded" {
  var order = packing_then([:cancel_requested([0]), :shipped([0, 1]), :payment_succeeded(0)])
  expect order.apply(:recall_succeeded([0])) == [:release_stock([0]), refund(1, [0], 959)]
  expect order.statuses() == [:intercepted, :shipped, :packing]
  expect order.apply(:returned([0])) fails :contradicts_warehouse(0)
}

test "a unit that was stopped before any scan can't be returned" {
  var order = mugs_then([:cancel_requested([0]), :recall_succeeded([0])])
  expect order.apply(:returned([0])) fails :contradicts_warehouse(0)
}

test "a unit that's stopped after its return isn't put back into stock again" {
  var order = mugs_then([])
  expect order.apply(:cancel_requested([0, 1])) == [:recall([0, 1])]
  expect order.apply(:shipped([0, 1])) == [charge(0, [0, 1], 1933)]
  expect order.apply(:payment_succeeded(0)) == []
  expect order.apply(:returned([0])) == [refund(1, [0], 966)]
  expect order.apply(:recall_succeeded([0, 1])) == [:release_stock([1]), refund(2, [1], 967)]
  expect order.statuses() == [:returned, :intercepted, :packing]
  expect order.cancellations() == [:accepted, :accepted, :not_requested]

  order = Order.load(order.save())
  expect order.apply(:returned([0])) == []
  expect order.apply(:returned([1])) fails :contradicts_warehouse(1)
}

test "a scan that arrives after the unit was stopped isn't charged" {
  var order = packing_then([:cancel_requested([0]), :recall_succeeded([0])])
  expect order.apply(:shipped([0, 1])) == [charge(0, [1], 960)]
  expect order.statuses() == [:intercepted, :shipped, :packing]
}

test "a cancellation after the scan is too late" {
  var order = packing_then([:shipped([0])])
  expect order.apply(:cancel_requested([0, 1])) == [:recall([1])]
  expect order.cancellations() == [:too_late, :pending, :not_requested]
}

test "a recall has only one answer" {
  var order = packing_then([:cancel_requested([0, 1]), :recall_succeeded([0]), :recall_failed([1])])
  expect order.apply(:recall_failed([0])) fails :contradicts_warehouse(0)
  expect order.apply(:recall_succeeded([1])) fails :contradicts_warehouse(1)
  expect order.apply(:recall_succeeded([2])) fails :not_asked(2)
  expect order.apply(:recall_failed([2])) fails :not_asked(2)
}

test "the rest of the hold is released once nothing more can be charged" {
  var order = order_after([:authorized, :reserved([0, 1]), :out_of_stock([2]), :shipped([0])])
  expect order.apply(:cancel_requested([1])) == [:recall([1])]
  expect order.apply(:recall_succeeded([1])) == [:release_stock([1])]
  expect order.apply(:payment_succeeded(0)) == [:release_hold(1440)]
  expect order.apply(:authorized) == []
  expect order.apply(:returned([0])) == [refund(1, [0], 959)]
  expect order.hold() == :settled
}

test "a hold that was all charged has nothing to release" {
  var order = packing_then([:shipped([0, 1, 2])])
  expect order.apply(:payment_succeeded(0)) == []
  expect order.hold() == :settled
}

test "an approval that crosses a full cancellation is released at once" {
  var order = order_after([:cancel_requested([0, 1, 2])])
  expect order.apply(:authorized) == [:release_hold(2399)]
}

test "the hold is kept for a failed charge until the unit comes back" {
  var order = packing_then([:shipped([0, 1, 2])])
  expect order.apply(:payment_failed(0)) == []
  expect order.apply(:returned([0, 1])) == []
  expect order.apply(:returned([2])) == [:release_hold(2399)]
  expect order.apply(:retry_requested(0)) == []
}

test "writing off a failed charge lets the hold go, for good" {
  lines = [Line { price: 1000, quantity: 1 }, Line { price: 80_000, quantity: 1 }]
  var order = Order.place(lines, [], 2)
  expect order.apply(:authorized) == [:reserve([0, 1])]
  expect order.apply(:reserved([0])) == [:ship([0])]
  expect order.apply(:out_of_stock([1])) == []
  expect order.apply(:lost([1])) fails :not_asked(1)
  expect order.apply(:shipped([0])) == [charge(0, [0], 1000)]
  expect order.apply(:payment_failed(0)) == []
  expect order.apply(:written_off(0)) == [:release_hold(81_000)]
  expect order.hold() == :settled
  seen = order.units()[0]
  expect (seen.status, seen.charge, seen.charged) == (:shipped, :written_off(0), 0)

  order = Order.load(order.save())
  expect order.apply(:written_off(0)) == []
  expect order.apply(:payment_failed(0)) == []
  expect order.apply(:returned([0])) == []
  expect order.apply(:retry_requested(0)) fails :payment_written_off(0)
  expect order.apply(:payment_succeeded(0)) fails :contradicts_payment_service(0)
}

test "the other units go on shipping after a write-off" {
  var order = mugs_then([])
  expect order.apply(:shipped([0])) == [charge(0, [0], 966)]
  expect order.apply(:payment_failed(0)) == []
  expect order.apply(:written_off(0)) == []
  expect order.apply(:shipped([1, 2])) == [charge(1, [1, 2], 1934)]
  expect order.apply(:payment_succeeded(1)) == [:release_hold(966)]
}

test "only a failed charge that hasn't been retried can be written off" {
  var order = mugs_then([])
  expect order.apply(:shipped([0, 1])) == [charge(0, [0, 1], 1933)]
  expect order.apply(:written_off(0)) fails :payment_has_not_failed(0)
  expect order.apply(:payment_failed(0)) == []
  expect order.apply(:retry_requested(0)) == [charge(1, [0, 1], 1933)]
  expect order.apply(:written_off(0)) fails :cannot_write_off(0)
  expect order.apply(:payment_succeeded(1)) == []
  expect order.apply(:written_off(1)) fails :payment_has_not_failed(1)
  expect order.apply(:returned([0])) == [refund(2, [0], 966)]
  expect order.apply(:written_off(2)) fails :payment_has_not_failed(2)
  expect order.apply(:payment_failed(2)) == []
  expect order.apply(:written_off(2)) fails :cannot_write_off(2)
  expect order.apply(:written_off(3)) fails :no_such_payment(3)
  expect order.apply(:retry_requested(2)) == [refund(3, [0], 966)]
}

test "a retry that had nothing left to charge still rules out a write-off" {
  var order = mugs_then([:shipped([0]), :payment_failed(0), :returned([0])])
  expect order.apply(:retry_requested(0)) == []
  expect order.apply(:written_off(0)) fails :cannot_write_off(0)
}

test "a write-off covers all of its charge's units, even one that's back, and no others" {
  var order = mugs_then([:shipped([0, 1]), :shipped([2]), :payment_failed(0), :payment_failed(1)])
  expect order.apply(:returned([1])) == []
  expect order.apply(:written_off(0)) == []
  expect order.units().map(unit => unit.charge) == [:written_off(0), :written_off(0), :failed(1)]
  expect order.apply(:retry_requested(1)) == [charge(2, [2], 967)]
}

test "a unit that's lost after a failed recall lets the hold go, and releases no stock" {
  var order = mugs_then([])
  expect order.apply(:shipped([0, 1])) == [charge(0, [0, 1], 1933)]
  expect order.apply(:payment_succeeded(0)) == []
  expect order.apply(:cancel_requested([2])) == [:recall([2])]
  expect order.apply(:recall_failed([2])) == []
  expect order.apply(:lost([2])) == [:release_hold(967)]
  expect (order.statuses()[2], order.cancellations()[2]) == (:lost, :accepted)

  saved = order.save()
  expect order.apply(:lost([2])) == []
  expect order.apply(:recall_failed([2])) == []
  expect order.apply(:reserved([2])) == []
  expect order.apply(:shipped([2])) fails :contradicts_warehouse(2)
  expect order.apply(:returned([2])) fails :not_shipped(2)
  expect order.apply(:lost([0])) fails :contradicts_warehouse(0)
  expect order == Order.load(saved)
}

test "a lost unit's cancellation is accepted, whenever it was requested" {
  var order = mugs_then([])
  expect order.apply(:cancel_requested([0])) == [:recall([0])]
  expect order.apply(:lost([0, 1])) == []
  expect order.statuses() == [:lost, :lost, :packing]
  expect order.cancellations() == [:accepted, :not_requested, :not_requested]
  expect order.apply(:recall_succeeded([0])) fails :contradicts_warehouse(0)
  expect order.apply(:recall_failed([0])) == []
  expect order.apply(:cancel_requested([1])) == []
  expect order.cancellations() == [:accepted, :accepted, :not_requested]

  // Unit 1 was never recalled.
  expect order.apply(:recall_succeeded([1])) fails :not_asked(1)
  expect order.apply(:recall_failed([1])) fails :not_asked(1)
  expect order.apply(:lost([2])) == [:release_hold(2900)]
}

test "a unit that was returned or stopped can't be lost" {
  var order = mugs_then([:shipped([0]), :returned([0]), :cancel_requested([1])])
  expect order.apply(:recall_succeeded([1])) == [:release_stock([1])]
  expect order.apply(:lost([2, 0])) fails :contradicts_warehouse(0)
  expect order.apply(:lost([2, 1])) fails :contradicts_warehouse(1)
  expect order.apply(:lost([2, 3])) fails :no_such_unit(3)
  expect order.statuses() == [:returned, :canceled, :packing]
}

test "a unit that was never ordered out can't be lost" {
  var order = order_after([:authorized, :cancel_requested([0]), :reserved([0])])
  expect order.apply(:lost([0])) fails :not_asked(0)
  expect order.apply(:lost([1])) fails :not_asked(1)
}

test "each event of an order's life can be repeated at any later point" {
  life: List<Event> = [
    :declined,
    :authorized,
    :reserved([0, 1, 2]),
    :cancel_requested([0, 1]),
    :recall_succeeded([0]),
    :recall_failed([1]),
    :shipped([1, 2]),
    :payment_failed(0),
    :retry_requested(0),
    :payment_succeeded(1),
    :returned([1]),
    :payment_succeeded(2),
  ]

  so_far = life[..each(1..=life.size)]
  var order = order_after(so_far)
  for event in so_far { expect order.apply(event) == [] }
  expect order == order_after(so_far)
}

test "a loaded order carries on where it was saved" {
  var order = Order.load(packing_then([:shipped([0]), :returned([0])]).save())
  expect order.apply(:shipped([0])) == []
  expect order.apply(:payment_succeeded(0)) == [refund(1, [0], 959)]
}

test "a saved order that's damaged or breaks a rule isn't loaded" {
  saved = packing_then([:shipped([0])]).save()
  (good, bad) = each(
    ("]", ""),
    (`"discount":41`, `"discount":42`),
    (`"parcel":"shipped"`, `"parcel":"packing"`),
    (`"refund":"unasked"`, `"refund":{"pending":0}`),
    (`{"pending":0}`, `"unasked"`),
    (`"next_payment":1`, `"next_payment":0`),
    (`"held"`, `"settled"`),
    (`"held"`, `"awaited"`),
    (`"hold"`, `"surprise":1,"hold"`),
  )
  expect saved.contains(good)
  expect Order.load(saved.replace(good, bad)) fails BadSave { .. }
}
