// A backend's database outlives a release, so the rows that earlier versions saved have to go on
// loading.

import ./helpers { before_checkouts, before_credits, charge, mugs_and_lamp, packed_then, refund }
import ../messages { Event }
import ../orders { Order }

test "a row that the first version saved still loads, and carries on" {
  saved = `{"units":[{"price":{"line":0,"full":1000,"discount":41},"stock":"reserved",`
    + `"parcel":"returned","is_unwanted":false,"recall":"unasked","charge":{"succeeded":0},`
    + `"refund":{"pending":1}},{"price":{"line":0,"full":1000,"discount":40},"stock":"reserved",`
    + `"parcel":"packing","is_unwanted":true,"recall":"pending","charge":"unasked",`
    + `"refund":"unasked"},{"price":{"line":1,"full":500,"discount":20},"stock":"pending",`
    + `"parcel":"unasked","is_unwanted":false,"recall":"unasked","charge":"unasked",`
    + `"refund":"unasked"}],"discount":101,"hold":"held","next_payment":2}`
  var order = Order.load(saved)
  expect before_checkouts(order.save()) == saved
  expect order.apply(:shipped([1])) == [charge(2, [1], 960)]
}

// That version accepted these four events, though both returns would now be refused.
test "the returns that an earlier version accepted still stand, and can be repeated" {
  saved = `{"units":[{"price":{"line":0,"full":1000,"discount":34},"stock":"reserved",`
    + `"parcel":"returned","is_unwanted":false,"recall":"unasked","charge":"unasked",`
    + `"refund":"unasked"},{"price":{"line":0,"full":1000,"discount":33},"stock":"released",`
    + `"parcel":"returned","is_unwanted":true,"recall":"succeeded","charge":"unasked",`
    + `"refund":"unasked"},{"price":{"line":0,"full":1000,"discount":33},"stock":"reserved",`
    + `"parcel":"packing","is_unwanted":false,"recall":"unasked","charge":"unasked",`
    + `"refund":"unasked"}],"discount":100,"hold":"held","next_payment":0}`
  var order = Order.load(saved)
  expect order.units().map(unit => unit.status) == [:returned, :returned, :packing]
  repeats = [Event.returned([0]), :cancel_requested([1]), :recall_succeeded([1]), :returned([1])]
  for event in repeats { expect order.apply(event) == [] }
  expect before_checkouts(order.save()) == saved
  expect order.apply(:lost([0])) fails :contradicts_warehouse(0)
  expect order.apply(:shipped([0, 2])) == [charge(0, [2], 967)]
  expect order.apply(:payment_succeeded(0)) == [:release_hold(1933)]
}

test "a row from before checkouts loads with no line discount, tax or shipping" {
  saved = `{"units":[{"price":{"line":0,"full":1000,"discount":34},"stock":"reserved",`
    + `"parcel":"shipped","is_unwanted":false,"recall":"unasked","charge":{"pending":0},`
    + `"refund":"unasked"},{"price":{"line":0,"full":1000,"discount":33},"stock":"reserved",`
    + `"parcel":"packing","is_unwanted":false,"recall":"unasked","charge":"unasked",`
    + `"refund":"unasked"},{"price":{"line":0,"full":1000,"discount":33},"stock":"reserved",`
    + `"parcel":"lost","is_unwanted":false,"recall":"unasked","charge":"unasked",`
    + `"refund":"unasked"}],"discount":100,"hold":"held","next_payment":1}`
  var order = Order.load(saved)
  seen = order.summary()
  expect (seen.subtotal, seen.discounts, seen.total) == (3000, 100, 2900)
  expect (seen.tax, seen.shipping_fee) == (0, 0)
  expect order.apply(:payment_succeeded(0)) == []
  expect order.apply(:shipped([1])) == [charge(1, [1], 967)]
  expect order.apply(:payment_succeeded(1)) == [:release_hold(967)]
}

// The version before credits wrote this row.
test "a paid order from before credits loads with none, and can be given them" {
  saved = `{"stet_version":2,"units":[{"price":{"line":0,"full":1000,"line_discount":34,`
    + `"discount":61,"tax":73},"stock":"reserved","parcel":"shipped","is_unwanted":false,`
    + `"recall":"unasked","charge":{"succeeded":0},"refund":"unasked"},{"price":{"line":0,`
    + `"full":1000,"line_discount":33,"discount":61,"tax":73},"stock":"reserved",`
    + `"parcel":"shipped","is_unwanted":false,"recall":"unasked","charge":{"succeeded":0},`
    + `"refund":"unasked"},{"price":{"line":0,"full":1000,"line_discount":33,"discount":61,`
    + `"tax":72},"stock":"reserved","parcel":"shipped","is_unwanted":false,"recall":"unasked",`
    + `"charge":{"succeeded":0},"refund":"unasked"},{"price":{"line":1,"full":5000,`
    + `"line_discount":0,"discount":317,"tax":375},"stock":"reserved","parcel":"shipped",`
    + `"is_unwanted":false,"recall":"unasked","charge":{"succeeded":0},"refund":"unasked"}],`
    + `"discount":500,"shipping":{"fee":599,"tax":48,"charge":{"succeeded":0},`
    + `"refund":"unasked"},"hold":"settled","next_payment":1}`
  var order = Order.load(saved)
  paid = packed_then(mugs_and_lamp(), [:shipped([0, 1, 2, 3]), :payment_succeeded(0)])
  expect order.save() == paid.save()
  expect order.units().all(unit => unit.credit == 0 and unit.credit_payment == :unasked)
  expect order.apply(:credit_requested(2, 489)) == [refund(1, [2], 489, 36, 0)]
  expect order.apply(:credit_requested(0, 489)) == [refund(2, [0], 489, 36, 0)]
}

// An earlier version wrote this for the mugs and the lamp. Charge 0, for a mug and the shipping,
// failed, and that mug came back. Charge 1, for the lamp, was written off. The other mugs were
// lost.
fn stuck_row() -> Text {
  `{"stet_version":3,"units":[{"price":{"line":0,"full":1000,"line_discount":34,"discount":61,`
    + `"tax":73},"stock":"reserved","parcel":"returned","is_unwanted":false,"recall":"unasked",`
    + `"charge":{"failed":0},"refund":"unasked","credit":"absent"},{"price":{"line":0,"full":1000,`
    + `"line_discount":33,"discount":61,"tax":73},"stock":"reserved","parcel":"lost",`
    + `"is_unwanted":false,"recall":"unasked","charge":"unasked","refund":"unasked",`
    + `"credit":"absent"},{"price":{"line":0,"full":1000,"line_discount":33,"discount":61,`
    + `"tax":72},"stock":"reserved","parcel":"lost","is_unwanted":false,"recall":"unasked",`
    + `"charge":"unasked","refund":"unasked","credit":"absent"},{"price":{"line":1,"full":5000,`
    + `"line_discount":0,"discount":317,"tax":375},"stock":"reserved","parcel":"shipped",`
    + `"is_unwanted":false,"recall":"unasked","charge":{"written_off":1},"refund":"unasked",`
    + `"credit":"absent"}],"discount":500,"shipping":{"fee":599,"tax":48,"charge":{"failed":0},`
    + `"refund":"unasked"},"hold":"held","next_payment":2}`
}

test "an order that was saved while stuck loads as it was, and can have its hold released" {
  var order = Order.load(each(stuck_row(), before_credits(stuck_row())))
  expect (order.hold(), order.summary().released) == (:held, 0)
  for repeat in [Event.lost([1, 2]), :written_off(1), :payment_failed(0), :authorized] {
    expect order.apply(repeat) == []
  }

  expect order.save() == stuck_row()

  order = Order.load(order.save())
  expect order.apply(each(Event.retry_requested(0), :written_off(0), :returned([3])))
    == [:release_hold(8640)]
  expect Order.load(order.save()).summary().released == 8640
}

test "other news leaves a stuck hold as it was" {
  var order = Order.load(stuck_row())
  expect order.apply(each(Event.cancel_requested([3]), :declined, :shipped([]))) == []
  expect Order.load(order.save()).hold() == :held
}

test "a stuck hold is released if the last kept unit is stopped, and not if its recall fails" {
  recalled = stuck_row().replace(
    `"parcel":"shipped","is_unwanted":false,"recall":"unasked"`,
    `"parcel":"shipped","is_unwanted":true,"recall":"pending"`,
  )
  var order = Order.load(recalled)
  expect order.hold() == :held
  expect order.apply(:recall_succeeded([3])) == [:release_stock([3]), :release_hold(8640)]

  order = Order.load(recalled)
  expect order.apply(:recall_failed([3])) == []
  expect order.hold() == :held
}
