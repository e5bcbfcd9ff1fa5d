// Follows a credit through its payment, and through its unit's return.

import ./helpers { packed_then }
import ../messages { Event }
import ../orders { Order }

fn paid_then(events: [Event]) -> Order {
  packed_then([Event.shipped([0, 1, 2, 3]), :payment_succeeded(0)] + events)
}

// The version before credits wrote this row.
test "a paid order from before credits loads with none" {
  saved = `{"stet_version":2,"units":[{"price":{"line":0,"full":1000,"line_discount":34,`
    + `"discount":61,"tax":73},"stock":"reserved","parcel":"shipped","is_unwanted":false,`
    + `"recall":"unasked","charge":{"succeeded":0},"refund":"unasked"},{"price":{"line":0,`
    + `"full":1000,"line_discount":33,"discount":61,"tax":73},"stock":"reserved",`
    + `"parcel":"shipped","is_unwanted":false,"recall":"unasked","charge":{"succeeded":0},`
    + `"refund":"unasked"},{"price":{"line":0,"full":1000,"line_discount":33,"discount":61,`
    + `"tax":72},"stock":"reserved","parcel":"shipped","is_unwanted":false,"recall":"unasked",`
    + `"charge":{"succeeded":0},"refund":"unasked"},{"price":{"line":1,"full":5000,`
    + `"line_discount":0,"discount":317,"tax":375},"stock":"reserved","parcel":"shipped",`
    + `"is_unwanted":false,"recall":"unasked","charge":{"succeeded":0},"refund":"unasked"}],`
    + `"discount":500,"shipping":{"fee":599,"tax":48,"charge":{"succeeded":0},`
    + `"refund":"unasked"},"hold":"settled","next_payment":1}`
  order = Order.load(saved)
  expect order.save() == paid_then([]).save()
  expect order.units().all(unit => unit.credit == 0 and unit.credit_payment == :unasked)
}
