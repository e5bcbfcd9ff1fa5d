// Checks the words that a backend shows or logs when an event or a checkout is refused.

import ./helpers { charge, mugs_and_lamp, packed_then, refund }
import ../messages { Event }
import ../orders { Order }
import ../pricing { Checkout, Line }

fn refusal_text(edit order: Order, event: Event) -> Text? {
  _ = order.apply(event) catch refusal { return "{refusal}" }
  none
}

fn bad_order_text(checkout: Checkout, max_units: Size = 4) -> Text? {
  _ = Order.from_checkout(checkout, max_units) catch bad_order { return "{bad_order}" }
  none
}

test "an event that can't be true says why" {
  var order = packed_then(mugs_and_lamp(), [])
  expect order.apply(:shipped([3])) == [charge(0, [3], 5705, 423, 599)]
  expect order.apply(:payment_succeeded(0)) == []
  expect order.apply(:returned([3])) == [refund(1, [3], 5058, 375, 0)]
  expect order.apply(:payment_succeeded(1)) == []

  expect refusal_text(edit order, :payment_failed(1)) == "payment 1 had the opposite result before"
  expect refusal_text(edit order, :retry_requested(1))
    == "payment 1 hasn't failed, so it can't be tried again or written off"
  expect refusal_text(edit order, :payment_succeeded(2)) == "the order has no payment 2"
  expect refusal_text(edit order, :returned([0]))
    == "unit 0 has no shipment scan, so it can't be returned"
  expect refusal_text(edit order, :recall_failed([0]))
    == "the warehouse was never asked to do that with unit 0"
}

test "a retry and a write-off each say that the other came first" {
  var order = packed_then(mugs_and_lamp(), [])
  expect order.apply(:shipped([0])) == [charge(0, [0], 1625, 121, 599)]
  expect order.apply(:payment_failed(0)) == []
  expect order.apply(:retry_requested(0)) == [charge(1, [0], 1625, 121, 599)]
  expect refusal_text(edit order, :written_off(0))
    == "payment 0 is a refund or was retried, so it can't be written off"

  expect order.apply(:payment_failed(1)) == []
  expect order.apply(:written_off(1)) == []
  expect refusal_text(edit order, :retry_requested(1))
    == "payment 1 was written off, so it can't be tried again"
}

test "a checkout that's refused says why" {
  good = mugs_and_lamp()
  expect bad_order_text(good, 1 << 56) is none
  expect bad_order_text(Checkout { ..good, lines: [] }) == "the order has no units"
  expect bad_order_text(good, 3) == "the order has more units than max_units, which is 3"

  var cheap_lamp = copy good
  cheap_lamp.lines[1].discount = 5001
  expect bad_order_text(cheap_lamp)
    == "line 1 has a discount that's more than its price, or tax but no units"
  expect bad_order_text(Checkout { ..good, discounts: [7901] })
    == "the discounts are worth more than the order"

  most = Int.max_value()
  expect bad_order_text(Checkout.plain([Line { price: most, quantity: 2 }], []))
    == "the order's prices add up to more than 64 bits hold"
  dearest = Checkout.plain([Line { price: most, quantity: 1 }], [])
  expect bad_order_text(Checkout { ..dearest, shipping_fee: 1 })
    == "the order's total is more than 64 bits hold"
}
