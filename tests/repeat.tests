// Checks what happens when events are reported again.

import ./helpers { charge, dishes, mugs_and_lamp, order_after, packed_then }
import ../messages { Event }
import ../orders { Order }

test "each event of an order's life can be repeated at any later point" {
  life: List<Event> = [
    :declined,
    :authorized,
    :reserved([0, 1, 2]),
    :cancel_requested([0, 1]),
    :recall_succeeded([0]),
    :recall_failed([1]),
    :shipped([1, 2]),
    :payment_failed(0),
    :retry_requested(0),
    :payment_succeeded(1),
    :returned([1]),
    :payment_succeeded(2),
  ]

  so_far = life[..each(1..=life.size)]
  var order = order_after(dishes(), so_far)
  for event in so_far { expect order.apply(event) == [] }
  expect order == order_after(dishes(), so_far)
}

test "a replay in another order gives the same payment ids to other amounts" {
  var order = packed_then(mugs_and_lamp(), [])
  backup = order.save()
  expect order.apply(:shipped([0])) == [charge(0, [0], 1625, 121, 599)]
  expect order.apply(:shipped([3])) == [charge(1, [3], 5058, 375, 0)]

  order = Order.load(backup)
  expect order.apply(:shipped([3])) == [charge(0, [3], 5705, 423, 599)]
  expect order.apply(:shipped([0])) == [charge(1, [0], 978, 73, 0)]
}
