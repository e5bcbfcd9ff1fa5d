// Checks that an event changes nothing the second time.

import ./helpers { dishes, order_after }
import ../messages { Event }

test "each event of an order's life can be repeated at any later point" {
  life: List<Event> = [
    :declined,
    :authorized,
    :reserved([0, 1, 2]),
    :cancel_requested([0, 1]),
    :recall_succeeded([0]),
    :recall_failed([1]),
    :shipped([1, 2]),
    :payment_failed(0),
    :retry_requested(0),
    :payment_succeeded(1),
    :returned([1]),
    :payment_succeeded(2),
  ]

  so_far = life[..each(1..=life.size)]
  var order = order_after(dishes(), so_far)
  for event in so_far { expect order.apply(event) == [] }
  expect order == order_after(dishes(), so_far)
}
