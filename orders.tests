test "an order's units are numbered line by line" {
  order =
    Order.place([Line { price: 1000, quantity: 2 }, Line { price: 500, quantity: 1 }], [101], 9)
  expect order.prices().map(price => (price.line, price.net())) == [(0, 959), (0, 960), (1, 480)]
}
