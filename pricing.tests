fn line(price: Cents, quantity: Size = 1) -> Line { Line { price, quantity } }

fn shares(lines: [Line], discounts: [Cents]) -> List<Int> {
  price_units(lines, discounts, 100).map(price => Int(price.discount))
}

test "each line becomes as many units as its quantity" {
  prices = price_units([line(500, 2), line(70, 0), line(30)], [], 100)
  expect prices.map(price => (price.line, price.cost())) == [(0, 500), (0, 500), (2, 30)]
}

test "a discount is spread in proportion to the prices" {
  expect shares([line(3000), line(1000), line(0)], [400]) == [300, 100, 0]
}

test "a spare cent goes to the unit that rounding cost most, or else the first" {
  expect shares([line(100), line(200)], [1]) == [0, 1]
  expect shares([line(1000, 3)], [100]) == [34, 33, 33]
}

test "several discounts can't take a unit below zero" {
  expect shares([line(1, 3)], [1, 1, 1]) == [1, 1, 1]
}

test "an order may be free" {
  expect shares([line(0, 2)], [0]) == [0, 0]
  expect shares([line(7), line(9)], [16]) == [7, 9]
}

test "the largest amounts are spread exactly" {
  most = Int.max_value()
  expect shares([line(most - 1), line(1)], [most - 1]) == [most - 2, 1]
}

test "an order that can't be priced is refused" {
  most = Int.max_value()
  expect shares([], []) fails :no_units
  expect shares([line(5, 0)], []) fails :no_units
  expect shares([line(5, 100)], []).size == 100
  expect shares([line(5, 100), line(5)], []) fails :too_many_units(100)
  expect shares([line(5, 1 << 50)], []) fails :too_many_units(100)
  expect shares([line(most), line(1)], []) fails :subtotal_too_large
  expect shares([line(5, 2)], [6, 5]) fails :discount_exceeds_subtotal
  expect shares([line(most)], [most, 1]) fails :discount_exceeds_subtotal
}

test "each share is within a cent of its exact part" (first: u16, rest: [u16; 5], seed: u32) {
  lines = [line(first + 1, 3)] + rest.map(price => line(price))
  subtotal = lines.sum(each_line => each_line.price * each_line.quantity)
  discount = seed % (subtotal + 1)
  for price in price_units(lines, [discount], 100) {
    expect (price.discount * subtotal - discount * price.full).abs() < subtotal
  }
}
