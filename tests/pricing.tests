// Checks how an order is split into units, and which orders are refused.

import ./helpers { dishes, order_after }
import ../pricing { Cents, Checkout, CheckoutLine, Line, Price, price_units }

fn line(price: Cents, quantity: Size = 1) -> Line { Line { price, quantity } }

fn shares(lines: [Line], discounts: [Cents]) -> List<Int> {
  price_units(Checkout.plain(lines, discounts), 100).map(price => Int(price.discount))
}

test "an order's units are numbered line by line" {
  prices = order_after(dishes(), []).units().map(unit => (unit.price.line, unit.price.cost()))
  expect prices == [(0, 959), (0, 960), (1, 480)]
}

test "each line becomes as many units as its quantity" {
  prices = price_units(Checkout.plain([line(500, 2), line(70, 0), line(30)], []), 100)
  expect prices.map(price => (price.line, price.cost())) == [(0, 500), (0, 500), (2, 30)]
}

test "a discount is spread in proportion to the prices" {
  expect shares([line(3000), line(1000), line(0)], [400]) == [300, 100, 0]
}

test "a spare cent goes to the unit that rounding cost most, or else the first" {
  expect shares([line(100), line(200)], [1]) == [0, 1]
  expect shares([line(1000, 3)], [100]) == [34, 33, 33]
}

test "several discounts can't take a unit below zero" {
  expect shares([line(1, 3)], [1, 1, 1]) == [1, 1, 1]
}

test "an order may be free" {
  expect shares([line(0, 2)], [0]) == [0, 0]
  expect shares([line(7), line(9)], [16]) == [7, 9]
}

test "the largest amounts are spread exactly" {
  most = Int.max_value()
  expect shares([line(most - 1), line(1)], [most - 1]) == [most - 2, 1]
}

test "an order that can't be priced is refused" {
  most = Int.max_value()
  expect shares([], []) fails :no_units
  expect shares([line(5, 0)], []) fails :no_units
  expect shares([line(5, 100)], []).size == 100
  expect shares([line(5, 100), line(5)], []) fails :too_many_units(100)
  expect shares([line(5, 1 << 50)], []) fails :too_many_units(100)
  expect shares([line(most), line(1)], []) fails :subtotal_too_large
  expect shares([line(5, 2)], [6, 5]) fails :discount_exceeds_subtotal
  expect shares([line(most)], [most, 1]) fails :discount_exceeds_subtotal
}

test "each share is within a cent of its exact part" (first: u16, rest: [u16; 5], seed: u32) {
  lines = [line(first + 1, 3)] + rest.map(price => line(price))
  subtotal = lines.sum(each_line => each_line.price * each_line.quantity)
  discount = seed % (subtotal + 1)
  for price in price_units(Checkout.plain(lines, [discount]), 100) {
    expect (price.discount * subtotal - discount * price.full).abs() < subtotal
  }
}

fn item(price: Cents, quantity: Size = 1, discount: Cents = 0, tax: Cents = 0) -> CheckoutLine {
  CheckoutLine { price, quantity, discount, tax }
}

fn prices_of(lines: [CheckoutLine], discounts: [Cents]) -> List<Price> {
  price_units(Checkout { lines, discounts, shipping_fee: 0, shipping_tax: 0 }, 100)
}

fn costs(lines: [CheckoutLine], discounts: [Cents]) -> List<Int> {
  prices_of(lines, discounts).map(price => Int(price.cost()))
}

test "a line's discount and tax are split evenly, with spare cents to the earliest" {
  prices = prices_of([item(1000, 3, discount: 100, tax: 218), item(5000, tax: 375)], [500])
  expect prices.map(price => price.line_discount) == [34, 33, 33, 0]
  expect prices.map(price => price.discount) == [61, 61, 61, 317]
  expect prices.map(price => price.tax) == [73, 73, 72, 375]
  expect prices.map(price => price.cost()) == [978, 979, 978, 5058]
}

test "a line's discount stays on its line, and the order's are spread over what's left" {
  lines = [item(2000, discount: 1000), item(80_000)]
  expect costs(lines, []) == [1000, 80_000]
  expect costs(lines, [81]) == [999, 79_920]
  expect costs(lines, [81_000]) == [0, 0]
  expect costs(lines, [81_001]) fails :discount_exceeds_subtotal
}

test "no discount comes off the tax" {
  expect costs([item(5, discount: 5, tax: 2), item(5, tax: 3)], [5]) == [2, 3]
  expect costs([item(5, discount: 5, tax: 2)], [1]) fails :discount_exceeds_subtotal
  expect costs([item(5, discount: 6, tax: 2)], []) fails :bad_line(0)
}

test "the first line with too large a discount, or with tax but no units, is refused" {
  expect costs([item(2000, discount: 2001), item(80_000)], []) fails :bad_line(0)
  expect costs([item(2000, discount: 1000), item(80_000), item(5, 0, tax: 1)], []) fails :bad_line(
    2
  )
  expect costs(
    [item(5, 2, discount: 10), item(5, 0, discount: 1), item(5, discount: 6)],
    [],
  ) fails :bad_line(1)
}

test "a checkout with several faults is refused for the first in a fixed order" {
  most = Int.max_value()
  bad = item(5, 0, tax: 1)
  expect costs([bad, item(most, 101)], []) fails :too_many_units(100)
  expect costs([bad], [1]) fails :no_units
  expect costs([bad, item(most, 2, discount: most)], []) fails :subtotal_too_large
  expect costs([item(5, tax: most), bad], [6]) fails :bad_line(1)
  expect costs([item(5, tax: most), item(0, tax: most)], [6]) fails :discount_exceeds_subtotal
  expect costs([item(5, tax: most), item(0, tax: most)], [5]) fails :total_too_large
}

test "the total only has to fit once the discounts are off" {
  most = Int.max_value()
  expect costs([item(most, tax: 1)], []) fails :total_too_large
  expect costs([item(most, tax: 1)], [1]) == [most]
  expect costs([item(most, discount: most, tax: most)], []) == [most]
}
