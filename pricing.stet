// Turns the lines of an order into single units, and spreads its discounts across them.

import decimal

// An amount in the smallest coin of the order's currency.
pub type Cents = Int where it >= 0

// Some units of one product. `price` is for one of them, before discounts.
pub data Line { price: Cents, quantity: Size }

// What one unit costs. `line` is the position of its line in the order.
pub data Price { line: Size, full: Cents, discount: Cents } where discount <= full

// What the customer pays for the unit.
pub fn Price.cost(self) -> Cents { @full - @discount }

// Why an order can't be placed.
pub type BadOrder =
  | no_units
  | too_many_units(max_units: Size)
  // The prices add up to more than a signed 64-bit number holds.
  | subtotal_too_large
  | discount_exceeds_subtotal

pub BadOrder is Shown {
  fn text(self) -> Text {
    match self {
      :no_units => "the order has no units"
      :too_many_units(max_units) => "the order has more units than max_units, which is {max_units}"
      :subtotal_too_large => "the order's prices add up to more than 64 bits hold"
      :discount_exceeds_subtotal => "the discounts are worth more than the order"
    }
  }
}

pub spec fn is_valid(lines: [Line], discounts: [Cents], max_units: Size) -> Bool {
  1 <= lines.sum(line => line.quantity) <= max_units
    and discounts.sum() <= lines.sum(line => line.price * line.quantity) <= Int.max_value()
}

// The unit with this number belongs to the line that it names, and has that line's price.
pub spec fn Price.is_from_its_line(self, number: Int, lines: [Line]) -> Bool {
  @line < lines.size
    and @full == lines[@line].price
    and 0 <= number - lines[..@line].sum(line => line.quantity) < lines[@line].quantity
}

// The unit's share is less than a cent from its exact part, which is `discount * @full / subtotal`.
pub spec fn Price.has_fair_share(self, discount: Int, subtotal: Int) -> Bool {
  subtotal == 0 or -subtotal < @discount * subtotal - discount * @full < subtotal
}

// Returns a price for each unit, line by line. The discounts are added up before they're spread,
// since rounding each one separately could take a cheap unit below zero.
pub fn price_units(lines: [Line], discounts: [Cents], max_units: Size) -> List<Price>
    fails BadOrder {
  claim if succeeds { result.sum(price => price.discount) == discounts.sum() }
  claim if succeeds {
    result.sum(price => price.full) == lines.sum(line => line.price * line.quantity)
  }

  claim if succeeds {
    result.size == lines.sum(line => line.quantity) and every n, price in result {
      price.is_from_its_line(n, lines)
        and price.has_fair_share(discounts.sum(), lines.sum(line => line.price * line.quantity))
    }
  }

  claim succeeds == is_valid(lines, discounts, max_units)

  prices = full_prices(lines, max_units)
  if prices.is_empty() { fail :no_units }

  subtotal = checked_sum(prices.map(price => price.full)) else fail :subtotal_too_large
  discount = checked_sum(discounts) else fail :discount_exceeds_subtotal
  if discount > subtotal { fail :discount_exceeds_subtotal }
  if discount == 0 { return prices }

  weights = prices.map(price => Int(price.full))
  shares = decimal.split_by_weights(discount, weights) else panic("some unit has a price")
  List.filled_by(prices.size, i => Price { ..prices[i], discount: shares[i] })
}

fn full_prices(lines: [Line], max_units: Size) -> List<Price> fails BadOrder {
  claim succeeds == (lines.sum(line => line.quantity) <= max_units)
  claim if succeeds {
    result.size == lines.sum(line => line.quantity)
      and result.sum(price => price.full) == lines.sum(line => line.price * line.quantity)
      and every n, price in result { price.discount == 0 and price.is_from_its_line(n, lines) }
  }

  var prices = List<Price>()
  for index, line in lines {
    invariant prices.size == lines[..index].sum(done => done.quantity)

    if line.quantity > max_units - prices.size { fail :too_many_units(max_units) }
    prices.grow_by(line.quantity, Price { line: index, full: line.price, discount: 0 })
  }

  prices
}

// Returns none if the sum doesn't fit in an Int.
fn checked_sum(amounts: [Cents]) -> Cents? {
  claim (result is none) == (amounts.sum() > Int.max_value())
  claim if result is some(sum) { sum == amounts.sum() }

  var sum = 0
  for amount in amounts { sum = try sum.checked_add(amount) }
  sum
}
