// Turns the lines of an order into single units, and spreads its discounts and tax across them.

part proofs/split

import decimal

// An amount in the smallest coin of the order's currency.
pub type Cents = Int where it >= 0

// Some units of one product. `price` is for one of them, before discounts.
pub data Line { price: Cents, quantity: Size }

// A line as a checkout shows it. `price` is for one unit, and `discount` and `tax` for them all.
pub data CheckoutLine { price: Cents, quantity: Size, discount: Cents, tax: Cents }

// What the customer agreed to pay. `discounts` are those on the whole order.
pub data Checkout {
  lines: List<CheckoutLine>,
  discounts: List<Cents>,
  shipping_fee: Cents,
  shipping_tax: Cents,
}

// Returns a checkout with no line discounts, tax or shipping.
pub fn Checkout.plain(lines: [Line], discounts: [Cents]) -> Checkout {
  Checkout {
    lines: lines.map(line => CheckoutLine {
      price: line.price,
      quantity: line.quantity,
      discount: 0,
      tax: 0,
    }),
    discounts,
    shipping_fee: 0,
    shipping_tax: 0,
  }
}

// What one unit costs.
pub data Price {
  // The position of its line in the order.
  line: Size,
  // Its price before discounts and tax.
  full: Cents,
  // Its part of its line's discount.
  line_discount: Cents,
  // Its share of the order's discounts.
  discount: Cents,
  // Its part of its line's tax.
  tax: Cents,
}
  where discount <= full - line_discount
    and full - line_discount - discount <= Int.max_value() - tax

// What the customer pays for the unit.
pub fn Price.cost(self) -> Cents { @full - @line_discount - @discount + @tax }

// Returns how much tax there is in a part of the unit's cost, rounded down.
pub fn Price.tax_in(self, cents: Cents) -> Cents {
  proved require cents <= @cost()
  claim result == if cents == 0 { 0 } else { @tax * cents / @cost() }

  // Neither this part nor the rest of the cost is less than its tax.
  claim result <= cents and 0 <= @tax - result <= @cost() - cents

  if cents == 0 { return 0 }
  @tax.mul_div(cents, @cost(), :floor) else never
}

// Why an order can't be placed.
pub type BadOrder =
  | no_units
  | too_many_units(max_units: Size)
  // The prices add up to more than a signed 64-bit number holds.
  | subtotal_too_large
  // The line at this position has a discount that's more than its units' prices, or tax but no
  // units.
  | bad_line(Size)
  // The order's discounts are more than the prices that are left after the lines' own.
  | discount_exceeds_subtotal
  // What the customer would pay is more than a signed 64-bit number holds.
  | total_too_large

pub BadOrder is Shown {
  fn text(self) -> Text {
    match self {
      :no_units => "the order has no units"
      :too_many_units(max_units) => "the order has more units than max_units, which is {max_units}"
      :subtotal_too_large => "the order's prices add up to more than 64 bits hold"
      :bad_line(line) =>
        "line {line} has a discount that's more than its price, or tax but no units"
      :discount_exceeds_subtotal => "the discounts are worth more than the order"
      :total_too_large => "the order's total is more than 64 bits hold"
    }
  }
}

pub spec fn Checkout.subtotal(self) -> Int { @lines.sum(line => line.price * line.quantity) }

pub spec fn Checkout.after_line_discounts(self) -> Int {
  @subtotal() - @lines.sum(line => line.discount)
}

pub spec fn Checkout.total(self) -> Int {
  @after_line_discounts()
    - @discounts.sum()
    + @lines.sum(line => line.tax)
    + @shipping_fee
    + @shipping_tax
}

pub spec fn Checkout.is_valid(self, max_units: Size) -> Bool {
  1 <= @lines.sum(line => line.quantity) <= max_units
    and @subtotal() <= Int.max_value()
    and (every line in @lines { line.is_valid() })
    and @discounts.sum() <= @after_line_discounts()
    and @total() <= Int.max_value()
}

spec fn CheckoutLine.is_valid(self) -> Bool {
  @discount <= @price * @quantity and (@quantity > 0 or @tax == 0)
}

// The unit with this number belongs to the line that it names, and has that line's price.
pub spec fn Price.is_from_its_line(self, number: Int, lines: [Line]) -> Bool {
  @line < lines.size
    and @full == lines[@line].price
    and 0 <= number - lines[..@line].sum(line => line.quantity) < lines[@line].quantity
}

// The same holds of a checkout's line, and the unit has its even part of the discount and the tax.
pub spec fn Price.is_part_of_its_line(self, number: Int, lines: [CheckoutLine]) -> Bool {
  @part().is_at(number, lines)
}

spec fn Price.part(self) -> Part {
  Part { line: @line, full: @full, line_discount: @line_discount, tax: @tax }
}

spec fn Part.is_at(self, number: Int, lines: [CheckoutLine]) -> Bool {
  @line < lines.size and @is_of(lines[@line], number - lines[..@line].sum(line => line.quantity))
}

spec fn Part.is_of(self, line: CheckoutLine, position: Int) -> Bool {
  0 <= position < line.quantity
    and @full == line.price
    and @line_discount == dealt(line.discount, line.quantity, position)
    and @tax == dealt(line.tax, line.quantity, position)
}

// What the unit at this position gets, if an amount is dealt out a cent at a time to `count` units.
spec fn dealt(amount: Int, count: Int, position: Int) -> Int {
  opaque
  if count > 0 { (amount + count - 1 - position) / count } else { 0 }
}

// This line, which is at `index`, has just the discount and tax that its own units have together.
pub spec fn CheckoutLine.is_made_up_by(self, prices: [Price], index: Int) -> Bool {
  prices.sum(price => if price.line == index { price.line_discount } else { 0 }) == @discount
    and prices.sum(price => if price.line == index { price.tax } else { 0 }) == @tax
}

// The unit's share is less than a cent from its exact part. `whole` is what all the units' prices
// come to after their line discounts.
pub spec fn Price.has_fair_share(self, discount: Int, whole: Int) -> Bool {
  whole == 0 or -whole < @discount * whole - discount * (@full - @line_discount) < whole
}

// One unit's part of its line. It isn't a Price yet, since its cost may only fit in an Int once the
// order's discounts are off.
data Part { line: Size, full: Cents, line_discount: Cents, tax: Cents }

// Returns a price for each unit, line by line. The order's discounts are added up before they're
// spread, since rounding each one separately could take a cheap unit below zero.
pub fn price_units(checkout: Checkout, max_units: Size) -> List<Price> fails BadOrder {
  claim succeeds == checkout.is_valid(max_units)
  claim never panics
  claim terminates
  claim if succeeds {
    result.sum(price => price.discount) == checkout.discounts.sum()
  }

  claim if succeeds { result.sum(price => price.full) == checkout.subtotal() }
  claim if succeeds {
    result.size == checkout.lines.sum(line => line.quantity) and every n, price in result {
      price.is_part_of_its_line(n, checkout.lines)
        and price.has_fair_share(checkout.discounts.sum(), checkout.after_line_discounts())
    }
  }

  claim if succeeds { are_even(result) }
  claim if succeeds {
    result.sum(price => price.line_discount) == checkout.lines.sum(line => line.discount)
      and result.sum(price => price.tax) == checkout.lines.sum(line => line.tax)
  }

  claim if succeeds {
    every index, line in checkout.lines { line.is_made_up_by(result, index) }
  }

  parts = split_lines(checkout.lines, max_units)
  if parts.is_empty() { fail :no_units }
  if checked_sum(parts.map(part => part.full)) is none { fail :subtotal_too_large }
  if checkout.lines.find_where(line => line.is_bad()) is some(index) { fail :bad_line(index) }

  proof the_parts_fit(parts, checkout.lines)
  whole = parts.sum(part => part.full - part.line_discount)
  discount = checked_sum(checkout.discounts) else fail :discount_exceeds_subtotal
  if discount > whole { fail :discount_exceeds_subtotal }

  tax = checked_sum(checkout.lines.map(line => line.tax)) else fail :total_too_large
  total = i128(whole - discount) + tax + checkout.shipping_fee + checkout.shipping_tax
  if total > Int.max_value() { fail :total_too_large }

  prices = spread(discount, parts)
  proof prices_add_up_as_their_parts(prices, parts, checkout.lines)
  proof parts_are_even(parts, checkout.lines)
  prices
}

// Gives each part its share of the order's discount.
fn spread(discount: Cents, parts: [Part]) -> List<Price> {
  spec whole = parts.sum(part => part.full - part.line_discount)
  proved require discount <= whole, every part in parts { part.line_discount <= part.full }
  proved require whole - discount + parts.sum(part => part.tax) <= Int.max_value()
  claim result.size == parts.size and result.sum(price => price.discount) == discount
  claim every n, price in result {
    price.part() == parts[n] and price.has_fair_share(discount, whole)
  }

  shares = shares_of(discount, parts.map(part => part.full - part.line_discount))
  proof each_cost_fits(parts, shares)
  List.filled_by(parts.size, i => parts[i].with_share(shares[i]))
}

fn shares_of(discount: Cents, weights: [Int]) -> List<Int> {
  spec whole = weights.sum()
  proved require discount <= whole, every weight in weights { weight >= 0 }
  claim result.size == weights.size and result.sum() == discount
  claim every i, share in result { 0 <= share <= weights[i] }
  claim every i, share in result {
    whole == 0 or -whole < share * whole - discount * weights[i] < whole
  }

  if discount == 0 { return List.filled(weights.size, 0) }
  decimal.split_by_weights(discount, weights) else panic("some unit has a price")
}

fn CheckoutLine.is_bad(self) -> Bool {
  @discount > i128(@price) * @quantity or (@quantity == 0 and @tax > 0)
}

fn Part.with_share(self, share: Cents) -> Price {
  proved require 0 <= @full - @line_discount - share <= Int.max_value() - @tax

  Price { line: @line, full: @full, line_discount: @line_discount, discount: share, tax: @tax }
}

fn split_lines(lines: [CheckoutLine], max_units: Size) -> List<Part> fails BadOrder {
  claim succeeds == (lines.sum(line => line.quantity) <= max_units)
  claim if succeeds {
    result.size == lines.sum(line => line.quantity)
      and result.sum(part => part.full) == lines.sum(line => line.price * line.quantity)
      and every n, part in result { part.is_at(n, lines) }
  }

  claim if succeeds { add_up_to(result, lines) }

  var parts = List<Part>()
  for index, line in lines {
    invariant parts.size == lines[..index].sum(done => done.quantity)
    invariant every n, part in parts { part.line < index and part.is_at(n, lines) }
    invariant add_up_to(parts, lines[..index])

    if line.quantity > max_units - parts.size { fail :too_many_units(max_units) }
    spec before = parts
    add_parts(edit parts, line, index)
    proof one_more_line(before, parts[before.size..], lines[..index], line)
  }

  parts
}

fn add_parts(edit parts: List<Part>, line: CheckoutLine, index: Size) {
  claim parts.size == old parts.size + line.quantity and parts[..old parts.size] == old parts
  claim every n in old parts.size..parts.size {
    parts[n].line == index and parts[n].is_of(line, n - old parts.size)
  }

  for position in 0..line.quantity {
    line_discount = even_part(line.discount, line.quantity, position)
    tax = even_part(line.tax, line.quantity, position)
    parts.push(Part { line: index, full: line.price, line_discount, tax })
  }
}

// Returns what the unit at this position gets, when `count` units split an amount evenly. Spare
// cents go to the earliest.
fn even_part(amount: Cents, count: Size, position: Size) -> Cents {
  proved require position < count
  claim result == dealt(amount, count, position)

  amount / count + if position < amount % count { 1 } else { 0 }
}

// Each line's discount and tax are split evenly, with spare cents to the earliest.
pub spec fn are_even(prices: [Price]) -> Bool {
  every i, earlier in prices {
    every j, later in prices {
      if i < j and earlier.line == later.line { later.may_follow(earlier) }
    }
  }
}

// Returns whether an even split could give a line's earlier unit those parts, and this one these.
pub fn Price.may_follow(self, earlier: Price) -> Bool {
  0 <= earlier.line_discount - @line_discount <= 1 and 0 <= earlier.tax - @tax <= 1
}

// Returns none if the sum doesn't fit in an Int.
fn checked_sum(amounts: [Cents]) -> Cents? {
  claim (result is none) == (amounts.sum() > Int.max_value())
  claim if result is some(sum) { sum == amounts.sum() }

  var sum = 0
  for amount in amounts { sum = try sum.checked_add(amount) }
  sum
}
