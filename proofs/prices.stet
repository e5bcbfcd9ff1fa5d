// Shows that an order's prices add up, and that no event disturbs them.

part of orders

proof fn the_costs_add_up(units: [Unit]) {
  spec whole = units.sum(unit => unit.price.full) - units.sum(unit => unit.price.line_discount)
  claim units.sum(unit => unit.price.full - unit.price.line_discount) == whole
  claim units.sum(unit => unit.price.cost())
    == whole - units.sum(unit => unit.price.discount) + units.sum(unit => unit.price.tax)
}

proof fn lines_are_in_order(units: [Unit]) {
  require are_priced_by_line(units)

  claim every j, later in units {
    every i in 0..j { units[i].price.line <= later.price.line }
  }

  if units.size > 1 { lines_are_in_order(units[..units.size - 1]) }
}

proof fn prices_keep_their_rules(before: Order, issued: [Unit]) {
  require issued.size == before.units.size
  require every n, unit in before.units { issued[n].price == unit.price }

  claim are_priced_by_line(issued) and pricing.are_even(prices_of(issued))
  claim have_fair_shares(issued, before.discount)

  prove issued.sum(unit => unit.price.full - unit.price.line_discount)
    == before.units.sum(unit => unit.price.full - unit.price.line_discount)
}

proof fn new_units_have_their_prices(prices: [Price], units: [Unit]) {
  require units == prices.map(price => Unit.new(price))

  claim units.map(unit => unit.price) == prices
  claim units.sum(unit => unit.price.full) == prices.sum(price => price.full)
  claim units.sum(unit => unit.price.line_discount) == prices.sum(price => price.line_discount)
  claim units.sum(unit => unit.price.discount) == prices.sum(price => price.discount)
  claim units.sum(unit => unit.price.tax) == prices.sum(price => price.tax)
}
