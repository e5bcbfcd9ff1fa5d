// Follows each unit of a shop order, and says what to reserve, ship, recall, charge or refund.

import ./pricing { BadOrder, Cents, Line, Price }

// One order. Its units are numbered from 0, line by line.
pub type Order { prices: List<Price>, discount: Cents }
  // **Exact discount.**
  claim @prices.sum(price => price.discount) == @discount

// Starts an order. Each unit takes memory, so `max_units` is the most that the caller will accept.
export fn Order.place(lines: [Line], discounts: [Cents], max_units: Size) -> Order fails BadOrder {
  claim if succeeds { result.discount == discounts.sum() }

  prices = pricing.price_units(lines, discounts, max_units)
  Order { prices, discount: discounts.sum() }
}

export fn Order.prices(self) -> List<Price> { @prices }
