// Says when an order's prices are ones that pricing.stet could have given. Each `load` tests that.

part of orders

import ./pricing

spec fn are_priced_by_line(units: [Unit]) -> Bool {
  opaque
  every n in 1..units.size {
    (earlier, later) = (units[n - 1].price, units[n].price)
    earlier.line < later.line or (earlier.line == later.line and earlier.full == later.full)
  }
}

spec fn have_fair_shares(units: [Unit], discount: pricing.Cents) -> Bool {
  opaque
  whole = units.sum(unit => unit.price.full - unit.price.line_discount)
  every unit in units { unit.price.has_fair_share(discount, whole) }
}

spec fn prices_of(units: [Unit]) -> [Price] { units.map(unit => unit.price) }

// Each `load` runs this, so it only compares a unit with the one before it and its line's first.
fn are_split_evenly(units: [Unit]) -> Bool {
  claim if are_priced_by_line(units) { result == pricing.are_even(prices_of(units)) }

  proof if are_priced_by_line(units) { lines_are_in_order(units) }
  var first = 0
  for n in 1..units.size {
    invariant 0 <= first < n
    invariant every i in first..min(n, units.size) {
      units[i].price.line == units[first].price.line
    }

    invariant first == 0 or units[first - 1].price.line != units[first].price.line
    invariant if are_priced_by_line(units) {
      pricing.are_even(prices_of(units[..min(n, units.size)]))
    }

    price = units[n].price
    if price.line != units[first].price.line {
      first = n
    } else if not (price.may_follow(units[n - 1].price) and price.may_follow(units[first].price)) {
      return false
    }
  }

  true
}
