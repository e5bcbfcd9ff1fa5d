// Shows that a line's even parts add up to it.

part of pricing

proof fn no_part_exceeds_the_price(amount: Int, count: Int, position: Int, price: Int) {
  require 0 <= amount <= price * count, 0 <= position < count

  claim dealt(amount, count, position) <= price
}

proof fn parts_are_even(parts: [Part], lines: [CheckoutLine]) {
  require every n, part in parts { part.is_at(n, lines) }

  claim every i, earlier in parts {
    every j, later in parts {
      if i < j and earlier.line == later.line {
        0 <= earlier.line_discount - later.line_discount <= 1 and 0 <= earlier.tax - later.tax <= 1
      }
    }
  }

  prove every n, part in parts {
    line = lines[part.line]
    position = n - lines[..part.line].sum(done => done.quantity)
    part.line_discount
        == line.discount / line.quantity
          + (if position < line.discount % line.quantity { 1 } else { 0 })
      and part.tax
        == line.tax / line.quantity + (if position < line.tax % line.quantity { 1 } else { 0 })
  }
}

proof fn the_first_parts_add_up(parts: [Int], amount: Int, count: Int) {
  require amount >= 0, count > 0, parts.size <= count
  require every position, part in parts { part == dealt(amount, count, position) }

  claim parts.sum() == parts.size * (amount / count) + min(parts.size, amount % count)

  if not parts.is_empty() {
    the_first_parts_add_up(parts[..parts.size - 1], amount, count)
  }
}

// A line with no units has no parts, whatever its discount and tax.
spec fn CheckoutLine.if_any(self, amount: Int) -> Int {
  if @quantity > 0 { amount } else { 0 }
}

spec fn add_up_to(parts: [Part], lines: [CheckoutLine]) -> Bool {
  opaque
  parts.sum(part => part.line_discount) == lines.sum(line => line.if_any(line.discount))
    and parts.sum(part => part.tax) == lines.sum(line => line.if_any(line.tax))
    and every index, line in lines { make_up(parts, index, line) }
}

spec fn make_up(parts: [Part], index: Int, line: CheckoutLine) -> Bool {
  parts.sum(part => if part.line == index { part.line_discount } else { 0 })
      == line.if_any(line.discount)
    and parts.sum(part => if part.line == index { part.tax } else { 0 }) == line.if_any(line.tax)
}

proof fn one_more_line(parts: [Part], added: [Part], lines: [CheckoutLine], line: CheckoutLine) {
  require add_up_to(parts, lines), every part in parts { part.line < lines.size }
  require added.size == line.quantity
  require every position, part in added { part.line == lines.size and part.is_of(line, position) }

  claim add_up_to(parts + added, lines + [line])

  if line.quantity > 0 {
    the_first_parts_add_up(added.map(part => Int(part.line_discount)), line.discount, line.quantity)
    the_first_parts_add_up(added.map(part => Int(part.tax)), line.tax, line.quantity)
  }

  // The new parts add nothing to an earlier line, and the earlier parts nothing to the new one.
  prove every index, each_line in lines + [line] { make_up(parts + added, index, each_line) } by {
    if index < lines.size {
      prove make_up(parts, index, each_line)
      prove added.sum(part => if part.line == index { part.line_discount } else { 0 }) == 0
      prove added.sum(part => if part.line == index { part.tax } else { 0 }) == 0
    } else {
      prove make_up(added, index, line)
      prove parts.sum(part => if part.line == index { part.line_discount } else { 0 }) == 0
      prove parts.sum(part => if part.line == index { part.tax } else { 0 }) == 0
    }
  }
}

proof fn each_cost_fits(parts: [Part], shares: [Int]) {
  require shares.size == parts.size
  require every n, part in parts { shares[n] <= part.full - part.line_discount }

  spec total =
    parts.sum(part => part.full - part.line_discount) - shares.sum() + parts.sum(part => part.tax)
  claim total >= 0
  claim every n, part in parts {
    part.full - part.line_discount - shares[n] + part.tax <= total
  }

  if not parts.is_empty() {
    each_cost_fits(parts[..parts.size - 1], shares[..shares.size - 1])
  }
}

proof fn the_parts_fit(parts: [Part], lines: [CheckoutLine]) {
  require add_up_to(parts, lines), every line in lines { line.is_valid() }
  require every n, part in parts { part.is_at(n, lines) }

  claim every n, part in parts { part.line_discount <= part.full } by {
    spec line = lines[part.line]
    spec position = n - lines[..part.line].sum(done => done.quantity)
    no_part_exceeds_the_price(line.discount, line.quantity, position, line.price)
  }

  claim parts.sum(part => part.line_discount) == lines.sum(line => line.discount)
  claim parts.sum(part => part.tax) == lines.sum(line => line.tax)
  claim 0 <= parts.sum(part => part.full - part.line_discount) <= parts.sum(part => part.full)
  claim parts.sum(part => part.full - part.line_discount)
    == parts.sum(part => part.full) - parts.sum(part => part.line_discount)
}

proof fn prices_add_up_as_their_parts(prices: [Price], parts: [Part], lines: [CheckoutLine]) {
  require add_up_to(parts, lines), every line in lines { line.is_valid() }
  require prices.size == parts.size, every n, price in prices { price.part() == parts[n] }

  claim prices.sum(price => price.full) == parts.sum(part => part.full)
  claim prices.sum(price => price.line_discount) == parts.sum(part => part.line_discount)
  claim prices.sum(price => price.tax) == parts.sum(part => part.tax)
  claim every index, line in lines { line.is_made_up_by(prices, index) } by {
    prove make_up(parts, index, line) and line.is_valid()
  }
}
