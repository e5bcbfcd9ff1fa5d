// Checks that `load` takes what `save` could have written, and refuses the rest.

import json { Json, Tree }
import ./helpers { before_checkouts, before_credits, charge, dishes, packed_then, refund }
import ../hold { Hold }
import ../messages { Event, PaymentId }
import ../orders { BadSave, Order }
import ../pricing { Cents, Checkout, CheckoutLine, Line, Price }
import ../shipping { Shipping }
import ../unit { Parcel, Recall, Stock, Unit }
import ../transfer { Transfer }

// An order's fields, with none of its rules.
data Row is Json {
  stet_version: Int = 3,
  units: List<Unit>,
  discount: Int = 0,
  shipping: Shipping = Shipping.new(0, 0),
  hold: Hold,
  next_payment: Int,
}

fn is_loaded(saved: Str) -> Bool {
  _ = Order.load(saved) catch BadSave(_) { return false }
  true
}

// Also checks that each old layout gets the same answer, if the row can be written in it.
fn loads(row: Row) -> Bool {
  saved = json.encode(row)
  answer = is_loaded(saved)
  if row.units.any(unit => unit.credit != :absent) { return answer }

  expect is_loaded(before_credits(saved)) == answer
  if row.shipping == Shipping.new(0, 0)
      and row.units.all(unit => unit.price.line_discount == 0 and unit.price.tax == 0) {
    expect is_loaded(before_checkouts(saved)) == answer
  }

  answer
}

fn plain_price(line: Size, full: Cents, discount: Cents) -> Price {
  Price { line, full, line_discount: 0, discount, tax: 0 }
}

fn unit_at(
  parcel: Parcel,
  charge: Transfer,
  refund: Transfer = :unasked,
  cents: Cents = 5,
) -> Unit {
  price = plain_price(0, cents, 0)
  Unit { ..Unit.new(price), stock: :reserved, parcel, charge, refund }
}

// An order that has issued payments 0 to 2, and still has a unit to charge.
fn beside_a_packed_unit(units: List<Unit>) -> Row {
  Row { units: units + [unit_at(:packing, :unasked)], hold: :held, next_payment: 3 }
}

test "a row is saved in just this layout" {
  line = CheckoutLine { price: 1000, quantity: 1, discount: 0, tax: 80 }
  checkout = Checkout { lines: [line], discounts: [], shipping_fee: 0, shipping_tax: 0 }
  var order = packed_then(checkout, [])
  expect order.apply(:shipped([0])) == [charge(0, [0], 1080, 80, 0)]
  expect order.apply(:payment_succeeded(0)) == []
  expect order.apply(:credit_requested(0, 300)) == [refund(1, [0], 300, 22, 0)]
  expect order.save()
    == `{"stet_version":3,"units":[{"price":{"line":0,"full":1000,"line_discount":0,"discount":0,`
      + `"tax":80},"stock":"reserved","parcel":"shipped","is_unwanted":false,"recall":"unasked",`
      + `"charge":{"succeeded":0},"refund":"unasked","credit":{"given":[300,{"pending":1}]}}],`
      + `"discount":0,"shipping":{"fee":0,"tax":0,"charge":"unasked","refund":"unasked"},`
      + `"hold":"settled","next_payment":2}`
}

test "an order with no units isn't loaded" {
  expect not loads(Row { units: [], hold: each(Hold.all), next_payment: 0 })
}

test "the units in one charge have to show the same result, however far apart they are" {
  results = [Transfer.pending(1), :failed(1), :succeeded(1), :written_off(1)]
  (first, last) = (results[each(0..4)], results[each(0..4)])
  charges = [first, :pending(2), :pending(0), last]
  row = beside_a_packed_unit(charges.map(charge => unit_at(:shipped, charge)))
  expect loads(row) == (first == last)
}

test "the units in one refund have to show the same result" {
  results = [Transfer.pending(1), :failed(1), :succeeded(1)]
  (first, last) = (results[each(0..3)], results[each(0..3)])
  refunds = [first, :pending(2), last]
  row = beside_a_packed_unit(refunds.map(refund => unit_at(:returned, :succeeded(0), refund)))
  expect loads(row) == (first == last)
}

test "a refund can't have the id of another unit's charge" {
  id = each(1, 2)
  units = [unit_at(:shipped, :pending(1)), unit_at(:returned, :succeeded(0), :pending(id))]
  expect loads(beside_a_packed_unit(units)) == (id == 2)
}

test "a refund has to be later than its own charge" {
  id = each(0, 1, 2)
  units = [unit_at(:returned, :succeeded(1), :succeeded(id))]
  expect loads(beside_a_packed_unit(units)) == (id == 2)
}

// Returning such a unit used to issue a refund of 0 cents.
test "a free unit can't have been charged" {
  cents = each(0, 5)
  units = [unit_at(:shipped, :succeeded(0), cents: cents)]
  expect loads(Row { units, hold: :settled, next_payment: 1 }) == (cents > 0)
}

test "an order that has shipped nothing can't have issued a payment" {
  expect not loads(beside_a_packed_unit([]))
}

fn is_loaded_with(prices: [(Size, Cents, Cents)]) -> Bool {
  units = prices.map(((line, full, discount)) => Unit.new(plain_price(line, full, discount)))
  loads(Row { units, discount: prices.sum(price => price.2), hold: :awaited, next_payment: 0 })
}

test "units have to come line by line, with one price for each line" {
  expect is_loaded_with([(0, 5, 0), (0, 5, 0), (2, 7, 0)])
  expect not is_loaded_with([(0, 5, 0), (2, 7, 0), (0, 5, 0)])
  expect not is_loaded_with([(0, 5, 0), (0, 7, 0)])
}

test "a discount can't be moved from one unit to another" {
  expect is_loaded_with([(0, 100, 5), (0, 100, 5)])
  expect not is_loaded_with([(0, 100, 6), (0, 100, 4)])
}

// Takes the line discount, the order share and the tax of each unit, which are all priced at 100.
fn is_loaded_with_parts(lines: [Size], parts: [(Cents, Cents, Cents)]) -> Bool {
  units = List.filled_by(parts.size, n => {
    (line_discount, discount, tax) = parts[n]
    Unit.new(Price { line: lines[n], full: 100, line_discount, discount, tax })
  })

  loads(Row { units, discount: parts.sum(part => part.1), hold: :awaited, next_payment: 0 })
}

test "a line's discount and tax have to be split evenly, with spare cents to the earliest" {
  (a, b, c) = (each(0..3), each(0..3), each(0..3))
  sum = a + b + c
  is_even = (a, b, c) == ((sum + 2) / 3, (sum + 1) / 3, sum / 3)
  expect is_loaded_with_parts([0, 1, 1, 1], [(9, 0, 9), (a, 0, 0), (b, 0, 0), (c, 0, 0)]) == is_even
  expect is_loaded_with_parts([0, 0, 0, 1], [(0, 0, a), (0, 0, b), (0, 0, c), (9, 0, 9)]) == is_even
}

test "the order's discount has to be spread by the prices after line discounts" {
  expect is_loaded_with_parts([0, 1], [(50, 10, 0), (0, 20, 0)])
  expect not is_loaded_with_parts([0, 1], [(50, 15, 0), (0, 15, 0)])
}

test "the total has to fit with its tax" {
  spare = Int.max_value() - 200
  expect is_loaded_with_parts([0, 1], [(0, 0, spare), (0, 0, 0)])
  expect not is_loaded_with_parts([0, 1], [(0, 0, spare), (0, 0, 1)])
}

test "the largest amounts load" {
  most = Int.max_value()
  lines = [Line { price: most - 1, quantity: 1 }, Line { price: 1, quantity: 1 }]
  saved = Order.place(lines, [each(1, most - 1, most)], 2).save()
  expect Order.load(saved).save() == saved
  expect not is_loaded_with([(0, most, most), (0, most, 0), (0, most, 0)])
}

// Returns what earlier versions saved for one unit, after a return that's now refused.
fn rows_with_an_old_return(cents: Cents) -> List<Text> {
  unscanned = unit_at(:returned, :unasked, cents: cents)
  recalled = Unit { ..unscanned, is_unwanted: true, recall: :pending }
  stopped = Unit { ..recalled, stock: :released, recall: :succeeded }
  uncharged = [unscanned, recalled, stopped]
  var rows = uncharged.map(unit => Row { units: [unit], hold: :settled, next_payment: 0 })
  charged = Unit { ..stopped, charge: :pending(0) }
  if cents > 0 {
    rows.push(Row { units: [charged], hold: :held, next_payment: 1 })
  }

  rows.map(row => json.encode(row))
}

// Returns all that an order of one unit can be saved as, whichever version placed it. A retry is
// left out, since it only leads to the same states under other ids.
fn reachable_rows(cents: Cents, shipping_fee: Cents = 0) -> Set<Text> {
  events: List<Event> = [
    :authorized,
    :declined,
    :reserved([0]),
    :out_of_stock([0]),
    :shipped([0]),
    :lost([0]),
    :returned([0]),
    :cancel_requested([0]),
    :recall_succeeded([0]),
    :recall_failed([0]),
    :credit_requested(0, 2),
    :credit_requested(0, 5),
    :payment_succeeded(0),
    :payment_failed(0),
    :payment_succeeded(1),
    :payment_failed(1),
    :payment_succeeded(2),
    :payment_failed(2),
    :written_off(0),
    :written_off(1),
    :written_off(2),
  ]

  var seen = Set<Text>()
  line = CheckoutLine { price: cents, quantity: 1, discount: 0, tax: 0 }
  checkout = Checkout { lines: [line], discounts: [], shipping_fee, shipping_tax: 0 }
  var waiting: List<Text> = [Order.from_checkout(checkout, 1).save()]
  if shipping_fee == 0 { waiting.append(rows_with_an_old_return(cents)) }
  while waiting.pop() is some(saved) {
    if seen.has(saved) { continue }
    seen.add(saved)
    for event in events {
      var order = Order.load(saved)
      _ = order.apply(event) catch _ { continue }
      waiting.push(order.save())
    }
  }

  seen
}

fn transfers_with(id: PaymentId) -> List<Transfer> {
  [:unasked, :pending(id), :failed(id), :succeeded(id), :written_off(id)]
}

test "an order of one unit loads just if some events lead to it" {
  cents = each(0, 5)
  hold = each(Hold.all)
  reachable = reachable_rows(cents)
  for stock in Stock.all {
    for parcel in Parcel.all {
      for recall in Recall.all {
        for charge in transfers_with(0) {
          for refund in transfers_with(1) {
            for is_unwanted in [false, true] {
              unit = Unit { ..unit_at(parcel, charge, refund, cents), stock, recall, is_unwanted }
              next_payment = [charge, refund].count(transfer => transfer != :unasked)
              row = Row { units: [unit], hold, next_payment }
              expect loads(row) == reachable.has(json.encode(row))
            }
          }
        }
      }
    }
  }
}

test "an order of one credited unit loads just if some events lead to it" {
  cents = each(0, 2, 5)
  hold = each(Hold.all)
  reachable = reachable_rows(5)
  for saved in reachable {
    [uncredited] = json.decode<Row>(saved).units else panic("the order has one unit")
    if uncredited.credit != :absent { continue }
    for payment in transfers_with(1) {
      for refund in transfers_with(2) {
        unit = Unit { ..uncredited, refund, credit: :given(cents, payment) }
        next_payment = [unit.charge, payment, refund].count(transfer => transfer != :unasked)
        row = Row { units: [unit], hold, next_payment }
        expect loads(row) == reachable.has(json.encode(row))
      }
    }
  }
}

fn credited(charge: PaymentId, credit: PaymentId) -> Unit {
  Unit { ..unit_at(:shipped, :succeeded(charge)), credit: :given(2, :succeeded(credit)) }
}

test "a credit has to have been issued after its charge, with an id that nothing else has" {
  id = each(0..10)
  kept = [credited(1, 3), unit_at(:shipped, :succeeded(4)), credited(1, 2), credited(1, id)]
  units = kept.map(unit => Unit { ..unit, parcel: :returned, refund: :succeeded(5) })
  shipping = shipping_at(:succeeded(6), :succeeded(7))
  expect loads(Row { units, shipping, hold: :settled, next_payment: 9 }) == (id == 8)
}

test "a credit of more than its unit cost isn't loaded" {
  cents = each(5, 6)
  saved = json.encode(beside_a_packed_unit([credited(0, 1)]))
  expect is_loaded(saved.replace("[2,", "[{cents},")) == (cents == 5)
}

fn shipping_at(charge: Transfer, refund: Transfer = :unasked) -> Shipping {
  Shipping { fee: 3, tax: 1, charge, refund }
}

test "beside a free unit, shipping loads just if some events lead to it" {
  fee = each(0, 3)
  hold = each(Hold.all)
  reachable = reachable_rows(0, fee)
  for saved in reachable {
    units = json.decode<Row>(saved).units
    for charge in transfers_with(0) {
      for refund in transfers_with(1) {
        next_payment = [charge, refund].count(transfer => transfer != :unasked)
        row = Row { units, shipping: Shipping { fee, tax: 0, charge, refund }, hold, next_payment }
        expect loads(row) == reachable.has(json.encode(row))
      }
    }
  }
}

test "shipping has to show the same result as the units in its payment" {
  (ours, theirs) = (each(1..4), each(1..4))
  charges = transfers_with(1)
  charged = beside_a_packed_unit([unit_at(:shipped, charges[theirs])])
  expect loads(Row { ..charged, shipping: shipping_at(charges[ours]) }) == (ours == theirs)

  refunds = transfers_with(2)
  units = [unit_at(:returned, :succeeded(0), refunds[theirs])]
  shipping = shipping_at(:succeeded(0), refunds[ours])
  expect loads(Row { units, shipping, hold: :settled, next_payment: 3 }) == (ours == theirs)
}

test "shipping's charge has to have been issued, and can't be a unit's refund" {
  id = each(1, 2, 3)
  row = beside_a_packed_unit([unit_at(:returned, :succeeded(1), :succeeded(2))])
  expect loads(Row { ..row, shipping: shipping_at(:succeeded(id)) }) == (id == 1)
}

test "shipping's refund has to have been issued after its charge, and can't be a unit's charge" {
  id = each(0..5)
  units = [unit_at(:returned, :succeeded(2), :succeeded(3))]
  shipping = shipping_at(:succeeded(1), :succeeded(id))
  expect loads(Row { units, shipping, hold: :settled, next_payment: 4 }) == (id == 3)
}

test "the total has to fit with its shipping" {
  spare = each(3, 4)
  units = [Unit.new(plain_price(0, Int.max_value() - spare, 0))]
  row = Row { units, shipping: shipping_at(:unasked), hold: :awaited, next_payment: 0 }
  expect loads(row) == (spare == 4)
  expect not is_loaded(json.encode(row).replace(`"fee":3`, `"fee":9223372036854775807`))
}

test "a row that has lost a cancellation isn't loaded" {
  var order = Order.place([Line { price: 1000, quantity: 2 }], [], 2)
  for event in [Event.authorized, :cancel_requested([0])] { _ = order.apply(event) }
  expect Order.load(order.save().replace(`"is_unwanted":true,`, "")) fails BadSave { .. }
}

test "a row that has lost a charge isn't loaded" {
  var order = Order.place([Line { price: 1000, quantity: 2 }], [], 2)
  for event in [Event.authorized, :reserved([0]), :shipped([0]), :returned([0])] {
    _ = order.apply(event)
  }

  expect Order.load(order.save().replace(`"charge":{"pending":0},`, "")) fails BadSave { .. }
}

// Returns each way to remove one member or item, at any depth, or to replace a value with null.
fn with_one_loss(tree: Tree) -> List<Tree> {
  var trees: List<Tree> = [:null]
  match tree {
    :object(fields) => for i, name in fields.names {
      var damaged = tree
      for value in with_one_loss(fields.values[i]) {
        _ = damaged.put(name, value)
        trees.push(damaged)
      }

      _ = damaged.remove(name)
      trees.push(damaged)
    }
    :list(items) => for i, item in items {
      for value in with_one_loss(item) { trees.push(:list(items[..i] + [value] + items[i + 1..])) }
      trees.push(:list(items[..i] + items[i + 1..]))
    }
    else => {}
  }

  trees
}

test "whatever a row has lost, load doesn't make it up" {
  (version, shipping_fee) = each((1, 0), (2, 0), (2, 3), (3, 0), (3, 3))
  for saved in reachable_rows(5, shipping_fee) {
    if version < 3 and saved.contains("given") { continue }  // Those layouts can't hold a credit.
    layouts = [before_checkouts(saved), before_credits(saved), saved]
    tree = json.parse(layouts[version - 1]).tree()
    expect Order.load(tree.json()).save() == saved
    for damaged in with_one_loss(tree) { expect Order.load(damaged.json()) fails BadSave { .. } }
  }
}

test "a loaded order carries on where it was saved" {
  var order = Order.load(packed_then(dishes(), [:shipped([0]), :returned([0])]).save())
  expect order.apply(:shipped([0])) == []
  expect order.apply(:payment_succeeded(0)) == [refund(1, [0], 959)]
}

test "a saved order that's damaged or breaks a rule isn't loaded" {
  saved = packed_then(dishes(), [:shipped([0])]).save()
  (good, bad) = each(
    ("]", ""),
    (`"discount":41`, `"discount":42`),
    (`"parcel":"shipped"`, `"parcel":"packing"`),
    (`"refund":"unasked"`, `"refund":{"pending":0}`),
    (`{"pending":0}`, `"unasked"`),
    (`"next_payment":1`, `"next_payment":0`),
    (`"held"`, `"settled"`),
    (`"held"`, `"awaited"`),
    (`"hold"`, `"surprise":1,"hold"`),
  )
  expect saved.contains(good)
  expect Order.load(saved.replace(good, bad)) fails BadSave { .. }
}
