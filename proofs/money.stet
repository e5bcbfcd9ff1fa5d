// Shows that the money in an order's history is what its record says.

part of orders

spec fn is_counted(transfer: Transfer, counting: Counting) -> Bool {
  transfer is :succeeded(_) or (counting == :not_failed and transfer is :pending(_))
}

proof fn a_unit_shows_its_money(order: Order, history: History, n: UnitNumber, counting: Counting) {
  require order.matches(history), n < order.units.size

  spec unit = order.units[n]
  claim history.cents_for(n, :charge, counting)
    == if is_counted(unit.charge, counting) { unit.price.cost() } else { 0 }
  claim history.cents_for(n, :refund, counting) == refund_on(unit, counting)

  only_the_latest_counts(
    unit.charge,
    :charge,
    :unit(n),
    cost_of(history.costs, n),
    history,
    order.next_payment,
    counting,
  )
  only_the_latest_counts(
    unit.refund,
    :refund,
    :unit(n),
    unit.uncredited(),
    history,
    order.next_payment,
    counting,
  )
  only_the_latest_counts(
    unit.credit.payment(),
    :refund,
    :credit(n),
    unit.credit.cents(),
    history,
    order.next_payment,
    counting,
  )
  a_unit_is_paid_by_item(history, n, counting)
}

proof fn a_unit_is_paid_by_item(history: History, n: UnitNumber, counting: Counting) {
  spec cost = cost_of(history.costs, n)
  claim history.cents_for(n, :charge, counting)
    == paid_for(history, :charge, :unit(n), cost, counting)
  claim history.cents_for(n, :refund, counting)
    == paid_for(history, :refund, :unit(n), cost - history.credit(n), counting)
      + paid_for(history, :refund, :credit(n), history.credit(n), counting)
}

// What an item's payments come to, if it has the same part of each.
spec fn paid_for(history: History, kind: Kind, item: Item, cents: Int, counting: Counting) -> Int {
  history.instructions.sum(
    instruction => if history.covers(instruction, kind, item)
        and history.counts(counting, instruction) {
      cents
    } else {
      0
    }
  )
}

proof fn a_credit_shows_its_money(
  order: Order,
  history: History,
  n: UnitNumber,
  counting: Counting,
) {
  require order.matches(history), n < order.units.size

  spec payment = order.units[n].credit.payment()
  claim history.cents_credited(n, counting)
    == if is_counted(payment, counting) { history.credit(n) } else { 0 }

  a_credit_moves_whole(history, n, counting)
  only_the_latest_counts(
    payment,
    :refund,
    :credit(n),
    history.credit(n),
    history,
    order.next_payment,
    counting,
  )
}

proof fn a_credit_moves_whole(history: History, n: UnitNumber, counting: Counting) {
  require are_well_formed(history.instructions, history)

  claim history.cents_credited(n, counting)
    == paid_for(history, :refund, :credit(n), history.credit(n), counting)
}

proof fn no_refund_is_open(order: Order, history: History, n: UnitNumber) {
  require order.matches(history), n < order.units.size, history.has_no_open_payment()

  spec unit = order.units[n]
  claim unit.refund is :unasked | :succeeded(_)
  claim unit.credit is :absent | :given(_, :succeeded(_))

  prove unit.is_sound() and not unit.calls_for(:refund, order.hold.is_authorized())
  unfold is_the_latest(unit.refund, :refund, :unit(n), history)
  unfold is_the_latest(unit.credit.payment(), :refund, :credit(n), history)
}

proof fn shipping_shows_its_money(order: Order, history: History, counting: Counting) {
  require order.matches(history)

  spec shipping = order.shipping
  claim history.cents_for_shipping(:charge, counting)
    == if is_counted(shipping.charge, counting) { history.shipping } else { 0 }
  claim history.cents_for_shipping(:refund, counting)
    == if is_counted(shipping.refund, counting) { history.shipping } else { 0 }
  claim history.has_given_up_on_shipping() == (shipping.charge is :written_off(_))

  // A payment has all of the shipping or none, so it's counted as a unit would be.
  shipping_moves_whole(history, :charge, counting)
  shipping_moves_whole(history, :refund, counting)
  only_the_latest_counts(
    shipping.charge, :charge, :shipping, history.shipping, history, order.next_payment, counting,
  )
  only_the_latest_counts(
    shipping.refund, :refund, :shipping, history.shipping, history, order.next_payment, counting,
  )
}

proof fn shipping_moves_whole(history: History, kind: Kind, counting: Counting) {
  require are_well_formed(history.instructions, history), kind is :charge | :refund

  claim history.cents_for_shipping(kind, counting)
    == paid_for(history, kind, :shipping, history.shipping, counting)
}

proof fn only_the_latest_counts(
  transfer: Transfer,
  kind: Kind,
  item: Item,
  cost: Int,
  history: History,
  limit: Int,
  counting: Counting,
) {
  require is_the_latest(transfer, kind, item, history)
  require has_payments_below(history, limit), have_distinct_ids(history.instructions)

  claim paid_for(history, kind, item, cost, counting)
    == if is_counted(transfer, counting) { cost } else { 0 }

  // The item's earlier payments were retried, so they failed. And only one payment has this id.
  prove every instruction in history.instructions {
    if history.covers(instruction, kind, item) and history.counts(counting, instruction) {
      id_of(instruction) == transfer.id() and is_counted(transfer, counting)
    }
  }
}

spec fn charges_on(units: [Unit], counting: Counting) -> Int {
  opaque
  units.sum(unit => if is_counted(unit.charge, counting) { unit.price.cost() } else { 0 })
}

spec fn refunds_on(units: [Unit], counting: Counting) -> Int {
  opaque
  units.sum(unit => refund_on(unit, counting))
}

spec fn refund_on(unit: Unit, counting: Counting) -> Int {
  credited = if is_counted(unit.credit.payment(), counting) { unit.credit.cents() } else { 0 }
  credited + if is_counted(unit.refund, counting) { unit.uncredited() } else { 0 }
}

proof fn the_counted_costs_compare(units: [Unit]) {
  require every unit in units { unit.is_sound() }

  spec total = units.sum(unit => unit.price.cost())
  claim charges_on(units, :succeeded) == units.sum(unit => unit.charged())
  claim refunds_on(units, :succeeded) == units.sum(unit => unit.refunded())
  claim charges_on(units, :not_failed) <= total
  claim refunds_on(units, :not_failed) <= charges_on(units, :succeeded)
  claim charges_on(units, :succeeded)
    == total - units.sum(unit => unit.price.cost() - unit.charged())
  claim charges_on(units, :succeeded) == charges_on(units, :not_failed)
    or any unit in units { unit.charge is :pending(_) }
}

proof fn the_units_add_up(order: Order, history: History, counting: Counting) {
  require order.matches(history)

  claim history.cents(:charge, counting) - history.cents_for_shipping(:charge, counting)
    == charges_on(order.units, counting)
  claim history.cents(:refund, counting) - history.cents_for_shipping(:refund, counting)
    == refunds_on(order.units, counting)

  payments_add_up_by_unit(history, :charge, counting)
  payments_add_up_by_unit(history, :refund, counting)
  prove every n, unit in order.units {
    history.cents_for(n, :charge, counting)
        == (if is_counted(unit.charge, counting) { unit.price.cost() } else { 0 })
      and history.cents_for(n, :refund, counting) == refund_on(unit, counting)
  } by {
    a_unit_shows_its_money(order, history, n, counting)
  }
}

proof fn payments_add_up_by_unit(history: History, kind: Kind, counting: Counting) {
  require are_well_formed(history.instructions, history), kind is :charge | :refund

  spec numbers = range_list(0, history.costs.size)
  claim history.cents(kind, counting) - history.cents_for_shipping(kind, counting)
    == numbers.sum(n => history.cents_for(n, kind, counting))

  prove every instruction in history.instructions {
    whole_of(history, instruction, kind, counting)
      == numbers.sum(n => part_of(history, instruction, n, kind, counting))
  } by {
    a_payment_is_its_parts(history, instruction, kind, counting)
  }

  prove history.cents(kind, counting) - history.cents_for_shipping(kind, counting)
    == history.instructions.sum(instruction => whole_of(history, instruction, kind, counting))
  sum_by_rows_or_columns(
    history.instructions,
    numbers,
    (instruction, n) => part_of(history, instruction, n, kind, counting),
    instruction => whole_of(history, instruction, kind, counting),
    n => history.cents_for(n, kind, counting),
  )
}

spec fn whole_of(
  history: History,
  instruction: Instruction,
  kind: Kind,
  counting: Counting,
) -> Int {
  if kind_of(instruction) == kind and history.counts(counting, instruction) {
    cents_of(instruction) - history.shipping_in(instruction)
  } else {
    0
  }
}

spec fn part_of(
  history: History,
  instruction: Instruction,
  n: Int,
  kind: Kind,
  counting: Counting,
) -> Int {
  if is_for(instruction, kind, n) and history.counts(counting, instruction) {
    history.cents_in(instruction, n)
  } else {
    0
  }
}

proof fn a_payment_is_its_parts(
  history: History,
  instruction: Instruction,
  kind: Kind,
  counting: Counting,
) {
  require history.is_well_formed(instruction), kind is :charge | :refund

  claim whole_of(history, instruction, kind, counting)
    == range_list(0, history.costs.size).sum(n => part_of(history, instruction, n, kind, counting))

  each_is_counted_once(units_of(instruction), history, instruction)
}

spec fn cents_if_in(
  numbers: [UnitNumber],
  history: History,
  instruction: Instruction,
  n: Int,
) -> Int {
  if any number in numbers { number == n } { history.cents_in(instruction, n) } else { 0 }
}

proof fn each_is_counted_once(numbers: [UnitNumber], history: History, instruction: Instruction) {
  require every n in numbers { n < history.costs.size }
  require every i in 1..numbers.size { numbers[i - 1] < numbers[i] }

  claim numbers.sum(n => history.cents_in(instruction, n))
    == range_list(0, history.costs.size).sum(n => cents_if_in(numbers, history, instruction, n))

  if numbers.last() is some(last) {
    spec rest = numbers[..numbers.size - 1]
    each_is_counted_once(rest, history, instruction)
    sum_differs_at(
      range_list(0, history.costs.size),
      last,
      n => cents_if_in(numbers, history, instruction, n),
      n => cents_if_in(rest, history, instruction, n),
    )
  }
}

spec fn Order.released(self) -> Int {
  if @hold == :settled { @unpaid() } else { 0 }
}

proof fn a_step_records_the_release(
  before: Order,
  history: History,
  event: Event,
  after: Order,
  instructions: [Instruction],
) {
  require is_step(before, event, after, instructions)
  require released_by(history.instructions) == before.released()

  claim released_by(history.instructions + instructions) == after.released()

  if before.hold == :settled {
    a_settled_hold_leaves_shipping_alone(before, event, after, instructions)
    prove every n, unit in before.units {
      after.units[n].price == unit.price and after.units[n].charged() == unit.charged()
    }

    prove after.released() == before.released()
  }

  prove released_by(instructions) == after.released() - before.released()
}
