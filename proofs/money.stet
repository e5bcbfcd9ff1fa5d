// Shows that the money in an order's history is what its record says.

part of orders

spec fn is_counted(transfer: Transfer, counting: Counting) -> Bool {
  transfer is :succeeded(_) or (counting == :not_failed and transfer is :pending(_))
}

proof fn a_unit_shows_its_money(order: Order, history: History, n: UnitNumber, counting: Counting) {
  require order.matches(history), n < order.units.size

  spec unit = order.units[n]
  claim history.cents_for(n, :charge, counting)
    == if is_counted(unit.charge, counting) { unit.price.net() } else { 0 }
  claim history.cents_for(n, :refund, counting)
    == if is_counted(unit.refund, counting) { unit.price.net() } else { 0 }

  only_the_latest_counts(unit.charge, :charge, n, history, order.next_payment, counting)
  only_the_latest_counts(unit.refund, :refund, n, history, order.next_payment, counting)
}

proof fn only_the_latest_counts(
  transfer: Transfer,
  task: Task,
  n: UnitNumber,
  history: History,
  limit: Int,
  counting: Counting,
) {
  require is_the_latest(transfer, task, n, history)
  require has_payments_below(history, limit), have_distinct_ids(history.instructions)

  claim history.cents_for(n, task, counting)
    == if is_counted(transfer, counting) { cost_of(history.costs, n) } else { 0 }

  prove every instruction in history.instructions {
    if is_for(instruction, task, n) and history.counts(counting, instruction) {
      id_of(instruction) == transfer.id() and is_counted(transfer, counting)
    }
  }

  at_most_one(
    history.instructions,
    instruction => is_for(instruction, task, n) and history.counts(counting, instruction),
  )
  prove history.cents_for(n, task, counting)
    == cost_of(history.costs, n) * history.instructions.count(
      instruction => is_for(instruction, task, n) and history.counts(counting, instruction)
    )
}
