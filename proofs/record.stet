// Says how an order's record stands for its history, and shows that each step keeps it so. The
// rules in life.stet are proved from that.

part of orders

pub spec fn Order.matches(self, history: History) -> Bool {
  history.costs == @costs()
    and history.shipping == @shipping_cost()
    and @hold.is_authorized() == history.events.has(:authorized)
    and (@hold != :awaited) == (history.events.has(:authorized) or history.events.has(:declined))
    and has_payments_below(history, @next_payment)
    and have_distinct_ids(history.instructions)
    and are_well_formed(history.instructions, history.costs, history.shipping)
    and released_by(history.instructions) == @released()
    and is_the_latest(@shipping.charge, :charge, :shipping, history)
    and is_the_latest(@shipping.refund, :refund, :shipping, history)
    and every n, unit in @units {
      has_the_news(unit, n, history)
        and has_the_asks(unit, n, history)
        and is_the_latest(unit.charge, :charge, :unit(n), history)
        and is_the_latest(unit.refund, :refund, :unit(n), history)
    }
}

pub spec fn Order.costs(self) -> [Int] { @units.map(unit => unit.price.cost()) }

pub spec fn Order.shipping_cost(self) -> Int { @shipping.fee + @shipping.tax }

// Each id below the limit was issued, and has at most one result. No other id has been used.
spec fn has_payments_below(history: History, limit: Int) -> Bool {
  opaque
  every id: PaymentId {
    history.has_issued(id) == (id < limit)
      and (id < limit or not (history.has_succeeded(id) or history.has_failed(id)))
      and not (history.has_succeeded(id) and history.has_failed(id))
      and (history.has_failed(id) or not history.was_retried(id))
      and (not history.was_written_off(id)
        or (history.has_failed(id) and not history.was_retried(id)))
  }
}

spec fn are_well_formed(instructions: [Instruction], costs: [Int], shipping: Int) -> Bool {
  opaque
  every instruction in instructions { is_well_formed(instruction, costs, shipping) }
}

spec fn have_distinct_ids(instructions: [Instruction]) -> Bool {
  opaque
  every i, first in instructions {
    every j, second in instructions {
      if i != j and id_of(first) is not none { id_of(first) != id_of(second) }
    }
  }
}

// The transfer is the item's one payment of this kind that hasn't been retried, if it has one.
spec fn is_the_latest(transfer: Transfer, task: Task, item: Item, history: History) -> Bool {
  opaque
  (every instruction in history.instructions {
    if history.covers(instruction, task, item) and id_of(instruction) is some(id) {
      history.was_retried(id) or transfer.id() == id
    }
  })
    and if transfer.id() is some(id) {
      (any instruction in history.instructions {
        history.covers(instruction, task, item) and id_of(instruction) == id
      })
        and (transfer is :succeeded(_)) == history.has_succeeded(id)
        and (transfer is :failed(_) | :written_off(_)) == history.has_failed(id)
        and (transfer is :written_off(_)) == history.was_written_off(id)
        and not history.was_retried(id)
    } else {
      true
    }
}

spec fn has_the_news(unit: Unit, n: UnitNumber, history: History) -> Bool {
  opaque
  history.was_told(:reserved, n) == (unit.stock is :reserved | :released)
    and history.was_told(:out_of_stock, n) == (unit.stock == :unavailable)
    and (history.was_told(:shipped, n) or history.was_told(:returned, n))
      == (unit.parcel is :shipped | :returned)
    and history.was_told(:returned, n) == (unit.parcel == :returned)
    and history.was_told(:lost, n) == (unit.parcel == :lost)
    and history.was_told(:cancel_requested, n) == unit.is_unwanted
    and history.was_told(:recall_succeeded, n) == (unit.recall == :succeeded)
    and history.was_told(:recall_failed, n) == (unit.recall == :failed)
}

spec fn has_the_asks(unit: Unit, n: UnitNumber, history: History) -> Bool {
  opaque
  history.times_asked(:reserve, n) == one_if(unit.stock != :unasked)
    and history.times_asked(:ship, n) == one_if(unit.parcel != :unasked)
    and history.times_asked(:recall, n) == one_if(unit.recall != :unasked)
    and history.times_asked(:release_stock, n) == one_if(unit.stock == :released)
}

spec fn one_if(is_true: Bool) -> Int {
  if is_true { 1 } else { 0 }
}

pub proof fn a_step_keeps_the_match(
  before: Order,
  history: History,
  event: Event,
  after: Order,
  instructions: [Instruction],
) {
  require before.matches(history), is_step(before, event, after, instructions)

  claim after.matches(history.then(event, instructions))

  spec later = history.then(event, instructions)
  just_the_true_events_are_accepted(before, history, event)
  a_step_uses_the_next_ids(before, history, event, after, instructions)
  a_step_is_well_formed(before, event, after, instructions)
  a_step_records_the_release(before, history, event, after, instructions)
  a_step_records_the_shipping(before, history, event, after, instructions)
  prove after.costs() == before.costs()
  prove every n, unit in after.units { has_the_news(unit, n, later) } by {
    a_step_records_the_news(before, history, event, after, instructions, n)
  }

  prove every n, unit in after.units { has_the_asks(unit, n, later) } by {
    a_step_records_the_asks(before, history, event, after, instructions, n)
  }

  prove every n, unit in after.units {
    is_the_latest(unit.charge, :charge, :unit(n), later)
      and is_the_latest(unit.refund, :refund, :unit(n), later)
  } by {
    a_step_records_the_payments(before, history, event, after, instructions, n)
  }
}

proof fn a_step_records_the_news(
  before: Order,
  history: History,
  event: Event,
  after: Order,
  instructions: [Instruction],
  n: UnitNumber,
) {
  require is_step(before, event, after, instructions), n < before.units.size
  require has_the_news(before.units[n], n, history)

  claim has_the_news(after.units[n], n, history.then(event, instructions))

  prove every news: News {
    history.then(event, instructions).was_told(news, n)
      == (history.was_told(news, n) or tells(event, news, n))
  }

  prove if event.units().has(n) { before.units[n].refusal(n, event) is none }
}

proof fn a_step_records_the_asks(
  before: Order,
  history: History,
  event: Event,
  after: Order,
  instructions: [Instruction],
  n: UnitNumber,
) {
  require is_step(before, event, after, instructions), n < before.units.size
  require has_the_asks(before.units[n], n, history)

  claim has_the_asks(after.units[n], n, history.then(event, instructions))

  prove every task: Task {
    history.then(event, instructions).times_asked(task, n)
      == history.times_asked(task, n)
        + one_if(heard(before.units, event)[n].needs(task, after.hold.is_authorized()))
  } by {
    a_step_asks_once(before, event, after, instructions, task, n)
  }
}

proof fn only_what_is_needed_is_asked(
  before: Order,
  event: Event,
  after: Order,
  instructions: [Instruction],
  task: Task,
  n: UnitNumber,
) {
  require is_step(before, event, after, instructions)
  require any instruction in instructions { is_for(instruction, task, n) }

  claim n < before.units.size and n < after.units.size and {
    unit = after.units[n]
    unit.parcel != :lost and match task {
      :reserve => after.hold.is_authorized() and not unit.is_unwanted
      :ship => unit.stock == :reserved and not unit.is_unwanted
      :recall => before.units[n].parcel != :unasked and unit.is_unwanted
      :release_stock => unit.stock == :released and unit.parcel != :returned
      :charge =>
        unit.parcel == :shipped and unit.recall != :succeeded and unit.charge is :pending(_)
      :refund =>
        (unit.parcel == :returned or unit.recall == :succeeded) and unit.charge is :succeeded(_)
    }
  }

  prove n < before.units.size
    and heard(before.units, event)[n].needs(task, after.hold.is_authorized())
}

proof fn a_step_asks_once(
  before: Order,
  event: Event,
  after: Order,
  instructions: [Instruction],
  task: Task,
  n: UnitNumber,
) {
  require is_step(before, event, after, instructions), n < before.units.size

  claim instructions.count(instruction => is_for(instruction, task, n))
    == one_if(heard(before.units, event)[n].needs(task, after.hold.is_authorized()))

  at_most_one(instructions, instruction => is_for(instruction, task, n))
}

proof fn at_most_one(instructions: [Instruction], is_counted: fn(Instruction) -> Bool) {
  require every i, first in instructions {
    every j, second in instructions {
      if is_counted(first) and is_counted(second) { i == j }
    }
  }

  claim instructions.count(is_counted)
    == one_if(any instruction in instructions { is_counted(instruction) })
}

proof fn a_payment_shows_its_result(order: Order, history: History, id: PaymentId) {
  require order.matches(history)

  claim order.has_transfer(:succeeded(id)) == history.has_succeeded(id)
  claim order.has_transfer(:pending(id))
    == (history.has_issued(id) and not history.has_succeeded(id) and not history.has_failed(id))
  claim order.has_transfer(:written_off(id)) == history.was_written_off(id)
  claim order.has_charge(id) == (history.is_charge(id) and not history.was_retried(id))

  if history.instructions.first_where(instruction => id_of(instruction) == id)
      is some(instruction) {
    prove is_well_formed(instruction, history.costs, history.shipping)
    if dispatch.units_of(instruction).first() is some(n) {
      prove n < order.units.size
      prove is_for(instruction, :charge, n) or is_for(instruction, :refund, n)
      prove history.was_retried(id)
        or order.units[n].charge.id() == id
        or order.units[n].refund.id() == id
    } else {
      prove history.was_retried(id)
        or order.shipping.charge.id() == id
        or order.shipping.refund.id() == id
    }
  }
}

proof fn a_step_uses_the_next_ids(
  before: Order,
  history: History,
  event: Event,
  after: Order,
  instructions: [Instruction],
) {
  require is_step(before, event, after, instructions), history.allows(event)
  require has_payments_below(history, before.next_payment), have_distinct_ids(history.instructions)

  claim has_payments_below(history.then(event, instructions), after.next_payment)
  claim have_distinct_ids(history.instructions + instructions)

  no_id_is_skipped(before, event, after, instructions)
  no_payment_is_issued_twice(before, event, after, instructions)
  prove every instruction in history.instructions {
    if id_of(instruction) is some(id) { history.has_issued(id) and id < before.next_payment }
  }
}

proof fn no_id_is_skipped(before: Order, event: Event, after: Order, instructions: [Instruction]) {
  require is_step(before, event, after, instructions)

  claim every id: PaymentId {
    (any instruction in instructions { id_of(instruction) == id })
      == (before.next_payment <= id < after.next_payment)
  }

  spec first = before.next_payment
  no_payment_is_issued_twice(before, event, after, instructions)
  prove after.next_payment <= first + 2
  prove after.next_payment <= first
    or any instruction in instructions { id_of(instruction) == first }
  prove after.next_payment <= first + 1 or any instruction in instructions {
    instruction is :refund(payment) and payment.id == first + 1
  }
}

proof fn a_step_is_well_formed(
  before: Order,
  event: Event,
  after: Order,
  instructions: [Instruction],
) {
  require is_step(before, event, after, instructions)

  claim are_well_formed(instructions, before.costs(), before.shipping.cost())

  spec units = heard(before.units, event)
  shipping_is_carried_when_due(before, event, after, instructions)
  prove every instruction in instructions {
    is_well_formed(instruction, before.costs(), before.shipping.cost())
  } by {
    if instruction is :charge(payment) | :refund(payment) {
      prove every n in payment.units { n < units.size and cost_of(before.costs(), n) > 0 } by {
        prove n < units.size and (units[n].needs(:charge, true) or units[n].needs(:refund, true))
        prove before.units[n].is_sound()
        prove before.units[n].price.cost() > 0
      }

      prove payment.units.is_empty() or payment.units.sum(n => cost_of(before.costs(), n)) > 0
      unfold shipping_in(instruction, before.costs())
      prove payment.cents > 0
    }
  }
}

proof fn shipping_is_carried_when_due(
  before: Order,
  event: Event,
  after: Order,
  instructions: [Instruction],
) {
  require is_step(before, event, after, instructions)

  spec shipping = before.shipping.after(event)
  spec delivery = Delivery.of(after.units)
  claim every instruction in instructions {
    if instruction is :charge(_) | :refund(_) and dispatch.task_of(instruction) is some(task) {
      shipping_in(instruction, before.costs())
        == if shipping.needs(task, delivery) { shipping.cost() } else { 0 }
    }
  }

  spec units = heard(before.units, event)
  spec costs = before.costs()

  prove every instruction in instructions {
    if instruction is :charge(payment) | :refund(payment)
        and dispatch.task_of(instruction) is some(task) {
      payment.cents - payment.units.sum(n => cost_of(costs, n))
        == if shipping.needs(task, delivery) { shipping.cost() } else { 0 }
    }
  } by {
    if instruction is :charge(payment) | :refund(payment)
        and dispatch.task_of(instruction) is some(task) {
      a_payment_is_for_its_costs(
        payment,
        task,
        units,
        shipping,
        shipping.needs(task, delivery),
        costs,
      )
    }
  }
}

proof fn a_payment_is_for_its_costs(
  payment: Payment,
  task: Task,
  units: [Unit],
  shipping: Shipping,
  has_shipping: Bool,
  costs: [Int],
) {
  require dispatch.is_exact(payment, task, units, shipping, has_shipping), costs.size == units.size
  require every n, unit in units { costs[n] == unit.price.cost() }

  claim payment.cents - payment.units.sum(n => cost_of(costs, n))
    == if has_shipping { shipping.cost() } else { 0 }
}

proof fn a_step_records_the_payments(
  before: Order,
  history: History,
  event: Event,
  after: Order,
  instructions: [Instruction],
  n: UnitNumber,
) {
  require is_step(before, event, after, instructions), history.allows(event), n < before.units.size
  require has_payments_below(history, before.next_payment)
  require is_the_latest(before.units[n].charge, :charge, :unit(n), history)
  require is_the_latest(before.units[n].refund, :refund, :unit(n), history)

  claim is_the_latest(after.units[n].charge, :charge, :unit(n), history.then(event, instructions))
  claim is_the_latest(after.units[n].refund, :refund, :unit(n), history.then(event, instructions))

  spec was = before.units[n]
  spec now = after.units[n]
  spec limit = before.next_payment
  if event is :written_off(id) { a_write_off_is_of_a_whole_charge(before, id) }
  a_transfer_stays_the_latest(
    was.charge,
    now.charge,
    :charge,
    :unit(n),
    history,
    event,
    instructions,
    limit,
  )
  a_transfer_stays_the_latest(
    was.refund,
    now.refund,
    :refund,
    :unit(n),
    history,
    event,
    instructions,
    limit,
  )
}

proof fn a_step_records_the_shipping(
  before: Order,
  history: History,
  event: Event,
  after: Order,
  instructions: [Instruction],
) {
  require is_step(before, event, after, instructions), history.allows(event)
  require history.costs == before.costs(), has_payments_below(history, before.next_payment)
  require is_the_latest(before.shipping.charge, :charge, :shipping, history)
  require is_the_latest(before.shipping.refund, :refund, :shipping, history)

  claim is_the_latest(after.shipping.charge, :charge, :shipping, history.then(event, instructions))
  claim is_the_latest(after.shipping.refund, :refund, :shipping, history.then(event, instructions))

  spec was = before.shipping
  spec now = after.shipping
  spec limit = before.next_payment
  if event is :written_off(id) { a_write_off_is_of_a_whole_charge(before, id) }
  shipping_is_carried_when_due(before, event, after, instructions)
  a_transfer_stays_the_latest(
    was.charge, now.charge, :charge, :shipping, history, event, instructions, limit,
  )
  a_transfer_stays_the_latest(
    was.refund, now.refund, :refund, :shipping, history, event, instructions, limit,
  )
}

proof fn a_transfer_stays_the_latest(
  was: Transfer,
  now: Transfer,
  task: Task,
  item: Item,
  history: History,
  event: Event,
  instructions: [Instruction],
  limit: Int,
) {
  require has_payments_below(history, limit), history.allows(event)
  require is_the_latest(was, task, item, history)
  require every instruction in instructions {
    if history.covers(instruction, task, item) {
      was.after(event) == :unasked
        and id_of(instruction) is some(id)
        and now == :pending(id)
        and id >= limit
    }
  }

  require now == was.after(event)
    or any instruction in instructions { history.covers(instruction, task, item) }

  claim is_the_latest(now, task, item, history.then(event, instructions))
}

proof fn the_delivery_tells_the_history(order: Order, history: History) {
  require order.matches(history)

  claim (Delivery.of(order.units) == :some_kept) == history.is_any_kept()
  claim (Delivery.of(order.units) == :all_gone) == history.is_all_gone()

  prove every n, unit in order.units {
    unit.is_gone() == history.is_gone(n) and unit.is_kept() == history.is_kept(n)
  }
}
