// Says how an order's record stands for its history, and shows that each step keeps it so. The
// rules in life.stet are proved from that.

part of orders

pub spec fn Order.matches(self, history: History) -> Bool {
  history.costs == @costs()
    and history.shipping == @shipping_cost()
    and @hold.is_authorized() == history.events.has(:authorized)
    and (@hold != :awaited) == (history.events.has(:authorized) or history.events.has(:declined))
    and not @has_a_stuck_hold()
    and has_payments_below(history, @next_payment)
    and has_credits_below(history, @next_payment)
    and have_distinct_ids(history.instructions)
    and are_well_formed(history.instructions, history)
    and released_by(history.instructions) == @released()
    and is_the_latest(@shipping.charge, :charge, :shipping, history)
    and is_the_latest(@shipping.refund, :refund, :shipping, history)
    and every n, unit in @units {
      has_the_news(unit, n, history)
        and has_the_asks(unit, n, history)
        and is_the_latest(unit.charge, :charge, :unit(n), history)
        and is_the_latest(unit.refund, :refund, :unit(n), history)
        and has_the_credit(unit, n, history)
        and is_the_latest(unit.credit.payment(), :refund, :credit(n), history)
    }
}

pub spec fn Order.costs(self) -> [Int] { @units.map(unit => unit.price.cost()) }

pub spec fn Order.shipping_cost(self) -> Int { @shipping.fee + @shipping.tax }

// Each id below the limit was issued, and has at most one result. No other id has been used.
spec fn has_payments_below(history: History, limit: Int) -> Bool {
  opaque
  every id: PaymentId {
    history.has_issued(id) == (id < limit)
      and (id < limit or not (history.has_succeeded(id) or history.has_failed(id)))
      and not (history.has_succeeded(id) and history.has_failed(id))
      and (history.has_failed(id) or not history.was_retried(id))
      and (not history.was_written_off(id)
        or (history.has_failed(id) and not history.was_retried(id)))
  }
}

spec fn has_credits_below(history: History, limit: Int) -> Bool {
  opaque
  every id: PaymentId { id < limit or not history.is_credit(id) }
}

spec fn are_well_formed(instructions: [Instruction], history: History) -> Bool {
  opaque
  every instruction in instructions { history.is_well_formed(instruction) }
}

spec fn have_distinct_ids(instructions: [Instruction]) -> Bool {
  opaque
  every i, first in instructions {
    every j, second in instructions {
      if i != j and id_of(first) is not none { id_of(first) != id_of(second) }
    }
  }
}

// The transfer is the item's one payment of this kind that hasn't been retried, if it has one.
spec fn is_the_latest(transfer: Transfer, kind: Kind, item: Item, history: History) -> Bool {
  opaque
  (every instruction in history.instructions {
    if history.covers(instruction, kind, item) and id_of(instruction) is some(id) {
      history.was_retried(id) or transfer.id() == id
    }
  })
    and if transfer.id() is some(id) {
      (any instruction in history.instructions {
        history.covers(instruction, kind, item) and id_of(instruction) == id
      })
        and (transfer is :succeeded(_)) == history.has_succeeded(id)
        and (transfer is :failed(_) | :written_off(_)) == history.has_failed(id)
        and (transfer is :written_off(_)) == history.was_written_off(id)
        and not history.was_retried(id)
    } else {
      true
    }
}

spec fn has_the_news(unit: Unit, n: UnitNumber, history: History) -> Bool {
  opaque
  history.was_told(:reserved, n) == (unit.stock is :reserved | :released)
    and history.was_told(:out_of_stock, n) == (unit.stock == :unavailable)
    and (history.was_told(:shipped, n) or history.was_told(:returned, n))
      == (unit.parcel is :shipped | :returned)
    and history.was_told(:returned, n) == (unit.parcel == :returned)
    and history.was_told(:lost, n) == (unit.parcel == :lost)
    and history.was_told(:cancel_requested, n) == unit.is_unwanted
    and history.was_told(:recall_succeeded, n) == (unit.recall == :succeeded)
    and history.was_told(:recall_failed, n) == (unit.recall == :failed)
}

spec fn has_the_asks(unit: Unit, n: UnitNumber, history: History) -> Bool {
  opaque
  history.times_asked(:reserve, n) == one_if(unit.stock != :unasked)
    and history.times_asked(:ship, n) == one_if(unit.parcel != :unasked)
    and history.times_asked(:recall, n) == one_if(unit.recall != :unasked)
    and history.times_asked(:release_stock, n) == one_if(unit.stock == :released)
}

// Once a refund names a unit, it can't be given a new credit, which would change its part of that.
spec fn has_the_credit(unit: Unit, n: UnitNumber, history: History) -> Bool {
  history.credit(n) == unit.credit.cents()
    and (unit.credit != :absent
      or unit.parcel == :returned
      or unit.recall == :succeeded
      or is_in_no_refund(n, history.instructions))
}

spec fn is_in_no_refund(n: UnitNumber, instructions: [Instruction]) -> Bool {
  opaque
  every instruction in instructions { not is_for(instruction, :refund, n) }
}

spec fn one_if(is_true: Bool) -> Int {
  if is_true { 1 } else { 0 }
}

pub proof fn a_step_keeps_the_match(
  before: Order,
  history: History,
  event: Event,
  after: Order,
  instructions: [Instruction],
) {
  require before.matches(history), is_step(before, event, after, instructions)

  claim after.matches(history.then(event, instructions))

  spec later = history.then(event, instructions)
  just_the_true_events_are_accepted(before, history, event)
  a_step_uses_the_next_ids(before, history, event, after, instructions)
  a_step_knows_its_credits(before, history, event, after, instructions)
  a_step_is_well_formed(before, history, event, after, instructions)
  earlier_payments_read_the_same(before, history, event, after, instructions)
  prove are_well_formed(later.instructions, later)
  a_step_records_the_release(before, history, event, after, instructions)
  a_step_records_the_shipping(before, history, event, after, instructions)
  prove after.costs() == before.costs()
  prove every n, unit in after.units { has_the_news(unit, n, later) } by {
    a_step_records_the_news(before, history, event, after, instructions, n)
  }

  prove every n, unit in after.units { has_the_asks(unit, n, later) } by {
    a_step_records_the_asks(before, history, event, after, instructions, n)
  }

  prove every n, unit in after.units {
    is_the_latest(unit.charge, :charge, :unit(n), later)
      and is_the_latest(unit.refund, :refund, :unit(n), later)
      and has_the_credit(unit, n, later)
      and is_the_latest(unit.credit.payment(), :refund, :credit(n), later)
  } by {
    a_step_records_the_credit(before, history, event, after, instructions, n)
    a_step_records_the_payments(before, history, event, after, instructions, n)
  }
}

proof fn a_step_records_the_news(
  before: Order,
  history: History,
  event: Event,
  after: Order,
  instructions: [Instruction],
  n: UnitNumber,
) {
  require is_step(before, event, after, instructions), n < before.units.size
  require has_the_news(before.units[n], n, history)

  claim has_the_news(after.units[n], n, history.then(event, instructions))

  prove every news: News {
    history.then(event, instructions).was_told(news, n)
      == (history.was_told(news, n) or tells(event, news, n))
  }

  prove if event.units().has(n) { before.units[n].refusal(n, event) is none }
}

proof fn a_step_records_the_asks(
  before: Order,
  history: History,
  event: Event,
  after: Order,
  instructions: [Instruction],
  n: UnitNumber,
) {
  require is_step(before, event, after, instructions), n < before.units.size
  require has_the_asks(before.units[n], n, history)

  claim has_the_asks(after.units[n], n, history.then(event, instructions))

  prove every kind: Kind {
    history.then(event, instructions).times_asked(kind, n)
      == history.times_asked(kind, n)
        + one_if(heard(before.units, event)[n].calls_for(kind, after.hold.is_authorized()))
  } by {
    a_step_asks_once(before, event, after, instructions, kind, n)
  }
}

proof fn only_what_is_needed_is_asked(
  before: Order,
  event: Event,
  after: Order,
  instructions: [Instruction],
  kind: Kind,
  n: UnitNumber,
) {
  require is_step(before, event, after, instructions)
  require any instruction in instructions { is_for(instruction, kind, n) }

  claim n < before.units.size and n < after.units.size and {
    unit = after.units[n]
    unit.parcel != :lost and match kind {
      :reserve => after.hold.is_authorized() and not unit.is_unwanted
      :ship => unit.stock == :reserved and not unit.is_unwanted
      :recall => before.units[n].parcel != :unasked and unit.is_unwanted
      :release_stock => unit.stock == :released and unit.parcel != :returned
      :charge =>
        unit.parcel == :shipped and unit.recall != :succeeded and unit.charge is :pending(_)
      :refund => unit.charge is :succeeded(_)
        and (unit.parcel == :returned
          or unit.recall == :succeeded
          or (heard(before.units, event)[n].needs_its_credit() and unit.credit.cents() > 0))
    }
  }

  prove n < before.units.size
    and heard(before.units, event)[n].calls_for(kind, after.hold.is_authorized())
}

proof fn a_step_asks_once(
  before: Order,
  event: Event,
  after: Order,
  instructions: [Instruction],
  kind: Kind,
  n: UnitNumber,
) {
  require is_step(before, event, after, instructions), n < before.units.size

  claim instructions.count(instruction => is_for(instruction, kind, n))
    == one_if(heard(before.units, event)[n].calls_for(kind, after.hold.is_authorized()))

  at_most_one(instructions, instruction => is_for(instruction, kind, n))
}

proof fn at_most_one(instructions: [Instruction], is_counted: fn(Instruction) -> Bool) {
  require every i, first in instructions {
    every j, second in instructions {
      if is_counted(first) and is_counted(second) { i == j }
    }
  }

  claim instructions.count(is_counted)
    == one_if(any instruction in instructions { is_counted(instruction) })
}

proof fn a_payment_shows_its_result(order: Order, history: History, id: PaymentId) {
  require order.matches(history)

  claim order.has_transfer(:succeeded(id)) == history.has_succeeded(id)
  claim order.has_transfer(:pending(id))
    == (history.has_issued(id) and not history.has_succeeded(id) and not history.has_failed(id))
  claim order.has_transfer(:written_off(id)) == history.was_written_off(id)
  claim order.has_charge(id) == (history.is_charge(id) and not history.was_retried(id))

  if history.instructions.first_where(instruction => id_of(instruction) == id)
      is some(instruction) {
    prove history.is_well_formed(instruction)
    if units_of(instruction).first() is some(n) {
      prove n < order.units.size
      prove is_for(instruction, :charge, n) or is_for(instruction, :refund, n)
      prove history.was_retried(id)
        or order.units[n].charge.id() == id
        or order.units[n].refund.id() == id
        or order.units[n].credit.payment().id() == id
    } else {
      prove history.was_retried(id)
        or order.shipping.charge.id() == id
        or order.shipping.refund.id() == id
    }
  }
}

proof fn a_step_uses_the_next_ids(
  before: Order,
  history: History,
  event: Event,
  after: Order,
  instructions: [Instruction],
) {
  require is_step(before, event, after, instructions), history.allows(event)
  require has_payments_below(history, before.next_payment), have_distinct_ids(history.instructions)

  claim has_payments_below(history.then(event, instructions), after.next_payment)
  claim have_distinct_ids(history.instructions + instructions)

  no_id_is_skipped(before, event, after, instructions)
  no_payment_is_issued_twice(before, event, after, instructions)
  prove every instruction in history.instructions {
    if id_of(instruction) is some(id) { history.has_issued(id) and id < before.next_payment }
  }
}

proof fn no_id_is_skipped(before: Order, event: Event, after: Order, instructions: [Instruction]) {
  require is_step(before, event, after, instructions)

  claim every id: PaymentId {
    (any instruction in instructions { id_of(instruction) == id })
      == (before.next_payment <= id < after.next_payment)
  }

  spec first = before.next_payment
  no_payment_is_issued_twice(before, event, after, instructions)
  prove after.next_payment <= first + 2
  prove after.next_payment <= first
    or any instruction in instructions { id_of(instruction) == first }
  prove after.next_payment <= first + 1 or any instruction in instructions {
    instruction is :refund(payment) and payment.id == first + 1
  }
}

proof fn a_step_records_the_credit(
  before: Order,
  history: History,
  event: Event,
  after: Order,
  instructions: [Instruction],
  n: UnitNumber,
) {
  require is_step(before, event, after, instructions), n < before.units.size
  require has_the_credit(before.units[n], n, history)

  spec later = history.then(event, instructions)
  claim has_the_credit(after.units[n], n, later)
  claim later.credit(n) == heard(before.units, event)[n].credit.cents()
  claim later.credit(n) == history.credit(n) or is_in_no_refund(n, history.instructions)

  spec was = before.units[n]
  spec unit = heard(before.units, event)[n]
  prove if event is :credit_requested(number, _) and number == n {
    was.refusal(n, event) is none and unit == was.after(event)
  }

  prove later.credit(n) == unit.credit.cents()
    and after.units[n].credit.cents() == unit.credit.cents()
  prove heard(before.units, event)[n].calls_for(:refund, true) or is_in_no_refund(n, instructions)
  prove if is_in_no_refund(n, history.instructions) and is_in_no_refund(n, instructions) {
    is_in_no_refund(n, later.instructions)
  }
}

// What the history takes for a credit is what the order issued as one.
proof fn a_step_knows_its_credits(
  before: Order,
  history: History,
  event: Event,
  after: Order,
  instructions: [Instruction],
) {
  require before.matches(history), is_step(before, event, after, instructions)

  spec later = history.then(event, instructions)
  spec is_due = any unit in heard(before.units, event) { unit.needs_its_credit() }
  claim if is_due { history.asks_for_a_credit(event) }
  claim has_credits_below(later, after.next_payment)
  claim every instruction in instructions {
    id_of(instruction) is none or later.gives_credit(instruction) == is_due
  }

  claim every instruction in history.instructions {
    later.gives_credit(instruction) == history.gives_credit(instruction)
  }

  a_credit_is_due_when_asked_for(before, history, event)
  if before.knows(event) {
    a_known_event_does_nothing(before, event, after, instructions)
  }

  no_payment_is_issued_twice(before, event, after, instructions)
  new_credits_have_new_ids(history, event, instructions, before.next_payment, after.next_payment)
}

proof fn new_credits_have_new_ids(
  history: History,
  event: Event,
  instructions: [Instruction],
  first: Int,
  next: Int,
) {
  require has_credits_below(history, first), has_payments_below(history, first), first <= next
  require every instruction in instructions {
    if id_of(instruction) is some(id) { first <= id < next }
  }

  spec later = history.then(event, instructions)
  claim has_credits_below(later, next)
  claim every instruction in instructions {
    id_of(instruction) is none
      or later.gives_credit(instruction) == history.asks_for_a_credit(event)
  }

  claim every instruction in history.instructions {
    later.gives_credit(instruction) == history.gives_credit(instruction)
  }
}

proof fn a_credit_is_due_when_asked_for(order: Order, history: History, event: Event) {
  require order.matches(history), order.refusal(event) is none

  spec units = heard(order.units, event)
  spec is_due = any unit in units { unit.needs_its_credit() }
  claim if is_due { history.asks_for_a_credit(event) }
  claim if history.asks_for_a_credit(event) { is_due or order.knows(event) }

  if units.find_where(unit => unit.needs_its_credit()) is some(n) {
    prove not order.units[n].calls_for(:refund, order.hold.is_authorized())
    unfold is_the_latest(order.units[n].credit.payment(), :refund, :credit(n), history)
    prove history.asks_for_a_credit(event)
  } else if event is :credit_requested(n, _) {
    prove not units[n].needs_its_credit()
  } else if event is :retry_requested(id) and history.is_credit(id) {
    only_a_credit_has_its_id(order, history, id)
    prove every n, unit in order.units { unit.credit.payment() != :failed(id) } by {
      prove not units[n].needs_its_credit()
    }
  }
}

proof fn only_a_credit_has_its_id(order: Order, history: History, id: PaymentId) {
  require order.matches(history), history.is_credit(id)

  claim order.shipping.charge.id() != id and order.shipping.refund.id() != id
  claim every unit in order.units { unit.charge.id() != id and unit.refund.id() != id }

  prove every instruction in history.instructions {
    if id_of(instruction) == id {
      instruction is :refund(_) and history.shipping_in(instruction) == 0
    }
  }
}

proof fn earlier_payments_read_the_same(
  before: Order,
  history: History,
  event: Event,
  after: Order,
  instructions: [Instruction],
) {
  require before.matches(history), is_step(before, event, after, instructions)

  spec later = history.then(event, instructions)
  claim read_the_same(history, later) and are_well_formed(history.instructions, later)

  a_step_knows_its_credits(before, history, event, after, instructions)
  prove every n in 0..history.costs.size {
    later.credit(n) == history.credit(n) or is_in_no_refund(n, history.instructions)
  } by {
    a_step_records_the_credit(before, history, event, after, instructions, n)
  }

  prove every instruction in history.instructions {
    later.shipping_in(instruction) == history.shipping_in(instruction)
      and later.is_well_formed(instruction)
  } by {
    a_payment_reads_the_same(history, later, instruction)
  }
}

spec fn read_the_same(history: History, later: History) -> Bool {
  opaque
  every instruction in history.instructions {
    later.gives_credit(instruction) == history.gives_credit(instruction)
      and later.shipping_in(instruction) == history.shipping_in(instruction)
  }
}

proof fn a_payment_reads_the_same(history: History, later: History, instruction: Instruction) {
  require later.costs == history.costs, later.shipping == history.shipping
  require history.is_well_formed(instruction)
  require later.gives_credit(instruction) == history.gives_credit(instruction)
  require every n in 0..history.costs.size {
    later.credit(n) == history.credit(n) or not is_for(instruction, :refund, n)
  }

  claim later.shipping_in(instruction) == history.shipping_in(instruction)
  claim later.is_well_formed(instruction)
}

proof fn a_step_pays_what_is_due(
  before: Order,
  history: History,
  event: Event,
  after: Order,
  instructions: [Instruction],
) {
  require before.matches(history), is_step(before, event, after, instructions)

  spec later = history.then(event, instructions)
  spec units = heard(before.units, event)
  claim every instruction in instructions {
    if instruction is :charge(payment) | :refund(payment) and kind_of(instruction) is some(kind) {
      every n in payment.units {
        later.cents_in(instruction, n) == dispatch.cents_at(units, n, kind)
          and later.cents_in(instruction, n) > 0
      }
    }
  }

  a_step_knows_its_credits(before, history, event, after, instructions)
  if units.find_where(unit => unit.needs_its_credit()) is some(n) {
    a_credit_is_due_alone(before, event, n)
  }

  prove every n, unit in units {
    later.credit(n) == unit.credit.cents()
      and cost_of(later.costs, n) == unit.price.cost()
      and (unit.credit == :absent or unit.credit.cents() > 0)
  } by {
    a_step_records_the_credit(before, history, event, after, instructions, n)
  }
}

proof fn a_step_is_well_formed(
  before: Order,
  history: History,
  event: Event,
  after: Order,
  instructions: [Instruction],
) {
  require before.matches(history), is_step(before, event, after, instructions)

  spec later = history.then(event, instructions)
  claim are_well_formed(instructions, later)

  shipping_is_carried_when_due(before, history, event, after, instructions)
  a_step_pays_what_is_due(before, history, event, after, instructions)
  prove every instruction in instructions {
    if later.gives_credit(instruction) {
      instruction is :refund(payment)
        and payment.units.size == 1
        and later.shipping_in(instruction) == 0
    }
  } by {
    a_step_knows_its_credits(before, history, event, after, instructions)
    if heard(before.units, event).find_where(unit => unit.needs_its_credit()) is some(n) {
      a_credit_is_due_alone(before, event, n)
      a_credit_leaves_the_rest_alone(before, event, after, instructions, n)
      a_credit_is_a_refund_of_its_own(before, event, after, instructions, n)
    }
  }

  prove every instruction in instructions { later.is_well_formed(instruction) } by {
    if instruction is :charge(payment) | :refund(payment) {
      prove every n in payment.units { later.cents_in(instruction, n) > 0 }
      prove payment.units.is_empty() or payment.units.sum(n => later.cents_in(instruction, n)) > 0
      unfold later.shipping_in(instruction)
      prove payment.cents > 0
    }
  }
}

proof fn shipping_is_carried_when_due(
  before: Order,
  history: History,
  event: Event,
  after: Order,
  instructions: [Instruction],
) {
  require before.matches(history), is_step(before, event, after, instructions)

  spec later = history.then(event, instructions)
  spec shipping = before.shipping.after(event)
  spec delivery = Delivery.of(after.units)
  spec units = heard(before.units, event)
  claim every instruction in instructions {
    if instruction is :charge(_) | :refund(_) and kind_of(instruction) is some(kind) {
      later.shipping_in(instruction)
        == if shipping.calls_for(kind, delivery) { shipping.cost() } else { 0 }
    }
  } by {
    if instruction is :charge(_) | :refund(_) and kind_of(instruction) is some(kind) {
      a_payment_is_for_its_parts(
        later,
        instruction,
        kind,
        units,
        shipping,
        shipping.calls_for(kind, delivery),
      )
    }
  }

  a_step_pays_what_is_due(before, history, event, after, instructions)
}

proof fn a_payment_is_for_its_parts(
  history: History,
  instruction: Instruction,
  kind: Kind,
  units: [Unit],
  shipping: Shipping,
  has_shipping: Bool,
) {
  require instruction is :charge(payment) | :refund(payment)
    and dispatch.is_exact(payment, kind, units, shipping, has_shipping)
  require every n in units_of(instruction) {
    history.cents_in(instruction, n) == dispatch.cents_at(units, n, kind)
  }

  claim history.shipping_in(instruction) == if has_shipping { shipping.cost() } else { 0 }
}

proof fn a_step_records_the_payments(
  before: Order,
  history: History,
  event: Event,
  after: Order,
  instructions: [Instruction],
  n: UnitNumber,
) {
  require before.matches(history), is_step(before, event, after, instructions)
  require history.allows(event), n < before.units.size

  spec later = history.then(event, instructions)
  claim is_the_latest(after.units[n].charge, :charge, :unit(n), later)
  claim is_the_latest(after.units[n].refund, :refund, :unit(n), later)
  claim is_the_latest(after.units[n].credit.payment(), :refund, :credit(n), later)

  spec was = before.units[n]
  spec now = after.units[n]
  spec limit = before.next_payment
  a_step_knows_its_credits(before, history, event, after, instructions)
  earlier_payments_read_the_same(before, history, event, after, instructions)
  a_unit_moves_with_the_step(before, later, event, after, instructions, n)
  a_transfer_stays_the_latest(
    was.charge,
    now.charge,
    :charge,
    :unit(n),
    history,
    event,
    instructions,
    limit,
  )
  a_transfer_stays_the_latest(
    was.refund,
    now.refund,
    :refund,
    :unit(n),
    history,
    event,
    instructions,
    limit,
  )
  a_transfer_stays_the_latest(
    was.credit.payment(),
    now.credit.payment(),
    :refund,
    :credit(n),
    history,
    event,
    instructions,
    limit,
  )
}

proof fn a_unit_moves_with_the_step(
  before: Order,
  later: History,
  event: Event,
  after: Order,
  instructions: [Instruction],
  n: UnitNumber,
) {
  require is_step(before, event, after, instructions), n < before.units.size
  require every instruction in instructions {
    id_of(instruction) is none
      or later.gives_credit(instruction)
        == any unit in heard(before.units, event) { unit.needs_its_credit() }
  }

  spec was = before.units[n]
  spec now = after.units[n]
  spec limit = before.next_payment
  claim moves(was.charge, now.charge, :charge, :unit(n), later, event, instructions, limit)
  claim moves(was.refund, now.refund, :refund, :unit(n), later, event, instructions, limit)
  claim moves(
    was.credit.payment(),
    now.credit.payment(),
    :refund,
    :credit(n),
    later,
    event,
    instructions,
    limit,
  )

  if event is :written_off(id) { a_write_off_is_of_a_whole_charge(before, id) }
  if heard(before.units, event).find_where(unit => unit.needs_its_credit()) is some(m) {
    a_credit_is_due_alone(before, event, m)
  }

  spec unit = heard(before.units, event)[n]
  prove unit.charge == was.charge.after(event) and unit.refund == was.refund.after(event)
  prove unit.credit.payment() == was.credit.payment().after(event)
  a_step_asks_once(before, event, after, instructions, :charge, n)
  prove unit.needs(:charge, true) or now.charge == unit.charge
  prove every instruction in instructions {
    if is_for(instruction, :charge, n) {
      unit.needs(:charge, true) and id_of(instruction) == limit and now.charge == :pending(limit)
    }
  }

  a_step_issues_the_refunds(before, event, after, instructions, n)
  prove every instruction in instructions {
    if is_for(instruction, :refund, n) {
      later.gives_credit(instruction) == unit.needs_its_credit()
        and unit.needs_its_credit() != unit.needs_its_refund()
    }
  }
}

proof fn a_step_records_the_shipping(
  before: Order,
  history: History,
  event: Event,
  after: Order,
  instructions: [Instruction],
) {
  require before.matches(history), is_step(before, event, after, instructions)
  require history.allows(event)

  claim is_the_latest(after.shipping.charge, :charge, :shipping, history.then(event, instructions))
  claim is_the_latest(after.shipping.refund, :refund, :shipping, history.then(event, instructions))

  spec was = before.shipping
  spec now = after.shipping
  spec limit = before.next_payment
  if event is :written_off(id) { a_write_off_is_of_a_whole_charge(before, id) }
  shipping_is_carried_when_due(before, history, event, after, instructions)
  earlier_payments_read_the_same(before, history, event, after, instructions)
  a_transfer_stays_the_latest(
    was.charge, now.charge, :charge, :shipping, history, event, instructions, limit,
  )
  a_transfer_stays_the_latest(
    was.refund, now.refund, :refund, :shipping, history, event, instructions, limit,
  )
}

// The transfer hears the event, and is pending under a new id just if an instruction covers its
// item.
spec fn moves(
  was: Transfer,
  now: Transfer,
  kind: Kind,
  item: Item,
  later: History,
  event: Event,
  instructions: [Instruction],
  limit: Int,
) -> Bool {
  (every instruction in instructions {
    if later.covers(instruction, kind, item) {
      was.after(event) == :unasked
        and id_of(instruction) is some(id)
        and now == :pending(id)
        and id >= limit
    }
  })
    and (now == was.after(event)
      or any instruction in instructions { later.covers(instruction, kind, item) })
}

proof fn a_transfer_stays_the_latest(
  was: Transfer,
  now: Transfer,
  kind: Kind,
  item: Item,
  history: History,
  event: Event,
  instructions: [Instruction],
  limit: Int,
) {
  spec later = history.then(event, instructions)

  require has_payments_below(history, limit), history.allows(event)
  require is_the_latest(was, kind, item, history), read_the_same(history, later)
  require moves(was, now, kind, item, later, event, instructions, limit)

  claim is_the_latest(now, kind, item, later)
}

proof fn the_delivery_tells_the_history(order: Order, history: History) {
  require order.matches(history)

  claim (Delivery.of(order.units) == :some_billable) == history.is_any_kept_and_not_written_off()
  claim (Delivery.of(order.units) is :all_gone | :only_written_off)
    == history.is_all_gone_or_written_off()
  claim (Delivery.of(order.units) == :all_gone) == history.is_all_gone()

  prove every n, unit in order.units {
    unit.is_gone() == history.is_gone(n)
      and unit.is_kept() == history.is_kept(n)
      and unit.is_written_off() == history.has_given_up_on(n)
  } by {
    a_unit_shows_its_fate(order, history, n)
  }
}

proof fn a_unit_shows_its_fate(order: Order, history: History, n: UnitNumber) {
  require order.matches(history), n < order.units.size

  spec unit = order.units[n]
  claim unit.is_gone() == history.is_gone(n) and unit.is_kept() == history.is_kept(n)
  claim unit.is_written_off() == history.has_given_up_on(n)

  unfold is_the_latest(unit.charge, :charge, :unit(n), history)
}
