// Says what one accepted event does to an order. `apply` is proved to do this, and each rule in
// rules.stet is proved from it, which keeps the proofs small and apart.

part of orders

pub spec fn is_step(
  before: Order,
  event: Event,
  after: Order,
  instructions: [Instruction],
) -> Bool {
  before.refusal(event) is none
    and any context: Context { is_step_in(context, before, event, after, instructions) }
}

spec fn is_step_in(
  context: Context,
  before: Order,
  event: Event,
  after: Order,
  instructions: [Instruction],
) -> Bool {
  units = heard(before.units, event)
  shipping = before.shipping.after(event)
  hold = before.hold.after(event)
  is_settling = hold == :held and after.hold == :settled
  left = after.unpaid()

  after.units == units.map(unit => unit.with_tasks_issued(context))
    and after.shipping == shipping.with_tasks_issued(context)
    and after.discount == before.discount
    and (after.hold == hold or is_settling)
    and after.has_a_stuck_hold()
      == (before.has_a_stuck_hold() and is_stranded(after.units, after.shipping))
    and context.is_authorized == hold.is_authorized()
    and context.delivery == Delivery.of(after.units)
    and dispatch.takes_ids(context, units, shipping, before.next_payment, after.next_payment)
    and dispatch.are_complete(instructions, units, shipping, context)
    and if is_settling and left > 0 {
      instructions.last() is some(:release_hold(cents))
        and cents == left
        and dispatch.are_due(instructions[..instructions.size - 1], units, shipping, context)
    } else {
      dispatch.are_due(instructions, units, shipping, context)
    }
}

spec fn Order.unpaid(self) -> Int {
  @units.sum(unit => unit.price.cost() - unit.charged()) + @shipping.cost() - @shipping.charged()
}

// The units with the event's news, before anything is issued.
spec fn heard(units: [Unit], event: Event) -> [Unit] {
  range_list(0, units.size).map(n => {
    is_named = any number in event.units() { number == n }
    if is_named or event.payment() is not none { units[n].after(event) } else { units[n] }
  })
}

proof fn units_only_learn(before: Order, event: Event, after: Order, instructions: [Instruction]) {
  require is_step(before, event, after, instructions)

  claim after.units.size == before.units.size and after.next_payment >= before.next_payment
  claim every n, unit in before.units { unit.may_become(after.units[n], before.next_payment) }
  claim before.shipping.charge.may_become(after.shipping.charge, before.next_payment)
  claim before.shipping.refund.may_become(after.shipping.refund, before.next_payment)
}

proof fn nothing_is_forgotten(before: Order, after: Order) {
  require after.units.size == before.units.size, after.next_payment >= before.next_payment
  require every n, unit in before.units { unit.may_become(after.units[n], before.next_payment) }
  require before.shipping.charge.may_become(after.shipping.charge, before.next_payment)
  require before.shipping.refund.may_become(after.shipping.refund, before.next_payment)
  require before.hold == :awaited or after.hold != :awaited
  require after.hold.is_authorized() or not before.hold.is_authorized()

  claim every event: Event {
    if before.knows(event) { after.knows(event) }
  }
}

proof fn a_payment_result_is_known(
  before: Order,
  event: Event,
  after: Order,
  instructions: [Instruction],
) {
  require is_step(before, event, after, instructions), event.payment() is not none

  claim after.knows(event)

  units_only_learn(before, event, after, instructions)
  the_record_follows_the_events(before, event, after, instructions)
  shipping_follows_its_payments(before, event, after, instructions)
  if event is :payment_succeeded(id) {
    prove every n, unit in before.units {
      if unit.charge == :pending(id) or unit.charge == :succeeded(id) {
        after.units[n].charge == :succeeded(id)
      }
    }

    prove every n, unit in before.units {
      if unit.refund == :pending(id) or unit.refund == :succeeded(id) {
        after.units[n].refund == :succeeded(id)
      }
    }

    prove every n, unit in before.units {
      if unit.credit.payment() == :pending(id) or unit.credit.payment() == :succeeded(id) {
        after.units[n].credit.payment() == :succeeded(id)
      }
    }

    prove after.has_transfer(:succeeded(id))
  }

  if event is :payment_failed(id) | :retry_requested(id) {
    prove after.is_answered(id) and not after.has_transfer(:succeeded(id))
  }

  if event is :written_off(id) { prove after.has_transfer(:written_off(id)) }
}

// `refusal` finds the charge on the shipping or one unit, and the others agree with that one.
proof fn a_write_off_is_of_a_whole_charge(order: Order, id: PaymentId) {
  require order.refusal(:written_off(id)) is none

  claim order.shipping.refund.id() != id and every unit in order.units { unit.refund.id() != id }
  claim every unit in order.units { unit.credit.payment().id() != id }
  claim not (order.has_transfer(:written_off(id)) and order.has_transfer(:failed(id)))

  unfold payments.agree(order.units)
}

// Units in one payment hear the same news of it, and a new payment has an id that no unit had.
proof fn payments_still_agree(
  before: Order,
  event: Event,
  context: Context,
  issued: [Unit],
  next_payment: Int,
) {
  require issued == heard(before.units, event).map(unit => unit.with_tasks_issued(context))
  require dispatch.takes_ids(
    context,
    heard(before.units, event),
    before.shipping.after(event),
    before.next_payment,
    next_payment,
  )

  claim payments.agree(issued)
  claim payments.agree_with_shipping(
    issued,
    before.shipping.after(event).with_tasks_issued(context),
  )

  prove payments.agree(heard(before.units, event)) by {
    prove every n, unit in heard(before.units, event) {
      unit.charge == before.units[n].charge.after(event)
        and unit.refund == before.units[n].refund.after_as_refund(event)
    }

    unfold payments.agree(before.units)
  }

  prove payments.agree_with_shipping(heard(before.units, event), before.shipping.after(event))
}

// The event asks for unit n's credit, or is about that credit's payment.
spec fn Order.is_about_credit(self, event: Event, n: UnitNumber) -> Bool {
  n < @units.size
    and ((event is :credit_requested(number, _) and number == n)
      or (event.payment() is some(id) and @units[n].credit.payment().id() == id))
}

proof fn only_the_credit_hears(before: Order, event: Event, n: UnitNumber) {
  require before.is_about_credit(event, n)

  spec units = heard(before.units, event)
  claim before.shipping.after(event) == before.shipping
  claim every m, unit in before.units { m == n or units[m] == unit }
  claim without_credit(units[n]) == without_credit(before.units[n])
  claim Delivery.of(units) == Delivery.of(before.units)

  unfold payments.credits_stand_alone(before.units, before.shipping)
  prove every m, unit in before.units { m == n or units[m] == unit }
}

proof fn credits_are_nothing_to_the_hold(a: [Unit], b: [Unit], n: UnitNumber) {
  require n < a.size,
    a.size == b.size,
    a.size <= 1 << 48,
    without_credit(a[n]) == without_credit(b[n])
  require every m, unit in a { m == n or b[m] == unit }

  claim Delivery.of(a) == Delivery.of(b)
  claim a.any(unit => unit.may_still_be_charged()) == b.any(unit => unit.may_still_be_charged())
}

proof fn a_credit_makes_nothing_else_due(before: Order, event: Event, n: UnitNumber) {
  require before.is_about_credit(event, n)

  spec units = heard(before.units, event)
  claim not units[n].needs_its_refund()
  claim every m, unit in units {
    every kind: Kind {
      (m == n and kind == :refund) or not unit.calls_for(kind, before.hold.is_authorized())
    }
  }

  only_the_credit_hears(before, event, n)
}

proof fn only_one_unit_is_refunded(
  before: Order,
  event: Event,
  after: Order,
  instructions: [Instruction],
  n: UnitNumber,
) {
  spec units = heard(before.units, event)

  require is_step(before, event, after, instructions), n < before.units.size
  require before.shipping.after(event).is_up_to_date(Delivery.of(after.units))
  require every instruction in instructions { instruction is :refund(_) }
  require every m, unit in units {
    not unit.needs(:charge, before.hold.is_authorized())
      and (m == n or not unit.calls_for(:refund, before.hold.is_authorized()))
  }

  claim instructions.size == one_if(units[n].calls_for(:refund, true))
  claim every instruction in instructions {
    instruction is :refund(payment)
      and payment.id == before.next_payment
      and is_only_for(payment, units, n)
  }

  prove every instruction in instructions {
    instruction is :refund(payment)
      and is_only_for(payment, units, n)
      and units[n].calls_for(:refund, true)
  } by {
    if instruction is :refund(payment) {
      a_refund_of_one_unit(payment, units, before.shipping.after(event), n)
    }
  }

  prove instructions.size < 1 or instructions[0] is :refund(_)
  prove instructions.size < 2 or instructions[1] is :refund(_)
}

spec fn is_only_for(payment: Payment, units: [Unit], n: UnitNumber) -> Bool {
  payment.units == [n]
    and payment.cents == dispatch.cents_at(units, n, :refund)
    and payment.tax == dispatch.tax_at(units, n, :refund)
    and payment.shipping_fee == 0
}

proof fn a_refund_of_one_unit(payment: Payment, units: [Unit], shipping: Shipping, n: UnitNumber) {
  require dispatch.is_exact(payment, :refund, units, shipping, false)
  require not payment.units.is_empty(), every m in payment.units { m == n }

  claim is_only_for(payment, units, n)
}

proof fn a_step_issues_the_refunds(
  before: Order,
  event: Event,
  after: Order,
  instructions: [Instruction],
  n: UnitNumber,
) {
  require is_step(before, event, after, instructions), n < before.units.size

  spec unit = heard(before.units, event)[n]
  spec now = after.units[n]
  claim unit.needs_its_refund() or now.refund == unit.refund
  claim unit.needs_its_credit() or now.credit == unit.credit
  claim unit.calls_for(:refund, true)
    == any instruction in instructions { is_for(instruction, :refund, n) }
  claim every instruction in instructions {
    if instruction is :refund(payment) {
      payment.id >= before.next_payment
        and (not unit.needs_its_refund() or now.refund == :pending(payment.id))
        and (not unit.needs_its_credit()
          or now.credit == :given(unit.credit.cents(), :pending(payment.id)))
    }
  }

  a_step_asks_once(before, event, after, instructions, :refund, n)
}

spec fn without_credit(unit: Unit) -> Unit { Unit { ..unit, credit: :absent } }

proof fn a_credit_is_due_alone(before: Order, event: Event, n: UnitNumber) {
  require n < before.units.size, heard(before.units, event)[n].needs_its_credit()

  spec units = heard(before.units, event)
  claim before.is_about_credit(event, n)
  claim before.shipping.after(event).is_up_to_date(Delivery.of(units))
  claim every m, unit in units {
    not unit.needs(:charge, true)
      and not unit.needs_its_refund()
      and (m == n or not unit.needs_its_credit())
  }

  prove every unit in before.units {
    not unit.needs(:charge, before.hold.is_authorized())
      and not unit.calls_for(:refund, before.hold.is_authorized())
  }

  only_the_credit_hears(before, event, n)
}

proof fn credits_still_stand_alone(
  before: Order,
  event: Event,
  context: Context,
  issued: [Unit],
  next_payment: Int,
) {
  require issued == heard(before.units, event).map(unit => unit.with_tasks_issued(context))
  require dispatch.takes_ids(
    context,
    heard(before.units, event),
    before.shipping.after(event),
    before.next_payment,
    next_payment,
  )
  require context.delivery == Delivery.of(heard(before.units, event))

  claim payments.credits_stand_alone(
    issued,
    before.shipping.after(event).with_tasks_issued(context),
  )

  spec units = heard(before.units, event)
  spec shipping = before.shipping.after(event)
  prove every n, unit in units {
    was = before.units[n]
    (unit.charge == :unasked or unit.charge.id() == was.charge.id())
      and (unit.refund == :unasked or unit.refund.id() == was.refund.id())
      and (unit.credit.payment() == :unasked
        or unit.credit.payment().id() == was.credit.payment().id())
  }

  prove payments.credits_stand_alone(units, shipping) by {
    unfold payments.credits_stand_alone(before.units, before.shipping)
  }

  if units.find_where(unit => unit.needs_its_credit()) is some(n) {
    a_credit_is_due_alone(before, event, n)
  }

  new_ids_leave_credits_alone(units, shipping, context, issued)
}

proof fn new_ids_leave_credits_alone(
  units: [Unit],
  shipping: Shipping,
  context: Context,
  issued: [Unit],
) {
  require issued == units.map(unit => unit.with_tasks_issued(context))
  require payments.credits_stand_alone(units, shipping), context.charge_id <= context.refund_id
  require shipping.has_only_ids_below(context.charge_id)
  require every unit in units { unit.has_only_ids_below(context.charge_id) }
  require every n, due in units {
    if due.needs_its_credit() {
      shipping.is_up_to_date(context.delivery) and every m, unit in units {
        not unit.needs(:charge, true)
          and not unit.needs_its_refund()
          and (m == n or not unit.needs_its_credit())
      }
    }
  }

  claim payments.credits_stand_alone(issued, shipping.with_tasks_issued(context))
}

// `apply` has too much in view to find these quickly by itself.
proof fn units_stay_sound(
  before: Order,
  event: Event,
  context: Context,
  issued: [Unit],
  next_payment: PaymentId,
) {
  require issued == heard(before.units, event).map(unit => unit.with_tasks_issued(context))
  require dispatch.takes_ids(
    context,
    heard(before.units, event),
    before.shipping.after(event),
    before.next_payment,
    next_payment,
  )
  require before.refusal(event) is none
  require context.delivery != :some_billable or any unit in issued { unit.is_kept() }

  claim every unit in issued { unit.is_sound() and unit.has_only_ids_below(next_payment) }
  claim next_payment == 0 or any unit in issued {
    unit.could_have_been_charged() or (unit.has_left() and before.shipping.cost() > 0)
  }

  claim next_payment > 0
    or before.shipping.cost() == 0
    or every unit in issued { unit.parcel != :returned }

  prove every n, unit in before.units { issued[n].price == unit.price }
  prove every n, unit in before.units {
    if unit.has_left() { issued[n].has_left() }
  }

  prove every n, unit in before.units {
    if issued[n].parcel == :returned { unit.parcel == :returned or unit.is_kept() }
  } by {
    prove if event.units().has(n) { unit.refusal(n, event) is none }
  }

  prove every unit in heard(before.units, event) {
    unit.is_sound() and unit.has_only_ids_below(before.next_payment)
  }
}

proof fn prices_keep_their_rules(before: Order, issued: [Unit]) {
  require issued.size == before.units.size
  require every n, unit in before.units { issued[n].price == unit.price }

  claim are_priced_by_line(issued) and have_even_parts(issued)
  claim have_fair_shares(issued, before.discount)

  prove issued.sum(unit => unit.price.full - unit.price.line_discount)
    == before.units.sum(unit => unit.price.full - unit.price.line_discount)
}

// Nor does issuing a task change whether a unit is billable, written off or gone.
proof fn what_is_gone_stays_gone(before: Order, event: Event, context: Context, issued: [Unit]) {
  require issued == heard(before.units, event).map(unit => unit.with_tasks_issued(context))

  claim Delivery.of(issued) == Delivery.of(heard(before.units, event))
  claim if Delivery.of(before.units) == :all_gone { Delivery.of(issued) == :all_gone }
  claim if Delivery.of(before.units) == :only_written_off {
    Delivery.of(issued) is :only_written_off | :all_gone
  }

  prove every n, unit in heard(before.units, event) {
    issued[n].is_gone() == unit.is_gone()
      and issued[n].is_billable() == unit.is_billable()
      and issued[n].is_written_off() == unit.is_written_off()
  }

  prove every n, unit in before.units {
    if unit.is_gone() { issued[n].is_gone() }
  }

  prove every n, unit in before.units {
    if unit.is_written_off() { issued[n].is_written_off() }
  }
}

proof fn nothing_needs_the_hold_again(
  before: Order,
  event: Event,
  context: Context,
  issued: [Unit],
) {
  require issued == heard(before.units, event).map(unit => unit.with_tasks_issued(context))
  require context.delivery == Delivery.of(issued)

  spec shipping = before.shipping.after(event).with_tasks_issued(context)
  claim need_the_hold(before.units, before.shipping)
    or (not shipping.may_still_be_charged(context.delivery)
      and every unit in issued { not unit.may_still_be_charged() })

  what_is_gone_stays_gone(before, event, context, issued)
  prove every n, unit in before.units {
    unit.may_still_be_charged() or not issued[n].may_still_be_charged()
  }
}

proof fn a_stuck_order_charges_nothing(
  before: Order,
  event: Event,
  after: Order,
  instructions: [Instruction],
) {
  require is_step(before, event, after, instructions), before.has_a_stuck_hold()

  claim every instruction in instructions { instruction is not :charge(_) }
  claim Delivery.of(after.units) is :only_written_off | :all_gone
  claim after.shipping == before.shipping.after(event)
  claim not need_the_hold(after.units, after.shipping) and after.unpaid() > 0

  spec units = heard(before.units, event)
  prove every n, unit in units {
    not unit.needs(:charge, true)
      and not after.units[n].may_still_be_charged()
      and (after.units[n].is_gone() or after.units[n].is_written_off())
  }

  prove Delivery.of(after.units) is :only_written_off | :all_gone
  prove after.shipping == before.shipping.after(event)
  prove after.units.sum(unit => unit.price.cost() - unit.charged()) >= 0
}

proof fn a_settled_hold_leaves_shipping_alone(
  before: Order,
  event: Event,
  after: Order,
  instructions: [Instruction],
) {
  require is_step(before, event, after, instructions), before.hold == :settled

  claim not before.shipping.after(event).needs(:charge, Delivery.of(after.units))
  claim after.shipping.charged() == before.shipping.charged()
}

proof fn lines_are_in_order(units: [Unit]) {
  require are_priced_by_line(units)

  claim every j, later in units {
    every i in 0..j { units[i].price.line <= later.price.line }
  }

  if units.size > 1 { lines_are_in_order(units[..units.size - 1]) }
}
