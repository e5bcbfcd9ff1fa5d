// Shows that an event about a credit touches nothing else, so each credit is a payment of its own.

part of orders

// The event asks for unit n's credit, or is about that credit's payment.
spec fn Order.is_about_credit(self, event: Event, n: UnitNumber) -> Bool {
  n < @units.size
    and ((event is :credit_requested(number, _) and number == n)
      or (event.payment() is some(id) and @units[n].credit.payment().id() == id))
}

spec fn without_credit(unit: Unit) -> Unit { Unit { ..unit, credit: :absent } }

proof fn only_the_credit_hears(before: Order, event: Event, n: UnitNumber) {
  require before.is_about_credit(event, n)

  spec units = heard(before.units, event)
  claim before.shipping.after(event) == before.shipping
  claim every m, unit in before.units { m == n or units[m] == unit }
  claim without_credit(units[n]) == without_credit(before.units[n])
  claim Delivery.of(units) == Delivery.of(before.units)

  unfold payments.credits_stand_alone(before.units, before.shipping)
  prove every m, unit in before.units { m == n or units[m] == unit }
}

proof fn credits_are_nothing_to_the_hold(before: Order, after: Order, n: UnitNumber) {
  spec a = before.units
  spec b = after.units

  require n < a.size, a.size == b.size, without_credit(a[n]) == without_credit(b[n])
  require every m, unit in a { m == n or b[m] == unit }

  claim Delivery.of(a) == Delivery.of(b)
  claim a.any(unit => unit.may_still_be_charged()) == b.any(unit => unit.may_still_be_charged())
}

proof fn a_credit_makes_nothing_else_due(before: Order, event: Event, n: UnitNumber) {
  require before.is_about_credit(event, n)

  spec units = heard(before.units, event)
  claim not units[n].needs_its_refund()
  claim every m, unit in units {
    every kind: Kind {
      (m == n and kind == :refund) or not unit.calls_for(kind, before.hold.is_authorized())
    }
  }

  only_the_credit_hears(before, event, n)
}

proof fn a_credit_is_due_alone(before: Order, event: Event, n: UnitNumber) {
  require n < before.units.size, heard(before.units, event)[n].needs_its_credit()

  spec units = heard(before.units, event)
  claim before.is_about_credit(event, n)
  claim before.shipping.after(event).is_up_to_date(Delivery.of(units))
  claim every m, unit in units {
    not unit.needs(:charge, true)
      and not unit.needs_its_refund()
      and (m == n or not unit.needs_its_credit())
  }

  prove every unit in before.units {
    not unit.needs(:charge, before.hold.is_authorized())
      and not unit.calls_for(:refund, before.hold.is_authorized())
  }

  only_the_credit_hears(before, event, n)
}

proof fn a_step_issues_the_refunds(
  before: Order,
  event: Event,
  after: Order,
  instructions: [Instruction],
  n: UnitNumber,
) {
  require is_step(before, event, after, instructions), n < before.units.size

  spec unit = heard(before.units, event)[n]
  spec now = after.units[n]
  claim unit.needs_its_refund() or now.refund == unit.refund
  claim unit.needs_its_credit() or now.credit == unit.credit
  claim unit.calls_for(:refund, true)
    == any instruction in instructions { is_for(instruction, :refund, n) }
  claim every instruction in instructions {
    if instruction is :refund(payment) {
      payment.id >= before.next_payment
        and (not unit.needs_its_refund() or now.refund == :pending(payment.id))
        and (not unit.needs_its_credit()
          or now.credit == :given(unit.credit.cents(), :pending(payment.id)))
    }
  }

  a_step_asks_once(before, event, after, instructions, :refund, n)
}

proof fn only_one_unit_is_refunded(
  before: Order,
  event: Event,
  after: Order,
  instructions: [Instruction],
  n: UnitNumber,
) {
  spec units = heard(before.units, event)

  require is_step(before, event, after, instructions), n < before.units.size
  require before.shipping.after(event).is_up_to_date(Delivery.of(after.units))
  require every instruction in instructions { instruction is :refund(_) }
  require every m, unit in units {
    not unit.needs(:charge, before.hold.is_authorized())
      and (m == n or not unit.calls_for(:refund, before.hold.is_authorized()))
  }

  claim instructions.size == one_if(units[n].calls_for(:refund, true))
  claim every instruction in instructions {
    instruction is :refund(payment)
      and payment.id == before.next_payment
      and is_only_for(payment, units, n)
  }

  prove every instruction in instructions {
    instruction is :refund(payment)
      and is_only_for(payment, units, n)
      and units[n].calls_for(:refund, true)
  } by {
    if instruction is :refund(payment) {
      a_refund_of_one_unit(payment, units, before.shipping.after(event), n)
    }
  }

  prove instructions.size < 1 or instructions[0] is :refund(_)
  prove instructions.size < 2 or instructions[1] is :refund(_)
}

spec fn is_only_for(payment: Payment, units: [Unit], n: UnitNumber) -> Bool {
  payment.units == [n]
    and payment.cents == dispatch.cents_at(units, n, :refund)
    and payment.tax == dispatch.tax_at(units, n, :refund)
    and payment.shipping_fee == 0
}

proof fn a_refund_of_one_unit(payment: Payment, units: [Unit], shipping: Shipping, n: UnitNumber) {
  require dispatch.is_exact(payment, :refund, units, shipping, false)
  require not payment.units.is_empty(), every m in payment.units { m == n }

  claim is_only_for(payment, units, n)
}

proof fn credits_still_stand_alone(
  before: Order,
  event: Event,
  context: Context,
  issued: [Unit],
  next_payment: Int,
) {
  require issued == heard(before.units, event).map(unit => unit.with_tasks_issued(context))
  require dispatch.takes_ids(
    context,
    heard(before.units, event),
    before.shipping.after(event),
    before.next_payment,
    next_payment,
  )
  require context.delivery == Delivery.of(heard(before.units, event))

  claim payments.credits_stand_alone(
    issued,
    before.shipping.after(event).with_tasks_issued(context),
  )

  spec units = heard(before.units, event)
  spec shipping = before.shipping.after(event)
  prove every n, unit in units {
    was = before.units[n]
    (unit.charge == :unasked or unit.charge.id() == was.charge.id())
      and (unit.refund == :unasked or unit.refund.id() == was.refund.id())
      and (unit.credit.payment() == :unasked
        or unit.credit.payment().id() == was.credit.payment().id())
  }

  prove payments.credits_stand_alone(units, shipping) by {
    unfold payments.credits_stand_alone(before.units, before.shipping)
  }

  if units.find_where(unit => unit.needs_its_credit()) is some(n) {
    a_credit_is_due_alone(before, event, n)
  }

  new_ids_leave_credits_alone(units, shipping, context, issued)
}

proof fn new_ids_leave_credits_alone(
  units: [Unit],
  shipping: Shipping,
  context: Context,
  issued: [Unit],
) {
  require issued == units.map(unit => unit.with_tasks_issued(context))
  require payments.credits_stand_alone(units, shipping), context.charge_id <= context.refund_id
  require shipping.has_only_ids_below(context.charge_id)
  require every unit in units { unit.has_only_ids_below(context.charge_id) }
  require every n, due in units {
    if due.needs_its_credit() {
      shipping.is_up_to_date(context.delivery) and every m, unit in units {
        not unit.needs(:charge, true)
          and not unit.needs_its_refund()
          and (m == n or not unit.needs_its_credit())
      }
    }
  }

  claim payments.credits_stand_alone(issued, shipping.with_tasks_issued(context))
}
