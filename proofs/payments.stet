// Shows that a new payment gets a new id, and that the units and the shipping in one payment go on
// agreeing about it.

part of orders

// `refusal` finds the charge on the shipping or one unit, and the others agree with that one.
proof fn a_write_off_is_of_a_whole_charge(order: Order, id: PaymentId) {
  require order.refusal(:written_off(id)) is none

  claim order.shipping.refund.id() != id and every unit in order.units { unit.refund.id() != id }
  claim every unit in order.units { unit.credit.payment().id() != id }
  claim not (order.has_transfer(:written_off(id)) and order.has_transfer(:failed(id)))

  unfold payments.agree(order.units)
}

// Units in one payment hear the same news of it, and a new payment has an id that no unit had.
proof fn payments_still_agree(
  before: Order,
  event: Event,
  context: Context,
  issued: [Unit],
  next_payment: Int,
) {
  require issued == heard(before.units, event).map(unit => unit.with_tasks_issued(context))
  require dispatch.takes_ids(
    context,
    heard(before.units, event),
    before.shipping.after(event),
    before.next_payment,
    next_payment,
  )

  claim payments.agree(issued)
  claim payments.agree_with_shipping(
    issued,
    before.shipping.after(event).with_tasks_issued(context),
  )

  prove payments.agree(heard(before.units, event)) by {
    prove every n, unit in heard(before.units, event) {
      unit.charge == before.units[n].charge.after(event)
        and unit.refund == before.units[n].refund.after_as_refund(event)
    }

    unfold payments.agree(before.units)
  }

  prove payments.agree_with_shipping(heard(before.units, event), before.shipping.after(event))
}

proof fn a_payment_is_needed_and_has_the_next_id(
  before: Order,
  event: Event,
  after: Order,
  instructions: [Instruction],
) {
  require is_step(before, event, after, instructions)

  spec units = heard(before.units, event)
  spec has_charge = before.shipping.after(event).needs(:charge, Delivery.of(after.units))
    or any unit in units { unit.needs(:charge, true) }
  spec refund_id = before.next_payment + one_if(has_charge)
  claim after.next_payment >= refund_id
  claim every instruction in instructions {
    if instruction is :charge(payment) { has_charge and payment.id == before.next_payment }
  } by {
    if instruction is :charge(payment) and not payment.units.is_empty() {
      prove payment.units[0] < units.size and units[payment.units[0]].needs(:charge, true)
    }
  }

  claim every instruction in instructions {
    if instruction is :refund(payment) {
      payment.id == refund_id and after.next_payment > refund_id
    }
  } by {
    if instruction is :refund(payment) and not payment.units.is_empty() {
      prove payment.units[0] < units.size and units[payment.units[0]].calls_for(:refund, true)
    }
  }
}
