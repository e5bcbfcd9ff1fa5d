// Says what one accepted event does to an order. `apply` is proved to do this, and each rule in
// rules.stet is proved from it, which keeps the proofs small and apart.

part of orders

pub spec fn is_step(
  before: Order,
  event: Event,
  after: Order,
  instructions: [Instruction],
) -> Bool {
  before.refusal(event) is none
    and any context: Context { is_step_in(context, before, event, after, instructions) }
}

spec fn is_step_in(
  context: Context,
  before: Order,
  event: Event,
  after: Order,
  instructions: [Instruction],
) -> Bool {
  units = heard(before.units, event)
  shipping = before.shipping.after(event)
  hold = before.hold.after(event)
  is_settling = hold == :held and after.hold == :settled
  left = after.unpaid()

  after.units == units.map(unit => unit.with_tasks_issued(context))
    and after.shipping == shipping.with_tasks_issued(context)
    and after.discount == before.discount
    and (after.hold == hold or is_settling)
    and context.is_authorized == hold.is_authorized()
    and context.delivery == Delivery.of(after.units)
    and dispatch.takes_ids(context, units, shipping, before.next_payment, after.next_payment)
    and dispatch.are_complete(instructions, units, shipping, context)
    and if is_settling and left > 0 {
      instructions.last() is some(:release_hold(cents))
        and cents == left
        and dispatch.are_due(instructions[..instructions.size - 1], units, shipping, context)
    } else {
      dispatch.are_due(instructions, units, shipping, context)
    }
}

spec fn Order.unpaid(self) -> Int {
  @units.sum(unit => unit.price.cost() - unit.charged()) + @shipping.cost() - @shipping.charged()
}

// The units with the event's news, before anything is issued.
spec fn heard(units: [Unit], event: Event) -> [Unit] {
  range_list(0, units.size).map(n => if event.payment() is not none or event.units().has(n) {
    units[n].after(event)
  } else {
    units[n]
  })
}

proof fn units_only_learn(before: Order, event: Event, after: Order, instructions: [Instruction]) {
  require is_step(before, event, after, instructions)

  claim after.units.size == before.units.size and after.next_payment >= before.next_payment
  claim every n, unit in before.units { unit.may_become(after.units[n], before.next_payment) }
  claim before.shipping.charge.may_become(after.shipping.charge, before.next_payment)
  claim before.shipping.refund.may_become(after.shipping.refund, before.next_payment)
}

proof fn nothing_is_forgotten(before: Order, after: Order) {
  require after.units.size == before.units.size, after.next_payment >= before.next_payment
  require every n, unit in before.units { unit.may_become(after.units[n], before.next_payment) }
  require before.shipping.charge.may_become(after.shipping.charge, before.next_payment)
  require before.shipping.refund.may_become(after.shipping.refund, before.next_payment)
  require before.hold == :awaited or after.hold != :awaited
  require after.hold.is_authorized() or not before.hold.is_authorized()

  claim every event: Event {
    if before.knows(event) { after.knows(event) }
  }
}

proof fn a_payment_result_is_known(
  before: Order,
  event: Event,
  after: Order,
  instructions: [Instruction],
) {
  require is_step(before, event, after, instructions), event.payment() is not none

  claim after.knows(event)

  units_only_learn(before, event, after, instructions)
  the_record_follows_the_events(before, event, after, instructions)
  shipping_follows_its_payments(before, event, after, instructions)
  if event is :payment_succeeded(id) {
    prove every n, unit in before.units {
      if unit.charge == :pending(id) or unit.charge == :succeeded(id) {
        after.units[n].charge == :succeeded(id)
      }
    }

    prove every n, unit in before.units {
      if unit.refund == :pending(id) or unit.refund == :succeeded(id) {
        after.units[n].refund == :succeeded(id)
      }
    }

    prove after.has_transfer(:succeeded(id))
  }

  if event is :payment_failed(id) | :retry_requested(id) {
    prove after.is_answered(id) and not after.has_transfer(:succeeded(id))
  }

  if event is :written_off(id) { prove after.has_transfer(:written_off(id)) }
}

// `refusal` finds the charge on the shipping or one unit, and the others agree with that one.
proof fn a_write_off_is_of_a_whole_charge(order: Order, id: PaymentId) {
  require order.refusal(:written_off(id)) is none

  claim order.shipping.refund.id() != id and every unit in order.units { unit.refund.id() != id }
  claim not (order.has_transfer(:written_off(id)) and order.has_transfer(:failed(id)))

  unfold payments.agree(order.units)
}

// Units in one payment hear the same news of it, and a new payment has an id that no unit had.
proof fn payments_still_agree(
  before: Order,
  event: Event,
  context: Context,
  issued: [Unit],
  next_payment: Int,
) {
  require issued == heard(before.units, event).map(unit => unit.with_tasks_issued(context))
  require dispatch.takes_ids(
    context,
    heard(before.units, event),
    before.shipping.after(event),
    before.next_payment,
    next_payment,
  )

  claim payments.agree(issued)
  claim payments.agree_with_shipping(
    issued,
    before.shipping.after(event).with_tasks_issued(context),
  )

  prove payments.agree(heard(before.units, event))
  prove payments.agree_with_shipping(heard(before.units, event), before.shipping.after(event))
}

// `apply` has too much in view to find these quickly by itself.
proof fn units_stay_sound(
  before: Order,
  event: Event,
  context: Context,
  issued: [Unit],
  next_payment: PaymentId,
) {
  require issued == heard(before.units, event).map(unit => unit.with_tasks_issued(context))
  require dispatch.takes_ids(
    context,
    heard(before.units, event),
    before.shipping.after(event),
    before.next_payment,
    next_payment,
  )
  require before.refusal(event) is none
  require context.delivery != :some_kept or any unit in issued { unit.is_kept() }

  claim every unit in issued { unit.is_sound() and unit.has_only_ids_below(next_payment) }
  claim next_payment == 0 or any unit in issued {
    unit.could_have_been_charged() or (unit.has_left() and before.shipping.cost() > 0)
  }

  claim next_payment > 0
    or before.shipping.cost() == 0
    or every unit in issued { unit.parcel != :returned }

  prove every n, unit in before.units { issued[n].price == unit.price }
  prove every n, unit in before.units {
    if unit.has_left() { issued[n].has_left() }
  }

  prove every n, unit in before.units {
    if issued[n].parcel == :returned { unit.parcel == :returned or unit.is_kept() }
  } by {
    prove if event.units().has(n) { unit.refusal(n, event) is none }
  }

  prove every unit in heard(before.units, event) {
    unit.is_sound() and unit.has_only_ids_below(before.next_payment)
  }
}

proof fn prices_keep_their_rules(before: Order, issued: [Unit]) {
  require issued.size == before.units.size
  require every n, unit in before.units { issued[n].price == unit.price }

  claim are_priced_by_line(issued) and have_even_parts(issued)
  claim have_fair_shares(issued, before.discount)

  prove issued.sum(unit => unit.price.full - unit.price.line_discount)
    == before.units.sum(unit => unit.price.full - unit.price.line_discount)
}

proof fn lines_are_in_order(units: [Unit]) {
  require are_priced_by_line(units)

  claim every j, later in units {
    every i in 0..j { units[i].price.line <= later.price.line }
  }

  if units.size > 1 { lines_are_in_order(units[..units.size - 1]) }
}

// Nor does issuing a task change whether a unit is kept or gone.
proof fn what_is_gone_stays_gone(before: Order, event: Event, context: Context, issued: [Unit]) {
  require issued == heard(before.units, event).map(unit => unit.with_tasks_issued(context))

  claim Delivery.of(issued) == Delivery.of(heard(before.units, event))
  claim if Delivery.of(before.units) == :all_gone { Delivery.of(issued) == :all_gone }

  prove every n, unit in heard(before.units, event) {
    issued[n].is_gone() == unit.is_gone() and issued[n].is_kept() == unit.is_kept()
  }

  prove every n, unit in before.units {
    if unit.is_gone() { issued[n].is_gone() }
  }
}

proof fn a_settled_hold_leaves_shipping_alone(
  before: Order,
  event: Event,
  after: Order,
  instructions: [Instruction],
) {
  require is_step(before, event, after, instructions), before.hold == :settled

  claim not before.shipping.after(event).needs(:charge, Delivery.of(after.units))
  claim after.shipping.charged() == before.shipping.charged()
}
