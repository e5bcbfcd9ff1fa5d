// Says what one accepted event does to an order. `apply` is proved to do this, and each rule in
// rules.stet is proved from it, which keeps the proofs small and apart.

part of orders

pub spec fn is_step(
  before: Order,
  event: Event,
  after: Order,
  instructions: [Instruction],
) -> Bool {
  before.refusal(event) is none
    and any context: Context { is_step_in(context, before, event, after, instructions) }
}

spec fn is_step_in(
  context: Context,
  before: Order,
  event: Event,
  after: Order,
  instructions: [Instruction],
) -> Bool {
  units = heard(before.units, event)
  hold = before.hold.after(event)
  is_settling = hold == :held and after.hold == :settled
  left = after.units.sum(unit => unit.price.cost() - unit.charged())

  after.units == units.map(unit => unit.with_tasks_issued(context))
    and after.discount == before.discount
    and (after.hold == hold or is_settling)
    and context.is_authorized == hold.is_authorized()
    and dispatch.takes_ids(context, units, before.next_payment, after.next_payment)
    and dispatch.are_complete(instructions, units, context)
    and if is_settling and left > 0 {
      instructions.last() is some(:release_hold(cents))
        and cents == left
        and dispatch.are_due(instructions[..instructions.size - 1], units, context)
    } else {
      dispatch.are_due(instructions, units, context)
    }
}

// The units with the event's news, before anything is issued.
spec fn heard(units: [Unit], event: Event) -> [Unit] {
  range_list(0, units.size).map(n => if event.payment() is not none or event.units().has(n) {
    units[n].after(event)
  } else {
    units[n]
  })
}

proof fn units_only_learn(before: Order, event: Event, after: Order, instructions: [Instruction]) {
  require is_step(before, event, after, instructions)

  claim after.units.size == before.units.size and after.next_payment >= before.next_payment
  claim every n, unit in before.units { unit.may_become(after.units[n], before.next_payment) }
}

proof fn nothing_is_forgotten(before: Order, after: Order) {
  require after.units.size == before.units.size, after.next_payment >= before.next_payment
  require every n, unit in before.units { unit.may_become(after.units[n], before.next_payment) }
  require before.hold == :awaited or after.hold != :awaited
  require after.hold.is_authorized() or not before.hold.is_authorized()

  claim every event: Event {
    if before.knows(event) { after.knows(event) }
  }
}

proof fn a_payment_result_is_known(
  before: Order,
  event: Event,
  after: Order,
  instructions: [Instruction],
) {
  require is_step(before, event, after, instructions), event.payment() is not none

  claim after.knows(event)

  units_only_learn(before, event, after, instructions)
  the_record_follows_the_events(before, event, after, instructions)
  if event is :payment_succeeded(id) {
    prove every n, unit in before.units {
      if unit.charge == :pending(id) or unit.charge == :succeeded(id) {
        after.units[n].charge == :succeeded(id)
      }
    }

    prove every n, unit in before.units {
      if unit.refund == :pending(id) or unit.refund == :succeeded(id) {
        after.units[n].refund == :succeeded(id)
      }
    }

    prove after.has_transfer(:succeeded(id))
  }
}

// `refusal` finds one unit with the charge, and the others agree with that one.
proof fn a_write_off_is_of_a_whole_charge(order: Order, id: PaymentId) {
  require order.refusal(:written_off(id)) is none

  claim every unit in order.units { unit.refund.id() != id }
  claim not (order.has_transfer(:written_off(id)) and order.has_transfer(:failed(id)))

  unfold payments.agree(order.units)
}

// Units in one payment hear the same news of it, and a new payment has an id that no unit had.
proof fn payments_still_agree(
  before: Order,
  event: Event,
  context: Context,
  issued: [Unit],
  next_payment: Int,
) {
  require issued == heard(before.units, event).map(unit => unit.with_tasks_issued(context))
  require dispatch.takes_ids(context, heard(before.units, event), before.next_payment, next_payment)

  claim payments.agree(issued)

  prove payments.agree(heard(before.units, event))
}

// `apply` has too much in view to find these quickly by itself.
proof fn units_stay_sound(
  before: Order,
  event: Event,
  context: Context,
  issued: [Unit],
  next_payment: PaymentId,
) {
  require issued == heard(before.units, event).map(unit => unit.with_tasks_issued(context))
  require dispatch.takes_ids(context, heard(before.units, event), before.next_payment, next_payment)
  require before.refusal(event) is none

  claim are_priced_by_line(issued)
  claim every unit in issued { unit.is_sound() and unit.has_only_ids_below(next_payment) }
  claim next_payment == 0 or any unit in issued { unit.could_have_been_charged() }

  prove every n, unit in before.units { issued[n].price == unit.price }
  prove every unit in heard(before.units, event) {
    unit.is_sound() and unit.has_only_ids_below(before.next_payment)
  }
}
