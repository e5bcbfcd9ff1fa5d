// Says what one accepted event does to an order. `apply` is proved to do this, and each rule in
// rules.stet is proved from it, which keeps the proofs small and apart.

part of orders

pub spec fn is_step(
  before: Order,
  event: Event,
  after: Order,
  instructions: [Instruction],
) -> Bool {
  before.refusal(event) is none
    and any context: Context { is_step_in(context, before, event, after, instructions) }
}

spec fn is_step_in(
  context: Context,
  before: Order,
  event: Event,
  after: Order,
  instructions: [Instruction],
) -> Bool {
  units = heard(before.units, event)
  shipping = before.shipping.after(event)
  hold = before.hold.after(event)
  is_settling = hold == :held and after.hold == :settled
  left = after.unpaid()

  after.units == units.map(unit => unit.with_tasks_issued(context))
    and after.shipping == shipping.with_tasks_issued(context)
    and after.discount == before.discount
    and (after.hold == hold or is_settling)
    and after.has_a_stuck_hold()
      == (before.has_a_stuck_hold() and is_stranded(after.units, after.shipping))
    and context.is_authorized == hold.is_authorized()
    and context.delivery == Delivery.of(after.units)
    and dispatch.takes_ids(context, units, shipping, before.next_payment, after.next_payment)
    and dispatch.are_complete(instructions, units, shipping, context)
    and if is_settling and left > 0 {
      instructions.last() is some(:release_hold(cents))
        and cents == left
        and dispatch.are_due(instructions[..instructions.size - 1], units, shipping, context)
    } else {
      dispatch.are_due(instructions, units, shipping, context)
    }
}

spec fn Order.unpaid(self) -> Int {
  @units.sum(unit => unit.price.cost() - unit.charged()) + @shipping.cost() - @shipping.charged()
}

// The units with the event's news, before anything is issued.
spec fn heard(units: [Unit], event: Event) -> [Unit] {
  range_list(0, units.size).map(n => {
    is_named = any number in event.units() { number == n }
    if is_named or event.payment() is not none { units[n].after(event) } else { units[n] }
  })
}

// Gathers all that `apply` needs to know of the units and the shipping that it goes on to make.
proof fn a_step_keeps_the_order_sound(
  before: Order,
  event: Event,
  context: Context,
  next_payment: PaymentId,
) {
  spec units = heard(before.units, event)
  spec shipping = before.shipping.after(event)
  spec issued = units.map(unit => unit.with_tasks_issued(context))
  spec issued_shipping = shipping.with_tasks_issued(context)

  require before.refusal(event) is none, context.delivery == Delivery.of(units)
  require dispatch.takes_ids(context, units, shipping, before.next_payment, next_payment)

  // What `due_instructions` requires, and that a release can follow what it returns.
  claim units.sum(unit => unit.price.cost()) == before.units.sum(unit => unit.price.cost())
  claim dispatch.fits(context, units, shipping)
  claim every instructions: [Instruction] {
    every cents: Cents {
      if dispatch.are_due(instructions, units, shipping, context)
          and dispatch.are_complete(instructions, units, shipping, context) {
        dispatch.are_complete(instructions + [:release_hold(cents)], units, shipping, context)
      }
    }
  } by {
    if dispatch.are_due(instructions, units, shipping, context)
        and dispatch.are_complete(instructions, units, shipping, context) {
      dispatch.a_release_leaves_them_complete(instructions, cents, units, shipping, context)
    }
  }

  // The claims on `Order` that take more than a glance.
  claim issued.sum(unit => unit.price.discount) == before.discount
  claim issued.sum(unit => unit.price.full) == before.units.sum(unit => unit.price.full)
  claim issued.sum(unit => unit.price.cost()) == before.units.sum(unit => unit.price.cost())
  claim are_priced_by_line(issued) and pricing.are_even(prices_of(issued))
  claim have_fair_shares(issued, before.discount)
  claim every unit in issued { unit.is_sound() and unit.has_only_ids_below(next_payment) }
  claim Delivery.of(issued) == context.delivery
  claim issued_shipping.is_sound(context.delivery)
    and issued_shipping.has_only_ids_below(next_payment)
  claim next_payment == 0 or any unit in issued {
    unit.could_have_been_charged() or (unit.has_left() and before.shipping.cost() > 0)
  }

  claim next_payment > 0
    or before.shipping.cost() == 0
    or every unit in issued { unit.parcel != :returned }
  claim need_the_hold(before.units, before.shipping) or not need_the_hold(issued, issued_shipping)
  claim payments.agree(issued) and payments.agree_with_shipping(issued, issued_shipping)
  claim payments.credits_stand_alone(issued, issued_shipping)

  dispatch.same_prices(before.units, units)
  dispatch.same_prices(units, issued)
  prices_keep_their_rules(before, issued)
  issuing_tasks_leaves_the_delivery_alone(before, event, context)
  what_is_gone_or_written_off_stays_so(before, event, context, issued)
  units_stay_sound(before, event, context, issued, next_payment)
  payments_still_agree(before, event, context, issued, next_payment)
  credits_still_stand_alone(before, event, context, issued, next_payment)
  nothing_needs_the_hold_again(before, event, context, issued)
  if units.find_where(unit => unit.needs_its_credit()) is some(n) {
    a_credit_is_due_alone(before, event, n)
  }
}

proof fn units_stay_sound(
  before: Order,
  event: Event,
  context: Context,
  issued: [Unit],
  next_payment: PaymentId,
) {
  require issued == heard(before.units, event).map(unit => unit.with_tasks_issued(context))
  require dispatch.takes_ids(
    context,
    heard(before.units, event),
    before.shipping.after(event),
    before.next_payment,
    next_payment,
  )
  require before.refusal(event) is none
  require context.delivery != :some_billable or any unit in issued { unit.is_kept() }

  claim every unit in issued { unit.is_sound() and unit.has_only_ids_below(next_payment) }
  claim next_payment == 0 or any unit in issued {
    unit.could_have_been_charged() or (unit.has_left() and before.shipping.cost() > 0)
  }

  claim next_payment > 0
    or before.shipping.cost() == 0
    or every unit in issued { unit.parcel != :returned }

  prove every n, unit in before.units { issued[n].price == unit.price }
  prove every n, unit in before.units {
    if unit.has_left() { issued[n].has_left() }
  }

  prove every n, unit in before.units {
    if issued[n].parcel == :returned { unit.parcel == :returned or unit.is_kept() }
  } by {
    prove if event.units().has(n) { unit.refusal(n, event) is none }
  }

  prove every unit in heard(before.units, event) {
    unit.is_sound() and unit.has_only_ids_below(before.next_payment)
  }
}
