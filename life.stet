// The rules that hold over an order's whole life, in terms of the events and instructions that its
// backend has seen. proved.stet shows that an order `matches` that history from `place` on.

part of orders

// Every event that can be true is accepted, and no other. `apply` fails just if there's a refusal.
pub proof fn just_the_true_events_are_accepted(order: Order, history: History, event: Event) {
  require order.matches(history)

  claim (order.refusal(event) is none) == history.allows(event)

  if event.payment() is some(id) {
    a_payment_shows_its_result(order, history, id)
  } else if event is :credit_requested(n, _) {
    if n < order.units.size {
      a_unit_shows_its_money(order, history, n, :succeeded)
      unfold has_the_news(order.units[n], n, history)
    }
  } else {
    prove (order.refusal(event) is none) == every n in event.units() {
      n < order.units.size and order.units[n].refusal(n, event) is none
    }
  }
}

// A credit is told to wait just if its unit may still be paid for and kept, and would then cover
// it. Any other that's refused for a unit of the order is told that it can't be given.
pub proof fn just_an_early_credit_is_told_to_wait(
  order: Order,
  history: History,
  n: UnitNumber,
  cents: Cents,
) {
  require order.matches(history), n < order.units.size

  spec is_early = not history.is_gone(n)
    and not history.has_given_up_on(n)
    and history.cents_for(n, :charge, :succeeded) == 0
    and 1 <= cents <= history.costs[n]
  spec refusal = order.credit_refusal(n, cents)
  claim if is_early {
    refusal == :not_paid_yet(n)
  } else {
    refusal is none or refusal == :cannot_credit(n)
  }

  a_unit_shows_its_money(order, history, n, :succeeded)
  a_unit_shows_its_fate(order, history, n)
}

// No unit's stock is reserved, ordered out, recalled or released twice.
pub proof fn the_warehouse_is_asked_only_once(order: Order, history: History, n: UnitNumber) {
  require order.matches(history), n < order.units.size

  claim history.times_asked(:reserve, n) <= 1 and history.times_asked(:ship, n) <= 1
  claim history.times_asked(:recall, n) <= 1 and history.times_asked(:release_stock, n) <= 1

  unfold has_the_asks(order.units[n], n, history)
}

// An instruction names a unit only after the events that call for it. So a unit that's canceled
// before packing is never ordered out, and one that the customer kept is never refunded, except for
// a credit.
pub proof fn each_instruction_has_its_cause(
  before: Order,
  earlier: History,
  event: Event,
  after: Order,
  instructions: [Instruction],
  kind: Kind,
  n: UnitNumber,
) {
  require before.matches(earlier), is_step(before, event, after, instructions)
  require any instruction in instructions { is_for(instruction, kind, n) }

  spec history = earlier.then(event, instructions)
  spec is_wanted = not history.was_told(:cancel_requested, n)
  claim match kind {
    :reserve => history.events.has(:authorized) and is_wanted
    :ship => history.was_told(:reserved, n) and is_wanted
    :recall => earlier.has_asked(:ship, n) and not is_wanted
    :release_stock => history.was_told(:reserved, n) and history.was_canceled_in_time(n)
    :charge => history.is_kept(n)
    :refund => history.was_told(:returned, n)
      or history.was_told(:recall_succeeded, n)
      or (earlier.asks_for_a_credit(event) and history.credit(n) > 0)
  }

  claim not history.was_told(:lost, n)
  claim if kind is :charge | :refund { not history.has_given_up_on(n) }
  claim if kind == :release_stock { not history.was_told(:returned, n) }

  a_step_keeps_the_match(before, earlier, event, after, instructions)
  a_step_knows_its_credits(before, earlier, event, after, instructions)
  only_what_is_needed_is_asked(before, event, after, instructions, kind, n)
  prove has_the_news(after.units[n], n, history) and has_the_asks(after.units[n], n, history)
  prove has_the_asks(before.units[n], n, earlier) and after.units[n].is_sound()

  // A charge that was written off would still be the unit's latest.
  prove if history.has_given_up_on(n) { after.units[n].charge is :written_off(_) } by {
    unfold is_the_latest(after.units[n].charge, :charge, :unit(n), history)
    unfold has_payments_below(history, after.next_payment)
  }
}

// Whatever the warehouse has to do by now, it has been asked to do.
pub proof fn the_warehouse_is_asked_all_that_is_due(order: Order, history: History, n: UnitNumber) {
  require order.matches(history), n < order.units.size

  spec is_wanted = not history.was_told(:cancel_requested, n)
  spec has_left = history.was_told(:shipped, n) or history.was_told(:returned, n)
  claim if is_wanted and history.events.has(:authorized) { history.has_asked(:reserve, n) }
  claim if is_wanted and history.was_told(:reserved, n) { history.has_asked(:ship, n) }
  claim if not is_wanted
      and history.has_asked(:ship, n)
      and not has_left
      and not history.was_told(:lost, n) {
    history.has_asked(:recall, n)
  }

  spec is_spare = history.was_told(:reserved, n) and history.was_canceled_in_time(n)
  claim if history.has_asked(:release_stock, n) { is_spare }
  claim if is_spare and not history.was_told(:returned, n) { history.has_asked(:release_stock, n) }

  unfold has_the_news(order.units[n], n, history)
}

pub proof fn every_instruction_is_well_formed(order: Order, history: History) {
  require order.matches(history)

  claim every instruction in history.instructions { history.is_well_formed(instruction) }
}

// Even if every open payment succeeds, a unit is charged at most its cost, and is refunded at most
// what has already been taken for it.
pub proof fn no_unit_is_overcharged_or_overrefunded(order: Order, history: History, n: UnitNumber) {
  require order.matches(history), n < order.units.size

  claim history.cents_for(n, :charge, :not_failed) <= history.costs[n]
  claim history.cents_for(n, :refund, :not_failed) <= history.cents_for(n, :charge, :succeeded)

  a_unit_shows_its_money(order, history, n, :succeeded)
  a_unit_shows_its_money(order, history, n, :not_failed)
}

// Once the payments have gone through, the customer has paid the cost of each unit that they have,
// less its credit, and nothing for one that never shipped, or was canceled in time, sent back or
// written off.
pub proof fn customers_end_up_paying_for_what_they_have(
  order: Order,
  history: History,
  n: UnitNumber,
) {
  require order.matches(history), n < order.units.size, history.has_no_open_payment()

  spec paid = history.cents_for(n, :charge, :succeeded) - history.cents_for(n, :refund, :succeeded)
  spec is_owed = history.is_kept(n) and not history.has_given_up_on(n)
  claim paid == if is_owed { history.costs[n] - history.credit(n) } else { 0 }
  claim if history.was_canceled_in_time(n) { paid == 0 }

  a_unit_shows_its_money(order, history, n, :succeeded)
  no_refund_is_open(order, history, n)
  unfold has_the_asks(order.units[n], n, history)
}

// Even if every open payment succeeds, a credit is paid at most once. Once the payments have gone
// through, it has been paid.
pub proof fn a_credit_is_paid_once(order: Order, history: History, n: UnitNumber) {
  require order.matches(history), n < order.units.size

  claim history.cents_credited(n, :not_failed) <= history.credit(n)
  claim if history.has_no_open_payment() {
    history.cents_credited(n, :succeeded) == history.credit(n)
  }

  // However the payments are counted, they come to the credit or to nothing.
  a_credit_shows_its_money(order, history, n, :succeeded)
  a_credit_shows_its_money(order, history, n, :not_failed)
  if history.has_no_open_payment() { no_refund_is_open(order, history, n) }
}

// No money has moved for such a unit, and none is on its way.
pub proof fn a_lost_or_written_off_unit_costs_nothing(
  order: Order,
  history: History,
  n: UnitNumber,
) {
  require order.matches(history), n < order.units.size
  require history.was_told(:lost, n) or history.has_given_up_on(n)

  claim history.cents_for(n, :charge, :not_failed) == 0
  claim history.cents_for(n, :refund, :not_failed) == 0

  a_unit_shows_its_money(order, history, n, :not_failed)
}

// Once each unit is gone or written off, and the charges have had their results, all that wasn't
// taken has been released, whatever became of the shipping.
pub proof fn a_lost_or_written_off_unit_keeps_no_money_on_hold(order: Order, history: History) {
  require order.matches(history), history.events.has(:authorized)
  require history.is_all_gone_or_written_off()
  require every id: PaymentId {
    if history.is_charge(id) { history.has_succeeded(id) or history.has_failed(id) }
  }

  claim history.cents(:charge, :succeeded) + released_by(history.instructions) == history.total()

  the_delivery_tells_the_history(order, history)
  prove every n, unit in order.units { not unit.may_still_be_charged() } by {
    a_payment_shows_its_result(order, history, unit.charge.id() else 0)
    unfold is_the_latest(unit.charge, :charge, :unit(n), history)
  }

  prove order.shipping.charge is not :pending(_)
  the_charges_and_the_release_add_up_to_the_hold(order, history)
}

// Even if every open payment succeeds, shipping is paid for at most once, and is refunded only if
// it has been.
pub proof fn shipping_is_paid_at_most_once(order: Order, history: History) {
  require order.matches(history)

  claim history.cents_for_shipping(:charge, :not_failed) <= history.shipping
  claim history.cents_for_shipping(:refund, :not_failed)
    <= history.cents_for_shipping(:charge, :succeeded)
  claim if history.has_given_up_on_shipping() {
    history.cents_for_shipping(:charge, :not_failed) == 0
      and history.cents_for_shipping(:refund, :not_failed) == 0
  }

  shipping_shows_its_money(order, history, :not_failed)
}

// Shipping is charged only for something that has shipped and isn't written off, and is never
// refunded while the customer has or may still get something.
pub proof fn shipping_moves_only_for_its_cause(
  before: Order,
  earlier: History,
  event: Event,
  after: Order,
  instructions: [Instruction],
) {
  require before.matches(earlier), is_step(before, event, after, instructions)

  spec history = earlier.then(event, instructions)
  claim every instruction in instructions {
    if history.covers(instruction, :charge, :shipping) { history.is_any_kept_and_not_written_off() }
  }

  claim every instruction in instructions {
    if history.covers(instruction, :refund, :shipping) { history.is_all_gone() }
  }

  a_step_keeps_the_match(before, earlier, event, after, instructions)
  the_delivery_tells_the_history(after, history)
  shipping_is_carried_when_due(before, earlier, event, after, instructions)
}

// Neither of shipping's payments is left for a later event.
pub proof fn shipping_moves_as_soon_as_it_is_due(order: Order, history: History) {
  require order.matches(history)

  claim if history.shipping > 0 and history.is_any_kept_and_not_written_off() {
    history.has_asked_for_shipping(:charge)
  }

  claim if history.cents_for_shipping(:charge, :succeeded) > 0 and history.is_all_gone() {
    history.has_asked_for_shipping(:refund)
  }

  the_delivery_tells_the_history(order, history)
}

// This adds up the payments' own cents, so it doesn't depend on what any of them was for.
pub proof fn customers_who_keep_nothing_pay_nothing(order: Order, history: History) {
  require order.matches(history), history.is_all_gone(), history.has_no_open_payment()

  claim history.cents(:charge, :succeeded) == history.cents(:refund, :succeeded)

  the_delivery_tells_the_history(order, history)
  prove history.cents_for_shipping(:charge, :succeeded)
      == history.cents_for_shipping(:refund, :succeeded) by {
    shipping_shows_its_money(order, history, :succeeded)
    prove order.shipping.refund is :unasked | :succeeded(_)
  }

  prove every n, unit in order.units { unit.charged() == refund_on(unit, :succeeded) } by {
    no_refund_is_open(order, history, n)
    prove unit.is_gone()
      and unit.is_sound()
      and not unit.calls_for(:refund, order.hold.is_authorized())
  }

  prove charges_on(order.units, :succeeded) == refunds_on(order.units, :succeeded)
  the_units_add_up(order, history, :succeeded)
}

// An earlier version could restock a unit twice, so this says that no event adds a second time.
// proved.stet has the plain rule, for an order that this version placed.
pub proof fn no_unit_is_restocked_again(
  before: Order,
  earlier: History,
  event: Event,
  after: Order,
  instructions: [Instruction],
  n: UnitNumber,
) {
  require before.matches(earlier), is_step(before, event, after, instructions)
  require n < earlier.costs.size

  spec history = earlier.then(event, instructions)
  claim history.times_restocked(n) <= max(1, earlier.times_restocked(n))

  a_step_records_the_news(before, earlier, event, after, instructions, n)
  a_step_records_the_asks(before, earlier, event, after, instructions, n)
  only_a_shipped_unit_is_returned(before, event, after, instructions)
}

pub proof fn a_lost_unit_is_never_restocked(order: Order, history: History, n: UnitNumber) {
  require order.matches(history), n < order.units.size, history.was_told(:lost, n)

  claim history.times_restocked(n) == 0

  prove has_the_news(order.units[n], n, history) and has_the_asks(order.units[n], n, history)
}

// So a refund that has failed can always be tried again.
pub proof fn a_refund_is_never_written_off(order: Order, history: History, refund: Payment) {
  require order.matches(history), history.instructions.has(:refund(refund))

  claim order.refusal(:written_off(refund.id)) is not none
  claim if history.has_failed(refund.id) { order.refusal(:retry_requested(refund.id)) is none }

  a_payment_shows_its_result(order, history, refund.id)
  prove not history.is_charge(refund.id)
}

// The hold is for the units' costs and the shipping. Charges never take more than that, and once
// it's settled, none is open, and the charges and the release add up to it.
pub proof fn the_charges_and_the_release_add_up_to_the_hold(order: Order, history: History) {
  require order.matches(history)

  spec released = released_by(history.instructions)
  claim history.cents(:charge, :not_failed) + released <= history.total()
  claim if order.hold() == :settled {
    history.cents(:charge, :succeeded) + released == history.total()
  } else {
    released == 0
  }

  the_units_add_up(order, history, :succeeded)
  the_units_add_up(order, history, :not_failed)
  shipping_shows_its_money(order, history, :succeeded)
  shipping_shows_its_money(order, history, :not_failed)
  prove history.costs.sum() == order.units.sum(unit => unit.price.cost())
  the_counted_costs_compare(order.units)
}

pub proof fn refunds_never_exceed_the_charges(order: Order, history: History) {
  require order.matches(history)

  claim history.cents(:refund, :not_failed) <= history.cents(:charge, :succeeded)

  the_units_add_up(order, history, :succeeded)
  the_units_add_up(order, history, :not_failed)
  shipping_shows_its_money(order, history, :succeeded)
  shipping_shows_its_money(order, history, :not_failed)
  the_counted_costs_compare(order.units)
}

// The hold is let go as soon as neither a unit nor the shipping needs it, and no sooner.
pub proof fn the_hold_lasts_while_it_is_needed(order: Order, history: History) {
  require order.matches(history)

  claim (order.hold() == :settled)
    == (history.events.has(:authorized)
      and history.shipping_needs_no_hold()
      and every n, _ in order.units { history.needs_no_hold(n) })

  prove history.shipping_needs_no_hold()
      != order.shipping.may_still_be_charged(Delivery.of(order.units)) by {
    the_delivery_tells_the_history(order, history)
    shipping_shows_its_money(order, history, :succeeded)
    shipping_shows_its_money(order, history, :not_failed)
  }

  prove every n, unit in order.units {
    history.needs_no_hold(n) != unit.may_still_be_charged()
  } by {
    a_unit_shows_its_money(order, history, n, :succeeded)
    a_unit_shows_its_money(order, history, n, :not_failed)
  }
}

// What `units` and `hold` show is what has happened.
pub proof fn the_view_tells_the_history(order: Order, history: History, n: UnitNumber) {
  require order.matches(history), n < order.units.size

  spec seen = order.units()[n]
  claim order.units().size == history.costs.size
  claim seen.price == order.units[n].price
  claim seen.charged == history.cents_for(n, :charge, :succeeded)
  claim seen.refunded == history.cents_for(n, :refund, :succeeded)
  claim is_the_latest(seen.charge, :charge, :unit(n), history)
  claim is_the_latest(seen.refund, :refund, :unit(n), history)
  claim seen.credit == history.credit(n)
  claim is_the_latest(seen.credit_payment, :refund, :credit(n), history)
  claim seen.status == history.status(n) and seen.cancellation == history.cancellation(n)
  claim if history.events.has(:authorized) {
    order.hold() is :held | :settled
  } else {
    order.hold() == if history.events.has(:declined) { :declined } else { :awaited }
  }

  a_unit_shows_its_money(order, history, n, :succeeded)
}

// What `summary` shows of the payments and the hold is what has happened.
pub proof fn the_summary_tells_the_history(order: Order, history: History) {
  require order.matches(history)

  spec seen = order.summary()
  claim seen.total == history.total()
  claim seen.charged == history.cents(:charge, :succeeded)
  claim seen.refunded == history.cents(:refund, :succeeded)
  claim seen.released == released_by(history.instructions)
  claim is_the_latest(seen.shipping_charge, :charge, :shipping, history)
  claim is_the_latest(seen.shipping_refund, :refund, :shipping, history)

  the_units_add_up(order, history, :succeeded)
  shipping_shows_its_money(order, history, :succeeded)
  the_counted_costs_compare(order.units)
  prove history.costs.sum() == order.units.sum(unit => unit.price.cost())
}
