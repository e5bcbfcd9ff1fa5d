// The rules that hold for every event that `apply` accepts. In each, the event took the order from
// `before` to `after`, and `apply` returned `instructions`.

part of orders

// A charge is for the exact price of units that shipped, and that have no other charge that's
// pending or has succeeded. It includes the shipping just if that shows it as its charge.
pub proof fn only_shipped_units_are_charged(
  before: Order,
  event: Event,
  after: Order,
  instructions: [Instruction],
) {
  require is_step(before, event, after, instructions)

  claim every instruction in instructions {
    if instruction is :charge(payment) {
      dispatch.is_exact(
        payment,
        :charge,
        before.units,
        before.shipping,
        after.shipping.charge == :pending(payment.id),
      )
        and every n in payment.units {
          view.view_of(after.units[n]).status == :shipped
            and before.units[n].charge is :unasked | :failed(_)
            and after.units[n].charge == :pending(payment.id)
        }
    }
  }

  spec units = heard(before.units, event)
  dispatch.same_prices(before.units, units)
  prove every n, unit in units {
    if unit.needs(:charge, true) {
      view.view_of(after.units[n]).status == :shipped
        and before.units[n].charge is :unasked | :failed(_)
    }
  }

  prove every instruction in instructions {
    if instruction is :charge(payment) {
      dispatch.is_exact(
        payment,
        :charge,
        units,
        before.shipping,
        after.shipping.charge == :pending(payment.id),
      )
        and every n in payment.units {
          units[n].needs(:charge, true) and after.units[n].charge == :pending(payment.id)
        }
    }
  }
}

// A refund is a credit, or else is for the exact price, less any credit, of units that were charged
// that price, and that have no other such refund that's pending or has succeeded. It includes the
// shipping just if that shows it as its refund.
pub proof fn only_what_was_charged_is_refunded(
  before: Order,
  event: Event,
  after: Order,
  instructions: [Instruction],
) {
  require is_step(before, event, after, instructions)

  spec is_for_a_credit = any n: UnitNumber { before.is_about_credit(event, n) }
  claim is_for_a_credit or every instruction in instructions {
    if instruction is :refund(payment) {
      dispatch.is_exact(
        payment,
        :refund,
        before.units,
        before.shipping,
        after.shipping.refund == :pending(payment.id),
      )
        and every n in payment.units {
          after.units[n].charge is :succeeded(_)
            and before.units[n].refund is :unasked | :failed(_)
            and after.units[n].refund == :pending(payment.id)
        }
    }
  }

  spec units = heard(before.units, event)
  if not is_for_a_credit {
    prove every n, unit in before.units {
      units[n].price == unit.price
        and units[n].credit == unit.credit
        and not unit.needs_its_credit()
    } by {
      prove not before.is_about_credit(event, n)
        and not unit.calls_for(:refund, before.hold.is_authorized())
    }

    dispatch.same_refunds(before.units, units)
    prove every instruction in instructions {
      if instruction is :refund(payment) {
        dispatch.is_exact(
          payment,
          :refund,
          units,
          before.shipping,
          after.shipping.refund == :pending(payment.id),
        )
          and every n in payment.units {
            units[n].needs_its_refund() and after.units[n].refund == :pending(payment.id)
          }
      }
    }
  }
}

// A first request issues a credit, and so does the retry of its failed payment. Each is one refund,
// with the next id, for just that unit, amount and tax. No other event about it issues anything.
pub proof fn a_credit_is_a_refund_of_its_own(
  before: Order,
  event: Event,
  after: Order,
  instructions: [Instruction],
  n: UnitNumber,
) {
  require is_step(before, event, after, instructions), before.is_about_credit(event, n)

  spec was = before.units[n]
  spec cents = if event is :credit_requested(_, asked) { asked } else { was.credit.cents() }
  spec is_due = was.credit == :absent or event is :retry_requested(_)
  claim was.charge is :succeeded(_) and 1 <= cents <= was.price.cost()
  claim instructions.size == if is_due { 1 } else { 0 }
  claim every instruction in instructions {
    instruction is :refund(payment)
      and payment.id == before.next_payment
      and payment.units == [n]
      and payment.cents == cents
      and payment.tax == was.price.tax * cents / was.price.cost()
      and payment.shipping_fee == 0
      and was.credit.payment() is :unasked | :failed(_)
      and after.units[n].credit == :given(cents, :pending(payment.id))
  }

  spec units = heard(before.units, event)
  only_the_credit_hears(before, event, n)
  a_credit_leaves_the_rest_alone(before, event, after, instructions, n)
  prove was.is_sound() and not was.calls_for(:refund, before.hold.is_authorized())
  prove units[n].needs_its_credit() == is_due and units[n].credit.cents() == cents
  a_credit_makes_nothing_else_due(before, event, n)
  only_one_unit_is_refunded(before, event, after, instructions, n)
  a_step_issues_the_refunds(before, event, after, instructions, n)
  prove every instruction in instructions { is_for(instruction, :refund, n) }
  prove was.price.tax_in(cents) == was.price.tax * cents / was.price.cost()
}

// No event about a credit charges or releases anything, or changes anything but that credit.
pub proof fn a_credit_leaves_the_rest_alone(
  before: Order,
  event: Event,
  after: Order,
  instructions: [Instruction],
  n: UnitNumber,
) {
  require is_step(before, event, after, instructions), before.is_about_credit(event, n)

  claim after.hold == before.hold and after.shipping == before.shipping
  claim every m, unit in before.units { m == n or after.units[m] == unit }
  claim without_credit(after.units[n]) == without_credit(before.units[n])
  claim Delivery.of(after.units) == Delivery.of(before.units)
  claim every instruction in instructions { instruction is :refund(_) }

  only_the_credit_hears(before, event, n)
  a_credit_makes_nothing_else_due(before, event, n)
  spec units = heard(before.units, event)
  prove before.hold.after(event) == before.hold
  prove every m, unit in units { m == n or after.units[m] == unit }
  prove without_credit(after.units[n]) == without_credit(units[n])
  credits_are_nothing_to_the_hold(before, after, n)
  prove after.hold == before.hold
  prove every instruction in instructions { instruction is :refund(_) } by {
    spec m = units_of(instruction)[0]
    prove m < units.size
      and kind_of(instruction) is some(kind)
      and units[m].calls_for(kind, before.hold.is_authorized())
  }
}

pub spec fn Order.credit_refusal(self, n: UnitNumber, cents: Cents) -> Refusal? {
  @refusal(:credit_requested(n, cents))
}

pub spec fn Order.is_within_cost(self, n: UnitNumber, cents: Cents) -> Bool {
  n < @units.size and 1 <= cents <= @units[n].price.cost()
}

// This gives the law about such credits in proved.stet.
pub proof fn a_credit_stays_ruled_out(
  before: Order,
  event: Event,
  after: Order,
  instructions: [Instruction],
  n: UnitNumber,
  cents: Cents,
) {
  require is_step(before, event, after, instructions)
  require before.credit_refusal(n, cents) == :cannot_credit(n)

  claim after.credit_refusal(n, cents) == :cannot_credit(n)

  spec request = Event.credit_requested(n, cents)
  prove n < before.units.size and before.units[n].is_sound()
  prove before.units[n].after(event).refusal(n, request) == :cannot_credit(n)
  prove heard(before.units, event)[n].refusal(n, request) == :cannot_credit(n)
  prove after.units[n].refusal(n, request) == :cannot_credit(n)
}

// A unit's record can be trusted: its price stays, it's shipped only by a scan, and its payments
// move only on the payment service's word. So one that has succeeded is never issued again, and one
// that's pending only once it has failed.
pub proof fn the_record_follows_the_events(
  before: Order,
  event: Event,
  after: Order,
  instructions: [Instruction],
) {
  require is_step(before, event, after, instructions)

  claim after.units.size == before.units.size and after.discount == before.discount
  claim every n, was in before.units {
    now = after.units[n]
    now.price == was.price
      and follows(was.charge, event, now.charge)
      and follows(was.refund, event, now.refund)
      and (now.parcel != :shipped
        or was.parcel == :shipped
        or (event is :shipped(numbers) and numbers.has(n)))
  }

  claim every n, was in before.units {
    now = after.units[n].credit
    follows(was.credit.payment(), event, now.payment())
      and (now.cents() == was.credit.cents()
        or (was.credit == :absent and event == :credit_requested(n, now.cents())))
  }

  if event is :written_off(id) { a_write_off_is_of_a_whole_charge(before, id) }
}

spec fn follows(was: Transfer, event: Event, now: Transfer) -> Bool {
  match was {
    :succeeded(_) | :written_off(_) => now == was
    :pending(id) if event == :payment_succeeded(id) => now == :succeeded(id)
    :pending(id) if event == :payment_failed(id) => now == :failed(id)
    :pending(_) => now == was
    :failed(id) if event == :written_off(id) => now == :written_off(id)
    :failed(id) if event != :retry_requested(id) => now == was
    :failed(_) | :unasked => now is :unasked | :pending(_)
  }
}

// The same holds for the shipping. So no other payment carries it while its own stands failed, and
// none ever does once it's written off.
pub proof fn shipping_follows_its_payments(
  before: Order,
  event: Event,
  after: Order,
  instructions: [Instruction],
) {
  require is_step(before, event, after, instructions)

  spec was = before.shipping
  spec now = after.shipping
  claim now.fee == was.fee and now.tax == was.tax
  claim follows(was.charge, event, now.charge) and follows(was.refund, event, now.refund)

  if event is :written_off(id) { a_write_off_is_of_a_whole_charge(before, id) }
}

// Whichever version began the order, a charge carries the shipping only while a unit is kept and
// isn't written off.
pub proof fn a_written_off_unit_brings_no_shipping(
  before: Order,
  event: Event,
  after: Order,
  instructions: [Instruction],
) {
  require is_step(before, event, after, instructions)

  claim every instruction in instructions {
    if instruction is :charge(payment) and after.shipping.charge == :pending(payment.id) {
      any unit in after.units {
        view.view_of(unit).status == :shipped and unit.charge is not :written_off(_)
      }
    }
  }
}

// One event doesn't issue two charges or two refunds, and no two payments have the same id.
pub proof fn no_payment_is_issued_twice(
  before: Order,
  event: Event,
  after: Order,
  instructions: [Instruction],
) {
  require is_step(before, event, after, instructions)

  claim every i, first in instructions {
    every j, second in instructions {
      if i != j { kind_of(first) != kind_of(second) }
    }
  }

  claim after.next_payment >= before.next_payment
  claim every instruction in instructions {
    if instruction is :charge(payment) | :refund(payment) {
      before.next_payment <= payment.id < after.next_payment
    }
  }

  claim every first in instructions {
    every second in instructions {
      if first is :charge(charge) and second is :refund(refund) { charge.id != refund.id }
    }
  }

  a_payment_is_needed_and_has_the_next_id(before, event, after, instructions)
}

// Nothing that the record shows as pending is left out of the instructions.
pub proof fn what_is_pending_was_issued(
  before: Order,
  event: Event,
  after: Order,
  instructions: [Instruction],
) {
  require is_step(before, event, after, instructions)

  claim every n, was in before.units {
    now = after.units[n]
    (now.charge == was.charge
        or now.charge is not :pending(_)
        or dispatch.asks(instructions, :charge, n))
      and (now.refund == was.refund
        or now.refund is not :pending(_)
        or dispatch.asks(instructions, :refund, n))
      and (now.credit == was.credit
        or now.credit.payment() is not :pending(_)
        or dispatch.asks(instructions, :refund, n))
      and (now.recall == was.recall
        or now.recall != :pending
        or dispatch.asks(instructions, :recall, n))
  }

  prove every n, unit in heard(before.units, event) {
    (not unit.needs(:charge, true) or dispatch.asks(instructions, :charge, n))
      and (not unit.calls_for(:refund, true) or dispatch.asks(instructions, :refund, n))
      and (not unit.needs(:recall, true) or dispatch.asks(instructions, :recall, n))
  }
}

// What's released is exactly what wasn't charged, and no charge or release follows.
pub proof fn the_hold_is_released_last(
  before: Order,
  event: Event,
  after: Order,
  instructions: [Instruction],
) {
  require is_step(before, event, after, instructions)

  claim every instruction in instructions {
    if instruction is :release_hold(cents) { after.hold == :settled and cents == after.unpaid() }
  }

  claim if before.hold == :settled {
    after.hold == :settled
      and every instruction in instructions { instruction is not :charge(_) | :release_hold(_) }
  }

  if before.hold == :settled {
    a_settled_hold_leaves_shipping_alone(before, event, after, instructions)
    prove every n, unit in heard(before.units, event) { not unit.needs(:charge, true) }

    a_payment_is_needed_and_has_the_next_id(before, event, after, instructions)
  }
}

// The hold is open though nothing needs it. This covers any such hold, whatever left it so.
spec fn Order.has_a_stuck_hold(self) -> Bool {
  @hold == :held and not need_the_hold(@units, @shipping)
}

// No event makes a hold stuck. One that was saved so is released just when the shipping's payment
// is retried or written off, or the last unit is gone, and nothing more is charged.
pub proof fn a_stuck_hold_can_be_released(
  before: Order,
  event: Event,
  after: Order,
  instructions: [Instruction],
) {
  require is_step(before, event, after, instructions)

  spec is_released = any instruction in instructions { instruction is :release_hold(_) }
  claim after.has_a_stuck_hold() == (before.has_a_stuck_hold() and not is_released)
  claim if before.has_a_stuck_hold() {
    before.shipping.charge is :failed(id)
      and is_released
        == (event == :retry_requested(id)
          or event == :written_off(id)
          or every unit in after.units { unit.is_gone() })
      and every instruction in instructions { instruction is not :charge(_) }
  }

  if before.has_a_stuck_hold() {
    a_stuck_order_charges_nothing(before, event, after, instructions)
    prove is_released == (after.hold == :settled)
  }
}

// A cancellation during packing issues a recall and is pending, and only the warehouse's answer
// about that unit ends it.
pub proof fn a_cancellation_waits_for_the_warehouse(
  before: Order,
  event: Event,
  after: Order,
  instructions: [Instruction],
) {
  require is_step(before, event, after, instructions)

  claim every n, unit in before.units {
    if event is :cancel_requested(numbers)
        and numbers.has(n)
        and unit.parcel == :packing
        and not unit.is_unwanted {
      view.view_of(after.units[n]).cancellation == :pending
        and dispatch.asks(instructions, :recall, n)
    }
  }

  claim every n, unit in before.units {
    if view.view_of(unit).cancellation == :pending {
      view.view_of(after.units[n]).cancellation == match event {
        :recall_succeeded(numbers) | :lost(numbers) if numbers.has(n) => :accepted
        :recall_failed(numbers) if numbers.has(n) => :too_late
        else => :pending
      }
    }
  }
}

// A unit becomes returned only by a return that names it, once it's scanned and unless it's
// stopped.
pub proof fn only_a_shipped_unit_is_returned(
  before: Order,
  event: Event,
  after: Order,
  instructions: [Instruction],
) {
  require is_step(before, event, after, instructions)

  claim every n, unit in before.units {
    was = view.view_of(unit).status
    (view.view_of(after.units[n]).status == :returned)
      == (was == :returned or (was == :shipped and tells(event, :returned, n)))
  }

  prove every n, unit in before.units {
    if tells(event, :returned, n) { unit.refusal(n, event) is none }
  }

  prove every n, unit in before.units {
    (after.units[n].parcel == :returned) == (unit.parcel == :returned or tells(event, :returned, n))
  }
}
