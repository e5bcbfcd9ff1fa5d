// Shows that an order knows each event that it has accepted, and that a known event does nothing.
// That gives the law about repeats in proved.stet.

part of orders

// Whether the order already has all the news of an event. It's read from the units' facts, so no
// log of events is kept.
pub spec fn Order.knows(self, event: Event) -> Bool {
  match event {
    :authorized => @hold.is_authorized()
    :declined => @hold != :awaited
    :payment_succeeded(id) => @is_answered(id) and @has_transfer(:succeeded(id))
    :payment_failed(id) => @is_answered(id) and not @has_transfer(:succeeded(id))
    :retry_requested(id) => {
      @is_answered(id)
        and not @has_transfer(:succeeded(id))
        and not @has_transfer(:failed(id))
        and not @has_transfer(:written_off(id))
    }
    :written_off(id) => @has_transfer(:written_off(id))
    else => every n in event.units() { n < @units.size and @units[n].knows(event) }
  }
}

spec fn Order.is_answered(self, id: PaymentId) -> Bool {
  id < @next_payment and not @has_transfer(:pending(id))
}

pub proof fn an_accepted_event_is_known_for_good(
  before: Order,
  event: Event,
  after: Order,
  instructions: [Instruction],
) {
  require is_step(before, event, after, instructions)

  claim after.knows(event)
  claim every earlier: Event {
    if before.knows(earlier) { after.knows(earlier) }
  }

  units_only_learn(before, event, after, instructions)
  nothing_is_forgotten(before, after)
  if event is :credit_requested(n, _) {
    prove n < before.units.size and before.units[n].refusal(n, event) is none
    prove heard(before.units, event)[n] == before.units[n].after(event)
    prove heard(before.units, event)[n].knows(event)
    prove after.units[n].knows(event)
  }

  if event.payment() is not none {
    a_payment_result_is_known(before, event, after, instructions)
  }
}

pub proof fn a_known_event_is_accepted(order: Order, event: Event) {
  require order.knows(event)

  claim order.refusal(event) is none

  // A payment that's written off is a charge, and has no other result.
  if event is :written_off(id) {
    prove order.has_charge(id) and id < order.next_payment
    prove not order.has_transfer(:pending(id)) and not order.has_transfer(:succeeded(id)) by {
      unfold payments.agree(order.units)
    }
  }
}

pub proof fn a_known_event_does_nothing(
  before: Order,
  event: Event,
  after: Order,
  instructions: [Instruction],
) {
  require is_step(before, event, after, instructions)
  require before.knows(event)

  claim instructions.is_empty() and identical(after, before)

  if event is :written_off(id) { a_write_off_is_of_a_whole_charge(before, id) }
  prove heard(before.units, event) == before.units
  prove after.units == before.units
  prove before.shipping.after(event) == before.shipping
  prove after.shipping == before.shipping
  prove after.hold == before.hold
  prove every i in 0..instructions.size { units_of(instructions[i])[0] >= before.units.size }
}

proof fn units_only_learn(before: Order, event: Event, after: Order, instructions: [Instruction]) {
  require is_step(before, event, after, instructions)

  claim after.units.size == before.units.size and after.next_payment >= before.next_payment
  claim every n, unit in before.units { unit.may_become(after.units[n], before.next_payment) }
  claim before.shipping.charge.may_become(after.shipping.charge, before.next_payment)
  claim before.shipping.refund.may_become(after.shipping.refund, before.next_payment)

  spec units = heard(before.units, event)
  prove every n, unit in before.units {
    every earlier: Event {
      if unit.knows(earlier) { units[n].knows(earlier) }
    }
  }

  prove every n, unit in units {
    every earlier: Event {
      if unit.knows(earlier) { after.units[n].knows(earlier) }
    }
  }
}

proof fn nothing_is_forgotten(before: Order, after: Order) {
  require after.units.size == before.units.size, after.next_payment >= before.next_payment
  require every n, unit in before.units { unit.may_become(after.units[n], before.next_payment) }
  require before.shipping.charge.may_become(after.shipping.charge, before.next_payment)
  require before.shipping.refund.may_become(after.shipping.refund, before.next_payment)
  require before.hold == :awaited or after.hold != :awaited
  require after.hold.is_authorized() or not before.hold.is_authorized()

  claim every event: Event {
    if before.knows(event) { after.knows(event) }
  }
}

proof fn a_payment_result_is_known(
  before: Order,
  event: Event,
  after: Order,
  instructions: [Instruction],
) {
  require is_step(before, event, after, instructions), event.payment() is not none

  claim after.knows(event)

  units_only_learn(before, event, after, instructions)
  the_record_follows_the_events(before, event, after, instructions)
  shipping_follows_its_payments(before, event, after, instructions)
  if event is :payment_succeeded(id) {
    prove every n, unit in before.units {
      if unit.charge == :pending(id) or unit.charge == :succeeded(id) {
        after.units[n].charge == :succeeded(id)
      }
    }

    prove every n, unit in before.units {
      if unit.refund == :pending(id) or unit.refund == :succeeded(id) {
        after.units[n].refund == :succeeded(id)
      }
    }

    prove every n, unit in before.units {
      if unit.credit.payment() == :pending(id) or unit.credit.payment() == :succeeded(id) {
        after.units[n].credit.payment() == :succeeded(id)
      }
    }

    prove after.has_transfer(:succeeded(id))
  }

  if event is :payment_failed(id) | :retry_requested(id) {
    prove after.is_answered(id) and not after.has_transfer(:succeeded(id))
  }

  if event is :written_off(id) {
    prove before.has_charge(id)
      and not before.has_transfer(:pending(id))
      and not before.has_transfer(:succeeded(id))
    prove every n, unit in before.units {
      if unit.charge == :failed(id) or unit.charge == :written_off(id) {
        after.units[n].charge == :written_off(id)
      }
    }

    prove after.has_transfer(:written_off(id))
  }
}
