// The rules that hold for every event that `apply` accepts. In each, the event took the order from
// `before` to `after`, and `apply` returned `instructions`.

part of orders

// A charge is for the exact price of units that shipped, and that have no other charge that's
// pending or has succeeded.
pub proof fn only_shipped_units_are_charged(
  before: Order,
  event: Event,
  after: Order,
  instructions: [Instruction],
) {
  require is_step(before, event, after, instructions)

  claim every instruction in instructions {
    if instruction is :charge(payment) {
      dispatch.is_exact(payment, before.units) and every n in payment.units {
        after.units[n].parcel == :shipped
          and before.units[n].charge is :unasked | :failed(_)
          and after.units[n].charge == :pending(payment.id)
      }
    }
  }

  dispatch.same_prices(before.units, heard(before.units, event))
}

// A refund is for the exact price of units that were charged that price, and that have no other
// refund that's pending or has succeeded.
pub proof fn only_what_was_charged_is_refunded(
  before: Order,
  event: Event,
  after: Order,
  instructions: [Instruction],
) {
  require is_step(before, event, after, instructions)

  claim every instruction in instructions {
    if instruction is :refund(payment) {
      dispatch.is_exact(payment, before.units) and every n in payment.units {
        after.units[n].charge is :succeeded(_)
          and before.units[n].refund is :unasked | :failed(_)
          and after.units[n].refund == :pending(payment.id)
      }
    }
  }

  dispatch.same_prices(before.units, heard(before.units, event))
}

// What's released is exactly what wasn't charged, and no charge or release follows.
pub proof fn the_hold_is_released_last(
  before: Order,
  event: Event,
  after: Order,
  instructions: [Instruction],
) {
  require is_step(before, event, after, instructions)

  claim every instruction in instructions {
    if instruction is :release_hold(cents) {
      after.hold == :settled and cents == after.units.sum(unit => unit.price.net() - unit.charged())
    }
  }

  claim if before.hold == :settled {
    after.hold == :settled
      and every instruction in instructions { instruction is not :charge(_) | :release_hold(_) }
  }
}

// A cancellation during packing is pending, and only the warehouse's answer about that unit ends
// it.
pub proof fn a_cancellation_waits_for_the_warehouse(
  before: Order,
  event: Event,
  after: Order,
  instructions: [Instruction],
) {
  require is_step(before, event, after, instructions)

  claim every n, unit in before.units {
    if event is :cancel_requested(numbers)
        and numbers.has(n)
        and unit.parcel == :packing
        and not unit.is_unwanted {
      view.view_of(after.units[n]).cancellation == :pending
    }
  }

  claim every n, unit in before.units {
    if view.view_of(unit).cancellation == :pending {
      view.view_of(after.units[n]).cancellation == match event {
        :recall_succeeded(numbers) if numbers.has(n) => :accepted
        :recall_failed(numbers) if numbers.has(n) => :too_late
        else => :pending
      }
    }
  }
}

// Whether the order already has all the news of an event. It's read from the units' facts, so no
// log of events is kept.
pub spec fn Order.knows(self, event: Event) -> Bool {
  match event {
    :authorized => @hold.is_authorized()
    :declined => @hold != :awaited
    :payment_succeeded(id) => @is_answered(id) and @has_transfer(:succeeded(id))
    :payment_failed(id) => @is_answered(id) and not @has_transfer(:succeeded(id))
    :retry_requested(id) => {
      @is_answered(id) and not @has_transfer(:succeeded(id)) and not @has_transfer(:failed(id))
    }
    else => every n in event.units() { n < @units.size and @units[n].knows(event) }
  }
}

spec fn Order.is_answered(self, id: PaymentId) -> Bool {
  id < @next_payment and not @has_transfer(:pending(id))
}

// This and the next two give the law about repeats in proved.stet.
pub proof fn an_accepted_event_is_known_for_good(
  before: Order,
  event: Event,
  after: Order,
  instructions: [Instruction],
) {
  require is_step(before, event, after, instructions)

  claim after.knows(event)
  claim every earlier: Event {
    if before.knows(earlier) { after.knows(earlier) }
  }

  units_only_learn(before, event, after, instructions)
  nothing_is_forgotten(before, after)
}

pub proof fn a_known_event_is_accepted(order: Order, event: Event) {
  require order.knows(event)

  claim order.refusal(event) is none
}

pub proof fn a_known_event_does_nothing(
  before: Order,
  event: Event,
  after: Order,
  instructions: [Instruction],
) {
  require is_step(before, event, after, instructions)
  require before.knows(event)

  claim instructions.is_empty() and identical(after, before)

  prove heard(before.units, event) == before.units
}
