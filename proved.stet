// Laws about several calls in a row. Nothing runs these functions: their claims are proved.

import ./history { History }
import ./messages { Event, Instruction, Refusal, UnitNumber }
import ./orders { Order }
import ./pricing { Cents }

// Whatever is reported, an order matches its history. `place` and `from_checkout` both claim that
// their order is new, so the rules in life.stet hold at every point of every order's life, and its
// costs add up to what's held. And no unit has gone back into stock more than once.
pub fn an_order_matches_its_history(take order: Order, events: [Event]) -> ProofOnly<Bool> {
  proved require order.is_new()
  claim result

  spec var history = History { costs: order.costs(), shipping: order.shipping_cost() }
  spec total = order.total()
  for event in events {
    invariant order.matches(history) and history.total() == total
    invariant history.restocks_no_unit_twice()

    spec before = order
    instructions = order.apply(event) catch _ { continue }
    proof orders.a_step_keeps_the_match(before, history, event, order, instructions)
    prove every n in 0..history.costs.size {
      history.then(event, instructions).times_restocked(n) <= 1
    } by {
      orders.no_unit_is_restocked_again(before, history, event, order, instructions, n)
    }

    spec history = history.then(event, instructions)
  }

  proof_only(
    order.matches(history) and history.total() == total and history.restocks_no_unit_twice()
  )
}

// Once an event has been accepted, a copy of it is accepted too, issues nothing and changes
// nothing, whatever came in between.
pub fn a_repeat_changes_nothing(
  take order: Order,
  event: Event,
  between: [Event],
) -> ProofOnly<Bool> {
  claim result

  _ = try_to_apply(edit order, event) else return proof_only(true)
  for other in between {
    // No other event makes the order forget this one.
    invariant order.knows(event)

    _ = try_to_apply(edit order, other)
  }

  spec before = order
  instructions = try_to_apply(edit order, event) else return proof_only(false)
  proof_only(instructions.is_empty() and identical(order, before))
}

fn try_to_apply(edit order: Order, event: Event) -> List<Instruction>? {
  claim if result is not none { order.knows(event) }
  claim every earlier: Event {
    if (old order).knows(earlier) { order.knows(earlier) }
  }

  claim if (old order).knows(event) {
    result is some(instructions) and instructions.is_empty() and identical(order, old order)
  }

  spec before = order

  // So a repeat never takes the `catch` below.
  proof if before.knows(event) { orders.a_known_event_is_accepted(before, event) }
  instructions = order.apply(event) catch _ { return none }
  proof orders.an_accepted_event_is_known_for_good(before, event, order, instructions)
  proof if before.knows(event) {
    orders.a_known_event_does_nothing(before, event, order, instructions)
  }

  instructions
}

// A backend can drop a credit that's refused with `cannot_credit`: it gets that answer for good.
pub fn a_credit_that_cannot_be_given_never_is(
  take order: Order,
  n: UnitNumber,
  cents: Cents,
  between: [Event],
) -> ProofOnly<Bool> {
  claim result

  if try_to_credit(edit order, n, cents) != :cannot_credit(n) { return proof_only(true) }
  for event in between {
    // No event makes the credit possible.
    invariant order.credit_refusal(n, cents) == :cannot_credit(n)

    spec before = order
    instructions = order.apply(event) catch _ { continue }
    proof orders.a_credit_stays_ruled_out(before, event, order, instructions, n, cents)
  }

  refusal = try_to_credit(edit order, n, cents)
  proof_only(refusal == :cannot_credit(n))
}

// A credit that's refused with `not_paid_yet` is accepted once its unit is paid for, if that's kept
// and has no other credit.
pub fn an_early_credit_is_accepted_once_its_unit_is_paid_for(
  take order: Order,
  n: UnitNumber,
  cents: Cents,
  between: [Event],
) -> ProofOnly<Bool> {
  claim result

  if try_to_credit(edit order, n, cents) != :not_paid_yet(n) { return proof_only(true) }
  for event in between {
    invariant order.is_within_cost(n, cents)

    spec before = order
    instructions = order.apply(event) catch _ { continue }
    proof orders.the_record_follows_the_events(before, event, order, instructions)
  }

  seen = order.units()[n]
  is_due = seen.status == :shipped
    and seen.charge is :succeeded(_)
    and (seen.credit == 0 or seen.credit == cents)
  refusal = try_to_credit(edit order, n, cents)
  proof_only(not is_due or refusal is none)
}

fn try_to_credit(edit order: Order, n: UnitNumber, cents: Cents) -> Refusal? {
  claim result == (old order).credit_refusal(n, cents)
  claim result is none or identical(order, old order)

  _ = order.apply(:credit_requested(n, cents)) catch refusal { return refusal }
  none
}
