// The rules that hold over an order's whole life, in terms of the events and instructions that its
// backend has seen. proved.stet shows that an order `matches` that history from `place` on.

part of orders

// Every event that can be true is accepted, and no other. `apply` fails just if there's a refusal.
pub proof fn just_the_true_events_are_accepted(order: Order, history: History, event: Event) {
  require order.matches(history)

  claim (order.refusal(event) is none) == history.allows(event)

  if event.payment() is some(id) {
    a_payment_shows_its_result(order, history, id)
  } else {
    prove (order.refusal(event) is none) == every n in event.units() {
      n < order.units.size and order.units[n].refusal(n, event) is none
    }
  }
}

// No unit's stock is reserved, ordered out, recalled or released twice.
pub proof fn the_warehouse_is_asked_only_once(order: Order, history: History, n: UnitNumber) {
  require order.matches(history), n < order.units.size

  claim history.times_asked(:reserve, n) <= 1 and history.times_asked(:ship, n) <= 1
  claim history.times_asked(:recall, n) <= 1 and history.times_asked(:release_stock, n) <= 1
}

// An instruction names a unit only after the events that call for it. So a unit that's canceled
// before packing is never ordered out, and one that the customer kept is never refunded.
pub proof fn each_instruction_has_its_cause(
  before: Order,
  earlier: History,
  event: Event,
  after: Order,
  instructions: [Instruction],
  n: UnitNumber,
) {
  require before.matches(earlier), is_step(before, event, after, instructions)

  spec history = earlier.then(event, instructions)
  spec is_wanted = not history.was_told(:cancel_requested, n)
  claim every instruction in instructions {
    if dispatch.units_of(instruction).has(n) {
      match instruction {
        :reserve(_) => history.events.has(:authorized) and is_wanted
        :ship(_) => history.was_told(:reserved, n) and is_wanted
        :recall(_) => earlier.has_asked(:ship, n) and not is_wanted
        :release_stock(_) => history.was_told(:reserved, n) and history.was_canceled_in_time(n)
        :charge(_) => history.is_with_customer(n)
        :refund(_) => history.was_told(:returned, n) or history.was_told(:recall_succeeded, n)
        :release_hold(_) => false
      }
    }
  }

  a_step_keeps_the_match(before, earlier, event, after, instructions)
}

// Whatever the warehouse has to do by now, it has been asked to do.
pub proof fn the_warehouse_is_asked_all_that_is_due(order: Order, history: History, n: UnitNumber) {
  require order.matches(history), n < order.units.size

  spec is_wanted = not history.was_told(:cancel_requested, n)
  spec has_left = history.was_told(:shipped, n) or history.was_told(:returned, n)
  claim if is_wanted and history.events.has(:authorized) { history.has_asked(:reserve, n) }
  claim if is_wanted and history.was_told(:reserved, n) { history.has_asked(:ship, n) }
  claim if not is_wanted and history.has_asked(:ship, n) and not has_left {
    history.has_asked(:recall, n)
  }

  claim history.has_asked(:release_stock, n)
    == (history.was_told(:reserved, n) and history.was_canceled_in_time(n))

  unfold has_the_news(order.units[n], n, history)
  unfold has_the_asks(order.units[n], n, history)
  prove not order.units[n].needs(:reserve, order.hold.is_authorized())
}
