// Shows that once nothing needs the hold, nothing is charged again.

part of orders

proof fn issuing_tasks_leaves_the_delivery_alone(before: Order, event: Event, context: Context) {
  spec units = heard(before.units, event)
  spec issued = units.map(unit => unit.with_tasks_issued(context))
  claim Delivery.of(issued) == Delivery.of(units)

  prove every n, unit in units {
    issued[n].is_gone() == unit.is_gone()
      and issued[n].is_billable() == unit.is_billable()
      and issued[n].is_written_off() == unit.is_written_off()
  }
}

proof fn what_is_gone_or_written_off_stays_so(
  before: Order,
  event: Event,
  context: Context,
  issued: [Unit],
) {
  require issued == heard(before.units, event).map(unit => unit.with_tasks_issued(context))

  claim if Delivery.of(before.units) == :all_gone { Delivery.of(issued) == :all_gone }
  claim if Delivery.of(before.units) == :only_written_off {
    Delivery.of(issued) is :only_written_off | :all_gone
  }

  prove every n, unit in before.units {
    if unit.is_gone() { issued[n].is_gone() }
  }

  prove every n, unit in before.units {
    if unit.is_written_off() { issued[n].is_written_off() }
  }
}

proof fn nothing_needs_the_hold_again(
  before: Order,
  event: Event,
  context: Context,
  issued: [Unit],
) {
  require issued == heard(before.units, event).map(unit => unit.with_tasks_issued(context))
  require context.delivery == Delivery.of(issued)

  spec shipping = before.shipping.after(event).with_tasks_issued(context)
  claim need_the_hold(before.units, before.shipping)
    or (not shipping.may_still_be_charged(context.delivery)
      and every unit in issued { not unit.may_still_be_charged() })

  what_is_gone_or_written_off_stays_so(before, event, context, issued)
  prove every n, unit in before.units {
    unit.may_still_be_charged() or not issued[n].may_still_be_charged()
  }
}

proof fn a_stuck_order_charges_nothing(
  before: Order,
  event: Event,
  after: Order,
  instructions: [Instruction],
) {
  require is_step(before, event, after, instructions), before.has_a_stuck_hold()

  claim every instruction in instructions { instruction is not :charge(_) }
  claim Delivery.of(after.units) is :only_written_off | :all_gone
  claim after.shipping == before.shipping.after(event)
  claim not need_the_hold(after.units, after.shipping) and after.unpaid() > 0

  spec units = heard(before.units, event)
  prove every n, unit in units {
    not unit.needs(:charge, true)
      and not after.units[n].may_still_be_charged()
      and (after.units[n].is_gone() or after.units[n].is_written_off())
  }

  prove Delivery.of(after.units) is :only_written_off | :all_gone
  prove after.shipping == before.shipping.after(event)
  prove after.units.sum(unit => unit.price.cost() - unit.charged()) >= 0
}

proof fn a_settled_hold_leaves_shipping_alone(
  before: Order,
  event: Event,
  after: Order,
  instructions: [Instruction],
) {
  require is_step(before, event, after, instructions), before.hold == :settled

  claim not before.shipping.after(event).needs(:charge, Delivery.of(after.units))
  claim after.shipping.charged() == before.shipping.charged()
}
