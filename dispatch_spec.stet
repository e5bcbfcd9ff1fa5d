// Says which instructions are right for an order's units and shipping. dispatch.stet is proved to
// issue just those, and only claims use this.

part of dispatch

// The payment names each unit once, and is for what's due for them together, with all of the
// shipping or none of it.
pub spec fn is_exact(
  payment: Payment,
  kind: Kind,
  units: [Unit],
  shipping: Shipping,
  has_shipping: Bool,
) -> Bool {
  fee = if has_shipping { shipping.fee } else { 0 }
  tax = if has_shipping { shipping.tax } else { 0 }
  (every n in payment.units { n < units.size })
    and (every i in 1..payment.units.size { payment.units[i - 1] < payment.units[i] })
    and payment.cents == payment.units.sum(n => cents_at(units, n, kind)) + fee + tax
    and payment.tax == payment.units.sum(n => tax_at(units, n, kind)) + tax
    and payment.shipping_fee == fee
}

// A charge is for the unit's cost. A refund is for a credit that's still to be issued, or else for
// what any credit has left.
pub spec fn cents_at(units: [Unit], number: Int, kind: Kind) -> Int {
  unit = units.get(number) else return 0
  if kind == :charge { return unit.price.cost() }
  if unit.credit is :given(cents, :unasked) {
    cents
  } else {
    unit.price.cost() - unit.credit.cents()
  }
}

pub spec fn tax_at(units: [Unit], number: Int, kind: Kind) -> Int {
  unit = units.get(number) else return 0
  if kind == :charge { return unit.price.tax }
  credited = unit.price.tax_in(unit.credit.cents())
  if unit.credit is :given(_, :unasked) { credited } else { unit.price.tax - credited }
}

// A charge and then a refund each take one id if they're needed, from `first_id` up to `next_id`.
pub spec fn takes_ids(
  context: Context,
  units: [Unit],
  shipping: Shipping,
  first_id: Int,
  next_id: Int,
) -> Bool {
  charges = if shipping.needs(:charge, context.delivery)
      or units.any(unit => unit.needs(:charge, context.is_authorized)) {
    1
  } else {
    0
  }

  refunds = if shipping.needs(:refund, context.delivery)
      or units.any(unit => unit.calls_for(:refund, context.is_authorized)) {
    1
  } else {
    0
  }

  context.has_charge == (charges == 1)
    and context.has_refund == (refunds == 1)
    and context.charge_id == first_id
    and context.refund_id == first_id + charges
    and next_id == context.refund_id + refunds
}

pub spec fn asks(instructions: [Instruction], kind: Kind, number: Int) -> Bool {
  any instruction in instructions {
    kind_of(instruction) == kind and any n in units_of(instruction) { n == number }
  }
}

// The instructions ask for all that the units and the shipping need, and have no kind twice.
pub spec fn are_complete(
  instructions: [Instruction],
  units: [Unit],
  shipping: Shipping,
  context: Context,
) -> Bool {
  (every n, unit in units {
    every kind: Kind {
      if unit.calls_for(kind, context.is_authorized) { asks(instructions, kind, n) }
    }
  })
    and (every kind: Kind {
      if shipping.calls_for(kind, context.delivery) {
        any instruction in instructions { kind_of(instruction) == kind }
      }
    })
    and every i, first in instructions {
      every j, second in instructions {
        if i != j { kind_of(first) != kind_of(second) }
      }
    }
}

// Each instruction asks only for what its units or the shipping need.
pub spec fn are_due(
  instructions: [Instruction],
  units: [Unit],
  shipping: Shipping,
  context: Context,
) -> Bool {
  every instruction in instructions { is_due(instruction, units, shipping, context) }
}

spec fn is_due(
  instruction: Instruction,
  units: [Unit],
  shipping: Shipping,
  context: Context,
) -> Bool {
  kind_of(instruction) is some(kind)
    and (shipping.calls_for(kind, context.delivery) or not units_of(instruction).is_empty())
    and (every i in 1..units_of(instruction).size {
      units_of(instruction)[i - 1] < units_of(instruction)[i]
    })
    and (every n in units_of(instruction) {
      n < units.size and units[n].calls_for(kind, context.is_authorized)
    })
    and match instruction {
      :charge(payment) => payment.id == context.charge_id
        and is_exact(payment, kind, units, shipping, shipping.calls_for(kind, context.delivery))
      :refund(payment) => payment.id == context.refund_id
        and is_exact(payment, kind, units, shipping, shipping.calls_for(kind, context.delivery))
      else => true
    }
}

// The context knows of each payment that's due. And no refund is due while a credit is, so one
// `refund` instruction is enough.
pub spec fn fits(context: Context, units: [Unit], shipping: Shipping) -> Bool {
  has_charge = shipping.needs(:charge, context.delivery)
    or any unit in units { unit.needs(:charge, context.is_authorized) }
  has_refund = shipping.needs(:refund, context.delivery)
    or any unit in units { unit.needs_its_refund() }
  has_credit = any unit in units { unit.needs_its_credit() }
  context.has_charge == has_charge
    and context.has_refund == (has_refund or has_credit)
    and not (has_refund and has_credit)
}

// `cents_at` and `tax_at` tell a credit from a refund by looking at the unit.
spec fn is_read_as(task: Task, unit: Unit) -> Bool {
  task == :charge or (task == :credit) == unit.needs_its_credit()
}
