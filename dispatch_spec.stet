// Says which instructions are right for an order's units and shipping. dispatch.stet is proved to
// issue just those, and only claims use this.

part of dispatch

pub spec fn task_of(instruction: Instruction) -> Task? {
  match instruction {
    :reserve(_) => :reserve
    :ship(_) => :ship
    :recall(_) => :recall
    :release_stock(_) => :release_stock
    :charge(_) => :charge
    :refund(_) => :refund
    :release_hold(_) => none
  }
}

pub spec fn units_of(instruction: Instruction) -> [UnitNumber] {
  match instruction {
    :reserve(numbers) | :ship(numbers) | :recall(numbers) | :release_stock(numbers) => numbers
    :charge(payment) | :refund(payment) => payment.units
    :release_hold(_) => []
  }
}

// The payment names each unit once, and is for what's due for them together, with all of the
// shipping or none of it.
pub spec fn is_exact(
  payment: Payment,
  task: Task,
  units: [Unit],
  shipping: Shipping,
  has_shipping: Bool,
) -> Bool {
  fee = if has_shipping { shipping.fee } else { 0 }
  tax = if has_shipping { shipping.tax } else { 0 }
  (every n in payment.units { n < units.size })
    and (every i in 1..payment.units.size { payment.units[i - 1] < payment.units[i] })
    and payment.cents == payment.units.sum(n => cents_at(units, n, task)) + fee + tax
    and payment.tax == payment.units.sum(n => tax_at(units, n, task)) + tax
    and payment.shipping_fee == fee
}

// A charge is for the unit's cost. A refund is for a credit that's still to be issued, or else for
// what any credit has left.
pub spec fn cents_at(units: [Unit], number: Int, task: Task) -> Int {
  unit = units.get(number) else return 0
  if task == :charge { return unit.price.cost() }
  if unit.credit is :given(cents, :unasked) {
    cents
  } else {
    unit.price.cost() - unit.credit.cents()
  }
}

pub spec fn tax_at(units: [Unit], number: Int, task: Task) -> Int {
  unit = units.get(number) else return 0
  if task == :charge { return unit.price.tax }
  credited = unit.price.tax_in(unit.credit.cents())
  if unit.credit is :given(_, :unasked) { credited } else { unit.price.tax - credited }
}

// A charge and then a refund each take one id if they're needed, from `first_id` up to `next_id`.
pub spec fn takes_ids(
  context: Context,
  units: [Unit],
  shipping: Shipping,
  first_id: Int,
  next_id: Int,
) -> Bool {
  charges = if shipping.needs(:charge, context.delivery)
      or units.any(unit => unit.needs(:charge, context.is_authorized)) {
    1
  } else {
    0
  }

  refunds = if shipping.needs(:refund, context.delivery)
      or units.any(unit => unit.needs(:refund, context.is_authorized)) {
    1
  } else {
    0
  }

  context.charge_id == first_id
    and context.refund_id == first_id + charges
    and next_id == context.refund_id + refunds
}

pub spec fn asks(instructions: [Instruction], task: Task, number: Int) -> Bool {
  any instruction in instructions {
    task_of(instruction) == task and any n in units_of(instruction) { n == number }
  }
}

// The instructions ask for all that the units and the shipping need, and have no task twice.
pub spec fn are_complete(
  instructions: [Instruction],
  units: [Unit],
  shipping: Shipping,
  context: Context,
) -> Bool {
  (every n, unit in units {
    every task: Task {
      if unit.needs(task, context.is_authorized) { asks(instructions, task, n) }
    }
  })
    and (every task: Task {
      if shipping.needs(task, context.delivery) {
        any instruction in instructions { task_of(instruction) == task }
      }
    })
    and every i, first in instructions {
      every j, second in instructions {
        if i != j { task_of(first) != task_of(second) }
      }
    }
}

// Each instruction asks only for what its units or the shipping need.
pub spec fn are_due(
  instructions: [Instruction],
  units: [Unit],
  shipping: Shipping,
  context: Context,
) -> Bool {
  every instruction in instructions {
    task_of(instruction) is some(task)
      and (shipping.needs(task, context.delivery) or not units_of(instruction).is_empty())
      and (every i in 1..units_of(instruction).size {
        units_of(instruction)[i - 1] < units_of(instruction)[i]
      })
      and (every n in units_of(instruction) {
        n < units.size and units[n].needs(task, context.is_authorized)
      })
      and match instruction {
        :charge(payment) => payment.id == context.charge_id
          and is_exact(payment, task, units, shipping, shipping.needs(task, context.delivery))
        :refund(payment) => payment.id == context.refund_id
          and is_exact(payment, task, units, shipping, shipping.needs(task, context.delivery))
        else => true
      }
  }
}
