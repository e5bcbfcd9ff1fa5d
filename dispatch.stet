// Gathers what an order's units and shipping need into instructions, at most one for each task.

import ./delivery { Delivery }
import ./messages { Instruction, Payment, PaymentId, UnitNumber }
import ./pricing { Cents }
import ./shipping { Shipping }
import ./task { Context, Task }
import ./unit { Unit }

pub spec fn task_of(instruction: Instruction) -> Task? {
  match instruction {
    :reserve(_) => :reserve
    :ship(_) => :ship
    :recall(_) => :recall
    :release_stock(_) => :release_stock
    :charge(_) => :charge
    :refund(_) => :refund
    :release_hold(_) => none
  }
}

pub spec fn units_of(instruction: Instruction) -> [UnitNumber] {
  match instruction {
    :reserve(numbers) | :ship(numbers) | :recall(numbers) | :release_stock(numbers) => numbers
    :charge(payment) | :refund(payment) => payment.units
    :release_hold(_) => []
  }
}

// The payment names each unit once, and is for what's due for them together, with all of the
// shipping or none of it.
pub spec fn is_exact(
  payment: Payment,
  task: Task,
  units: [Unit],
  shipping: Shipping,
  has_shipping: Bool,
) -> Bool {
  fee = if has_shipping { shipping.fee } else { 0 }
  tax = if has_shipping { shipping.tax } else { 0 }
  (every n in payment.units { n < units.size })
    and (every i in 1..payment.units.size { payment.units[i - 1] < payment.units[i] })
    and payment.cents == payment.units.sum(n => cents_at(units, n, task)) + fee + tax
    and payment.tax == payment.units.sum(n => tax_at(units, n, task)) + tax
    and payment.shipping_fee == fee
}

// A charge is for the unit's cost. A refund is for a credit that's still to be issued, or else for
// what any credit has left.
pub spec fn cents_at(units: [Unit], number: Int, task: Task) -> Int {
  unit = units.get(number) else return 0
  if task == :charge { return unit.price.cost() }
  if unit.credit is :given(cents, :unasked) {
    cents
  } else {
    unit.price.cost() - unit.credit.cents()
  }
}

pub spec fn tax_at(units: [Unit], number: Int, task: Task) -> Int {
  unit = units.get(number) else return 0
  if task == :charge { return unit.price.tax }
  credited = unit.price.tax_in(unit.credit.cents())
  if unit.credit is :given(_, :unasked) { credited } else { unit.price.tax - credited }
}

// What depends only on the prices isn't affected by the rest of a unit.
pub proof fn same_prices(a: [Unit], b: [Unit]) {
  require a.size == b.size, every n in 0..a.size { a[n].price == b[n].price }

  claim a.sum(unit => unit.price.full) == b.sum(unit => unit.price.full)
  claim a.sum(unit => unit.price.discount) == b.sum(unit => unit.price.discount)
  claim a.sum(unit => unit.price.cost()) == b.sum(unit => unit.price.cost())
  claim every payment: Payment {
    payment.units.sum(n => cents_at(a, n, :charge))
        == payment.units.sum(n => cents_at(b, n, :charge))
      and payment.units.sum(n => tax_at(a, n, :charge))
        == payment.units.sum(n => tax_at(b, n, :charge))
  }
}

pub proof fn same_refunds(a: [Unit], b: [Unit]) {
  require a.size == b.size
  require every n in 0..a.size { a[n].price == b[n].price and a[n].credit == b[n].credit }

  claim every payment: Payment {
    payment.units.sum(n => cents_at(a, n, :refund))
        == payment.units.sum(n => cents_at(b, n, :refund))
      and payment.units.sum(n => tax_at(a, n, :refund))
        == payment.units.sum(n => tax_at(b, n, :refund))
  }
}

// A charge and then a refund each take one id if they're needed, from `first_id` up to `next_id`.
pub spec fn takes_ids(
  context: Context,
  units: [Unit],
  shipping: Shipping,
  first_id: Int,
  next_id: Int,
) -> Bool {
  charges = if shipping.needs(:charge, context.delivery)
      or units.any(unit => unit.needs(:charge, context.is_authorized)) {
    1
  } else {
    0
  }

  refunds = if shipping.needs(:refund, context.delivery)
      or units.any(unit => unit.needs(:refund, context.is_authorized)) {
    1
  } else {
    0
  }

  context.charge_id == first_id
    and context.refund_id == first_id + charges
    and next_id == context.refund_id + refunds
}

// Returns the context for issuing what's needed, and the first payment id that's then unused.
pub fn context_for(
  units: [Unit],
  shipping: Shipping,
  is_authorized: Bool,
  first_id: PaymentId,
) -> (Context, PaymentId) {
  delivery = Delivery.of(units)
  has_charge =
    shipping.needs(:charge, delivery) or units.any(unit => unit.needs(:charge, is_authorized))
  has_refund =
    shipping.needs(:refund, delivery) or units.any(unit => unit.needs(:refund, is_authorized))
  refund_id = if has_charge { id_after(first_id) } else { first_id }
  context = Context { is_authorized, delivery, charge_id: first_id, refund_id }
  (context, if has_refund { id_after(refund_id) } else { refund_id })
}

fn id_after(id: PaymentId) -> PaymentId {
  id.checked_add(1) else panic("an order has fewer than 2^63 payments")
}

pub spec fn asks(instructions: [Instruction], task: Task, number: Int) -> Bool {
  any instruction in instructions {
    task_of(instruction) == task and any n in units_of(instruction) { n == number }
  }
}

// The instructions ask for all that the units and the shipping need, and have no task twice.
pub spec fn are_complete(
  instructions: [Instruction],
  units: [Unit],
  shipping: Shipping,
  context: Context,
) -> Bool {
  (every n, unit in units {
    every task: Task {
      if unit.needs(task, context.is_authorized) { asks(instructions, task, n) }
    }
  })
    and (every task: Task {
      if shipping.needs(task, context.delivery) {
        any instruction in instructions { task_of(instruction) == task }
      }
    })
    and every i, first in instructions {
      every j, second in instructions {
        if i != j { task_of(first) != task_of(second) }
      }
    }
}

// Each instruction asks only for what its units or the shipping need.
pub spec fn are_due(
  instructions: [Instruction],
  units: [Unit],
  shipping: Shipping,
  context: Context,
) -> Bool {
  every instruction in instructions {
    task_of(instruction) is some(task)
      and (shipping.needs(task, context.delivery) or not units_of(instruction).is_empty())
      and (every i in 1..units_of(instruction).size {
        units_of(instruction)[i - 1] < units_of(instruction)[i]
      })
      and (every n in units_of(instruction) {
        n < units.size and units[n].needs(task, context.is_authorized)
      })
      and match instruction {
        :charge(payment) => payment.id == context.charge_id
          and is_exact(payment, task, units, shipping, shipping.needs(task, context.delivery))
        :refund(payment) => payment.id == context.refund_id
          and is_exact(payment, task, units, shipping, shipping.needs(task, context.delivery))
        else => true
      }
  }
}

pub proof fn a_release_leaves_them_complete(
  instructions: [Instruction],
  cents: Cents,
  units: [Unit],
  shipping: Shipping,
  context: Context,
) {
  require are_due(instructions, units, shipping, context),
    are_complete(instructions, units, shipping, context)

  claim are_complete(instructions + [:release_hold(cents)], units, shipping, context)
}

pub fn due_instructions(units: [Unit], shipping: Shipping, context: Context) -> List<Instruction> {
  proved require units.sum(unit => unit.price.cost()) + shipping.cost() <= Int.max_value()
  claim are_due(result, units, shipping, context)
  claim are_complete(result, units, shipping, context)

  Task.all.filter_map(task => instruction_for(units, shipping, task, context))
}

fn instruction_for(
  units: [Unit],
  shipping: Shipping,
  task: Task,
  context: Context,
) -> Instruction? {
  proved require units.sum(unit => unit.price.cost()) + shipping.cost() <= Int.max_value()
  claim if result is some(instruction) { task_of(instruction) == task }
  claim if shipping.needs(task, context.delivery) { result is not none }
  claim every n, unit in units {
    if unit.needs(task, context.is_authorized) {
      result is some(instruction) and units_of(instruction).has(n)
    }
  }

  numbers = numbers_needing(units, task, context.is_authorized)
  has_shipping = shipping.needs(task, context.delivery)
  if numbers.is_empty() and not has_shipping { return none }

  carried = if has_shipping { shipping } else { Shipping.new(0, 0) }
  match task {
    :reserve => :reserve(numbers)
    :ship => :ship(numbers)
    :recall => :recall(numbers)
    :release_stock => :release_stock(numbers)
    :charge => :charge(payment_for(units, numbers, carried, task, context.charge_id))
    :refund => :refund(payment_for(units, numbers, carried, task, context.refund_id))
  }
}

fn payment_for(
  units: [Unit],
  numbers: [UnitNumber],
  shipping: Shipping,
  task: Task,
  id: PaymentId,
) -> Payment {
  proved require every n in numbers { n < units.size }
  proved require numbers.sum(n => cents_at(units, n, task)) + shipping.cost() <= Int.max_value()
  claim result.id == id and result.units == numbers
  claim result.cents == numbers.sum(n => cents_at(units, n, task)) + shipping.cost()
  claim result.tax == numbers.sum(n => tax_at(units, n, task)) + shipping.tax
  claim result.shipping_fee == shipping.fee

  proof sum_le(numbers, n => tax_at(units, n, task), n => cents_at(units, n, task))
  prove every n in numbers { units[n].tax_due(task) == tax_at(units, n, task) }
  prove numbers.sum(n => units[n].tax_due(task)) == numbers.sum(n => tax_at(units, n, task))
  prove every n in numbers { units[n].cents_due(task) == cents_at(units, n, task) }
  prove numbers.sum(n => units[n].cents_due(task)) == numbers.sum(n => cents_at(units, n, task))
  Payment {
    id,
    units: numbers,
    cents: numbers.sum(n => units[n].cents_due(task)) + shipping.cost(),
    tax: numbers.sum(n => units[n].tax_due(task)) + shipping.tax,
    shipping_fee: shipping.fee,
  }
}

fn numbers_needing(units: [Unit], task: Task, is_authorized: Bool) -> List<UnitNumber> {
  claim every n in result { n < units.size and units[n].needs(task, is_authorized) }
  claim every n in 0..units.size {
    if units[n].needs(task, is_authorized) { result.has(n) }
  }

  claim every i in 1..result.size { result[i - 1] < result[i] }

  claim result.sum(n => cents_at(units, n, task)) <= units.sum(unit => unit.price.cost())

  var numbers = List<UnitNumber>()
  for number, unit in units {
    invariant every n in numbers { n < number }
    invariant numbers.sum(n => cents_at(units, n, task))
      <= units[..number].sum(done => done.price.cost())

    if unit.needs(task, is_authorized) { numbers.push(number) }
  }

  numbers
}
