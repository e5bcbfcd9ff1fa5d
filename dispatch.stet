// Gathers what an order's units and shipping need into instructions, at most one for each task.

part dispatch_spec, proofs/dispatch

import ./delivery { Delivery }
import ./messages { Instruction, Kind, Payment, PaymentId, UnitNumber, kind_of, units_of }
import ./pricing { Cents }
import ./shipping { Shipping }
import ./task { Context, Task }
import ./unit { Unit }

// Returns the context for issuing what's needed, and the first payment id that's then unused.
pub fn context_for(
  units: [Unit],
  shipping: Shipping,
  is_authorized: Bool,
  first_id: PaymentId,
) -> (Context, PaymentId) {
  delivery = Delivery.of(units)
  has_charge =
    shipping.needs(:charge, delivery) or units.any(unit => unit.needs(:charge, is_authorized))
  has_refund = shipping.needs(:refund, delivery)
    or units.any(unit => unit.needs(:refund, is_authorized) or unit.needs(:credit, is_authorized))
  refund_id = if has_charge { id_after(first_id) } else { first_id }
  context = Context {
    is_authorized,
    delivery,
    has_charge,
    charge_id: first_id,
    has_refund,
    refund_id,
  }

  (context, if has_refund { id_after(refund_id) } else { refund_id })
}

fn id_after(id: PaymentId) -> PaymentId {
  id.checked_add(1) else panic("an order has fewer than 2^63 payments")
}

pub fn due_instructions(units: [Unit], shipping: Shipping, context: Context) -> List<Instruction> {
  proved require units.sum(unit => unit.price.cost()) + shipping.cost() <= Int.max_value()
  proved require fits(context, units, shipping)
  claim are_due(result, units, shipping, context)
  claim are_complete(result, units, shipping, context)

  Task.all.filter_map(task => instruction_for(units, shipping, task, context))
}

fn instruction_for(
  units: [Unit],
  shipping: Shipping,
  task: Task,
  context: Context,
) -> Instruction? {
  proved require units.sum(unit => unit.price.cost()) + shipping.cost() <= Int.max_value()
  proved require fits(context, units, shipping)
  claim if result is some(instruction) {
    kind_of(instruction) == task.kind() and is_due(instruction, units, shipping, context)
  }

  claim (result is not none)
    == (shipping.needs(task, context.delivery)
      or any unit in units { unit.needs(task, context.is_authorized) })
  claim every n, unit in units {
    if unit.needs(task, context.is_authorized) {
      result is some(instruction) and units_of(instruction).has(n)
    }
  }

  // Each task takes a pass over the units, and `context_for` has already made two for payments.
  if task == :charge and not context.has_charge { return none }
  if task is :refund | :credit and not context.has_refund { return none }

  numbers = numbers_needing(units, task, context.is_authorized)
  has_shipping = shipping.needs(task, context.delivery)
  if numbers.is_empty() and not has_shipping { return none }

  carried = if has_shipping { shipping } else { Shipping.new(0, 0) }
  match task {
    :reserve => :reserve(numbers)
    :ship => :ship(numbers)
    :recall => :recall(numbers)
    :release_stock => :release_stock(numbers)
    :charge => :charge(payment_for(units, numbers, carried, task, context.charge_id))
    :refund | :credit => :refund(payment_for(units, numbers, carried, task, context.refund_id))
  }
}

fn payment_for(
  units: [Unit],
  numbers: [UnitNumber],
  shipping: Shipping,
  task: Task,
  id: PaymentId,
) -> Payment {
  spec kind = task.kind()
  proved require task is :charge | :refund | :credit
  proved require every n in numbers { n < units.size and is_read_as(task, units[n]) }
  proved require numbers.sum(n => cents_at(units, n, kind)) + shipping.cost() <= Int.max_value()
  claim result.id == id and result.units == numbers
  claim result.cents == numbers.sum(n => cents_at(units, n, kind)) + shipping.cost()
  claim result.tax == numbers.sum(n => tax_at(units, n, kind)) + shipping.tax
  claim result.shipping_fee == shipping.fee

  var cents = shipping.cost(), tax = shipping.tax
  for i, number in numbers {
    // Both are the sums so far, and the tax can't overflow since it's part of the cents.
    invariant cents == numbers[..i].sum(n => cents_at(units, n, kind)) + shipping.cost()
    invariant tax == numbers[..i].sum(n => tax_at(units, n, kind)) + shipping.tax and tax <= cents

    cents += units[number].cents_due(task)
    tax += units[number].tax_due(task)
  }

  Payment { id, units: numbers, cents, tax, shipping_fee: shipping.fee }
}

fn numbers_needing(units: [Unit], task: Task, is_authorized: Bool) -> List<UnitNumber> {
  claim every n in result { n < units.size and units[n].needs(task, is_authorized) }
  claim every n in 0..units.size {
    if units[n].needs(task, is_authorized) { result.has(n) }
  }

  claim every i in 1..result.size { result[i - 1] < result[i] }

  claim result.sum(n => cents_at(units, n, task.kind())) <= units.sum(unit => unit.price.cost())

  var numbers = List<UnitNumber>()
  for number, unit in units {
    invariant every n in numbers { n < number }
    invariant numbers.sum(n => cents_at(units, n, task.kind()))
      <= units[..number].sum(done => done.price.cost())

    if unit.needs(task, is_authorized) { numbers.push(number) }
  }

  numbers
}
