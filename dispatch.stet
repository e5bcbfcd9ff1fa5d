// Gathers what an order's units need into instructions, at most one for each task.

import ./messages { Instruction, Payment, PaymentId, UnitNumber }
import ./unit { Task, Unit }

pub spec fn task_of(instruction: Instruction) -> Task {
  match instruction {
    :reserve(_) => :reserve
    :ship(_) => :ship
    :charge(_) => :charge
  }
}

pub spec fn units_of(instruction: Instruction) -> [UnitNumber] {
  match instruction {
    :reserve(numbers) | :ship(numbers) => numbers
    :charge(payment) => payment.units
  }
}

// The payment names each unit once, and is for what they cost together.
pub spec fn is_exact(payment: Payment, units: [Unit]) -> Bool {
  (every n in payment.units { n < units.size })
    and (every i in 1..payment.units.size { payment.units[i - 1] < payment.units[i] })
    and payment.cents == payment.units.sum(n => net_price(units, n))
}

spec fn net_price(units: [Unit], number: Int) -> Int {
  if units.get(number) is some(unit) { unit.price.full - unit.price.discount } else { 0 }
}

pub fn due_instructions(
  units: [Unit],
  is_authorized: Bool,
  charge_id: PaymentId,
) -> List<Instruction> {
  claim every instruction in result {
    every n in units_of(instruction) {
      n < units.size and units[n].needs(task_of(instruction), is_authorized)
    }
  }

  claim every instruction in result {
    if instruction is :charge(payment) { payment.id == charge_id and is_exact(payment, units) }
  }

  Task.all.filter_map(task => instruction_for(units, task, is_authorized, charge_id))
}

fn instruction_for(
  units: [Unit],
  task: Task,
  is_authorized: Bool,
  charge_id: PaymentId,
) -> Instruction? {
  numbers = numbers_needing(units, task, is_authorized)
  if numbers.is_empty() { return none }

  match task {
    :reserve => :reserve(numbers)
    :ship => :ship(numbers)
    :charge => :charge(payment_for(units, numbers, charge_id))
  }
}

fn payment_for(units: [Unit], numbers: [UnitNumber], id: PaymentId) -> Payment {
  claim result.id == id and result.units == numbers
  claim result.cents == numbers.sum(n => net_price(units, n))

  Payment { id, units: numbers, cents: numbers.sum(n => units[n].price.net()) }
}

fn numbers_needing(units: [Unit], task: Task, is_authorized: Bool) -> List<UnitNumber> {
  claim every n in result { n < units.size and units[n].needs(task, is_authorized) }
  claim every n in 0..units.size {
    if units[n].needs(task, is_authorized) { result.has(n) }
  }

  claim every i in 1..result.size { result[i - 1] < result[i] }

  var numbers = List<UnitNumber>()
  for number, unit in units {
    invariant every n in numbers { n < number }

    if unit.needs(task, is_authorized) { numbers.push(number) }
  }

  numbers
}
