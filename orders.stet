// Follows each unit of a shop order, and says what to reserve, ship, recall, charge or refund.

import ./messages { Event, Instruction, Refusal, UnitNumber }
import ./pricing { BadOrder, Cents, Line }
import ./unit { Task, Unit }
import ./view { UnitView }

// The payment service's hold on the order's total.
pub type Hold = awaited | declined | held

// A decline that arrives after an approval is about an earlier try, so it changes nothing.
table hold_after(hold: Hold, event: Event) -> Hold {
  :awaited or :declined | :authorized => :held
  :awaited              | :declined   => :declined
  _                     | _           => hold
}

fn Hold.is_authorized(self) -> Bool { self == :held }

// One order. Its units are numbered from 0, line by line.
pub type Order { units: List<Unit>, discount: Cents, hold: Hold }
  // **Exact discount.**
  claim @units.sum(unit => unit.price.discount) == @discount

// Starts an order, which does nothing until its payment is `authorized`. Each unit takes memory, so
// `max_units` is the most that the caller will accept.
export fn Order.place(lines: [Line], discounts: [Cents], max_units: Size) -> Order fails BadOrder {
  claim if succeeds { result.discount == discounts.sum() }

  prices = pricing.price_units(lines, discounts, max_units)
  Order { units: prices.map(price => Unit { price }), discount: discounts.sum(), hold: :awaited }
}

// Returns each unit, in the order of their numbers.
export fn Order.units(self) -> List<UnitView> { @units.map(unit => view.view_of(unit)) }

export fn Order.hold(self) -> Hold { @hold }

// Records an event, and returns what the backend now has to do.
export fn Order.apply(edit self, event: Event) -> List<Instruction> fails Refusal {
  claim if fails { identical(self, old self) }

  if @refusal(event) is some(refusal) { fail refusal }

  hold = hold_after(@hold, event)
  units = units_after(@units, event)
  instructions = due_instructions(units, hold.is_authorized())
  self = Order {
    ..self,
    units: units.map(unit => unit.with_tasks_issued(hold.is_authorized())),
    hold,
  }

  instructions
}

fn Order.refusal(self, event: Event) -> Refusal? {
  for number in event.units() {
    unit = @units.get(number) else return :no_such_unit(number)
    if unit.refusal(number, event) is some(refusal) { return refusal }
  }

  none
}

fn units_after(units: [Unit], event: Event) -> List<Unit> {
  named = Set.of(event.units())
  List.filled_by(units.size, n => if named.has(n) { units[n].after(event) } else { units[n] })
}

fn due_instructions(units: [Unit], is_authorized: Bool) -> List<Instruction> {
  var instructions = List<Instruction>()
  for task in Task.all {
    numbers = numbers_needing(units, task, is_authorized)
    if numbers.is_empty() { continue }
    instructions.push(match task {
      :reserve => :reserve(numbers)
      :ship => :ship(numbers)
    })
  }

  instructions
}

fn numbers_needing(units: [Unit], task: Task, is_authorized: Bool) -> List<UnitNumber> {
  var numbers = List<UnitNumber>()
  for number, unit in units {
    if unit.needs(task, is_authorized) { numbers.push(number) }
  }

  numbers
}
