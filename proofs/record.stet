// Says how an order's record stands for its history, and shows that each step keeps it so. The
// rules in life.stet are proved from that.

part of orders

pub spec fn Order.matches(self, history: History) -> Bool {
  @hold.is_authorized() == history.events.has(:authorized) and every n, unit in @units {
    has_the_news(unit, n, history) and has_the_asks(unit, n, history)
  }
}

spec fn has_the_news(unit: Unit, n: UnitNumber, history: History) -> Bool {
  opaque
  history.was_told(:reserved, n) == (unit.stock is :reserved | :released)
    and history.was_told(:out_of_stock, n) == (unit.stock == :unavailable)
    and (history.was_told(:shipped, n) or history.was_told(:returned, n))
      == (unit.parcel is :shipped | :returned)
    and history.was_told(:returned, n) == (unit.parcel == :returned)
    and history.was_told(:cancel_requested, n) == unit.is_unwanted
    and history.was_told(:recall_succeeded, n) == (unit.recall == :succeeded)
    and history.was_told(:recall_failed, n) == (unit.recall == :failed)
}

spec fn has_the_asks(unit: Unit, n: UnitNumber, history: History) -> Bool {
  opaque
  history.times_asked(:reserve, n) == one_if(unit.stock != :unasked)
    and history.times_asked(:ship, n) == one_if(unit.parcel != :unasked)
    and history.times_asked(:recall, n) == one_if(unit.recall != :unasked)
    and history.times_asked(:release_stock, n) == one_if(unit.stock == :released)
}

spec fn one_if(is_true: Bool) -> Int {
  if is_true { 1 } else { 0 }
}

pub proof fn a_step_keeps_the_match(
  before: Order,
  history: History,
  event: Event,
  after: Order,
  instructions: [Instruction],
) {
  require before.matches(history), is_step(before, event, after, instructions)

  claim after.matches(history.then(event, instructions))

  prove every n, unit in after.units {
    has_the_news(unit, n, history.then(event, instructions))
  } by {
    a_step_records_the_news(before, history, event, after, instructions, n)
  }

  prove every n, unit in after.units {
    has_the_asks(unit, n, history.then(event, instructions))
  } by {
    a_step_records_the_asks(before, history, event, after, instructions, n)
  }
}

proof fn a_step_records_the_news(
  before: Order,
  history: History,
  event: Event,
  after: Order,
  instructions: [Instruction],
  n: UnitNumber,
) {
  require is_step(before, event, after, instructions), n < before.units.size
  require has_the_news(before.units[n], n, history)

  claim has_the_news(after.units[n], n, history.then(event, instructions))

  prove every news: News {
    history.then(event, instructions).was_told(news, n)
      == (history.was_told(news, n) or tells(event, news, n))
  }

  prove if event.units().has(n) { before.units[n].refusal(n, event) is none }
}

proof fn a_step_records_the_asks(
  before: Order,
  history: History,
  event: Event,
  after: Order,
  instructions: [Instruction],
  n: UnitNumber,
) {
  require is_step(before, event, after, instructions), n < before.units.size
  require has_the_asks(before.units[n], n, history)

  claim has_the_asks(after.units[n], n, history.then(event, instructions))

  prove every task: Task {
    history.then(event, instructions).times_asked(task, n)
      == history.times_asked(task, n)
        + one_if(heard(before.units, event)[n].needs(task, after.hold.is_authorized()))
  } by {
    a_step_asks_once(before, event, after, instructions, task, n)
  }
}

proof fn a_step_asks_once(
  before: Order,
  event: Event,
  after: Order,
  instructions: [Instruction],
  task: Task,
  n: UnitNumber,
) {
  require is_step(before, event, after, instructions), n < before.units.size

  claim instructions.count(instruction => is_for(instruction, task, n))
    == one_if(heard(before.units, event)[n].needs(task, after.hold.is_authorized()))

  at_most_one(instructions, instruction => is_for(instruction, task, n))
}

proof fn at_most_one(instructions: [Instruction], is_counted: fn(Instruction) -> Bool) {
  require every i, first in instructions {
    every j, second in instructions {
      if is_counted(first) and is_counted(second) { i == j }
    }
  }

  claim instructions.count(is_counted)
    == one_if(any instruction in instructions { is_counted(instruction) })
}
