// An order's life as the backend sees it: the events that were accepted, and the instructions that
// came back. Only claims use this, and it doesn't look at how an order keeps its record.

import ./messages { Event, Instruction, Kind, PaymentId, UnitNumber, kind_of, units_of }
import ./view { Cancellation, Status }

pub spec data History {
  // What each unit cost when the order was placed, after discounts and with tax.
  costs: List<Int>,
  // The shipping fee with its tax.
  shipping: Int,
  events: List<Event> = [],
  instructions: List<Instruction> = [],
  // Those of the instructions that answered an event which asks for a credit.
  credits: List<Instruction> = [],
}

pub spec fn History.then(self, event: Event, instructions: [Instruction]) -> History {
  History {
    ..self,
    events: @events + [event],
    instructions: @instructions + instructions,
    credits: if @asks_for_a_credit(event) { @credits + instructions } else { @credits },
  }
}

pub spec fn History.asks_for_a_credit(self, event: Event) -> Bool {
  event is :credit_requested(_, _) or (event is :retry_requested(id) and @is_credit(id))
}

pub spec fn History.is_credit(self, id: PaymentId) -> Bool {
  any instruction in @credits { id_of(instruction) == id }
}

pub spec fn History.gives_credit(self, instruction: Instruction) -> Bool {
  id_of(instruction) is some(id) and @is_credit(id)
}

pub spec fn History.total(self) -> Int { @costs.sum() + @shipping }

// What an event can say about a unit.
pub spec type News =
  | reserved
  | out_of_stock
  | shipped
  | lost
  | returned
  | cancel_requested
  | recall_succeeded
  | recall_failed

pub spec fn tells(event: Event, news: News, n: UnitNumber) -> Bool {
  match event {
    :reserved(units) => news == :reserved and units.has(n)
    :out_of_stock(units) => news == :out_of_stock and units.has(n)
    :shipped(units) => news == :shipped and units.has(n)
    :lost(units) => news == :lost and units.has(n)
    :returned(units) => news == :returned and units.has(n)
    :cancel_requested(units) => news == :cancel_requested and units.has(n)
    :recall_succeeded(units) => news == :recall_succeeded and units.has(n)
    :recall_failed(units) => news == :recall_failed and units.has(n)
    :authorized | :declined | :credit_requested(_, _) => false
    :payment_succeeded(_) | :payment_failed(_) | :retry_requested(_) | :written_off(_) => false
  }
}

pub spec fn History.was_told(self, news: News, n: UnitNumber) -> Bool {
  any event in @events { tells(event, news, n) }
}

pub spec fn is_for(instruction: Instruction, kind: Kind, n: Int) -> Bool {
  kind_of(instruction) == kind and any number in units_of(instruction) { number == n }
}

pub spec fn History.times_asked(self, kind: Kind, n: UnitNumber) -> Int {
  @instructions.count(instruction => is_for(instruction, kind, n))
}

pub spec fn History.has_asked(self, kind: Kind, n: UnitNumber) -> Bool { @times_asked(kind, n) > 0 }

// The unit was canceled before it was ordered out, or the warehouse stopped it.
pub spec fn History.was_canceled_in_time(self, n: UnitNumber) -> Bool {
  @was_told(:cancel_requested, n) and (not @has_asked(:ship, n) or @was_told(:recall_succeeded, n))
}

pub spec fn History.is_gone(self, n: UnitNumber) -> Bool {
  @was_told(:out_of_stock, n)
    or @was_told(:lost, n)
    or @was_canceled_in_time(n)
    or @was_told(:returned, n)
}

// The customer has the unit.
pub spec fn History.is_kept(self, n: UnitNumber) -> Bool {
  @was_told(:shipped, n) and not @is_gone(n)
}

pub spec fn History.is_all_gone(self) -> Bool {
  every n: UnitNumber { n >= @costs.size or @is_gone(n) }
}

// The customer keeps a unit that the shop hasn't given up on, even if it's free.
pub spec fn History.is_any_kept_and_not_written_off(self) -> Bool {
  any n: UnitNumber { n < @costs.size and @is_kept(n) and not @has_given_up_on(n) }
}

pub spec fn History.is_all_gone_or_written_off(self) -> Bool {
  every n: UnitNumber { n >= @costs.size or @is_gone(n) or @has_given_up_on(n) }
}

// The backend restocks a return once, however often it's reported.
pub spec fn History.times_restocked(self, n: UnitNumber) -> Int {
  @times_asked(:release_stock, n) + if @was_told(:returned, n) { 1 } else { 0 }
}

pub spec fn History.restocks_no_unit_twice(self) -> Bool {
  every n: UnitNumber { n >= @costs.size or @times_restocked(n) <= 1 }
}

pub spec fn History.status(self, n: UnitNumber) -> Status {
  if @was_told(:lost, n) { return :lost }
  if @was_told(:returned, n) { return :returned }
  if @is_kept(n) { return :shipped }
  if @was_told(:shipped, n) { return :intercepted }
  if @was_canceled_in_time(n) { return :canceled }
  if @has_asked(:ship, n) { return :packing }
  if @was_told(:out_of_stock, n) { return :out_of_stock }
  if @has_asked(:reserve, n) { :reserving } else { :awaiting_payment }
}

pub spec fn History.cancellation(self, n: UnitNumber) -> Cancellation {
  if not @was_told(:cancel_requested, n) { return :not_requested }
  if @was_canceled_in_time(n) or @was_told(:lost, n) { return :accepted }
  if @has_asked(:recall, n) and not @was_told(:recall_failed, n) { :pending } else { :too_late }
}

pub spec fn id_of(instruction: Instruction) -> PaymentId? {
  if instruction is :charge(payment) | :refund(payment) { payment.id } else { none }
}

pub spec fn History.has_issued(self, id: PaymentId) -> Bool {
  any instruction in @instructions { id_of(instruction) == id }
}

pub spec fn History.has_succeeded(self, id: PaymentId) -> Bool {
  @events.has(:payment_succeeded(id))
}

pub spec fn History.has_failed(self, id: PaymentId) -> Bool { @events.has(:payment_failed(id)) }

pub spec fn History.was_retried(self, id: PaymentId) -> Bool { @events.has(:retry_requested(id)) }

pub spec fn History.was_written_off(self, id: PaymentId) -> Bool { @events.has(:written_off(id)) }

pub spec fn History.is_charge(self, id: PaymentId) -> Bool {
  any instruction in @instructions { instruction is :charge(payment) and payment.id == id }
}

// The unit is in a charge that the shop gave up on.
pub spec fn History.has_given_up_on(self, n: UnitNumber) -> Bool {
  any instruction in @instructions {
    is_for(instruction, :charge, n) and id_of(instruction) is some(id) and @was_written_off(id)
  }
}

// The amount of the credit that was accepted for the unit, or 0.
pub spec fn History.credit(self, n: Int) -> Int { last_credit(@events, n) }

spec fn last_credit(events: [Event], n: Int) -> Int {
  claim result >= 0

  last = events.last() else return 0
  if last is :credit_requested(number, cents) and number == n { return cents }
  last_credit(events[..events.size - 1], n)
}

// Which payments to add up: those that have moved money, or also those that still may.
pub spec type Counting = succeeded | not_failed

pub spec fn History.counts(self, counting: Counting, instruction: Instruction) -> Bool {
  id_of(instruction) is some(id) and match counting {
    :succeeded => @has_succeeded(id)
    :not_failed => not @has_failed(id)
  }
}

pub spec fn cost_of(costs: [Int], n: Int) -> Int { costs.get(n) else 0 }

// The unit's part of a payment that names it.
pub spec fn History.cents_in(self, instruction: Instruction, n: Int) -> Int {
  if instruction is not :refund(_) { return cost_of(@costs, n) }
  if @gives_credit(instruction) { @credit(n) } else { cost_of(@costs, n) - @credit(n) }
}

// The unit's part of all the charges, or of all the refunds, which include its credit.
pub spec fn History.cents_for(self, n: Int, kind: Kind, counting: Counting) -> Int {
  @instructions.sum(
    instruction => if is_for(instruction, kind, n) and @counts(counting, instruction) {
      @cents_in(instruction, n)
    } else {
      0
    }
  )
}

// What a payment is for beyond its units.
pub spec fn History.shipping_in(self, instruction: Instruction) -> Int {
  opaque
  cents_of(instruction) - units_of(instruction).sum(n => @cents_in(instruction, n))
}

// Something that a payment is for.
pub spec type Item = unit(UnitNumber) | credit(UnitNumber) | shipping

pub spec fn History.covers(self, instruction: Instruction, kind: Kind, item: Item) -> Bool {
  match item {
    :unit(n) => is_for(instruction, kind, n) and (kind == :charge or not @gives_credit(instruction))
    :credit(n) => is_for(instruction, kind, n) and @gives_credit(instruction)
    :shipping => kind_of(instruction) == kind and @shipping_in(instruction) != 0
  }
}

// What the payments for the unit's credit come to.
pub spec fn History.cents_credited(self, n: UnitNumber, counting: Counting) -> Int {
  @instructions.sum(
    instruction => if @covers(instruction, :refund, :credit(n)) and @counts(counting, instruction) {
      cents_of(instruction)
    } else {
      0
    }
  )
}

// The shipping's part of all the charges, or of all the refunds.
pub spec fn History.cents_for_shipping(self, kind: Kind, counting: Counting) -> Int {
  @instructions.sum(
    instruction => if kind_of(instruction) == kind and @counts(counting, instruction) {
      @shipping_in(instruction)
    } else {
      0
    }
  )
}

// The shipping is in a charge, or a refund, that hasn't been retried.
pub spec fn History.has_asked_for_shipping(self, kind: Kind) -> Bool {
  any instruction in @instructions {
    @covers(instruction, kind, :shipping)
      and id_of(instruction) is some(id)
      and not @was_retried(id)
  }
}

pub spec fn History.has_given_up_on_shipping(self) -> Bool {
  any instruction in @instructions {
    @covers(instruction, :charge, :shipping)
      and id_of(instruction) is some(id)
      and @was_written_off(id)
  }
}

// What all the charges, or all the refunds, come to.
pub spec fn History.cents(self, kind: Kind, counting: Counting) -> Int {
  @instructions.sum(
    instruction => if kind_of(instruction) == kind and @counts(counting, instruction) {
      cents_of(instruction)
    } else {
      0
    }
  )
}

pub spec fn cents_of(instruction: Instruction) -> Int {
  if instruction is :charge(payment) | :refund(payment) { payment.cents } else { 0 }
}

pub spec fn released_by(instructions: [Instruction]) -> Int {
  instructions.sum(instruction => if instruction is :release_hold(cents) { cents } else { 0 })
}

// The unit was paid for, lost or written off, or has no charge under way and no reason for one.
pub spec fn History.needs_no_hold(self, n: UnitNumber) -> Bool {
  @cents_for(n, :charge, :succeeded) == cost_of(@costs, n)
    or @was_told(:lost, n)
    or @has_given_up_on(n)
    or (@cents_for(n, :charge, :not_failed) == 0
      and (@was_told(:out_of_stock, n) or @was_canceled_in_time(n) or @was_told(:returned, n)))
}

// The shipping was paid for or written off, or has no charge under way and never will.
pub spec fn History.shipping_needs_no_hold(self) -> Bool {
  @cents_for_shipping(:charge, :succeeded) == @shipping
    or @has_given_up_on_shipping()
    or (@cents_for_shipping(:charge, :not_failed) == 0 and @is_all_gone_or_written_off())
}

// Every payment has had its result, and every one that failed has been retried or written off.
pub spec fn History.has_no_open_payment(self) -> Bool {
  every id: PaymentId {
    if @has_issued(id) {
      @has_succeeded(id) or @was_retried(id) or @was_written_off(id)
    }
  }
}

// An instruction is never for nothing, and lists units of the order in ascending order. A payment
// is for its units' parts, none of which is 0, with all of the shipping or none. A credit is a
// refund for one unit and no shipping.
pub spec fn History.is_well_formed(self, instruction: Instruction) -> Bool {
  units = units_of(instruction)
  (every n in units { n < @costs.size })
    and (every i in 1..units.size { units[i - 1] < units[i] })
    and (not @gives_credit(instruction)
      or (instruction is :refund(_) and units.size == 1 and @shipping_in(instruction) == 0))
    and match instruction {
      :release_hold(cents) => cents > 0
      :charge(payment) | :refund(payment) => {
        payment.cents > 0
          and (@shipping_in(instruction) == 0 or @shipping_in(instruction) == @shipping)
          and every n in units { @cents_in(instruction, n) > 0 }
      }
      else => not units.is_empty()
    }
}

// An event can be true if it answers something that was asked, and the opposite answer hasn't been
// given. The customer and the shop need no asking, except that only a failure can be retried, and
// only a failed charge written off, and never both. Only a unit that the customer has can come
// back, or be given a credit.
pub spec fn History.allows(self, event: Event) -> Bool {
  match event {
    :authorized | :declined => true
    :cancel_requested(units) => every n in units { n < @costs.size }
    :reserved(units) => @may_answer(units, :reserve, [:out_of_stock])
    :out_of_stock(units) => @may_answer(units, :reserve, [:reserved])
    :shipped(units) => @may_answer(units, :ship, [:lost])
    :returned(units) => every n in units {
      n < @costs.size and (@is_kept(n) or @was_told(:returned, n))
    }
    :lost(units) => @may_answer(units, :ship, [:shipped, :returned, :recall_succeeded])
    :recall_succeeded(units) => @may_answer(units, :recall, [:recall_failed, :lost])
    :recall_failed(units) => @may_answer(units, :recall, [:recall_succeeded])
    :credit_requested(n, cents) => n < @costs.size and cents >= 1 and @may_credit(n, cents)
    :payment_succeeded(id) => @has_issued(id) and not @has_failed(id)
    :payment_failed(id) => @has_issued(id) and not @has_succeeded(id)
    :retry_requested(id) => @has_failed(id) and not @was_written_off(id)
    :written_off(id) => @has_failed(id) and @is_charge(id) and not @was_retried(id)
  }
}

spec fn History.may_credit(self, n: UnitNumber, cents: Int) -> Bool {
  if @credit(n) > 0 { return cents == @credit(n) }
  @is_kept(n) and cents <= @cents_for(n, :charge, :succeeded)
}

spec fn History.may_answer(self, units: [UnitNumber], kind: Kind, opposites: [News]) -> Bool {
  every n in units {
    n < @costs.size and @has_asked(kind, n) and every news in opposites { not @was_told(news, n) }
  }
}
