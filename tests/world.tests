// Runs orders against a customer, a warehouse and a payment service that keep their own books, and
// whose events arrive late, out of order and more than once. They see only the instructions.

import random
import ../messages { Event, Instruction, Payment, PaymentId, Refusal, UnitNumber }
import ../orders { Order }
import ../pricing { Checkout, CheckoutLine }

// Where a unit really is.
type Place = shelf | set_aside | bench | stopped | customer | sent_back | missing

data Item {
  cost: Int,
  tax: Int,
  place: Place = :shelf,
  was_asked_for: Bool = false,
  // The order has been told that the unit left.
  was_scanned: Bool = false,
  // The order sent a recall, and hasn't been told the answer.
  awaits_recall: Bool = false,
  // The shop has given up on being paid for it.
  is_written_off: Bool = false,
  // The order has been told of that.
  was_written_off: Bool = false,
  // The order has been told that its charge succeeded.
  was_paid_for: Bool = false,
  // The order has been told that it was returned or stopped.
  came_back: Bool = false,
  // The credit that the order accepted for it.
  credit: Int = 0,
  charged: Int = 0,
  // What its credit has paid, which is part of `refunded`.
  credited: Int = 0,
  refunded: Int = 0,
}

fn Item.credit_tax(self) -> Int {
  if @credit == 0 { 0 } else { @tax * @credit / @cost }
}

fn Item.calls_for_shipping(self) -> Bool {
  @was_scanned and not @came_back and not @was_written_off
}

fn Item.may_get(self, credit: Int) -> Bool {
  if @credit > 0 { return credit == @credit }
  @was_paid_for and not @came_back and 1 <= credit <= @cost
}

// Credits are only offered on units that really reached the customer, so none is lost or canceled.
fn Item.has_to_wait_for(self, credit: Int) -> Bool {
  not (@was_paid_for or @came_back or @was_written_off) and 1 <= credit <= @cost
}

data ShippingBook {
  fee: Int,
  tax: Int,
  // The charges that have carried it.
  charge_ids: List<PaymentId> = [],
  is_written_off: Bool = false,
  charged: Int = 0,
  refunded: Int = 0,
}

fn ShippingBook.cost(self) -> Int { @fee + @tax }

type World {
  rng: random.Rng,
  order: Order,
  items: List<Item>,
  shipping: ShippingBook,
  // A bad card fails most payments, so that several charges can stand failed at once.
  has_bad_card: Bool,
  held: Int,
  released: Int = 0,
  payment_ids: Set<PaymentId> = Set(),
  units_by_charge: Map<PaymentId, List<UnitNumber>> = Map(),
  credit_ids: Set<PaymentId> = Set(),
  // The services get their instructions in order, but not at once.
  outbox: List<Instruction> = [],
  in_flight: List<Event> = [:declined, :authorized],
  delivered: List<Event> = [],
  // Failed payments, which the shop may retry or write off once the order knows of the failure.
  failures: List<PaymentId> = [],
}

fn often_zero(edit rng: random.Rng, most: Int) -> Int {
  if rng.below(2) == 0 { 0 } else { rng.below(most + 1) }
}

fn World.new(seed: Int) -> World {
  var rng = random.new(seed), lines = List<CheckoutLine>()
  for _ in 0..=rng.below(3) {
    price = if rng.below(6) == 0 { 0 } else { rng.below(2000) }
    quantity = 1 + rng.below(3)
    discount = often_zero(edit rng, price * quantity)
    lines.push(CheckoutLine { price, quantity, discount, tax: often_zero(edit rng, 300) })
  }

  subtotal = lines.sum(line => line.price * line.quantity - line.discount)
  discount = rng.below(subtotal + 1)
  shipping = ShippingBook { fee: often_zero(edit rng, 900), tax: often_zero(edit rng, 90) }
  checkout = Checkout {
    lines,
    discounts: [discount],
    shipping_fee: shipping.fee,
    shipping_tax: shipping.tax,
  }

  order = Order.from_checkout(checkout, 9)
  items = order.units().map(unit => {
    price = unit.price
    Item { cost: price.full - price.line_discount - price.discount + price.tax, tax: price.tax }
  })

  held = subtotal - discount + lines.sum(line => line.tax) + shipping.cost()
  has_bad_card = rng.below(2) == 0
  World { rng, order, items, shipping, has_bad_card, held }
}

fn World.one_in(edit self, n: Int) -> Bool { @rng.below(n) == 0 }

// Returns a random part of the units that are at a place.
fn World.some_at(edit self, place: Place) -> List<UnitNumber> {
  var numbers = List<UnitNumber>()
  for n in 0..@items.size {
    if @items[n].place == place and @one_in(2) { numbers.push(n) }
  }

  numbers
}

fn World.ship_a_parcel(edit self) {
  numbers = @some_at(:bench)
  for n in numbers { @items[n].place = :customer }
  @in_flight.push(:shipped(numbers))
}

fn World.lose_some(edit self) {
  numbers = @some_at(:bench)
  for n in numbers { @items[n].place = :missing }
  @in_flight.push(:lost(numbers))
}

fn World.send_some_back(edit self) {
  numbers = @some_at(:customer)
  for n in numbers { @items[n].place = :sent_back }
  @in_flight.push(:returned(numbers))
}

// The shop doesn't look at the order first, and sometimes offers nothing, everything or too much.
fn World.offer_credits(edit self) {
  for n in @some_at(:customer) {
    cost = @items[n].cost
    cents = if @one_in(3) { cost + @rng.below(2) } else { often_zero(edit @rng, cost) }
    if @one_in(2) {
      @in_flight.push(:credit_requested(n, cents))
    } else {
      @deliver(:credit_requested(n, cents))
    }
  }
}

fn World.carry_out(edit self, instruction: Instruction) {
  match instruction {
    :reserve(numbers) => for n in numbers {
      expect not replace(edit @items[n].was_asked_for, true)
      if @one_in(5) {
        @in_flight.push(:out_of_stock([n]))
      } else {
        @items[n].place = :set_aside
        @in_flight.push(:reserved([n]))
      }
    }
    :ship(numbers) => for n in numbers {
      expect replace(edit @items[n].place, :bench) == :set_aside
    }
    :recall(numbers) => for n in numbers { @recall(n) }
    :release_stock(numbers) => for n in numbers {
      expect replace(edit @items[n].place, :shelf) is :set_aside | :stopped
    }
    :charge(payment) => {
      expect payment.units.all(n => not @items[n].is_written_off)
      @units_by_charge[payment.id] = payment.units
      if @shipping_in(payment) > 0 {
        expect not @shipping.is_written_off
        @shipping.charge_ids.push(payment.id)
      }

      @expect_whole(payment)
      if @pay(payment) {
        @held -= payment.cents
        @shipping.charged += @shipping_in(payment)
        for n in payment.units { @items[n].charged += @items[n].cost }
      }
    }
    :refund(payment) if @credit_ids.has(payment.id) => @credit(payment)
    :refund(payment) => @refund(payment)
    :release_hold(cents) => {
      expect cents == @held and cents > 0
      @released = replace(edit @held, 0)
    }
  }
}

fn World.credit(edit self, payment: Payment) {
  n = payment.units[0]
  item = @items[n]
  expect payment == Payment {
    id: payment.id,
    units: [n],
    cents: item.credit,
    tax: item.credit_tax(),
    shipping_fee: 0,
  }

  if @pay(payment) {
    @items[n].credited += payment.cents
    @items[n].refunded += payment.cents
  }
}

fn World.refund(edit self, payment: Payment) {
  expect payment.units.all(n => @items[n].came_back and @items[n].credit < @items[n].cost)
  with_credits = Payment {
    ..payment,
    cents: payment.cents + payment.units.sum(n => @items[n].credit),
    tax: payment.tax + payment.units.sum(n => @items[n].credit_tax()),
  }

  @expect_whole(with_credits)
  if @pay(payment) {
    @shipping.refunded += @shipping_in(with_credits)
    for n in payment.units { @items[n].refunded += @items[n].cost - @items[n].credit }
  }
}

fn World.recall(edit self, n: UnitNumber) {
  expect @items[n].place is :bench | :customer | :sent_back | :missing

  // Its report of the loss may be the warehouse's only answer.
  if @items[n].place == :missing and @one_in(2) { return }
  if @items[n].place != :bench or @one_in(3) { return @in_flight.push(:recall_failed([n])) }

  // Sometimes the parcel had been scanned, and is pulled off the dock.
  if @one_in(3) { @in_flight.push(:shipped([n])) }
  @items[n].place = :stopped
  @in_flight.push(:recall_succeeded([n]))
}

fn World.shipping_in(self, payment: Payment) -> Int {
  payment.cents - payment.units.sum(n => @items[n].cost)
}

// The payment is for its units' costs and tax, with all of the shipping or none.
fn World.expect_whole(self, payment: Payment) {
  shipping_tax = payment.tax - payment.units.sum(n => @items[n].tax)
  rest = (@shipping_in(payment), Int(payment.shipping_fee), shipping_tax)
  expect rest == (0, 0, 0) or rest == (@shipping.cost(), @shipping.fee, @shipping.tax)
}

// Returns whether the money moved.
fn World.pay(edit self, payment: Payment) -> Bool {
  expect not @payment_ids.has(payment.id)
  expect payment.cents > 0
  @payment_ids.add(payment.id)

  has_failed = if @has_bad_card { not @one_in(5) } else { @one_in(3) }
  @in_flight.push(
    if has_failed { :payment_failed(payment.id) } else { :payment_succeeded(payment.id) }
  )
  not has_failed
}

fn World.retry_or_write_off(edit self, id: PaymentId) {
  if @one_in(3) and @units_by_charge.get(id) is some(numbers) {
    for n in numbers { @items[n].is_written_off = true }
    if @shipping.charge_ids.has(id) { @shipping.is_written_off = true }
    @in_flight.push(:written_off(id))
  } else {
    @in_flight.push(:retry_requested(id))
  }
}

// Reports an event to the order, and puts what that issues in the outbox.
fn World.deliver(edit self, event: Event) {
  if @expected_refusal(event) is some(expected) {
    expect @order.apply(event) fails expected

    // The backend reports an event again if it was only early.
    if expected is :not_shipped(_) | :not_paid_yet(_) { @in_flight.push(event) }
    return
  }

  @note_event(event)
  if @one_in(8) { @order = Order.load(@order.save()) }
  for instruction in @order.apply(event) {
    @check_instruction(instruction, event)
    @note_instruction(instruction, event)
    @outbox.push(instruction)
  }
}

// Every event here is true, so the order may only refuse a return that overtakes its scan, and a
// credit that's early or can't be given.
fn World.expected_refusal(self, event: Event) -> Refusal? {
  match event {
    :returned(numbers) => :not_shipped(try numbers.first_where(n => not @items[n].was_scanned))
    :credit_requested(n, cents) if @items[n].has_to_wait_for(cents) => :not_paid_yet(n)
    :credit_requested(n, cents) if not @items[n].may_get(cents) => :cannot_credit(n)
    else => none
  }
}

// Keeps the books on what the order has been told.
fn World.note_event(edit self, event: Event) {
  if event is :returned(numbers) | :recall_succeeded(numbers) {
    for n in numbers { @items[n].came_back = true }
  }

  match event {
    :shipped(numbers) => for n in numbers { @items[n].was_scanned = true }
    :recall_succeeded(numbers) | :recall_failed(numbers) | :lost(numbers) => for n in numbers {
      @items[n].awaits_recall = false
    }
    :credit_requested(n, cents) => @items[n].credit = cents
    :payment_succeeded(id) => if @units_by_charge.get(id) is some(numbers) {
      for n in numbers { @items[n].was_paid_for = true }
    }
    :payment_failed(id) => @failures.push(id)
    :written_off(id) => for n in @units_by_charge[id] { @items[n].was_written_off = true }
    else => {}
  }

  @delivered.push(event)
}

fn World.asks_for_a_credit(self, event: Event) -> Bool {
  event is :credit_requested(_, _) or (event is :retry_requested(id) and @credit_ids.has(id))
}

// Checks an instruction against what the order has been told. `carry_out` later checks it against
// what has really happened.
fn World.check_instruction(self, instruction: Instruction, cause: Event) {
  if @asks_for_a_credit(cause) { expect instruction is :refund(_) }
  if instruction is :charge(payment) {
    expect payment.units.all(n => @items[n].was_scanned)
    expect @shipping_in(payment) == 0 or @items.any(item => item.calls_for_shipping())
  }
}

// Keeps the books on what the order has asked for.
fn World.note_instruction(edit self, instruction: Instruction, cause: Event) {
  match instruction {
    :refund(payment) if @asks_for_a_credit(cause) => @credit_ids.add(payment.id)
    :recall(numbers) => for n in numbers { @items[n].awaits_recall = true }
    else => {}
  }
}

fn World.repeat_an_event(edit self) {
  event = copy (@rng.choice(@delivered) else return)
  before = @order.units()
  expect @order.apply(event) == []
  expect @order.units() == before
}

// Takes one step. The customer only acts while they're restless, so that the rest can come to an
// end.
fn World.step(edit self, is_restless: Bool) {
  match @rng.below(13) {
    0 => if is_restless {
      @in_flight.push(:cancel_requested([@rng.below(@items.size)]))
    }
    1 => if is_restless { @send_some_back() }
    2 => if @one_in(5) { @lose_some() } else { @ship_a_parcel() }
    3 => @repeat_an_event()
    4 => if @failures.pop() is some(id) { @retry_or_write_off(id) }
    5..=7 => if not @outbox.is_empty() { @carry_out(@outbox.remove(0)) }
    8 => @offer_credits()
    else => if not @in_flight.is_empty() {
      @deliver(@in_flight.remove(@rng.below(@in_flight.size)))
    }
  }

  expect @held >= 0
  expect @shipping.refunded <= @shipping.charged <= @shipping.cost()
  for n, unit in @order.units() {
    item = @items[n]
    expect item.refunded <= item.charged <= item.cost
    expect unit.credit == item.credit and item.credited <= item.credit
    expect (unit.cancellation == :pending) == item.awaits_recall
  }
}

fn World.is_quiet(self) -> Bool {
  @outbox.is_empty()
    and @in_flight.is_empty()
    and @failures.is_empty()
    and @items.all(item => item.place != :bench)
}

test "however events cross, the customer pays for just what they keep" (seed: u32, busy_steps: u8) {
  var world = World.new(seed)
  total = world.held
  for _ in 0..Int(busy_steps) { world.step(true) }
  while not world.is_quiet() { world.step(false) }

  expect world.held == 0 and world.order.hold() == :settled
  for n, unit in world.order.units() {
    item = world.items[n]
    expect item.place is :shelf | :customer | :sent_back | :missing
    is_owed = item.place == :customer and not item.is_written_off
    expect item.charged - item.refunded == if is_owed { item.cost - item.credit } else { 0 }
    expect item.credited == item.credit
    expect (unit.charge is :written_off(_)) == item.is_written_off
    expect (unit.status == :shipped) == (item.place == :customer)
    expect (unit.status == :returned) == (item.place == :sent_back)
    expect (unit.status == :lost) == (item.place == :missing)
    expect (unit.charged, unit.refunded) == (item.charged, item.refunded)
  }

  shipping = world.shipping
  kept = world.items.filter(item => item.place == :customer)
  expect shipping.refunded == if kept.is_empty() { shipping.charged } else { 0 }

  // If all that's kept is written off, it may have been charged before that. `check_instruction`
  // checks when.
  if shipping.is_written_off {
    expect shipping.charged == 0
  } else if kept.any(item => not item.is_written_off) {
    expect shipping.charged == shipping.cost()
  }

  summary = world.order.summary()
  expect (summary.total, summary.released) == (total, world.released)
  expect summary.charged == world.items.sum(item => item.charged) + shipping.charged
  expect summary.refunded == world.items.sum(item => item.refunded) + shipping.refunded
  expect (summary.shipping_charge is :written_off(_)) == shipping.is_written_off
}
