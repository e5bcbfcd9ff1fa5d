// The life of one unit. An event only adds to what's known about it, and what has to be done
// follows from what's known, and not from the order in which it was learned. That's why events can
// cross and repeat.

import ./messages { Event, Kind, PaymentId, Refusal, UnitNumber }
import ./pricing { Cents, Price }
import ./task { Context, Task }
import ./transfer { Transfer }

pub type Stock = unasked | pending | reserved | unavailable | released
pub type Parcel = unasked | packing | shipped | returned | lost
pub type Recall = unasked | pending | succeeded | failed

// Money back on a unit that the customer keeps, and how far its payment has got.
pub type Credit = absent | given(cents: Cents, payment: Transfer)

pub fn Credit.cents(self) -> Cents {
  if self is :given(cents, _) { cents } else { 0 }
}

pub fn Credit.payment(self) -> Transfer {
  if self is :given(_, payment) { payment } else { :unasked }
}

fn Credit.after(self, event: Event) -> Credit {
  if self is :given(cents, payment) { :given(cents, payment.after_as_refund(event)) } else { self }
}

// No field has a default, since `load` would give it to a row that had lost that field.
pub data Unit {
  price: Price,
  stock: Stock,
  parcel: Parcel,
  is_unwanted: Bool,
  recall: Recall,
  charge: Transfer,
  refund: Transfer,
  credit: Credit,
} where credit.cents() <= price.cost()

// Returns a unit that nothing has happened to yet.
pub fn Unit.new(price: Price) -> Unit {
  Unit {
    price,
    stock: :unasked,
    parcel: :unasked,
    is_unwanted: false,
    recall: :unasked,
    charge: :unasked,
    refund: :unasked,
    credit: :absent,
  }
}

// Returns whether the unit's facts fit together.
pub fn Unit.is_sound(self) -> Bool {
  (@parcel == :unasked or @stock is :reserved | :released)
    and (@recall == :unasked or (@is_unwanted and @parcel != :unasked))
    and (@stock != :released or @is_canceled())
    and (@parcel != :lost or @recall != :succeeded)
    and (@charge == :unasked or @could_have_been_charged())
    and (@refund == :unasked or @has_earned_a_refund())
    and @refund.may_pay_back(@charge)
    and @has_a_sound_credit()
}

fn Unit.has_a_sound_credit(self) -> Bool {
  :given(cents, payment) = @credit else return true
  cents > 0
    and @charge is :succeeded(_)
    // Only versions from before credits accepted the return of a stopped unit.
    and (@parcel != :returned or @stock != :released)
    and payment.may_pay_back(@charge)
}

// Returns whether the unit has left the warehouse, even if it has come back since.
pub fn Unit.has_left(self) -> Bool { @parcel is :shipped | :returned }

pub fn Unit.could_have_been_charged(self) -> Bool { @has_left() and @price.cost() > 0 }

pub fn Unit.has_only_ids_below(self, limit: PaymentId) -> Bool {
  @charge.is_below(limit) and @refund.is_below(limit) and @credit.payment().is_below(limit)
}

// Returns whether a cancellation came in time. The warehouse's word that it stopped the unit wins
// over a scan, since a parcel can be pulled off the dock.
pub fn Unit.is_canceled(self) -> Bool {
  (@is_unwanted and @parcel == :unasked) or @recall == :succeeded
}

// Returns whether the unit was ordered out, and the shop has it again.
fn Unit.is_back(self) -> Bool { @parcel == :returned or @recall == :succeeded }

fn Unit.has_earned_a_refund(self) -> Bool {
  @is_back() and @charge is :succeeded(_) and @uncredited() > 0
}

// What a return or a stop pays back. A credit that has failed comes off too, since it's still owed.
pub fn Unit.uncredited(self) -> Cents { @price.cost() - @credit.cents() }

fn Unit.may_be_credited(self, cents: Cents) -> Bool {
  @credit == :absent and @is_kept() and @charge is :succeeded(_) and 1 <= cents <= @price.cost()
}

fn Unit.is_too_early_to_credit(self, cents: Cents) -> Bool {
  not @is_gone() and @charge is :unasked | :pending(_) | :failed(_) and 1 <= cents <= @price.cost()
}

fn Unit.has_credit_of(self, cents: Cents) -> Bool { @credit is :given(given, _) and given == cents }

// Returns whether the customer will never have the unit, or has sent it back. That's final.
pub fn Unit.is_gone(self) -> Bool {
  @stock == :unavailable or @parcel is :lost | :returned or @is_canceled()
}

pub fn Unit.is_kept(self) -> Bool { @parcel == :shipped and not @is_gone() }

pub fn Unit.is_written_off(self) -> Bool { @charge is :written_off(_) }

// Returns whether shipping can be charged for the unit's sake. A free unit counts.
pub fn Unit.is_billable(self) -> Bool { @is_kept() and not @is_written_off() }

// A failed charge counts while the customer has the unit, since it may be tried again.
pub fn Unit.may_still_be_charged(self) -> Bool {
  match @charge {
    :pending(_) => true
    :succeeded(_) | :written_off(_) => false
    :unasked | :failed(_) => @price.cost() > 0 and not @is_gone()
  }
}

// What the payment service has confirmed that it took, and that it paid back.
pub fn Unit.charged(self) -> Cents {
  if @charge is :succeeded(_) { @price.cost() } else { 0 }
}

pub fn Unit.refunded(self) -> Cents {
  credited = if @credit.payment() is :succeeded(_) { @credit.cents() } else { 0 }
  credited + if @refund is :succeeded(_) { @uncredited() } else { 0 }
}

// Returns why the event can't be true of this unit, which has the given number.
pub fn Unit.refusal(self, number: UnitNumber, event: Event) -> Refusal? {
  match event {
    :credit_requested(_, cents) => @credit_refusal(number, cents)
    else => @warehouse_refusal(number, event)
  }
}

fn Unit.credit_refusal(self, number: UnitNumber, cents: Cents) -> Refusal? {
  if @may_be_credited(cents) or @has_credit_of(cents) { return none }
  if @is_too_early_to_credit(cents) { :not_paid_yet(number) } else { :cannot_credit(number) }
}

// The warehouse can only answer what it was asked, and can't take an answer back.
fn Unit.warehouse_refusal(self, number: UnitNumber, event: Event) -> Refusal? {
  (was_asked, is_contradicted) = match event {
    :reserved(_) => (@stock != :unasked, @stock == :unavailable)
    :out_of_stock(_) => (@stock != :unasked, @stock is :reserved | :released)
    :shipped(_) => (@parcel != :unasked, @parcel == :lost)
    :lost(_) => (@parcel != :unasked, @parcel == :shipped or @is_back())
    // A return that came before the stop can still be repeated.
    :returned(_) => (@parcel != :unasked, @recall == :succeeded and @parcel != :returned)
    :recall_succeeded(_) => (@recall != :unasked, @recall == :failed or @parcel == :lost)
    :recall_failed(_) => (@recall != :unasked, @recall == :succeeded)
    else => (true, false)
  }

  if not was_asked { return :not_asked(number) }
  if is_contradicted { return :contradicts_warehouse(number) }
  if event is :returned(_) and @parcel is :packing | :lost { :not_shipped(number) } else { none }
}

// Whether the unit already has the news of an event that names it.
pub spec fn Unit.knows(self, event: Event) -> Bool {
  match event {
    :reserved(_) => @stock is :reserved | :released
    :out_of_stock(_) => @stock == :unavailable
    :shipped(_) => @parcel is :shipped | :returned
    :lost(_) => @parcel == :lost
    :returned(_) => @parcel == :returned
    :cancel_requested(_) => @is_unwanted
    :recall_succeeded(_) => @recall == :succeeded
    :recall_failed(_) => @recall == :failed
    :credit_requested(_, cents) => @has_credit_of(cents)
    else => true
  }
}

// How a unit may change in one event: it keeps its price, and forgets nothing.
pub spec fn Unit.may_become(self, later: Unit, first_new_id: Int) -> Bool {
  later.price == @price
    and @charge.may_become(later.charge, first_new_id)
    and @refund.may_become(later.refund, first_new_id)
    and @credit.payment().may_become(later.credit.payment(), first_new_id)
    and every event: Event {
      if @knows(event) { later.knows(event) }
    }
}

// Returns the unit with the news of an event that concerns it.
pub fn Unit.after(self, event: Event) -> Unit {
  var unit = self
  match event {
    :reserved(_) => if @stock == :pending { unit.stock = :reserved }
    :out_of_stock(_) => if @stock == :pending { unit.stock = :unavailable }
    :shipped(_) => if @parcel == :packing { unit.parcel = :shipped }
    :lost(_) => if @parcel == :packing { unit.parcel = :lost }
    :returned(_) => if @parcel == :shipped { unit.parcel = :returned }
    :cancel_requested(_) => unit.is_unwanted = true
    :recall_succeeded(_) => if @recall == :pending { unit.recall = :succeeded }
    :recall_failed(_) => if @recall == :pending { unit.recall = :failed }
    :credit_requested(_, cents) => if @may_be_credited(cents) {
      unit.credit = :given(cents, :unasked)
    }
    :payment_succeeded(_) | :payment_failed(_) | :retry_requested(_) | :written_off(_) => {
      unit.charge = @charge.after(event)
      unit.refund = @refund.after_as_refund(event)
      unit.credit = @credit.after(event)
    }
    :authorized | :declined => {}
  }

  unit
}

// Returns whether the task is due and hasn't been issued.
pub fn Unit.needs(self, task: Task, is_authorized: Bool) -> Bool {
  match task {
    :reserve => is_authorized and @stock == :unasked and not @is_unwanted
    :ship => @stock == :reserved and @parcel == :unasked and not @is_unwanted
    :recall => @is_unwanted and @parcel == :packing and @recall == :unasked
    // The backend restocks a return itself.
    :release_stock => @stock == :reserved and @is_canceled() and @parcel != :returned
    :charge => @parcel == :shipped and not @is_back() and @charge == :unasked and @price.cost() > 0
    :refund => @needs_its_refund()
    :credit => @needs_its_credit()
  }
}

// Whether an instruction of this kind has to name the unit.
pub spec fn Unit.calls_for(self, kind: Kind, is_authorized: Bool) -> Bool {
  match kind {
    :reserve => @needs(:reserve, is_authorized)
    :ship => @needs(:ship, is_authorized)
    :recall => @needs(:recall, is_authorized)
    :release_stock => @needs(:release_stock, is_authorized)
    :charge => @needs(:charge, is_authorized)
    :refund => @needs(:refund, is_authorized) or @needs(:credit, is_authorized)
  }
}

pub fn Unit.needs_its_credit(self) -> Bool { @credit is :given(_, :unasked) }

pub fn Unit.needs_its_refund(self) -> Bool { @has_earned_a_refund() and @refund == :unasked }

// Returns the unit's part of the payment for a task.
pub fn Unit.cents_due(self, task: Task) -> Cents {
  match task {
    :charge => @price.cost()
    :refund => @uncredited()
    :credit => @credit.cents()
    :reserve | :ship | :recall | :release_stock => 0
  }
}

// Returns how much of that part is tax.
pub fn Unit.tax_due(self, task: Task) -> Cents {
  claim result <= @cents_due(task)

  match task {
    :charge => @price.tax
    :refund => @price.tax - @price.tax_in(@credit.cents())
    :credit => @price.tax_in(@credit.cents())
    :reserve | :ship | :recall | :release_stock => 0
  }
}

// Returns whether all that's due has been issued.
pub fn Unit.is_up_to_date(self, is_authorized: Bool) -> Bool {
  claim result == every task: Task { not @needs(task, is_authorized) }

  Task.all.all(task => not @needs(task, is_authorized))
}

// Returns the unit as it is once all that it needs has been issued.
pub fn Unit.with_tasks_issued(self, context: Context) -> Unit {
  claim result.is_up_to_date(context.is_authorized)

  is_authorized = context.is_authorized
  var unit = self
  if @needs(:reserve, is_authorized) { unit.stock = :pending }
  if @needs(:ship, is_authorized) { unit.parcel = :packing }
  if @needs(:recall, is_authorized) { unit.recall = :pending }
  if @needs(:release_stock, is_authorized) { unit.stock = :released }
  if @needs(:charge, is_authorized) { unit.charge = :pending(context.charge_id) }
  if @needs(:refund, is_authorized) { unit.refund = :pending(context.refund_id) }
  if @needs(:credit, is_authorized) {
    unit.credit = :given(@credit.cents(), :pending(context.refund_id))
  }

  unit
}
