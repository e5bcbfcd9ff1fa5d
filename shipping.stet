// An order's shipping fee and the tax on it, which always move together. As with a unit, what has
// to be done follows from what's known, and not from the order in which it was learned.

import ./delivery { Delivery }
import ./messages { Event, Kind, PaymentId }
import ./pricing { Cents }
import ./task { Context, Task }
import ./transfer { Transfer }

pub data Shipping { fee: Cents, tax: Cents, charge: Transfer, refund: Transfer }
  where fee <= Int.max_value() - tax

// Returns shipping that has been in no payment.
pub fn Shipping.new(fee: Cents, tax: Cents) -> Shipping {
  proved require fee <= Int.max_value() - tax

  Shipping { fee, tax, charge: :unasked, refund: :unasked }
}

pub fn Shipping.cost(self) -> Cents { @fee + @tax }

// Returns whether the shipping's facts fit together, and fit what has become of the units.
pub fn Shipping.is_sound(self, delivery: Delivery) -> Bool {
  (@charge == :unasked or @cost() > 0)
    and (@refund == :unasked or delivery == :all_gone)
    and @refund.may_pay_back(@charge)
}

pub fn Shipping.has_only_ids_below(self, limit: PaymentId) -> Bool {
  @charge.is_below(limit) and @refund.is_below(limit)
}

pub fn Shipping.may_still_be_charged(self, delivery: Delivery) -> Bool {
  match @charge {
    :pending(_) => true
    :succeeded(_) | :written_off(_) => false
    :unasked | :failed(_) => @cost() > 0 and delivery is :some_billable | :undecided
  }
}

// What the payment service has confirmed that it took, and that it paid back.
pub fn Shipping.charged(self) -> Cents {
  if @charge is :succeeded(_) { @cost() } else { 0 }
}

pub fn Shipping.refunded(self) -> Cents {
  if @refund is :succeeded(_) { @cost() } else { 0 }
}

// Returns the shipping with an event's news of its payments.
pub fn Shipping.after(self, event: Event) -> Shipping {
  Shipping { ..self, charge: @charge.after(event), refund: @refund.after_as_refund(event) }
}

// Returns whether the task is due and hasn't been issued.
pub fn Shipping.needs(self, task: Task, delivery: Delivery) -> Bool {
  match task {
    :charge => delivery == :some_billable and @charge == :unasked and @cost() > 0
    :refund => delivery == :all_gone and @charge is :succeeded(_) and @refund == :unasked
    :reserve | :ship | :recall | :release_stock | :credit => false
  }
}

// Whether an instruction of this kind has to carry the shipping.
pub spec fn Shipping.calls_for(self, kind: Kind, delivery: Delivery) -> Bool {
  match kind {
    :charge => @needs(:charge, delivery)
    :refund => @needs(:refund, delivery)
    :reserve | :ship | :recall | :release_stock => false
  }
}

// Returns whether all that's due has been issued.
pub fn Shipping.is_up_to_date(self, delivery: Delivery) -> Bool {
  not @needs(:charge, delivery) and not @needs(:refund, delivery)
}

// Returns the shipping as it is once all that it needs has been issued.
pub fn Shipping.with_tasks_issued(self, context: Context) -> Shipping {
  var shipping = self
  if @needs(:charge, context.delivery) { shipping.charge = :pending(context.charge_id) }
  if @needs(:refund, context.delivery) { shipping.refund = :pending(context.refund_id) }
  shipping
}
