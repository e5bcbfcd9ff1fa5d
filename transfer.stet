// A unit's or the shipping's part in a payment.

import ./messages { Event, PaymentId }

// How far a charge or a refund has got, and which payment it's part of.
pub type Transfer =
  | unasked
  | pending(PaymentId)
  | failed(PaymentId)
  | succeeded(PaymentId)
  // The charge failed, and the shop gave up on it. A refund is never written off.
  | written_off(PaymentId)

// Returns the transfer with an event's news of its payment.
pub fn Transfer.after(self, event: Event) -> Transfer {
  match event {
    :payment_succeeded(id) if self == :pending(id) => :succeeded(id)
    :payment_failed(id) if self == :pending(id) => :failed(id)
    :retry_requested(id) if self == :failed(id) => :unasked
    :written_off(id) if self == :failed(id) => :written_off(id)
    else => self
  }
}

// A refund or a credit is owed to the customer, so it ignores a write-off. The order already
// refuses one that names a refund, but this way a unit or the shipping stays sound whatever it's
// told.
pub fn Transfer.after_as_refund(self, event: Event) -> Transfer {
  if event is :written_off(_) { self } else { @after(event) }
}

// Returns whether this could be a refund or a credit of that charge. One is issued only once the
// charge has succeeded, and is never written off.
pub fn Transfer.may_pay_back(self, charge: Transfer) -> Bool {
  match self {
    :unasked => true
    :pending(id) | :failed(id) | :succeeded(id) =>
      charge is :succeeded(charge_id) and charge_id < id
    :written_off(_) => false
  }
}

pub fn Transfer.id(self) -> PaymentId? {
  match self {
    :unasked => none
    :pending(id) | :failed(id) | :succeeded(id) | :written_off(id) => id
  }
}

pub fn Transfer.is_below(self, limit: PaymentId) -> Bool {
  match self {
    :unasked => true
    :pending(id) | :failed(id) | :succeeded(id) | :written_off(id) => id < limit
  }
}

// How a transfer may change in one event, when the ids from `first_new_id` on are unused.
pub spec fn Transfer.may_become(self, later: Transfer, first_new_id: Int) -> Bool {
  later == self or match self {
    :pending(id) => later == :succeeded(id) or later == :failed(id)
    :failed(id) if later == :written_off(id) => true
    :unasked | :failed(_) => later == :unasked or (later is :pending(id) and id >= first_new_id)
    :succeeded(_) | :written_off(_) => false
  }
}
