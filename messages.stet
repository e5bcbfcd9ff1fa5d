// What the backend tells an order, and what the order answers.

import ./pricing { Cents }

// A unit's position in its order, from 0.
pub type UnitNumber = Size

// Numbers an order's charges and refunds together, from 0. With the order's own id, it makes an
// idempotency key.
pub type PaymentId = Int where it >= 0

// Money to move for some units, for the order's shipping, or for both.
pub data Payment {
  id: PaymentId,
  // This is empty if the payment is only for shipping.
  units: List<UnitNumber>,
  // The whole amount, after discounts and with tax.
  cents: Cents,
  // How much of `cents` is tax, including the shipping's.
  tax: Cents,
  // How much of `cents` is the shipping fee, without its tax.
  shipping_fee: Cents,
}

// Something that happened to an order. A list of units may be any part of the order, so a reply or
// a parcel doesn't have to match an instruction.
pub type Event =
  // The payment service holds the order's total on the customer's account.
  | authorized
  // The payment service refused to hold it. The customer may try again.
  | declined
  // The warehouse set these units aside.
  | reserved(List<UnitNumber>)
  // The warehouse couldn't set these units aside.
  | out_of_stock(List<UnitNumber>)
  // A parcel with these units was scanned on its way out.
  | shipped(List<UnitNumber>)
  // The warehouse can't find these units, which it was told to ship.
  | lost(List<UnitNumber>)
  // These units came back after their scan, and the shop accepted them.
  | returned(List<UnitNumber>)
  // The customer or the shop no longer wants these units.
  | cancel_requested(List<UnitNumber>)
  // The warehouse stopped these units, and still has them.
  | recall_succeeded(List<UnitNumber>)
  // The warehouse was too late to stop these units.
  | recall_failed(List<UnitNumber>)
  // The shop gives this much back, with its tax, on a unit that the customer has paid for and
  // keeps.
  | credit_requested(UnitNumber, Cents)
  // The money moved.
  | payment_succeeded(PaymentId)
  // The money didn't move, and never will under this id. A timeout isn't a failure: send the
  // payment again with the same id.
  | payment_failed(PaymentId)
  // The shop wants another try at a failed payment. What's still owed is issued under a new id.
  | retry_requested(PaymentId)
  // The shop gives up on a failed charge. Its units, and any shipping in it, are never charged
  // again.
  | written_off(PaymentId)

// Returns the units that the event names.
pub fn Event.units(self) -> List<UnitNumber> {
  match self {
    :reserved(units) | :out_of_stock(units) => units
    :shipped(units) | :lost(units) | :returned(units) => units
    :cancel_requested(units) | :recall_succeeded(units) | :recall_failed(units) => units
    :credit_requested(unit, _) => [unit]
    :authorized | :declined => []
    :payment_succeeded(_) | :payment_failed(_) | :retry_requested(_) | :written_off(_) => []
  }
}

// Returns the payment that the event is about.
pub fn Event.payment(self) -> PaymentId? {
  match self {
    :payment_succeeded(id) | :payment_failed(id) | :retry_requested(id) | :written_off(id) => id
    else => none
  }
}

// Something for the backend to do. Each is issued once, and lists its units in ascending order.
pub type Instruction =
  // Ask the warehouse to set these units aside, and report `reserved` or `out_of_stock`.
  | reserve(List<UnitNumber>)
  // Ask the warehouse to pack and send these units, and report `shipped` for each parcel, or
  // `lost`.
  | ship(List<UnitNumber>)
  // Ask the warehouse to stop these units, and report `recall_succeeded`, `recall_failed` or
  // `lost`.
  | recall(List<UnitNumber>)
  // Tell the warehouse that these units can be sold to someone else. It needs no answer.
  | release_stock(List<UnitNumber>)
  // Take this money from the hold, and report `payment_succeeded` or `payment_failed`.
  | charge(Payment)
  // Pay this money back, and report `payment_succeeded` or `payment_failed`.
  | refund(Payment)
  // Nothing more will be charged, so give up the rest of the hold, which is this much. It needs no
  // answer.
  | release_hold(Cents)

// What an instruction asks for some units, as the backend sees it. Only claims use this.
pub spec type Kind = reserve | ship | recall | release_stock | charge | refund

pub spec fn kind_of(instruction: Instruction) -> Kind? {
  match instruction {
    :reserve(_) => :reserve
    :ship(_) => :ship
    :recall(_) => :recall
    :release_stock(_) => :release_stock
    :charge(_) => :charge
    :refund(_) => :refund
    :release_hold(_) => none
  }
}

pub spec fn units_of(instruction: Instruction) -> [UnitNumber] {
  match instruction {
    :reserve(numbers) | :ship(numbers) | :recall(numbers) | :release_stock(numbers) => numbers
    :charge(payment) | :refund(payment) => payment.units
    :release_hold(_) => []
  }
}

// Why an event can't be true of an order. A refused event changes nothing.
pub type Refusal =
  | no_such_unit(UnitNumber)
  // The event answers an instruction that was never issued for this unit.
  | not_asked(UnitNumber)
  // The warehouse gave the opposite answer for this unit before.
  | contradicts_warehouse(UnitNumber)
  // The unit has no scan, so it can't have come back. If it has, report that again after the scan.
  | not_shipped(UnitNumber)
  // This credit can never be given. The unit is gone or written off, or has a credit of another
  // amount, or the amount is 0 or more than the unit cost.
  | cannot_credit(UnitNumber)
  // The credit is early. Report it again once the unit's charge has succeeded.
  | not_paid_yet(UnitNumber)
  | no_such_payment(PaymentId)
  // The payment service gave the opposite answer for this payment before.
  | contradicts_payment_service(PaymentId)
  // Only a payment that has failed can be tried again or written off.
  | payment_has_not_failed(PaymentId)
  // The failed payment is a refund, or a charge whose retry has been accepted.
  | cannot_write_off(PaymentId)
  // The shop gave up on this charge, so it can't be tried again.
  | payment_written_off(PaymentId)

pub Refusal is Shown {
  fn text(self) -> Text {
    match self {
      :no_such_unit(unit) => "the order has no unit {unit}"
      :not_asked(unit) => "the warehouse was never asked to do that with unit {unit}"
      :contradicts_warehouse(unit) => "the warehouse gave the opposite answer for unit {unit}"
      :not_shipped(unit) => "unit {unit} has no shipment scan, so it can't be returned"
      :cannot_credit(unit) => "unit {unit} can't be given that credit"
      :not_paid_yet(unit) => "unit {unit} isn't paid for yet, so its credit has to wait"
      :no_such_payment(id) => "the order has no payment {id}"
      :contradicts_payment_service(id) => "payment {id} had the opposite result before"
      :payment_has_not_failed(id) => {
        "payment {id} hasn't failed, so it can't be tried again or written off"
      }
      :cannot_write_off(id) => "payment {id} is a refund or was retried, so it can't be written off"
      :payment_written_off(id) => "payment {id} was written off, so it can't be tried again"
    }
  }
}
