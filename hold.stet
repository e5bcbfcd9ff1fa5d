// The payment service's hold on the order's total, which charges are taken from.

import ./delivery { Delivery }
import ./messages { Event }
import ./pricing { Cents }
import ./shipping { Shipping }
import ./unit { Unit }

pub type Hold =
  | awaited
  | declined
  | held
  // Nothing more will be charged, and whatever was left has been released.
  | settled

// A decline that arrives after an approval is about an earlier try, so it changes nothing.
pub fn Hold.after(self, event: Event) -> Hold {
  match (self, event) {
    (:awaited | :declined, :authorized) => :held
    (:awaited, :declined) => :declined
    else => self
  }
}

pub fn Hold.is_authorized(self) -> Bool { self is :held | :settled }

// Settles the hold if nothing can be charged any more, and returns how much to release.
pub fn Hold.settle_if_done(
  edit self,
  units: [Unit],
  shipping: Shipping,
  delivery: Delivery,
) -> Cents {
  proved require units.sum(unit => unit.price.cost()) + shipping.cost() <= Int.max_value()

  if self != :held or shipping.may_still_be_charged(delivery) { return 0 }
  if units.any(unit => unit.may_still_be_charged()) { return 0 }

  self = :settled
  proof sum_le(units, unit => unit.price.cost() - unit.charged(), unit => unit.price.cost())
  units.sum(unit => unit.price.cost() - unit.charged()) + (shipping.cost() - shipping.charged())
}
