// The payment service's hold on the order's total, which charges are taken from.
//
// It's released as soon as nothing more can be charged, with one exception. Earlier versions also
// kept it for stranded shipping, and a hold that they saved so is stuck. A repeat or a credit may
// not release anything, so a stuck hold waits for the event that ends the stranding.

import ./delivery { Delivery }
import ./messages { Event }
import ./pricing { Cents }
import ./shipping { Shipping }
import ./unit { Unit }

pub type Hold =
  | awaited
  | declined
  | held
  // Nothing more will be charged, and whatever was left has been released.
  | settled

// A decline that arrives after an approval is about an earlier try, so it changes nothing.
pub fn Hold.after(self, event: Event) -> Hold {
  match (self, event) {
    (:awaited | :declined, :authorized) => :held
    (:awaited, :declined) => :declined
    else => self
  }
}

pub fn Hold.is_authorized(self) -> Bool { self is :held | :settled }

// Settles the hold if it's done with, and returns how much to release. `was_stuck` is from before
// the event, and the units and the shipping are from after it.
pub fn Hold.settle_if_done(edit self, was_stuck: Bool, units: [Unit], shipping: Shipping) -> Cents {
  proved require units.sum(unit => unit.price.cost()) + shipping.cost() <= Int.max_value()

  if self != :held or need_the_hold(units, shipping) { return 0 }
  if was_stuck and is_stranded(units, shipping) { return 0 }

  self = :settled
  proof sum_le(units, unit => unit.price.cost() - unit.charged(), unit => unit.price.cost())
  units.sum(unit => unit.price.cost() - unit.charged()) + (shipping.cost() - shipping.charged())
}

// Returns whether a unit or the shipping may still be charged.
pub fn need_the_hold(units: [Unit], shipping: Shipping) -> Bool {
  units.any(unit => unit.may_still_be_charged())
    or shipping.may_still_be_charged(Delivery.of(units))
}

// Returns whether the shipping's charge has failed, and all that's kept is written off. That ends
// when its payment is retried or written off, or the last unit is gone.
pub fn is_stranded(units: [Unit], shipping: Shipping) -> Bool {
  shipping.charge is :failed(_) and Delivery.of(units) == :only_written_off
}

pub fn Hold.is_stuck(self, units: [Unit], shipping: Shipping) -> Bool {
  self == :held and is_stranded(units, shipping) and not need_the_hold(units, shipping)
}
