# Notes

## Rules that must always hold
1. I'm only charged for units that shipped, and never twice for one.
2. A unit's refund, together with any credit, never exceeds what I was charged for it.
3. The discount shares add up to the exact discount, and no unit costs less than nothing.
4. If I cancel during packing, my cancellation stays pending until the warehouse answers.
5. A repeated event changes nothing, however late it comes.
6. I don't end up paying for a unit that I canceled in time or sent back.
7. I'm never charged for a unit that was lost or written off, and it never keeps my money on hold, even through shipping.
8. A unit goes back into stock at most once, by `ReleaseStock` or by an accepted return, and a lost unit never does.
9. A refund that I'm owed can't be written off.
10. I pay for shipping at most once, and never before something ships. Once every unit is gone and the payments have gone through, I've paid nothing at all.
11. Once the hold is settled, my successful charges and the release add up to the checkout total, to the cent.
12. A line's discount and tax add up exactly over its own units, and no unit costs less than its tax.
13. A credit is paid to me at most once.
14. A credit never changes what I'm charged, or what's released from my hold.
15. A credit that's refused with `CannotCredit` is never accepted later. One that's refused with `NotPaidYet` is accepted once the unit is paid for, if it's kept and has no other credit.

## Other rules
- A line's discount and its tax are each split evenly over its units, with spare cents to the earliest. Order discounts are spread in proportion to the prices after line discounts, and never reduce tax or shipping.
- A unit costs its price, less both discounts, plus its tax, and is free only if that's 0. Shipping is the fee with its tax. The hold is for every unit's cost, plus shipping.
- An order is refused for the first of these that applies: `TooManyUnits`, `NoUnits`, `SubtotalTooLarge` (before any discount), `BadLine`, `DiscountExceedsSubtotal` (after line discounts), `TotalTooLarge`. `BadLine` names the first line whose discount exceeds its price times its quantity, or that has tax but no units.
- A unit is *gone* once it's out of stock, lost, canceled in time or returned. It's *kept* if it's scanned and not gone, even if it's free or written off.
- Shipping is charged as soon as some unit is kept and not written off, and refunded as soon as every unit is gone and its charge has succeeded. It moves whole, in that event's `Charge` or `Refund`, or else in one with no units. Shipping that costs nothing is in no payment and needs no hold, but tax on a fee of 0 is shipping like any other.
- Shipping succeeds, fails, is retried or is written off with its payment, and no other payment carries it while that one stands failed. A retried charge carries it if some unit is kept and not written off, and otherwise it waits until one is. Once written off, it's never charged or refunded.
- Shipping keeps the hold open while its charge is pending. If that's unasked or failed, it does so only until each unit is gone or written off. `ReleaseHold` includes shipping that wasn't paid.
- An order is *stuck* if an earlier version saved it with its hold open only for failed shipping, with each unit gone or written off. It loads and shows as it did. Its hold is released when the shipping's payment is retried or written off, or the last kept unit is returned or stopped. No other event releases it, since neither a repeat nor a credit may.
- A decline doesn't end an order, since the customer may try another card. To give up, the backend cancels every unit.
- An order has one hold. A second `Authorized` looks like a repeat, so if two cards are approved, noticing that and releasing the second is up to the backend.
- An order that costs nothing still needs `Authorized`. No instruction is ever for 0 cents, and a free unit is in no payment.
- Events and instructions name units by their number in the order, and never by a count.
- `OutOfStock` is final for that unit, and there are no back orders.
- A scan doesn't answer a recall: the unit is charged, and its cancellation stays pending. The warehouse's word that it stopped the unit wins over a scan, in either order.
- A unit whose stop is reported before its scan is never charged.
- `Lost` is final. It's refused with `NotAsked` for a unit that was never ordered out, and with `ContradictsWarehouse` for one that was scanned, returned or stopped. `Shipped` and `RecallSucceeded` for a lost unit are refused with `ContradictsWarehouse`.
- A lost unit gets no `Recall`, and `Lost` answers one that's pending. Its cancellation shows as `Accepted` whenever it was requested, even with a `RecallFailed` before or after.
- A failed payment is tried again only on `RetryRequested`. A retried charge leaves out the units that have come back.
- The hold is kept while a failed charge could still be tried again. It's released once, when neither a unit nor the shipping needs it, and that includes the cost of the units that were lost or written off.
- Other units go on shipping after a charge fails or is written off, unless the backend cancels them.
- `WrittenOff` is refused with `NoSuchPayment` or `PaymentHasNotFailed` as a retry is, and with `CannotWriteOff` for a failed refund or a charge whose retry was accepted.
- A written-off charge's units get no refund if they come back. Its retry is refused with `PaymentWrittenOff`, and to `PaymentSucceeded` and `PaymentFailed` it's still a failed payment.
- A refund waits until the unit's charge has succeeded.
- A return or a stop is refunded in full, with its tax, less any credit and that credit's tax. That's so even if the credit is pending or has failed, since it's still owed and can still be retried. A unit that was credited its whole cost is in no further refund, and its `refund` stays `Unasked`. There are no restocking fees, and the units that are kept keep their discount shares.
- A return is refused with `ContradictsWarehouse` if the unit was stopped, and otherwise with `NotShipped` if it has no scan. Deadlines and the state of the goods are the backend's to judge, and so is restocking.
- `CreditRequested` needs a unit that shows as `Shipped`, even with a recall pending, a charge for it that has succeeded, and an amount from 1 cent to its cost. It's refused with `NotPaidYet` if it's only early: the unit isn't gone, its charge has neither succeeded nor been written off, and the amount is in that range. That includes a unit with no scan. Any other is refused with `CannotCredit`, and never with `NotAsked`. A negative amount, like any other, is rejected with `Error::Call` before the order sees it.
- A credit is never more than its unit cost. A larger one is refused with `CannotCredit`, even if it's early.
- A unit gets one credit. The same amount again is a repeat, even once the unit has come back. Another amount is refused, even if the first one's payment has failed.
- A credit is a `Refund` of its own, for that one unit and with no shipping. Its tax is the unit's tax, times the amount, divided by the unit's cost, and rounded down. It's retried for the same amount, even once the unit has come back, and can't be written off.
- A credited unit is still kept, even if it was credited its whole cost. A credit counts as refunded once its payment has succeeded.
- `RecallSucceeded` after `Returned` ends the pending cancellation as `Accepted`, and issues no `ReleaseStock`.
- `NoSuchUnit` and `NotAsked` come before any other reason for a unit. So an answer to a recall that was never issued gets `NotAsked`, even for a lost unit. Of several units, the first in the event that's refused gives the reason.
- If every unit of a scan or a return gets `ContradictsWarehouse` or `NotShipped`, the sample backend returns those refusals as it would for some of them, and doesn't fail.
- A refused event isn't remembered, so a copy that comes later is judged afresh, and may be accepted.
- An event that names no units is accepted and does nothing. A unit that's named twice counts once.
- `load` refuses a saved order that lacks a field or breaks a rule, and never repairs it. A row has no checksum.
- An order that an earlier version saved loads and shows as it did, with no credits, and can be given them. One from before checkouts has no line discount, tax or shipping. It accepts a repeat of any event that it accepted, so a return that it took with no scan, or for a stopped unit, stands.
