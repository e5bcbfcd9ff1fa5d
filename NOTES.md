# Notes
README.md says what *gone*, *kept* and a unit's *cost* mean.

## Rules that must always hold
1. I'm only charged for units that shipped, never twice for one, and never for one that was lost or written off.
2. A unit's refund, together with any credit, never exceeds what I was charged for it.
3. The discount shares add up to the exact discount, a line's discount and tax add up exactly over its own units, and no unit costs less than its tax.
4. If I cancel during packing, my cancellation stays pending until the warehouse answers.
5. A repeated event changes nothing, however late it comes.
6. I don't end up paying for a unit that I canceled in time or sent back. Once every unit is gone and the payments have gone through, I've paid nothing at all.
7. I pay for shipping at most once, and never before something ships.
8. A unit that was lost or written off never keeps my money on hold, even through shipping. Once the hold is settled, my successful charges and the release add up to the checkout total, to the cent.
9. A unit goes back into stock at most once, by `ReleaseStock` or by an accepted return, and a lost unit never does.
10. A refund that I'm owed can't be written off.
11. A credit is paid to me at most once, and never changes what I'm charged or what's released from my hold.
12. A credit that's refused with `CannotCredit` is never accepted later. One that's refused with `NotPaidYet` is accepted once the unit is paid for, if it's kept and has no other credit.

## Other rules
**Placing an order**
- An order is refused for the first of these that applies: `TooManyUnits`, `NoUnits`, `SubtotalTooLarge` (before any discount), `BadLine`, `DiscountExceedsSubtotal` (after line discounts), `TotalTooLarge`. `BadLine` names the first line whose discount exceeds its price times its quantity, or that has tax but no units.
- A unit or the shipping is free only if it costs 0 with its tax. What's free is in no payment and needs no hold, and no instruction is for 0 cents. A free order still needs `Authorized`.
- A decline doesn't end an order, since the customer may try another card. To give up, the backend cancels every unit.

**Events about units**
- An event that names no units is accepted and does nothing. A unit that's named twice counts once.
- An answer from the warehouse gets `NotAsked` if it was never asked for, and otherwise `ContradictsWarehouse` if the opposite answer has been given. `Lost` is the opposite of a scan, a return or a stop. `OutOfStock` is final, with no back orders.
- A return gets `NotAsked` if the unit was never ordered out. Otherwise it gets `ContradictsWarehouse` if the unit was stopped first, or else `NotShipped` if it has no scan.
- A unit that's scanned while its recall is pending is charged, and refunded if it's then stopped. One that's stopped first is never charged. A stop that follows a return accepts the cancellation, and releases no stock.
- A lost unit gets no `Recall`. Its cancellation shows as `Accepted` whenever it was requested, even with a `RecallFailed` before or after.

**Payments**
- A refund waits until its charge has succeeded. The units that are kept keep their discount shares.
- A failed payment is tried again only on `RetryRequested`, under a new id. A retried charge leaves out the units that have come back.
- Only a failed payment can be retried or written off, and any other gets `PaymentHasNotFailed`. A failed refund or credit, or a charge whose retry was accepted, gets `CannotWriteOff`.
- What's in a written-off charge is never charged or refunded. Its retry gets `PaymentWrittenOff`, and to `PaymentSucceeded` and `PaymentFailed` it's still a failed payment.
- Shipping succeeds, fails, is retried or is written off with its payment, and no other payment carries it while that one stands failed.
- The hold is kept while a charge is pending, or while one that has failed or is still to come could be made. For the shipping, that's until each unit is gone or written off.
- A stuck hold is also released when the last kept unit is stopped. Nothing releases it but that and the events that README.md names.

**Credits**
- A credit is early, and gets `NotPaidYet`, if its amount is in range, its unit isn't gone, and that unit's charge has neither succeeded nor been written off. That includes a unit with no scan. Any other that's refused for a unit of the order gets `CannotCredit`. A negative amount is rejected with `Error::Call`.
- A credit is a `Refund` of its own, for one unit and no shipping. A pending recall doesn't prevent it, and its unit is still kept, even if it was credited its whole cost.
- A credit that's been accepted stands, even if its payment fails or its unit comes back: it can be repeated and retried, for the same amount only. A unit that was credited its whole cost is in no further refund, and its `refund` stays `Unasked`.
