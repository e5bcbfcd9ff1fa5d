# Notes

## Open questions about the spec
- **Does a shipment scan answer a pending cancellation?** I assumed not. The unit is charged, since it shipped, and the cancellation stays pending until the warehouse answers the recall. If the warehouse says that it stopped the unit, its word wins over a scan in either order, and the customer pays nothing for that unit. So if the warehouse is wrong, the customer gets it free, and the only sign is its status, `Intercepted`.
- **Can the warehouse name single units?** I assumed so: instructions and events name units by their number in the order. If it only reports counts, the backend has to pick the numbers, and pick the same ones when a message is repeated.
- **Is a return always refunded in full?** I assumed so. There are no restocking fees, taxes or shipping fees, and the units that are kept keep their discount shares.
- **What if a charge fails for good, as when the hold has expired?** Today the order goes on shipping its other units, unless the backend cancels them. While the customer keeps the unpaid unit, no `ReleaseHold` is issued, even for units that were canceled or out of stock. The alternatives are to stop shipping after a failure, and an event that writes the charge off.
- **What if the warehouse loses a unit that it has reserved?** Today `OutOfStock` is refused, so the backend cancels the unit and answers the recall with `RecallSucceeded`. That issues `ReleaseStock` for a unit that isn't there. If it's lost after `RecallFailed`, and never scanned, it shows as packing and keeps the hold open until it's reported as `Returned`. The alternative is an event for a lost unit.
- **Should a return be accepted before the unit's scan?** Today it is, since the two may cross. But a return that names a unit that's still being packed issues no `Recall`, and the unit then ships free, with no sign. The alternative is to refuse the return until the scan has arrived, and have the backend report it again.
- **Can a unit be both stopped and returned?** Today both are accepted, in either order, and it's refunded at most once. But it gets `ReleaseStock`, so a backend that restocks every return counts it twice. The alternative is to refuse the later of the two.

## Rules that must always hold
1. I'm only charged for units that shipped, and never twice for one.
2. A unit's refund never exceeds what I was charged for it.
3. The discount shares add up to the exact discount, and no unit costs less than nothing.
4. If I cancel during packing, my cancellation stays pending until the warehouse answers.
5. A repeated event changes nothing, however late it comes.
6. I don't end up paying for a unit that I canceled in time or sent back.

## Other rules
- A decline doesn't end an order, since the customer may try another card. To give up, the backend cancels every unit.
- An order has one hold. A second `Authorized` looks like a repeat, so if two cards are approved, noticing that and releasing the second is up to the backend.
- An order that costs nothing still needs `Authorized`. No instruction is ever for 0 cents, and a free unit is in no payment.
- `OutOfStock` is final for that unit, and there are no back orders.
- A unit whose return or stop is reported before its scan is never charged.
- A failed payment is tried again only on `RetryRequested`. A retried charge leaves out the units that have come back.
- The hold is kept while a failed charge could still be tried again.
- A refund waits until the unit's charge has succeeded.
- A return is accepted at any time. Deadlines and the state of the goods are the backend's to judge, and so is restocking.
- A refused event isn't remembered, so a copy that comes later is judged afresh, and may be accepted.
- An event that names no units is accepted and does nothing. A unit that's named twice counts once.
- `load` refuses a saved order that lacks a field or breaks a rule, and never repairs it.
