# Notes

## Open questions about the spec
- **Does a shipment scan answer a pending cancellation?** I assumed not. The unit is charged, since it shipped, and the cancellation stays pending until the warehouse answers the recall. If the warehouse says that it stopped the unit, its word wins over a scan in either order, and the customer pays nothing for that unit.
- **Can the warehouse name single units?** I assumed so: instructions and events name units by their number in the order. If it only reports counts, the backend has to pick the numbers, and pick the same ones when a message is repeated.
- **Is a return always refunded in full?** I assumed so. There are no restocking fees, taxes or shipping fees, and the units that are kept keep their discount shares.

## Rules that must always hold
1. I'm only charged for units that shipped, and never twice for one.
2. A unit's refund never exceeds what I was charged for it.
3. The discount shares add up to the exact discount, and no unit costs less than nothing.
4. If I cancel during packing, my cancellation stays pending until the warehouse answers.
5. A repeated event changes nothing, however late it comes.
6. I don't end up paying for a unit that I canceled in time or sent back.

## Other rules
- A decline doesn't end an order, since the customer may try another card. To give up, the backend cancels every unit.
- An order has one hold. If two cards are approved, releasing the second is up to the backend.
- An order that costs nothing still needs `Authorized`. No instruction is ever for 0 cents, and a free unit is in no payment.
- `OutOfStock` is final for that unit, and there are no back orders. If a reserved unit turns out to be missing, cancel it and answer the recall.
- A unit whose return or stop is reported before its scan is never charged.
- A failed payment is tried again only on `RetryRequested`. A retried charge leaves out the units that have come back.
- The hold is kept while a failed charge could still be tried again.
- A refund waits until the unit's charge has succeeded.
- A return is accepted at any time. Deadlines and the state of the goods are the backend's to judge, and so is restocking.
- An event that names no units is accepted and does nothing. A unit that's named twice counts once.
- `load` refuses a saved order that lacks a field or breaks a rule, and never repairs it.
