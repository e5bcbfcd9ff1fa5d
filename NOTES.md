# Notes

## Open questions about the spec
- **Does a shipment scan answer a pending cancellation?** I assumed not. The unit is charged, since it shipped, and the cancellation stays pending until the warehouse answers the recall. If the warehouse says that it stopped the unit, its word wins over a scan in either order, and the customer pays nothing for that unit.
- **Can the warehouse name single units?** I assumed so: instructions and events name units by their number in the order. If it only reports counts, the backend has to pick the numbers, and pick the same ones when a message is repeated.
- **Is a return always refunded in full?** I assumed so. There are no restocking fees, taxes or shipping fees, and the units that are kept keep their discount shares.

## Rules that must always hold
1. I'm only charged for units that shipped, and never twice for one.
2. A unit's refund never exceeds what I was charged for it.
3. The discount shares add up to the exact discount, and no unit costs less than nothing.
4. If I cancel during packing, my cancellation stays pending until the warehouse answers.
5. A repeated event changes nothing, however late it comes.
6. I don't end up paying for a unit that I canceled in time or sent back.
