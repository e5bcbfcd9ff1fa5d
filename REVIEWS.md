# Reviews

## 2027-01-07, at 05ae1e4
**No bug found.**

### What was tried
All of it was from Rust, with callers that aren't committed.
- A separate model, written from the tickets and NOTES.md, against 200,000 random checkouts, with ties, free units, empty lines and amounts up to 2^63 - 1. The 72,000 that could be placed got 11 million crossed, repeated and false events, with saves and loads between them. Every share, instruction, refusal and view agreed. Once everything had come back, the money and the tax both came to 0.
- 38,000 rows saved by builds of three earlier versions. Each showed as before, took repeats of its events, and ran to its end, with credits where it could have them. Those builds refuse today's rows.
- Rows that were cut short at each byte, doubled, nested, missing a field or given another version were refused. Rows with their keys reordered, as a database may do, loaded as they were.
- Eight threads racing credits against returns on one row were refunded just what had been charged.
- Orders of up to a million units, in five shapes. Time grew in proportion, and the slowest call took 0.6 s.
- README's commands for the release and the demo, and the one panic, which leaves the order as it was.

### For the owner to decide
These follow the written rules, but could hurt someone. "Packed" and "paid" are the orders of the ticket on credits: three mugs (units 0 to 2), a lamp at 5058 (unit 3) and 647 of shipping, 8640 in all.
1. **A failed credit leaves a customer short after a return.** Paid, `CreditRequested(3, 1000)`, `PaymentFailed(1)`, `Returned([3])`, `PaymentSucceeded(2)`. The lamp shows `Returned` and a refund that has succeeded, but only 4058 is back, until someone retries payment 1. If the failed credit was for all 5058, the return issues nothing. The summary doesn't show that anything is owed. Should a return pay a failed credit too? This is NOTES.md's second open question.
2. **A credit that was paid by hand is paid again on a return.** Paid, 1000 given back by hand, as the ticket says is done today, and then `Returned([3])` refunds 5058. The customer has 6058 back on 5058. Reporting the credit would pay it twice as well. Should the backend be able to record one without paying it?
3. **A credit that crosses its charge's result is dropped.** Packed, `Shipped([0, 1, 2, 3])`, and `CreditRequested(3, 1000)` is refused with `CannotCredit(3)`, the same answer as for one that can never be given. `PaymentSucceeded(0)` then issues nothing. README tells the backend to report an early return again, but not an early credit. Should it, or should the refusal differ?
4. **A copy of a refused event can move money.** Packed, and a mistaken `Returned([3])` is refused. After the scan and its charge, a second delivery of that message refunds 5058 for a lamp that the customer has. A refused credit does the same, and then blocks any other amount. So SPEC.md's "a repeated event changes nothing" holds only for accepted events. Is that enough?
5. **A written-off unit can keep the whole hold open, through shipping.** Packed, `Shipped([0])`, `PaymentFailed(0)`, `Shipped([3])`, `PaymentFailed(1)`, `WrittenOff(1)`, `Returned([0])`, `Lost([1, 2])`. All 8640 stays held for 647 of shipping, until payment 0 is retried or written off, or the lamp comes back. The ticket on shipping asks for this, but rule 7 in NOTES.md says that a written-off unit "never keeps my money on hold". Which should give way?
6. **Money that goes astray later can't be put right.** Paid, `Returned([3])`, `PaymentSucceeded(1)`. If the bank then bounces that refund, `PaymentFailed(1)` and `RetryRequested(1)` are both refused. And `Lost` is refused for a parcel that the carrier loses after its scan, so the only full refund, with shipping, is by a false `Returned`. Should either have an event?

The limits that the owner has already settled are as README says. One now reaches credits: a row has no checksum, so one whose paid credit is edited to `"absent"` loads, and pays that credit again.
