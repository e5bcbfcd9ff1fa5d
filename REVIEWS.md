# Reviews

## 2027-01-07, second review, at 3c315a5
**No bug found.** The code is the same as in the review below, so this one looked where that didn't.

### What was tried
All of it was from Rust, against a release of the crate, with callers that aren't committed.
- **Every state of four small orders,** of two or three units, with and without shipping or a free unit, two amounts of credit, and up to 3, 4 or 6 payments. That's 4.8 million states, with each event tried in each. Every one loaded as it was saved, ignored a replay of the events that led to it, and could be run to a settled hold, with books that matched the instructions. With everything returned, the money and the tax came to 0. A fifth, larger search was cut off after eight minutes, and had found nothing.
- **10 million pairs of events, each way round.** The customer paid the same in the end, unless one of the two was refused, or a cancellation raced `Reserved` and its recall failed.
- **Every row that five earlier builds can save** for two orders of two units, with up to 4 payments: 290,000 rows. Each loaded and showed as before. Each of the old build's events then got the same answer from both builds, apart from the changes to returns and restocking that the ticket on lost units asked for.
- **The crate in a long-running backend.** Memory stayed flat over 140,000 whole orders, 40,000 short-lived threads and 800,000 orders passed between threads. It also worked with 2 million orders open, 2,000 threads at once, a 32 KiB stack, after a fork, through `borrowed`, and under valgrind. Under a memory limit, `load` never called a good row bad, but see case 5.
- **3 million rows with extreme numbers put in.** Each was refused as a `BadSave`, or loaded and took events with no panic but README's one. Repeated keys, unknown keys, `null` and numbers such as `5e3` were refused.
- **One parcel for each unit,** with a load and a save for each event. In all, 1,000 units took 0.6 s, and 10,000 took 75 s, or 4 ms an event. That's as README says, but large orders should be reported in batches.

### For the owner to decide
These follow the written rules, but could hurt someone, and are in addition to the six below. "Packed" is as it is there.
1. **One stopped or lost unit blocks the rest of its parcel.** Packed, `CancelRequested([0])`, `Shipped([0, 1, 2, 3])`, `PaymentSucceeded(0)`, `RecallSucceeded([0])`. The whole parcel comes back, and `Returned([0, 1, 2, 3])` is refused with `ContradictsWarehouse(0)`, so 7662 isn't refunded. With the last two events swapped, all 8640 is. Likewise after `Lost([0])`, `Shipped([0, 1, 2, 3])` charges for nothing. README says to report the other units again, but only in its paragraph on `NotShipped`, and the sample backend doesn't. Should it say so for every refusal?
2. **A free gift can cost the whole shipping.** A gift at 0 and a lamp, with 647 of shipping. `Authorized`, `OutOfStock([1])`, and then `Reserved([0])` ships the gift alone, and its scan charges 647. The customer gets nothing that they bought, and has the 647 back only by returning the gift. The ticket on shipping asks for this. Should the backend be told to cancel gifts when all else is gone?
3. **There's no way to report a hold that has lapsed.** `Authorized` and then `Declined` is accepted with no sign, the hold still shows `Held`, and `Reserved([0, 1, 2, 3])` ships all 8640 of goods. A late decline is taken to be about an earlier try, which only a comment in hold.stet says. Should a hold that expires or is withdrawn have an event, or README say to cancel the units?
4. **A restored row reuses payment ids for other amounts.** Packed, `Shipped([0])` and `Shipped([3])` issue charges 0 for 1625 and 1 for 5058. If the packed row is restored from a backup and those scans come the other way round, charge 0 is for 5705 and charge 1 for 978. A service that goes by README's idempotency key alone takes them for copies, and `PaymentSucceeded` has no amount to check. Should README say that a replay has to keep the first order of events?
5. **Under a memory limit, `apply` can return an error and still take effect.** For a new order of 3,000 units, inside `Limits::new().memory(2048)`, `apply(&Authorized)` returns `Error::Call` of kind `AnswerLost`. A retry on the same `Order` is a repeat, so `Reserve` is never issued. It takes a limit that's far too small, Stet documents it, and the sample backend is safe, since it loads the row afresh. Should README say never to save or reuse an order after `AnswerLost`?

## 2027-01-07, at 05ae1e4
**No bug found.**

### What was tried
All of it was from Rust, with callers that aren't committed.
- A separate model, written from the tickets and NOTES.md, against 200,000 random checkouts, with ties, free units, empty lines and amounts up to 2^63 - 1. The 72,000 that could be placed got 11 million crossed, repeated and false events, with saves and loads between them. Every share, instruction, refusal and view agreed. Once everything had come back, the money and the tax both came to 0.
- 38,000 rows saved by builds of three earlier versions. Each showed as before, took repeats of its events, and ran to its end, with credits where it could have them. Those builds refuse today's rows.
- Rows that were cut short at each byte, doubled, nested, missing a field or given another version were refused. Rows with their keys reordered, as a database may do, loaded as they were.
- Eight threads racing credits against returns on one row were refunded just what had been charged.
- Orders of up to a million units, in five shapes. Time grew in proportion, and the slowest call took 0.6 s.
- README's commands for the release and the demo, and the one panic, which leaves the order as it was.

### For the owner to decide
These follow the written rules, but could hurt someone. "Packed" and "paid" are the orders of the ticket on credits: three mugs (units 0 to 2), a lamp at 5058 (unit 3) and 647 of shipping, 8640 in all.
1. **A failed credit leaves a customer short after a return.** Paid, `CreditRequested(3, 1000)`, `PaymentFailed(1)`, `Returned([3])`, `PaymentSucceeded(2)`. The lamp shows `Returned` and a refund that has succeeded, but only 4058 is back, until someone retries payment 1. If the failed credit was for all 5058, the return issues nothing. The summary doesn't show that anything is owed. Should a return pay a failed credit too? This is NOTES.md's second open question.
2. **A credit that was paid by hand is paid again on a return.** Paid, 1000 given back by hand, as the ticket says is done today, and then `Returned([3])` refunds 5058. The customer has 6058 back on 5058. Reporting the credit would pay it twice as well. Should the backend be able to record one without paying it?
3. **A credit that crosses its charge's result is dropped.** Packed, `Shipped([0, 1, 2, 3])`, and `CreditRequested(3, 1000)` is refused with `CannotCredit(3)`, the same answer as for one that can never be given. `PaymentSucceeded(0)` then issues nothing. README tells the backend to report an early return again, but not an early credit. Should it, or should the refusal differ?
4. **A copy of a refused event can move money.** Packed, and a mistaken `Returned([3])` is refused. After the scan and its charge, a second delivery of that message refunds 5058 for a lamp that the customer has. A refused credit does the same, and then blocks any other amount. So SPEC.md's "a repeated event changes nothing" holds only for accepted events. Is that enough?
5. **A written-off unit can keep the whole hold open, through shipping.** Packed, `Shipped([0])`, `PaymentFailed(0)`, `Shipped([3])`, `PaymentFailed(1)`, `WrittenOff(1)`, `Returned([0])`, `Lost([1, 2])`. All 8640 stays held for 647 of shipping, until payment 0 is retried or written off, or the lamp comes back. The ticket on shipping asks for this, but rule 7 in NOTES.md says that a written-off unit "never keeps my money on hold". Which should give way?
6. **Money that goes astray later can't be put right.** Paid, `Returned([3])`, `PaymentSucceeded(1)`. If the bank then bounces that refund, `PaymentFailed(1)` and `RetryRequested(1)` are both refused. And `Lost` is refused for a parcel that the carrier loses after its scan, so the only full refund, with shipping, is by a false `Returned`. Should either have an event?

The limits that the owner has already settled are as README says. One now reaches credits: a row has no checksum, so one whose paid credit is edited to `"absent"` loads, and pays that credit again.
