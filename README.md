# orders

A library for a Rust shop backend. It follows each unit of an order through reservation, shipment, cancellation and return, and says what to reserve, ship, recall, charge, release or refund, even when events cross or repeat. It does no input or output: the backend keeps the database, and talks to the warehouse and the payment service.

## Run it
Build the crate, and run the demo in hosts/rust, which is a small backend to start from:

    stet release --lib rust orders.stet -o dist/rust
    cargo run --manifest-path hosts/rust/Cargo.toml

In your own program, add `stet_orders = { path = "…/dist/rust" }` to the dependencies.

```rust
use stet_orders::{Event, Instruction, Line, Order, Payment};

fn main() -> Result<(), Box<dyn std::error::Error>> {
    // Three mugs at $10, with $1 off the order. This shop sells at most 1,000 units in an order.
    let mut order = Order::place(&[Line { price: 1000, quantity: 3 }], &[100], 1000)?;
    order.apply(&Event::Authorized)?; // Reserve([0, 1, 2])
    order.apply(&Event::Reserved(vec![0, 1, 2]))?; // Ship([0, 1, 2])
    let row = order.save()?;

    // Later, one mug leaves on its own, and its scan is reported twice.
    let mut order = Order::load(&row)?;
    let scan = Event::Shipped(vec![0]);
    let payment = Payment { id: 0, units: vec![0], cents: 966, tax: 0, shipping_fee: 0 };
    assert_eq!(order.apply(&scan)?, [Instruction::Charge(payment)]);
    assert_eq!(order.apply(&scan)?, []);
    Ok(())
}
```

To charge line discounts, tax and shipping too, place the order from a checkout. `place` is the same with all of those at 0.

```rust
// `discount` and `tax` are for the whole line.
let mugs = CheckoutLine { price: 1000, quantity: 3, discount: 100, tax: 218 };
let checkout = Checkout { lines: vec![mugs], discounts: vec![500], shipping_fee: 599, shipping_tax: 48 };
let order = Order::from_checkout(&checkout, 1000)?;
assert_eq!(order.summary()?.total, 3265); // Ask the payment service to hold this much.
```

## Use it
For each event, lock the order's row, `load` it, `apply` the event, and **store the result of `save` and the instructions in one transaction**, since each instruction is issued only once. Send them in order, until each is acknowledged. A payment's idempotency key is your order's id with the payment's `id`. Any other instruction is issued at most once for a unit, or for the order if it's `ReleaseHold`, so the services have to ignore a second copy. Report `PaymentFailed` only if the money certainly didn't move, and never for a timeout.

Units are numbered from 0, line by line, and an event may name any of them. `order.units()` gives each one's line, line discount, share of the order's discounts, tax, status, cancellation, credit and payments. `order.summary()` gives the order's totals, what has been charged, refunded and released, and how far the shipping's payments have got.

Shipping is charged with the first unit that ships, and refunded once every unit is out of stock, lost, canceled in time or returned. If its charge fails, a retry charges it only while the customer has a unit that isn't written off, and otherwise it waits for one. It joins that event's payment if there is one, and otherwise gets **a payment with no units**. Always move a payment's `cents`: its `tax` and `shipping_fee` are parts of that, for your books.

To give money back on a unit that the customer keeps, report `CreditRequested(unit, cents)`. The amount includes tax, and can be from 1 cent to the unit's cost. The unit has to be `Shipped` and paid for, and gets only one credit: the same amount again is a repeat. A credit that's early is refused with `NotPaidYet`, and one that can never be given with `CannotCredit`. The unit shows the amount as `credit` and its payment as `credit_payment`, and it counts as `refunded` once that has succeeded. **If the unit comes back later, it's refunded its cost less the credit,** so a credit that has failed still has to be retried.

| Report | When | You may be told to |
|-|-|-|
| `Authorized`, `Declined` | The payment service answers your request to hold the order's total | `Reserve` |
| `Reserved`, `OutOfStock` | The warehouse answers a `Reserve` | `Ship`, or `ReleaseStock` if it's been canceled since |
| `Shipped` | A parcel is scanned | `Charge` |
| `Lost` | The warehouse can't find units that it was told to `Ship`. It also answers a `Recall` | Nothing for those units |
| `CancelRequested` | Units are no longer wanted | `Recall`, if they're being packed |
| `RecallSucceeded`, `RecallFailed` | The warehouse answers a `Recall` | `ReleaseStock`, `Refund` |
| `Returned` | You accept a return | `Refund` |
| `CreditRequested` | You give money back on a unit that's kept | `Refund` |
| `PaymentSucceeded`, `PaymentFailed` | The payment service answers a `Charge` or a `Refund` | `Refund`, if the unit came back meanwhile |
| `RetryRequested` | You want another try at a failed payment | `Charge`, `Refund` |
| `WrittenOff` | You give up on a failed charge | Nothing for its units |

`OutOfStock`, `Lost` and `CancelRequested` may also bring a `Refund` of the shipping. Once nothing more can be charged, you're told to `ReleaseHold` for what's left, which includes the units that were lost or written off, and shipping that wasn't paid.

A line's discount and tax are split evenly over its own units. The order's discounts are added up, and spread in proportion to the prices after line discounts. Their spare cents go to the units that rounding cost most, or else to the earliest. Each call takes time roughly in proportion to the order's units. NOTES.md has the finer rules.

## If an event is refused
An event that can't be true, such as a scan of a unit that was never ordered out, or a second and different result for a payment, fails with a `Refusal` that someone should look into. **The order refuses an event whole,** names only the first unit that's refused, and doesn't remember it. So the event's other units are up to the backend.

| Refusal | What to do with the event's other units |
|-|-|
| `NoSuchUnit`, `NotAsked` | Record none of them, since the message may be for another order. That holds if any unit gets one of these, even after a unit that's refused for another reason |
| `ContradictsWarehouse` or `NotShipped`, for a `Shipped` or a `Returned` | Record them, as one event and in the same transaction. Otherwise they're never charged or refunded |
| `ContradictsWarehouse`, for any other event | None is recorded. Have someone check the message, and then report them again without the unit that was refused |
| `CannotCredit`, `NotPaidYet` | There are none, since a credit names one unit |
| `NoSuchPayment`, `ContradictsPaymentService`, `PaymentHasNotFailed`, `CannotWriteOff`, `PaymentWrittenOff` | There are none, since the event names a whole payment |

`Shop::report` in hosts/rust does this for scans and returns. It returns each unit that it left out, once, with the reason and in the event's order. For any other refusal it records nothing and fails, with the first `NoSuchUnit` or `NotAsked` if a scan or a return has one.

**If a unit's return is refused with `NotShipped`, keep it, and report it again once the unit's scan is in.** Until then the customer gets no refund for it. Check first that it names the right unit: after the scan, a wrong one is accepted too.

**If a credit is refused with `NotPaidYet`, keep it, and report it again once the unit's charge has succeeded.** The order doesn't remember it, so until then the customer doesn't get it. It's then accepted, if the unit is kept and has no other credit. A credit that's refused with `CannotCredit` is never accepted later.

## Limits
- A scan doesn't answer a recall, and the warehouse's word that it stopped a unit wins over a scan. If the warehouse is wrong, the customer gets the unit free, so **check your `Intercepted` units**.
- Units are named by number. If the warehouse only reports counts, the backend has to pick the numbers, and pick the same ones when a message is repeated.
- A return is refunded in full, less any credit, with its tax and no restocking fee. Restocking it is up to the backend: do that once for each unit, and only if `Returned` is accepted.
- A credit can't be changed or undone, and the order knows nothing of one that the backend paid by hand. Reporting that one would pay it again.
- Tax is taken as the checkout gives it, and never worked out again. A credit has its share of the unit's tax, rounded down, and a later refund has the rest. Shipping moves whole, however many units are kept.
- A saved row has no checksum, so `load` can't notice an edit that keeps every rule.
- A second `Authorized` looks like a repeat. If two cards are approved, the backend has to notice that, and release the second.
- **The order can't tell that a hold has lapsed.** After `Authorized`, a `Declined` looks like a late answer to an earlier try, so it changes nothing, and the goods still ship. When a hold lapses, the backend has to renew it, or cancel the units that have no scan.
- **A free gift that ships alone is charged the whole shipping,** since the order can't tell a gift from a sample that was ordered. The backend has to cancel a gift once all that was bought is gone.
- Other units go on shipping after a charge fails or is written off. To stop them, cancel them.
- `Lost` and `WrittenOff` can't be undone. If a lost unit turns up, the order refuses its scan, and neither charges for it nor releases its stock.
- Orders that earlier versions saved load as they were, with the returns that they accepted. So a unit that was returned before its scan still ships free, and one that was restocked twice isn't corrected. They have no credits, and can be given them. Those from before checkouts have no line discount, tax or shipping, so whatever the backend charged for those by hand, it still has to refund by hand.
- **An earlier version may have left a hold stuck,** open only for shipping whose charge failed, with each unit gone or written off. It still shows as `Held`, and loading it releases nothing. Report `RetryRequested` or `WrittenOff` for the payment in the summary's `shipping_charge`, and you're told to release it, with nothing charged. The last kept unit's return does that too.
- **No earlier version can load every row that this version saves,** and those from before credits can load none. So upgrade all of a database's backends together.

## What's proved
A unit is *ordered out* by `Ship`, *scanned* by `Shipped` and *stopped* by `RecallSucceeded`. It's *canceled in time* if it was canceled before it was ordered out, or was stopped. It's *gone* once it's out of stock, lost, canceled in time or returned, and *kept* if it's scanned and not gone. Its *cost* is its price, less both discounts, plus its tax.

**Placing an order** (orders.stet and pricing.stet)
- An order is accepted if it meets all of these, and refused otherwise. It has from 1 to `max_units` units. Its subtotal and its total fit in 64 bits. No line has a discount above its price times its quantity, or tax but no units. The order's discounts don't exceed the prices after line discounts.
- Units are numbered line by line, and each has its own line's price, which never changes.
- A line's discount and tax are split evenly, with spare cents to the earliest, and add up exactly over its own units.
- The shares of the order's discounts add up to them exactly, each is less than a cent from its exact part, and no unit costs less than its tax.
- The units' costs and the shipping add up to the checkout's total, which is what the hold is for.

**Over an order's whole life** (life.stet, in the terms that history.stet defines). These hold for every sequence of events, however often the order is saved and loaded. **They aren't proved for an order that an earlier version began,** or whose row was edited.
- An event has to name units or a payment of the order. It's then accepted in these cases, and in no other:
  - An approval, a decline or a cancellation: always.
  - An answer from the warehouse or the payment service: if it was asked for, and the opposite answer hasn't been given. `Lost` is the opposite of a scan or a stop.
  - A loss: if the unit was ordered out, and not scanned, returned or stopped.
  - A return: if the unit is kept, or was already returned.
  - A credit: if the unit is kept, and the amount is from 1 cent to what was successfully charged for it. Once a unit has a credit, the same amount is always accepted, and no other.
  - A retry: if the payment has failed, and wasn't written off.
  - A write-off: if the payment is a charge that has failed, and wasn't retried.
- A credit for a unit of the order is refused with `NotPaidYet` just if the unit isn't gone, paid for or written off, and the amount is from 1 cent to its cost. Any other refusal of one is `CannotCredit`.
- Each unit is reserved, ordered out, recalled and released at most once. It's reserved only after `Authorized`, ordered out only after `Reserved`, and neither once it's been canceled. Its stock is released only if it was reserved and canceled in time, and hadn't been returned by then. None of these is left out when it's due. No instruction names a unit once it's lost.
- A unit goes back into stock at most once, by `ReleaseStock` or by an accepted return, and a lost unit never does.
- A unit is charged only after a scan that named it, and not once it's been returned or stopped. Apart from its credit, it's refunded only after a return or a successful recall that named it.
- Leaving out payments that failed, a unit is charged at most its cost, and is refunded at most what its successful charges took, counting its credit. The same holds for the order's totals.
- Leaving out payments that failed, a credit is paid at most once. Once every payment has succeeded, been retried or been written off, it has been paid.
- A unit that was lost or written off has no charge or refund that has succeeded or still could, and needs no hold, even through shipping. Once the hold is authorized, each unit is gone or written off and every charge has had its result, all that wasn't charged has been released.
- A refund can't be written off, and one that has failed can always be retried.
- Once every payment has succeeded, been retried or been written off, the customer has paid for each kept unit that wasn't written off, at its cost less any credit, and for no other unit. If every unit is gone, they've paid nothing at all.
- Shipping is charged as soon as a unit is kept and not written off, and only while one is. It's refunded as soon as it's paid for and every unit is gone, and no sooner. Leaving out payments that failed, each happens at most once, and neither does if it was written off.
- The charges that haven't failed never exceed the hold. Once it's authorized, the hold is settled as soon as neither a unit nor the shipping can be charged any more, and no sooner. The successful charges and the release then add up to it.
- No instruction is for 0 cents, and only a payment for shipping can have no units. Each lists its units in ascending order.
- A charge is for exactly what its units cost. A refund for a return or a stop is for that, less their credits, even those that haven't been paid. Either has all of the shipping or none, and no unit whose part is 0.
- What `units`, `hold` and `summary` show is what those events and instructions say. So a cancellation shows as pending just while its recall has no answer, and `Lost` counts as one.

**For each event** (rules.stet and proved.stet). These hold for any order that loads, even an earlier version's, from the time that it's loaded.
- A unit's charge, refund or credit, or the shipping's charge or refund, is issued again only if its last try failed and was retried. No two payments have the same id.
- A new credit issues one refund, with the next id, for just that unit and amount, and so does the retry of its failed payment. Its tax is the unit's tax, times the amount, divided by the unit's cost, and rounded down. Its shipping fee is 0.
- Whatever comes in between, a credit that's refused with `CannotCredit` is refused so again. One that's refused with `NotPaidYet` is accepted once its unit shows as `Shipped`, with a charge that has succeeded and no credit of another amount.
- No event about a credit or its payment charges or releases anything, or changes the hold, the shipping or any other fact of a unit. Credits play no part in the amounts of later charges, or of the release.
- In any other payment, `tax` is the tax on its units and on any shipping in it, and `shipping_fee` is that shipping's fee. A refund leaves out the tax of its units' credits.
- The summary's subtotal, discounts, tax and shipping fee are the order's own, and add up to its total.
- If a unit was paid for, and is returned or stopped, it shows a refund, unless its credit is for its whole cost. If it shipped and is kept, it shows a charge, unless it's free. Each is issued in the step that first shows it.
- A cancellation during packing issues a recall, and stays pending until the warehouse answers for that unit.
- A unit becomes `Returned` only by a return that names it while it shows as `Shipped`.
- Once an event has been accepted, a repeat of it is accepted, issues nothing and changes nothing, whatever came in between. A refused event changes nothing either, but it isn't remembered, so a later copy may be accepted.
- A charge carries the shipping only while a unit is kept and not written off.
- No event makes a hold stuck. One that was saved so is released just when the shipping's payment is retried or written off, or every unit is gone, and nothing is charged for it.
- No charge or second release follows a release of the hold.

An order that this version saved loads as it was, and `load` never returns an order other than the one that its text says. Converting an earlier version's row is proved to give an order that keeps the rules, but only tested to give the same order.

Every call comes to an end, and none panics, apart from the one case below. The proofs assume that memory doesn't run out, and they stop at the library's edge: they can't show that the backend stores and sends what it's told to, or that the services tell the truth.

## What's checked at run time
- `load` refuses a row that lacks a field, and tests each order against the claims on `Order`, which placing it and `apply` are proved to keep. It has to have units, with one price for each line, even parts of its discount and tax, fair shares and a total that fits. The facts of each unit and of the shipping have to fit together and fit the hold (which may be stuck), nothing free or lost can have a charge, a refund can't be written off, and a payment id has one kind and one result wherever it's used. A credit has to be from 1 cent to its unit's cost, after a charge that succeeded, with an id that nothing else has. A row from before credits is tested against the rules in old_rows.stet, from which those claims are proved to follow. `load` sees no history, so it can't notice an edit that keeps those rules, such as another price, fee or credit, a unit that's been removed or a higher `next_payment`.
- `apply` panics if an order would have 2^63 payments, which takes an edited row. Rust gets an error, and the order stays as it was.

## What's only tested
- Which units get the spare cents of the order's discounts, which `Refusal` or `BadOrder` is given as the reason (apart from a credit's, above), and the order of the instructions that one event returns.
- That an order comes to an end, with its stock and its hold let go, if the services answer, every unit that's ordered out is scanned, stopped or reported lost, and each failed payment is retried until it succeeds or is written off. Otherwise the hold can stay open. tests/world.tests runs orders against a simulated customer, warehouse and payment service, whose events are late, crossed and repeated.
- That `load` refuses a state that no events lead to, in this version or an earlier one. Every state is tried for an order of one unit with no retries or shipping, with or without a credit, and for the shipping beside one free unit. For other orders, tests/load.tests only has examples. It also removes each field in turn.
- That an earlier version's row loads as it was, and accepts repeats of the events that it had accepted. tests/load.tests has three such rows, and tests/credit.tests and tests/write_off.tests have one each.
- The Rust backend, with racing threads, and with every scan and return of three units, from an order that has a unit in each state. The crate, with orders of 200,000 units.
