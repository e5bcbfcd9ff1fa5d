# orders

This is a library for a shop backend that's written in Rust. Customers cancel while the warehouse is packing, parcels split without warning, and messages come late or twice. The backend reports each such event, and the library follows every unit of the order and says what to reserve, ship, recall, charge, release or refund.

The library does no input or output. The backend keeps the database, and talks to the warehouse and the payment service.

## Run it
You need `stet` and `cargo`. From this folder, build the crate and run the example:

```sh
stet release --lib rust orders.stet -o dist/rust
cargo run --manifest-path hosts/rust/Cargo.toml --example refund
```

The example takes one order from its checkout to a refund.

```rust
use stet_orders::{Checkout, CheckoutLine, Event, Order};

fn main() -> Result<(), Box<dyn std::error::Error>> {
    // Three mugs at $10. Amounts are in cents, and `discount` and `tax` are for the whole line.
    let mugs = CheckoutLine { price: 1000, quantity: 3, discount: 100, tax: 218 };
    let checkout =
        Checkout { lines: vec![mugs], discounts: vec![500], shipping_fee: 599, shipping_tax: 48 };

    // This shop sells at most 1,000 units in an order.
    let order = Order::from_checkout(&checkout, 1000)?;
    println!("Hold {} cents on the card.", order.summary()?.total);
    let mut row = order.save()?;

    for event in [
        Event::Authorized,
        Event::Reserved(vec![0, 1, 2]),
        Event::Shipped(vec![0, 1, 2]),
        Event::Shipped(vec![0, 1, 2]), // The scan is reported twice.
        Event::PaymentSucceeded(0),
        Event::Returned(vec![2]),
        Event::PaymentSucceeded(1),
    ] {
        let mut order = Order::load(&row)?;
        let instructions = order.apply(&event)?;
        row = order.save()?; // Store this and the instructions in one transaction.

        println!("{event:?}");
        for instruction in instructions {
            println!("  -> {instruction:?}");
        }
    }

    let summary = Order::load(&row)?.summary()?;
    println!("Charged {} cents, and refunded {}.", summary.charged, summary.refunded);
    Ok(())
}
```

It prints this:

```text
Hold 3265 cents on the card.
Authorized
  -> Reserve([0, 1, 2])
Reserved([0, 1, 2])
  -> Ship([0, 1, 2])
Shipped([0, 1, 2])
  -> Charge(Payment { id: 0, units: [0, 1, 2], cents: 3265, tax: 266, shipping_fee: 599 })
Shipped([0, 1, 2])
PaymentSucceeded(0)
Returned([2])
  -> Refund(Payment { id: 1, units: [2], cents: 872, tax: 72, shipping_fee: 0 })
PaymentSucceeded(1)
Charged 3265 cents, and refunded 872.
```

To use the crate in your own program, add `stet_orders = { path = "…/dist/rust" }` to its dependencies. hosts/rust/src/lib.rs is a small backend to copy, and the same `cargo run` without `--example refund` runs a longer demo of it.

## How an order works
Units are numbered from 0, line by line. A unit's *cost* is its price, less its discounts, plus its tax. A line's discount and tax are split evenly over its own units, with spare cents to the earliest. The order's discounts are spread in proportion to the prices after line discounts, and never come off tax or shipping. Their spare cents go to the units that rounding cost most, or else to the earliest. `Order::place` starts an order that has no line discounts, tax or shipping.

A unit is *ordered out* by `Ship`, *scanned* by `Shipped` and *stopped* by `RecallSucceeded`. It's *canceled in time* if it was canceled before it was ordered out, or was stopped. It's *gone* once it's out of stock, lost, canceled in time or returned, and *kept* if it's scanned and not gone. `order.units()` shows each unit's price, status and payments, and `order.summary()` shows the order's totals.

Shipping is charged with the first unit that ships, and refunded once every unit is gone. If its charge fails, a retry charges it only while a unit is kept and isn't written off, and otherwise waits for one.

A *credit* gives money back on a unit that's kept and paid for. A unit can have one, from 1 cent to its cost, and the amount includes tax. It counts as `refunded` once its payment has succeeded.

NOTES.md has the finer rules.

## What a backend has to do
- For each event, lock the order's row, `load` it, `apply` the event, and **store the result of `save` and the instructions in one transaction**, since each instruction is issued only once.
- Send the instructions in order, until each is acknowledged. A payment's idempotency key is your order's id with the payment's `id`. Any other instruction is issued at most once for a unit, or for the order if it's `ReleaseHold`, so the services have to ignore a second copy.
- Always move a payment's `cents`. Its `tax` and `shipping_fee` are parts of that, for your books. Shipping joins the same event's payment if there is one, and otherwise gets **a payment with no units**.
- Report `PaymentFailed` only if the money certainly didn't move, and never for a timeout.
- Retry a failed credit even if its unit comes back, since **a return is refunded less the credit**.

| Report | When | You may be told to |
|-|-|-|
| `Authorized`, `Declined` | The payment service answers your request to hold the order's total | `Reserve` |
| `Reserved`, `OutOfStock` | The warehouse answers a `Reserve` | `Ship`, or `ReleaseStock` if it's been canceled since |
| `Shipped` | A parcel is scanned | `Charge` |
| `Lost` | The warehouse can't find units that it was told to `Ship`. It also answers a `Recall` | Nothing for those units |
| `CancelRequested` | Units are no longer wanted | `Recall`, if they're being packed |
| `RecallSucceeded`, `RecallFailed` | The warehouse answers a `Recall` | `ReleaseStock`, `Refund` |
| `Returned` | You accept a return | `Refund` |
| `CreditRequested` | You give money back on a unit that's kept | `Refund` |
| `PaymentSucceeded`, `PaymentFailed` | The payment service answers a `Charge` or a `Refund` | `Refund`, if the unit came back meanwhile |
| `RetryRequested` | You want another try at a failed payment | `Charge`, `Refund` |
| `WrittenOff` | You give up on a failed charge | Nothing for its units |

`OutOfStock`, `Lost` and `CancelRequested` may also bring a `Refund` of the shipping. Once nothing more can be charged, you're told to `ReleaseHold` for what's left, which includes the units that were lost or written off, and shipping that wasn't paid.

## If an event is refused
An event that can't be true, such as a scan of a unit that was never ordered out, or a second and different result for a payment, fails with a `Refusal` that someone should look into. **The order refuses an event whole,** names only the first unit that's refused, and doesn't remember it. So the event's other units are up to the backend.

| Refusal | What to do with the event's other units |
|-|-|
| `NoSuchUnit`, `NotAsked` | Record none of them, since the message may be for another order. That holds if any unit gets one of these, even after a unit that's refused for another reason |
| `ContradictsWarehouse` or `NotShipped`, for a `Shipped` or a `Returned` | Record them, as one event and in the same transaction. Otherwise they're never charged or refunded |
| `ContradictsWarehouse`, for any other event | None is recorded. Have someone check the message, and then report them again without the unit that was refused |
| `CannotCredit`, `NotPaidYet` | There are none, since a credit names one unit |
| `NoSuchPayment`, `ContradictsPaymentService`, `PaymentHasNotFailed`, `CannotWriteOff`, `PaymentWrittenOff` | There are none, since the event names a whole payment |

`Shop::report` in hosts/rust does this for scans and returns. It returns each unit that it left out, once, with the reason and in the event's order, even if that's all of them. For any other refusal it records nothing and fails, with the first `NoSuchUnit` or `NotAsked` if a scan or a return has one.

**If a unit's return is refused with `NotShipped`, keep it, and report it again once the unit's scan is in.** Until then the customer gets no refund for it. Check first that it names the right unit: after the scan, a wrong one is accepted too.

**If a credit is refused with `NotPaidYet`, keep it, and report it again once the unit's charge has succeeded.** The order doesn't remember it, so until then the customer doesn't get it. It's then accepted, if the unit is kept and has no other credit. A credit that's refused with `CannotCredit` is never accepted later.

## Limits
**Goods and money**
- A scan doesn't answer a recall, and the warehouse's word that it stopped a unit wins over a scan. If the warehouse is wrong, the customer gets the unit free, so **check your `Intercepted` units**.
- Units are named by number. If the warehouse only reports counts, the backend has to pick the numbers, and pick the same ones when a message is repeated.
- A return is refunded in full, less any credit, with its tax and no restocking fee. Restocking it is up to the backend: do that once for each unit, and only if `Returned` is accepted.
- A credit can't be changed or undone, and the order knows nothing of one that the backend paid by hand. Reporting that one would pay it again.
- Tax is taken as the checkout gives it, and never worked out again. A credit has its share of the unit's tax, rounded down, and a later refund has the rest. Shipping moves whole, however many units are kept.
- A second `Authorized` looks like a repeat. If two cards are approved, the backend has to notice that, and release the second.
- **The order can't tell that a hold has lapsed.** After `Authorized`, a `Declined` looks like a late answer to an earlier try, so it changes nothing, and the goods still ship. When a hold lapses, the backend has to renew it, or cancel the units that have no scan.
- **A free gift that ships alone is charged the whole shipping,** since the order can't tell a gift from a sample that was ordered. The backend has to cancel a gift once all that was bought is gone.
- Other units go on shipping after a charge fails or is written off. To stop them, cancel them.
- `Lost` and `WrittenOff` can't be undone. If a lost unit turns up, the order refuses its scan, and neither charges for it nor releases its stock.
- There's no event for a refund that bounces after it has succeeded, or for a parcel that's lost after its scan. The backend has to put those right by itself.

**Calls and saved rows**
- `max_units` is at most 2^56, so `usize::MAX` is rejected with `Error::Call`. Each call takes time roughly in proportion to the order's units.
- **After an `AnswerLost` error, never save or reuse that order.** It may have recorded the event while its instructions were lost. Load its row again.
- **A replay onto a restored row has to keep the first order of events.** Otherwise payment ids are reused for other amounts, and the payment service takes those payments for copies.
- A saved row has no checksum, so `load` can't notice an edit that keeps every rule, such as another price, fee or credit, or a unit that's been removed.

**Earlier versions**
- Orders that earlier versions saved load as they were, with the returns that they accepted. So a unit that was returned before its scan still ships free, and one that was restocked twice isn't corrected. They have no credits, and can be given them. Those from before checkouts have no line discount, tax or shipping, so whatever the backend charged for those by hand, it still has to refund by hand.
- **An earlier version may have left a hold stuck,** open only for shipping whose charge failed, with each unit gone or written off. It still shows as `Held`, and loading it releases nothing. Report `RetryRequested` or `WrittenOff` for the payment in the summary's `shipping_charge`, and you're told to release it, with nothing charged. The last kept unit's return does that too.
- **No earlier version can load every row that this version saves,** and those from before credits can load none. So upgrade all of a database's backends together.

## What's proved
Stet proves these rules for every checkout and every sequence of events, however often the order is saved and loaded.

1. **Discounts add up exactly.** The units' shares add up to the order's discounts, and each is less than a cent from its exact part. A line's discount and tax add up over its own units.
2. **Only shipped units are charged.** Leaving out payments that failed, no unit is charged more than its cost, and none that was lost or written off is charged at all.
3. **Refunds never exceed charges.** Leaving out payments that failed, a unit's refund and credit together are at most what was taken for it, and a credit is paid at most once.
4. **Customers end up paying for just what they keep.** Once every payment has succeeded, been retried or been written off, they've paid for each kept unit that wasn't written off, less any credit, and for no other unit. By then they've paid for shipping at most once, and nothing at all if every unit is gone.
5. **The hold adds up.** Once it's authorized, it's settled as soon as nothing more can be charged, and no sooner. The successful charges and the release then add up to the checkout's total.
6. **A cancellation during packing stays pending** until the warehouse answers for that unit.
7. **The warehouse is told all that's due, and told only once.** A unit goes back into stock at most once, and a lost unit never does.
8. **A repeat of an accepted event changes nothing,** and an event is accepted just if it could be true, as `History.allows` spells out. A refused event changes nothing either, but it isn't remembered, so a later copy may be accepted.

The claims say more than this, and each file's comments explain them. Those on placing, saving and loading an order are in orders.stet. life.stet has those on an order's whole life, in the terms that history.stet defines. rules.stet has those on one event, any_order.stet those on any order that loads, and proved.stet those on several calls in a row.

The proofs have these limits:
- **The claims in life.stet aren't proved for an order that an earlier version began,** or whose row was edited. They give rules 2 to 5, rule 7, and which events are accepted. The claims in rules.stet and any_order.stet, and the one on repeats, hold for any order from the time that it's loaded.
- `load` checks each row at run time against the claims on `Order`, or against its own version's rules in old_rows.stet, and refuses one that lacks a field or breaks a rule. It sees no history, so it can't tell that a row is true.
- Every call comes to an end, and none panics, except that `apply` does if an order would have 2^63 payments. That takes an edited row. Rust gets an error, and the order stays as it was.
- The proofs assume that memory doesn't run out. They can't show that the backend stores and sends what it's told to, or that the services tell the truth.

## What's only tested
- Tests check which units get the spare cents of the order's discounts, the order of the instructions that one event returns, and which reason is given for a refusal. Only a credit's reason is proved.
- A simulation in tests/world.tests checks that an order comes to an end, with its stock and its hold let go. That needs the services to answer, every unit that's ordered out to be scanned, stopped or reported lost, and each failed payment to be retried until it succeeds or is written off. Otherwise the hold can stay open.
- tests/load.tests checks that `load` refuses a state that no events lead to. It tries every state of an order of one unit with no retries or shipping, and of the shipping beside one free unit. For other orders it only has examples.
- An earlier version's row is proved to convert to an order that keeps the rules. tests/old_rows.tests checks that it's the same order, and that it accepts repeats of the events that it had accepted.
- The tests in hosts/rust check the sample backend, with racing threads, and the crate, with orders of 200,000 units.

To run the proofs and all the tests, use `stet prove` and then `stet test --scripts`.
