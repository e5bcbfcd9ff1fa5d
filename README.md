# orders

A library for a Rust shop backend. It follows each unit of an order through reservation, shipment, cancellation and return, and says what to reserve, ship, recall, charge, release or refund, even when events cross or repeat. It does no input or output: the backend keeps the database, and talks to the warehouse and the payment service.

## Run it
Build the crate, and run the demo in hosts/rust, which is a small backend to start from:

    stet release --lib rust orders.stet -o dist/rust
    cargo run --manifest-path hosts/rust/Cargo.toml

In your own program, add `stet_orders = { path = "…/dist/rust" }` to the dependencies.

```rust
use stet_orders::{Event, Instruction, Line, Order, Payment};

fn main() -> Result<(), Box<dyn std::error::Error>> {
    // Three mugs at $10, with $1 off the order. This shop sells at most 1,000 units in an order.
    let mut order = Order::place(&[Line { price: 1000, quantity: 3 }], &[100], 1000)?;
    order.apply(&Event::Authorized)?; // Reserve([0, 1, 2])
    order.apply(&Event::Reserved(vec![0, 1, 2]))?; // Ship([0, 1, 2])
    let row = order.save()?;

    // Later, one mug leaves on its own, and its scan is reported twice.
    let mut order = Order::load(&row)?;
    let scan = Event::Shipped(vec![0]);
    let payment = Payment { id: 0, units: vec![0], cents: 966 };
    assert_eq!(order.apply(&scan)?, [Instruction::Charge(payment)]);
    assert_eq!(order.apply(&scan)?, []);
    Ok(())
}
```

## Use it
For each event, lock the order's row, `load` it, `apply` the event, and **store the result of `save` and the instructions in one transaction**, since each instruction is issued only once. Send them in order, until each is acknowledged. A payment's idempotency key is your order's id with the payment's `id`. Report `PaymentFailed` only if the money certainly didn't move, and never for a timeout.

Units are numbered from 0, line by line, and an event may name any of them. `order.units()` gives each one's line, discount share, status, cancellation and payments.

| Report | When | You may be told to |
|-|-|-|
| `Authorized`, `Declined` | The payment service answers your request to hold the order's total | `Reserve` |
| `Reserved`, `OutOfStock` | The warehouse answers a `Reserve` | `Ship`, or `ReleaseStock` if it's been canceled since |
| `Shipped` | A parcel is scanned | `Charge` |
| `CancelRequested` | Units are no longer wanted | `Recall`, if they're being packed |
| `RecallSucceeded`, `RecallFailed` | The warehouse answers a `Recall` | `ReleaseStock`, `Refund` |
| `Returned` | You accept a return | `Refund` |
| `PaymentSucceeded`, `PaymentFailed` | The payment service answers a `Charge` or a `Refund` | `Refund`, if the unit came back meanwhile |
| `RetryRequested` | You want another try at a failed payment | `Charge`, `Refund` |

Once nothing more can be charged, you're told to `ReleaseHold` for what's left. An event that can't be true, such as a scan of a unit that was never ordered out, or a second and different result for a payment, fails with a `Refusal` that someone should look into.

Discounts are added up, and spread in proportion to price. Spare cents go to the units that rounding cost most, or else to the earliest. Each call takes time in proportion to the order's units. NOTES.md has the finer rules.

## What's proved
These hold for every order and every sequence of events. The claims are in orders.stet, rules.stet and proved.stet.
- Discount shares add up to the exact discount, no unit costs less than nothing, and a unit's price never changes.
- A charge is only for units whose scan was reported, and is for exactly their discounted price. A unit is charged again only if its last charge failed. No two payments have the same id.
- A refund is only for units whose charge succeeded, and is for exactly what they were charged. A unit is refunded again only if its last refund failed.
- If a unit was paid for, and is returned or stopped, a refund has been issued for it. If it shipped and is kept, a charge has been, unless it's free.
- A cancellation during packing issues a recall, and stays pending until the warehouse answers for that unit.
- Once an event has been accepted, a repeat of it is accepted, issues nothing and changes nothing, whatever came in between. A refused event changes nothing either.
- A release of the hold is for exactly what wasn't charged, and no charge or second release follows it.
- A saved order loads as it was, and one that's loaded is checked against the rules for an order's state.
- No index or sum can fail. Two things are checked at run time: that there are fewer than 2^63 payments, and that a discount has a priced unit to go to.

## What's only tested
That each unit gets its line's price and a proportional share, which events are refused, when stock is reserved, shipped and released, and that every order ends with its stock and its hold let go. tests/world.tests runs orders against a simulated customer, warehouse and payment service, whose events are late, crossed and repeated. The Rust backend is only tested too, with racing threads, and so is the crate, with an order of 200,000 units.
