use stet_orders::{Checkout, CheckoutLine, Event, Order};

fn main() -> Result<(), Box<dyn std::error::Error>> {
    // Three mugs at $10. Amounts are in cents, and `discount` and `tax` are for the whole line.
    let mugs = CheckoutLine { price: 1000, quantity: 3, discount: 100, tax: 218 };
    let checkout =
        Checkout { lines: vec![mugs], discounts: vec![500], shipping_fee: 599, shipping_tax: 48 };

    // This shop sells at most 1,000 units in an order.
    let order = Order::from_checkout(&checkout, 1000)?;
    println!("Hold {} cents on the card.", order.summary()?.total);
    let mut row = order.save()?;

    for event in [
        Event::Authorized,
        Event::Reserved(vec![0, 1, 2]),
        Event::Shipped(vec![0, 1, 2]),
        Event::Shipped(vec![0, 1, 2]), // The scan is reported twice.
        Event::PaymentSucceeded(0),
        Event::Returned(vec![2]),
        Event::PaymentSucceeded(1),
    ] {
        let mut order = Order::load(&row)?;
        let instructions = order.apply(&event)?;
        row = order.save()?; // Store this and the instructions in one transaction.

        println!("{event:?}");
        for instruction in instructions {
            println!("  -> {instruction:?}");
        }
    }

    let summary = Order::load(&row)?.summary()?;
    println!("Charged {} cents, and refunded {}.", summary.charged, summary.refunded);
    Ok(())
}
