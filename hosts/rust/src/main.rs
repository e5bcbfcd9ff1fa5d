//! Follows one order, whose cancellation crosses a split parcel, and prints each step.
use shop::{Result, Shop};
use stet_orders::{Checkout, CheckoutLine, Event};

fn main() -> Result<()> {
    let shop = Shop::default();
    let mugs = CheckoutLine { price: 1000, quantity: 3, discount: 100, tax: 218 };
    let teapot = CheckoutLine { price: 2500, quantity: 1, discount: 0, tax: 180 };
    let id = shop.check_out(&Checkout {
        lines: vec![mugs, teapot],
        discounts: vec![500],
        shipping_fee: 599,
        shipping_tax: 48,
    })?;

    let story = [
        ("The card is approved", Event::Authorized),
        ("Everything is in stock", Event::Reserved(vec![0, 1, 2, 3])),
        ("The customer cancels a mug and the teapot", Event::CancelRequested(vec![2, 3])),
        ("A parcel leaves with two of the mugs", Event::Shipped(vec![0, 2])),
        ("Its scan is reported twice", Event::Shipped(vec![0, 2])),
        ("The warehouse stops the teapot", Event::RecallSucceeded(vec![3])),
        ("It was too late for the mug", Event::RecallFailed(vec![2])),
        ("That mug is back before its charge has cleared", Event::Returned(vec![2])),
        ("The charge clears", Event::PaymentSucceeded(0)),
        ("The refund clears", Event::PaymentSucceeded(1)),
        ("The last mug leaves", Event::Shipped(vec![1])),
        ("Its charge clears", Event::PaymentSucceeded(2)),
    ];
    for (what, event) in story {
        println!("{what}: {event:?}");
        for refusal in shop.report(id, &event)? {
            println!("    refused: {refusal:?}");
        }
        for (_, instruction) in shop.take_outbox() {
            println!("    -> {instruction:?}");
        }
    }

    println!("\nunit  price  discount  tax  charged  refunded  status");
    for (number, unit) in shop.units(id)?.iter().enumerate() {
        let discount = unit.price.line_discount + unit.price.discount;
        println!(
            "{number:4}  {:5}  {:8}  {:3}  {:7}  {:8}  {:?}",
            unit.price.full, discount, unit.price.tax, unit.charged, unit.refunded, unit.status
        );
    }
    println!("\n{:#?}", shop.summary(id)?);
    Ok(())
}
