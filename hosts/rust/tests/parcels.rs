//! Tests what the backend does with a scan or a return if some of its units are refused.
use shop::{OrderId, Shop};
use stet_orders::{Checkout, CheckoutLine, Event, Instruction, Payment};

/// Three mugs and a lamp, which cost 978, 979, 978 and 5058. Shipping is 647, and the total 8640.
fn packed() -> (Shop, OrderId) {
    let mugs = CheckoutLine { price: 1000, quantity: 3, discount: 100, tax: 218 };
    let lamp = CheckoutLine { price: 5000, quantity: 1, discount: 0, tax: 375 };
    let lines = vec![mugs, lamp];
    let checkout = Checkout { lines, discounts: vec![500], shipping_fee: 599, shipping_tax: 48 };
    let shop = Shop::default();
    let id = shop.check_out(&checkout).unwrap();
    shop.report(id, &Event::Authorized).unwrap();
    shop.report(id, &Event::Reserved(vec![0, 1, 2, 3])).unwrap();
    shop.take_outbox();
    (shop, id)
}

fn payment(id: i64, units: &[usize], cents: i64, tax: i64, shipping_fee: i64) -> Payment {
    Payment { id, units: units.to_vec(), cents, tax, shipping_fee }
}

fn sent(shop: &Shop) -> Vec<Instruction> {
    shop.take_outbox().into_iter().map(|(_, instruction)| instruction).collect()
}

/// Reports an event, and checks what it issues.
#[track_caller]
fn check(shop: &Shop, id: OrderId, event: Event, issued: &[Instruction]) {
    shop.report(id, &event).unwrap();
    assert_eq!(sent(shop), issued);
}

#[test]
fn a_parcel_that_names_a_lost_unit_is_charged_for_the_others() {
    let (shop, id) = packed();
    check(&shop, id, Event::Lost(vec![0]), &[]);

    let before = shop.units(id).unwrap();
    let error = shop.report(id, &Event::Shipped(vec![0, 1, 4])).unwrap_err();
    assert_eq!(error.to_string(), "the order has no unit 4");
    assert_eq!((shop.units(id).unwrap(), sent(&shop)), (before, vec![]));

    let charge = Instruction::Charge(payment(0, &[1, 2, 3], 7662, 568, 599));
    check(&shop, id, Event::Shipped(vec![0, 1, 2, 3]), &[charge]);
    check(&shop, id, Event::Shipped(vec![0, 1, 2, 3]), &[]);
    check(&shop, id, Event::PaymentSucceeded(0), &[Instruction::ReleaseHold(978)]);
}

#[test]
fn a_return_that_names_a_stopped_unit_is_refunded_for_the_others() {
    let (shop, id) = packed();
    check(&shop, id, Event::CancelRequested(vec![0]), &[Instruction::Recall(vec![0])]);
    let charge = Instruction::Charge(payment(0, &[0, 1, 2, 3], 8640, 641, 599));
    check(&shop, id, Event::Shipped(vec![0, 1, 2, 3]), &[charge]);
    check(&shop, id, Event::PaymentSucceeded(0), &[]);
    let refund = Instruction::Refund(payment(1, &[0], 978, 73, 0));
    let stop = Event::RecallSucceeded(vec![0]);
    check(&shop, id, stop, &[Instruction::ReleaseStock(vec![0]), refund]);

    let refund = Instruction::Refund(payment(2, &[1, 2, 3], 7662, 568, 599));
    check(&shop, id, Event::Returned(vec![0, 1, 2, 3]), &[refund]);
}

#[test]
fn a_return_that_names_units_with_no_scan_is_refunded_for_the_others() {
    let (shop, id) = packed();
    let charge = Instruction::Charge(payment(0, &[3], 5705, 423, 599));
    check(&shop, id, Event::Shipped(vec![3]), &[charge]);
    check(&shop, id, Event::PaymentSucceeded(0), &[]);

    let refund = Instruction::Refund(payment(1, &[3], 5058, 375, 0));
    check(&shop, id, Event::Returned(vec![2, 3, 1, 2]), &[refund]);
}
