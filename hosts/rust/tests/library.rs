//! Checks that values and errors cross between Rust and the library as they should.
use stet_orders::{stet, BadOrder, Line, Order};

#[test]
fn a_discount_is_spread_in_whole_cents() {
    let order = Order::place(&[Line { price: 1000, quantity: 3 }], &[100], 10).unwrap();
    let shares: Vec<i64> = order.units().unwrap().iter().map(|unit| unit.price.discount).collect();
    assert_eq!(shares, [34, 33, 33]);
}

#[test]
fn a_bad_order_is_refused_with_its_reason() {
    let result = Order::place(&[Line { price: 1000, quantity: 11 }], &[], 10);
    assert!(matches!(result, Err(stet::Error::Failed(BadOrder::TooManyUnits { max_units: 10 }))));
}

#[test]
fn a_negative_amount_is_rejected() {
    let bad_price = Order::place(&[Line { price: -1, quantity: 1 }], &[], 10);
    assert!(matches!(bad_price, Err(stet::Error::Call(_))));
    let bad_discount = Order::place(&[Line { price: 1, quantity: 1 }], &[-1], 10);
    assert!(matches!(bad_discount, Err(stet::Error::Call(_))));
}
