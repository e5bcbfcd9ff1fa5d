//! Checks that values and errors cross between Rust and the library as they should.
use stet_orders::{
    stet, BadOrder, Checkout, CheckoutLine, Event, Instruction, Line, Order, Refusal, Status,
    Transfer,
};

#[test]
fn a_discount_is_spread_in_whole_cents() {
    let order = Order::place(&[Line { price: 1000, quantity: 3 }], &[100], 10).unwrap();
    let shares: Vec<i64> = order.units().unwrap().iter().map(|unit| unit.price.discount).collect();
    assert_eq!(shares, [34, 33, 33]);
}

#[test]
fn a_bad_order_is_refused_with_its_reason() {
    let result = Order::place(&[Line { price: 1000, quantity: 11 }], &[], 10);
    assert!(matches!(result, Err(stet::Error::Failed(BadOrder::TooManyUnits { max_units: 10 }))));
}

#[test]
fn max_units_is_at_most_two_to_the_56th() {
    let mugs = CheckoutLine { price: 1000, quantity: 3, discount: 100, tax: 218 };
    let lamp = CheckoutLine { price: 5000, quantity: 1, discount: 0, tax: 375 };
    let lines = vec![mugs, lamp];
    let checkout = Checkout { lines, discounts: vec![500], shipping_fee: 599, shipping_tax: 48 };
    assert_eq!(Order::from_checkout(&checkout, 1 << 56).unwrap().summary().unwrap().total, 8640);
    for too_many in [(1 << 56) + 1, usize::MAX] {
        assert!(matches!(Order::from_checkout(&checkout, too_many), Err(stet::Error::Call(_))));
    }
}

#[test]
fn a_negative_amount_is_rejected() {
    let bad_price = Order::place(&[Line { price: -1, quantity: 1 }], &[], 10);
    assert!(matches!(bad_price, Err(stet::Error::Call(_))));
    let bad_discount = Order::place(&[Line { price: 1, quantity: 1 }], &[-1], 10);
    assert!(matches!(bad_discount, Err(stet::Error::Call(_))));
}

#[test]
fn a_negative_credit_is_rejected_and_changes_nothing() {
    let mut order = Order::place(&[Line { price: 1000, quantity: 1 }], &[], 10).unwrap();
    for event in [
        Event::Authorized,
        Event::Reserved(vec![0]),
        Event::Shipped(vec![0]),
        Event::PaymentSucceeded(0),
    ] {
        order.apply(&event).unwrap();
    }

    let row = order.save().unwrap();
    assert!(matches!(order.apply(&Event::CreditRequested(0, -1)), Err(stet::Error::Call(_))));
    let nothing = order.apply(&Event::CreditRequested(0, 0));
    assert!(matches!(nothing, Err(stet::Error::Failed(Refusal::CannotCredit(0)))));
    assert_eq!(order.save().unwrap(), row);
}

#[test]
fn a_refusal_leaves_the_order_usable() {
    let mut order = Order::place(&[Line { price: 1000, quantity: 1 }], &[], 10).unwrap();
    let early = order.apply(&Event::Shipped(vec![0]));
    assert!(matches!(early, Err(stet::Error::Failed(Refusal::NotAsked(0)))));
    assert!(matches!(order.apply(&Event::PaymentFailed(-1)), Err(stet::Error::Call(_))));
    assert_eq!(order.apply(&Event::Authorized).unwrap(), [Instruction::Reserve(vec![0])]);
}

#[test]
fn text_that_is_not_an_order_is_not_loaded() {
    assert!(matches!(Order::load("{}"), Err(stet::Error::Failed(_))));
}

#[test]
fn a_huge_order_goes_through_its_whole_life() {
    let all: Vec<usize> = (0..200_000).collect();
    let line = Line { price: 40_000_000_000_000, quantity: all.len() };
    let mut order = Order::place(&[line], &[123_456_789], all.len()).unwrap();
    let mut cents = vec![];
    for event in [
        Event::Authorized,
        Event::Reserved(all.clone()),
        Event::CancelRequested(all.clone()),
        Event::RecallFailed(all.clone()),
        Event::Shipped(all.clone()),
        Event::PaymentSucceeded(0),
        Event::Returned(all.clone()),
    ] {
        for instruction in order.apply(&event).unwrap() {
            if let Instruction::Charge(payment) | Instruction::Refund(payment) = instruction {
                cents.push(payment.cents);
            }
        }
        order = Order::load(&order.save().unwrap()).unwrap();
    }
    assert_eq!(cents, [8_000_000_000_000_000_000 - 123_456_789; 2]);
}

#[test]
fn a_huge_order_that_is_half_lost_and_half_written_off_releases_its_whole_hold() {
    let all: Vec<usize> = (0..200_000).collect();
    let (sent, lost) = all.split_at(100_000);
    let mut order =
        Order::place(&[Line { price: 5, quantity: all.len() }], &[7], all.len()).unwrap();
    for event in [
        Event::Authorized,
        Event::Reserved(all.clone()),
        Event::Shipped(sent.to_vec()),
        Event::Lost(lost.to_vec()),
        Event::PaymentFailed(0),
    ] {
        order.apply(&event).unwrap();
    }
    assert_eq!(order.apply(&Event::WrittenOff(0)).unwrap(), [Instruction::ReleaseHold(999_993)]);

    let mut order = Order::load(&order.save().unwrap()).unwrap();
    let units = order.units().unwrap();
    assert!(sent.iter().all(|&n| units[n].charge == Transfer::WrittenOff(0)));
    assert!(lost.iter().all(|&n| units[n].status == Status::Lost));
    let returned = order.apply(&Event::Returned(all));
    assert!(matches!(returned, Err(stet::Error::Failed(Refusal::NotShipped(100_000)))));
}

/// One line has half of the units, and each of the others has a line to itself.
#[test]
fn a_huge_checkout_is_charged_and_refunded_to_the_cent() {
    let mut lines = vec![CheckoutLine { price: 5, quantity: 1, discount: 1, tax: 2 }; 100_000];
    lines.push(CheckoutLine { price: 5, quantity: 100_000, discount: 7, tax: 150_001 });
    let checkout = Checkout { lines, discounts: vec![11], shipping_fee: 599, shipping_tax: 48 };
    let all: Vec<usize> = (0..200_000).collect();
    let mut order = Order::from_checkout(&checkout, all.len()).unwrap();
    let mut amounts = vec![];
    for event in [
        Event::Authorized,
        Event::Reserved(all.clone()),
        Event::Shipped(all.clone()),
        Event::PaymentSucceeded(0),
        Event::Returned(all.clone()),
        Event::PaymentSucceeded(1),
    ] {
        for instruction in order.apply(&event).unwrap() {
            if let Instruction::Charge(payment) | Instruction::Refund(payment) = instruction {
                amounts.push((payment.cents, payment.tax, payment.shipping_fee));
            }
        }
        order = Order::load(&order.save().unwrap()).unwrap();
    }
    assert_eq!(amounts, [(1_250_630, 350_049, 599); 2]);
    let summary = order.summary().unwrap();
    assert_eq!([summary.total, summary.charged, summary.refunded], [1_250_630; 3]);
}

/// If `load` compared every two payments, this would take minutes.
#[test]
fn a_huge_order_with_a_charge_for_each_unit_is_checked_as_it_loads() {
    const COUNT: usize = 200_000;
    let unit = |result: &str, id: usize| {
        format!(
            r#"{{"price":{{"line":0,"full":5,"discount":0}},"stock":"reserved","parcel":"shipped",
            "is_unwanted":false,"recall":"unasked","charge":{{"{result}":{id}}},
            "refund":"unasked"}}"#
        )
    };
    let row = |units: &[String]| {
        let units = units.join(",");
        format!(r#"{{"units":[{units}],"discount":0,"hold":"held","next_payment":{COUNT}}}"#)
    };

    let mut units: Vec<String> = (0..COUNT).map(|n| unit("pending", n * 7919 % COUNT)).collect();
    assert!(Order::load(&row(&units)).is_ok());
    units[COUNT - 1] = unit("succeeded", 0);
    assert!(matches!(Order::load(&row(&units)), Err(stet::Error::Failed(_))));
}

/// The same goes for every two credits.
#[test]
fn a_huge_order_with_a_credit_for_each_unit_loads_and_is_refunded_the_rest() {
    const COUNT: usize = 200_000;
    let unit = |id: usize| {
        format!(
            r#"{{"price":{{"line":0,"full":5,"line_discount":0,"discount":0,"tax":3}},
            "stock":"reserved","parcel":"shipped","is_unwanted":false,"recall":"unasked",
            "charge":{{"succeeded":0}},"refund":"unasked",
            "credit":{{"given":[3,{{"succeeded":{id}}}]}}}}"#
        )
    };
    let row = |units: &[String]| {
        let (units, next_payment) = (units.join(","), COUNT + 1);
        format!(
            r#"{{"stet_version":3,"units":[{units}],"discount":0,
            "shipping":{{"fee":0,"tax":0,"charge":"unasked","refund":"unasked"}},
            "hold":"settled","next_payment":{next_payment}}}"#
        )
    };

    let mut units: Vec<String> = (0..COUNT).map(|n| unit(1 + n * 7919 % COUNT)).collect();
    let mut order = Order::load(&row(&units)).unwrap();
    assert_eq!(order.summary().unwrap().refunded, 600_000);
    let instructions = order.apply(&Event::Returned((0..COUNT).collect())).unwrap();
    let [Instruction::Refund(rest)] = &instructions[..] else { panic!("one refund is due") };
    assert_eq!((rest.cents, rest.tax), (1_000_000, 400_000));

    units[COUNT - 1] = unit(1);
    assert!(matches!(Order::load(&row(&units)), Err(stet::Error::Failed(_))));
}
