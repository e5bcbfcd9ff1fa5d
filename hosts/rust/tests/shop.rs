//! Tests the small backend, and its demo.
use shop::{OrderId, Shop};
use std::{process::Command, sync::Barrier, thread};
use stet_orders::{Cancellation, Event, Instruction, Line};

const UNITS: usize = 12;

fn shop_that_is_packing() -> (Shop, OrderId) {
    let shop = Shop::default();
    let id = shop.place(&[Line { price: 1000, quantity: UNITS }], &[7]).unwrap();
    shop.report(id, &Event::Authorized).unwrap();
    shop.report(id, &Event::Reserved((0..UNITS).collect())).unwrap();
    shop.take_outbox();
    (shop, id)
}

#[test]
fn scans_and_cancellations_that_race_and_repeat_charge_each_unit_once() {
    let (shop, id) = shop_that_is_packing();
    let start = Barrier::new(6);
    thread::scope(|scope| {
        for event in [Event::Shipped, Event::CancelRequested].repeat(3) {
            let (shop, start) = (&shop, &start);
            scope.spawn(move || {
                start.wait();
                for unit in 0..UNITS {
                    assert_eq!(shop.report(id, &event(vec![unit])).unwrap(), []);
                }
            });
        }
    });

    let (mut charged, mut recalled, mut cents) = (vec![], vec![], 0);
    for (_, instruction) in shop.take_outbox() {
        match instruction {
            Instruction::Charge(payment) => {
                charged.extend(payment.units);
                cents += payment.cents;
            }
            Instruction::Recall(units) => recalled.extend(units),
            other => panic!("unexpected {other:?}"),
        }
    }
    assert_eq!(charged, Vec::from_iter(0..UNITS));
    assert_eq!(cents, 11_993);

    for (number, unit) in shop.units(id).unwrap().iter().enumerate() {
        let recalls = recalled.iter().filter(|&&each| each == number).count();
        assert!(matches!(
            (recalls, &unit.cancellation),
            (0, Cancellation::TooLate) | (1, Cancellation::Pending)
        ));
    }
}

#[test]
fn credits_and_returns_that_race_and_repeat_pay_back_just_what_was_charged() {
    let (shop, id) = shop_that_is_packing();
    shop.report(id, &Event::Shipped((0..UNITS).collect())).unwrap();
    shop.report(id, &Event::PaymentSucceeded(0)).unwrap();
    shop.take_outbox();
    shop.report(id, &Event::CreditRequested(0, 300)).unwrap();

    let events: [fn(usize) -> Event; 3] = [
        |unit| Event::CreditRequested(unit, 300),
        |unit| Event::CreditRequested(unit, 200),
        |unit| Event::Returned(vec![unit]),
    ];
    let start = Barrier::new(6);
    thread::scope(|scope| {
        for event in events.repeat(2) {
            let (shop, start) = (&shop, &start);
            scope.spawn(move || {
                start.wait();
                for unit in 0..UNITS {
                    match shop.report(id, &event(unit)) {
                        Ok(refusals) => assert_eq!(refusals, []),
                        Err(error) => {
                            let refusal = format!("unit {unit} can't be given that credit");
                            assert_eq!(error.to_string(), refusal);
                        }
                    }
                }
            });
        }
    });

    let mut refunds = vec![vec![]; UNITS];
    for (_, instruction) in shop.take_outbox() {
        let Instruction::Refund(payment) = instruction else { panic!("only refunds are due") };
        refunds[payment.units[0]].push(payment.cents);
    }
    for (unit, refunds) in shop.units(id).unwrap().iter().zip(refunds) {
        match unit.credit {
            0 => assert_eq!(refunds, [unit.charged]),
            credit => assert_eq!(refunds, [credit, unit.charged - credit]),
        }
    }
}

#[test]
fn an_early_credit_is_given_if_it_is_reported_again_once_its_unit_is_paid_for() {
    let (shop, id) = shop_that_is_packing();
    let credit = Event::CreditRequested(0, 300);
    shop.report(id, &Event::Shipped(vec![0])).unwrap();
    let error = shop.report(id, &credit).unwrap_err();
    assert_eq!(error.to_string(), "unit 0 isn't paid for yet, so its credit has to wait");
    shop.report(id, &Event::PaymentSucceeded(0)).unwrap();
    assert_eq!(shop.units(id).unwrap()[0].credit, 0);
    shop.report(id, &credit).unwrap();
    assert_eq!(shop.units(id).unwrap()[0].credit, 300);
}

#[test]
fn a_refused_event_stores_nothing() {
    let (shop, id) = shop_that_is_packing();
    let before = shop.units(id).unwrap();
    let error = shop.report(id, &Event::Shipped(vec![0, UNITS])).unwrap_err();
    assert_eq!(error.to_string(), "the order has no unit 12");
    assert_eq!(shop.units(id).unwrap(), before);
    assert_eq!(shop.take_outbox(), []);
}

#[test]
fn the_demo_prints_its_story() {
    let output = Command::new(env!("CARGO_BIN_EXE_shop")).output().unwrap();
    assert!(output.status.success());
    assert_eq!(String::from_utf8(output.stdout).unwrap(), include_str!("demo.txt"));
}
