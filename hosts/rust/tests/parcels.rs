//! Tests what the backend does with a scan or a return if some of its units are refused.
use shop::{OrderId, Shop};
use std::{sync::Barrier, thread};
use stet_orders::{stet, Checkout, CheckoutLine, Event, Instruction, Line, Payment, Refusal};

/// Three mugs and a lamp, which cost 978, 979, 978 and 5058. Shipping is 647, and the total 8640.
fn packed() -> (Shop, OrderId) {
    let mugs = CheckoutLine { price: 1000, quantity: 3, discount: 100, tax: 218 };
    let lamp = CheckoutLine { price: 5000, quantity: 1, discount: 0, tax: 375 };
    let lines = vec![mugs, lamp];
    let checkout = Checkout { lines, discounts: vec![500], shipping_fee: 599, shipping_tax: 48 };
    let shop = Shop::default();
    let id = shop.check_out(&checkout).unwrap();
    shop.report(id, &Event::Authorized).unwrap();
    shop.report(id, &Event::Reserved(vec![0, 1, 2, 3])).unwrap();
    shop.take_outbox();
    (shop, id)
}

fn payment(id: i64, units: &[usize], cents: i64, tax: i64, shipping_fee: i64) -> Payment {
    Payment { id, units: units.to_vec(), cents, tax, shipping_fee }
}

fn sent(shop: &Shop) -> Vec<Instruction> {
    shop.take_outbox().into_iter().map(|(_, instruction)| instruction).collect()
}

/// Reports an event, checks what it issues, and returns what the caller is told.
#[track_caller]
fn told(shop: &Shop, id: OrderId, event: Event, issued: &[Instruction]) -> Vec<Refusal> {
    let refusals = shop.report(id, &event).unwrap();
    assert_eq!(sent(shop), issued);
    refusals
}

#[track_caller]
fn check(shop: &Shop, id: OrderId, event: Event, issued: &[Instruction]) {
    assert_eq!(told(shop, id, event, issued), []);
}

#[test]
fn a_parcel_that_names_a_lost_unit_is_charged_for_the_others() {
    let (shop, id) = packed();
    check(&shop, id, Event::Lost(vec![0]), &[]);

    let before = shop.units(id).unwrap();
    let error = shop.report(id, &Event::Shipped(vec![0, 1, 4])).unwrap_err();
    assert_eq!(error.to_string(), "the order has no unit 4");
    assert_eq!((shop.units(id).unwrap(), sent(&shop)), (before, vec![]));

    let charge = Instruction::Charge(payment(0, &[1, 2, 3], 7662, 568, 599));
    let scan = Event::Shipped(vec![0, 1, 2, 3]);
    assert_eq!(told(&shop, id, scan.clone(), &[charge]), [Refusal::ContradictsWarehouse(0)]);
    assert_eq!(told(&shop, id, scan, &[]), [Refusal::ContradictsWarehouse(0)]);
    check(&shop, id, Event::PaymentSucceeded(0), &[Instruction::ReleaseHold(978)]);
}

#[test]
fn a_return_that_names_a_stopped_unit_is_refunded_for_the_others() {
    let (shop, id) = packed();
    check(&shop, id, Event::CancelRequested(vec![0]), &[Instruction::Recall(vec![0])]);
    let charge = Instruction::Charge(payment(0, &[0, 1, 2, 3], 8640, 641, 599));
    check(&shop, id, Event::Shipped(vec![0, 1, 2, 3]), &[charge]);
    check(&shop, id, Event::PaymentSucceeded(0), &[]);
    let refund = Instruction::Refund(payment(1, &[0], 978, 73, 0));
    let stop = Event::RecallSucceeded(vec![0]);
    check(&shop, id, stop, &[Instruction::ReleaseStock(vec![0]), refund]);

    let refund = Instruction::Refund(payment(2, &[1, 2, 3], 7662, 568, 599));
    let refusals = told(&shop, id, Event::Returned(vec![0, 1, 2, 3]), &[refund]);
    assert_eq!(refusals, [Refusal::ContradictsWarehouse(0)]);
}

#[test]
fn a_return_that_names_units_with_no_scan_is_refunded_for_the_others() {
    let (shop, id) = packed();
    let charge = Instruction::Charge(payment(0, &[3], 5705, 423, 599));
    check(&shop, id, Event::Shipped(vec![3]), &[charge]);
    check(&shop, id, Event::PaymentSucceeded(0), &[]);

    let refund = Instruction::Refund(payment(1, &[3], 5058, 375, 0));
    let refusals = told(&shop, id, Event::Returned(vec![2, 3, 1, 2]), &[refund]);
    assert_eq!(refusals, [Refusal::NotShipped(2), Refusal::NotShipped(1)]);
}

/// Has a unit in each state that a scan or a return can find it in. Unit 9 doesn't exist.
fn shop_with_every_kind_of_unit() -> (Shop, OrderId) {
    let shop = Shop::default();
    let id = shop.place(&[Line { price: 1000, quantity: 9 }], &[7]).unwrap();
    for event in [
        Event::Authorized,
        Event::Reserved((1..9).collect()),
        Event::CancelRequested(vec![7, 8]),
        Event::Shipped(vec![3, 4, 5, 8]),
        Event::PaymentSucceeded(0),
        Event::Returned(vec![5]),
        Event::Lost(vec![6]),
        Event::RecallSucceeded(vec![7, 8]),
    ] {
        shop.report(id, &event).unwrap();
    }
    shop.take_outbox();
    (shop, id)
}

/// Returns why a unit of that order can't have been scanned, or can't have come back.
fn reason_against(event: &Event, unit: usize) -> Option<Refusal> {
    match (event, unit) {
        (_, 0) => Some(Refusal::NotAsked(unit)),
        (_, 9) => Some(Refusal::NoSuchUnit(unit)),
        (Event::Shipped(_), 6) => Some(Refusal::ContradictsWarehouse(unit)),
        (Event::Returned(_), 7 | 8) => Some(Refusal::ContradictsWarehouse(unit)),
        (Event::Returned(_), 1 | 2 | 6) => Some(Refusal::NotShipped(unit)),
        _ => None,
    }
}

#[test]
fn any_parcel_does_what_its_true_units_do_alone_unless_it_may_be_for_another_order() {
    for kind in [Event::Shipped, Event::Returned] {
        for digits in 0..1000 {
            let units = vec![digits / 100, digits / 10 % 10, digits % 10];
            let event = kind(units.clone());
            let stray = units.iter().find(|&&unit| unit == 0 || unit == 9);
            let is_true = |&unit: &usize| stray.is_none() && reason_against(&event, unit).is_none();
            let (twin, id) = shop_with_every_kind_of_unit();
            twin.report(id, &kind(units.iter().copied().filter(is_true).collect())).unwrap();

            let (shop, id) = shop_with_every_kind_of_unit();
            let answer = shop.report(id, &event);
            assert_eq!(sent(&shop), sent(&twin), "{event:?}");
            assert_eq!(shop.units(id).unwrap(), twin.units(id).unwrap(), "{event:?}");
            if let Some(&unit) = stray {
                let error = answer.unwrap_err();
                let Some(stet::Error::<Refusal>::Failed(refusal)) = error.downcast_ref() else {
                    panic!("{event:?} got {error}")
                };
                assert_eq!(Some(refusal), reason_against(&event, unit).as_ref());
            } else {
                let firsts = (0..3).filter(|&i| !units[..i].contains(&units[i]));
                let reasons =
                    Vec::from_iter(firsts.filter_map(|i| reason_against(&event, units[i])));
                assert_eq!(answer.unwrap(), reasons, "{event:?}");
            }
        }
    }
}

#[test]
fn any_other_event_is_still_refused_whole() {
    let (shop, id) = shop_with_every_kind_of_unit();
    let before = shop.units(id).unwrap();
    let error = shop.report(id, &Event::Lost(vec![1, 3])).unwrap_err();
    assert_eq!(error.to_string(), "the warehouse gave the opposite answer for unit 3");
    assert_eq!((shop.units(id).unwrap(), sent(&shop)), (before, vec![]));
}

#[test]
fn copies_of_the_largest_scan_that_race_make_one_charge_for_the_units_that_are_not_lost() {
    let all = Vec::from_iter(0..10_000);
    let (lost, others): (Vec<usize>, Vec<usize>) = all.iter().partition(|&unit| unit % 2 == 1);
    let shop = Shop::default();
    let id = shop.place(&[Line { price: 3, quantity: all.len() }], &[]).unwrap();
    for event in [Event::Authorized, Event::Reserved(all.clone()), Event::Lost(lost.clone())] {
        shop.report(id, &event).unwrap();
    }
    shop.take_outbox();

    let refusals = Vec::from_iter(lost.into_iter().map(Refusal::ContradictsWarehouse));
    let start = Barrier::new(4);
    thread::scope(|scope| {
        for _ in 0..4 {
            scope.spawn(|| {
                start.wait();
                assert_eq!(shop.report(id, &Event::Shipped(all.clone())).unwrap(), refusals);
            });
        }
    });
    assert_eq!(sent(&shop), [Instruction::Charge(payment(0, &others, 15_000, 0, 0))]);
}
