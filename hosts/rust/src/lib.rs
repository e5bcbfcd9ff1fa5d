//! A small shop backend. A real one would keep these two tables in its database, and use a
//! transaction that locks the order's row where this one uses a mutex.
use std::{
    collections::{HashMap, HashSet},
    error::Error,
    sync::{Mutex, MutexGuard},
};
use stet_orders::{
    stet::Error::Failed,
    Checkout, Event, Instruction, Line, Order,
    Refusal::{self, ContradictsWarehouse, NotShipped},
    Summary, UnitView,
};

pub type Result<T> = std::result::Result<T, Box<dyn Error + Send + Sync>>;
pub type OrderId = u64;

/// The most units that this shop sells in one order.
const MAX_UNITS: usize = 10_000;

#[derive(Default)]
struct Tables {
    orders: HashMap<OrderId, String>,
    outbox: Vec<(OrderId, Instruction)>,
}

impl Tables {
    fn load(&self, id: OrderId) -> Result<Order> {
        let saved = self.orders.get(&id).ok_or_else(|| format!("there's no order {id}"))?;
        Ok(Order::load(saved)?)
    }
}

#[derive(Default)]
pub struct Shop {
    tables: Mutex<Tables>,
}

impl Shop {
    pub fn place(&self, lines: &[Line], discounts: &[i64]) -> Result<OrderId> {
        self.insert(&Order::place(lines, discounts, MAX_UNITS)?)
    }

    pub fn check_out(&self, checkout: &Checkout) -> Result<OrderId> {
        self.insert(&Order::from_checkout(checkout, MAX_UNITS)?)
    }

    fn insert(&self, order: &Order) -> Result<OrderId> {
        let saved = order.save()?;
        let mut tables = self.transaction();
        let id = tables.orders.len() as OrderId + 1;
        tables.orders.insert(id, saved);
        Ok(id)
    }

    /// Records an event. The order and its new instructions are stored together or not at all, so
    /// after any error or crash it's safe to report the event again.
    ///
    /// A scan or a return is recorded without the units that get `ContradictsWarehouse` or
    /// `NotShipped`. **The caller has to follow up those refusals,** which are returned, once for
    /// each unit and in the event's order. Any other refusal is an error, and nothing is recorded.
    pub fn report(&self, id: OrderId, event: &Event) -> Result<Vec<Refusal>> {
        let mut tables = self.transaction();
        let mut order = tables.load(id)?;
        let (instructions, refusals) = match event {
            Event::Shipped(units) => apply_parcel(&mut order, Event::Shipped, units)?,
            Event::Returned(units) => apply_parcel(&mut order, Event::Returned, units)?,
            _ => (order.apply(event)?, vec![]),
        };
        tables.orders.insert(id, order.save()?);
        tables.outbox.extend(instructions.into_iter().map(|instruction| (id, instruction)));
        Ok(refusals)
    }

    /// Takes the instructions to send, oldest first. They have to be sent in that order, or a
    /// recall could overtake its shipment. A real outbox keeps each until it's acknowledged.
    pub fn take_outbox(&self) -> Vec<(OrderId, Instruction)> {
        std::mem::take(&mut self.transaction().outbox)
    }

    pub fn units(&self, id: OrderId) -> Result<Vec<UnitView>> {
        Ok(self.transaction().load(id)?.units()?)
    }

    pub fn summary(&self, id: OrderId) -> Result<Summary> {
        Ok(self.transaction().load(id)?.summary()?)
    }

    fn transaction(&self) -> MutexGuard<'_, Tables> {
        self.tables.lock().expect("no transaction panics")
    }
}

/// Applies a scan or a return as one event, and returns the refusals of the units that it left out.
fn apply_parcel(
    order: &mut Order,
    event_for: fn(Vec<usize>) -> Event,
    units: &[usize],
) -> Result<(Vec<Instruction>, Vec<Refusal>)> {
    let known_bad = match order.apply(&event_for(units.to_vec())) {
        Err(Failed(ContradictsWarehouse(unit) | NotShipped(unit))) => unit,
        answer => return Ok((answer?, vec![])),
    };

    // The order names only the first unit that it refuses, so ask it about each one.
    let (mut seen, mut accepted, mut refusals) = (HashSet::new(), vec![], vec![]);
    for &unit in units.iter().filter(|&&unit| seen.insert(unit)) {
        match refusal_of(order, event_for, unit, known_bad)? {
            Some(refusal) => refusals.push(refusal),
            None => accepted.push(unit),
        }
    }
    Ok((order.apply(&event_for(accepted))?, refusals))
}

/// Asks whether one unit has to be left out of its parcel, and why, without recording anything.
///
/// An event with that unit alone would be recorded if it were accepted, and get a payment of its
/// own. So this sends it in front of `known_bad`, which the order is known to refuse. That relies
/// on three of the order's rules:
/// - It judges each unit by itself, so `known_bad` is refused again.
/// - A refused event changes nothing.
/// - The refusal names the first unit that's refused, so it names `unit` only if that's bad.
fn refusal_of(
    order: &mut Order,
    event_for: fn(Vec<usize>) -> Event,
    unit: usize,
    known_bad: usize,
) -> Result<Option<Refusal>> {
    let question = event_for(vec![unit, known_bad]);
    match order.apply(&question).expect_err("known_bad is always refused") {
        Failed(refusal @ (ContradictsWarehouse(named) | NotShipped(named))) => {
            Ok((named == unit).then_some(refusal))
        }
        // After `NoSuchUnit` or `NotAsked`, the whole parcel may be for another order.
        error => Err(error.into()),
    }
}
