//! A small shop backend. A real one would keep these two tables in its database, and use a
//! transaction that locks the order's row where this one uses a mutex.
use std::{
    collections::HashMap,
    error::Error,
    sync::{Mutex, MutexGuard},
};
use stet_orders::{Checkout, Event, Instruction, Line, Order, Summary, UnitView};

pub type Result<T> = std::result::Result<T, Box<dyn Error + Send + Sync>>;
pub type OrderId = u64;

/// The most units that this shop sells in one order.
const MAX_UNITS: usize = 10_000;

#[derive(Default)]
struct Tables {
    orders: HashMap<OrderId, String>,
    outbox: Vec<(OrderId, Instruction)>,
}

impl Tables {
    fn load(&self, id: OrderId) -> Result<Order> {
        let saved = self.orders.get(&id).ok_or_else(|| format!("there's no order {id}"))?;
        Ok(Order::load(saved)?)
    }
}

#[derive(Default)]
pub struct Shop {
    tables: Mutex<Tables>,
}

impl Shop {
    pub fn place(&self, lines: &[Line], discounts: &[i64]) -> Result<OrderId> {
        self.insert(&Order::place(lines, discounts, MAX_UNITS)?)
    }

    pub fn check_out(&self, checkout: &Checkout) -> Result<OrderId> {
        self.insert(&Order::from_checkout(checkout, MAX_UNITS)?)
    }

    fn insert(&self, order: &Order) -> Result<OrderId> {
        let saved = order.save()?;
        let mut tables = self.transaction();
        let id = tables.orders.len() as OrderId + 1;
        tables.orders.insert(id, saved);
        Ok(id)
    }

    /// Records an event. The order and its new instructions are stored together or not at all, so
    /// after any error or crash it's safe to report the event again.
    pub fn report(&self, id: OrderId, event: &Event) -> Result<()> {
        let mut tables = self.transaction();
        let mut order = tables.load(id)?;
        let instructions = order.apply(event)?;
        tables.orders.insert(id, order.save()?);
        tables.outbox.extend(instructions.into_iter().map(|instruction| (id, instruction)));
        Ok(())
    }

    /// Takes the instructions to send, oldest first. They have to be sent in that order, or a
    /// recall could overtake its shipment. A real outbox keeps each until it's acknowledged.
    pub fn take_outbox(&self) -> Vec<(OrderId, Instruction)> {
        std::mem::take(&mut self.transaction().outbox)
    }

    pub fn units(&self, id: OrderId) -> Result<Vec<UnitView>> {
        Ok(self.transaction().load(id)?.units()?)
    }

    pub fn summary(&self, id: OrderId) -> Result<Summary> {
        Ok(self.transaction().load(id)?.summary()?)
    }

    fn transaction(&self) -> MutexGuard<'_, Tables> {
        self.tables.lock().expect("no transaction panics")
    }
}
