// The life of one unit. An event only adds to what's known about it, and what has to be done
// follows from what's known, and not from the order in which it was learned. That's why events can
// cross and repeat.

import ./messages { Event, Refusal, UnitNumber }
import ./pricing { Price }

pub type Stock = unasked | pending | reserved | unavailable
pub type Parcel = unasked | packing | shipped

pub data Unit { price: Price, stock: Stock = :unasked, parcel: Parcel = :unasked }

// What can be asked of another service for a unit.
pub type Task = reserve | ship

// Returns why the event can't be true of this unit, which has the given number.
pub fn Unit.refusal(self, number: UnitNumber, event: Event) -> Refusal? {
  (was_asked, is_contradicted) = match event {
    :reserved(_) => (@stock != :unasked, @stock == :unavailable)
    :out_of_stock(_) => (@stock != :unasked, @stock == :reserved)
    :shipped(_) => (@parcel != :unasked, false)
    :authorized | :declined => (true, false)
  }

  if not was_asked { return :not_asked(number) }
  if is_contradicted { :contradicts_warehouse(number) } else { none }
}

// Returns the unit with the news of an event that concerns it.
pub fn Unit.after(self, event: Event) -> Unit {
  var unit = self
  match event {
    :reserved(_) => if @stock == :pending { unit.stock = :reserved }
    :out_of_stock(_) => if @stock == :pending { unit.stock = :unavailable }
    :shipped(_) => if @parcel == :packing { unit.parcel = :shipped }
    :authorized | :declined => {}
  }

  unit
}

// Returns whether the task is due and hasn't been issued.
pub fn Unit.needs(self, task: Task, is_authorized: Bool) -> Bool {
  match task {
    :reserve => is_authorized and @stock == :unasked
    :ship => @stock == :reserved and @parcel == :unasked
  }
}

// Returns the unit as it is once all that it needs has been issued.
pub fn Unit.with_tasks_issued(self, is_authorized: Bool) -> Unit {
  claim every task: Task { not result.needs(task, is_authorized) }

  var unit = self
  if @needs(:reserve, is_authorized) { unit.stock = :pending }
  if @needs(:ship, is_authorized) { unit.parcel = :packing }
  unit
}
