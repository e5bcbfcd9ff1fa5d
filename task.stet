// What a unit or the shipping can need another service to do.

import ./delivery { Delivery }
import ./messages { Kind, PaymentId }

pub type Task = reserve | ship | recall | release_stock | charge | refund | credit

// The kind of instruction that asks for the task.
pub spec fn Task.kind(self) -> Kind {
  match self {
    :reserve => :reserve
    :ship => :ship
    :recall => :recall
    :release_stock => :release_stock
    :charge => :charge
    :refund | :credit => :refund
  }
}

// What a unit or the shipping has to be told about its order, to issue its tasks.
pub data Context {
  is_authorized: Bool,
  delivery: Delivery,
  // Whether any charge is due, and its id if so.
  has_charge: Bool,
  charge_id: PaymentId,
  // The same for a refund or a credit, which are never due together.
  has_refund: Bool,
  refund_id: PaymentId,
}
