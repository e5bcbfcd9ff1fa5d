// What a unit or the shipping can need another service to do.

import ./delivery { Delivery }
import ./messages { PaymentId }

pub type Task = reserve | ship | recall | release_stock | charge | refund

// What a unit or the shipping has to be told about its order, to issue its tasks.
pub data Context {
  is_authorized: Bool,
  delivery: Delivery,
  charge_id: PaymentId,
  refund_id: PaymentId,
}
