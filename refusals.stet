// Chooses why an event can't be true of an order.

part of orders

// Of several units that are refused, the first in the event gives the reason.
fn Order.refusal(self, event: Event) -> Refusal? {
  if event.payment() is some(id) { return @payment_refusal(id, event) }
  for number in event.units() {
    unit = @units.get(number) else return :no_such_unit(number)
    if unit.refusal(number, event) is some(refusal) { return refusal }
  }

  none
}

// A unit or the shipping forgets a payment only when that has failed and is tried again. So a
// payment that was issued, and isn't pending or successful on any of them, has failed.
fn Order.payment_refusal(self, id: PaymentId, event: Event) -> Refusal? {
  if id >= @next_payment { return :no_such_payment(id) }

  has_succeeded = @has_transfer(:succeeded(id))
  has_failed = not has_succeeded and not @has_transfer(:pending(id))
  match event {
    :payment_succeeded(_) if has_failed => :contradicts_payment_service(id)
    :payment_failed(_) if has_succeeded => :contradicts_payment_service(id)
    :retry_requested(_) | :written_off(_) if not has_failed => :payment_has_not_failed(id)
    :retry_requested(_) if @has_transfer(:written_off(id)) => :payment_written_off(id)
    :written_off(_) if not @has_charge(id) => :cannot_write_off(id)
    else => none
  }
}

fn Order.has_transfer(self, transfer: Transfer) -> Bool {
  @shipping.charge == transfer
    or @shipping.refund == transfer
    or @units.any(
      unit => unit.charge == transfer
        or unit.refund == transfer
        or unit.credit.payment() == transfer
    )
}

fn Order.has_charge(self, id: PaymentId) -> Bool {
  @shipping.charge.id() == id or @units.any(unit => unit.charge.id() == id)
}
