// Lemmas about the terms in dispatch_spec.stet.

part of dispatch

// What depends only on the prices isn't affected by the rest of a unit.
pub proof fn same_prices(a: [Unit], b: [Unit]) {
  require a.size == b.size, every n in 0..a.size { a[n].price == b[n].price }

  claim a.sum(unit => unit.price.full) == b.sum(unit => unit.price.full)
  claim a.sum(unit => unit.price.discount) == b.sum(unit => unit.price.discount)
  claim a.sum(unit => unit.price.cost()) == b.sum(unit => unit.price.cost())
  claim every payment: Payment {
    payment.units.sum(n => cents_at(a, n, :charge))
        == payment.units.sum(n => cents_at(b, n, :charge))
      and payment.units.sum(n => tax_at(a, n, :charge))
        == payment.units.sum(n => tax_at(b, n, :charge))
  }
}

pub proof fn same_refunds(a: [Unit], b: [Unit]) {
  require a.size == b.size
  require every n in 0..a.size { a[n].price == b[n].price and a[n].credit == b[n].credit }

  claim every payment: Payment {
    payment.units.sum(n => cents_at(a, n, :refund))
        == payment.units.sum(n => cents_at(b, n, :refund))
      and payment.units.sum(n => tax_at(a, n, :refund))
        == payment.units.sum(n => tax_at(b, n, :refund))
  }
}

pub proof fn a_release_leaves_them_complete(
  instructions: [Instruction],
  cents: Cents,
  units: [Unit],
  shipping: Shipping,
  context: Context,
) {
  require are_due(instructions, units, shipping, context),
    are_complete(instructions, units, shipping, context)

  claim are_complete(instructions + [:release_hold(cents)], units, shipping, context)
}
