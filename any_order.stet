// The rules that hold of any order that can be placed or loaded, whatever events led to it.

part of orders

// A unit costs its price, less both discounts, plus its tax, and never less than that tax.
pub proof fn no_unit_costs_less_than_its_tax(price: Price) {
  claim price.cost() == price.full - price.line_discount - price.discount + price.tax
  claim price.cost() >= price.tax
}

// The summary's prices are the order's own, and they add up to its total.
pub proof fn the_summary_adds_up(order: Order) {
  spec seen = order.summary()
  claim seen.subtotal == order.units.sum(unit => unit.price.full)
  claim seen.discounts == order.units.sum(unit => unit.price.line_discount) + order.discount
  claim seen.tax == order.units.sum(unit => unit.price.tax) + order.shipping.tax
  claim seen.shipping_fee == order.shipping.fee
  claim seen.total == seen.subtotal - seen.discounts + seen.tax + seen.shipping_fee
}

// A unit that the customer doesn't have, and that they paid for, is being refunded, unless its
// credit is for all of that. And a unit that they do have is being charged, unless it's free.
pub proof fn customers_pay_for_what_they_keep(order: Order) {
  claim every unit in order.units {
    seen = view.view_of(unit)
    is_kept = seen.status == :shipped
    seen.refunded <= seen.charged
      and seen.charged == (if seen.charge is :succeeded(_) { unit.price.cost() } else { 0 })
      and (seen.credit == 0) == (seen.credit_payment == :unasked)
      and is_kept == (unit.parcel == :shipped and seen.cancellation != :accepted)
      and if is_kept {
        seen.refund == :unasked and (seen.charge != :unasked or unit.price.cost() == 0)
      } else {
        seen.charged == seen.credit or seen.refund != :unasked
      }
  }
}
