// An order as it was saved before there were checkouts. It has types of its own, since a default
// for a new field would also be given to a new row that had lost that field.

part of orders

// These are the rules that such a row was saved under. All of Order's are proved to follow.
type OrderV1 { units: List<UnitV1>, discount: Cents, hold: Hold, next_payment: PaymentId }
  claim not @units.is_empty()
  claim @units.sum(unit => unit.price.discount) == @discount
  claim @units.sum(unit => unit.price.full) <= Int.max_value()
  claim keep_the_old_rules(upgraded(@units), @discount, @hold, @next_payment)

spec fn keep_the_old_rules(
  units: [Unit],
  discount: Cents,
  hold: Hold,
  next_payment: PaymentId,
) -> Bool {
  are_priced_by_line(units)
    and have_fair_shares(units, discount)
    and (every unit in units { unit.is_sound() and unit.has_only_ids_below(next_payment) })
    and (hold.is_authorized() or every unit in units { unit.stock == :unasked })
    and (next_payment == 0 or units.any(unit => unit.could_have_been_charged()))
    and (every unit in units { unit.is_up_to_date(hold.is_authorized()) })
    and (not hold.is_authorized()
      or (hold == :held) == units.any(unit => unit.may_still_be_charged()))
    and payments.are_consistent(units)
}

OrderV1 is Json

data UnitV1 {
  price: PriceV1,
  stock: Stock,
  parcel: Parcel,
  is_unwanted: Bool,
  recall: Recall,
  charge: Transfer,
  refund: Transfer,
}

data PriceV1 { line: Size, full: Cents, discount: Cents } where discount <= full

fn OrderV1.upgraded(self) -> Order {
  units = upgraded(@units)
  proof sum_le(units, unit => unit.price.cost(), unit => unit.price.full)
  prove have_even_parts(units)
  Order {
    units,
    discount: @discount,
    shipping: Shipping.new(0, 0),
    hold: @hold,
    next_payment: @next_payment,
  }
}

fn upgraded(units: [UnitV1]) -> List<Unit> { units.map(unit => unit.upgraded()) }

fn UnitV1.upgraded(self) -> Unit {
  PriceV1 { line, full, discount } = @price
  Unit {
    price: Price { line, full, line_discount: 0, discount, tax: 0 },
    stock: @stock,
    parcel: @parcel,
    is_unwanted: @is_unwanted,
    recall: @recall,
    charge: @charge,
    refund: @refund,
  }
}
