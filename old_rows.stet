// Orders as earlier versions saved them. Each layout has types of its own, since a default
// for a new field would also be given to a new row that had lost that field.

part of orders

// A row from before credits, with the rules that it was saved under. All of Order's are proved to
// follow.
type OrderV2 {
  units: List<UnitV2>,
  discount: Cents,
  shipping: Shipping,
  hold: Hold,
  next_payment: PaymentId,
}
  claim keep_the_v2_rules(from_v2(@units), @discount, @shipping, @hold, @next_payment)

spec fn keep_the_v2_rules(
  units: [Unit],
  discount: Cents,
  shipping: Shipping,
  hold: Hold,
  next_payment: PaymentId,
) -> Bool {
  // A written-off unit counted for shipping then, like any other that's kept.
  delivery = if units.any(unit => unit.is_kept()) {
    Delivery.some_billable
  } else {
    Delivery.of(units)
  }

  not units.is_empty()
    and units.sum(unit => unit.price.discount) == discount
    and units.sum(unit => unit.price.full) <= Int.max_value()
    and units.sum(unit => unit.price.cost()) + shipping.cost() <= Int.max_value()
    and are_priced_by_line(units)
    and have_fair_shares(units, discount)
    and are_split_evenly(units)
    and (every unit in units { unit.is_sound() and unit.has_only_ids_below(next_payment) })
    and shipping.is_sound(delivery)
    and shipping.has_only_ids_below(next_payment)
    and (hold.is_authorized() or every unit in units { unit.stock == :unasked })
    and (next_payment == 0
      or units.any(
        unit => unit.could_have_been_charged() or (unit.has_left() and shipping.cost() > 0)
      ))
    and (next_payment > 0
      or shipping.cost() == 0
      or every unit in units { unit.parcel != :returned })
    and (every unit in units { unit.is_up_to_date(hold.is_authorized()) })
    and shipping.is_up_to_date(delivery)
    and (not hold.is_authorized()
      or (hold == :held)
        == (units.any(unit => unit.may_still_be_charged())
          or shipping.may_still_be_charged(delivery)))
    and payments.are_consistent(units)
    and payments.agree_with_shipping(units, shipping)
}

OrderV2 is Json {
  version = 2
  fn upgrade(take old: OrderV1) -> OrderV2 { old.upgraded() }
}

data UnitV2 {
  price: Price,
  stock: Stock,
  parcel: Parcel,
  is_unwanted: Bool,
  recall: Recall,
  charge: Transfer,
  refund: Transfer,
}

fn OrderV2.upgraded(self) -> Order {
  Order {
    units: from_v2(@units),
    discount: @discount,
    shipping: @shipping,
    hold: @hold,
    next_payment: @next_payment,
  }
}

fn from_v2(units: [UnitV2]) -> List<Unit> { units.map(unit => unit.upgraded()) }

fn UnitV2.upgraded(self) -> Unit {
  UnitV2 { price, stock, parcel, is_unwanted, recall, charge, refund } = self
  Unit { price, stock, parcel, is_unwanted, recall, charge, refund, credit: :absent }
}

// A row from before checkouts, with the rules that it was saved under. All of OrderV2's are proved
// to follow.
type OrderV1 { units: List<UnitV1>, discount: Cents, hold: Hold, next_payment: PaymentId }
  claim not @units.is_empty()
  claim @units.sum(unit => unit.price.discount) == @discount
  claim @units.sum(unit => unit.price.full) <= Int.max_value()
  claim keep_the_v1_rules(from_v1(@units), @discount, @hold, @next_payment)

spec fn keep_the_v1_rules(
  units: [Unit],
  discount: Cents,
  hold: Hold,
  next_payment: PaymentId,
) -> Bool {
  are_priced_by_line(units)
    and have_fair_shares(units, discount)
    and (every unit in units { unit.is_sound() and unit.has_only_ids_below(next_payment) })
    and (hold.is_authorized() or every unit in units { unit.stock == :unasked })
    and (next_payment == 0 or units.any(unit => unit.could_have_been_charged()))
    and (every unit in units { unit.is_up_to_date(hold.is_authorized()) })
    and (not hold.is_authorized()
      or (hold == :held) == units.any(unit => unit.may_still_be_charged()))
    and payments.are_consistent(units)
}

OrderV1 is Json

data UnitV1 {
  price: PriceV1,
  stock: Stock,
  parcel: Parcel,
  is_unwanted: Bool,
  recall: Recall,
  charge: Transfer,
  refund: Transfer,
}

data PriceV1 { line: Size, full: Cents, discount: Cents } where discount <= full

fn OrderV1.upgraded(self) -> OrderV2 {
  upgraded = @units.map(unit => unit.upgraded())
  spec units = from_v1(@units)
  prove from_v2(upgraded) == units
  proof sum_le(units, unit => unit.price.cost(), unit => unit.price.full)
  prove pricing.are_even(prices_of(units))
  prove units.sum(unit => unit.price.full) == @units.sum(unit => unit.price.full)
  prove units.sum(unit => unit.price.discount) == @units.sum(unit => unit.price.discount)
  OrderV2 {
    units: upgraded,
    discount: @discount,
    shipping: Shipping.new(0, 0),
    hold: @hold,
    next_payment: @next_payment,
  }
}

fn from_v1(units: [UnitV1]) -> List<Unit> { units.map(unit => unit.upgraded().upgraded()) }

fn UnitV1.upgraded(self) -> UnitV2 {
  PriceV1 { line, full, discount } = @price
  UnitV2 {
    price: Price { line, full, line_discount: 0, discount, tax: 0 },
    stock: @stock,
    parcel: @parcel,
    is_unwanted: @is_unwanted,
    recall: @recall,
    charge: @charge,
    refund: @refund,
  }
}
