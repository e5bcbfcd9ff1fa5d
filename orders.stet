// Follows each unit of a shop order, and says what to reserve, ship, recall, charge or refund.

part price_checks
part refusals
part stepping
part old_rows
part any_order
part rules
part life
part proofs/step
part proofs/prices
part proofs/payments
part proofs/credits
part proofs/hold
part proofs/repeats
part proofs/record
part proofs/money

// A panic would leave an order stuck on one event, so each index and sum has to be proved.
must only panic explicitly

import json { Json }
import ./delivery { Delivery }
import ./dispatch
import ./history {
  Counting, History, Item, News, cents_of, cost_of, id_of, is_for, released_by, tells,
}
import ./hold { Hold, is_stranded, need_the_hold }
import ./messages {
  Event, Instruction, Kind, Payment, PaymentId, Refusal, UnitNumber, kind_of, units_of,
}
import ./payments
import ./pricing { BadOrder, Cents, Checkout, Line, Price }
import ./shipping { Shipping }
import ./task { Context }
import ./transfer { Transfer }
import ./unit { Parcel, Recall, Stock, Unit }
import ./view { Summary, UnitView }

// One order. Its units are numbered from 0, line by line.
pub type Order {
  units: List<Unit>,
  discount: Cents,
  shipping: Shipping,
  hold: Hold,
  next_payment: PaymentId,
}
  claim not @units.is_empty()
  // **Exact discount.**
  claim @units.sum(unit => unit.price.discount) == @discount
  // No payment can overflow.
  claim @units.sum(unit => unit.price.full) <= Int.max_value()
  claim @units.sum(unit => unit.price.cost()) + @shipping.cost() <= Int.max_value()
  claim are_priced_by_line(@units) and have_fair_shares(@units, @discount)
  claim are_split_evenly(@units)
  claim every unit in @units { unit.is_sound() and unit.has_only_ids_below(@next_payment) }
  claim @shipping.is_sound(Delivery.of(@units)) and @shipping.has_only_ids_below(@next_payment)
  claim @hold.is_authorized() or every unit in @units { unit.stock == :unasked }
  claim @next_payment == 0
    or @units.any(
      unit => unit.could_have_been_charged() or (unit.has_left() and @shipping.cost() > 0)
    )
  // A returned unit was kept once, and any shipping was charged then.
  claim @next_payment > 0
    or @shipping.cost() == 0
    or every unit in @units { unit.parcel != :returned }
  // Nothing that's due is left for a later event to issue.
  claim every unit in @units { unit.is_up_to_date(@hold.is_authorized()) }
  claim @shipping.is_up_to_date(Delivery.of(@units))
  // The hold lasts just while it's needed, unless an earlier version left it stuck.
  claim @hold != :settled or not need_the_hold(@units, @shipping)
  claim @hold != :held or need_the_hold(@units, @shipping) or is_stranded(@units, @shipping)
  // The units and shipping in one payment agree on what it is, and on how far it has got.
  claim payments.are_consistent(@units)
  claim payments.agree_with_shipping(@units, @shipping)
  claim payments.have_separate_credits(@units, @shipping)

// Reading an order tests all of those claims, so a loaded order keeps the same rules.
Order is Json {
  is_saved = true
  version = 3
  fn upgrade(take old: OrderV2) -> Order { old.upgraded() }
}

// The text isn't an order that `save` could have written.
pub data BadSave { reason: Text }

BadSave is Shown {
  fn text(self) -> Text { "can't load the order: {@reason}" }
}

// What the hold is for.
pub spec fn Order.total(self) -> Int { @units.sum(unit => unit.price.cost()) + @shipping.cost() }

pub spec fn Order.is_new(self) -> Bool {
  @hold == :awaited
    and @next_payment == 0
    and @shipping.charge == :unasked
    and @shipping.refund == :unasked
    and every unit in @units { unit == Unit.new(unit.price) }
}

// Starts an order, which does nothing until its payment is `authorized`. Each unit takes memory, so
// `max_units` is the most that the caller will accept.
export fn Order.place(lines: [Line], discounts: [Cents], max_units: Size) -> Order fails BadOrder {
  claim if succeeds {
    result.units.sum(unit => unit.price.discount) == discounts.sum()
  }

  claim if succeeds {
    result.units.sum(unit => unit.price.full) == lines.sum(line => line.price * line.quantity)
  }

  // Each unit has its own line's price, and a share that's within a cent of its exact part.
  claim if succeeds {
    result.units.size == lines.sum(line => line.quantity) and every n, unit in result.units {
      unit.price.is_from_its_line(n, lines)
        and unit.price.has_fair_share(
          discounts.sum(),
          lines.sum(line => line.price * line.quantity),
        )
    }
  }

  claim if succeeds {
    result.is_new()
      and result.shipping.cost() == 0
      and every unit in result.units { unit.price.line_discount == 0 and unit.price.tax == 0 }
  }

  claim if succeeds {
    result.total() == lines.sum(line => line.price * line.quantity) - discounts.sum()
  }

  claim succeeds
    == (1 <= lines.sum(line => line.quantity) <= max_units
      and discounts.sum() <= lines.sum(line => line.price * line.quantity) <= Int.max_value())
  claim never panics
  claim terminates

  Order.from_checkout(Checkout.plain(lines, discounts), max_units)
}

// Starts an order as `place` does, with the line discounts, tax and shipping of a checkout.
export fn Order.from_checkout(checkout: Checkout, max_units: Size) -> Order fails BadOrder {
  claim if succeeds { result.is_new() and result.total() == checkout.total() }
  claim if succeeds {
    result.discount == checkout.discounts.sum()
      and result.shipping.fee == checkout.shipping_fee
      and result.shipping.tax == checkout.shipping_tax
  }

  claim if succeeds {
    result.units.sum(unit => unit.price.full) == checkout.subtotal()
      and result.units.sum(unit => unit.price.line_discount)
        == checkout.lines.sum(line => line.discount)
      and result.units.sum(unit => unit.price.tax) == checkout.lines.sum(line => line.tax)
  }

  claim if succeeds {
    result.units.size == checkout.lines.sum(line => line.quantity)
      and every n, unit in result.units {
        unit.price.is_part_of_its_line(n, checkout.lines)
          and unit.price.has_fair_share(checkout.discounts.sum(), checkout.after_line_discounts())
      }
  }

  // **Exact lines.**
  claim if succeeds {
    every index, line in checkout.lines {
      line.is_made_up_by(result.units.map(unit => unit.price), index)
    }
  }

  claim succeeds == checkout.is_valid(max_units)
  claim never panics
  claim terminates

  prices = pricing.price_units(checkout, max_units)
  units = prices.map(price => Unit.new(price))
  proof new_units_have_their_prices(prices, units)
  proof the_costs_add_up(units)
  shipping = Shipping.new(checkout.shipping_fee, checkout.shipping_tax)
  Order { units, discount: checkout.discounts.sum(), shipping, hold: :awaited, next_payment: 0 }
}

// Returns the order as JSON, for the backend's database. Store it in the same transaction as the
// instructions from `apply`, since those aren't issued again.
export fn Order.save(self) -> Text {
  claim json.spells(result, self)
  claim never panics
  claim terminates

  json.encode(self)
}

// Reads what `save` wrote.
export fn Order.load(saved: Str) -> Order fails BadSave {
  claim every order: Order {
    if json.spells(saved, order) { succeeds and identical(result, order) }
  }

  // Any other order that it returns is also just what the text says, and never a fallback.
  claim if succeeds { json.means_as_saved(json.unmarked(saved), result) }
  claim never panics
  claim terminates

  json.decode_saved<Order>(saved) catch e { fail BadSave { reason: "{e}" } }
}

// Returns each unit, in the order of their numbers.
export fn Order.units(self) -> List<UnitView> {
  claim never panics
  claim terminates

  @units.map(unit => view.view_of(unit))
}

export fn Order.hold(self) -> Hold { @hold }

// Returns what the order costs, and how much money has moved.
export fn Order.summary(self) -> Summary {
  claim never panics
  claim terminates

  view.summary_of(@units, @shipping, @hold)
}

// Records an event, and returns what the backend now has to do.
export fn Order.apply(edit self, event: Event) -> List<Instruction> fails Refusal {
  // rules.stet has what follows from these.
  claim fails == ((old self).refusal(event) is not none)
  claim if fails Refusal(reason) { (old self).refusal(event) == reason }
  claim if fails { identical(self, old self) } else { is_step(old self, event, self, result) }

  // Those are only about calls that return, so no event may be left without an answer.
  claim never panics except [dispatch.id_after]
  claim terminates

  if @refusal(event) is some(refusal) { fail refusal }

  // Record the news.
  units = units_after(@units, event)
  shipping = @shipping.after(event)
  var hold = @hold.after(event)

  // Issue what that makes due.
  (context, next_payment) =
    dispatch.context_for(units, shipping, hold.is_authorized(), @next_payment)
  proof a_step_keeps_the_order_sound(self, event, context, next_payment)
  var instructions = dispatch.due_instructions(units, shipping, context)
  issued = with_tasks_issued(units, context)
  issued_shipping = shipping.with_tasks_issued(context)

  // Let the hold go, if it's done with.
  released = hold.settle_if_done(@hold.is_stuck(@units, @shipping), issued, issued_shipping)
  if released > 0 { instructions.push(:release_hold(released)) }

  self = Order { ..self, units: issued, shipping: issued_shipping, hold, next_payment }
  prove is_step_in(context, old self, event, self, instructions)
  instructions
}
