// An order keeps no list of its payments: each unit records the ones that it's part of, and so does
// the shipping. This says when those records agree.

import ./shipping { Shipping }
import ./transfer { Transfer }
import ./unit { Unit }

// No id is both a charge and a refund, and the units in one payment show the same result for it.
pub spec fn agree(units: [Unit]) -> Bool {
  opaque
  every a in units {
    every b in units {
      (a.charge == :unasked or a.charge.id() != b.refund.id())
        and (a.charge.id() != b.charge.id() or a.charge == b.charge)
        and (a.refund.id() != b.refund.id() or a.refund == b.refund)
    }
  }
}

// The same holds between the shipping and each unit.
pub spec fn agree_with_shipping(units: [Unit], shipping: Shipping) -> Bool {
  every unit in units {
    (unit.charge == :unasked or unit.charge.id() != shipping.refund.id())
      and (unit.refund == :unasked or unit.refund.id() != shipping.charge.id())
      and (unit.charge.id() != shipping.charge.id() or unit.charge == shipping.charge)
      and (unit.refund.id() != shipping.refund.id() or unit.refund == shipping.refund)
  }
}

// Each `load` runs this, so it sorts where `agree` compares every two units. It doesn't use a Map,
// since a type's claim can't call code that could fill one up.
pub fn are_consistent(units: [Unit]) -> Bool {
  claim result == agree(units)

  charges = by_id(units.map(unit => unit.charge))
  refunds = by_id(units.map(unit => unit.refund))
  has_one_result_for_each_id(charges)
    and has_one_result_for_each_id(refunds)
    and share_no_id(charges, refunds)
}

// No other credit, charge or refund has a credit's id.
pub spec fn credits_stand_alone(units: [Unit], shipping: Shipping) -> Bool {
  opaque
  every i, a in units {
    if a.credit.payment().id() is some(id) {
      shipping.charge.id() != id and shipping.refund.id() != id and every j, b in units {
        b.charge.id() != id and b.refund.id() != id and (i == j or b.credit.payment().id() != id)
      }
    }
  }
}

// Each `load` runs this, so it sorts too.
pub fn have_separate_credits(units: [Unit], shipping: Shipping) -> Bool {
  claim result == credits_stand_alone(units, shipping)

  credits = sorted_credits(units)
  if credits.is_empty() { return true }
  has_no_id_twice(credits)
    and share_no_id([shipping.charge, shipping.refund], credits)
    and share_no_id(units.map(unit => unit.charge), credits)
    and share_no_id(units.map(unit => unit.refund), credits)
}

fn has_no_id_twice(sorted: [Transfer]) -> Bool {
  proved require sorted.sorted((a, b) => sort_key(a) < sort_key(b))
  claim result == sorted.all_distinct(transfer => sort_key(transfer))

  for i in 1..sorted.size {
    if sort_key(sorted[i - 1]) == sort_key(sorted[i]) { return false }
  }

  true
}

spec fn have_distinct_credits(units: [Unit]) -> Bool {
  every i, a in units {
    every j in 0..i {
      a.credit.payment() == :unasked
        or sort_key(a.credit.payment()) != sort_key(units[j].credit.payment())
    }
  }
}

spec fn are_the_credits_of(credits: [Transfer], units: [Unit]) -> Bool {
  (every unit in units {
    unit.credit.payment() == :unasked or credits.has(unit.credit.payment())
  })
    and every credit in credits {
      credit != :unasked and any unit in units { unit.credit.payment() == credit }
    }
}

fn sorted_credits(units: [Unit]) -> List<Transfer> {
  claim result.sorted((a, b) => sort_key(a) < sort_key(b)) and are_the_credits_of(result, units)
  claim result.all_distinct(transfer => sort_key(transfer)) == have_distinct_credits(units)

  var credits = List<Transfer>()
  for n, unit in units {
    invariant are_the_credits_of(credits, units[..n])

    // An id is here twice just if two of the units so far share it.
    invariant credits.all_distinct(transfer => sort_key(transfer))
      == have_distinct_credits(units[..n])

    if unit.credit.payment() != :unasked { credits.push(unit.credit.payment()) }
  }

  spec unsorted = credits
  credits.sort_by_int(transfer => sort_key(transfer))
  proof permutation_distinct(credits, unsorted, transfer => sort_key(transfer))
  credits
}

fn has_one_result_for_each_id(sorted: [Transfer]) -> Bool {
  proved require sorted.sorted((a, b) => sort_key(a) < sort_key(b))
  claim result == every a in sorted {
    every b in sorted { a.id() != b.id() or a == b }
  }

  sorted.all(transfer => first_like(sorted, transfer) == transfer)
}

fn share_no_id(transfers: [Transfer], sorted: [Transfer]) -> Bool {
  proved require sorted.sorted((a, b) => sort_key(a) < sort_key(b))
  claim result == every a in transfers {
    every b in sorted { a == :unasked or a.id() != b.id() }
  }

  transfers.all(transfer => transfer == :unasked or first_like(sorted, transfer) is none)
}

fn sort_key(transfer: Transfer) -> Int { transfer.id() else -1 }

fn by_id(take transfers: List<Transfer>) -> List<Transfer> {
  claim every transfer in transfers { result.has(transfer) }
  claim every transfer in result { transfers.has(transfer) }

  var sorted = transfers

  // Neighboring units are mostly in the same payment, so this leaves little to sort.
  sorted.dedup()
  sorted.sort_by_int(transfer => sort_key(transfer))
  sorted
}

// Returns the first of the sorted transfers that has the same id as `wanted`.
fn first_like(sorted: [Transfer], wanted: Transfer) -> Transfer? {
  proved require sorted.sorted((a, b) => sort_key(a) < sort_key(b))
  claim result == sorted.first_where(transfer => transfer.id() == wanted.id())

  found = try sorted.get(sorted.partition_point(transfer => sort_key(transfer) < sort_key(wanted)))
  if found.id() == wanted.id() { found } else { none }
}
