// Moves all of an order's units on, first by an event's news and then by the tasks that are issued.

part of orders

fn units_after(units: [Unit], event: Event) -> List<Unit> {
  proved require every n in event.units() { n < units.size }
  claim result == heard(units, event)

  if event.payment() is not none { return units.map(unit => unit.after(event)) }

  named = event.units()
  var told = copy units
  for i, number in named {
    invariant told.size == units.size and every n, unit in units {
      told[n] == if named[..i].has(n) { unit.after(event) } else { unit }
    }

    told[number] = units[number].after(event)
  }

  told
}

// This reuses the list, since a second copy of a large order would make `apply` a fifth slower.
fn with_tasks_issued(take units: List<Unit>, context: Context) -> List<Unit> {
  claim result == units.map(unit => unit.with_tasks_issued(context))

  var issued = units
  for edit unit in issued { unit = unit.with_tasks_issued(context) }
  issued
}
