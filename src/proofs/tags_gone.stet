// The induction behind `no_tag_is_worn_once_gone`.
part of tags

// Nothing has been counted or ended after that day.
spec fn Ledger.is_as_of(self, day: Day, sales: [Departure]) -> Bool {
  (every it in sales { it.day <= day }) and every tag: Tag {
    every it in @wearings(tag) {
      if it.is_ended { it.until <= day }
    }
  }
}

proof fn ledger_is_past(
  ledger: Ledger,
  day: Day,
  animals: [Animal],
  changes: [Change],
  sales: [Departure],
) {
  require ledger.results_from(animals, changes, sales), every it in changes { day_of(it) <= day }
  decreases changes.size
  claim ledger.is_as_of(day, sales)

  if changes.last() is some(change) {
    earlier = changes[..changes.size - 1]
    prove every before: Ledger {
      if before.results_from(animals, earlier, sales_before(change, sales))
          and ledger.follows(before, change, animals, sales) {
        ledger.is_as_of(day, sales)
      }
    } by {
      ledger_is_past(before, day, animals, earlier, sales_before(change, sales))
    }
  }
}

// The animal wears nothing after that day, and no later line can mean it.
spec fn Ledger.has_gone(self, id: Id, day: Day) -> Bool {
  every tag: Tag {
    every it in @wearings(tag) {
      if it.wearer == :recorded(id) { it.is_over_by(day) }
    }
  }
}

spec fn Wearing.is_over_by(self, day: Day) -> Bool { @until < day or (@until == day and @is_ended) }

proof fn line_leaves_it_gone(
  ledger: Ledger,
  before: Ledger,
  id: Id,
  day: Day,
  change: Change,
  animals: [Animal],
  earlier: [Change],
  sales: [Departure],
) {
  require ledger.follows(before, change, animals, sales), before.is_explained(animals, earlier)
  require (before.has_gone(id, day) and day <= day_of(change))
    or (day == day_of(change)
      and before.is_as_of(day, sales_before(change, sales))
      and adds_to_count(change)
      and departures.last_shows_gone(sales, :recorded(id)))
  claim ledger.has_gone(id, day)
}

proof fn gone_stays_gone(
  ledger: Ledger,
  id: Id,
  count: Int,
  animals: [Animal],
  changes: [Change],
  sales: [Departure],
) {
  require ledger.results_from(animals, changes, sales), are_in_order(changes)
  require 0 < count <= sales.size and departures.show_gone(sales[..count], :recorded(id))
  decreases changes.size

  claim ledger.has_gone(id, sales[count - 1].day)

  if changes.last() is some(change) {
    earlier = changes[..changes.size - 1]
    prove every before: Ledger {
      if before.results_from(animals, earlier, sales_before(change, sales))
          and ledger.follows(before, change, animals, sales) {
        ledger.has_gone(id, sales[count - 1].day)
      }
    } by {
      was = sales_before(change, sales)
      wearings_are_explained(before, animals, earlier, was)
      ledger_is_past(before, day_of(change), animals, earlier, was)
      if count <= was.size {
        gone_stays_gone(before, id, count, animals, earlier, was)
      } else if departures.show_gone(was, :recorded(id)) {
        gone_stays_gone(before, id, was.size, animals, earlier, was)
      }

      line_leaves_it_gone(ledger, before, id, sales[count - 1].day, change, animals, earlier, sales)
    }
  }
}

// That lets the tally forget a certain line about an animal that's in no group.
spec fn Ledger.fits_nobody_gone(
  self,
  change: Change,
  animals: [Animal],
  sales: [Departure],
) -> Bool {
  every it in @wearings(change.tag) {
    if it.wearer is :recorded(_) and departures.show_gone(sales, it.wearer) {
      not fits(change, it, animals)
    }
  }
}

proof fn line_fits_nobody_gone(
  ledger: Ledger,
  change: Change,
  animals: [Animal],
  earlier: [Change],
  sales: [Departure],
) {
  require ledger.results_from(animals, earlier, sales), are_in_order(earlier)
  require every it in earlier { day_of(it) <= day_of(change) }
  claim ledger.fits_nobody_gone(change, animals, sales)

  ledger_is_past(ledger, day_of(change), animals, earlier, sales)
  prove every id: Id {
    if departures.show_gone(sales, :recorded(id)) { ledger.has_gone(id, day_of(change)) }
  } by {
    gone_stays_gone(ledger, id, sales.size, animals, earlier, sales)
  }
}

proof fn none_has_certainly_left(
  ledger: Ledger,
  change: Change,
  wearers: [Wearer],
  animals: [Animal],
  sales: [Departure],
) {
  require ledger.fits_nobody_gone(change, animals, sales)
  require lists_meant(wearers, change, ledger.wearings(change.tag), animals)
  claim every it in sales { not departures.is_certain_of_any(it, wearers) }

  prove every it in sales {
    if it.group.size == 1 { departures.show_gone(sales, it.group[0]) }
  } by {
    departures.a_certain_line_is_complete(sales, it)
  }
}
