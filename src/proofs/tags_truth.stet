// The induction behind `no_wearer_is_missed`.
part of tags

// Each recorded animal's wearing began with its arrival, or with one of these retag lines.
spec fn Ledger.is_explained(self, animals: [Animal], changes: [Change]) -> Bool {
  every tag: Tag {
    every it in @wearings(tag) { is_explained(it, tag, animals, changes) }
  }
}

spec fn is_explained(wearing: Wearing, tag: Tag, animals: [Animal], changes: [Change]) -> Bool {
  :recorded(id) = wearing.wearer else return true
  animal = animals.get(id) else return false
  (wearing.is_ended or wearing.until == animal.date.day_number() + 9131)
    and ((wearing.from == animal.date.day_number()
        and wearing.start.line == animal.line
        and wearing.start.replaced_tag is none)
      or any it in changes {
        it.kind == :retag(tag)
          and wearing.start.replaced_tag == it.tag
          and wearing.from == day_of(it)
          and wearing.start.line == it.line
      })
}

proof fn wearings_are_explained(
  ledger: Ledger,
  animals: [Animal],
  changes: [Change],
  sales: [Departure],
) {
  require ledger.results_from(animals, changes, sales)
  decreases changes.size
  claim ledger.is_explained(animals, changes)

  if changes.last() is some(change) {
    earlier = changes[..changes.size - 1]
    prove every before: Ledger {
      if before.results_from(animals, earlier, sales_before(change, sales))
          and ledger.follows(before, change, animals, sales) {
        ledger.is_explained(animals, changes)
      }
    } by {
      wearings_are_explained(before, animals, earlier, sales_before(change, sales))

      prove every tag: Tag {
        every at, it in ledger.wearings(tag) {
          if at < before.wearings(tag).size { is_explained(it, tag, animals, changes) }
        }
      }
    }
  }
}

// An animal gets each later tag after it has arrived.
proof fn tagging_follows_arrival(id: Id, meant: [Id], animals: [Animal], changes: [Change]) {
  require truth.is_possible(meant, animals, changes)
  decreases changes.size
  claim if truth.tagging(id, meant, animals, changes) is some(worn) {
    animals.get(id) is some(animal)
      and (animal.date.day_number() < worn.day
        or (animal.date.day_number() == worn.day and animal.line <= worn.line))
  }

  if changes.size > 0 {
    tagging_follows_arrival(id, meant, animals, changes[..changes.size - 1])
  }
}

// The wearing began no later than the real one, and is still open.
spec fn Wearing.stands_for(self, id: Id, worn: Tagging, animals: [Animal]) -> Bool {
  animal = animals.get(id) else return false
  @wearer == :recorded(id)
    and not @is_ended
    and @until == animal.date.day_number() + 9131
    and if worn.is_retagging {
      @from < worn.day or (@from == worn.day and @start.line <= worn.line)
    } else {
      @from == worn.day and @start.line == worn.line and @start.replaced_tag is none
    }
}

spec fn Ledger.tracks(self, id: Id, meant: [Id], animals: [Animal], changes: [Change]) -> Bool {
  worn = truth.tagging(id, meant, animals, changes) else return true
  any it in @wearings(worn.tag) { it.stands_for(id, worn, animals) }
}

proof fn retagged_animal_is_tracked(
  ledger: Ledger,
  id: Id,
  new_tag: Tag,
  meant: [Id],
  animals: [Animal],
  changes: [Change],
) {
  require changes.size > 0 and truth.is_possible(meant, animals, changes), are_in_order(changes)
  require meant.get(changes.size - 1) == id and changes[changes.size - 1].kind == :retag(new_tag)
  require ledger.is_explained(animals, changes),
    is_open_for(ledger.wearings(new_tag), :recorded(id))
  claim ledger.tracks(id, meant, animals, changes)

  tagging_follows_arrival(id, meant, animals, changes)
}

proof fn other_animal_is_tracked(
  ledger: Ledger,
  before: Ledger,
  id: Id,
  about: Id,
  worn: Tagging,
  change: Change,
  animals: [Animal],
  sales: [Departure],
) {
  require ledger.ends_only_whats_certain(before, change, animals, sales), id != about
  require change.repeats is not none
    or could_mean(change, :recorded(about), before.wearings(change.tag), animals)
  require not counts_out(change, :recorded(id), animals, sales)
  require any it in before.wearings(worn.tag) { it.stands_for(id, worn, animals) }
  claim any it in ledger.wearings(worn.tag) { it.stands_for(id, worn, animals) }
}

spec fn has_left(wearer: Wearer, meant: [Id], animals: [Animal], changes: [Change]) -> Bool {
  wearer is :recorded(id) and truth.tagging(id, meant, animals, changes) is none
}

spec fn count_leavers(group: [Wearer], meant: [Id], animals: [Animal], changes: [Change]) -> Int {
  group.count(it => has_left(it, meant, animals, changes))
}

// Nobody comes back, and a sale or death line is about an animal that hadn't left before.
proof fn leavers_grow(
  group: [Wearer],
  about: Id,
  meant: [Id],
  animals: [Animal],
  changes: [Change],
) {
  require changes.size > 0 and truth.is_possible(meant, animals, changes),
    meant.get(changes.size - 1) == about
  decreases group.size
  claim count_leavers(group, meant, animals, changes)
    >= count_leavers(group, meant, animals, changes[..changes.size - 1]) + Int(
      about < animals.size
        and changes[changes.size - 1].kind is :sale | :death
        and group.has(:recorded(about))
    )

  if group.size > 0 {
    leavers_grow(group[..group.size - 1], about, meant, animals, changes)
  }
}

// Each line that's counted for a group is really about another of its members.
proof fn count_is_of_leavers(
  ledger: Ledger,
  group: [Wearer],
  meant: [Id],
  animals: [Animal],
  changes: [Change],
  sales: [Departure],
) {
  require ledger.results_from(animals, changes, sales), are_in_order(changes)
  require truth.is_possible(meant, animals, changes)
  decreases (changes.size, 0)
  claim departures.counted(sales, group).size <= count_leavers(group, meant, animals, changes)

  if changes.last() is some(change) and meant.get(changes.size - 1) is some(about) {
    earlier = changes[..changes.size - 1]
    leavers_grow(group, about, meant, animals, changes)
    prove every before: Ledger {
      if before.results_from(animals, earlier, sales_before(change, sales))
          and ledger.follows(before, change, animals, sales) {
        departures.counted(sales, group).size <= count_leavers(group, meant, animals, changes)
      }
    } by {
      count_is_of_leavers(before, group, meant, animals, earlier, sales_before(change, sales))
      every_animal_is_tracked(before, about, meant, animals, earlier, sales_before(change, sales))
      if change.repeats is none {
        prove could_mean(change, :recorded(about), before.wearings(change.tag), animals)
      }
    }
  }
}

// So once the count is the group's size, every member has really left.
proof fn only_leavers_are_counted_out(
  ledger: Ledger,
  id: Id,
  meant: [Id],
  animals: [Animal],
  changes: [Change],
  sales: [Departure],
) {
  require ledger.results_from(animals, changes, sales), are_in_order(changes)
  require truth.is_possible(meant, animals, changes)
  decreases (changes.size, 1)
  claim if departures.show_gone(sales, :recorded(id)) {
    truth.tagging(id, meant, animals, changes) is none
  }

  prove every it in sales {
    if it.group.has(:recorded(id)) and departures.is_complete(sales, it.group) {
      has_left(:recorded(id), meant, animals, changes)
    }
  } by {
    count_is_of_leavers(ledger, it.group, meant, animals, changes, sales)
  }
}

proof fn every_animal_is_tracked(
  ledger: Ledger,
  id: Id,
  meant: [Id],
  animals: [Animal],
  changes: [Change],
  sales: [Departure],
) {
  require ledger.results_from(animals, changes, sales), are_in_order(changes)
  require truth.is_possible(meant, animals, changes)
  decreases (changes.size, 2)
  claim ledger.tracks(id, meant, animals, changes)

  if changes.last() is some(change) and meant.get(changes.size - 1) is some(about) {
    earlier = changes[..changes.size - 1]
    prove every before: Ledger {
      if before.results_from(animals, earlier, sales_before(change, sales))
          and ledger.follows(before, change, animals, sales) {
        ledger.tracks(id, meant, animals, changes)
      }
    } by {
      wearings_are_explained(before, animals, earlier, sales_before(change, sales))
      every_animal_is_tracked(before, about, meant, animals, earlier, sales_before(change, sales))

      // The line can always mean the animal that it's really about, so it ends no other's wearing.
      if about < animals.size {
        prove could_mean(change, :recorded(about), before.wearings(change.tag), animals)
      }

      if id == about {
        if about < animals.size and change.kind is :retag(new_tag) {
          retagged_animal_is_tracked(ledger, id, new_tag, meant, animals, changes)
        }
      } else if truth.tagging(id, meant, animals, earlier) is some(worn) {
        every_animal_is_tracked(before, id, meant, animals, earlier, sales_before(change, sales))
        only_leavers_are_counted_out(ledger, id, meant, animals, changes, sales)
        other_animal_is_tracked(ledger, before, id, about, worn, change, animals, sales)
      }
    }
  }
}

proof fn giving_up_is_past(
  id: Id,
  tag: Tag,
  day: Day,
  meant: [Id],
  animals: [Animal],
  changes: [Change],
) {
  require truth.gave_up(id, tag, day, meant, animals, changes), are_in_order(changes)
  decreases changes.size
  claim changes.size > 0 and day <= day_of(changes[changes.size - 1])

  earlier = changes[..changes.size - 1]
  if truth.gave_up(id, tag, day, meant, animals, earlier) {
    giving_up_is_past(id, tag, day, meant, animals, earlier)
  }
}

proof fn ledger_shows_wearer(
  ledger: Ledger,
  id: Id,
  tag: Tag,
  day: Day,
  meant: [Id],
  animals: [Animal],
  changes: [Change],
  sales: [Departure],
) {
  require ledger.results_from(animals, changes, sales), are_in_order(changes)
  require truth.is_possible(meant, animals, changes),
    truth.wore(id, tag, day, meant, animals, changes)
  decreases changes.size
  claim show_wearer(ledger.wearings(tag), id, day)

  if truth.has_kept(id, tag, day, meant, animals, changes) {
    every_animal_is_tracked(ledger, id, meant, animals, changes, sales)
  } else if changes.last() is some(change) {
    earlier = changes[..changes.size - 1]
    giving_up_is_past(id, tag, day, meant, animals, changes)
    prove every before: Ledger {
      if before.results_from(animals, earlier, sales_before(change, sales))
          and ledger.follows(before, change, animals, sales) {
        show_wearer(ledger.wearings(tag), id, day)
      }
    } by {
      ledger_shows_wearer(
        before,
        id,
        tag,
        day,
        meant,
        animals,
        earlier,
        sales_before(change, sales),
      )
    }
  }
}
