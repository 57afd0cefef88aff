// The induction behind `no_wearer_is_missed`.
part of tags

// Each recorded animal's wearing began with its arrival, or with one of these retag lines.
spec fn Ledger.is_explained(self, animals: [Animal], changes: [Change]) -> Bool {
  every tag: Tag {
    every it in @wearings(tag) { is_explained(it, tag, animals, changes) }
  }
}

spec fn is_explained(wearing: Wearing, tag: Tag, animals: [Animal], changes: [Change]) -> Bool {
  :recorded(id) = wearing.wearer else return true
  animal = animals.get(id) else return false
  (wearing.is_ended or wearing.until == animal.date.day_number() + 9131)
    and ((wearing.from == animal.date.day_number()
        and wearing.line == animal.line
        and wearing.replaced_tag is none)
      or any it in changes {
        it.new_tag == tag
          and wearing.replaced_tag == it.tag
          and wearing.from == day_of(it)
          and wearing.line == it.line
      })
}

proof fn wearings_are_explained(ledger: Ledger, animals: [Animal], changes: [Change]) {
  require ledger.results_from(animals, changes)
  decreases changes.size
  claim ledger.is_explained(animals, changes)

  if changes.last() is some(change) {
    earlier = changes[..changes.size - 1]
    prove every before: Ledger {
      if before.results_from(animals, earlier) and ledger.follows(before, change, animals) {
        ledger.is_explained(animals, changes)
      }
    } by {
      wearings_are_explained(before, animals, earlier)

      prove every tag: Tag {
        every at, it in ledger.wearings(tag) {
          if at < before.wearings(tag).size { is_explained(it, tag, animals, changes) }
        }
      }
    }
  }
}

// An animal gets each later tag after it has arrived.
proof fn tagging_follows_arrival(id: Id, meant: [Id], animals: [Animal], changes: [Change]) {
  require truth.is_possible(meant, animals, changes)
  decreases changes.size
  claim if truth.tagging(id, meant, animals, changes) is some(worn) {
    animals.get(id) is some(animal)
      and (animal.date.day_number() < worn.day
        or (animal.date.day_number() == worn.day and animal.line <= worn.line))
  }

  if changes.size > 0 {
    tagging_follows_arrival(id, meant, animals, changes[..changes.size - 1])
  }
}

// The wearing began no later than the real one, and is still open.
spec fn Wearing.stands_for(self, id: Id, worn: Tagging, animals: [Animal]) -> Bool {
  animal = animals.get(id) else return false
  @wearer == :recorded(id)
    and not @is_ended
    and @until == animal.date.day_number() + 9131
    and if worn.is_retagging {
      @from < worn.day or (@from == worn.day and @line <= worn.line)
    } else {
      @from == worn.day and @line == worn.line and @replaced_tag is none
    }
}

spec fn Ledger.tracks(self, id: Id, meant: [Id], animals: [Animal], changes: [Change]) -> Bool {
  worn = truth.tagging(id, meant, animals, changes) else return true
  any it in @wearings(worn.tag) { it.stands_for(id, worn, animals) }
}

proof fn retagged_animal_is_tracked(
  ledger: Ledger,
  id: Id,
  new_tag: Tag,
  meant: [Id],
  animals: [Animal],
  changes: [Change],
) {
  require changes.size > 0 and truth.is_possible(meant, animals, changes), are_in_order(changes)
  require meant.get(changes.size - 1) == id and changes[changes.size - 1].new_tag == new_tag
  require ledger.is_explained(animals, changes),
    is_open_for(ledger.wearings(new_tag), :recorded(id))
  claim ledger.tracks(id, meant, animals, changes)

  tagging_follows_arrival(id, meant, animals, changes)
}

proof fn other_animal_is_tracked(
  ledger: Ledger,
  before: Ledger,
  id: Id,
  about: Id,
  worn: Tagging,
  change: Change,
  animals: [Animal],
) {
  require ledger.ends_only_whats_certain(before, change, animals), id != about
  require could_mean(change, :recorded(about), before.wearings(change.tag), animals)
  require any it in before.wearings(worn.tag) { it.stands_for(id, worn, animals) }
  claim any it in ledger.wearings(worn.tag) { it.stands_for(id, worn, animals) }
}

proof fn every_animal_is_tracked(
  ledger: Ledger,
  id: Id,
  meant: [Id],
  animals: [Animal],
  changes: [Change],
) {
  require ledger.results_from(animals, changes), are_in_order(changes)
  require truth.is_possible(meant, animals, changes)
  decreases changes.size
  claim ledger.tracks(id, meant, animals, changes)

  if changes.last() is some(change) and meant.get(changes.size - 1) is some(about) {
    earlier = changes[..changes.size - 1]
    prove every before: Ledger {
      if before.results_from(animals, earlier) and ledger.follows(before, change, animals) {
        ledger.tracks(id, meant, animals, changes)
      }
    } by {
      wearings_are_explained(before, animals, earlier)
      every_animal_is_tracked(before, about, meant, animals, earlier)

      // The line can always mean the animal that it's really about, so it ends no other's wearing.
      prove could_mean(change, :recorded(about), before.wearings(change.tag), animals)
      if id == about {
        if change.new_tag is some(new_tag) {
          retagged_animal_is_tracked(ledger, id, new_tag, meant, animals, changes)
        }
      } else if truth.tagging(id, meant, animals, earlier) is some(worn) {
        every_animal_is_tracked(before, id, meant, animals, earlier)
        other_animal_is_tracked(ledger, before, id, about, worn, change, animals)
      }
    }
  }
}

proof fn giving_up_is_past(
  id: Id,
  tag: Tag,
  day: Day,
  meant: [Id],
  animals: [Animal],
  changes: [Change],
) {
  require truth.gave_up(id, tag, day, meant, animals, changes), are_in_order(changes)
  decreases changes.size
  claim changes.size > 0 and day <= day_of(changes[changes.size - 1])

  earlier = changes[..changes.size - 1]
  if truth.gave_up(id, tag, day, meant, animals, earlier) {
    giving_up_is_past(id, tag, day, meant, animals, earlier)
  }
}

proof fn ledger_shows_wearer(
  ledger: Ledger,
  id: Id,
  tag: Tag,
  day: Day,
  meant: [Id],
  animals: [Animal],
  changes: [Change],
) {
  require ledger.results_from(animals, changes), are_in_order(changes)
  require truth.is_possible(meant, animals, changes),
    truth.wore(id, tag, day, meant, animals, changes)
  decreases changes.size
  claim show_wearer(ledger.wearings(tag), id, day)

  if truth.has_kept(id, tag, day, meant, animals, changes) {
    every_animal_is_tracked(ledger, id, meant, animals, changes)
  } else if changes.last() is some(change) {
    earlier = changes[..changes.size - 1]
    giving_up_is_past(id, tag, day, meant, animals, changes)
    prove every before: Ledger {
      if before.results_from(animals, earlier) and ledger.follows(before, change, animals) {
        show_wearer(ledger.wearings(tag), id, day)
      }
    } by {
      ledger_shows_wearer(before, id, tag, day, meant, animals, earlier)
    }
  }
}
