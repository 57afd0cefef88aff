// What each line of the records does to the wearings, as the register's claims state it. These
// restate the code's numbers and call none of its rules, so that a slip in one place fails the
// proof.
part of tags

// Whether the register comes from all these lines, and from nothing else.
pub spec fn Register.is_made_from(self, animals: [Animal], changes: [Change]) -> Bool {
  @ledger.results_from(animals, changes, @tally.lines)
}

// Whether a retag line could mean too many animals, once the lines before it have been followed.
pub spec fn has_too_vague_line(animals: [Animal], changes: [Change]) -> Bool {
  any at, change in changes {
    any before: Register {
      before.is_made_from(animals, changes[..at])
        and is_too_vague(change, before.wearings(change.tag), animals)
    }
  }
}

// Whichever animals the lines were really about, an animal that wore a tag on a day is found.
pub proof fn no_wearer_is_missed(
  register: Register,
  id: Id,
  tag: Tag,
  day: Day,
  meant: [Id],
  animals: [Animal],
  changes: [Change],
) {
  require register.is_made_from(animals, changes), are_in_order(changes)
  require truth.is_possible(meant, animals, changes),
    truth.wore(id, tag, day, meant, animals, changes)
  claim show_wearer(register.wearings(tag), id, day)

  ledger_shows_wearer(register.ledger, id, tag, day, meant, animals, changes, register.tally.lines)
}

// The sale and death lines in order, without repeats, each with the animals that it could mean.
pub spec fn Register.departure_lines(self) -> [Departure] { @tally.lines }

// Once the first `count` of those show an animal gone, it wears no tag on any later day.
pub proof fn no_tag_is_worn_once_gone(
  register: Register,
  id: Id,
  tag: Tag,
  count: Int,
  animals: [Animal],
  changes: [Change],
) {
  spec lines = register.departure_lines()

  require register.is_made_from(animals, changes), are_in_order(changes)
  require 0 < count <= lines.size and departures.show_gone(lines[..count], :recorded(id))

  claim every it in register.wearings(tag) {
    if it.wearer == :recorded(id) { it.until <= lines[count - 1].day }
  }

  gone_stays_gone(register.ledger, id, count, animals, changes, register.tally.lines)
}

// Every animal wears each tag for as long as it did, and the count and the last tags are the same.
spec fn Register.has_lost_nothing_since(self, before: Register) -> Bool {
  @tally.lines == before.tally.lines
    and identical(@latest_tags, before.latest_tags)
    and every tag: Tag {
      every at, it in before.wearings(tag) { @wearings(tag).get(at) == it }
    }
}

// Whether the animal may wear some tag on that day or a later one.
pub spec fn Register.may_stay_until(self, id: Id, day: Day) -> Bool {
  any tag: Tag { lasts_until(@wearings(tag), id, day) }
}

spec fn lasts_until(wearings: [Wearing], id: Id, day: Day) -> Bool {
  any it in wearings { it.wearer == :recorded(id) and day <= it.until }
}

pub spec fn Register.has_last_days(self, last_days: [Day?]) -> Bool {
  every id, last in last_days {
    every day: Day { is_by(day, last) == @may_stay_until(id, day) }
  }
}

spec fn are_extended(now: [Day?], was: [Day?], wearings: [Wearing]) -> Bool {
  now.size == was.size and every id, last in now {
    every day: Day {
      is_by(day, last) == (is_by(day, was[id]) or lasts_until(wearings, id, day))
    }
  }
}

spec fn is_by(day: Day, last: Day?) -> Bool { last is some(limit) and day <= limit }

pub spec fn show_wearer(wearings: [Wearing], id: Id, day: Day) -> Bool {
  any it in wearings { it.shows(id, day) }
}

spec fn Wearing.shows(self, id: Id, day: Day) -> Bool {
  @wearer == :recorded(id) and @from <= day <= @until
}

pub spec fn is_last_day(last: Day?, animals: [Animal], changes: [Change]) -> Bool {
  day = last else return animals.size == 0 and changes.size == 0
  animals.all(it => it.date.day_number() <= day)
    and changes.all(it => day_of(it) <= day)
    and (animals.any(it => it.date.day_number() == day) or changes.any(it => day_of(it) == day))
}

// By date, with a day's retaggings before its sales and deaths, and then as they were written.
pub spec fn are_in_order(changes: [Change]) -> Bool {
  every later in 0..changes.size {
    every earlier in 0..later {
      (a, b) = (changes[earlier], changes[later])
      day_of(a) < day_of(b)
        or (day_of(a) == day_of(b)
          and if (a.kind is :retag(_)) == (b.kind is :retag(_)) {
            a.line <= b.line
          } else {
            a.kind is :retag(_)
          })
    }
  }
}

spec fn day_of(change: Change) -> Day { change.date.day_number() }

// `sales` are the sale and death lines among `changes` that aren't repeats, each with the animals
// that it could mean.
spec fn Ledger.results_from(
  self,
  animals: [Animal],
  changes: [Change],
  sales: [Departure],
) -> Bool {
  decreases changes.size

  change = changes.last() else return @has_just_arrivals(animals, animals.size) and sales.size == 0
  any before: Ledger {
    before.results_from(animals, changes[..changes.size - 1], sales_before(change, sales))
      and @follows(before, change, animals, sales)
  }
}

// Each of the first `count` animals wears the tag that it was born or bought with.
spec fn Ledger.has_just_arrivals(self, animals: [Animal], count: Int) -> Bool {
  (every id, animal in animals {
    if id < count { is_open_for(@wearings(animal.tag), :recorded(id)) }
  })
    and every tag: Tag {
      every it in @wearings(tag) {
        it.wearer is :recorded(id)
          and id < count
          and animals.get(id) is some(animal)
          and animal.tag == tag
          and it.start.replaced_tag is none
          and it.begins(animal.line, animal.date.day_number(), animals)
      }
    }
}

spec fn Wearing.begins(self, line: Int, day: Day, animals: [Animal]) -> Bool {
  @start.line == line
    and @from == @start.from_if_male == @start.from_if_female == day
    and not @is_ended
    and @wearer.must_leave_by(@until, animals)
}

spec fn Wearer.must_leave_by(self, day: Day, animals: [Animal]) -> Bool {
  match self {
    :recorded(id) => animals.get(id) is some(animal) and day == animal.date.day_number() + 9131
    :stranger(_, first_line_day, _) => day == first_line_day + 9131
  }
}

// What a retag, sale or death line does.
spec fn Ledger.follows(
  self,
  before: Ledger,
  change: Change,
  animals: [Animal],
  sales: [Departure],
) -> Bool {
  not is_too_vague(change, before.wearings(change.tag), animals)
    and is_counted(change, before.wearings(change.tag), animals, sales)
    and @ends_only_whats_certain(before, change, animals, sales)
    and @gives_new_tag(before, change, animals)
    and @shows_any_stranger(before, change, animals)
    and @adds_nothing_else(before, change, animals)
}

spec fn is_too_vague(change: Change, rivals: [Wearing], animals: [Animal]) -> Bool {
  change.kind is :retag(_) and count_meant(change, rivals, animals) > 500
}

// No two open wearings of a tag are by one animal.
spec fn count_meant(change: Change, rivals: [Wearing], animals: [Animal]) -> Int {
  earlier = rivals.count(it => fits(change, it, animals) and comes_after(change, it))
  if earlier > 0 { earlier } else { rivals.count(it => fits(change, it, animals)) }
}

spec fn adds_to_count(change: Change) -> Bool {
  change.kind is :sale | :death and change.repeats is none
}

// A sale or death line goes into the count, with just the animals that it could mean.
spec fn is_counted(
  change: Change,
  rivals: [Wearing],
  animals: [Animal],
  sales: [Departure],
) -> Bool {
  if not adds_to_count(change) { return true }
  sales.last() is some(it)
    and it.day == day_of(change)
    and it.tag == change.tag
    and lists_meant(it.group, change, rivals, animals)
}

spec fn sales_before(change: Change, sales: [Departure]) -> [Departure] {
  if adds_to_count(change) and sales.size > 0 { sales[..sales.size - 1] } else { sales }
}

spec fn lists_meant(
  wearers: [Wearer],
  change: Change,
  rivals: [Wearing],
  animals: [Animal],
) -> Bool {
  wearers.all_distinct(it => it) and every wearer: Wearer {
    wearers.has(wearer) == could_mean(change, wearer, rivals, animals)
  }
}

// The same, but with no stranger for a line that fits nobody.
spec fn lists_fitting(
  wearers: [Wearer],
  change: Change,
  rivals: [Wearing],
  animals: [Animal],
) -> Bool {
  if fits_any(change, rivals, animals) {
    wearers.size > 0 and lists_meant(wearers, change, rivals, animals)
  } else {
    wearers.size == 0
  }
}

// No wearing is lost. One is ended just when a line that isn't a repeat means its wearer and can
// mean no other, or completes the count of a group that its wearer is in.
spec fn Ledger.ends_only_whats_certain(
  self,
  before: Ledger,
  change: Change,
  animals: [Animal],
  sales: [Departure],
) -> Bool {
  rivals = before.wearings(change.tag)
  every tag: Tag {
    (was, now) = (before.wearings(tag), @wearings(tag))
    now.size >= was.size and every at, it in was {
      is_over = not it.is_ended
        and change.repeats is none
        and (means_only(change, it.wearer, rivals, animals)
          or counts_out(change, it.wearer, animals, sales))
      now[at] == if is_over { it.ended_on(day_of(change)) } else { it }
    }
  }
}

// An animal that has outstayed its 25 years is gone already.
spec fn counts_out(change: Change, wearer: Wearer, animals: [Animal], sales: [Departure]) -> Bool {
  adds_to_count(change) and departures.last_shows_gone(sales, wearer) and match wearer {
    :recorded(id) =>
      animals.get(id) is some(animal) and day_of(change) <= animal.date.day_number() + 9131
    :stranger(_, first_line_day, _) => day_of(change) <= first_line_day + 9131
  }
}

// Every animal that the line could mean gets the new tag.
spec fn Ledger.gives_new_tag(self, before: Ledger, change: Change, animals: [Animal]) -> Bool {
  :retag(new_tag) = change.kind else return true
  every wearer: Wearer {
    if could_mean(change, wearer, before.wearings(change.tag), animals) {
      is_open_for(@wearings(new_tag), wearer)
    }
  }
}

// A line that fits nobody shows that a stranger had the tag, unless it's a repeat.
spec fn Ledger.shows_any_stranger(self, before: Ledger, change: Change, animals: [Animal]) -> Bool {
  if change.repeats is not none { return true }
  fits_any(change, before.wearings(change.tag), animals) or any it in @wearings(change.tag) {
    it.wearer == stranger_on(change) and it.until == day_of(change)
  }
}

// A new wearing is by an animal that the line could mean, and of a tag that the line gives.
spec fn Ledger.adds_nothing_else(self, before: Ledger, change: Change, animals: [Animal]) -> Bool {
  rivals = before.wearings(change.tag)
  every tag: Tag {
    now = @wearings(tag)
    every at in before.wearings(tag).size..now.size {
      is_new_tag = change.kind == :retag(tag)
        and now[at].start.replaced_tag == change.tag
        and now[at].begins(change.line, day_of(change), animals)
      is_old_tag = tag == change.tag and reveals(change, now[at], rivals, animals)
      could_mean(change, now[at].wearer, rivals, animals) and (is_new_tag or is_old_tag)
    }
  }
}

// `rivals` are the wearings of the line's tag, as they were before the line.
spec fn could_mean(change: Change, wearer: Wearer, rivals: [Wearing], animals: [Animal]) -> Bool {
  if not fits_any(change, rivals, animals) {
    return change.repeats is none and wearer == stranger_on(change)
  }

  has_earlier = rivals.any(it => fits(change, it, animals) and comes_after(change, it))
  rivals.any(it => {
    it.wearer == wearer
      and fits(change, it, animals)
      and (comes_after(change, it) or not has_earlier)
  })
}

spec fn means_only(change: Change, wearer: Wearer, rivals: [Wearing], animals: [Animal]) -> Bool {
  every other: Wearer {
    could_mean(change, other, rivals, animals) == (other == wearer)
  }
}

spec fn fits_any(change: Change, rivals: [Wearing], animals: [Animal]) -> Bool {
  rivals.any(it => fits(change, it, animals))
}

spec fn fits(change: Change, wearing: Wearing, animals: [Animal]) -> Bool {
  not wearing.is_ended
    and wearing.from <= day_of(change) <= wearing.until
    and allows_sex_of(change.sex, wearing.wearer, animals)
}

spec fn allows_sex_of(given: Sex?, wearer: Wearer, animals: [Animal]) -> Bool {
  sex = given else return true
  match wearer {
    :recorded(id) => animals.get(id) is some(animal) and animal.sex == sex
    :stranger(_, _, stated) => (stated else sex) == sex
  }
}

// The animal had the tag overnight, or got it on a line above, unless the two lines are a swap.
spec fn comes_after(change: Change, wearing: Wearing) -> Bool {
  is_swap = change.kind is :retag(new_tag) and wearing.start.replaced_tag == new_tag
  wearing.from < day_of(change) or (wearing.start.line < change.line and not is_swap)
}

spec fn stranger_on(change: Change) -> Wearer {
  :stranger(change.line, change.date.day_number(), change.sex)
}

// A stranger had the tag up to this line, from when it was last given up, or for 25 years.
spec fn reveals(change: Change, wearing: Wearing, rivals: [Wearing], animals: [Animal]) -> Bool {
  not fits_any(change, rivals, animals)
    and wearing.is_ended
    and wearing.until == day_of(change)
    and began_when_free(change, wearing, rivals, animals)
}

spec fn began_when_free(
  change: Change,
  wearing: Wearing,
  rivals: [Wearing],
  animals: [Animal],
) -> Bool {
  is_last_free_day(change, change.sex, wearing.from, rivals, animals)
    and is_last_free_day(change, :male, wearing.start.from_if_male, rivals, animals)
    and is_last_free_day(change, :female, wearing.start.from_if_female, rivals, animals)
}

spec fn is_last_free_day(
  change: Change,
  sex: Sex?,
  day: Day,
  rivals: [Wearing],
  animals: [Animal],
) -> Bool {
  longest_ago = day_of(change) - 9131
  day >= longest_ago
    and rivals.all(it => not frees_tag(sex, it, animals) or it.until <= day)
    and (day == longest_ago or rivals.any(it => frees_tag(sex, it, animals) and it.until == day))
}

spec fn frees_tag(sex: Sex?, wearing: Wearing, animals: [Animal]) -> Bool {
  wearing.is_ended and allows_sex_of(sex, wearing.wearer, animals)
}
