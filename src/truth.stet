// What really happened on the farm, for claims about harm. The program never knows it: the records
// don't say which animal a retag, sale or death line was about. Nothing here looks at the register.
import ./pedigree { Id }
import ./records { Animal, Change, Tag }
import ./tags { Day }

// A tag, and the line that put it on.
pub spec data Tagging { tag: Tag, day: Int, line: Int, is_retagging: Bool }

// What an animal wears after these lines, if `changes[n]` was really about animal `meant[n]`.
pub spec fn tagging(id: Id, meant: [Id], animals: [Animal], changes: [Change]) -> Tagging? {
  decreases changes.size

  animal = animals.get(id) else return none
  change = changes.last() else return Tagging {
    tag: animal.tag,
    day: animal.date.day_number(),
    line: animal.line,
    is_retagging: false,
  }

  earlier = changes[..changes.size - 1]
  if meant.get(earlier.size) != id { return tagging(id, meant, animals, earlier) }
  :retag(tag) = change.kind else return none
  Tagging { tag, day: change.date.day_number(), line: change.line, is_retagging: true }
}

// Whether each line is true of the animal that it's about. Tags may be reused or worn by several
// animals at once, and sales and deaths may have gone unwritten. A repeat may be true as well, or
// just typed twice, and then it's about an Id that no animal has.
pub spec fn is_possible(meant: [Id], animals: [Animal], changes: [Change]) -> Bool {
  decreases changes.size

  change = changes.last() else return true
  earlier = changes[..changes.size - 1]
  id = meant.get(earlier.size) else return false
  if change.repeats is not none and id >= animals.size {
    return is_possible(meant, animals, earlier)
  }

  (some(animal), some(worn)) =
    (animals.get(id), tagging(id, meant, animals, earlier)) else return false
  day = change.date.day_number()

  // A day's lines about one animal are in the order that they happened, and a line that reads as
  // the second half of a swap isn't about an animal that has already been retagged that day.
  is_in_order = worn.day < day
    or (worn.day == day
      and worn.line < change.line
      and not (worn.is_retagging and ends_a_swap(change, earlier)))

  is_possible(meant, animals, earlier)
    and worn.tag == change.tag
    and (change.sex else animal.sex) == animal.sex
    and is_in_order
    and is_within_25_years(animal, day)
}

spec fn ends_a_swap(change: Change, earlier: [Change]) -> Bool {
  any it in earlier {
    it.date.day_number() == change.date.day_number()
      and change.kind == :retag(it.tag)
      and it.kind == :retag(change.tag)
  }
}

spec fn is_within_25_years(animal: Animal, day: Int) -> Bool {
  day <= animal.date.day_number() + 9131
}

// Whether the animal had that tag in its ear, in the herd, on that day.
pub spec fn wore(
  id: Id,
  tag: Tag,
  day: Day,
  meant: [Id],
  animals: [Animal],
  changes: [Change],
) -> Bool {
  has_kept(id, tag, day, meant, animals, changes) or gave_up(id, tag, day, meant, animals, changes)
}

// It had the tag by that day, and no line has taken it off.
pub spec fn has_kept(
  id: Id,
  tag: Tag,
  day: Day,
  meant: [Id],
  animals: [Animal],
  changes: [Change],
) -> Bool {
  (some(animal), some(worn)) =
    (animals.get(id), tagging(id, meant, animals, changes)) else return false
  worn.tag == tag and worn.day <= day and is_within_25_years(animal, day)
}

// It had the tag by that day, and a line took it off then or later.
pub spec fn gave_up(
  id: Id,
  tag: Tag,
  day: Day,
  meant: [Id],
  animals: [Animal],
  changes: [Change],
) -> Bool {
  decreases changes.size

  change = changes.last() else return false
  earlier = changes[..changes.size - 1]
  gave_up(id, tag, day, meant, animals, earlier)
    or (meant.get(earlier.size) == id
      and has_kept(id, tag, day, meant, animals, earlier)
      and day <= change.date.day_number())
}

// An example, so that a slip above can't leave the claims about harm with no farm to apply to. Two
// animals share a tag, the first is retagged, and then the second is sold.
pub proof fn a_shared_tag_is_possible(first: Animal, second: Animal, retag: Change, sale: Change) {
  require first.tag == second.tag == retag.tag == sale.tag, first.date == second.date
  require retag.kind == :retag("8") and sale.kind is :sale | :death,
    retag.sex is none and sale.sex == second.sex

  spec (arrived, retagged, sold) =
    (first.date.day_number(), retag.date.day_number(), sale.date.day_number())

  require arrived < retagged < sold <= arrived + 9131

  claim is_possible([0, 1], [first, second], [retag, sale])
  claim wore(0, "8", sold, [0, 1], [first, second], [retag, sale])
  claim wore(1, second.tag, sold, [0, 1], [first, second], [retag, sale])
}
