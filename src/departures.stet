// Counts sale and death lines, to find when all of the animals that one could mean must be gone.
//
// The animals that a line could mean are its group. The `Tally` keeps those in `Groups`, with an
// `Entry` that has each one's count so far. A new line adds to the counts of the groups around its
// own, and its own count starts from the lines whose groups lie within it.
import ./groups { Groups }
import ./records { Tag }
import ./tags { Day, Wearer }

part departures_rules, proofs/departures

// A sale or death line, with the animals that it could mean. There's at least one.
pub data Departure { day: Day, tag: Tag, group: List<Wearer> }

// Lines with the same date and tag count as one.
type Occasion = (Day, Tag)

// A line that's kept, and the count so far for its group.
data Entry { occasion: Occasion, group_size: Size, count: Int }

// An entry has the same position as its group.
pub type Tally {
  groups: Groups = Groups(),
  entries: List<Entry> = [],
  by_occasion: Map<Occasion, List<Size>> = Map(),
  pub readonly lines: ProofOnly<List<Departure>> = proof_only([]),
}
  // The other fields are indexes of `lines`.
  claim are_filed(@lines, @entries, @groups.lists)
  claim every at, entry in @entries {
    @groups.lists.get(at) is some(group) and entry.count == counted(@lines, group).size
  }
  claim every occasion: Occasion {
    every at: Size {
      (@by_occasion.get(occasion) else []).has(at)
        == (at < @entries.size and @entries[at].occasion == occasion)
    }
  }

pub fn Tally.new() -> Tally {
  claim result.lines.size == 0

  Tally {}
}

// Returns the members of each group whose count this line completes.
pub fn Tally.add(edit self, day: Day, tag: Tag, wearers: [Wearer]) -> List<Wearer> {
  proved require wearers.size > 0 and not any it in @lines { is_certain_of_any(it, wearers) }
  claim adds_line(@lines, old @lines, day, tag) and @lines[@lines.size - 1].group == wearers
  claim every wearer: Wearer { result.has(wearer) == last_shows_gone(@lines, wearer) }

  // Most lines are certain, and about an animal that's in no group. Once it's gone it can't join
  // one, so the line will never be counted, and needn't be kept.
  if wearers is [:recorded(_)] and not @groups.has_member(wearers[0]) {
    @lines = proof_only(@lines + [Departure { day, tag, group: copy wearers }])
    return copy wearers
  }

  around = @file(day, tag, wearers)
  @members_of_complete(around, wearers)
}

// Keeps the line, and returns the groups that have every animal that it could mean.
fn Tally.file(edit self, day: Day, tag: Tag, wearers: [Wearer]) -> List<Size> {
  proved require wearers.size > 0 and not any it in @lines { is_certain_of_any(it, wearers) }
  claim adds_line(@lines, old @lines, day, tag) and @lines[@lines.size - 1].group == wearers
  claim are_all_around(result, wearers, @groups.lists)
  claim @groups.lists.has(wearers)

  occasion: Occasion = (day, tag)
  @lines = proof_only(@lines + [Departure { day, tag, group: copy wearers }])
  added = @groups.add(wearers)
  @entries.push(Entry { occasion, group_size: wearers.size, count: 0 })
  proof filing(@lines, old @lines, @entries, old @entries, @groups.lists, (old @groups).lists)

  around = @groups.around(added)
  alike: [Size] = @by_occasion.get(occasion) else []
  gaining = holding_none(around, alike, @groups)
  proof counting(@lines, old @lines, old @entries, @groups.lists, (old @groups).lists, alike)
  add_to_counts(edit @entries, gaining)

  occasions = occasions_within(added, @groups, @entries)
  proof count_is_of_occasions(@lines, @entries, @groups.lists, added, occasions)
  @entries[added].count = occasions.size
  @by_occasion.get_or_insert(occasion, []).push(added)
  around
}

// Of the `outer` groups, those that hold none of the `inner` ones.
fn holding_none(outer: [Size], inner: [Size], groups: Groups) -> List<Size> {
  proved require outer.all_distinct(it => it) and every it in outer { it < groups.lists.size }
  proved require every it in inner { it < groups.lists.size }
  claim result.all_distinct(it => it)
  claim every at: Size {
    result.has(at) == (outer.has(at) and not holds_any(groups.lists, at, inner))
  }

  outer.filter(group => not inner.any(it => groups.holds(group, it)))
}

fn occasions_within(group: Size, groups: Groups, entries: [Entry]) -> Set<Occasion> {
  proved require group < entries.size == groups.lists.size
  claim every occasion: Occasion {
    result.has(occasion) == has_entry_within(occasion, groups.lists[group], entries, groups.lists)
  }

  Set.of(groups.within(group).map(it => entries[it].occasion))
}

fn add_to_counts(edit entries: List<Entry>, positions: [Size]) {
  proved require positions.all_distinct(it => it) and every it in positions { it < entries.size }
  claim have_gained(entries, old entries, positions)

  for position in positions { entries[position].count += 1 }
}

fn Tally.members_of_complete(self, positions: [Size], wearers: [Wearer]) -> List<Wearer> {
  proved require wearers.size > 0
    and @groups.lists.has(wearers)
    and are_all_around(positions, wearers, @groups.lists)
  claim every wearer: Wearer {
    result.has(wearer) == any it in @lines {
      completes(wearers, it.group, @lines) and it.group.has(wearer)
    }
  }

  var gone = Set<Wearer>()
  for at, it in positions {
    invariant every wearer: Wearer {
      gone.has(wearer) == any done in positions[..at] {
        is_complete(@lines, @groups.lists[done]) and @groups.lists[done].has(wearer)
      }
    }

    if @entries[it].count >= @entries[it].group_size { gone.extend(@groups.members_of(it)) }
  }

  gone.keys()
}
