// Counts sale and death lines, to find when all of the animals that one could mean must be gone.
import ./records { Tag }
import ./tags { Day, Wearer }

part departures_rules, proofs/departures

// The animals that a line could mean. There's at least one.
pub type Group = Frozen<List<Wearer>>

// A sale or death line.
pub data Departure { day: Day, tag: Tag, group: Group }

pub type Tally {
  groups: Groups = Groups {},
  lines_by_first_member: Map<Wearer, List<Departure>> = Map(),
  pub readonly lines: ProofOnly<List<Departure>> = proof_only([]),
}
  // The other two fields are indexes of `lines`.
  claim every line in @lines { is_filed(line, @groups, @lines_by_first_member) }
  claim every member: Wearer {
    every group in @groups.with_member(member) { @lines.any(it => it.group == group) }
  }

  claim every member: Wearer {
    every line in @lines_by_first_member.get(member) else [] { @lines.has(line) }
  }

pub fn Tally.new() -> Tally {
  claim result.lines.size == 0

  Tally {}
}

// Returns the members of each group whose count this line completes.
pub fn Tally.add(edit self, day: Day, tag: Tag, wearers: [Wearer]) -> List<Wearer> {
  proved require wearers.size > 0 and not any it in @lines { is_certain_of_any(it, wearers) }
  claim adds_line(@lines, old @lines, day, tag) and @lines[@lines.size - 1].group.value == wearers
  claim every wearer: Wearer { result.has(wearer) == last_shows_gone(@lines, wearer) }

  // Most lines are certain, and about an animal that's in no group. Once it's gone it can't join
  // one, so the line will never be counted, and needn't be kept.
  if wearers is [:recorded(_)] and @groups.with_member(wearers[0]).is_empty() {
    @lines = proof_only(@lines + [Departure { day, tag, group: Frozen.of(copy wearers) }])
    prove every it in @lines {
      if it.group.has(wearers[0]) { it.group.value == wearers }
    }

    return copy wearers
  }

  @file(day, tag, wearers)
  @members_completed_by(wearers)
}

fn Tally.file(edit self, day: Day, tag: Tag, wearers: [Wearer]) {
  proved require wearers.size > 0 and not any it in @lines { is_certain_of_any(it, wearers) }
  claim adds_line(@lines, old @lines, day, tag) and @lines[@lines.size - 1].group.value == wearers
  claim every member in wearers { @groups.with_member(member).size > 0 }

  line = Departure { day, tag, group: @groups.add(wearers) }
  prove every member: Wearer {
    if not wearers.has(member) and @groups.with_member(member).first() is some(group) {
      (old @groups).with_member(member).has(group)
    }
  }

  @lines = proof_only(@lines + [line])
  @lines_by_first_member.get_or_insert(wearers[0], []).push(line)
}

fn Tally.members_completed_by(self, wearers: [Wearer]) -> List<Wearer> {
  proved require wearers.size > 0
    and every member in wearers { @groups.with_member(member).size > 0 }
  claim every wearer: Wearer {
    result.has(wearer) == any it in @lines {
      completes(wearers, it.group, @lines) and it.group.has(wearer)
    }
  }

  groups = @groups.with_member(wearers[wearers.size - 1])
  prove every it in @lines {
    if is_within(wearers, it.group.value) { groups.has(it.group) }
  }

  var gone = List<Wearer>()
  for at, group in groups {
    invariant every wearer: Wearer {
      gone.has(wearer)
        == any it in groups[..at] { completes(wearers, it, @lines) and it.has(wearer) }
    }

    if @is_completed_by(wearers, group) { gone.extend(group.value) }
  }

  gone
}

fn Tally.is_completed_by(self, wearers: [Wearer], group: Group) -> Bool {
  proved require every member in group.value { @groups.with_member(member).size > 0 }
  claim result == completes(wearers, group, @lines)

  members = Set.of(group.value)
  if not wearers.all(it => members.has(it)) { return false }

  // Untagged calves make groups of thousands, so a line's two ends are tried before the rest.
  likely = @lines_with_both_ends_in(members)
  prove every line in @lines {
    if is_within(line.group.value, group.value) { likely.has(line) }
  }

  proof count_is_at_most(@lines, group.value, likely)
  if likely.size < group.size { return false }

  within = likely.filter(line => line.group.all(it => members.has(it)))
  prove every line in within {
    @lines.has(line) and is_within(line.group.value, group.value)
  }

  prove every line in @lines {
    if is_within(line.group.value, group.value) { within.has(line) }
  }

  occasions = Set.of(within.map(line => (line.day, line.tag)))
  proof count_is_of_occasions(@lines, group.value, within, occasions)
  occasions.size >= group.size
}

fn Tally.lines_with_both_ends_in(self, members: Set<Wearer>) -> List<Departure> {
  claim every line in result { @lines.has(line) }
  claim every member in members {
    every line in @lines_led_by(member) {
      if ends_in(line, members) { result.has(line) }
    }
  }

  var found = List<Departure>()
  for member in members {
    found.append(@lines_led_by(member).filter(line => ends_in(line, members)))
  }

  found
}

fn ends_in(line: Departure, members: Set<Wearer>) -> Bool {
  line.group.last() is some(last) and members.has(last)
}

fn Tally.lines_led_by(self, member: Wearer) -> [Departure] {
  @lines_by_first_member.get(member) else []
}

// Each group, under each of its members.
type Groups { by_member: Map<Wearer, List<Group>> = Map() }
  claim every member: Wearer {
    every group in @by_member.get(member) else [] {
      group.has(member)
        and every other in group.value { (@by_member.get(other) else []).has(group) }
    }
  }

fn Groups.with_member(self, member: Wearer) -> [Group] { @by_member.get(member) else [] }

// Lines that could mean the same animals share one group.
fn Groups.add(edit self, wearers: [Wearer]) -> Group {
  proved require wearers.size > 0
  claim result.value == wearers
  claim every member: Wearer {
    every group: Group {
      @with_member(member).has(group)
        == ((old self).with_member(member).has(group) or (group == result and wearers.has(member)))
    }
  }

  if @with_member(wearers[wearers.size - 1]).first_where(it => it.value == wearers) is some(known) {
    return known
  }

  added = Frozen.of(copy wearers)
  for at, member in wearers {
    invariant every other: Wearer {
      every group: Group {
        (@by_member.get(other) else []).has(group)
          == ((old self).with_member(other).has(group)
            or (group == added and wearers[..at].has(other)))
      }
    }

    @by_member.get_or_insert(member, []).push(added)
  }

  added
}
