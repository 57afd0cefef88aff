part of departures

// Each entry is of a line. Each line has one, unless it's certain and no other could mean its
// animal.
spec fn are_filed(lines: [Departure], entries: [Entry], groups: [List<Wearer>]) -> Bool {
  entries.size == groups.size
    and (every at, entry in entries {
      entry.group_size == groups[at].size
        and any line in lines { is_of(line, entry.occasion, groups[at]) }
    })
    and every line in lines {
      (any at, entry in entries { is_of(line, entry.occasion, groups[at]) })
        or (line.group is [:recorded(_)] and not groups.any(it => it.has(line.group[0])))
    }
}

spec fn is_of(line: Departure, occasion: Occasion, group: [Wearer]) -> Bool {
  (line.day, line.tag) == occasion and line.group == group
}

spec fn are_all_around(positions: [Size], wearers: [Wearer], groups: [List<Wearer>]) -> Bool {
  every at: Size {
    positions.has(at) == (at < groups.size and is_within(wearers, groups[at]))
  }
}

spec fn have_gained(now: [Entry], was: [Entry], positions: [Size]) -> Bool {
  now.size == was.size and every at, it in was {
    now[at].occasion == it.occasion
      and now[at].group_size == it.group_size
      and now[at].count == it.count + Int(positions.has(at))
  }
}

spec fn has_entry_within(
  occasion: Occasion,
  group: [Wearer],
  entries: [Entry],
  groups: [List<Wearer>],
) -> Bool {
  any at, entry in entries {
    entry.occasion == occasion and groups.get(at) is some(inner) and is_within(inner, group)
  }
}

proof fn counted_lines(lines: [Departure], group: [Wearer]) {
  decreases lines.size
  claim counted(lines, group).all_distinct(it => (it.day, it.tag))
  claim every it in counted(lines, group) { lines.has(it) and is_within(it.group, group) }
  claim every line in lines {
    if is_within(line.group, group) {
      counted(lines, group).any(it => it.day == line.day and it.tag == line.tag)
    }
  }

  if lines.size > 0 { counted_lines(lines[..lines.size - 1], group) }
}

proof fn entries_have_what_is_counted(
  lines: [Departure],
  entries: [Entry],
  groups: [List<Wearer>],
  at: Int,
) {
  require are_filed(lines, entries, groups) and 0 <= at < groups.size
  claim every occasion: Occasion {
    has_entry_within(occasion, groups[at], entries, groups)
      == counted(lines, groups[at]).any(it => (it.day, it.tag) == occasion)
  }

  counted_lines(lines, groups[at])
}

proof fn count_is_of_occasions(
  lines: [Departure],
  entries: [Entry],
  groups: [List<Wearer>],
  at: Int,
  occasions: Set<Occasion>,
) {
  require are_filed(lines, entries, groups) and 0 <= at < groups.size
  require every occasion: Occasion {
    occasions.has(occasion) == has_entry_within(occasion, groups[at], entries, groups)
  }

  claim counted(lines, groups[at]).size == occasions.size

  counted_lines(lines, groups[at])
  pigeonhole(counted(lines, groups[at]), it => (it.day, it.tag), occasions.keys())
  pigeonhole(occasions.keys(), it => it, counted(lines, groups[at]).map(it => (it.day, it.tag)))
}

spec fn holds_any(groups: [List<Wearer>], outer: Int, inner: [Size]) -> Bool {
  groups.get(outer) is some(group)
    and any it in inner { groups.get(it) is some(held) and is_within(held, group) }
}

// A line adds to the count of each group around it that has no line of that date and tag yet.
proof fn counting(
  now: [Departure],
  was: [Departure],
  entries: [Entry],
  groups: [List<Wearer>],
  old_groups: [List<Wearer>],
  alike: [Size],
) {
  require now.size == was.size + 1 and now[..was.size] == was, are_filed(was, entries, old_groups)
  require groups.size == old_groups.size + 1 and groups[..old_groups.size] == old_groups

  spec line = now[was.size]

  require every at: Size {
    alike.has(at) == (at < entries.size and entries[at].occasion == (line.day, line.tag))
  }

  require entries.size <= 1 << 56

  claim every at, group in old_groups {
    counted(now, group).size
      == counted(was, group).size
        + Int(is_within(line.group, group) and not holds_any(groups, at, alike))
  }

  prove every at, group in old_groups {
    holds_any(groups, at, alike)
      == has_entry_within((line.day, line.tag), group, entries, old_groups)
  }

  prove every at, group in old_groups {
    holds_any(groups, at, alike)
      == counted(was, group).any(it => it.day == line.day and it.tag == line.tag)
  } by {
    entries_have_what_is_counted(was, entries, old_groups, at)
  }
}

proof fn filing(
  now: [Departure],
  was: [Departure],
  entries: [Entry],
  old_entries: [Entry],
  groups: [List<Wearer>],
  old_groups: [List<Wearer>],
) {
  require now.size == was.size + 1 and now[..was.size] == was,
    are_filed(was, old_entries, old_groups)

  spec line = now[was.size]

  require not any it in was { is_certain_of_any(it, line.group) }
  require groups.size == old_groups.size + 1
    and groups[..old_groups.size] == old_groups
    and groups[old_groups.size] == line.group
  require entries.size == old_entries.size + 1 and entries[..old_entries.size] == old_entries
  require entries[old_entries.size].occasion == (line.day, line.tag)
    and entries[old_entries.size].group_size == line.group.size

  claim are_filed(now, entries, groups)
}
