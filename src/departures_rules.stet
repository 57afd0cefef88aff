// The count, as the claims state it. It's worked out afresh from all the lines, and uses none of
// the tally's groups, entries or running counts.
part of departures

pub spec fn is_within(wearers: [Wearer], group: [Wearer]) -> Bool {
  every it in wearers { group.has(it) }
}

// The lines that could mean only members of the group, with one for each date and tag.
pub spec fn counted(lines: [Departure], group: [Wearer]) -> [Departure] {
  decreases lines.size

  last = lines.last() else return []
  earlier = counted(lines[..lines.size - 1], group)
  is_occasion_counted = earlier.any(it => it.day == last.day and it.tag == last.tag)
  if is_within(last.group, group) and not is_occasion_counted { earlier + [last] } else { earlier }
}

pub spec fn is_complete(lines: [Departure], group: [Wearer]) -> Bool {
  counted(lines, group).size >= group.size
}

// Whether the animal is in a group whose count is complete. A certain line is a group of one.
pub spec fn show_gone(lines: [Departure], wearer: Wearer) -> Bool {
  any it in lines { it.group.has(wearer) and is_complete(lines, it.group) }
}

// Whether that's so of a group that the last line counts for.
pub spec fn last_shows_gone(lines: [Departure], wearer: Wearer) -> Bool {
  last = lines.last() else return false
  any it in lines {
    completes(last.group, it.group, lines) and it.group.has(wearer)
  }
}

pub spec fn completes(wearers: [Wearer], group: [Wearer], lines: [Departure]) -> Bool {
  is_within(wearers, group) and is_complete(lines, group)
}

pub spec fn adds_line(now: [Departure], was: [Departure], day: Day, tag: Tag) -> Bool {
  now.size == was.size + 1
    and now[..was.size] == was
    and now[was.size].day == day
    and now[was.size].tag == tag
}

// Whether the line can only mean one recorded animal, which is among these.
pub spec fn is_certain_of_any(line: Departure, wearers: [Wearer]) -> Bool {
  line.group is [:recorded(_)] and wearers.has(line.group[0])
}

pub proof fn a_certain_line_is_complete(lines: [Departure], line: Departure) {
  require lines.has(line) and line.group.size == 1
  claim is_complete(lines, line.group)
}
