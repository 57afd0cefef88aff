part of departures

// A line is in both indexes, unless it's certain and no other could mean its animal.
spec fn is_filed(line: Departure, groups: Groups, lines: Map<Wearer, List<Departure>>) -> Bool {
  first = line.group.first() else return false
  (groups.with_member(first).has(line.group) and (lines.get(first) else []).has(line))
    or (line.group.value is [:recorded(_)] and groups.with_member(first).size == 0)
}

proof fn counted_lines(lines: [Departure], group: [Wearer]) {
  decreases lines.size
  claim counted(lines, group).all_distinct(it => (it.day, it.tag))
  claim every it in counted(lines, group) { lines.has(it) and is_within(it.group.value, group) }
  claim every line in lines {
    if is_within(line.group.value, group) {
      counted(lines, group).any(it => it.day == line.day and it.tag == line.tag)
    }
  }

  if lines.size > 0 { counted_lines(lines[..lines.size - 1], group) }
}

proof fn count_is_at_most(lines: [Departure], group: [Wearer], likely: [Departure]) {
  require every line in lines {
    if is_within(line.group.value, group) { likely.has(line) }
  }

  claim counted(lines, group).size <= likely.size

  counted_lines(lines, group)
  pigeonhole(counted(lines, group), it => it, likely)
}

proof fn count_is_of_occasions(
  lines: [Departure],
  group: [Wearer],
  within: [Departure],
  occasions: Set<(Day, Tag)>,
) {
  require every line in within { lines.has(line) and is_within(line.group.value, group) }
  require every line in lines {
    if is_within(line.group.value, group) { within.has(line) }
  }

  require every occasion: (Day, Tag) {
    occasions.has(occasion) == within.map(line => (line.day, line.tag)).has(occasion)
  }

  claim counted(lines, group).size == occasions.size

  counted_lines(lines, group)
  pigeonhole(counted(lines, group), it => (it.day, it.tag), occasions.keys())
  pigeonhole(occasions.keys(), it => it, counted(lines, group).map(it => (it.day, it.tag)))
}
