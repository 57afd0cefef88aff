import random

// Runs of a few animals or of many, some with every other one or a single one left out.
fn draw_group(edit rng: random.Rng) -> List<Wearer> {
  (start, size) = (20 * rng.below(4), [1, 3, 32, 33, 70, 140][rng.below(6)])
  (step, missing) = (1 + rng.below(2), start + 1 + rng.below(3 * size))
  var group = List<Wearer>()
  for n in start..start + size {
    if n == missing or n % step != 0 { continue }
    group.push(if n % 7 == 0 { :stranger(n, 0, none) } else { :recorded(n) })
  }

  group
}

test "small and large groups lie within each other just as their lists do" (seed: u64) {
  var rng = random.new(seed), groups = Groups(), lists = List<Set<Wearer>>()
  for _ in 0..30 {
    group = draw_group(edit rng)
    expect groups.has_member(group[0]) == lists.any(list => list.has(group[0]))
    expect groups.add(group) == lists.size
    lists.push(Set.of(group))
  }

  positions = List.filled_by(lists.size, at => Size(at))
  for at, list in lists {
    expect Set.of(groups.members_of(at)) == list
    expect groups.around(at).sorted() == positions.filter(other => lists[other].has_all(list))
    expect groups.within(at).sorted() == positions.filter(other => list.has_all(lists[other]))
  }
}
