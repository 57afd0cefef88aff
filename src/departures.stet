// Counts sale and death lines, to find when all of the animals that one could mean must be gone.
import ./records { Tag }
import ./tags { Day, Wearer }

// The animals that a line could mean. There's at least one.
pub type Group = Frozen<List<Wearer>>

// A sale or death line.
pub data Departure { day: Day, tag: Tag, group: Group }

pub type Tally {
  groups_by_member: Map<Wearer, List<Group>> = Map(),
  lines_by_first_member: Map<Wearer, List<Departure>> = Map(),
}

pub fn Tally.new() -> Tally { Tally {} }

// Returns the members of each group whose count this line completes.
pub fn Tally.add(edit self, day: Day, tag: Tag, wearers: [Wearer]) -> List<Wearer> {
  // Most lines are certain, and about an animal that no other line could mean.
  if wearers is [:recorded(_)] and not @groups_by_member.has(wearers[0]) { return copy wearers }

  group = @add_group(wearers)
  @lines_by_first_member.get_or_insert(wearers[0], []).push(Departure { day, tag, group })
  @groups_with(wearers[wearers.size - 1])
    .filter(it => @is_completed_by(wearers, it.value))
    .flat_map(it => it.value)
}

fn Tally.groups_with(self, member: Wearer) -> [Group] { @groups_by_member.get(member) else [] }

fn Tally.lines_led_by(self, member: Wearer) -> [Departure] {
  @lines_by_first_member.get(member) else []
}

// Lines that could mean the same animals share one group.
fn Tally.add_group(edit self, wearers: [Wearer]) -> Group {
  if @groups_with(wearers[wearers.size - 1]).first_where(it => it.value == wearers) is some(known) {
    return known
  }

  group = Frozen.of(copy wearers)
  for member in wearers { @groups_by_member.get_or_insert(member, []).push(group) }
  group
}

fn Tally.is_completed_by(self, wearers: [Wearer], group: [Wearer]) -> Bool {
  members = Set.of(group)
  if not wearers.all(it => members.has(it)) { return false }

  // Untagged calves make groups of thousands, so a line's two ends are tried before the rest.
  likely = group.flat_map(member => {
    @lines_led_by(member).filter(line => members.has(line.group.value[line.group.size - 1]))
  })

  if likely.size < group.size { return false }

  counted = likely.filter(line => line.group.all(it => members.has(it)))
  Set.of(counted.map(line => (line.day, line.tag))).size >= group.size
}
