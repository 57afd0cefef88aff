// Groups of animals, and which of them lie within which. Untagged calves make thousands of groups
// with thousands of members each, so a large group is kept as bits.
//
// Other modules see only `Groups`, which is a `Roll` and a `Shelf`:
// - The `Roll` gives each animal a small number, which has nothing to do with the pedigree's.
// - The `Shelf` has one `Members` for each group, and indexes that say which are worth comparing.
// - A `Members` has its group's `Numbers`, as a list or as bits, and two of them to try first.
import bitset { BitSet }
import ./departures { is_within }
import ./tags { Wearer }

part proofs/groups

// A group is known by its position, in the order that they were added.
pub type Groups {
  roll: Roll = Roll {},
  shelf: Shelf = Shelf {},
  pub readonly lists: ProofOnly<List<List<Wearer>>> = proof_only([]),
}
  // The shelf has each group's members by their numbers on the roll, and the roll has nobody else.
  claim @shelf.sets.size == @lists.size
  claim every at, list in @lists { stands_for(@shelf.sets[at], list, @roll) }
  claim every wearer in @roll.wearers { @lists.any(list => list.has(wearer)) }

pub fn Groups.new() -> Groups {
  claim result.lists.size == 0

  Groups {}
}

// Returns the new group's position.
pub fn Groups.add(edit self, wearers: [Wearer]) -> Size {
  proved require wearers.size > 0
  claim @lists == old @lists + [wearers] and result == (old @lists).size

  members = Members(@roll.enter(wearers))
  @lists = proof_only(@lists + [copy wearers])
  @shelf.add(members)
  @shelf.sets.size - 1
}

pub fn Groups.has_member(self, wearer: Wearer) -> Bool {
  claim result == @lists.any(list => list.has(wearer))

  @roll.numbers.has(wearer)
}

pub fn Groups.members_of(self, group: Size) -> List<Wearer> {
  proved require group < @lists.size
  claim every wearer: Wearer { result.has(wearer) == @lists[group].has(wearer) }

  @shelf.sets[group].list().map(number => @roll.wearers[number])
}

pub fn Groups.holds(self, outer: Size, inner: Size) -> Bool {
  proved require outer < @lists.size and inner < @lists.size
  claim result == is_within(@lists[inner], @lists[outer])

  @shelf.sets[outer].has_all(@shelf.sets[inner])
}

// The groups that have all of this one's members, including itself.
pub fn Groups.around(self, inner: Size) -> List<Size> {
  proved require inner < @lists.size
  claim result.all_distinct(it => it)
  claim every outer: Size {
    result.has(outer) == (outer < @lists.size and is_within(@lists[inner], @lists[outer]))
  }

  @shelf.may_have(@shelf.sets[inner].last).filter(outer => @holds(outer, inner))
}

// The groups that have only this one's members, including itself.
pub fn Groups.within(self, outer: Size) -> List<Size> {
  proved require outer < @lists.size
  claim every inner: Size {
    result.has(inner) == (inner < @lists.size and is_within(@lists[inner], @lists[outer]))
  }

  @shelf.led_by_any(@shelf.sets[outer].list()).filter(inner => @holds(outer, inner))
}

// Numbers each animal when it first joins a group.
type Roll { wearers: List<Wearer> = [], numbers: Map<Wearer, Size> = Map() }
  claim every number, wearer in @wearers { @numbers.get(wearer) == number }
  claim every wearer: Wearer {
    if @numbers.get(wearer) is some(number) { @wearers.get(number) == wearer }
  }

fn Roll.enter(edit self, wearers: [Wearer]) -> List<Size> {
  claim @has_entered(wearers, result, old self)

  var numbers = List<Size>()
  for wearer in wearers { numbers.push(@number(wearer)) }
  numbers
}

fn Roll.number(edit self, wearer: Wearer) -> Size {
  claim @wearers.get(result) == wearer
  claim @wearers == old @wearers or @wearers == old @wearers + [wearer]

  if @numbers.get(wearer) is some(known) { return known }
  @numbers[wearer] = @wearers.size
  @wearers.push(wearer)
  @wearers.size - 1
}

// Bits take room for every number on the roll, so a small group is just listed.
const most_listed = 32

type Numbers = few(List<Size>) | many(BitSet)

// `first` and `last` are the ends of the list that the group was given as. They needn't be the
// least and the greatest, since an earlier group may have put its animals on the roll in another
// order. All that the code relies on is that both are members.
type Members { first: Size, last: Size, numbers: Numbers }
  claim @numbers.has(@first) and @numbers.has(@last)

fn Members.new(numbers: [Size]) -> Members {
  proved require numbers.size > 0
  claim every number: Size { result.has(number) == numbers.has(number) }

  Members {
    first: numbers[0],
    last: numbers[numbers.size - 1],
    numbers: if numbers.size <= most_listed { :few(numbers) } else { :many(BitSet.of(numbers)) },
  }
}

fn Numbers.has(self, number: Size) -> Bool {
  match self {
    :few(list) => list.has(number)
    :many(bits) => bits.has(number)
  }
}

fn Members.has(self, number: Size) -> Bool { @numbers.has(number) }

fn Members.list(self) -> List<Size> {
  claim every number: Size { result.has(number) == @has(number) }

  match @numbers {
    :few(list) => list
    :many(bits) => bits.list()
  }
}

fn Members.has_all(self, other: Members) -> Bool {
  claim result == every number: Size { @has(number) or not other.has(number) }

  // Animals come and go in order, so the two ends settle most pairs.
  @has(other.last) and @has(other.first) and match (@numbers, other.numbers) {
    (:many(bits), :many(others)) => bits.has_all(others)
    (_, :few(others)) => others.all(number => @has(number))
    (:few(_), :many(_)) => other.list().all(number => @has(number))
  }
}

// The groups' members, with indexes that leave few groups to compare.
type Shelf {
  sets: List<Members> = [],
  by_first: Map<Size, List<Size>> = Map(),  // For `within`: each group, under its `first`.
  small_by_member: Map<Size, List<Size>> = Map(),  // For `around`, together with `large`.
  large: List<Size> = [],  // Filing these under every member would take gigabytes.
}
  claim every number: Size { @indexes_first(number) and @indexes_member(number) }
  claim @indexes_large()

fn Shelf.add(edit self, take members: Members) {
  claim @sets.size == (old @sets).size + 1 and identical(@sets, old @sets + [old members])

  position = @sets.size
  @by_first.get_or_insert(members.first, []).push(position)
  match members.numbers {
    :few(list) => file_under_each(edit @small_by_member, list, position)
    :many(_) => @large.push(position)
  }

  @sets.push(members)
}

fn file_under_each(edit index: Map<Size, List<Size>>, numbers: [Size], position: Size) {
  claim every number: Size {
    was: [Size] = (old index).get(number) else []
    now: [Size] = index.get(number) else []
    now == if numbers.has(number) { was + [position] } else { was }
  }

  distinct = Set.of(numbers)
  for number in distinct {
    invariant every other: Size {
      was: [Size] = (old index).get(other) else []
      now: [Size] = index.get(other) else []
      now == if distinct.has(other) and not _rest.has(other) { was + [position] } else { was }
    }

    index.get_or_insert(number, []).push(position)
  }
}

// Each group that has this member, and the other large ones.
fn Shelf.may_have(self, number: Size) -> List<Size> {
  claim result.all_distinct(it => it) and every it in result { it < @sets.size }
  claim every at, members in @sets { result.has(at) or not members.has(number) }

  (@small_by_member.get(number) else []) + @large
}

// Each group whose `first` is one of these.
fn Shelf.led_by_any(self, numbers: [Size]) -> List<Size> {
  claim every it in result { it < @sets.size }
  claim every at, members in @sets { result.has(at) or not numbers.has(members.first) }

  var found = List<Size>()
  for done, number in numbers {
    invariant every at, members in @sets { found.has(at) or not numbers[..done].has(members.first) }

    found.extend(@by_first.get(number) else [])
  }

  found
}
