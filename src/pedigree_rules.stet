// What makes a pedigree's order right, as its claims state it.
part of pedigree

pub spec fn Parents.come_before(self, offspring: Int) -> Bool {
  (if @sire is some(sire) { sire < offspring } else { true })
    and (if @dam is some(dam) { dam < offspring } else { true })
}

pub spec fn number_in(numbers: [Int], animal: Id?) -> Int {
  if animal is some(id) { numbers.get(id) else 0 } else { 0 }
}

// The animals in `order` are numbered from 1, and any others have 0.
spec fn is_numbering(numbers: [Int], order: [Id]) -> Bool {
  (every at, id in order { numbers.get(id) == at + 1 })
    and every id, number in numbers { number == 0 or order.get(number - 1) == id }
}

spec fn has_parents_first(numbers: [Int], parents: [Parents]) -> Bool {
  every id, pair in parents {
    own = number_in(numbers, id)
    own == 0
      or ((pair.sire is none or 0 < number_in(numbers, pair.sire) < own)
        and (pair.dam is none or 0 < number_in(numbers, pair.dam) < own))
  }
}

// Whether each parent arrived before its offspring.
pub spec fn are_in_order(parents: [Parents]) -> Bool {
  every id, pair in parents { pair.come_before(id) }
}

pub spec fn Pedigree.moves_nobody(self) -> Bool {
  every at, id in @order { id == at }
}

// The first `count` animals and their ancestors have been numbered.
spec fn is_part_way(order: [Id], numbers: [Int], count: Int, parents: [Parents]) -> Bool {
  numbers.size == parents.size
    and order.size == numbers.count(number => number > 0)
    and is_numbering(numbers, order)
    and has_parents_first(numbers, parents)
    and (every id, number in numbers { id >= count or number > 0 })
    and (not are_in_order(parents) or every at, id in order { id == at })
}

// Whether some animal is its own ancestor.
pub spec fn has_loop(parents: [Parents]) -> Bool {
  any line: Line { is_loop(line.ids, parents) }
}

// Unlike a plain List, this has no limit on its size.
spec data Line { ids: List<Id> }

spec fn is_loop(line: [Id], parents: [Parents]) -> Bool {
  line.size >= 2 and line[0] == line[line.size - 1] and is_line_of_parents(line, parents)
}

// Whether each animal is followed by one of its parents.
spec fn is_line_of_parents(line: [Id], parents: [Parents]) -> Bool {
  every step in 1..line.size {
    parents.get(line[step - 1]) is some(pair)
      and (pair.sire == line[step] or pair.dam == line[step])
  }
}

// Going from an animal to a parent, and on to a parent of that one, never leads back to the start.
pub proof fn nobody_is_their_own_ancestor(pedigree: Pedigree, line: [Id]) {
  require line.size >= 2, is_line_of_parents(line, pedigree.parents)
  claim number_in(pedigree.numbers, line[line.size - 1]) < number_in(pedigree.numbers, line[0])

  if line.size > 2 {
    nobody_is_their_own_ancestor(pedigree, line[..line.size - 1])
  }
}

proof fn a_pedigree_has_no_loop(pedigree: Pedigree) {
  claim not has_loop(pedigree.parents)

  // No line of parents is a loop.
  prove every line: Line { not is_loop(line.ids, pedigree.parents) } by {
    // The numbers fall along it, so it can't end where it began.
    if is_loop(line.ids, pedigree.parents) { nobody_is_their_own_ancestor(pedigree, line.ids) }
  }
}

pub proof fn parents_in_order_make_no_loop(parents: [Parents]) {
  require are_in_order(parents)
  claim not has_loop(parents)

  prove every line: Line { not is_loop(line.ids, parents) } by {
    if is_loop(line.ids, parents) { ancestors_arrived_earlier(line.ids, parents) }
  }
}

proof fn ancestors_arrived_earlier(line: [Id], parents: [Parents]) {
  require line.size >= 2, is_line_of_parents(line, parents), are_in_order(parents)
  claim line[line.size - 1] < line[0]

  if line.size > 2 { ancestors_arrived_earlier(line[..line.size - 1], parents) }
}

proof fn a_parent_met_again_is_a_loop(line: [Id], parent: Id, parents: [Parents]) {
  require line.has(parent), is_line_of_parents(line + [parent], parents)
  claim has_loop(parents)

  if line.find(parent) is some(at) {
    circuit = Line { ids: line[at..] + [parent] }
    prove is_loop(circuit.ids, parents)
  }
}
