// What makes a pedigree's order right, as its claims state it.
part of pedigree

pub spec fn Parents.come_before(self, offspring: Int) -> Bool {
  (if @sire is some(sire) { sire < offspring } else { true })
    and (if @dam is some(dam) { dam < offspring } else { true })
}

pub spec fn number_in(numbers: [Int], animal: Id?) -> Int {
  if animal is some(id) { numbers.get(id) else 0 } else { 0 }
}

// The animals in `order` are numbered from 1, and any others have 0.
spec fn is_numbering(numbers: [Int], order: [Id]) -> Bool {
  (every at, id in order { numbers.get(id) == at + 1 })
    and every id, number in numbers { number == 0 or order.get(number - 1) == id }
}

spec fn has_parents_first(numbers: [Int], parents: [Parents]) -> Bool {
  every id, pair in parents {
    own = number_in(numbers, id)
    own == 0
      or ((pair.sire is none or 0 < number_in(numbers, pair.sire) < own)
        and (pair.dam is none or 0 < number_in(numbers, pair.dam) < own))
  }
}

// Whether each animal is followed by one of its parents.
spec fn is_line_of_parents(line: [Id], parents: [Parents]) -> Bool {
  every step in 1..line.size {
    parents.get(line[step - 1]) is some(pair)
      and (pair.sire == line[step] or pair.dam == line[step])
  }
}

// Going from an animal to a parent, and on to a parent of that one, never leads back to the start.
pub proof fn nobody_is_their_own_ancestor(pedigree: Pedigree, line: [Id]) {
  require line.size >= 2, is_line_of_parents(line, pedigree.parents)
  claim number_in(pedigree.numbers, line[line.size - 1]) < number_in(pedigree.numbers, line[0])

  if line.size > 2 {
    nobody_is_their_own_ancestor(pedigree, line[..line.size - 1])
  }
}
