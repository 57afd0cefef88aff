// Who descends from whom. This module knows nothing of tags or dates.

// An animal's position in the pedigree, from 0.
pub type Id = Size

// The number that users see. They start at 1, because a pedigree file has 0 for an unknown parent.
pub fn number(animal: Id?) -> Int {
  if animal is some(id) { id + 1 } else { 0 }
}

pub fn id_of(number: Int) -> Id? {
  if number >= 1 { Id.of(number - 1) } else { none }
}

// An unknown parent is none, so it has no Id that two animals could share.
pub data Parents { sire: Id? = none, dam: Id? = none }

pub spec fn Parents.come_before(self, offspring: Int) -> Bool {
  (if @sire is some(sire) { sire < offspring } else { true })
    and (if @dam is some(dam) { dam < offspring } else { true })
}

pub type Pedigree { pub readonly parents: List<Parents> }
  // Every parent comes before its offspring.
  claim every id, pair in @parents { pair.come_before(id) }

pub fn Pedigree.new() -> Pedigree {
  claim result.parents.size == 0

  Pedigree { parents: [] }
}

// Adds the next animal.
pub fn Pedigree.add(edit self, pair: Parents) {
  proved require pair.come_before(@parents.size)
  claim @parents == old @parents + [pair]

  @parents.push(pair)
}

spec fn Pedigree.is_parent(self, parent: Id, offspring: Id) -> Bool {
  @parents.get(offspring) is some(pair) and (pair.sire == parent or pair.dam == parent)
}

// Going from an animal to a parent, and on to a parent of that one, never leads back to the start.
pub proof fn nobody_is_their_own_ancestor(pedigree: Pedigree, line: [Id]) {
  require line.size >= 2
  require every step in 1..line.size { pedigree.is_parent(line[step], line[step - 1]) }
  claim line[line.size - 1] < line[0]

  if line.size > 2 {
    nobody_is_their_own_ancestor(pedigree, line[..line.size - 1])
  }
}

test "animals keep the order in which they were added" {
  var pedigree = Pedigree()
  pedigree.add(Parents {})
  pedigree.add(Parents { dam: 0 })
  expect pedigree.parents == [Parents {}, Parents { dam: 0 }]
}
