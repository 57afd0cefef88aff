import random

const founder = Parents {}

fn order_of(parents: [Parents]) -> List<Id>? { Pedigree.of(parents)?.order }

test "animals keep the order in which they were added" {
  pedigree = Pedigree.of([founder, Parents { dam: 0 }]) else panic("there's no loop")
  expect pedigree.parents == [founder, Parents { dam: 0 }] and pedigree.order == [0, 1]
  expect [none, 0, 1].map(animal => pedigree.number(animal)) == [0, 1, 2]
  expect order_of([]) == []
}

test "a later parent moves up to just before its first offspring" {
  expect order_of([founder, Parents { dam: 4 }, founder, Parents { dam: 4 }, founder, founder])
    == [0, 4, 1, 2, 3, 5]
}

test "a sire moves up before a dam, and each brings its own ancestors" {
  expect order_of([Parents { sire: 3, dam: 2 }, founder, Parents { sire: 4 }, founder, founder])
    == [3, 4, 2, 0, 1]
  expect order_of([Parents { sire: 1, dam: 2 }, Parents { dam: 2 }, founder]) == [2, 1, 0]
}

test "there's no pedigree in which an animal is its own ancestor" {
  expect order_of([Parents { sire: 0 }]) is none
  expect order_of([Parents { dam: 1 }, Parents { sire: 2 }, Parents { dam: 1 }]) is none
}

// Whether `ancestor` is at most that many generations above the animal.
fn is_ancestor(ancestor: Id, animal: Id, parents: [Parents], generations: Int) -> Bool {
  generations > 0 and [parents[animal].sire, parents[animal].dam].any(it => {
    it is some(parent)
      and (parent == ancestor or is_ancestor(ancestor, parent, parents, generations - 1))
  })
}

test "any parents are put first, unless they make a loop" (seed: u64) {
  var rng = random.new(seed)

  // Most picks are below 0, which stands for an unknown parent.
  parents = List.filled_by(7, _ => Parents {
    sire: Id.of(rng.below(20) - 13),
    dam: Id.of(rng.below(20) - 13),
  })

  ids = List.filled_by(7, id => Id(id))
  made = Pedigree.of(parents)
  expect (made is none) == ids.any(id => is_ancestor(id, id, parents, 7))

  pedigree = made else return
  expect pedigree.order.sorted() == ids
  for at, id in pedigree.order {
    expect pedigree.number(id) == at + 1
    expect pedigree.number(parents[id].sire) <= at and pedigree.number(parents[id].dam) <= at
  }
}
