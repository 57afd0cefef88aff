// Who descends from whom, and how they're numbered. This module knows nothing of tags or dates.

part pedigree_rules

// An animal's position in the order of arrival, from 0. Users only see its `Pedigree.number`,
// which the files call its id.
pub type Id = Size

// An unknown parent is none, so it has no Id that two animals could share.
pub data Parents { sire: Id? = none, dam: Id? = none }

pub type Pedigree {
  pub readonly parents: List<Parents>,  // By Id.
  pub readonly order: List<Id>,         // As the pedigree file lists them.
  pub readonly numbers: List<Int>,      // By Id.
}
  // Each animal is listed once, and its number is its place in the list.
  claim @parents.size == @numbers.size == @order.size and is_numbering(@numbers, @order)
  claim every number in @numbers { number > 0 }

  // Every parent comes before its offspring.
  claim has_parents_first(@numbers, @parents)

// The animals keep their order, except that a parent moves up to just before its first offspring.
// Returns none if an animal is its own ancestor.
pub fn Pedigree.of(parents: [Parents]) -> Pedigree? {
  claim (result is none) == has_loop(parents)
  claim if result is some(made) { made.parents == parents }
  claim if are_in_order(parents) { result is some(made) and made.moves_nobody() }

  var order = List<Id>(), numbers = List.filled(parents.size, 0), moved_up = Set<Id>()
  var line = List<Id>()  // Each of these waits for the next, who is its parent.
  for next in 0..parents.size {
    invariant line.is_empty() and is_part_way(order, numbers, next, parents)
    invariant every id in moved_up { number_in(numbers, id) > 0 }
    invariant if are_in_order(parents) { order.size == next }

    line.push(next)
    while line.last() is some(id) {
      invariant is_part_way(order, numbers, next, parents)
      invariant is_line_of_parents(line, parents)
      invariant numbers[next] > 0 or line.has(next)
      invariant every it in moved_up { number_in(numbers, it) > 0 or line.has(it) }
      invariant if are_in_order(parents) {
        line.all(it => it == next) and order.size == if numbers[next] > 0 { next + 1 } else { next }
      }

      if numbers[id] > 0 {
        _ = line.pop()
      } else if parents[id].first_without_number(numbers) is some(parent) {
        if not moved_up.add(parent) {
          proof a_parent_met_again_is_a_loop(line, parent, parents)
          return none
        }

        line.push(parent)
      } else {
        order.push(id)
        numbers[id] = order.size
      }
    }
  }

  made = Pedigree { parents, order, numbers }
  proof a_pedigree_has_no_loop(made)
  made
}

fn Parents.first_without_number(self, numbers: [Int]) -> Id? {
  if @sire is some(sire) and numbers[sire] == 0 { return sire }
  if @dam is some(dam) and numbers[dam] == 0 { dam } else { none }
}

// The number that users see. They start at 1, because a pedigree file has 0 for an unknown parent.
pub fn Pedigree.number(self, animal: Id?) -> Int {
  claim result == number_in(@numbers, animal)

  if animal is some(id) { @numbers[id] } else { 0 }
}
