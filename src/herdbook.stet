// A herd whose facts are all in, with the pedigree that gives its animals their numbers.
import ./herd { Herd }
import ./pedigree { Id, Pedigree }

pub type Herdbook { pub readonly herd: Herd, pub readonly pedigree: Pedigree }
  claim @pedigree == @herd.pedigree()
  claim @pedigree.order.size == @herd.animals.size

pub fn Herdbook.new(take herd: Herd) -> Herdbook {
  claim identical(result.herd, old herd)

  pedigree = herd.pedigree()
  Herdbook { herd, pedigree }
}

pub fn Herdbook.number(self, animal: Id?) -> Int { @pedigree.number(animal) }
