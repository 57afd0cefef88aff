// A herd whose facts are all in, with the pedigree that gives its animals their numbers.
import ./herd { Herd }
import ./pedigree { Id, Pedigree }

pub type Herdbook { pub readonly herd: Herd, pub readonly pedigree: Pedigree }
  claim @pedigree == @herd.pedigree()
  claim @pedigree.order.size == @herd.animals.size

pub fn Herdbook.new(take herd: Herd) -> Herdbook {
  claim identical(result.herd, old herd)

  pedigree = herd.pedigree()
  Herdbook { herd, pedigree }
}

pub fn Herdbook.number(self, animal: Id?) -> Int { @pedigree.number(animal) }

// Whether its birth line gives a tag for a parent that's still unknown.
pub fn Herdbook.has_unresolved_tag(self, id: Id) -> Bool {
  :birth(birth) = @herd.animals[id].origin else return false
  parents = @pedigree.parents[id]
  (birth.sire is not none and parents.sire is none)
    or (birth.dam is not none and parents.dam is none)
}
