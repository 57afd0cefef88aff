// Wright's coefficient of inbreeding. A calf's coefficient is the kinship of its parents.
import ./fraction { Fraction, Ratio, whole }
import ./pedigree { Id, Pedigree, number_in }

part proofs/inbreeding

// The textbook definition of kinship: the chance that a gene drawn from each of two animals is a
// copy of the same ancestor's gene. An unknown animal is kin to nobody, even another unknown one.
pub spec fn kinship(pedigree: Pedigree, one: Id?, other: Id?) -> Ratio {
  decreases rank(pedigree, one) + rank(pedigree, other)
  claim result.bottom > 0 and 0 <= result.top <= result.bottom

  (some(a), some(b)) = (one, other) else return whole(0)
  (earlier, later) = by_rank(pedigree, a, b)
  parents = pedigree.parents.get(later) else return whole(0)
  if a == b {
    return whole(1).mean(kinship(pedigree, parents.sire, parents.dam))
  }

  kinship(pedigree, parents.sire, earlier).mean(kinship(pedigree, parents.dam, earlier))
}

// Keeps each kinship that it works out. In a closed herd, the number of paths between two animals
// grows exponentially with the generations.
pub type Calculator { pub readonly pedigree: Pedigree, known: Map<(Id, Id), Fraction> }
  claim every pair, value in @known { value.ratio().equals(kinship(@pedigree, pair.0, pair.1)) }

pub fn Calculator.new(take pedigree: Pedigree) -> Calculator {
  claim result.pedigree == old pedigree

  Calculator { pedigree, known: Map() }
}

// The inbreeding coefficient of a calf of these two animals.
pub fn Calculator.coefficient(edit self, one: Id?, other: Id?) -> Fraction {
  claim result.ratio().equals(kinship(@pedigree, one, other))
  claim @pedigree == old @pedigree

  (some(a), some(b)) = (one, other) else return Fraction.zero()
  (earlier, later) = if @pedigree.number(a) <= @pedigree.number(b) { (a, b) } else { (b, a) }
  if @known.get((earlier, later)) is some(value) { return value }

  // The later animal can't be an ancestor of the earlier, so all they share comes by its parents.
  parents = @pedigree.parents[later]
  (first, second) = if a == b {
    (Fraction.one(), @coefficient(parents.sire, parents.dam))
  } else {
    (@coefficient(parents.sire, earlier), @coefficient(parents.dam, earlier))
  }

  mean = first.mean(second)
  proof mean_is_kinship(@pedigree, earlier, later, first.ratio(), second.ratio(), mean.ratio())
  @known[(earlier, later)] = mean
  mean
}

// Whether `ancestor` is the animal itself, or is reached from it by known parents.
pub spec fn descends_from(pedigree: Pedigree, animal: Id?, ancestor: Id) -> Bool {
  decreases rank(pedigree, animal)
  claim if result { 0 < rank(pedigree, ancestor) <= rank(pedigree, animal) }

  id = animal else return false
  parents = pedigree.parents.get(id) else return false
  id == ancestor
    or descends_from(pedigree, parents.sire, ancestor)
    or descends_from(pedigree, parents.dam, ancestor)
}

// However many parents are unknown, a calf is only inbred through an animal in the pedigree.
pub proof fn unknown_parents_are_not_shared(pedigree: Pedigree, one: Id?, other: Id?) {
  require every id: Id {
    not (descends_from(pedigree, one, id) and descends_from(pedigree, other, id))
  }

  decreases rank(pedigree, one) + rank(pedigree, other)
  claim kinship(pedigree, one, other).top == 0

  if (one, other) is (some(a), some(b)) {
    (earlier, later) = by_rank(pedigree, a, b)
    if pedigree.parents.get(later) is some(parents) {
      unknown_parents_are_not_shared(pedigree, parents.sire, earlier)
      unknown_parents_are_not_shared(pedigree, parents.dam, earlier)
    }
  }
}

// However far back a shared ancestor is, the mating doesn't pass for unrelated.
pub proof fn no_shared_ancestor_is_missed(pedigree: Pedigree, one: Id?, other: Id?, ancestor: Id) {
  require descends_from(pedigree, one, ancestor), descends_from(pedigree, other, ancestor)
  decreases rank(pedigree, one) + rank(pedigree, other)
  claim kinship(pedigree, one, other).top > 0

  if (one, other) is (some(a), some(b)) and a != b {
    (earlier, later) = by_rank(pedigree, a, b)
    parents = pedigree.parents[later]
    parent = if descends_from(pedigree, parents.sire, ancestor) {
      parents.sire
    } else {
      parents.dam
    }

    no_shared_ancestor_is_missed(pedigree, parent, earlier, ancestor)
  }
}
