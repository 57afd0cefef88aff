part of inbreeding

// This gets smaller from an animal to its parent, whether that parent is known or not.
spec fn rank(pedigree: Pedigree, animal: Id?) -> Int { number_in(pedigree.numbers, animal) }

spec fn by_rank(pedigree: Pedigree, a: Id, b: Id) -> (Id, Id) {
  if rank(pedigree, a) <= rank(pedigree, b) { (a, b) } else { (b, a) }
}

// One step of `kinship` gives the same value if its fractions are reduced along the way.
proof fn mean_is_kinship(
  pedigree: Pedigree,
  earlier: Id,
  later: Id,
  first: Ratio,
  second: Ratio,
  mean: Ratio,
) {
  require 0 < rank(pedigree, earlier) <= rank(pedigree, later)

  spec parents = pedigree.parents[later]
  spec exact_first = if earlier == later {
    whole(1)
  } else {
    kinship(pedigree, parents.sire, earlier)
  }

  spec exact_second = if earlier == later {
    kinship(pedigree, parents.sire, parents.dam)
  } else {
    kinship(pedigree, parents.dam, earlier)
  }

  require first.equals(exact_first), second.equals(exact_second), mean.equals(first.mean(second))

  claim mean.equals(kinship(pedigree, earlier, later))

  fraction.means_of_equals_are_equal(first, second, exact_first, exact_second)
  fraction.equality_is_transitive(mean, first.mean(second), exact_first.mean(exact_second))
}
