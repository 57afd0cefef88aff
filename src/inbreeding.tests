import ./pedigree { Parents }

const founder = Parents {}

fn calf(sire: Id, dam: Id) -> Parents { Parents { sire, dam } }

fn calculator_for(animals: [Parents]) -> Calculator {
  Calculator(Pedigree.of(animals) else panic("a test's animals make no loop"))
}

fn coefficient_of(animals: [Parents], sire: Id, dam: Id) -> Text {
  var calculator = calculator_for(animals)
  "{calculator.coefficient(sire, dam)}"
}

test "the textbook matings" {
  expect coefficient_of([founder, founder], 0, 1) == "0"
  expect coefficient_of([founder, founder, calf(0, 1)], 0, 2) == "1/4"
  expect coefficient_of([founder, founder, calf(0, 1), calf(0, 1)], 2, 3) == "1/4"

  cousins = [founder, founder, calf(0, 1), calf(0, 1), Parents { sire: 2 }, Parents { dam: 3 }]
  expect coefficient_of(cousins, 4, 5) == "1/16"
}

test "two calves of one bull and unknown dams are only half siblings" {
  expect coefficient_of([founder, Parents { sire: 0 }, Parents { sire: 0 }], 1, 2) == "1/8"
}

test "mating brother and sister again and again gives Wright's series" {
  var animals: List<Parents> = [founder, founder]
  for expected in ["1/4", "3/8", "1/2", "19/32", "43/64", "47/64", "201/256"] {
    sibling = calf(animals.size - 2, animals.size - 1)
    animals.extend([sibling, sibling])
    expect coefficient_of(animals, animals.size - 2, animals.size - 1) == expected
  }
}

// Every line that leads from the animal up to itself or an ancestor.
fn lines_from(animals: [Parents], animal: Id?) -> List<List<Id>> {
  id = animal else return []
  var lines: List<List<Id>> = [[id]]
  for above in lines_from(animals, animals[id].sire) + lines_from(animals, animals[id].dam) {
    lines.push([id] + above)
  }

  lines
}

const model_unit = 1 << 30

// Wright's path method, in parts of `model_unit`. It shares no step with the code's recursion.
fn by_paths(animals: [Parents], mating: Parents) -> Int {
  var total = 0
  for up in lines_from(animals, mating.sire) {
    for down in lines_from(animals, mating.dam) {
      ancestor = up[up.size - 1]
      if down.last() == ancestor and up.count(id => down.has(id)) == 1 {
        total += (model_unit + by_paths(animals, animals[ancestor])) >> (up.size + down.size - 1)
      }
    }
  }

  total
}

test "every pair agrees with Wright's path method" (picks: [(u8, u8); 9]) {
  var animals = List<Parents>()
  for id, (sire, dam) in picks {
    // Of the id + 1 choices, -1 stands for an unknown parent.
    animals.push(Parents { sire: Id.of(sire % (id + 1) - 1), dam: Id.of(dam % (id + 1) - 1) })
  }

  // The coefficients are the same if each animal arrived before its parents.
  last = animals.size - 1
  var calculator = calculator_for(animals)
  var backward = calculator_for(animals.reversed().map(it => Parents {
    sire: it.sire.map(id => Id(last - id)),
    dam: it.dam.map(id => Id(last - id)),
  }))

  for sire in 0..animals.size {
    for dam in 0..animals.size {
      parts = by_paths(animals, calf(sire, dam))
      divisor = parts.gcd(model_unit)
      expected = if parts == 0 { "0" } else { "{parts / divisor}/{model_unit / divisor}" }
      expect "{calculator.coefficient(sire, dam)}" == expected
      expect "{backward.coefficient(last - sire, last - dam)}" == expected
    }
  }
}
