// Finds the animal that a name in a fact means.
part of facts

// Which animals a name is looked for among.
type Role = calf | parent(Sex)

// Of the animals that have a name, the ones that it fits. A calf is only a purchase if no birth
// fits.
fn Role.narrow(self, named: [Id], animals: [Animal]) -> List<Id> {
  match self {
    :calf => {
      births = named.filter(id => animals[id].origin is :birth(_))
      if births.is_empty() { named } else { births }
    }
    :parent(sex) => named.filter(id => animals[id].sex == sex)
  }
}

type Directory { by_name: Map<Name, List<Id>> }

fn Directory.new(animals: [Animal]) -> Directory {
  claim result.is_index_of(animals, animals.size)

  var directory = Directory { by_name: Map() }
  for id, animal in animals {
    invariant directory.is_index_of(animals, id)

    directory.by_name.get_or_insert(Name { tag: animal.tag, date: animal.date }, []).push(id)
  }

  directory
}

fn Directory.find(self, name: Name, role: Role, animals: [Animal]) -> Id {
  proved require @is_index_of(animals, animals.size)
  claim every id: Id { (succeeds and result == id) == name.means(id, role, animals) }

  fitting = role.narrow(@by_name.get(name) else [], animals)
  prove every id: Id { fitting.has(id) == name.fits(id, role, animals) }
  prove fitting.all_distinct(id => id)
  if fitting is [id] { return id }
  prove if fitting.size > 1 {
    fitting[0] != fitting[1]
      and name.fits(fitting[0], role, animals)
      and name.fits(fitting[1], role, animals)
  }

  fault: Text = if not fitting.is_empty() {
    choice = Choice(fitting.map(id => Wearer.recorded(id)))
    "could mean {choice.describe(animals, arrival_number)}"
  } else if role is :parent(sex) {
    "fits no {sex.name}'s birth or purchase"
  } else {
    "fits no birth or purchase"
  }

  fail BadRow { message: "tag {name.tag} on {name.date} {fault}" }
}
