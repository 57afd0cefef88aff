// What the facts do to a herd, as the claims on `add_all` state it. None of this depends on their
// order.
part of facts

spec fn Name.is_on_line_of(self, id: Id, animals: [Animal]) -> Bool {
  animals.get(id) is some(animal) and animal.tag == @tag and animal.date == @date
}

spec fn Name.fits(self, id: Id, role: Role, animals: [Animal]) -> Bool {
  @is_on_line_of(id, animals) and match role {
    :calf => animals[id].origin is not :purchase or every other: Id {
      if @is_on_line_of(other, animals) { animals[other].origin is :purchase }
    }
    :parent(sex) => animals[id].sex == sex
  }
}

// The animal fits, and no other does.
spec fn Name.means(self, id: Id, role: Role, animals: [Animal]) -> Bool {
  @fits(id, role, animals) and every other: Id {
    if @fits(other, role, animals) { other == id }
  }
}

spec fn Statement.gives(self, calf: Id, sex: Sex, parent: Id, animals: [Animal]) -> Bool {
  self is :parent(calf_name, stated_sex, parent_name)
    and stated_sex == sex
    and calf_name.means(calf, :calf, animals)
    and parent_name.means(parent, :parent(sex), animals)
}

spec fn Statement.lists(self, bull: Id, animals: [Animal]) -> Bool {
  self is :semen(some(name)) and name.means(bull, :parent(:male), animals)
}

// Each name means one animal, and a parent is possible.
spec fn Statement.fits_records(self, animals: [Animal], register: tags.Register) -> Bool {
  match self {
    :parent(_, sex, _) => any calf: Id, parent: Id {
      @gives(calf, sex, parent, animals)
        and herd.is_possible_parent(parent, sex, calf, animals, register)
    }
    :semen(name) => name is none or any bull: Id { @lists(bull, animals) }
  }
}

spec fn Statement.can_be_added(self, was: Herd) -> Bool {
  @fits_records(was.animals, was.register) and every calf: Id, sex: Sex, parent: Id {
    if @gives(calf, sex, parent, was.animals) {
      (was.stated.get((calf, sex)) else parent) == parent
    }
  }
}

spec fn can_all_be_added(facts: [Fact], was: Herd) -> Bool {
  (every fact in facts { fact.statement.can_be_added(was) }) and every one in facts {
    every other in facts { not one.statement.contradicts(other.statement, was.animals) }
  }
}

spec fn Statement.contradicts(self, other: Statement, animals: [Animal]) -> Bool {
  any calf: Id, sex: Sex, parent: Id, rival: Id {
    @gives(calf, sex, parent, animals)
      and other.gives(calf, sex, rival, animals)
      and parent != rival
  }
}

// Every parent and bull of the facts is there as stated, and nothing else is new.
spec fn has_gained_just(facts: [Fact], now: Herd, was: Herd) -> Bool {
  (every calf: Id, sex: Sex, parent: Id {
    (now.stated.get((calf, sex)) == parent)
      == (was.stated.get((calf, sex)) == parent
        or any it in facts { it.statement.gives(calf, sex, parent, was.animals) })
  })
    and (now.semen_list is not none)
      == (was.semen_list is not none or any it in facts { it.statement is :semen(_) })
    and every bull: Id {
      now.is_listed(bull)
        == (was.is_listed(bull) or any it in facts { it.statement.lists(bull, was.animals) })
    }
}

// A fact that's refused is bad by itself, or contradicts one that was added.
proof fn a_refusal_has_a_cause(facts: [Fact], at: Size, now: Herd, was: Herd) {
  require at < facts.size, now.has_records_of(was), has_gained_just(facts[..at], now, was)
  require can_all_be_added(facts[..at + 1], was)
  claim facts[at].statement.can_be_added(now)
}

// Whether it has each of the first `count` animals under its name, once.
spec fn Directory.is_index_of(self, animals: [Animal], count: Int) -> Bool {
  every name: Name {
    ids: [Id] = @by_name.get(name) else []
    ids.all_distinct(id => id) and every id: Id {
      ids.has(id) == (id < count and name.is_on_line_of(id, animals))
    }
  }
}
