part of groups

// Whether the members are just the numbers of these animals.
spec fn stands_for(members: Members, wearers: [Wearer], roll: Roll) -> Bool {
  (every wearer in wearers { roll.numbers.has(wearer) }) and every number: Size {
    members.has(number) == (roll.wearers.get(number) is some(wearer) and wearers.has(wearer))
  }
}

// Whether these are the animals' numbers, and the roll has gained nobody else.
spec fn Roll.has_entered(self, wearers: [Wearer], numbers: [Size], before: Roll) -> Bool {
  numbers.size == wearers.size
    and (every at, number in numbers { @wearers.get(number) == wearers[at] })
    and @wearers.size >= before.wearers.size
    and every number, wearer in @wearers {
      if number < before.wearers.size {
        wearer == before.wearers[number]
      } else {
        wearers.has(wearer)
      }
    }
}

spec fn Shelf.indexes_first(self, number: Size) -> Bool {
  every at: Size {
    (@by_first.get(number) else []).has(at) == (at < @sets.size and @sets[at].first == number)
  }
}

spec fn Shelf.indexes_member(self, number: Size) -> Bool {
  filed: [Size] = @small_by_member.get(number) else []
  filed.all_distinct(it => it) and every at: Size {
    filed.has(at) == (at < @sets.size and @sets[at].numbers is :few(list) and list.has(number))
  }
}

spec fn Shelf.indexes_large(self) -> Bool {
  @large.all_distinct(it => it) and every at: Size {
    @large.has(at) == (at < @sets.size and @sets[at].numbers is :many(_))
  }
}
