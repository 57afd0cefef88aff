// The rules for parents, as herd's claims state them. They restate the code's numbers on purpose,
// so that a slip in one place fails the proof.
part of herd

spec fn Herd.fits_dam(self, wearing: Wearing, born: Day) -> Bool {
  if born > wearing.until { return false }
  match wearing.wearer {
    :stranger(_, _, sex) => sex != :male and wearing.start.from_if_female <= born
    :recorded(id) => @animals.get(id) is some(cow)
      and cow.sex == :female
      and wearing.from <= born
      and grown_on(cow, 420) <= born
  }
}

spec fn Herd.fits_sire(self, wearing: Wearing, born: Day, service: Service) -> Bool {
  if service == :natural and wearing.until < born - 320 { return false }
  match wearing.wearer {
    :stranger(_, _, sex) => sex != :female and wearing.start.from_if_male <= born
    :recorded(id) => @animals.get(id) is some(bull)
      and bull.sex == :male
      and wearing.from <= born
      and grown_on(bull, 270) <= min(wearing.until, born - 240)
      and not (@is_unlisted(id) and wearing.until < born - 320)
  }
}

pub spec fn Herd.is_listed(self, bull: Id) -> Bool {
  @semen_list is some(bulls) and bulls.has(bull)
}

// Whether there's a semen list, and he isn't on it.
pub spec fn Herd.is_unlisted(self, bull: Id) -> Bool {
  @semen_list is not none and not @is_listed(bull)
}

spec fn grown_on(animal: Animal, age_days: Int) -> Day {
  animal.date.day_number() + if animal.origin is :birth(_) { age_days } else { 0 }
}

spec fn Herd.is_only_possible_dam(self, id: Id, calf: Animal) -> Bool {
  :birth(birth) = calf.origin else return false
  tag = birth.dam else return false
  (wearings, born) = (@register.wearings(tag), calf.date.day_number())
  wearings.any(it => @fits_dam(it, born)) and every it in wearings {
    if @fits_dam(it, born) { it.wearer == :recorded(id) }
  }
}

spec fn Herd.is_only_possible_sire(self, id: Id, calf: Animal) -> Bool {
  :birth(birth) = calf.origin else return false
  tag = birth.sire else return false
  (wearings, born) = (@register.wearings(tag), calf.date.day_number())
  wearings.any(it => @fits_sire(it, born, birth.service)) and every it in wearings {
    if @fits_sire(it, born, birth.service) { it.wearer == :recorded(id) }
  }
}

// Whether any possible dam arrived so lately that she may have been in calf already.
spec fn Herd.has_newcomer_as_dam(self, calf: Animal, stated_dam: Id?) -> Bool {
  :birth(birth) = calf.origin else return false
  born = calf.date.day_number()
  if stated_dam is some(id) {
    return @animals.get(id) is some(cow) and born - cow.date.day_number() <= 320
  }

  tag = birth.dam else return any it in @animals {
    is_bought_cow(it) and 0 <= born - it.date.day_number() <= 320
  }

  wearings = @register.wearings(tag)
  not wearings.any(it => @fits_dam(it, born)) or any it in wearings {
    @fits_dam(it, born) and match it.wearer {
      :recorded(id) => born - @animals[id].date.day_number() <= 320
      :stranger(_, first_line_day, _) => born - first_line_day <= 320
    }
  }
}

spec fn is_bought_cow(animal: Animal) -> Bool {
  animal.sex == :female and animal.origin is :purchase
}

// What a stated parent has to be, under any tag.
pub spec fn is_possible_parent(
  id: Id,
  sex: Sex,
  calf_id: Id,
  animals: [Animal],
  register: Register,
) -> Bool {
  (some(parent), some(calf)) = (animals.get(id), animals.get(calf_id)) else return false
  if calf.origin is :purchase {
    age_days = calf.date.day_number() - parent.date.day_number()
    return parent.sex == sex
      and (parent.origin is :purchase or age_days >= if sex == :female { 420 } else { 510 })
  }

  born = calf.date.day_number()
  parent.sex == sex and match sex {
    :female => grown_on(parent, 420) <= born and register.may_stay_until(id, born)
    :male =>
      grown_on(parent, 270) <= born - 240 and register.may_stay_until(id, grown_on(parent, 270))
  }
}

// A stated parent is used as stated. Otherwise the birth line's tag has to mean just that animal.
spec fn Herd.is_parent(self, id: Id, sex: Sex, calf_id: Id) -> Bool {
  calf = @animals.get(calf_id) else return false
  if @stated.get((calf_id, sex)) is some(stated) { return id == stated }
  match sex {
    :female => @is_only_possible_dam(id, calf)
    :male => @is_only_possible_sire(id, calf)
      and not @has_newcomer_as_dam(calf, @stated.get((calf_id, :female)))
  }
}

// Whether a bought animal has a stated parent that didn't arrive before it.
spec fn Herd.has_late_parent(self) -> Bool {
  any calf: Id, sex: Sex {
    @animals.get(calf) is some(animal)
      and animal.origin is :purchase
      and @stated.get((calf, sex)) is some(parent)
      and parent >= calf
  }
}

pub spec fn Herd.has_no_facts(self) -> Bool { @stated.size == 0 and @semen_list is none }

pub spec fn Herd.has_records_of(self, other: Herd) -> Bool {
  identical(@animals, other.animals) and identical(@register, other.register)
}

// Whether these are its retag, sale and death lines. Facts don't change that.
spec fn Herd.comes_from(self, changes: [Change]) -> Bool {
  @register.is_made_from(@animals, changes) and tags.are_in_order(changes)
}

// Whatever the tags say, a sire is male and a dam is female, and a parent that was born in the
// herd was over a year old when its calf was born or bought.
spec fn Herd.are_plausible_parents(self, pair: Parents, calf: Animal) -> Bool {
  @is_plausible_parent(pair.sire, :male, calf) and @is_plausible_parent(pair.dam, :female, calf)
}

// A cow carries for about 283 days, so one of our bulls can't have served her if she came later.
spec fn Herd.were_together(self, pair: Parents, calf: Animal) -> Bool {
  (some(_), some(dam)) = (pair.sire, pair.dam) else return true
  @animals.get(dam) is some(cow) and cow.date.day_number() + 283 < calf.date.day_number()
}

spec fn Herd.is_plausible_parent(self, id: Id?, sex: Sex, calf: Animal) -> Bool {
  known = id else return true
  parent = @animals.get(known) else return false
  parent.sex == sex
    and (parent.origin is :purchase or parent.date.day_number() + 366 < calf.date.day_number())
}

// If the records and the facts are true, whichever animals the lines were about, a calf is never
// given to any cow but its own.
pub proof fn no_wrong_dam(herd: Herd, changes: [Change], meant: [Id], calf: Id, tag: Tag, dam: Id) {
  require herd.comes_from(changes), calf < herd.animals.size

  spec born = herd.animals[calf].date.day_number()

  require truth.is_possible(meant, herd.animals, changes)
  require (herd.stated.get((calf, :female)) else dam) == dam
  require herd.animals[calf].origin is :birth(birth) and birth.dam == tag
  require herd.animals.get(dam) is some(cow) and cow.sex == :female and grown_on(cow, 420) <= born
  require truth.wore(dam, tag, born, meant, herd.animals, changes)

  claim if herd.parent_of(calf, :female) returns found { (found else dam) == dam }

  tags.no_wearer_is_missed(herd.register, dam, tag, born, meant, herd.animals, changes)
}

// Nor to any bull but its own, who wore the tag on some day between growing up and the birth. That
// was in the last 320 days if he served in person, as a bull who isn't on the semen list must have.
pub proof fn no_wrong_sire(
  herd: Herd,
  changes: [Change],
  meant: [Id],
  calf: Id,
  tag: Tag,
  sire: Id,
  worn: Day,
) {
  require herd.comes_from(changes), calf < herd.animals.size

  spec born = herd.animals[calf].date.day_number()

  require truth.is_possible(meant, herd.animals, changes)
  require (herd.stated.get((calf, :male)) else sire) == sire
  require herd.animals[calf].origin is :birth(birth)
    and birth.sire == tag
    and worn <= born
    and ((birth.service != :natural and not herd.is_unlisted(sire)) or born - worn <= 320)
  require herd.animals.get(sire) is some(bull)
    and bull.sex == :male
    and grown_on(bull, 270) <= min(worn, born - 240)
  require truth.wore(sire, tag, worn, meant, herd.animals, changes)

  claim if herd.parent_of(calf, :male) returns found { (found else sire) == sire }

  tags.no_wearer_is_missed(herd.register, sire, tag, worn, meant, herd.animals, changes)
}

// A cow that was served before she was bought never has her calf put down to one of our bulls,
// whether or not the birth line or a fact names her, unless a sire is stated.
pub proof fn no_sire_if_bought_in_calf(
  herd: Herd,
  changes: [Change],
  meant: [Id],
  calf: Id,
  tag: Tag,
  dam: Id,
) {
  require herd.comes_from(changes), calf < herd.animals.size

  spec born = herd.animals[calf].date.day_number()

  require truth.is_possible(meant, herd.animals, changes), not herd.stated.has((calf, :male))
  require if herd.stated.get((calf, :female)) is some(stated) {
    stated == dam
  } else {
    herd.animals[calf].origin is :birth(birth) and (birth.dam is none or birth.dam == tag)
  }

  require herd.animals.get(dam) is some(cow)
    and cow.sex == :female
    and cow.origin is :purchase
    and 0 <= born - cow.date.day_number() <= 320
  require truth.wore(dam, tag, born, meant, herd.animals, changes)

  claim if herd.parent_of(calf, :male) returns found { found is none }

  tags.no_wearer_is_missed(herd.register, dam, tag, born, meant, herd.animals, changes)
}

// Nor does a cow that neither the records nor a fact shows in the herd, since nothing says when she
// came.
pub proof fn no_sire_if_dam_is_missing(herd: Herd, calf: Id, tag: Tag) {
  require calf < herd.animals.size

  spec born = herd.animals[calf].date.day_number()

  require not herd.stated.has((calf, :male)), not herd.stated.has((calf, :female))
  require herd.animals[calf].origin is :birth(birth) and birth.dam == tag
  require not herd.register.wearings(tag).any(it => herd.fits_dam(it, born))

  claim if herd.parent_of(calf, :male) returns found { found is none }
}

// Whether or not the records and the facts are true, a cow is never the dam of a calf born in the
// herd after the first `count` sale and death lines show her gone.
pub proof fn no_dam_once_gone(herd: Herd, changes: [Change], calf: Id, cow: Id, count: Int) {
  spec sales = herd.register.departure_lines()

  require herd.comes_from(changes), calf < herd.animals.size, herd.animals[calf].origin is :birth(_)
  require 0 < count <= sales.size and departures.show_gone(sales[..count], :recorded(cow))
  require sales[count - 1].day < herd.animals[calf].date.day_number()

  claim if herd.parent_of(calf, :female) returns found { found != cow }

  prove every tag: Tag {
    every it in herd.register.wearings(tag) {
      if it.wearer == :recorded(cow) { it.until <= sales[count - 1].day }
    }
  } by {
    tags.no_tag_is_worn_once_gone(herd.register, cow, tag, count, herd.animals, changes)
  }
}

// If the records are true, a cow who was there and old enough can be stated, whatever tag she had.
// So can a bull who was grown in time, and in the herd on any day after that.
pub proof fn a_true_parent_is_possible(
  herd: Herd,
  changes: [Change],
  meant: [Id],
  calf: Id,
  parent: Id,
  tag: Tag,
  worn: Day,
) {
  require herd.comes_from(changes), calf < herd.animals.size, parent < herd.animals.size

  spec (animal, born) = (herd.animals[parent], herd.animals[calf].date.day_number())

  require truth.is_possible(meant, herd.animals, changes), herd.animals[calf].origin is :birth(_)
  require truth.wore(parent, tag, worn, meant, herd.animals, changes)
  require match animal.sex {
    :female => worn == born and grown_on(animal, 420) <= born
    :male => grown_on(animal, 270) <= min(worn, born - 240)
  }

  claim is_possible_parent(parent, animal.sex, calf, herd.animals, herd.register)

  tags.no_wearer_is_missed(herd.register, parent, tag, worn, meant, herd.animals, changes)
}
