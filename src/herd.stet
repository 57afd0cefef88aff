// Decides who each calf's parents are: the ones stated, or else the animals that its tags meant.
import ./departures
import ./pedigree { Id, Parents, Pedigree }
import ./records { Animal, Change, Records, Service, Sex, Tag }
import ./tags { Day, Register, Wearer, Wearing }
import ./truth

part herd_facts, herd_rules

// These are generous on purpose. A wide limit can only leave a parent unknown, while a narrow one
// could rule out the true parent and leave a wrong one looking certain.
const shortest_gestation_days = 240
const longest_gestation_days = 320
const youngest_calving_days = 420
const youngest_service_days = 270

// An animal's Id is its position in `animals`.
pub type Herd {
  pub readonly animals: List<Animal>,
  pub readonly register: Register,
  pub readonly stated: Map<(Id, Sex), Id> = Map(),  // By the calf, and the parent's sex.
  pub readonly semen_list: Set<Id>? = none,         // With no list, any bull's semen may be stored.
  cow_purchase_days: Set<Day>,
  last_days: List<Day?>,
}
  claim every later in 0..@animals.size {
    every earlier in 0..later {
      arrival_rank(@animals[earlier]) <= arrival_rank(@animals[later])
    }
  }

  // `cow_purchase_days` is an index of `animals`.
  claim every it in @animals {
    if is_bought_cow(it) { @cow_purchase_days.has(it.date.day_number()) }
  }

  claim every day in @cow_purchase_days {
    @animals.any(it => is_bought_cow(it) and it.date.day_number() == day)
  }

  // `last_days` is an index of `register`.
  claim @last_days.size == @animals.size and @register.has_last_days(@last_days)

  // No fact makes a parent of an animal that's the wrong sex or too young, or gives a birth to a
  // cow who's gone.
  claim every calf: Id {
    every sex: Sex {
      if @stated.get((calf, sex)) is some(parent) {
        is_possible_parent(parent, sex, calf, @animals, @register)
      }
    }
  }

// A day's purchases come before its births, since a cow can calve on the day she arrives.
fn arrival_rank(animal: Animal) -> Int {
  2 * animal.date.day_number() + if animal.origin is :purchase { 0 } else { 1 }
}

pub fn Herd.new(lines: Records) -> Herd {
  claim if succeeds { is_permutation(result.animals, lines.animals) }
  claim if succeeds { result.comes_from(tags.in_order(lines.changes)) }
  claim if succeeds {
    tags.is_last_day(result.register.last_day, result.animals, lines.changes)
  }

  claim if succeeds { result.has_no_facts() }
  claim if fails {
    any animals: [Animal] {
      is_permutation(animals, lines.animals)
        and tags.has_too_vague_line(animals, tags.in_order(lines.changes))
    }
  }

  animals = lines.animals.sorted_by(animal => arrival_rank(animal))
  bought_cows = animals.filter(it => it.sex == :female and it.origin is :purchase)
  cow_purchase_days = Set.of(bought_cows.map(it => Day(it.date.day_number())))
  register = Register(animals, lines.changes)
  last_days = register.last_days(animals.size)
  Herd { animals, register, cow_purchase_days, last_days }
}

// What a tag turned out to mean.
pub type Verdict =
  | known(Id)
  | not_given
  | nobody
  | uncertain(List<Wearer>)  // Several animals fit, or a stranger does.
  | conceived_elsewhere

pub fn Verdict.id(self) -> Id? {
  if self is :known(id) { id } else { none }
}

// A tag can have thousands of wearings, so those that fit aren't copied.
pub inline fn wearers_where(wearings: [Wearing], fits: fn(Wearing) -> Bool) -> List<Wearer> {
  wearings.filter_map(it => if fits(it) { some(it.wearer) } else { none })
}

// `candidates` are of the wearings that fit. An animal that had the tag twice can be there twice.
pub fn verdict_on(candidates: [Wearer]) -> Verdict {
  claim every id: Id {
    (result.id() == id) == (candidates.size > 0 and candidates.all(it => it == :recorded(id)))
  }

  first = candidates.first() else return :nobody
  if first is :recorded(id) and candidates.all(it => it == first) { return :known(id) }

  :uncertain(Set.of(candidates).keys())
}

// A bought animal's age isn't recorded, so it counts as grown from the day it arrives.
fn Herd.has_reached_age(self, wearer: Wearer, age_days: Int, day: Day) -> Bool {
  :recorded(id) = wearer else return true
  animal = @animals[id]
  day >= animal.date.day_number() + if animal.origin is :purchase { 0 } else { age_days }
}

fn Herd.could_be_dam(self, wearing: Wearing, born: Day) -> Bool {
  claim result == @fits_dam(wearing, born)

  wearing.first_day_as(:female) <= born <= wearing.until
    and wearing.wearer.may_be(:female, @animals)
    and @has_reached_age(wearing.wearer, youngest_calving_days, born)
}

// Whether this is a bull who could have served, or given semen, while he wore the tag.
pub fn Herd.is_grown_bull(self, wearing: Wearing) -> Bool {
  wearing.wearer.may_be(:male, @animals)
    and @has_reached_age(wearing.wearer, youngest_service_days, wearing.until)
}

// Whether a mating with this service could be by the bull's stored semen.
pub fn Herd.may_use_semen_of(self, bull: Wearer, service: Service) -> Bool {
  if service == :natural { return false }
  if (bull, @semen_list) is (:recorded(id), some(listed)) { listed.has(id) } else { true }
}

// A bull who was retagged during the pregnancy may be written down by either tag.
fn Herd.could_be_sire(self, wearing: Wearing, born: Day, service: Service) -> Bool {
  claim result == @fits_sire(wearing, born, service)

  wearing.first_day_as(:male) <= born
    and @is_grown_bull(wearing)
    and @has_reached_age(wearing.wearer, youngest_service_days, born - shortest_gestation_days)
    and (wearing.until >= born - longest_gestation_days
      or @may_use_semen_of(wearing.wearer, service))
}

fn Herd.possible_dams(self, calf: Animal) -> List<Wearer> {
  :birth(birth) = calf.origin else return []
  tag = birth.dam else return []
  born = calf.date.day_number()
  wearers_where(@register.wearings(tag), it => @could_be_dam(it, born))
}

// If the dam was bought in calf, the sire's tag is the seller's, whoever wears that number here.
// An unnamed dam may be any cow, and an unrecorded one may have come on any day before she's seen.
fn Herd.may_be_conceived_elsewhere(self, calf: Animal, stated_dam: Id?) -> Bool {
  claim result == @has_newcomer_as_dam(calf, stated_dam)

  :birth(birth) = calf.origin else return false
  born = calf.date.day_number()
  earliest_conception = born - longest_gestation_days
  if stated_dam is some(cow) {
    return @animals[cow].date.day_number() >= earliest_conception
  }

  if birth.dam is none {
    return @cow_purchase_days.any(day => earliest_conception <= day <= born)
  }

  dams = @possible_dams(calf)
  dams.is_empty() or dams.any(it => it.first_seen(@animals) >= earliest_conception)
}

fn Herd.dam_by_tag(self, calf: Animal) -> Verdict {
  claim every id: Id { (result.id() == id) == @is_only_possible_dam(id, calf) }

  if calf.origin is :birth(birth) and birth.dam is not none {
    verdict_on(@possible_dams(calf))
  } else {
    :not_given
  }
}

fn Herd.sire_by_tag(self, calf: Animal, stated_dam: Id?) -> Verdict {
  claim every id: Id {
    (result.id() == id)
      == (@is_only_possible_sire(id, calf) and not @has_newcomer_as_dam(calf, stated_dam))
  }

  :birth(birth) = calf.origin else return :not_given
  tag = birth.sire else return :not_given
  if @may_be_conceived_elsewhere(calf, stated_dam) { return :conceived_elsewhere }
  born = calf.date.day_number()
  verdict_on(wearers_where(@register.wearings(tag), it => @could_be_sire(it, born, birth.service)))
}

// What the birth line gives for this parent, whether or not another is stated.
pub fn Herd.parent_by_tag(self, calf: Id, sex: Sex) -> Verdict {
  match sex {
    :male => @sire_by_tag(@animals[calf], @stated.get((calf, :female)))
    :female => @dam_by_tag(@animals[calf])
  }
}

pub fn Herd.parent_of(self, calf: Id, sex: Sex) -> Id? {
  require calf < @animals.size
  claim every id: Id { (result == id) == @is_parent(id, sex, calf) }

  @stated.get((calf, sex)) else @parent_by_tag(calf, sex).id()
}

fn Herd.parents_of(self, id: Id) -> Parents {
  require id < @animals.size
  claim if @animals[id].origin is :birth(_) or not @has_late_parent() { result.come_before(id) }
  claim @are_plausible_parents(result, @animals[id])
  claim @stated.has((id, :male)) or @were_together(result, @animals[id])

  Parents { sire: @parent_of(id, :male), dam: @parent_of(id, :female) }
}

pub fn Herd.all_parents(self) -> List<Parents> {
  claim result.size == @animals.size
  claim every id, pair in result {
    pair.sire == @parent_of(id, :male) and pair.dam == @parent_of(id, :female)
  }

  claim if not @has_late_parent() { pedigree.are_in_order(result) }

  List.filled_by(@animals.size, id => @parents_of(id))
}

pub fn Herd.pedigree(self) -> Pedigree {
  claim result.parents.size == @animals.size
  claim every id, pair in result.parents {
    pair.sire == @parent_of(id, :male) and pair.dam == @parent_of(id, :female)
  }

  claim every id, pair in result.parents { @are_plausible_parents(pair, @animals[id]) }
  claim every id, pair in result.parents {
    @stated.has((id, :male)) or @were_together(pair, @animals[id])
  }

  claim result.parents == @all_parents()
  claim if not @has_late_parent() { result.moves_nobody() }

  Pedigree.of(@all_parents()) else panic("facts that make a loop are refused")
}
