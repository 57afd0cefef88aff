// Takes in what the owner knows and the records can't settle, unless the records rule it out.
part of herd

pub table Objection  | reason: Str {
  arrived_after      | "she hadn't arrived by the birth"
  too_young_to_calve | "she was under 420 days old at the birth"
  gone               | "she was gone before the birth"
  arrived_too_late   | "he hadn't arrived 240 days before the birth"
  too_young_to_serve | "he was under 270 days old 240 days before the birth"
  left_too_young     | "he left under 270 days old"
  dam_too_young      | "she was under 420 days old when her calf was bought"
  sire_too_young     | "he was under 510 days old when his calf was bought"
  has_rival          | "another is stated on an earlier line"
}

// Makes a bull the calf's sire, or a cow its dam, or fails with an Objection.
pub fn Herd.state_parent(edit self, calf: Id, parent: Id) {
  require calf < @animals.size and parent < @animals.size
  spec key = (calf, (old @animals)[parent].sex)
  claim succeeds
    == (is_possible_parent(parent, key.1, calf, @animals, @register)
      and ((old @stated).get(key) else parent) == parent)
  claim every other: (Id, Sex) {
    @stated.get(other) == if succeeds and other == key { parent } else { (old @stated).get(other) }
  }

  claim identical(self, Herd { ..old self, stated: @stated })

  (sex, arrived) = (@animals[parent].sex, @animals[calf].date.day_number())
  match (@animals[calf].origin, sex) {
    (:birth(_), :male) => @check_sire(parent, arrived)
    (:birth(_), :female) => @check_dam(parent, arrived)
    (:purchase, _) => @check_parent_of_bought(parent, arrived)
  }

  if @stated.get((calf, sex)) is some(earlier) and earlier != parent { fail Objection.has_rival }
  @stated[(calf, sex)] = parent
}

fn Herd.check_dam(self, cow: Id, born: Day) {
  if @animals[cow].date.day_number() > born { fail Objection.arrived_after }
  if not @has_reached_age(:recorded(cow), youngest_calving_days, born) {
    fail Objection.too_young_to_calve
  }

  if not (@last_days[cow] is some(last_day) and born <= last_day) { fail Objection.gone }
}

fn Herd.check_sire(self, bull: Id, born: Day) {
  latest_conception = born - shortest_gestation_days
  if @animals[bull].date.day_number() > latest_conception { fail Objection.arrived_too_late }
  if not @has_reached_age(:recorded(bull), youngest_service_days, latest_conception) {
    fail Objection.too_young_to_serve
  }

  was_grown = @last_days[bull] is some(last_day)
    and @has_reached_age(:recorded(bull), youngest_service_days, last_day)
  if not was_grown { fail Objection.left_too_young }
}

// The calf was born elsewhere, by the day it was bought, so it doesn't matter when the parent was
// in this herd. A bought parent's age isn't recorded.
fn Herd.check_parent_of_bought(self, parent: Id, bought: Day) {
  animal = @animals[parent]
  if animal.origin is :purchase { return }
  age_days = bought - animal.date.day_number()
  match animal.sex {
    :female => if age_days < youngest_calving_days { fail Objection.dam_too_young }
    :male => if age_days < youngest_service_days + shortest_gestation_days {
      fail Objection.sire_too_young
    }
  }
}

// Whether the facts make an animal its own ancestor, which takes a parent that isn't an earlier
// arrival. There's then no pedigree.
pub fn Herd.has_loop(self) -> Bool {
  claim result == pedigree.has_loop(@all_parents())

  if not @stated.any(((calf, _), parent) => parent >= calf) {
    proof pedigree.parents_in_order_make_no_loop(@all_parents())
    return false
  }

  Pedigree.of(@all_parents()) is none
}

// Starts the semen list if there's none, and adds any bull that's given.
pub fn Herd.list_semen(edit self, bull: Id?) {
  claim @semen_list is not none
  claim every id: Id { @is_listed(id) == (id == bull or (old self).is_listed(id)) }
  claim identical(self, Herd { ..old self, semen_list: @semen_list })

  var listed = @semen_list.take() else Set()
  if bull is some(id) { listed.add(id) }
  @semen_list = listed
}
