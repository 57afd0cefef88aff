// Works out who may have worn each tag, and when. Where the records leave that open, every
// possibility is kept, so that nothing later rests on a guess.
import time { Date }
import ./departures { Departure, Tally }
import ./pedigree { Id }
import ./records { Animal, Change, Sex, Tag }
import ./sheet { BadSheet, Remark }
import ./truth { Tagging }

part ledger, tags_rules, tags_warnings, proofs/tags, proofs/tags_gone, proofs/tags_truth

// A day number, as `Date.day_number` gives.
pub type Day = Int

// An animal with no line for its leaving is taken to be gone after 25 years in the herd.
const longest_stay_days = 9131

// Each animal that a retag line could mean may wear the new tag, so the doubt spreads from there.
const most_meant_by_retag = 500

// A stranger was retagged or left the herd, but has no birth or purchase line. It isn't in the
// pedigree, but a parent tag could still mean it.
pub type Wearer = recorded(Id) | stranger(line: Int, day: Day, sex: Sex?)

// A stretch of days, with both ends included, in which an animal may have worn a tag in the herd.
pub data Wearing {
  wearer: Wearer,
  start: Frozen<Start>,
  from: Day,
  until: Day,
  is_ended: Bool = false,  // Until a line ends it, `until` is only the latest day possible.
}

// How a wearing began. Untagged calves can make millions, so those of one line share this.
pub data Start {
  line: Int,                  // The line that shows the animal wearing the tag.
  replaced_tag: Tag? = none,  // The old tag, if that's a retag line.

  // A stranger of no stated sex may have had the tag before `from`, alongside one of the other sex.
  from_if_male: Day,
  from_if_female: Day,
}

fn Start.on(line: Int, day: Day, take replaced_tag: Tag? = none) -> Frozen<Start> {
  Frozen.of(Start { line, replaced_tag, from_if_male: day, from_if_female: day })
}

fn Wearing.new(wearer: Wearer, take start: Frozen<Start>, from: Day, animals: [Animal]) -> Wearing {
  Wearing { wearer, start, from, until: wearer.last_possible_day(animals) }
}

pub fn Wearing.first_day_as(self, sex: Sex) -> Day {
  match (@wearer, sex) {
    (:recorded(_), _) => @from
    (_, :male) => @start.from_if_male
    (_, :female) => @start.from_if_female
  }
}

pub fn Wearer.may_be(self, sex: Sex, animals: [Animal]) -> Bool {
  match self {
    :recorded(id) => animals[id].sex == sex
    :stranger(_, _, stated) => stated is none or stated == sex
  }
}

fn Wearer.suits(self, given: Sex?, animals: [Animal]) -> Bool {
  claim result == allows_sex_of(given, self, animals)

  if given is some(sex) { @may_be(sex, animals) } else { true }
}

// The first day on which the records show it in the herd.
pub fn Wearer.first_seen(self, animals: [Animal]) -> Day {
  match self {
    :recorded(id) => animals[id].date.day_number()
    :stranger(_, day, _) => day
  }
}

fn Wearer.last_possible_day(self, animals: [Animal]) -> Day {
  @first_seen(animals) + longest_stay_days
}

pub type Register {
  ledger: Ledger = Ledger {},
  tally: Tally = Tally(),
  latest_tags: Map<Wearer, Tag> = Map(),
  pub readonly last_day: Day?,  // The latest date in the records.
  pub readonly warnings: List<Warning> = [],
}

// An animal's Id is its position in `animals`. Fails at the earliest retag line that could mean too
// many animals.
pub fn Register.new(animals: [Animal], changes: [Change]) -> Register {
  claim if succeeds { result.is_made_from(animals, in_order(changes)) }
  claim if succeeds { is_last_day(result.last_day, animals, changes) }
  claim if fails { has_too_vague_line(animals, in_order(changes)) }

  var register = Register {
    ledger: Ledger.of_arrivals(animals),
    last_day: latest_day(animals, changes),
  }

  ordered = in_order(changes)
  for at, change in ordered {
    // The ledger reflects just the lines so far.
    invariant register.ledger.results_from(animals, ordered[..at], register.tally.lines)

    proof line_fits_nobody_gone(
      register.ledger,
      change,
      animals,
      ordered[..at],
      register.tally.lines,
    )
    register.apply(change, animals)
  }

  register.warn_of_unusable_tags(animals, changes)
  register.warn_of_clashes(animals)
  register
}

fn latest_day(animals: [Animal], changes: [Change]) -> Day? {
  claim is_last_day(result, animals, changes)

  (animals.map(it => it.date.day_number()) + changes.map(it => it.date.day_number())).max()
    .map(day => Day(day))
}

// Retagging comes first, since an animal can be retagged and then sold on one day.
pub fn in_order(changes: [Change]) -> List<Change> {
  claim is_permutation(result, changes) and are_in_order(result)

  changes.sorted_by(it => (it.date.day_number(), it.kind is :sale | :death, it.line))
}

fn Ledger.of_arrivals(animals: [Animal]) -> Ledger {
  claim result.has_just_arrivals(animals, animals.size)

  var ledger = Ledger {}
  for id, animal in animals {
    invariant ledger.has_just_arrivals(animals, id)

    day = animal.date.day_number()
    ledger.put_on(animal.tag, Wearing(:recorded(id), Start.on(animal.line, day), day, animals))
  }

  ledger
}

pub fn Register.wearings(self, tag: Str) -> [Wearing] { @ledger.wearings(tag) }

// Whether it lasts to the end of the records.
pub fn Register.is_still_worn(self, wearing: Wearing) -> Bool {
  not wearing.is_ended and @last_day is some(day) and day <= wearing.until
}

// For each of the `count` recorded animals, the last day on which it may have worn any tag.
pub fn Register.last_days(self, count: Size) -> List<Day?> {
  claim result.size == count and @has_last_days(result)

  var days = List<Day?>.filled(count, none)
  for _, wearings in @ledger.by_tag {
    invariant days.size == count and every id, last in days {
      every day: Day {
        is_by(day, last)
          == any tag: Tag { not _rest.has(tag) and lasts_until(@wearings(tag), id, day) }
      }
    }

    extend_stays(edit days, wearings)
  }

  days
}

fn extend_stays(edit last_days: List<Day?>, wearings: [Wearing]) {
  claim are_extended(last_days, old last_days, wearings)

  for it in wearings {
    if it.wearer is :recorded(id) { last_days[id] = max(last_days[id] else it.until, it.until) }
  }
}

// Its tag as of the last retag, sale or death line that was certainly about this animal.
pub fn Register.latest_tag(self, id: Id) -> Tag? { @latest_tags.get(:recorded(id)) }

// A repeat may be true of another animal or only typed twice, so it takes nothing away.
fn Register.apply(edit self, change: Change, animals: [Animal]) {
  proved require @ledger.fits_nobody_gone(change, animals, @tally.lines)
  claim fails == is_too_vague(change, (old @ledger).wearings(change.tag), animals)
  claim if succeeds { @ledger.follows(old @ledger, change, animals, @tally.lines) }
  claim sales_before(change, @tally.lines) == old @tally.lines
  claim if change.repeats is not none { @has_lost_nothing_since(old self) }

  match change.kind {
    :retag(new_tag) => @apply_retag(change, new_tag, animals)
    :sale | :death => @apply_departure(change, animals)
  }
}

// Every animal that the line could mean may wear the new tag. Only a certain one loses the old.
fn Register.apply_retag(edit self, change: Change, new_tag: Tag, animals: [Animal]) {
  proved require change.kind == :retag(new_tag)
  claim fails == is_too_vague(change, (old @ledger).wearings(change.tag), animals)
  claim if succeeds { @ledger.follows(old @ledger, change, animals, @tally.lines) }
  claim identical(@tally, old @tally)
  claim if change.repeats is not none { @has_lost_nothing_since(old self) }

  var wearers = @wearers_meant_by(change, animals)
  if wearers.size > most_meant_by_retag { fail refusal_of(change, wearers.size) }
  if change.repeats is some(first_line) {
    @warn(change, :repeats(first_line))
    @ledger.give_new_tag(change, new_tag, wearers, animals)
    return
  }

  if wearers.is_empty() { wearers = [@add_stranger(change, animals)] }

  spec seen = @ledger

  if wearers is [wearer] {
    @latest_tags[wearer] = new_tag
    @ledger.take_off_all_tags(wearers, change.date.day_number())
  } else {
    @warn(change, :could_mean(Choice(wearers)))
  }

  spec losing_tags = if wearers.size == 1 { wearers } else { [] }
  proof ending(@ledger, seen, old @ledger, change, wearers, losing_tags, animals, @tally.lines)
  @ledger.give_new_tag(change, new_tag, wearers, animals)
}

// A sale or death removes the animal that it's certainly about, and any group that it counts out.
fn Register.apply_departure(edit self, change: Change, animals: [Animal]) {
  proved require change.kind is :sale | :death
  proved require @ledger.fits_nobody_gone(change, animals, @tally.lines)
  claim @ledger.follows(old @ledger, change, animals, @tally.lines)
  claim sales_before(change, @tally.lines) == old @tally.lines
  claim if change.repeats is not none { @has_lost_nothing_since(old self) }

  if change.repeats is some(first_line) {
    @warn(change, :repeats(first_line))
    return
  }

  var wearers = @wearers_meant_by(change, animals)
  if wearers.is_empty() { wearers = [@add_stranger(change, animals)] }

  spec seen = @ledger
  proof none_has_certainly_left(old @ledger, change, wearers, animals, @tally.lines)

  var gone = @count_out(change, wearers, animals)
  if wearers is [wearer] {
    gone.push(wearer)
    @latest_tags[wearer] = change.tag
  } else if gone.is_empty() {
    @warn(change, :could_mean(Choice(wearers)))
  }

  @ledger.take_off_all_tags(gone, change.date.day_number())
  proof ending(@ledger, seen, old @ledger, change, wearers, gone, animals, @tally.lines)
}

// Counts a sale or death line, and returns the animals that it shows to be gone. One that has
// outstayed its 25 years is left out, as it was gone already.
fn Register.count_out(
  edit self,
  change: Change,
  wearers: [Wearer],
  animals: [Animal],
) -> List<Wearer> {
  proved require adds_to_count(change)
    and wearers.size > 0
    and not any it in @tally.lines { departures.is_certain_of_any(it, wearers) }
  claim departures.adds_line(@tally.lines, old @tally.lines, day_of(change), change.tag)
    and @tally.lines[@tally.lines.size - 1].group == wearers
  claim every wearer: Wearer {
    result.has(wearer) == counts_out(change, wearer, animals, @tally.lines)
  }

  day = change.date.day_number()
  @tally.add(day, change.tag, wearers).filter(it => day <= it.last_possible_day(animals))
}

fn Ledger.give_new_tag(
  edit self,
  retag: Change,
  new_tag: Tag,
  wearers: [Wearer],
  animals: [Animal],
) {
  claim @adds_new_tag_to(old self, retag, new_tag, wearers, animals)

  day = retag.date.day_number()
  start = Start.on(retag.line, day, replaced_tag: retag.tag)
  for at, wearer in wearers {
    invariant @adds_new_tag_to(old self, retag, new_tag, wearers[..at], animals)

    wearing = Wearing(wearer, start, day, animals)
    @put_on(new_tag, wearing)
  }
}

fn Register.wearers_meant_by(self, change: Change, animals: [Animal]) -> List<Wearer> {
  spec rivals = @wearings(change.tag)
  claim lists_fitting(result, change, rivals, animals)
  claim result.size == count_meant(change, rivals, animals)

  // When a tag passes to another animal within a day, the line is about the one that gave it up.
  earlier = @wearers_fitting(change, animals, must_be_earlier: true)
  if earlier.is_empty() {
    @wearers_fitting(change, animals, must_be_earlier: false)
  } else {
    earlier
  }
}

fn Register.wearers_fitting(
  self,
  change: Change,
  animals: [Animal],
  must_be_earlier: Bool,
) -> List<Wearer> {
  claim lists_wearers(result, change, must_be_earlier, @wearings(change.tag), animals)

  (day, rivals) = (change.date.day_number(), @wearings(change.tag))
  var wearers = List<Wearer>()
  for at, it in rivals {
    invariant lists_wearers(wearers, change, must_be_earlier, rivals[..at], animals)

    if not it.is_ended
        and it.from <= day <= it.until
        and it.wearer.suits(change.sex, animals)
        and (not must_be_earlier or it.from < day or it.began_above(change)) {
      wearers.push(it.wearer)
    }
  }

  wearers
}

// An animal may be given a tag that's in use, and be retagged or die that same day. So a line below
// the one that gave it could be about that animal, just as well as about the older wearer. The
// exception is a line that would just undo that retagging, so that two animals can swap tags.
fn Wearing.began_above(self, change: Change) -> Bool {
  undoes_it = change.kind is :retag(new_tag) and @start.replaced_tag == new_tag
  @start.line < change.line and not undoes_it
}

// The stranger may have had the tag ever since it was last free.
fn Register.add_stranger(edit self, change: Change, animals: [Animal]) -> Wearer {
  claim result == stranger_on(change) and @ledger.adds_stranger_to(old @ledger, change, animals)

  stranger = Wearer.stranger(change.line, change.date.day_number(), change.sex)
  start = Start {
    line: change.line,
    from_if_male: @last_free_day(change, :male, animals),
    from_if_female: @last_free_day(change, :female, animals),
  }

  from = @last_free_day(change, change.sex, animals)
  @ledger.put_on(change.tag, Wearing(stranger, Frozen.of(start), from, animals))
  @warn(change, :fits_nobody_on(change.date))
  stranger
}

// A bull and a cow can have one tag, so an animal that's known to be of the other sex doesn't
// count.
fn Register.last_free_day(self, change: Change, sex: Sex?, animals: [Animal]) -> Day {
  claim is_last_free_day(change, sex, result, @wearings(change.tag), animals)

  var day = change.date.day_number() - longest_stay_days
  for earlier in @wearings(change.tag) {
    if earlier.is_ended and earlier.wearer.suits(sex, animals) { day = max(day, earlier.until) }
  }

  day
}
