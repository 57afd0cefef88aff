// Simulates a farm that knows every calf's true parents, and compares the written files with them.
import csv
import graph
import random
import time { Date }
import ./facts
import ./helpers { facts_header, records_header }
import ./herd { Herd }
import ./herdbook { Herdbook }
import ./matings
import ./pedigree { Parents }
import ./records
import ./report

const tag_count = 12

data Beast {
  sex: Text,
  grown: Int,
  is_bought: Bool = false,
  arrival: Size?,      // Its birth or purchase in `lines`, if that was written down.
  sale: Size? = none,  // Its sale in `lines`, likewise.
  last_retagged: Int? = none,
  tag: Int?,  // This is none once it has left.
  last_tag: Int,
  tags_as_bull: Map<Int, Int> = Map(),  // With the last day on which he wore each.
  parents: Parents = Parents {},
  is_sire_in_doubt: Bool = false,  // Even full records can't show who he was.
  is_by_stored_semen: Bool = false,
}

// No farm is both careless and forgetful. The sale of an unrecorded animal would then pass for that
// of a recorded one with its tag, and no program could tell.
type Habit =
  | careful
  | careless  // It gives out tags that are in use or just freed, and doesn't write down every sale.
  // It gives out a tag that's in use just now and then, so later lines often settle a doubt.
  | hasty
  | forgetful  // It doesn't write down every birth or purchase.

data Farm {
  habit: Habit,
  has_tags_for_each_sex: Bool,  // A bull and a cow can have one tag, so every line gives the sex.
  rng: random.Rng,
  today: Int = 0,
  beasts: List<Beast> = [],
  lines: List<Text> = [],
  tags_used_today: Set<Int> = Set(),
  retaggings_today: Set<(Int, Int)> = Set(),
  facts: List<Text> = [],  // The lines of its facts file.
}

fn Farm.write(edit self, cells: Str) { @lines.push("{Date.from_day_number(@today)},{cells}") }

fn Farm.pick(edit self, ids: [Size]) -> Size? { @rng.choice(ids) }

// Tags start at 1, since 0 can't name a parent.
fn Farm.pick_tag(edit self) -> Int { 1 + @rng.below(tag_count) }

fn Farm.ids_where(self, is_wanted: fn(Beast) -> Bool) -> List<Size> {
  var ids = List<Size>()
  for id, beast in @beasts {
    if is_wanted(beast) { ids.push(id) }
  }

  ids
}

fn Farm.pass_days(edit self, days: Int) {
  @today += days
  if days > 0 { (@tags_used_today, @retaggings_today) = (Set(), Set()) }
  for edit beast in @beasts {
    if beast.sex == "M" and beast.grown <= @today and beast.tag is some(tag) {
      beast.tags_as_bull[tag] = @today
    }
  }
}

fn Farm.write_arrival(edit self, cells: Str) -> Size? {
  if @habit is :forgetful and @rng.below(4) == 0 { return none }
  @write(cells)
  @lines.size - 1
}

fn Farm.buy(edit self, tag: Int, sex: Str) {
  arrival = @write_arrival("purchase,{tag},{sex}")
  @beasts.push(Beast { sex, grown: @today, is_bought: true, arrival, tag, last_tag: tag })
}

// The bull, and the tag that he's written down by. Stored semen can be from any day.
fn Farm.pick_sire(edit self, conceived: Int, service: Str) -> (Size, Int)? {
  var choices = List<(Size, Int)>()
  for id, beast in @beasts {
    for tag, last_day in beast.tags_as_bull {
      if beast.grown <= conceived and (service != "natural" or last_day >= conceived) {
        choices.push((id, tag))
      }
    }
  }

  @rng.choice(choices)
}

fn Farm.count_namesakes(self, sire_tag: Int, service: Str) -> Int {
  @beasts.count(it => {
    last_day = it.tags_as_bull.get(sire_tag) else return false
    it.grown + 240 <= @today and (service != "natural" or last_day + 320 >= @today)
  })
}

fn Farm.calve(edit self, tag: Int, sex: Str) {
  conceived = @today - 240 - @rng.below(81)
  service = ["", "ai", "natural"][@rng.below(3)]
  cows = @ids_where(
    it => it.sex == "F" and it.tag is not none and (it.is_bought or it.grown <= conceived)
  )
  dam = @pick(cows) else return
  dam_tag = @beasts[dam].tag else panic("she was chosen for having one")

  // A cow that was bought in calf comes with the tag of the seller's bull.
  var sire: Size? = none, sire_tag = @pick_tag(), is_by_stored_semen = false
  if @beasts[dam].grown <= conceived {
    (bull, bull_tag) = @pick_sire(conceived, service) else return
    (sire, sire_tag) = (bull, bull_tag)
    is_by_stored_semen = @beasts[bull].tags_as_bull[bull_tag] < conceived
  }

  @tags_used_today.add(sire_tag)
  arrival = @write_arrival("birth,{tag},{sex},{sire_tag},{dam_tag},{service}")
  is_dam_new = @beasts[dam].is_bought and @beasts[dam].grown + 320 >= @today
  is_sire_in_doubt = is_dam_new or @count_namesakes(sire_tag, service) > 1
  parents = Parents { sire, dam }
  @beasts.push(Beast {
    sex,
    grown: @today + 270,
    arrival,
    tag,
    last_tag: tag,
    parents,
    is_sire_in_doubt,
    is_by_stored_semen,
  })
}

fn Farm.sex_cell(edit self, id: Size) -> Text {
  if @has_tags_for_each_sex or @rng.below(2) == 0 { @beasts[id].sex } else { "" }
}

fn Farm.retag(edit self, id: Size, new_tag: Int) {
  edit beast = @beasts[id]
  tag = beast.tag else panic("it's in the herd")

  // Undoing a retagging on the same day, while another animal has that tag, reads just like a swap.
  is_undoing = beast.last_retagged == @today and @retaggings_today.has((new_tag, tag))
  if @habit is :careless | :hasty and is_undoing { return }
  (beast.tag, beast.last_tag, beast.last_retagged) = (new_tag, new_tag, @today)
  @retaggings_today.add((tag, new_tag))
  @tags_used_today.add(tag)
  sex = @sex_cell(id)
  @write("retag,{tag},{sex},,,,{new_tag}")
}

fn Farm.sell(edit self, id: Size) {
  tag = @beasts[id].tag.take() else panic("it's in the herd")
  @tags_used_today.add(tag)
  sex = @sex_cell(id)
  if @habit is not :careless or @rng.below(5) > 0 {
    @beasts[id].sale = @lines.size
    @write("sale,{tag},{sex}")
  }
}

fn Farm.can_give_out(self, tag: Int, sex: Str) -> Bool {
  if @habit is :careless or (@habit is :hasty and @today % 8 == 0) { return true }
  not @tags_used_today.has(tag)
    and not @beasts.any(it => it.tag == tag and (it.sex == sex or not @has_tags_for_each_sex))
}

fn Farm.do_something(edit self) {
  present = @ids_where(it => it.tag is not none)
  if present.first() is some(oldest) and @today - @beasts[oldest].grown > 12 * 365 {
    return @sell(oldest)
  }

  tag = @pick_tag()
  sex = ["M", "F"][@rng.below(2)]
  match (@rng.below(8), @pick(present)) {
    (0 | 1, some(id)) => @sell(id)
    (2, some(id)) => if @can_give_out(tag, @beasts[id].sex) { @retag(id, tag) }
    (3, _) => if @can_give_out(tag, sex) { @buy(tag, sex) }
    else => if @can_give_out(tag, sex) { @calve(tag, sex) }
  }
}

// Copies one of today's retag or sale lines, though nothing has happened.
fn Farm.type_a_line_again(edit self) {
  starts = ["retag", "sale"].map(event => "{Date.from_day_number(@today)},{event},")
  todays = @lines.filter(line => starts.any(start => line.starts_with(start)))
  if @rng.choice(todays) is some(line) { @lines.push(line) }
}

// About 40 years of a small farm. On most days when something happens, several things do.
fn run_farm(seed: u64, habit: Habit, types_lines_twice: Bool = false) -> Farm {
  var farm = Farm { habit, has_tags_for_each_sex: seed % 2 == 0, rng: random.new(seed) }
  farm.buy(1, "M")
  farm.buy(2, "F")
  for _ in 0..300 {
    farm.pass_days(if farm.rng.below(3) == 0 { 1 + farm.rng.below(300) } else { 0 })
    farm.do_something()
    if types_lines_twice and farm.rng.below(3) == 0 { farm.type_a_line_again() }
  }

  // No program could know of an animal that's on no line at all.
  for id in farm.ids_where(it => it.tag is not none and it.arrival is none) {
    farm.pass_days(1)
    farm.sell(id)
  }

  farm
}

// The positions of the lines in a random order, except that those of one day keep theirs.
fn Farm.shuffled_lines(edit self) -> List<Size> {
  var days = List
    .filled_by(@lines.size, at => Size(at))
    .group_by(at => copy @lines[at].first_bytes(10))
    .values()
  @rng.shuffle(edit days)
  days.flat_map(day => day)
}

// The rows of the pedigree file below its header, and the beast that each is about.
data Written {
  book: Herdbook,
  rows: List<List<Text>>,
  beasts: List<Size>,
  doubted: Set<Size>,  // The positions in `lines` that got a warning.
}

fn number_in(cell: Str) -> Int { cell.to_int() else panic("the cell should be a number") }

fn Farm.write_pedigree(edit self) -> Written {
  order = @shuffled_lines()
  text = records_header + order.map(at => @lines[at]).join("\n")
  var herd = Herd(records.parse(text))
  facts.add_file(edit herd, facts_header + @facts.join("\n"))
  book = Herdbook(herd)
  rows = copy csv.rows(report.of_pedigree(book).csv, ',')[1..]
  beasts: List<Size> = rows.map(row => {
    @beasts.find_where(it => it.arrival == order[number_in(row[8]) - 2]) else panic("it has a line")
  })

  doubted = Set.of(book.herd.register.warnings.map(it => order[it.line - 2]))
  Written { book, rows, beasts, doubted }
}

fn Written.beast_in(self, cell: Str) -> Size? {
  if cell == "0" { none } else { @beasts[number_in(cell) - 1] }
}

// What the file says of each beast's parents, as positions in `beasts`.
fn Farm.resolve_shuffled(edit self) -> List<Parents> {
  written = @write_pedigree()
  var found = List.filled(@beasts.size, Parents {})
  for at, row in written.rows {
    found[written.beasts[at]] = Parents {
      sire: written.beast_in(row[1]),
      dam: written.beast_in(row[2]),
    }
  }

  found
}

const model_unit = 1 << 60

// The table method, on the file's own numbers, in parts of `model_unit`. Row 0 is an unknown
// parent.
fn Written.kinships(self) -> List<List<Int>> {
  var parts = List.filled(@rows.size + 1, List.filled(@rows.size + 1, 0))
  for row in @rows {
    (animal, sire, dam) = (number_in(row[0]), number_in(row[1]), number_in(row[2]))
    for other in 1..animal {
      shared = (parts[sire][other] + parts[dam][other]) / 2
      parts[animal][other] = shared
      parts[other][animal] = shared
    }

    parts[animal][animal] = (model_unit + parts[sire][dam]) / 2
  }

  parts
}

// A sale that completes a group's count has no warning, though it could mean another member. That
// one was really sold on a line above, but is only now taken to have given up the tag.
fn Farm.may_complete_count(self, sale: Size, written: Written) -> Bool {
  cells = @lines[sale].split(',').list()
  day = (Date.parse(cells[0]) else panic("the farm writes real dates")).day_number()
  written.book.herd.register.wearings(cells[2]).any(it => {
    it.until == day
      and it.wearer is :recorded(id)
      and @beasts[written.beasts[written.book.number(id) - 1]].sale is some(earlier)
      and earlier < sale
  })
}

test "the file has each recorded animal once, below its parents" (seed: u64) {
  var farm = run_farm(seed, each(Habit.all))
  if each(false, true) { _ = farm.state_papers() }
  written = farm.write_pedigree()
  expect written.beasts.sorted() == farm.ids_where(it => it.arrival is not none)
  for at, row in written.rows {
    expect row[0] == "{at + 1}" and number_in(row[1]) <= at and number_in(row[2]) <= at

    beast = farm.beasts[written.beasts[at]]
    line = farm.lines[beast.arrival else panic("it's recorded")]
    expect line.split(',').list()[..4].join(",") == "{row[7]},{row[6]},{row[4]},{row[3]}"

    is_sale_certain = beast.sale is some(sale)
      and not written.doubted.has(sale)
      and not farm.may_complete_count(sale, written)
    if farm.habit is :careful | :forgetful or is_sale_certain {
      expect row[5] == "{beast.last_tag}"
    }
  }
}

test "an animal has an unresolved tag just when its note is about a tag" (seed: u64) {
  var farm = run_farm(seed, each(Habit.all))
  if each(false, true) { _ = farm.state_true_parents(odds: 3) }
  written = farm.write_pedigree()
  for at, id in written.book.pedigree.order {
    expect written.book.has_unresolved_tag(id) == written.rows[at][9].contains(" tag ")
  }
}

test "each mating gets the two animals that wear its tags, and their exact kinship" (seed: u64) {
  var farm = run_farm(seed, :careful)
  if each(false, true) { _ = farm.state_papers() }
  written = farm.write_pedigree()
  var proposals = "sire,dam,service\n", pairs = List<(Size, Size)>()
  for bull in farm.ids_where(it => it.sex == "M" and it.tag is not none) {
    for cow in farm.ids_where(it => it.sex == "F" and it.tag is not none) {
      proposals.add("{farm.beasts[bull].last_tag},{farm.beasts[cow].last_tag},natural\n")
      pairs.push((bull, cow))
    }
  }

  assessments = matings.assess(written.book, matings.parse(proposals))
  rows = copy csv.rows(report.of_matings(written.book, assessments).csv, ',')[1..]
  expect rows.size == pairs.size
  kinships = written.kinships()
  for at, row in rows {
    expect written.beast_in(row[2]) == pairs[at].0 and written.beast_in(row[3]) == pairs[at].1

    parts = kinships[number_in(row[2])][number_in(row[3])]
    divisor = parts.gcd(model_unit)
    expect row[4] == if parts == 0 { "0" } else { "{parts / divisor}/{model_unit / divisor}" }
    expect number_in(row[5].replace(".", ""))
      == (i128(parts) * 10_000 + model_unit / 2) / model_unit
  }
}

test "full records give every parent, except a sire who could be another bull" (seed: u64) {
  var farm = run_farm(seed, :careful, types_lines_twice: each(false, true))
  expect farm.resolve_shuffled() == farm.beasts.map(it => {
    if it.is_sire_in_doubt { Parents { dam: it.parents.dam } } else { it.parents }
  })
}

test "poor records may leave a parent unknown, but never give a wrong one" (seed: u64) {
  habit = each(Habit.careless, Habit.hasty, Habit.forgetful)
  var farm = run_farm(seed, habit, types_lines_twice: each(false, true))
  found = farm.resolve_shuffled()
  for id, beast in farm.beasts {
    expect found[id].sire is none or found[id].sire == beast.parents.sire
    expect found[id].dam is none or found[id].dam == beast.parents.dam
  }
}

test "the simulated farms have both kinds of calf" {
  var farm = run_farm(1, each(Habit.all))
  calves = farm.ids_where(it => it.parents.sire is not none and it.arrival is not none)
  found = farm.resolve_shuffled()
  expect 0 < calves.count(id => found[id].sire is none) < calves.size
}

test "the simulated farms have every kind of service, and cows that were bought in calf" {
  farm = run_farm(2, each(Habit.all))
  service = each(",", ",ai", ",natural")
  expect farm.lines.any(line => line.contains("birth") and line.ends_with(service))
  expect farm.beasts.any(it => it.parents.dam is not none and it.parents.sire is none)
}

test "a forgetful farm has unrecorded sires and dams" {
  farm = run_farm(1, :forgetful)
  expect farm.beasts.any(it => it.parents.sire is some(id) and farm.beasts[id].arrival is none)
  expect farm.beasts.any(it => it.parents.dam is some(id) and farm.beasts[id].arrival is none)
}

// The tag and date of its arrival, unless that's unrecorded or another line has them too.
fn Farm.name_of(self, id: Size) -> Text? {
  cells = @lines[try @beasts[id].arrival].split(',').list()
  starts = ["birth", "purchase"].map(event => "{cells[0]},{event},{cells[2]},")
  if @lines.count(line => starts.any(start => line.starts_with(start))) > 1 { return none }
  "{cells[2]},{cells[0]}"
}

// States about one parent in `odds`, and returns those that it stated.
fn Farm.state_true_parents(edit self, odds: Int) -> List<Parents> {
  var stated = List<Parents>()
  for calf in 0..@beasts.size {
    parents = copy @beasts[calf].parents
    sire = if @rng.below(odds) == 0 { @state("sire", calf, parents.sire) } else { none }
    dam = if @rng.below(odds) == 0 { @state("dam", calf, parents.dam) } else { none }
    stated.push(Parents { sire, dam })
  }

  stated
}

fn Farm.state(edit self, fact: Str, calf: Size, parent: Size?) -> Size? {
  @facts.push("{fact},{try @name_of(calf)},{try @name_of(try parent)}")
  parent
}

// Lists just the recorded bulls whose stored semen was used, or gives up if one can't be named.
fn Farm.list_semen(edit self) {
  var lines: List<Text> = ["semen"]
  for calf in @beasts {
    if calf.is_by_stored_semen
        and calf.parents.sire is some(bull)
        and @beasts[bull].arrival is not none {
      name = @name_of(bull) else return
      lines.push("semen,{name}")
    }
  }

  @facts.append(lines)
}

test "true facts are accepted and used, and lead to no wrong parent" (seed: u64) {
  var farm = run_farm(seed, each(Habit.all))
  stated = farm.state_true_parents(odds: 3)
  if each(false, true) { farm.list_semen() }
  found = farm.resolve_shuffled()
  for id, beast in farm.beasts {
    expect found[id].sire == stated[id].sire
      or (stated[id].sire is none and found[id].sire == beast.parents.sire)
    expect found[id].dam == stated[id].dam
      or (stated[id].dam is none and found[id].dam == beast.parents.dam)
  }
}

test "the order of the facts changes nothing" (seed: u64) {
  var farm = run_farm(seed, :hasty)
  _ = farm.state_true_parents(odds: 2)
  if each(false, true) { _ = farm.state_papers() }
  farm.list_semen()

  var reordered = copy farm, rng = random.new(seed)
  rng.shuffle(edit reordered.facts)
  expect reordered.write_pedigree().rows == farm.write_pedigree().rows
}

test "a stated sire changes no other parent" (seed: u64) {
  var farm = run_farm(seed, :hasty)
  before = farm.resolve_shuffled()
  stated = farm.state_true_parents(odds: 3)
  farm.facts.retain(line => line.starts_with("sire"))
  for id, pair in farm.resolve_shuffled() {
    expect pair == Parents { sire: stated[id].sire else before[id].sire, dam: before[id].dam }
  }
}

test "on the simulated farms, the semen list and the stated parents each settle some doubts" {
  var farm = run_farm(1, :careful)
  unknown = farm.resolve_shuffled().count(it => it.sire is none)
  if each(false, true) { farm.list_semen() } else { _ = farm.state_true_parents(odds: 3) }
  expect farm.resolve_shuffled().count(it => it.sire is none) < unknown
}

// Gives some bought beasts a true sire or dam, states those, and returns them. A parent may have
// been bought on any day, or born here and grown in time.
fn Farm.state_papers(edit self) -> List<Parents> {
  var stated = List.filled(@beasts.size, Parents {})
  for calf in @ids_where(it => it.is_bought) {
    bought = @beasts[calf].grown
    parent = @pick(@ids_where(it => it.is_bought or it.grown + 240 <= bought)) else continue
    if @line_above(parent).has(calf) { continue }
    stated[calf] = if @beasts[parent].sex == "M" {
      Parents { sire: @state("sire", calf, parent) }
    } else {
      Parents { dam: @state("dam", calf, parent) }
    }

    @beasts[calf].parents = stated[calf]
  }

  stated
}

// The beast and its true ancestors.
fn Farm.line_above(self, beast: Size) -> Set<Size> {
  graph.reachable([beast], id => {
    [@beasts[id].parents.sire, @beasts[id].parents.dam].filter_map(parent => parent)
  })
}

test "a bought animal's papers are used as stated, and change no other parent" (seed: u64) {
  var farm = run_farm(seed, each(Habit.all))
  before = farm.resolve_shuffled()
  stated = farm.state_papers()
  for id, pair in farm.resolve_shuffled() {
    expect pair == if farm.beasts[id].is_bought { stated[id] } else { before[id] }
  }
}

test "the simulated papers give parents that were born here, and ones that came after their calf" {
  var farm = run_farm(1, each(Habit.all))
  var has_homebred = false, has_later = false
  for calf, pair in farm.state_papers() {
    parent = (pair.sire else pair.dam) else continue
    if not farm.beasts[parent].is_bought { has_homebred = true }
    if parent > calf { has_later = true }
  }

  expect has_homebred and has_later
}
