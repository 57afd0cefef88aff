// Compares who is taken to be gone with a plain model of the count, on herds that share few tags.
import random
import time { Date }
import ./helpers { records_header }
import ./herd { Herd }
import ./herdbook { Herdbook }
import ./matings
import ./records

data Beast {
  sex: Text,
  last_day: Int,
  has_left: Bool = false,
  tags: Set<Int>,  // All that it may be wearing.
  last_tag: Int? = none,
}

data Sale { day: Int, tag: Int, meant: List<Size> }

data Model {
  today: Int = 0,
  lines: List<Text> = [records_header.trim()],
  beasts: List<Beast> = [],
  sales: List<Sale> = [],
  doubted_lines: List<Int> = [],
}

fn Model.write(edit self, cells: Str) { @lines.push("{Date.from_day_number(@today)},{cells}") }

fn Model.is_repeat(self) -> Bool { @lines.count(line => line == @lines.last()) > 1 }

fn Model.buy(edit self, tag: Int, sex: Str) {
  @write("purchase,{tag},{sex}")
  @beasts.push(Beast { sex, last_day: @today + 9131, tags: Set.of([tag]) })
}

fn Model.wearers(self, tag: Int, sex: Str) -> List<Size> {
  List.filled_by(@beasts.size, id => Size(id)).filter(id => {
    it = @beasts[id]
    it.tags.has(tag) and (sex == "" or it.sex == sex) and not it.has_left and @today <= it.last_day
  })
}

fn Model.retag(edit self, tag: Int, sex: Str, new_tag: Int) {
  meant = @wearers(tag, sex)
  @write("retag,{tag},{sex},,,,{new_tag}")
  if meant is [id] {
    @beasts[id].tags = Set()
    @beasts[id].last_tag = new_tag
  } else {
    @doubted_lines.push(@lines.size)
  }

  for id in meant { @beasts[id].tags.add(new_tag) }
}

fn Model.sell(edit self, event: Str, tag: Int, sex: Str) {
  meant = @wearers(tag, sex)
  @write("{event},{tag},{sex}")
  if @is_repeat() { return }
  @sales.push(Sale { day: @today, tag, meant })
  if meant is [id] { @beasts[id].last_tag = tag }
  for group in @sales {
    counted = @sales.filter(sale => sale.meant.all(id => group.meant.has(id)))
    if Set.of(counted.map(sale => (sale.day, sale.tag))).size < group.meant.size { continue }
    for id in group.meant {
      edit beast = @beasts[id]
      (beast.has_left, beast.last_day) = (true, min(beast.last_day, @today))
    }
  }

  if not meant.all(id => @beasts[id].has_left) { @doubted_lines.push(@lines.size) }
}

// Every line but a repeat fits some animal, and only a repeat, sale or death shares its day with
// the line above. Some herds last long enough for animals to outstay their 25 years.
fn run_model(seed: u64) -> Model {
  var model = Model {}, rng = random.new(seed)
  longest_wait = [30, 3000][rng.below(2)]
  for _ in 0..60 {
    (tag, sex, step) = (1 + rng.below(3), ["F", "M", "", ""][rng.below(4)], rng.below(8))
    if step < 3 or rng.below(4) > 0 { model.today += 1 + rng.below(longest_wait) }
    if step < 2 {
      model.buy(tag, if sex == "" { "F" } else { sex })
    } else if model.wearers(tag, sex).is_empty() {
      continue
    } else if step == 2 {
      model.retag(tag, sex, 1 + rng.below(3))
    } else {
      model.sell(["sale", "death"][step % 2], tag, sex)
    }

    // Any animal that a repeated retag line could mean has the new tag from the line above.
    if step >= 2 and rng.below(5) == 0 { model.lines.push(model.lines[model.lines.size - 1]) }
  }

  model
}

fn Model.herd(self) -> Herd { Herd(records.parse(@lines.join("\n"))) }

test "an animal is in the herd until the count shows it gone, and not a day longer" (seed: u64) {
  model = run_model(seed)
  register = model.herd().register
  wearings = ["1", "2", "3"].flat_map(tag => register.wearings(tag))
  for id, beast in model.beasts {
    expect wearings.filter(it => it.wearer == :recorded(id)).map(it => it.until).max()
      == beast.last_day
    expect register.latest_tag(id) == beast.last_tag.map(tag => "{tag}")
  }

  expect register.last_days(model.beasts.size) == model.beasts.map(it => some(it.last_day))
  expect register.warnings.filter(it => it.fault is :could_mean(_)).map(it => it.line)
    == model.doubted_lines
}

test "a cow is never the dam of a calf born after the count shows her gone" (seed: u64) {
  var model = run_model(seed)
  for day in model.beasts.map(it => it.last_day + 1) {
    model.today = day
    for tag in 1..=3 { model.write("birth,calf,M,,{tag}") }
  }

  herd = model.herd()
  bought = herd.animals.filter(it => it.origin is :purchase)
  for id, parents in herd.pedigree().parents {
    dam = herd.animals[parents.dam else continue]
    cow = model.beasts[bought.find(dam) else panic("every calf is male")]
    expect herd.animals[id].date.day_number() <= cow.last_day
  }
}

test "a natural mating takes the only bull and cow who may still wear its tags" (seed: u64) {
  var model = run_model(seed)
  model.buy(4, "F")
  (book, tag) = (Herdbook(model.herd()), each(1..=3))
  proposals = matings.parse("sire,dam,service\n{tag},{tag},natural")
  mating = matings.assess(book, proposals)[0]
  for (verdict, sex) in [(mating.sire, "M"), (mating.dam, "F")] {
    expect verdict.id() == if model.wearers(tag, sex) is [id] { some(id) } else { none }
  }
}
