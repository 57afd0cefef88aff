import ./helpers { records_header }

// The lines that hold the sire and dam of the calf tagged 1, counted from 1, with 0 for unknown.
// The animals on the lines in `stated` are stated to be its parents, and each item of `semen` is a
// semen fact.
fn parents_in(lines: [Str], stated: [Int] = [], semen: [Int?] = []) -> (Int, Int) {
  var herd = Herd(records.parse(records_header + lines.join("\n")))
  calf = herd.animals.find_where(it => it.tag == "1") else panic("each test has that calf")
  for position in stated { herd.state_parent(calf, herd.animal_at(position)) }
  for bull in semen {
    herd.list_semen(bull.map(position => herd.animal_at(position)))
  }

  pair = herd.pedigree().parents[calf]
  (herd.position(pair.sire), herd.position(pair.dam))
}

fn Herd.position(self, parent: Id?) -> Int {
  if parent is some(id) { @animals[id].line - 1 } else { 0 }
}

fn Herd.animal_at(self, position: Int) -> Id {
  @animals.find_where(it => it.line == position + 1) else panic("a test points to an animal")
}

test "sex tells apart a bull and a cow with one tag, wherever their lines are" {
  expect parents_in([
    "1992-01-01,birth,1,F,7,7", "1990-01-01,purchase,7,F", "1990-01-01,purchase,7,M",
  ]) == (3, 2)
}

test "the dam is the cow who wore the tag on the day of the birth" {
  (born, dam) = each(
    ("1989-12-31", 0),
    ("1990-01-01", 2),
    ("1995-01-01", 2),
    ("1995-01-02", 0),
    ("1996-01-01", 4),
  )
  expect parents_in([
    "{born},birth,1,F,,7",
    "1990-01-01,purchase,7,F",
    "1995-01-01,sale,7",
    "1996-01-01,purchase,7,F",
  ]) == (0, dam)
}

test "a heifer with her dam's tag makes it ambiguous once she's 420 days old" {
  (born, dam) = each(("1992-02-24", 1), ("1992-02-25", 0))
  expect parents_in(["1990-01-01,purchase,7,F", "1991-01-01,birth,7,F,,7", "{born},birth,1,F,,7"])
    == (0, dam)
}

test "a bull who is long gone can be the sire, unless the service was natural" {
  (born, service, sire) = each(
    ("2025-01-01", "", 1),
    ("2025-01-01", "ai", 1),
    ("1971-11-17", "natural", 1),
    ("1971-11-18", "natural", 0),
  )
  expect parents_in([
    "1970-01-01,purchase,7,M",
    "1971-01-01,sale,7",
    "{born},birth,1,F,7,,{service}",
  ]) == (sire, 0)
}

test "stored semen makes a reused bull's tag ambiguous" {
  (service, sire) = each(("", 0), ("ai", 0), ("natural", 3))
  expect parents_in([
    "1970-01-01,purchase,7,M",
    "1975-01-01,sale,7",
    "1990-01-01,purchase,7,M",
    "1992-01-01,birth,1,F,7,,{service}",
  ]) == (sire, 0)
}

test "a bull calf who left before he was 270 days old left no semen" {
  (sold, sire) = each(("1970-09-27", 3), ("1970-09-28", 0))
  expect parents_in([
    "1970-01-01,birth,7,M",
    "{sold},sale,7",
    "1990-01-01,purchase,7,M",
    "1992-01-01,birth,1,F,7",
  ]) == (sire, 0)
}

test "a sire was grown and in the herd at least 240 days before the birth" {
  bull = each("1990-01-01,birth,7,M", "1990-09-28,purchase,7,M")
  expect parents_in([bull, "1991-05-25,birth,1,F,7"]) == (0, 0)
  expect parents_in([bull, "1991-05-26,birth,1,F,7"]) == (1, 0)
}

test "a sire may go by any tag that he had worn by the birth" {
  (tag, sire) = each(("7", 1), ("8", 1), ("9", 0))
  expect parents_in([
    "1990-01-01,purchase,7,M",
    "1991-01-01,retag,7,,,,,7",
    "1992-01-01,retag,7,,,,,8",
    "1992-01-02,retag,8,,,,,9",
    "1992-01-01,birth,1,F,{tag},,{each("", "natural")}",
  ]) == (sire, 0)
}

test "the sire of a calf whose dam was bought in calf isn't looked for in this herd" {
  (bought, sire) = each(("1991-02-14", 1), ("1991-02-15", 0), ("1991-05-06", 0), ("1991-05-07", 0))
  expect parents_in([
    "1990-01-01,purchase,7,M",
    "{bought},purchase,8,F",
    "1992-01-01,birth,1,F,7,8",
  ]) == (sire, 2)
}

test "the calves of an unrecorded bull don't go to an earlier bull with his tag" {
  (sex, sire) = each(("", 0), ("M", 0), ("F", 1))
  expect parents_in([
    "1970-01-01,purchase,7,M",
    "1975-01-01,sale,7",
    "1982-01-01,birth,1,F,7",
    "1985-01-01,sale,7,{sex}",
  ]) == (sire, 0)
}

test "a cow's sale doesn't hide an unrecorded bull who had her tag" {
  expect parents_in([
    "1970-01-01,purchase,7,M",
    "1975-01-01,sale,7,M",
    "1976-01-01,purchase,7,F",
    "1982-01-01,birth,1,F,7",
    "1984-01-01,sale,7,F",
    "1985-01-01,sale,7,M",
  ]) == (0, 0)
}

test "an unrecorded dam may have been bought in calf, unless a line shows her here before that" {
  (retagged, sire) = each(("1991-02-14", 1), ("1991-02-15", 0))
  expect parents_in([
    "1990-01-01,purchase,7,M",
    "{retagged},retag,9,,,,,8",
    "1992-01-01,birth,1,F,7,8",
  ]) == (sire, 0)
}

test "a dam who isn't named may be any cow, and so one that was bought in calf" {
  (arrival, sire) = each(
    ("1991-02-14,purchase,8,F", 1),
    ("1991-02-15,purchase,8,F", 0),
    ("1992-01-01,purchase,8,F", 0),
    ("1992-01-02,purchase,8,F", 1),
    ("1991-12-01,purchase,8,M", 1),
    ("1991-12-01,birth,8,F", 1),
  )
  expect parents_in(["1990-01-01,purchase,7,M", "1992-01-01,birth,1,F,7", arrival]) == (sire, 0)
}

test "a dam whose tag fits nobody may have been bought in calf" {
  expect parents_in(["1990-01-01,purchase,7,M", "1992-01-01,birth,1,F,7,8"]) == (0, 0)
}

test "a cow retagged twice in a day isn't taken for the one that had her middle tag" {
  (sale, dam) = each(("", 0), ("1992-01-01,sale,8", 1))
  expect parents_in([
    "1990-01-01,purchase,7,F",
    "1990-01-01,purchase,8,F",
    sale,
    "1992-01-01,retag,7,,,,,8",
    "1992-01-01,retag,8,,,,,9",
    "1994-01-01,birth,1,F,,9",
  ]) == (0, dam)
}

test "a cow's sale doesn't hide an unrecorded bull whose own line leaves out his sex" {
  expect parents_in([
    "1970-01-01,purchase,7,M",
    "1975-01-01,sale,7",
    "1976-01-01,purchase,7,F",
    "1982-01-01,birth,1,F,7,7",
    "1984-01-01,sale,7",
    "1985-01-01,sale,7",
  ]) == (0, 3)
}

test "an unrecorded animal of no stated sex casts just the doubts that a bull or a cow would" (
  are_bulls: [Bool; 4],
  year: u8,
) {
  var earlier = "1969-01-01,purchase,8,F\n"
  for at, is_bull in are_bulls {
    earlier.add("{1970 + 4 * at}-01-01,purchase,7,{if is_bull { "M" } else { "F" }}\n")
    earlier.add("{1973 + 4 * at}-01-01,sale,7\n")
  }

  (birth, sale) = ("{1970 + Int(year) % 20}-06-01,birth,1,F", "1988-01-01,sale,7")
  (parent_tags, sex) = each(("7,8", "M"), ("7,8,natural", "M"), (",7", "F"))
  expect parents_in([earlier, "{birth},{parent_tags}", sale])
    == parents_in([earlier, "{birth},{parent_tags}", "{sale},{sex}"])
}

test "a difference that nobody can see doesn't hide a second bull with the tag" {
  (tag, pasted) = each(("7", "7\u{200b}"), ("UK 7", "UK\u{a0}7"), ("\u{c4}7", "A\u{308}7"))
  expect parents_in([
    "1970-01-01,purchase,{tag},M",
    "1990-01-01,purchase,{pasted},M",
    "1995-01-01,birth,1,F,{tag}",
  ]) == (0, 0)
}

test "a stated parent is used whatever the birth line says" {
  tag = each("", "7", "8", "9", "99")
  expect parents_in(
    [
      "1990-01-01,purchase,7,M",
      "1990-01-01,purchase,7,F",
      "1990-01-01,purchase,8,M",
      "1990-01-01,purchase,8,F",
      "1990-01-01,purchase,9,M",
      "1990-01-01,purchase,9,M",
      "1990-01-01,purchase,9,F",
      "1991-12-01,purchase,9,F",
      "1990-01-02,sale,7,M",
      "1992-01-01,birth,1,F,{tag},{tag},{each("", "natural")}",
    ],
    stated: [1, 8],
  ) == (1, 8)
}

// Why the animal on the first line can't be a parent of a calf that came that day, if it can't.
fn objection_to_first(lines: Str, date: Str, event: Str = "birth") -> Objection? {
  _ = parents_in([lines, "{date},{event},1,F"], stated: [1]) catch e {
    return match e {
      Objection(objection) => objection
      else => panic("a test's records can be read")
    }
  }

  none
}

test "a stated dam had arrived, and was 420 days old unless she was bought" {
  expect objection_to_first("1990-01-01,purchase,7,F", "1989-12-31") == :arrived_after
  expect objection_to_first("1990-01-01,purchase,7,F", "1990-01-01") is none
  expect objection_to_first("1991-01-01,birth,7,F", "1992-02-24") == :too_young_to_calve
  expect objection_to_first("1991-01-01,birth,7,F", "1992-02-25") is none
}

test "a stated dam hadn't gone, under any tag" {
  (later, last_day, next_day) = each(
    ("1995-01-01,sale,7", "1995-01-01", "1995-01-02"),
    ("1991-01-01,retag,7,,,,,8\n1995-01-01,death,8", "1995-01-01", "1995-01-02"),
    ("1991-01-01,birth,7,M\n1993-01-01,sale,7\n1995-01-01,sale,7", "1995-01-01", "1995-01-02"),
    ("", "2015-01-01", "2015-01-02"),
  )
  expect objection_to_first("1990-01-01,purchase,7,F\n{later}", last_day) is none
  expect objection_to_first("1990-01-01,purchase,7,F\n{later}", next_day) == :gone
}

test "a stated sire had arrived and was grown 240 days before the birth" {
  (bull, objection) = each(
    ("1990-01-01,birth,7,M", Objection.too_young_to_serve),
    ("1990-09-28,purchase,7,M", Objection.arrived_too_late),
  )
  expect objection_to_first(bull, "1991-05-25") == objection
  expect objection_to_first(bull, "1991-05-26") is none
}

test "a stated sire may be long gone, unless he left under 270 days old" {
  retagged = "1970-01-01,birth,7,M\n1970-02-01,retag,7,,,,,8"
  expect objection_to_first("{retagged}\n1970-09-27,sale,8", "2020-01-01") == :left_too_young
  expect objection_to_first("{retagged}\n1970-09-28,sale,8", "2020-01-01") is none
  expect objection_to_first("1970-01-01,purchase,7,M\n1970-01-01,sale,7", "2020-01-01") is none
}

test "a parent can be stated again, but not replaced" {
  sex = each("M", "F")
  calf = "1992-01-01,{each("birth", "purchase")},1,F"
  lines = ["1990-01-01,purchase,7,{sex}", "1990-01-01,purchase,8,{sex}", calf]
  expect parents_in([lines.join("\n")], stated: [2, 2]) == if sex == "M" { (2, 0) } else { (0, 2) }
  expect parents_in([lines.join("\n")], stated: [2, 1]) fails Objection.has_rival
}

test "a stated dam alone decides whether the sire may be another herd's" {
  (dam, sire) = each((2, 1), (3, 0))
  expect parents_in(
    [
      "1990-01-01,purchase,7,M",
      "1991-02-14,purchase,8,F",
      "1991-02-15,purchase,9,F",
      "1992-01-01,birth,1,F,7,{each("", "8", "9", "99")}",
    ],
    stated: [dam],
  ) == (sire, dam)
}

test "a bull who isn't on the semen list is judged as if the service were natural" {
  (born, sire) = each(("1971-11-17", 1), ("1971-11-18", 0))
  expect parents_in(
    [
      "1970-01-01,purchase,7,M",
      "1970-01-01,purchase,8,M",
      each("1971-01-01,sale,7", "1971-01-01,retag,7,,,,,9"),
      "{born},birth,1,F,7,,{each("", "ai", "natural")}",
    ],
    semen: [each(none, 2)],
  ) == (sire, 0)
}

test "a listed bull and an unrecorded one are judged as they are with no list" {
  (service, sire) = each(("", 0), ("ai", 0), ("natural", 1))
  (bull, birth) = ("1990-01-01,purchase,7,M", "1992-01-01,birth,1,F,7,,{service}")
  expect parents_in([bull, birth, "1975-01-01,sale,7"], semen: [none]) == (sire, 0)
  expect parents_in([bull, birth, "1970-01-01,purchase,7,M", "1975-01-01,sale,7"], semen: [3])
    == (sire, 0)
}

test "a bought animal's parents are the stated ones, and never those on its line" {
  lines = ["1990-01-01,purchase,7,M", "1990-01-01,purchase,8,F", "1992-01-01,purchase,1,F,7,8"]
  expect parents_in([lines.join("\n")]) == (0, 0)
  expect parents_in([lines.join("\n")], stated: [1]) == (1, 0)
  expect parents_in([lines.join("\n")], stated: [2]) == (0, 2)
}

test "a parent born in the herd was old enough on the day that its calf was bought" {
  (sex, last_refused, first_allowed, objection) = each(
    ("F", "1994-02-24", "1994-02-25", Objection.dam_too_young),
    ("M", "1994-05-25", "1994-05-26", Objection.sire_too_young),
  )
  parent = "1993-01-01,birth,7,{sex}"
  expect objection_to_first(parent, each("1980-01-01", last_refused), "purchase") == objection
  expect objection_to_first(parent, first_allowed, "purchase") is none
}

test "a bought animal's parent may have left at any age, or been bought on any day" {
  parent = each(
    "1990-01-01,birth,7,#\n1990-01-02,sale,7",
    "1990-01-01,purchase,7,#\n1990-01-01,death,7",
    "1900-01-01,birth,7,#",
    "2000-01-01,purchase,7,#",
    "2030-01-01,purchase,7,#",
  )
  expect objection_to_first(parent.replace("#", each("M", "F")), "2000-01-01", "purchase") is none
}
