import ./helpers { faults_in, records_header }

test "each kind of line is read" {
  date = Date { year: 1990, month: 3, day: 1 }
  records = parse(
    records_header + """
      1990-03-01,Birth,a7,f,b1,007,AI
      1990-03-01,purchase,8,Male,1,2
      1990-03-01,retag,8,,,,,y9
      1990-03-01,sale,Y9,M
      1990-03-01,death,A7
      """
  )
  birth = Birth { sire: "B1", dam: "007", service: :ai }
  expect records.animals == [
    Animal { line: 2, date, tag: "A7", sex: :female, origin: :birth(birth) },
    Animal { line: 3, date, tag: "8", sex: :male, origin: :purchase },
  ]
  expect records.changes == [
    Change { line: 4, date, tag: "8", sex: none, kind: :retag("Y9") },
    Change { line: 5, date, tag: "Y9", sex: :male, kind: :sale },
    Change { line: 6, date, tag: "A7", sex: none, kind: :death },
  ]
}

test "the columns can be in any order, and service and new_tag can be left out" {
  (birth, retag) = ("1990-03-01,birth,7,F,1,2", "1990-03-02,retag,7,F,,,,8")
  expect parse(
    "new_tag,dam,sire,sex,tag,event,date\n,2,1,F,7,birth,1990-03-01\n8,,,F,7,retag,1990-03-02"
  ) == parse(records_header + "{birth}\n{retag}")
  expect parse(records_header.replace(",service,new_tag", "") + birth)
    == parse(records_header + birth)
}

test "a line that can't be understood is refused" {
  (line, reason) = each(
    ("1990-02-30,birth,7,F", `date should be a real day as YYYY-MM-DD, not "1990-02-30"`),
    (
      "1990-03-01,weaning,7",
      `event should be birth, purchase, retag, sale or death, not "weaning"`,
    ),
    ("1990-03-01,birth,,F", "tag is missing"),
    ("1990-03-01,birth,7\u{1b},F", "tag has a control character in it"),
    ("1990-03-01,purchase,7", "sex is missing"),
    ("1990-03-01,sale,7,X", `sex should be M or F, not "X"`),
    ("1990-03-01,birth,7,F,1,2,et", `service should be natural, ai or blank, not "et"`),
    ("1990-03-01,retag,7", "new_tag is missing"),
    ("1990-03-01,sale,7,,,,,8", "only a retag line can have a new_tag"),
  )
  expect faults_in(records_header + line, parse) == ["2: {reason}"]
}

// Each character of a tag as it's printed, and the ways in which it may have been typed or pasted.
const spellings: List<(Text, List<Text>)> = [
  ("7", ["7", "\u{200b}7", "7\u{feff}", "7\u{ad}"]),
  ("\u{c4}", ["\u{e4}", "A\u{308}", "a\u{308}", "a\u{2060}\u{308}"]),
  (" K", [" k", "\u{a0}K", "  K", " \u{200b}\u{202f}k"]),
]

test "a tag is read as it looks, in every column" (picks: List<(u8, u8)>) {
  var printed = "X", typed = "\u{200b} x"
  for (character, way) in picks {
    (plain, ways) = spellings[character % spellings.size]
    printed.add(plain)
    typed.add(ways[way % ways.size])
  }

  typed.add(" \u{200b}")
  lines = records_header + "1990-03-01,birth,#,F,#,#\n1990-03-01,retag,#,,,,,#"
  records = parse(lines.replace("#", typed))
  expect records == parse(lines.replace("#", printed)) and records.animals[0].tag == printed
}

test "a tag that looks blank is blank" {
  expect faults_in(records_header + "1990-03-01,birth,\u{200b},F", parse) == ["2: tag is missing"]
  expect parse(records_header + "1990-03-01,birth,7,F,\u{200b}")
    == parse(records_header + "1990-03-01,birth,7,F")
}

test "wherever the notes are, they can have line breaks but can't swallow a line" {
  (column, first, span) = (each(0..=8), each(0..2), each(1..3))
  (opening, closing) = each((`"`, `"`), (`"Big Red`, `horn 5"`))
  var stray = "", sound = ""
  lines = [records_header.trim()] + List.filled(4, "1990-03-01,birth,7,F,,,,")
  for at, line in lines {
    note = if at == 1 + first { opening } else if at == 1 + first + span { closing } else { "note" }
    stray.add(with_cell(line, column, note))
    sound.add(with_cell(line, column, "\"hard birth, vet came,\n1990-03-02, calm, fed, well\""))
  }

  expect parse(stray) fails sheet.BadSheet { .. }
  expect parse(sound).animals.size == 4
}

fn with_cell(line: Str, column: Size, cell: Str) -> Text {
  var cells = line.split(',').list()
  cells.insert(column, cell)
  cells.join(",") + "\n"
}

test "only the columns that are read have to have different names" {
  expect parse("weight,weight," + records_header + "40,200,1990-03-01,birth,7,F").animals.size == 1
  expect parse("{each("tag", "service", "new_tag")}," + records_header) fails sheet.BadSheet { .. }
}

// Each word for an unknown parent, in some of the ways that it may have been typed.
const unknown_words: List<Text> = [
  "?",
  " ? ",
  "0",
  "0\u{200b}",
  "-",
  "\u{a0}-",
  "NA",
  "na",
  "N\u{ad}a",
  "unknown",
  "Unknown",
  "UNKNOWN",
]

test "a word for an unknown parent is a blank, whoever was entered under it" (
  picks: List<(u8, u8, u8)>,
) {
  cells = unknown_words + ["7", "8"]
  var worded = copy records_header, blank = copy records_header
  for at, pick in picks {
    [tag, sire, dam] = [pick.0, pick.1, pick.2].map(it => cells[it % cells.size]) else return
    (calf, kept) = ("{1900 + at}-03-01,birth,{tag},{["M", "F"][at % 2]}", ["7", "8"])
    worded.add("{calf},{sire},{dam}\n")
    blank.add("{calf},{[sire, dam].map(it => if kept.has(it) { it } else { "" }).join(",")}\n")
  }

  expect parse(worded) == parse(blank)
}

test "a tag that's only like a word for unknown still names a parent" {
  tag = each("00", "N/A", "??", "--", "0.", "O", "NAN", "N A", "UNKNOWN 2")
  expect parse(records_header + "1990-03-01,birth,7,F,{tag},{tag}").animals[0].origin
    == :birth(Birth { sire: tag, dam: tag, service: :not_stated })
}

test "a line repeats the first one above it with its date, event, tag, sex and new tag" (
  picks: List<(u8, Bool)>,
) {
  // Each differs from the first or the last in one cell, and has a second way to be typed.
  lines = [
    ("1990-03-01,sale,A7,F", "1990-03-01,Sale, a7,female,1,2,ai"),
    ("1990-03-02,sale,A7,F", " 1990-03-02,sale,A7,f"),
    ("1990-03-01,death,A7,F", "1990-03-01,DEATH,A7,F"),
    ("1990-03-01,sale,A8,F", "1990-03-01,sale,a8,F"),
    ("1990-03-01,sale,A7,M", "1990-03-01,sale,A7,male"),
    ("1990-03-01,sale,A7", "1990-03-01,sale,A7, ,"),
    ("1990-03-01,retag,A7,F,,,,B2", "1990-03-01,retag,A7,F,,,,b2"),
    ("1990-03-01,retag,A7,F,,,,B1", "1990-03-01,retag,a7,F,,,,b1"),
  ]
  kinds = picks.map(it => it.0 % lines.size)
  typed = picks.map(((pick, is_plain)) => {
    (plain, other) = lines[pick % lines.size]
    if is_plain { plain } else { other }
  })

  for at, change in parse(records_header + typed.join("\n")).changes {
    expect change.repeats == kinds[..at].find(kinds[at]).map(first => first + 2)
  }
}

test "birth and purchase lines are never repeats" {
  line = "1990-03-01,{each("birth", "purchase")},7,F\n"
  expect parse(records_header + line.repeat(2)).animals.size == 2
}
