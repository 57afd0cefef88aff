import ./helpers { facts_header, faults_in, records_header }

const herd_lines = """
  1990-01-01,purchase,5,M
  1990-01-01,purchase,5,F
  1990-01-01,purchase,6,M
  1990-01-01,purchase,7,M
  1990-01-01,purchase,7,M
  1992-03-01,purchase,20,F
  1992-03-01,birth,20,F
  1992-03-01,birth,21,M
  1992-03-01,birth,21,F
  """

fn herd_with(file: Str, lines: Str = herd_lines) -> Herd {
  var herd = Herd(records.parse(records_header + lines))
  add_file(edit herd, file)
  herd
}

// The pedigree numbers of the sire and dam of the calf tagged 20.
fn parents_given(file: Str) -> (Int, Int) {
  ancestry = herd_with(file).pedigree()
  pair = ancestry.parents[6]
  (ancestry.number(pair.sire), ancestry.number(pair.dam))
}

test "a calf is looked for among births, a sire among males and a dam among females" {
  expect parents_given(
    facts_header + "sire,20,1992-03-01,5,1990-01-01\ndam,20,1992-03-01,5,1990-01-01"
  ) == (1, 2)
}

test "the file is read like the other inputs" {
  expect parents_given(
    "Parent_Date,notes,FACT,date,parent_tag,tag\r\n,,\r\n"
      + "1990-01-01,\"DNA,\n2020-01-01\", SIRE ,1992-03-01,6\u{200b}, 20\r\n"
  ) == (3, 0)
  expect parents_given("fact,tag,date") == (0, 0)
  expect faults_in("fact,tag", text => herd_with(text)) == ["1: the header lacks date"]
}

test "each kind of bad line has its reason" {
  (line, reason) = each(
    (",20,1992-03-01,5,1990-01-01", "fact is missing"),
    ("aunt,20,1992-03-01,5,1990-01-01", `fact should be sire, dam or semen, not "aunt"`),
    ("sire,,1992-03-01,5,1990-01-01", "tag is missing"),
    ("sire,20,,5,1990-01-01", "date is missing"),
    ("dam,20,1992-03-01,,1990-01-01", "parent_tag is missing"),
    ("dam,20,1992-03-01,5", "parent_date is missing"),
    ("dam,20,1992-03-01,5,1990", `parent_date should be a real day as YYYY-MM-DD, not "1990"`),
    ("semen,6", "date is missing"),
    ("semen,,1990-01-01", "tag is missing"),
    ("semen,6,1990-01-01,5", "a semen line can't have a parent"),
    ("semen,,,,1990-01-01", "a semen line can't have a parent"),
    ("semen,20,1992-03-01", "tag 20 on 1992-03-01 fits no male's birth or purchase"),
    (
      "sire,5,1990-01-01,6,1990-01-01",
      "tag 5 on 1990-01-01 could mean animal 1 (line 2) or animal 2 (line 3)",
    ),
    (
      "sire,6,1990-01-01,21,1992-03-01",
      "animal 8 (line 9) can't be the sire: he was under 510 days old when his calf was bought",
    ),
    (
      "dam,6,1990-01-01,21,1992-03-01",
      "animal 9 (line 10) can't be the dam: she was under 420 days old when her calf was bought",
    ),
    (
      "sire,6,1990-01-01,6,1990-01-01",
      "animal 3 (line 4) can't be the sire: animal 3 (line 4) would be its own ancestor",
    ),
    ("sire,20,1992-03-02,6,1990-01-01", "tag 20 on 1992-03-02 fits no birth or purchase"),
    ("dam,20,1992-03-01,6,1990-01-01", "tag 6 on 1990-01-01 fits no female's birth or purchase"),
    (
      "sire,21,1992-03-01,6,1990-01-01",
      "tag 21 on 1992-03-01 could mean animal 8 (line 9) or animal 9 (line 10)",
    ),
    (
      "sire,20,1992-03-01,7,1990-01-01",
      "tag 7 on 1990-01-01 could mean animal 4 (line 5) or animal 5 (line 6)",
    ),
    (
      "dam,20,1992-03-01,21,1992-03-01",
      "animal 9 (line 10) can't be the dam: she was under 420 days old at the birth",
    ),
  )
  expect faults_in(facts_header + line, text => herd_with(text)) == ["2: {reason}"]
}

test "lines that can't be read and lines that can't be true are listed together, in order" {
  expect faults_in(
    facts_header + """
      sire,20,1992-03-01,5,1990-01-01
      sire,20,1992-03-01,6,1990-01-01
      sire,20
      sire,20,1992-03-01,5,1990-01-01
      sire,99,1992-03-01,5,1990-01-01
      """,
    text => herd_with(text),
  )
    == [
      "3: animal 3 (line 4) can't be the sire: another is stated on an earlier line",
      "4: date is missing",
      "6: tag 99 on 1992-03-01 fits no birth or purchase",
    ]
}

test "the semen lines make one list, in any order" {
  expect herd_with("fact,tag,date").semen_list is none
  expect herd_with("fact,tag,date\nSemen").semen_list == Set<Id>()

  lines = ["semen", "semen,5,1990-01-01", "semen,21,1992-03-01", "semen,5,1990-01-01"]
  first = each(0..4)
  expect herd_with(facts_header + (lines[first..] + lines[..first]).join("\n")).semen_list
    == Set<Id>.of([0, 7])
}

test "two ditto marks can't hide a fact" {
  (sire, dam) = ("sire,20,1992-03-01,5,1990-01-01", "dam,20,1992-03-01,5,1990-01-01")
  file = each(
    "fact,tag,date,parent_tag,parent_date,notes\n{sire},\"\n{dam},\"",
    "notes,{facts_header}\",{sire}\n\",{dam}",
    "fact,notes,tag,date\nsemen,\"\nsemen,\",6,1990-01-01",
  )
  expect faults_in(file, text => herd_with(text))
    == ["2: a quote mark seems to join this line to the rows below"]
}

test "a calf is looked for among purchases only if no birth fits" {
  expect herd_with(facts_header + "dam,6,1990-01-01,5,1990-01-01").stated.keys() == [(2, :female)]
  expect herd_with(facts_header + "dam,20,1992-03-01,5,1990-01-01").stated.keys() == [(6, :female)]

  twins = herd_lines + "\n1992-03-01,birth,20,M"
  expect faults_in(facts_header + "dam,20,1992-03-01,5,1990-01-01", text => herd_with(text, twins))
    == ["2: tag 20 on 1992-03-01 could mean animal 7 (line 8) or animal 10 (line 11)"]
}

// By his birth line, bull 4 is a calf of cow 2, and of bull 1 if his semen was stored.
const loop_lines = """
  1990-01-01,purchase,1,M
  1990-01-01,purchase,2,F
  1990-01-01,purchase,3,F
  1990-06-01,sale,1
  1992-01-01,birth,4,M,1,2
  1995-01-01,purchase,5,F
  1995-01-01,purchase,6,F
  1995-01-01,purchase,7,F
  """

test "every fact in a loop is bad, and no fact that only leads to or from one" {
  stated = """
    dam,5,1995-01-01,6,1995-01-01
    dam,3,1990-01-01,5,1995-01-01
    dam,6,1995-01-01,5,1995-01-01
    sire,5,1995-01-01,1,1990-01-01
    dam,5,1995-01-01,7,1995-01-01
    dam,7,1995-01-01,7,1995-01-01
    dam,8,1995-01-01,7,1995-01-01
    """
  expect faults_in(facts_header + stated, text => herd_with(text, loop_lines)) == [
    "2: animal 6 (line 8) can't be the dam: animal 5 (line 7) would be its own ancestor",
    "4: animal 5 (line 7) can't be the dam: animal 6 (line 8) would be its own ancestor",
    "6: animal 7 (line 9) can't be the dam: another is stated on an earlier line",
    "7: animal 7 (line 9) can't be the dam: animal 7 (line 9) would be its own ancestor",
    "8: tag 8 on 1995-01-01 fits no birth or purchase",
  ]
}

test "a loop through a birth line is judged with all the facts, in any order" {
  (bought_calf, third, faults) = each(
    ("1", "semen,1,1990-01-01", 2),
    ("1", "semen", 0),
    ("2", "semen", 2),
    ("2", "dam,4,1992-01-01,3,1990-01-01", 0),
  )
  lines = ["dam,{bought_calf},1990-01-01,5,1995-01-01", "sire,5,1995-01-01,4,1992-01-01", third]
  first = each(0..3)
  expect faults_in(
    facts_header + (lines[first..] + lines[..first]).join("\n"),
    text => herd_with(text, loop_lines),
  ).size == faults
}
