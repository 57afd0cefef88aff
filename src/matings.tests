import ./helpers { faults_in, records_header }

const herd_lines = """
  1960-01-01,purchase,2,F
  1990-01-01,purchase,1,M
  1990-01-01,purchase,2,F
  1990-01-01,purchase,5,F
  1991-01-01,birth,3,M,1,2
  1991-01-01,birth,4,M,1,5
  1991-02-01,sale,1
  1991-02-01,sale,4
  1991-02-01,sale,5
  """

// The pedigree numbers of the sire and the dam.
fn animals_in(proposal: Str) -> (Int, Int) {
  proposals = parse("sire,dam,service,sire_id,dam_id\n" + proposal)
  book = Herdbook(Herd(records.parse(records_header + herd_lines)))
  assessment = assess(book, proposals)[0]
  (book.number(assessment.sire.id()), book.number(assessment.dam.id()))
}

test "a tag means the animal that wears it when the records end, however young" {
  expect animals_in("3,2") == (5, 3)
}

test "of the animals that have left, only a grown bull is available, by his semen" {
  expect animals_in("1,2") == (2, 3)
  expect animals_in("1,2,natural") == (0, 3)
  expect animals_in("4,5") == (0, 0)
}

test "an id picks any animal of the right sex that has worn the tag" {
  expect animals_in("4,2,,6,1") == (6, 1)
  expect animals_in("2,2,,3,4") == (0, 0)
  expect animals_in("1,2,,{each("99", "72057594037927937")}") == (0, 3)
}

test "an id is a number from 1" {
  id = each("0", "-1", "x", "-9223372036854775808", "72057594037927938", "9223372036854775807")
  expect parse("sire,dam,sire_id\n1,2,{id}") fails sheet.BadSheet { .. }
}

test "a tag that two cows wear, or that an unrecorded one does, means neither without an id" {
  rival = each("1991-03-01,purchase,2,F,,,", "1991-03-01,retag,9,,,,,2")
  book = Herdbook(Herd(records.parse(records_header + "{herd_lines}\n{rival}")))
  assessments = assess(book, parse("sire,dam,dam_id\n3,2\n3,2,3"))
  expect assessments.map(it => book.number(it.dam.id())) == [0, 3]
}

test "a note can have a line break, but can't swallow a mating" {
  text = each("n,sire,dam\n#,1,2\n#,1,3", "sire,n,dam\n1,#,2\n1,#,3", "sire,dam,n\n1,2,#\n1,3,#")
  expect parse(text.replace("#", `"`)) fails sheet.BadSheet { .. }
  expect parse(text.replace("#", "\"spring,\nif well\"")).size == 2
}

test "only the columns that are read have to have different names" {
  expect parse("sire,name,dam,name\n1,Duke,2,Bess").size == 1

  column = each("dam", "service", "sire_id", "dam_id")
  expect parse("sire,dam,{column},{column}") fails sheet.BadSheet { .. }
}

test "a word for unknown is refused as a blank is, even with an id" {
  text = "sire,dam,sire_id,dam_id\n" + each("#,2", "1,#", "#,2,2", "1,#,,3")
  expect faults_in(text.replace("#", each("?", "0", "-", "na", "Unknown")), parse)
    == faults_in(text.replace("#", ""), parse)
  expect faults_in(text.replace("#", ""), parse).size == 1
}
