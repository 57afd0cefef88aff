import csv
import ./helpers { records_header }
import ./herd { Herd }
import ./records

// Animal 6 is a calf with these parent tags, and the animals numbered in `stated` are its parents.
// Bull 5's own sire tag is unresolved.
fn herd_with(parent_tags: Str, stated: [Int]) -> Herd {
  var herd = Herd(
    records.parse(
      records_header + """
        1990-01-01,purchase,1,M
        1990-01-01,purchase,2,M
        1990-01-01,purchase,3,F
        1990-01-01,purchase,4,F
        1992-01-01,birth,5,M,99,4
        1995-01-01,birth,6,F,{parent_tags}
        """
    )
  )
  for parent in stated { herd.state_parent(5, parent - 1) }

  herd
}

// The note on that calf, and its warnings.
fn said_of_calf(parent_tags: Str, stated: [Int]) -> (Text, List<Text>) {
  report = of_pedigree(Herdbook(herd_with(parent_tags, stated)))
  note = csv.rows(report.csv, ',')[6][9]
  (note, report.warnings.filter(it => it.line == 7).map(it => it.message))
}

test "a stated parent is noted, with no warning" {
  expect said_of_calf(each(",", "1,3", "99,99"), [1, 3]) == ("sire stated; dam stated", [])
}

test "a parent that's stated in place of another is a warning too" {
  (sire, dam) = ("sire stated in place of animal 2", "dam stated in place of animal 4")
  expect said_of_calf("2,4", [1, 3]) == ("{sire}; {dam}", [sire, dam])
}

test "the other parent keeps its own note" {
  dam = "dam tag 99 fits no female at the time"
  expect said_of_calf("2,99", [1]) == ("sire stated; {dam}", [dam])
}

test "the sire who is replaced is the one that a stated dam would leave" {
  expect said_of_calf("2,99", [1, 3]).0 == "sire stated in place of animal 2; dam stated"
}

test "a stated parent is no gap in the ancestry, but passes on its own" {
  (parent_tags, stated, ending) = each(
    ("99,3", 1, "1/4,25.00,"),
    ("2,3", 1, "1/4,25.00,"),
    ("2,99", 1, "1/4,25.00,could be higher: a parent tag of animal 6 is unresolved"),
    ("2,3", 5, "0,0.00,could be higher: a parent tag of animal 5 is unresolved"),
  )
  book = Herdbook(herd_with(parent_tags, [stated]))
  results = of_matings(book, matings.assess(book, matings.parse("sire,dam\n1,6")))
  expect results.csv.lines()[1] == "1,6,1,6,{ending}"
}

test "a bought animal's stated parents are noted, with no warning" {
  var herd = herd_with(",", [])
  herd.state_parent(3, 0)
  herd.state_parent(3, 2)
  report = of_pedigree(Herdbook(herd))
  expect csv.rows(report.csv, ',')[4].join(",")
    == "4,1,3,F,4,4,purchase,1990-01-01,5,sire stated; dam stated"
  expect report.warnings.map(it => it.line) == [6]
}
