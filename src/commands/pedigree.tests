// The pedigree's cells, and its reasons for leaving a parent unknown.
import csv
import server/scenarios { CommandResult, read_file }
import ../main { rows_of, run_pedigree, with_program }

test "each reason for an unknown parent is given, in the order of the lines" with scenarios {
  with_program(() => {
    lines = """
      1990-01-01,birth,1,F,8,9
      1990-01-01,birth,2,F,8,3
      1989-12-01,purchase,3,F
      1991-01-01,sale,8
      1991-01-01,birth,4,F,8,3
      """
    expect run_pedigree(lines).stderr.lines() == [
      "r:2: warning: sire tag 8 may be another herd's, as the dam may have been bought in calf",
      "r:2: warning: dam tag 9 fits no female at the time",
      "r:3: warning: sire tag 8 may be another herd's, as the dam may have been bought in calf",
      "r:5: warning: tag 8 fits no animal in the herd on 1991-01-01",
      "r:6: warning: sire tag 8 could mean an unrecorded animal (line 5)",
    ]
  })
}

test "an animal's last tag is the one that it was certainly sold with" with scenarios {
  with_program(() => {
    lines = """
      1990-01-01,birth,7,F
      1990-01-01,birth,7,M
      1991-01-01,retag,7,,,,,8
      1993-01-01,sale,8,F
      """
    expect rows_of(run_pedigree(lines))
      == ["1,0,0,F,7,8,birth,1990-01-01,2,", "2,0,0,M,7,7,birth,1990-01-01,3,"]
  })
}

test "a tag can't break out of its cell, or be run as a formula" with scenarios {
  (tag, cell) = each((`A,1`, `A,1`), (`A""1`, `A"1`), ("=1+1", "'=1+1"))
  with_program(() => {
    lines = "1990-01-01,purchase,\"{tag}\",F\n1992-01-01,birth,2,F,,\"{tag}\""
    expect run_pedigree(lines, options: "--out p.csv") == CommandResult {}
    rows = csv.rows(read_file("p.csv") else "", ',')
    expect rows[1..].map(row => copy row[..6])
      == [["1", "0", "0", "F", cell, cell], ["2", "0", "1", "F", "2", "2"]]
  })
}
