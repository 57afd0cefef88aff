// The pedigree's cells, and its reasons for leaving a parent unknown.
import csv
import server/scenarios { CommandResult, read_file }
import ../main { rows_of, run_pedigree, with_program }

test "each reason for an unknown parent is given, in the order of the lines" with scenarios {
  with_program(() => {
    lines = """
      1990-01-01,birth,1,F,8,9
      1990-01-01,birth,2,F,8,3
      1989-12-01,purchase,3,F
      1991-01-01,sale,8
      1991-01-01,birth,4,F,8,3
      """
    expect run_pedigree(lines).stderr.lines() == [
      "r:2: warning: sire tag 8 may be another herd's, as the dam may have been bought in calf",
      "r:2: warning: dam tag 9 fits no female at the time",
      "r:3: warning: sire tag 8 may be another herd's, as the dam may have been bought in calf",
      "r:5: warning: tag 8 fits no animal in the herd on 1991-01-01",
      "r:6: warning: sire tag 8 could mean an unrecorded animal (line 5)",
    ]
  })
}

test "an animal's last tag is the one that it was certainly sold with" with scenarios {
  with_program(() => {
    lines = """
      1990-01-01,birth,7,F
      1990-01-01,birth,7,M
      1991-01-01,retag,7,,,,,8
      1993-01-01,sale,8,F
      """
    expect rows_of(run_pedigree(lines))
      == ["1,0,0,F,7,8,birth,1990-01-01,2,", "2,0,0,M,7,7,birth,1990-01-01,3,"]
  })
}

test "a tag can't break out of its cell, or be run as a formula" with scenarios {
  (tag, cell) = each((`A,1`, `A,1`), (`A""1`, `A"1`), ("=1+1", "'=1+1"))
  with_program(() => {
    lines = "1990-01-01,purchase,\"{tag}\",F\n1992-01-01,birth,2,F,,\"{tag}\""
    expect run_pedigree(lines, options: "--out p.csv") == CommandResult {}
    rows = csv.rows(read_file("p.csv") else "", ',')
    expect rows[1..].map(row => copy row[..6])
      == [["1", "0", "0", "F", cell, cell], ["2", "0", "1", "F", "2", "2"]]
  })
}

test "tags are matched as they look, and two cows' calves follow them through a swap"
    with scenarios {
  with_program(() => {
    lines = """
      1990-01-01,purchase,007,M
      1990-01-01,purchase,7,M
      1990-01-01,purchase,a1,F
      1990-01-01,purchase,UK  2,F
      1991-06-01,retag,A1,,,,,uk 2
      1991-06-01,retag,UK 2,,,,,A1
      1992-03-01,birth,20,F,007,a1
      1992-03-02,birth,21,M,7,Uk 2
      """
    expect rows_of(run_pedigree(lines)) == [
      "1,0,0,M,007,007,purchase,1990-01-01,2,",
      "2,0,0,M,7,7,purchase,1990-01-01,3,",
      "3,0,0,F,A1,UK 2,purchase,1990-01-01,4,",
      "4,0,0,F,UK 2,A1,purchase,1990-01-01,5,",
      "5,1,4,F,20,20,birth,1992-03-01,8,",
      "6,2,3,M,21,21,birth,1992-03-02,9,",
    ]
  })
}

test "a dam bought within 320 days, or an unrecorded bull, leaves the sire unknown" with scenarios {
  with_program(() => {
    run = run_pedigree("""
      1980-01-01,purchase,7,M
      1985-01-01,sale,7,M
      1990-01-01,purchase,8,M
      1991-02-14,purchase,12,F
      1991-02-15,purchase,13,F
      1992-01-01,birth,20,F,8,12
      1992-01-01,birth,21,F,8,13
      1993-01-01,birth,22,M,7,12
      1994-01-01,sale,7,M
      """)
    expect rows_of(run) == [
      "1,0,0,M,7,7,purchase,1980-01-01,2,",
      "2,0,0,M,8,8,purchase,1990-01-01,4,",
      "3,0,0,F,12,12,purchase,1991-02-14,5,",
      "4,0,0,F,13,13,purchase,1991-02-15,6,",
      "5,2,3,F,20,20,birth,1992-01-01,7,",
      "6,0,4,F,21,21,birth,1992-01-01,8,"
        + `"sire tag 8 may be another herd's, as the dam may have been bought in calf"`,
      "7,0,3,M,22,22,birth,1993-01-01,9,"
        + "sire tag 7 could mean animal 1 (line 2) or an unrecorded animal (line 10)",
    ]
    expect run.stderr.lines().last()
      == "r:10: warning: tag 7 fits no animal in the herd on 1994-01-01"
  })
}

test "a note names the last five animals that a tag could mean" with scenarios {
  with_program(() => {
    cows = List.filled_by(7, at => "1990-01-0{at + 1},purchase,5,F\n").join("")
    expect rows_of(run_pedigree(cows + "1992-03-01,birth,20,M,,5"))
      == List.filled_by(7, at => "{at + 1},0,0,F,5,5,purchase,1990-01-0{at + 1},{at + 2},") + [
        "8,0,0,M,20,20,birth,1992-03-01,9,dam tag 5 could mean animal 3 (line 4) "
          + "or animal 4 (line 5) or animal 5 (line 6) or animal 6 (line 7) or animal 7 (line 8) "
          + "or 2 more",
      ]
  })
}

test "a cow can be a dam on the last day of her 25 years, and not on the next" with scenarios {
  with_program(() => {
    lines = """
      1970-01-01,purchase,8,F
      1970-01-01,purchase,9,F
      1995-01-01,birth,20,F,,8
      1995-01-02,birth,21,F,,9
      """
    expect rows_of(run_pedigree(lines)) == [
      "1,0,0,F,8,8,purchase,1970-01-01,2,",
      "2,0,0,F,9,9,purchase,1970-01-01,3,",
      "3,0,1,F,20,20,birth,1995-01-01,4,",
      "4,0,0,F,21,21,birth,1995-01-02,5,dam tag 9 fits no female at the time",
    ]
  })
}
