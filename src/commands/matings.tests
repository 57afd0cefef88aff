// The coefficients of proposed matings, and their notes.
import server/scenarios { run_command, write_file }
import ../main { example_records, rows_of, run_matings, with_example, with_program, with_program }

test "a mating whose animals aren't certain gets no coefficient, but the others do" with scenarios {
  with_example(() => {
    write_file("m", "sire,dam,dam_id\n7,12\n21,20\n21,12,6\n21,23")
    run = run_command("matings records.csv m")
    expect rows_of(run, exit_code: 4) == [
      "7,12,0,3,,,sire tag 7 could mean animal 1 (line 2) or animal 5 (line 9)",
      "21,20,4,0,,,dam tag 20 fits no available female",
      "21,12,4,0,,,animal 6 isn't a female that has worn tag 12",
      "21,23,4,7,3/16,18.75,",
    ]
    expect run.stderr.lines()[1] == "m:3: warning: dam tag 20 fits no available female"
  })
}

test "a coefficient is flagged if an unresolved tag may hide a shared ancestor" with scenarios {
  with_program(() => {
    write_file("r", concat([example_records, "2000-01-01,birth,24,M,21,22"]))
    write_file("m", "sire,dam,service\n7,22,natural\n24,23")
    expect rows_of(run_command("matings r m")) == [
      "7,22,5,6,0,0.00,could be higher: a parent tag of animal 6 is unresolved",
      "24,23,8,7,5/32,15.63,could be higher: a parent tag of animal 6 is unresolved",
    ]
  })
}

test "inbred ancestors count, blank parents don't, and half a hundredth rounds up" with scenarios {
  with_program(() => {
    lines = """
      1990-01-01,purchase,1,M
      1990-01-01,purchase,2,F
      1991-03-01,birth,3,M,1,2
      1992-03-01,birth,4,F,1,2
      1992-04-01,birth,5,F,1,
      1994-03-01,birth,6,M,3,4
      1994-04-01,birth,7,F,,5
      1995-03-01,birth,8,F,3,4
      1995-04-01,birth,9,M,3,
      """
    expect rows_of(run_matings(lines, "sire,dam\n6,8\n9,7\n6,4"))
      == ["6,8,6,8,3/8,37.50,", "9,7,9,7,1/32,3.13,", "6,4,6,4,3/8,37.50,"]
  })
}
