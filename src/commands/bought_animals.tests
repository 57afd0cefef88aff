// A bought animal's stated parents, which can move up in the pedigree or make a loop.
import server/scenarios { CommandResult, read_file, write_file }
import ../main { rows_of, run_each_command, run_matings, run_pedigree, with_program }

const calf_at_foot = """
  1990-04-01,purchase,1,M
  1990-04-01,purchase,13,F
  1992-05-01,purchase,12,F
  1992-05-01,purchase,40,M,1,13
  1994-03-01,birth,20,F,1,12
  1994-03-05,birth,21,F,40,13
  """

const dam_of_40 = "dam,40,1992-05-01,12,1992-05-01"

test "a calf that was bought at foot gets its stated dam, whichever line is first" with scenarios {
  with_program(() => {
    var lines = calf_at_foot.lines(), cow_line = 4, calf_line = 5
    if each(false, true) {
      lines.swap(2, 3)
      (cow_line, calf_line) = (5, 4)
    }

    expect run_pedigree(lines.join("\n"), dam_of_40) == CommandResult {
      stdout: """
        id,sire_id,dam_id,sex,first_tag,last_tag,origin,date,line,note
        1,0,0,M,1,1,purchase,1990-04-01,2,
        2,0,0,F,13,13,purchase,1990-04-01,3,
        3,0,0,F,12,12,purchase,1992-05-01,{cow_line},
        4,0,3,M,40,40,purchase,1992-05-01,{calf_line},dam stated
        5,1,3,F,20,20,birth,1994-03-01,6,
        6,4,2,F,21,21,birth,1994-03-05,7,

        """,
    }

    proposals = "sire,dam\n40,12\n40,20\n40,13"
    expect run_matings(lines.join("\n"), proposals, dam_of_40) == CommandResult {
      stdout: """
        sire,dam,sire_id,dam_id,inbreeding,percent,note
        40,12,4,3,1/4,25.00,
        40,20,4,5,1/8,12.50,
        40,13,4,2,0,0.00,

        """,
    }
  })
}

test "a bought animal's parents may be long gone, and pass on their gaps" with scenarios {
  with_program(() => {
    lines = """
      1990-04-01,purchase,1,M
      1990-04-01,purchase,12,F
      1990-04-01,purchase,13,F
      1992-03-01,birth,20,F,99,12
      1992-09-01,sale,20
      1993-03-01,birth,21,F,1,12
      1993-06-01,death,1
      1997-05-01,purchase,50,M
      """
    proposals = "sire,dam\n50,21\n50,12\n50,13"
    stated = "sire,50,1997-05-01,1,1990-04-01\ndam,50,1997-05-01,20,1992-03-01"
    gap = "could be higher: a parent tag of animal 4 is unresolved"
    expect rows_of(run_matings(lines, proposals, stated))
      == ["50,21,6,5,3/16,18.75,{gap}", "50,12,6,2,1/8,12.50,{gap}", "50,13,6,3,0,0.00,{gap}"]
  })
}

test "a bought animal's dam was 420 days old by its purchase, and its sire 510" with scenarios {
  with_program(() => {
    lines = """
      1993-01-01,birth,20,F
      1993-01-01,birth,21,M
      1993-07-01,sale,20
      1993-07-01,sale,21
      1994-02-24,purchase,60,F
      1994-02-25,purchase,61,F
      1994-05-25,purchase,62,F
      1994-05-26,purchase,63,F
      """
    (dam, sire) = ("dam,61,1994-02-25,20,1993-01-01", "sire,63,1994-05-26,21,1993-01-01")
    run = run_pedigree(lines, "{dam}\n{sire}")
    expect run.stderr == ""
    expect rows_of(run) == [
      "1,0,0,F,20,20,birth,1993-01-01,2,",
      "2,0,0,M,21,21,birth,1993-01-01,3,",
      "3,0,0,F,60,60,purchase,1994-02-24,6,",
      "4,0,1,F,61,61,purchase,1994-02-25,7,dam stated",
      "5,0,0,F,62,62,purchase,1994-05-25,8,",
      "6,2,0,F,63,63,purchase,1994-05-26,9,sire stated",
    ]
    expect run_pedigree(lines, "{dam}\ndam,60,1994-02-24,20,1993-01-01") == CommandResult {
      exit_code: 1,
      stderr: "f:3: error: animal 1 (line 2) can't be the dam: "
        + "she was under 420 days old when her calf was bought\n",
    }

    expect run_pedigree(lines, "sire,62,1994-05-25,21,1993-01-01\n{sire}") == CommandResult {
      exit_code: 1,
      stderr: "f:2: error: animal 2 (line 3) can't be the sire: "
        + "he was under 510 days old when his calf was bought\n",
    }
  })
}

test "a birth is named before a purchase, and two purchases can't be told apart" with scenarios {
  with_program(() => {
    lines = """
      1990-04-01,purchase,1,M
      1990-04-01,purchase,12,F
      1992-03-01,purchase,30,F
      1992-03-01,birth,30,M,,12
      1993-05-01,purchase,31,M
      1993-05-01,purchase,31,F
      2016-05-01,purchase,32,F
      """
    stated = "sire,30,1992-03-01,1,1990-04-01\ndam,32,2016-05-01,12,1990-04-01"
    expect rows_of(run_pedigree(lines, stated)) == [
      "1,0,0,M,1,1,purchase,1990-04-01,2,",
      "2,0,0,F,12,12,purchase,1990-04-01,3,",
      "3,0,0,F,30,30,purchase,1992-03-01,4,",
      "4,1,2,M,30,30,birth,1992-03-01,5,sire stated",
      "5,0,0,M,31,31,purchase,1993-05-01,6,",
      "6,0,0,F,31,31,purchase,1993-05-01,7,",
      "7,0,2,F,32,32,purchase,2016-05-01,8,dam stated",
    ]
    expect run_pedigree(lines, "sire,31,1993-05-01,1,1990-04-01") == CommandResult {
      exit_code: 1,
      stderr: "f:2: error: tag 31 on 1993-05-01 could mean animal 5 (line 6) or animal 6 (line 7)\n",
    }
  })
}

test "a bought heifer with stated parents is grown, and may be in calf" with scenarios {
  with_program(() => {
    lines = "1990-01-01,purchase,1,M\n1995-01-01,purchase,2,F\n1995-01-02,birth,3,F,1,2"
    expect rows_of(run_pedigree(lines, "sire,2,1995-01-01,1,1990-01-01"))[2]
      == `3,0,2,F,3,3,birth,1995-01-02,4,"sire tag 1 may be another herd's, `
        + `as the dam may have been bought in calf"`
  })
}

test "when a parent moves up, every note, warning and id uses the new numbers" with scenarios {
  with_program(() => {
    lines = """
      1990-01-01,purchase,7,M
      1990-01-01,purchase,8,M
      1990-01-01,purchase,12,F
      1991-01-01,purchase,7,M
      1993-01-01,birth,20,F,7,12
      1994-01-01,birth,21,F,8,12
      1995-01-01,purchase,13,F
      1996-01-01,sale,7
      """
    stated = "dam,7,1990-01-01,13,1995-01-01\nsire,21,1994-01-01,7,1990-01-01"
    choice = "could mean animal 2 (line 2) or animal 5 (line 5)"
    expect run_pedigree(lines, stated) == CommandResult {
      stdout: """
        id,sire_id,dam_id,sex,first_tag,last_tag,origin,date,line,note
        1,0,0,F,13,13,purchase,1995-01-01,8,
        2,0,1,M,7,7,purchase,1990-01-01,2,dam stated
        3,0,0,M,8,8,purchase,1990-01-01,3,
        4,0,0,F,12,12,purchase,1990-01-01,4,
        5,0,0,M,7,7,purchase,1991-01-01,5,
        6,0,4,F,20,20,birth,1993-01-01,6,sire tag 7 {choice}
        7,2,4,F,21,21,birth,1994-01-01,7,sire stated in place of animal 3

        """,
      stderr: """
        r:5: warning: tag 7 may still be worn by animal 2 (line 2)
        r:6: warning: sire tag 7 {choice}
        r:7: warning: sire stated in place of animal 3
        r:9: warning: tag 7 {choice}, so any of them may still be wearing it

        """,
    }

    proposals = "sire,dam,sire_id\n7,13,2\n7,13,1\n7,13\n7,20,2"
    expect rows_of(run_matings(lines, proposals, stated), exit_code: 4) == [
      "7,13,2,1,1/4,25.00,",
      "7,13,0,1,,,animal 1 isn't a male that has worn tag 7",
      "7,13,0,1,,,sire tag 7 {choice}",
      "7,20,2,6,0,0.00,could be higher: a parent tag of animal 6 is unresolved",
    ]
  })
}

test "a gap is passed on by a parent that was bought after its calf" with scenarios {
  with_program(() => {
    lines = """
      1990-01-01,purchase,1,M
      1990-01-01,purchase,2,F
      1990-02-01,birth,3,F,,99
      1995-01-01,purchase,4,F
      """
    stated = "dam,1,1990-01-01,4,1995-01-01\ndam,4,1995-01-01,3,1990-02-01"
    expect rows_of(run_matings(lines, "sire,dam\n1,2", stated))[0]
      == "1,2,3,4,0,0.00,could be higher: a parent tag of animal 1 is unresolved"
  })
}

test "facts that make an animal its own ancestor stop either command" with scenarios {
  with_program(() => {
    write_file("p.csv", "old")
    stated = "{dam_of_40}\nsire,12,1992-05-01,40,1992-05-01"
    expect run_each_command(calf_at_foot, stated, "--out p.csv") == CommandResult {
      exit_code: 1,
      stderr: """
        f:2: error: animal 3 (line 4) can't be the dam: animal 4 (line 5) would be its own ancestor
        f:3: error: animal 4 (line 5) can't be the sire: animal 3 (line 4) would be its own ancestor

        """,
    }

    expect read_file("p.csv") == "old"
  })
}

const late_arrivals = """
  1990-01-01,purchase,7,M
  1990-01-01,purchase,12,F
  1991-01-01,purchase,7,M
  1993-03-01,birth,20,F,7,12
  1995-01-01,purchase,30,F
  1996-01-01,purchase,40,M
  """

const dam_and_grandsire_of_12 = "dam,12,1990-01-01,30,1995-01-01\nsire,30,1995-01-01,40,1996-01-01"

test "a dam who moves up brings her own sire, in the pedigree and in matings" with scenarios {
  with_program(() => {
    run = run_pedigree(late_arrivals, dam_and_grandsire_of_12)
    expect rows_of(run) == [
      "1,0,0,M,7,7,purchase,1990-01-01,2,",
      "2,0,0,M,40,40,purchase,1996-01-01,7,",
      "3,2,0,F,30,30,purchase,1995-01-01,6,sire stated",
      "4,0,3,F,12,12,purchase,1990-01-01,3,dam stated",
      "5,0,0,M,7,7,purchase,1991-01-01,4,",
      "6,0,4,F,20,20,birth,1993-03-01,5,"
        + "sire tag 7 could mean animal 1 (line 2) or animal 5 (line 4)",
    ]
    expect run.stderr.lines()[0] == "r:4: warning: tag 7 may still be worn by animal 1 (line 2)"

    proposals = "sire,dam,sire_id,dam_id\n40,12,,\n40,20,2,6\n7,12,5,\n7,12,3,"
    mated = run_matings(late_arrivals, proposals, dam_and_grandsire_of_12)
    expect rows_of(mated, exit_code: 4) == [
      "40,12,2,4,1/8,12.50,",
      "40,20,2,6,1/16,6.25,could be higher: a parent tag of animal 6 is unresolved",
      "7,12,5,4,0,0.00,",
      "7,12,0,4,,,animal 3 isn't a male that has worn tag 7",
    ]
    expect mated.stderr.lines().last() == "m:5: warning: animal 3 isn't a male that has worn tag 7"
  })
}

test "a loop through a birth line is refused, with the numbers of no facts" with scenarios {
  with_program(() => {
    stated = "{dam_and_grandsire_of_12}\ndam,30,1995-01-01,20,1993-03-01"
    expect run_each_command(late_arrivals, stated) == CommandResult {
      exit_code: 1,
      stderr: """
        f:2: error: animal 5 (line 6) can't be the dam: animal 2 (line 3) would be its own ancestor
        f:4: error: animal 4 (line 5) can't be the dam: animal 5 (line 6) would be its own ancestor

        """,
    }
  })
}
