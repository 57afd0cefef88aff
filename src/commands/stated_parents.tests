// A facts file's sires and dams, for calves born in the herd.
import server/scenarios { CommandResult, read_file, run_command, write_file }
import ../helpers { facts_header }
import ../main { rows_of, run_each_command, run_matings, run_pedigree, with_example, with_program }

const two_bulls_tagged_7 = """
  1988-04-02,purchase,7,M
  1988-04-02,purchase,12,F
  1989-03-10,birth,20,F,7,12
  1992-05-01,sale,7
  1996-04-11,purchase,7,M
  1997-03-30,birth,22,F,7,20
  1998-04-04,birth,23,F,7,20,ai
  """

const sire_of_22 = "sire,22,1997-03-30,7,1996-04-11"

test "a stated sire settles one calf and no other, however often he's stated" with scenarios {
  with_program(() => {
    doubt = "sire tag 7 could mean animal 1 (line 2) or animal 4 (line 6)"
    stated_twice = "{sire_of_22}\n{sire_of_22.replace("sire", "Sire")}"
    expect run_pedigree(two_bulls_tagged_7, stated_twice) == CommandResult {
      stdout: """
        id,sire_id,dam_id,sex,first_tag,last_tag,origin,date,line,note
        1,0,0,M,7,7,purchase,1988-04-02,2,
        2,0,0,F,12,12,purchase,1988-04-02,3,
        3,1,2,F,20,20,birth,1989-03-10,4,
        4,0,0,M,7,7,purchase,1996-04-11,6,
        5,4,3,F,22,22,birth,1997-03-30,7,sire stated
        6,0,3,F,23,23,birth,1998-04-04,8,{doubt}

        """,
      stderr: "r:8: warning: {doubt}\n",
    }
  })
}

test "a stated sire counts in a coefficient" with scenarios {
  with_program(() => {
    proposals = "sire,dam,service\n7,22,natural\n7,23,natural"
    expect rows_of(run_matings(two_bulls_tagged_7, proposals, sire_of_22)) == [
      "7,22,4,5,1/4,25.00,",
      "7,23,4,6,0,0.00,could be higher: a parent tag of animal 6 is unresolved",
    ]
  })
}

test "facts can name an untagged animal, and overrule the birth line" with scenarios {
  with_program(() => {
    lines = """
      1990-04-01,purchase,5,M
      1990-04-01,purchase,5,F
      1990-04-01,purchase,6,M
      1991-01-25,birth,unknown,F,5,5
      1991-06-01,retag,unknown,F,,,,30
      1993-01-01,purchase,30,F
      1993-03-01,birth,31,M,6,30
      1994-03-01,birth,32,F,6,5,natural
      """
    stated = """
      sire,32,1994-03-01,5,1990-04-01
      dam,31,1993-03-01,Unknown,1991-01-25
      sire,unknown,1991-01-25,5,1990-04-01
      """
    run = run_pedigree(lines, stated)
    expect rows_of(run) == [
      "1,0,0,M,5,5,purchase,1990-04-01,2,",
      "2,0,0,F,5,5,purchase,1990-04-01,3,",
      "3,0,0,M,6,6,purchase,1990-04-01,4,",
      "4,1,2,F,UNKNOWN,30,birth,1991-01-25,5,sire stated",
      "5,0,0,F,30,30,purchase,1993-01-01,7,",
      "6,3,4,M,31,31,birth,1993-03-01,8,dam stated",
      "7,1,2,F,32,32,birth,1994-03-01,9,sire stated in place of animal 3",
    ]
    expect run.stderr.lines().last() == "r:9: warning: sire stated in place of animal 3"
  })
}

test "no fact makes a dam of a cow whom the count shows gone" with scenarios {
  with_program(() => {
    lines = """
      1990-01-01,purchase,5,F
      1991-01-01,purchase,5,F
      1992-09-01,sale,5
      1992-10-01,sale,5
      1992-10-01,birth,20,F,,5
      1992-10-02,birth,21,F,,5
      """
    stated = "dam,20,1992-10-01,5,1991-01-01\ndam,21,1992-10-02,5,1990-01-01"
    write_file("p.csv", "old")
    expect run_pedigree(lines, stated, each("", "--out p.csv")) == CommandResult {
      exit_code: 1,
      stderr: "f:3: error: animal 1 (line 2) can't be the dam: she was gone before the birth\n",
    }

    expect read_file("p.csv") == "old"
  })
}

test "a name that fits two calves is refused" with scenarios {
  with_program(() => {
    lines = """
      1990-01-01,purchase,1,M
      1990-01-01,purchase,10,F
      1990-01-01,purchase,11,F
      1992-03-01,birth,unknown,M,,10
      1992-03-01,birth,unknown,M,,11
      """
    expect run_matings(lines, "sire,dam\n1,10", "sire,unknown,1992-03-01,1,1990-01-01")
      == CommandResult {
        exit_code: 1,
        stderr: "f:2: error: tag UNKNOWN on 1992-03-01 could mean "
          + "animal 4 (line 5) or animal 5 (line 6)\n",
      }
  })
}

test "a facts file with no facts changes nothing" with scenarios {
  command = each("pedigree records.csv", "matings records.csv matings.csv")
  with_example(() => {
    write_file("f", facts_header)
    expect run_command("{command} --facts f") == run_command(command)
  })
}

test "the facts file has to be readable, and can't be overwritten" with scenarios {
  with_program(() => {
    expect run_each_command(two_bulls_tagged_7, sire_of_22, "--out f")
      == CommandResult { exit_code: 2, stderr: "herd: --out would overwrite the input f\n" }
    expect read_file("f") == facts_header + sire_of_22
    expect run_each_command(two_bulls_tagged_7, options: "--facts x")
      == CommandResult { exit_code: 2, stderr: "herd: x: no such file or folder\n" }
  })
}
