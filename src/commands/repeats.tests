// Retag, sale and death lines that are typed twice.
import server/scenarios { CommandResult }
import ../main { rows_of, run_matings, run_pedigree, with_program }

test "a sale that's typed twice doesn't remove the calf who takes the tag" with scenarios {
  with_program(() => {
    lines = """
      1990-01-01,purchase,7,M
      1990-01-01,purchase,12,F
      1995-04-01,sale,7,M
      1995-04-01,sale,7,M
      1995-04-01,birth,7,M,,12
      1998-03-01,birth,21,F,7,12
      """
    doubt = "sire tag 7 could mean animal 1 (line 2) or animal 3 (line 6)"
    expect run_pedigree(lines) == CommandResult {
      stdout: """
        id,sire_id,dam_id,sex,first_tag,last_tag,origin,date,line,note
        1,0,0,M,7,7,purchase,1990-01-01,2,
        2,0,0,F,12,12,purchase,1990-01-01,3,
        3,0,2,M,7,7,birth,1995-04-01,6,
        4,0,2,F,21,21,birth,1998-03-01,7,{doubt}

        """,
      stderr: "r:5: warning: repeats line 4\nr:7: warning: {doubt}\n",
    }

    expect rows_of(run_matings(lines, "sire,dam\n7,12"), exit_code: 4) == ["7,12,0,2,,,{doubt}"]
  })
}

test "a line that's typed twice shows no unrecorded animal" with scenarios {
  with_program(() => {
    run = run_pedigree("""
      1990-01-01,purchase,7,M
      1990-01-01,purchase,12,F
      1990-01-01,purchase,7,F
      1995-04-01,sale,7,M
      1995-04-01,sale,7,F
      1995-04-01,sale,7,M
      1996-01-01,retag,12,F,,,,13
      1996-01-01,retag,12,F,,,,13
      1996-05-01,purchase,7,F
      1998-03-01,birth,21,F,7,13
      1998-03-02,birth,22,F,7,7
      """)
    expect rows_of(run) == [
      "1,0,0,M,7,7,purchase,1990-01-01,2,",
      "2,0,0,F,12,13,purchase,1990-01-01,3,",
      "3,0,0,F,7,7,purchase,1990-01-01,4,",
      "4,0,0,F,7,7,purchase,1996-05-01,10,",
      "5,1,2,F,21,21,birth,1998-03-01,11,",
      "6,1,4,F,22,22,birth,1998-03-02,12,",
    ]
    expect run.stderr == "r:7: warning: repeats line 5\nr:9: warning: repeats line 8\n"
  })
}

test "after a retagging that's typed twice, a calf who took the tag may wear either"
    with scenarios {
  with_program(() => {
    run = run_pedigree("""
      1990-01-01,purchase,7,M
      1990-01-01,purchase,12,F
      1995-04-01,retag,7,M,,,,70
      1995-04-01,retag,7,M,,,,70
      1995-04-01,birth,7,M,,12
      1996-03-01,birth,20,F,70,12,natural
      1998-03-01,birth,21,F,7,12,natural
      1999-03-01,birth,22,F,70,12,natural
      """)
    expect rows_of(run) == [
      "1,0,0,M,7,70,purchase,1990-01-01,2,",
      "2,0,0,F,12,12,purchase,1990-01-01,3,",
      "3,0,2,M,7,7,birth,1995-04-01,6,",
      "4,1,2,F,20,20,birth,1996-03-01,7,",
      "5,3,2,F,21,21,birth,1998-03-01,8,",
      "6,0,2,F,22,22,birth,1999-03-01,9,"
        + "sire tag 70 could mean animal 1 (line 2) or animal 3 (line 6)",
    ]
    expect run.stderr.lines()[0] == "r:5: warning: repeats line 4"
  })
}
