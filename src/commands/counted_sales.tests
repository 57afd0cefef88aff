// Sales and deaths that could mean several animals, and the count that shows them all gone.
import server/scenarios { CommandResult }
import ../main { rows_of, run_matings, run_pedigree, with_program }

test "two sales of a tag that two cows wear show that both are gone" with scenarios {
  with_program(() => {
    lines = """
      1990-01-01,purchase,1,M
      1990-01-01,purchase,5,F
      1992-03-01,birth,5,F,1,5
      1992-09-01,sale,5
      1992-10-01,sale,5
      1993-03-01,birth,20,F,,5
      1995-01-01,purchase,5,F
      1997-03-01,birth,21,F,1,5
      """
    expect rows_of(run_pedigree(lines)) == [
      "1,0,0,M,1,1,purchase,1990-01-01,2,",
      "2,0,0,F,5,5,purchase,1990-01-01,3,",
      "3,1,2,F,5,5,birth,1992-03-01,4,",
      "4,0,0,F,20,20,birth,1993-03-01,7,dam tag 5 fits no female at the time",
      "5,0,0,F,5,5,purchase,1995-01-01,8,",
      "6,1,5,F,21,21,birth,1997-03-01,9,",
    ]
  })
}

test "a bull's certain death shows that the cow was sold, and his semen remains" with scenarios {
  with_program(() => {
    lines = """
      1990-01-01,purchase,5,M
      1990-01-01,purchase,5,F
      1992-03-01,birth,20,F,5,5
      1992-09-01,sale,5
      1993-02-01,death,5,M
      1994-01-01,purchase,5,F
      1996-03-01,birth,21,F,5,5,ai
      """
    expect rows_of(run_pedigree(lines)) == [
      "1,0,0,M,5,5,purchase,1990-01-01,2,",
      "2,0,0,F,5,5,purchase,1990-01-01,3,",
      "3,1,2,F,20,20,birth,1992-03-01,4,",
      "4,0,0,F,5,5,purchase,1994-01-01,7,",
      "5,1,4,F,21,21,birth,1996-03-01,8,",
    ]
  })
}

test "a sale that may have been typed twice counts once" with scenarios {
  with_program(() => {
    lines = """
      1990-01-01,purchase,1,M
      1990-01-01,purchase,5,F
      1991-01-01,purchase,5,F
      1992-09-01,sale,5
      1992-09-01,sale,5
      1995-01-01,purchase,5,F
      1997-03-01,birth,21,F,1,5
      """
    expect rows_of(run_pedigree(lines)) == [
      "1,0,0,M,1,1,purchase,1990-01-01,2,",
      "2,0,0,F,5,5,purchase,1990-01-01,3,",
      "3,0,0,F,5,5,purchase,1991-01-01,4,",
      "4,0,0,F,5,5,purchase,1995-01-01,7,",
      "5,1,0,F,21,21,birth,1997-03-01,8,"
        + "dam tag 5 could mean animal 2 (line 3) or animal 3 (line 4) or animal 4 (line 7)",
    ]
  })
}

test "a group is gone under every tag that it may wear, for matings too" with scenarios {
  with_program(() => {
    lines = """
      1990-01-01,purchase,1,M
      1990-01-01,purchase,9,F
      1990-01-01,purchase,5,F
      1991-01-01,purchase,5,F
      1992-01-01,retag,5,,,,,6
      1992-09-01,sale,5
      1993-01-01,death,6
      1994-03-01,birth,5,F,1,9
      1995-03-01,birth,6,F,,9
      """
    expect run_matings(lines, "sire,dam\n1,5\n1,6") == CommandResult {
      stdout: "sire,dam,sire_id,dam_id,inbreeding,percent,note\n"
        + "1,5,1,5,1/4,25.00,\n"
        + "1,6,1,6,0,0.00,\n",
    }
  })
}

test "a group that has grown counts the earlier lines too" with scenarios {
  with_program(() => {
    lines = """
      1990-01-01,purchase,5,F
      1990-06-01,purchase,5,F
      1991-01-01,sale,5
      1991-06-01,purchase,5,F
      1992-01-01,sale,5
      1993-03-01,birth,20,M,,5
      1994-01-01,death,5
      1994-06-01,purchase,5,F
      1996-03-01,birth,21,M,,5
      """
    expect rows_of(run_pedigree(lines)) == [
      "1,0,0,F,5,5,purchase,1990-01-01,2,",
      "2,0,0,F,5,5,purchase,1990-06-01,3,",
      "3,0,0,F,5,5,purchase,1991-06-01,5,",
      "4,0,0,M,20,20,birth,1993-03-01,7,"
        + "dam tag 5 could mean animal 1 (line 2) or animal 2 (line 3) or animal 3 (line 5)",
      "5,0,0,F,5,5,purchase,1994-06-01,9,",
      "6,0,5,M,21,21,birth,1996-03-01,10,",
    ]
  })
}
