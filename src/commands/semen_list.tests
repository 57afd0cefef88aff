// A facts file's list of the bulls whose semen was stored.
import server/scenarios
import ../main { rows_of, run_matings, run_pedigree, with_program }

const three_bulls_sold = """
  1988-04-02,purchase,7,M
  1988-04-02,purchase,8,M
  1988-04-02,purchase,9,M
  1988-04-02,purchase,12,F
  1989-03-10,birth,20,F,7,12
  1992-05-01,sale,7
  1992-05-01,sale,8
  1992-05-01,sale,9
  1993-03-01,birth,21,M,9,12,ai
  1994-04-11,purchase,7,M
  1994-04-11,purchase,8,M
  1995-03-30,birth,22,F,7,20,ai
  1996-03-30,birth,23,F,8,20
  1997-03-30,birth,24,F,8,20,natural
  1998-03-30,birth,25,F,9,20,ai
  """

test "of the bulls that are long gone, only a listed or a stated one is a sire" with scenarios {
  with_program(() => {
    stated = "semen,8,1988-04-02\nsire,21,1993-03-01,9,1988-04-02"
    expect rows_of(run_pedigree(three_bulls_sold, stated)) == [
      "1,0,0,M,7,7,purchase,1988-04-02,2,",
      "2,0,0,M,8,8,purchase,1988-04-02,3,",
      "3,0,0,M,9,9,purchase,1988-04-02,4,",
      "4,0,0,F,12,12,purchase,1988-04-02,5,",
      "5,1,4,F,20,20,birth,1989-03-10,6,",
      "6,3,4,M,21,21,birth,1993-03-01,10,sire stated",
      "7,0,0,M,7,7,purchase,1994-04-11,11,",
      "8,0,0,M,8,8,purchase,1994-04-11,12,",
      "9,7,5,F,22,22,birth,1995-03-30,13,",
      "10,0,5,F,23,23,birth,1996-03-30,14,sire tag 8 could mean animal 2 (line 3) or animal 8 (line 12)",
      "11,8,5,F,24,24,birth,1997-03-30,15,",
      "12,0,5,F,25,25,birth,1998-03-30,16,sire tag 9 fits no male at the time",
    ]
  })
}

test "with no stored semen, a bull who has left can only be mated by his id" with scenarios {
  with_program(() => {
    proposals = "sire,dam,service,sire_id\n7,22,ai\n8,23\n7,20,,1\n9,20,ai"
    expect rows_of(run_matings(three_bulls_sold, proposals, "semen"), exit_code: 4) == [
      "7,22,7,9,1/4,25.00,",
      "8,23,8,10,1/4,25.00,",
      "7,20,1,5,1/4,25.00,",
      "9,20,0,5,,,sire tag 9 fits no available male",
    ]
  })
}

test "a listed bull and an unrecorded one are still available for a mating" with scenarios {
  with_program(() => {
    proposals = "sire,dam,service\n9,12,ai\n9,12,natural\n7,12,ai"
    lines = three_bulls_sold + "\n1980-01-01,sale,7"
    expect rows_of(run_matings(lines, proposals, "semen,9,1988-04-02"), exit_code: 4) == [
      "9,12,3,4,0,0.00,",
      "9,12,0,4,,,sire tag 9 fits no available male",
      "7,12,0,4,,,sire tag 7 could mean animal 7 (line 11) or an unrecorded animal (line 17)",
    ]
  })
}
