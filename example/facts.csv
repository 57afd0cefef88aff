fact,tag,date,parent_tag,parent_date
semen,7,1988-04-02,,
sire,22,1997-03-30,7,1996-04-11
