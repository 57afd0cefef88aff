date,event,tag,sex,sire,dam,service,new_tag
1988-04-02,purchase,7,M,,,,
1988-04-02,purchase,12,F,,,,
1989-03-10,birth,20,F,7,12,,
1991-10-01,sale,7,,,,,
1992-05-15,sale,12,,,,,
1992-06-01,retag,20,,,,,12
1994-03-22,birth,21,M,7,12,ai,
1996-04-11,purchase,7,M,,,,
1997-03-30,birth,22,F,7,12,,
1998-04-04,birth,23,F,7,12,natural,
