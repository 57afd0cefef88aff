sire,dam,service,sire_id
21,12,,
7,12,natural,
7,23,ai,1
