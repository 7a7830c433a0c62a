Ms Berg pleaded "thick fog until noon" (Tr. Day 1 (Berg), 2:4-3:1).

Mr Dahl was clear: "We signalled twice" (Day 1, 3:2), and then "We boarded her
and sealed the hold" (Day 2/3/4). He put her "Two miles inside the zone" (Tr. 1:4).
