Skarv Bank Fisheries Arbitration

 1  OLE DAHL, sworn                      1  Q. What did you do?
 2  Examination by MS LINDQVIST          2  A. We signalled twice.
 3  Q. Where was the Havbris?            3  Q. And then?
 4  A. Two miles inside the zone.        4  A. We boarded her
                Page 1                                  Page 3

 1  Q. Did you see the buoy?             1     and sealed the hold.
 2  A. I never saw the buoy.             2  Q. Thank you.
 3  Q. Who took the position?            3  THE PRESIDENT: That is all.
 4  A. I do not recall.                  4  (Adjourned.)
                Page 2                                  Page 4
