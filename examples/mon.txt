Skarv Bank Fisheries Arbitration

 1  INGRID BERG, sworn                   1     until noon.
 2  Cross-examination by MR OKAFOR       2  Q. Who kept the log?
 3  Q. Where did you set your nets?      3  A. I do not recall.
 4  A. On the Skarv Bank.                4  Q. When did you stop?
                Page 1                                  Page 3

 1  Q. Did you see the buoy?             1  A. We stopped at once
 2  A. I never saw any buoy.             2     and hauled the last net.
 3  Q. Why not?                          3  THE PRESIDENT: We adjourn.
 4  A. There was thick fog               4  (Adjourned.)
                Page 2                                  Page 4
