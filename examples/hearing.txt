Skarv Bank Fisheries Arbitration                        Day 2, 9 June 2026

                             Page 41  |                              Page 43
 1  INGRID BERG, affirmed             |  1  Q. Did the patrol boat order
 2  Cross-examination by MR OKAFOR    |  2     you to stop?
 3  Q. You were master of the         |  3  MS LINDQVIST: Objection. That
 4     Havbris in March 2024?         |  4     was asked yesterday.
 5  A. I was.                         |  5  THE PRESIDENT: The witness may
 6  Q. Where did you set your nets    |  6     answer.
 7     on the morning of the 14th?    |  7  A. It signalled twice, and we
 8  A. On the Skarv Bank, about       |  8     were already hauling --
--------------------------------------+--------------------------------------
                             Page 42  |                              Page 44
 1     2 miles outside the line.      |  1  THE INTERPRETER: More slowly,
 2     We did not fish in Zone        |  2     please.
 3     A. We never have.              |  3  A. -- the last net, so we
 4  Q. What did you land?             |  4     stopped at once.
 5  A. My log for that trip says:     |  5  THE PRESIDENT: How long does it
 6     Haul 1       6 tonnes          |  6     take to haul a net?
 7     Haul 2       7 tonnes          |  7  A. About 40 minutes.
 8     and nothing after that.        |  8  (Short break.)
--------------------------------------+--------------------------------------
11 (Pages 41 to 44)
Skarv Bank Fisheries Arbitration                        Day 2, 9 June 2026

                             Page 45  |
 1  Q. Did you see the marker buoy?   |
 2  A. No. There was thick fog        |
 3     until noon.                    |
 4  MR OKAFOR: No more questions.     |
 5  (The witness withdrew.)           |
 6                                    |
 7                                    |
 8                                    |
--------------------------------------+--------------------------------------
12 (Page 45)
