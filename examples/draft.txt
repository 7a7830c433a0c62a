Ms Berg set her nets "about 2 miles outside the line" (Tr. 41:8-42:1), and she
was clear that "We did not fish in Zone A" (Tr. 42:4-5).

When the patrol boat signalled, the crew “were already hauling … the last net,
so we stopped at once” (page 43, line 8). A haul takes "about 40 minutes".

The Respondent has her saying "We did fish in Zone A" (Tr. 42:2-3), and that
there was "light fog until noon" (Tr. 45:2-3).
