Ms Berg was clear that "We did not fish in Zone A" (Tr. 42:4-5).
She said that there was "light fog until noon" (Tr. 45:2-3).
