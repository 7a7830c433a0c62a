#!/usr/bin/env python3
# Condenses random transcripts in many layouts, with testimony that's full of small numbers, and
# checks that the built program, $PROGRAM, gives every line back. An argument sets how many to try.
import random
import textwrap

from condensed import TIER_ORDERS, Copy, expect_every_line_back

WORDS = "the we net cod zone boat at dawn hauled miles tonnes page 1 2 3 4 5 7 12 14 25".split()
LABELS = [
    lambda page, width: f"Page {page}",
    lambda page, width: f"Page {page}".rjust(width - 3),
    lambda page, width: f"Page {page}".center(width),
    lambda page, width: str(page).center(width),
    lambda page, width: str(page).rjust(width - 3),
]


class ShortCopy(Copy):
    def __init__(self, seed):
        rng = random.Random(seed)
        super().__init__(rng)
        self.width = rng.choice([36, 50, 64])
        self.padding = rng.choice([2, 3, 5])
        self.jitter = rng.choice([0, 0, 1])
        self.wrap_chance = rng.choice([0, 0, 0.05])
        self.label = rng.choice(LABELS)
        self.has_labels_below = rng.random() < 0.5
        self.tiers = rng.choice(TIER_ORDERS)

        lengths = [rng.choice([6, 10, 25])] * rng.randint(1, 9)
        if rng.random() < 0.4:
            lengths[-1] = rng.randint(2, lengths[-1])
        numbered = enumerate(lengths, rng.choice([1, 5, 21, 98]))
        pages = [(page, self.rows_of(page, length)) for page, length in numbered]
        self.least_height = rng.choice([0, lengths[0]])  # a short page's number may be at the foot
        self.form_feed = rng.choice(["\f", "\f", ""])
        self.text = "".join(self.sheet(pages[at : at + 4]) for at in range(0, len(pages), 4))

    def words(self):
        text = " ".join(self.rng.choices(WORDS, k=self.rng.randint(1, 12)))
        return textwrap.shorten(text, self.width - self.padding - 6, placeholder="")

    def margin(self, line):
        return " " * self.rng.randint(0, self.jitter) + super().margin(line)

    def sheet(self, four):
        rows = ["Hearing, Day 1", ""]
        for tier in self.tiers_of(four):
            rows += tier + [""]
        return "\n".join(rows + ["Sheet 2", self.form_feed])


expect_every_line_back(ShortCopy, 1000)
