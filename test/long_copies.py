#!/usr/bin/env python3
# Condenses copies of about 200 pages, so that the numbers of the sheets, the pages and the date
# come to carry on from a margin's last line, in any column. Checks that the built program, $PROGRAM,
# gives back every line and nothing else. An argument sets how many to try.
import random

from condensed import TIER_ORDERS, Copy, expect_every_line_back

PROSE = "the we net cod zone boat at dawn hauled miles tonnes page 2 12 25".split()
FIGURES = "tonnes cod haul".split() + [str(number) for number in range(1, 60)]
LABELS = [
    lambda page, width: f"Page {page}",
    lambda page, width: f"Page {page}".center(width),
    lambda page, width: f"Page {page}".rjust(width - 1),
    lambda page, width: f"{page:2}",
    lambda page, width: str(page).center(width),
    lambda page, width: str(page).rjust(width - 3),
    lambda page, width: str(page).rjust(width - 1),
]

# A "^" comes before the number that's put in or near the column of a margin.
RUNNING_TITLES = [
    "Northern Reporting    Sheet ^{sheet}    Day 2",
    "Northern Reporting    ^{sheet}    Day 2",
    "Northern Reporting    ^{sheet} (Pages {first} to {last})",
    "^{sheet} (Pages {first} to {last})",
    "^{sheet}",
    "- ^{sheet} -",
    "Sheet ^{sheet} of 52",
    "^{sheet}    Northern Reporting",
    "^{date} June 2026",
    "Day 2, ^{date} June 2026",
]


class LongCopy(Copy):
    blank_chance = 0.05

    def __init__(self, seed):
        rng = random.Random(seed)
        super().__init__(rng)
        self.width = rng.choice([40, 50, 64])
        self.padding = rng.choice([2, 3, 5])
        self.vocabulary = rng.choice([PROSE, FIGURES])
        self.wrap_chance = rng.choice([0, 0, 0.02])
        self.spacing = rng.choice([[], [], [], [""]])
        self.label = rng.choice(LABELS)
        self.has_labels_below = rng.random() < 0.5
        self.tiers = rng.choice(TIER_ORDERS)
        self.between_tiers = rng.choice([[], [""]])
        self.title = rng.choice(RUNNING_TITLES)
        self.title_column = rng.choice([0, self.width, self.width]) + rng.choice([-3, -2, -1, 0, 0, 1, 3])
        self.title_gap = [""] * rng.choice([0, 0, 1, 2])
        self.is_title_below = rng.random() < 0.75
        self.date = rng.choice([9, 26, 27, 30])

        lengths = [rng.choice([22, 25, 25, 25])] * rng.randint(190, 210)
        self.least_height = rng.choice([0, lengths[0] * (1 + len(self.spacing))])
        lengths[-1] = rng.randint(2, lengths[-1])
        pages = [(page, self.rows_of(page, length)) for page, length in enumerate(lengths, 1)]
        sheets = [self.sheet(at // 4 + 1, pages[at : at + 4]) for at in range(0, len(pages), 4)]
        self.text = rng.choice(["\f", "\f", ""]).join(sheets)

    def words(self):
        words = self.rng.choices(self.vocabulary, k=self.rng.randint(1, 12))
        while len(" ".join(words)) > self.width - self.padding - 6:
            words.pop()
        return " ".join(words)

    def sheet(self, number, four):
        top, bottom = self.tiers_of(four)
        rows = top + self.between_tiers + bottom if bottom else top
        title = self.title.format(sheet=number, first=four[0][0], last=four[-1][0], date=self.date)
        title = " " * (self.title_column - title.index("^")) + title.replace("^", "")
        rows = rows + self.title_gap + [title] if self.is_title_below else [title] + self.title_gap + rows
        return "".join(row + "\n" for row in rows)


expect_every_line_back(LongCopy, 150)
