#!/usr/bin/env python3
# Condenses whole days of about 200 pages, so that the numbers of the sheets, the pages and the date
# come to carry on from a margin's last line, in any column. Checks that the built program, $PROGRAM,
# gives back every line and nothing else. An argument sets how many days to try.
import os
import random
import subprocess
import sys

PROSE = "the we net cod zone boat at dawn hauled miles tonnes page 2 12 25".split()
FIGURES = "tonnes cod haul".split() + [str(number) for number in range(1, 60)]
LABELS = [
    lambda page, width: f"Page {page}",
    lambda page, width: f"Page {page}".center(width),
    lambda page, width: f"Page {page}".rjust(width - 1),
    lambda page, width: f"{page:2}",
    lambda page, width: str(page).center(width),
    lambda page, width: str(page).rjust(width - 3),
    lambda page, width: str(page).rjust(width - 1),
]

# A "^" comes before the number that's put in or near the column of a margin.
RUNNING_TITLES = [
    "Northern Reporting    Sheet ^{sheet}    Day 2",
    "Northern Reporting    ^{sheet}    Day 2",
    "Northern Reporting    ^{sheet} (Pages {first} to {last})",
    "^{sheet} (Pages {first} to {last})",
    "^{sheet}",
    "- ^{sheet} -",
    "Sheet ^{sheet} of 52",
    "^{sheet}    Northern Reporting",
    "^{date} June 2026",
    "Day 2, ^{date} June 2026",
]


class Day:
    def __init__(self, seed):
        rng = self.rng = random.Random(seed)
        self.width = rng.choice([40, 50, 64])
        self.padding = rng.choice([2, 3, 5])
        self.vocabulary = rng.choice([PROSE, FIGURES])
        self.wrap_chance = rng.choice([0, 0, 0.02])
        self.spacing = rng.choice([[], [], [], [""]])
        self.label = rng.choice(LABELS)
        self.has_labels_below = rng.random() < 0.5
        self.tiers = rng.choice([[(0, 2), (1, 3)], [(0, 1), (2, 3)]])
        self.between_tiers = rng.choice([[], [""]])
        self.title = rng.choice(RUNNING_TITLES)
        self.title_column = rng.choice([0, self.width, self.width]) + rng.choice([-3, -2, -1, 0, 0, 1, 3])
        self.title_gap = [""] * rng.choice([0, 0, 1, 2])
        self.is_title_below = rng.random() < 0.75
        self.date = rng.choice([9, 26, 27, 30])
        self.expected = []

        lengths = [rng.choice([22, 25, 25, 25])] * rng.randint(190, 210)
        self.least_height = rng.choice([0, lengths[0] * (1 + len(self.spacing))])
        lengths[-1] = rng.randint(2, lengths[-1])
        pages = [(page, self.rows_of(page, length)) for page, length in enumerate(lengths, 1)]
        sheets = [self.sheet(at // 4 + 1, pages[at : at + 4]) for at in range(0, len(pages), 4)]
        self.text = rng.choice(["\f", "\f", ""]).join(sheets)

    def words(self):
        words = self.rng.choices(self.vocabulary, k=self.rng.randint(1, 12))
        while len(" ".join(words)) > self.width - self.padding - 6:
            words.pop()
        return " ".join(words)

    def rows_of(self, page, length):
        rows = []
        for line in range(1, length + 1):
            text = self.words() if self.rng.random() > 0.05 else ""
            rows.append(f"{line:2}" + " " * self.padding + text)
            if text and line < length and self.rng.random() < self.wrap_chance:
                rows.append(" " * (2 + self.padding) + self.words())
                text += rows[-1]
            rows += self.spacing
            if text:
                self.expected.append([f"{page}:{line}"] + text.split())
        return rows

    def panel(self, page, rows, height):
        rows, label = rows + [""] * (height - len(rows)), [self.label(page, self.width)]
        return rows + label if self.has_labels_below else label + rows

    def sheet(self, number, four):
        rows = []
        for tier in self.tiers:
            pair = [four[at] for at in tier if at < len(four)]
            if pair and rows:
                rows += self.between_tiers
            height = max([self.least_height] + [len(lines) for _, lines in pair])
            for row in zip(*(self.panel(page, lines, height) for page, lines in pair)):
                rows.append("".join(part.ljust(self.width) for part in row).rstrip())

        title = self.title.format(sheet=number, first=four[0][0], last=four[-1][0], date=self.date)
        title = " " * (self.title_column - title.index("^")) + title.replace("^", "")
        rows = rows + self.title_gap + [title] if self.is_title_below else [title] + self.title_gap + rows
        return "".join(row + "\n" for row in rows)


def unpack(text):
    command = [os.environ["PROGRAM"], "unpack", "-"]
    result = subprocess.run(command, input=text, capture_output=True, text=True)
    return result, [line.split() for line in result.stdout.splitlines() if line[:1].isdigit()]


if __name__ == "__main__":
    for seed in range(int(sys.argv[1]) if len(sys.argv) > 1 else 150):
        day = Day(seed)
        result, lines = unpack(day.text)
        if result.returncode != 0 or lines != day.expected:
            wrong = next((pair for pair in zip(lines + [None], day.expected + [None]) if pair[0] != pair[1]), None)
            sys.exit(f"seed {seed} was misread. Read and expected: {wrong}\n{result.stderr}")
