#!/usr/bin/env python3
# Condenses random transcripts in many layouts, with testimony that's full of small numbers, and
# checks that the built program, $PROGRAM, gives every line back. An argument sets how many to try.
import os
import random
import subprocess
import sys
import textwrap

WORDS = "the we net cod zone boat at dawn hauled miles tonnes page 1 2 3 4 5 7 12 14 25".split()
LABELS = [
    lambda page, width: f"Page {page}",
    lambda page, width: f"Page {page}".rjust(width - 3),
    lambda page, width: f"Page {page}".center(width),
    lambda page, width: str(page).center(width),
    lambda page, width: str(page).rjust(width - 3),
]


class Copy:
    def __init__(self, seed):
        rng = self.rng = random.Random(seed)
        self.width = rng.choice([36, 50, 64])
        self.padding = rng.choice([2, 3, 5])
        self.jitter = rng.choice([0, 0, 1])
        self.wrap_chance = rng.choice([0, 0, 0.05])
        self.label = rng.choice(LABELS)
        self.has_labels_below = rng.random() < 0.5
        self.tiers = rng.choice([[(0, 2), (1, 3)], [(0, 1), (2, 3)]])
        self.expected = []

        lengths = [rng.choice([6, 10, 25])] * rng.randint(1, 9)
        if rng.random() < 0.4:
            lengths[-1] = rng.randint(2, lengths[-1])
        numbered = enumerate(lengths, rng.choice([1, 5, 21, 98]))
        pages = [(page, self.rows_of(page, length)) for page, length in numbered]
        self.least_height = rng.choice([0, lengths[0]])  # a short page's number may be at the foot
        self.form_feed = rng.choice(["\f", "\f", ""])
        self.text = "".join(self.sheet(pages[at : at + 4]) for at in range(0, len(pages), 4))

    def words(self):
        text = " ".join(self.rng.choices(WORDS, k=self.rng.randint(1, 12)))
        return textwrap.shorten(text, self.width - self.padding - 6, placeholder="")

    def rows_of(self, page, length):
        rows = []
        for line in range(1, length + 1):
            text = self.words() if self.rng.random() > 0.1 else ""
            rows.append(" " * self.rng.randint(0, self.jitter) + f"{line:2}" + " " * self.padding + text)
            if text and line < length and self.rng.random() < self.wrap_chance:
                rows.append(" " * (2 + self.padding + self.jitter) + self.words())
                text += rows[-1]
            if text:
                self.expected.append([f"{page}:{line}"] + text.split())
        return rows

    def panel(self, page, rows, height):
        rows, label = rows + [""] * (height - len(rows)), [self.label(page, self.width)]
        return rows + label if self.has_labels_below else label + rows

    def sheet(self, four):
        printed = "Hearing, Day 1\n\n"
        for tier in self.tiers:
            pair = [four[at] for at in tier if at < len(four)]
            height = max([self.least_height] + [len(rows) for _, rows in pair])
            for row in zip(*(self.panel(page, rows, height) for page, rows in pair)):
                printed += "".join(part.ljust(self.width) for part in row).rstrip() + "\n"
            printed += "\n"
        return printed + "Sheet 2\n" + self.form_feed


for seed in range(int(sys.argv[1]) if len(sys.argv) > 1 else 1000):
    copy = Copy(seed)
    command = [os.environ["PROGRAM"], "unpack", "-"]
    result = subprocess.run(command, input=copy.text, capture_output=True, text=True)
    lines = [line.split() for line in result.stdout.splitlines() if line[:1].isdigit()]
    if result.returncode != 0 or lines != copy.expected:
        sys.exit(f"seed {seed} was misread:\n{copy.text}\n{result.stdout}{result.stderr}")
