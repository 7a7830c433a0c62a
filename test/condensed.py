# What layouts.py and long_copies.py share: printing random pages four to a sheet, and checking that
# the built program, $PROGRAM, gives every line back and nothing else.
import os
import subprocess
import sys

# Which of a sheet's four pages are side by side, if they run down the sheet or across it.
TIER_ORDERS = [[(0, 2), (1, 3)], [(0, 1), (2, 3)]]


class Copy:
    """A kind of copy draws its own layout, and sets `text` to what's printed.

    The layout is `width`, `padding`, `wrap_chance`, `label`, `has_labels_below`, `tiers` and
    `least_height`, with `words()` for a line's text. `expected` gets each line that has any.
    """

    blank_chance = 0.1
    jitter = 0  # how many columns a line's number may stray
    spacing = []  # the rows after each line

    def __init__(self, rng):
        self.rng = rng
        self.expected = []

    def margin(self, line):
        return f"{line:2}"

    def rows_of(self, page, length):
        rows = []
        for line in range(1, length + 1):
            text = self.words() if self.rng.random() > self.blank_chance else ""
            rows.append(self.margin(line) + " " * self.padding + text)
            if text and line < length and self.rng.random() < self.wrap_chance:
                rows.append(" " * (2 + self.padding + self.jitter) + self.words())
                text += rows[-1]
            rows += self.spacing
            if text:
                self.expected.append([f"{page}:{line}"] + text.split())
        return rows

    def panel(self, page, rows, height):
        rows, label = rows + [""] * (height - len(rows)), [self.label(page, self.width)]
        return rows + label if self.has_labels_below else label + rows

    def tiers_of(self, four):
        """The rows of each tier of a sheet. The last sheet's second tier may have none."""
        for tier in self.tiers:
            pair = [four[at] for at in tier if at < len(four)]
            height = max([self.least_height] + [len(rows) for _, rows in pair])
            panels = [self.panel(page, rows, height) for page, rows in pair]
            yield ["".join(part.ljust(self.width) for part in row).rstrip() for row in zip(*panels)]


def expect_every_line_back(copy_for_seed, usual_count):
    """Tries as many copies as the script's argument says, or else the usual count."""
    for seed in range(int(sys.argv[1]) if len(sys.argv) > 1 else usual_count):
        copy = copy_for_seed(seed)
        command = [os.environ["PROGRAM"], "unpack", "-"]
        result = subprocess.run(command, input=copy.text, capture_output=True, text=True)
        lines = [line.split() for line in result.stdout.splitlines() if line[:1].isdigit()]
        if result.returncode != 0 or lines != copy.expected:
            pairs = zip(lines + [None], copy.expected + [None])
            wrong = next((pair for pair in pairs if pair[0] != pair[1]), None)
            sys.exit(f"{copy.text}\n{result.stderr}seed {seed} was misread. Read and expected: {wrong}")
