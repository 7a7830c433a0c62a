#!/usr/bin/env python3
# Condenses a hearing of 2,000 pages, and checks that the built program, $PROGRAM, unpacks every
# line of it and corrects a draft's 300 citations, also when the hearing is cut into 99 days.
import os
import random
import subprocess
import textwrap

PAGES, LINES, WIDTH = 2000, 25, 58
WORDS = "the we net cod zone boat at dawn hauled miles tonnes log patrol 1 2 3 7 12 14 25 40".split()
rng = random.Random(1)


def speech(tag, end):
    words = " ".join(rng.choices(WORDS, k=rng.randint(3, 60)))
    return textwrap.wrap(f"{tag} Well, {words}{end}", WIDTH - 6, subsequent_indent="   ")


lines = []
while len(lines) < PAGES * LINES:
    lines += speech("Q.", "?")
    if rng.random() < 0.1:
        lines.append("MS DAHL: Objection.")
    lines += speech("A.", ".")
del lines[PAGES * LINES:]


def place(index):
    return f"{index // LINES + 1}:{index % LINES + 1}"


def panel(page):
    numbered = [f"{line + 1:2}  {lines[page * LINES + line]}" for line in range(LINES)]
    return numbered + [str(page + 1).center(WIDTH)]


def sheet(first):
    rows = ["Fisheries Arbitration, Day 1", ""]
    for left in (first, first + 1):
        rows += [a.ljust(WIDTH) + b for a, b in zip(panel(left), panel(left + 2))] + [""]
    return "\n".join(rows + [f"{first // 4 + 1} (Pages {first + 1} to {first + 4})", ""])


def run(*arguments, exit_code, timeout=None):
    command = [os.environ["PROGRAM"], *arguments]
    result = subprocess.run(command, capture_output=True, text=True, timeout=timeout)
    assert (result.returncode, result.stderr) == (exit_code, ""), (result.returncode, result.stderr)
    return result.stdout


def save(name, text):
    with open(name, "w") as file:
        file.write(text)


expected = [[place(index)] + line.split() for index, line in enumerate(lines)]
for separator in ("", "\f"):
    save("hearing", separator.join(sheet(first) for first in range(0, PAGES, 4)))
    unpacked = run("unpack", "hearing", exit_code=0).splitlines()
    assert [line.split() for line in unpacked if line[:1].isdigit()] == expected

turn_count = sum(not line.startswith(" ") for line in lines)
assert len(run("turns", "hearing", exit_code=0).splitlines()) == turn_count

# Each quotation is a whole line that ends a page and the line after it. Some are misquoted.
starts = [
    index
    for index in range(LINES - 1, len(lines) - 1, LINES)
    if lines[index].startswith(" ") and lines[index + 1].startswith(" ")
][:350]
quoted = [f"{lines[index]} {lines[index + 1]}".split() for index in starts]
misquoted = "".join(f'"{" ".join(words[:4] + ["never"] + words[4:])}"\n' for words in quoted[300:])
faithful = [(" ".join(words), index) for words, index in zip(quoted[:300], starts)]
save("draft", "".join(f'"{text}" (Tr. 1:1)\n' for text, _ in faithful) + misquoted)
report = run("check", "hearing", "draft", "--corrected", "out", exit_code=1)
assert report.endswith("350 quotations: 300 corrected, 50 misquoted\n"), report[-200:]
right = "".join(f'"{text}" (Tr. {place(index)}-{place(index + 1)})\n' for text, index in faithful)
with open("out") as file:
    assert file.read() == right + misquoted

# The same words, each cited by an "Id." that stands for a wrong place, after a long run of others.
opening = "See Tr. 1:1. " + "She went on. Id. She ended (ibid., 1:1). " * 10000
save("draft", opening + "".join(f'She said "{text}" Id.\n' for text, _ in faithful))
command = [os.environ["PROGRAM"], "check", "hearing", "draft", "--corrected", "out"]
result = subprocess.run(command, capture_output=True, text=True)
assert result.stdout.endswith("300 quotations: 300 corrected\n"), result.stdout[-200:]
assert result.stderr.count("goes with no quotation") == 20001
with open("out") as file:
    assert file.read() == opening + "".join(
        f'She said "{text}" Id. at {place(index)}-{place(index + 1)}.\n' for text, index in faithful
    )

# Each follows a paraphrase with its own citation, after a long table of places that look like times.
opening = "She left at Tr. 10:15\n" * 20000 + "\n"
sentence = 'She left (Tr. 1:1), saying "{}" (Berg, Tr. {}).\n'
save("draft", opening + "".join(sentence.format(text, "1:2") for text, _ in faithful[:50]))
result = subprocess.run(command, capture_output=True, text=True, timeout=30)
assert result.stdout.endswith("50 quotations: 50 corrected\n"), result.stdout[-200:]
with open("out") as file:
    assert file.read() == opening + "".join(
        sentence.format(text, f"{place(index)}-{place(index + 1)}") for text, index in faithful[:50]
    )

# Each is cited to a declaration or a deposition, after a long run of others.
sources = ["Berg Decl. 6:12", "Berg Dep. Tr. 45:1-2", "Holm et al. 2019:45"]
draft = "".join(f"She left ({source}).\n" for source in sources * 7000)
draft += "".join(f'"{text}" ({sources[index % 3]}).\n' for text, index in faithful)
save("draft", draft)
result = subprocess.run(command, capture_output=True, text=True, timeout=30)
assert result.stdout.endswith("300 quotations: 300 located\n"), result.stdout[-200:]
assert result.stderr.count("another document's page") == 21300
with open("out") as file:
    assert file.read() == draft

# The same words, where the citation may be for the rest of the sentence and takes in many pages.
draft = "".join(f'"{text}" is all that she said (Tr. 1500-2000).\n' for text, _ in faithful[:100])
save("draft", draft)
report = run("check", "hearing", "draft", "--corrected", "out", exit_code=1)
assert report.endswith("100 quotations: 100 doubtful\n"), report[-200:]
with open("out") as file:
    assert file.read() == draft

# The first 1,980 pages as 99 days, each from page 1. A citation has the wrong day or the wrong lines.
DAYS, DAY_LINES = 99, 20 * LINES
whole, copies = list(lines), []
for day in range(DAYS):
    lines[:] = whole[day * DAY_LINES:][:DAY_LINES]
    save(f"day{day + 1}", "\f".join(sheet(first) for first in range(0, 20, 4)))
    copies = [str(day + 1), f"day{day + 1}"] + copies
lines[:] = whole

draft = right = ""
within_a_day = [(text, index) for text, index in faithful if (index + 1) % DAY_LINES > 0]
for count, (text, index) in enumerate(within_a_day):
    day, at = index // DAY_LINES + 1, index % DAY_LINES
    cited = f"{place(at)}-{place(at + 1)}"
    wrong = f"{DAYS + 1 - day if day != 50 else 1}, {cited}" if count % 2 else f"{day}, 21:1"
    draft += f'"{text}" (Tr. Day {wrong})\n'
    right += f'"{text}" (Tr. Day {day}, {cited})\n'

# Words that run from one day into the next aren't a passage of either.
slips = zip(misquoted.splitlines(keepends=True), starts[300:])
slips = [line for line, index in slips if (index + 1) % DAY_LINES > 0]
save("draft", draft + "".join(slips))
report = run("check-days", "draft", *copies, "--corrected", "out", exit_code=1)
assert report.endswith(f": {len(within_a_day)} corrected, {len(slips)} misquoted\n"), report[-200:]
with open("out") as file:
    assert file.read() == right + "".join(slips)

# Only the last line shows that the name which breaks into many speeches is a tag.
plain = list(lines)
lines[:-2] = ["DUPONT: No." if index in starts else line for index, line in enumerate(lines[:-2])]
lines[-2:] = ["MS DAHL: Objection.", "DUPONT: No."]
save("hearing", "\f".join(sheet(first) for first in range(0, PAGES, 4)))
assert run("turns", "hearing", exit_code=0, timeout=8).count("remark by DUPONT") == len(starts) + 1
lines[:] = plain

# With just one tag that it knows, the whole hearing is one speech. That takes well under a second.
lines[1:] = [line.replace("Q.", "Qn").replace("A.", "An").replace(":", "") for line in lines[1:]]
save("hearing", "\f".join(sheet(first) for first in range(0, PAGES, 4)))
assert len(run("turns", "hearing", exit_code=0, timeout=8).splitlines()) == 1
