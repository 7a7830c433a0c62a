# Reviews

## 2027-01-09, of commit 83300ef

Tried, through the built program:

- about 200 drafts: citation styles, lists, tables, footnotes, times, other documents, days and `Id.`
- about 35 examinations, with objections, rulings, notes and odd tags
- about 25 layouts: tabs, CRLF, a cover, an index, numbered lists, sheets reversed or repeated
- the example copy cut at every character, and 12,000 random drafts, looking only for panics
- `--corrected` through links and standard input, and a second run on a corrected draft
- 2,000 pages: 499 quotations took 2 s, and 100 misquotations 7 s

There was no panic, overwritten input or slow case, and no line was cited under a wrong number. The bugs
are in choosing a quotation's citation, and an answer's question and speaker.

### Bugs, worst first

Run a draft with `printf 'DRAFT' | pageline check examples/mon.txt - --corrected out.txt`. For testimony,
set the lines out as numbered pages, after `INGRID BERG, sworn` and `Cross-examination by MR OKAFOR`,
and run `turns` or `check`.

**1. A quotation takes an earlier statement's citation, though its own follows it.** A right citation is
overwritten, or a wrong one passes.

| Draft | Right answer | What it did |
|-|-|-|
| `She did not recall who kept the log. (Tr. 3:2-3.) She spoke of "thick fog." Tr. 2:4.` | CONFIRMED, no change | CORRECTED: `(Tr. 3:2-3.)` becomes `(Tr. 2:4.)` |
| `She did not recall who kept the log. (Tr. 3:2-3.) "We stopped at once," she added (Tr. 4:1).` | CONFIRMED, no change | CORRECTED: `(Tr. 3:2-3.)` becomes `(Tr. 4:1.)` |
| `She denied seeing the buoy (Tr. 2:2), blaming "thick fog." Id. at 2:4.` | CONFIRMED, no change | CORRECTED: `(Tr. 2:2)` becomes `(Tr. 2:4)` |
| `She described the weather. (Tr. 2:4.) She blamed "thick fog." Tr. 3:3.` | CORRECTED, exit 1 | CONFIRMED, exit 0, and `Tr. 3:3` stays |

Each time, it warns that the quotation's own citation "goes with no quotation". The first three drafts
have no mistake, so rule 7 allows no change. README.md warns that a paraphrase's citation before a
quotation may be corrected, but here the quotation has an exact one of its own. The third goes the
same way with `"thick fog" (Berg, Tr. 2:4)`, or if `(Tr. 2:4)` wraps to the next line.

**2. Another document's place is rewritten as the transcript's.** After `She blamed "thick fog"`:

| Citation | Saved as |
|-|-|
| `(Annex II, p. 6, line 2)` | `(Annex II, p. 2, l. 4)` |
| `(Berg Statement, 3 May 2025, p. 6, lines 2-3)` | `(Berg Statement, 3 May 2025, p. 2, l. 4)` |
| `(Statement of Ingrid Berg, p. 6, lines 2-3)` | `(Statement of Ingrid Berg, p. 2, l. 4)` |
| `(Exhibit C-12 (Logbook), p. 6, line 2)` | `(Exhibit C-12 (Logbook), p. 2, l. 4)` |
| `(Berg Deposition Transcript, 45:12-14)` | `(Berg Deposition Transcript, 2:4)` |

Each is CORRECTED, with no warning. Each follows a kind of document, so by README.md and rule 7 it should
be saved as written, with a warning, as `(Annex B, p. 6, line 2)` is.

**3. An answer is shown under the wrong question,** against SPEC.md and rule 5. There's no warning.

    Q. Where did you set your nets?       Q. Where did you set your nets?     Q. Did you fish in Zone A?
    MS LEE: Objection.                    A. Do I have to answer that?        MS LEE: Objection.
    THE PRESIDENT: On what ground?        THE PRESIDENT: Yes, you do.         THE PRESIDENT: Sustained.
    MS LEE: I object to the form.         A. Inside the zone.                 Q. You were told to slow down.
    THE PRESIDENT: Overruled.                                                 A. Yes, I was.
    A. Inside the zone.

In the first two, "Inside the zone" answers counsel's question, which `check` doesn't print at all. It
prints "On what ground?" and "Yes, you do." as the question. In the third, "Yes, I was" answers the
second question. It's given as the answer to "Did you fish in Zone A?", with the second as "Question,
continued".

**4. The draft's own page number is taken for a citation, and rewritten.**
`She blamed "thick fog".\n\nPage 1\n\fThe Tribunal should not believe her.` should be LOCATED and saved
unchanged (rule 7). It's CORRECTED, and the footer becomes `Page 2, line 4`. It also happens before a
quotation that has its own right citation:
`She blamed the weather.\n\nPage 1\n\fShe spoke of "thick fog until noon". Tr. 2:4-3:1.`

**5. A note about a sworn statement ends the witness's evidence.**

    Q. Where did you set your nets?
    A. On the bank.
    Q. Did you sign this?
    (Sworn statement handed to the witness.)
    A. Yes, I signed it.

The last answer is INGRID BERG's, to "Did you sign this?" (rule 5). `check` calls her "the witness" and
says "No question leads to it in this copy". The true `"On the bank ... I signed it"` is SPLICED.

**6. Words go under the wrong name,** against rule 5, with no warning.

- With two witnesses together, `Q. Who steered?`, `A. (Ms Berg) I had the wheel.` and
  `A. (Mr Dahl) I was asleep.` give both answers to INGRID BERG. `"I had the wheel ... I was asleep"`
  should be SPLICED. It's CONFIRMED, with exit 0 and no caution.
- After `MS LEE: Objection.`, `BY THE WITNESS:` and `A. Inside the zone.`, the next `Q. When?` is still
  MR OKAFOR's. It's given as a "question by THE WITNESS".

### For the owner to decide

README.md or NOTES.md allows each of these, but they could hurt a user. All were seen.

- **An `Id.` passes over an exhibit that's cited outside brackets, or a case.** In `"I never saw any buoy"
  (Tr. 2:2). See Exhibit C-12. It records "thick fog". Id. at 7.`, the exhibit's page becomes `Id. at 2:4`.
  With `It records "any buoy". Id.`, it's CONFIRMED. Neither gets a warning.
- **Times are rewritten.** `The log has "thick fog" (06:15)` becomes `(2:4)`. So does a time that starts
  a line, before a quotation.
- **A paraphrase's right citation is overwritten** if a quotation with none follows, as in `She denied
  seeing the buoy (Tr. 2:2), blaming "thick fog".` It happens from one bullet of a list to the next, too.
- `(Cod Stocks, p. 6, line 2)` is rewritten as the transcript's. So is `(Tr. 212:4)`, past the copy's
  last page, though the copy may be an excerpt.
- **Any "day 1" in brackets is the hearing's.** In `check-days`, `"We signalled twice" (on day 1 of the trip,
  Tr. 3:2)` becomes `on day 2 of the trip`. And `(Tr. Day 1, 9 June 2026, 3:2)` gets Day 2 but keeps its date.
- **A day after its citation goes to the next one.** `She denied it (Tr. 2:2, Day 1; Tr. 3:3, Day 2), saying
  "I do not recall".` is CONFIRMED as Day 1, 3:3, with exit 0. Day 2 doesn't have the words there.
- **A tag that isn't recognized hides a splice.** After `A. I had the wheel.` and `SPEAKER 2: I was asleep.`,
  `"I had the wheel ... I was asleep"` is CONFIRMED. `INTERPRETER 2:` isn't recognized either.
- After `(OLE DAHL takes the stand.)` and a cross-examination's heading, his answers are INGRID BERG's.
- `THE USHER: Is the microphone on?` replaces an open question.
- `"Q. Did you fish in Zone A? ... A. Yes, every day."` is CONFIRMED where that answers a later question.
  It gets a caution, but exit 0.

## 2027-01-09, second review, of commit b21594d

The code is as it was for the first review, so its bugs still stand and aren't repeated. Tried, through
the built program:

- about 35 styles of page number, margin, time stamp and footer, on 1,100 generated copies
- unnumbered cover and closing pages, copies that start partway down a sheet, and 4,000 copies with a
  lost or misread line number, a lost row, a wandering margin or squeezed spaces
- about 110 drafts: inch marks, initials, shared citations, ranges, huge numbers, links and journals
- about 35 examinations: the bench's questions, notes, redactions, signs and hyphens
- 2,000 pages with no form feeds, a quotation of 100 lines, long tables and a long index

There was no panic. Nothing realistic was slow. (`turns` took 58 s on 20,000 objections and rulings in a row.)

### Bugs, worst first

Drafts and testimony are run as in the first review.

**1. After a cover with no line numbers, pages get other pages' numbers,** against SPEC.md and rule 1.
This is the whole copy:

        SKARV BANK ARBITRATION           APPEARANCES
                Page 1                      Page 2
     1  Q. Did you see the buoy?     1  Q. When did you stop?
     2  A. There was thick fog.      2  A. We stopped at once.
                Page 3                      Page 4

Every panel has its number below it, so the fog is at 3:2. `unpack` prints it as 1:2, with no warning and
exit 0. The right `"thick fog" (Tr. 3:2)` is CORRECTED to `(Tr. 1:2)`, and the wrong `(Tr. 1:2)` is
CONFIRMED. A copy that's too unclear to number should be refused.

It isn't only short copies. In one of 40 pages of 25 lines with no form feeds, pages 3 to 40 became 1 to 38,
with no warning. With form feeds, it only happened in a copy of one sheet. A copy that starts partway down
its first sheet is misnumbered too, though it's warned about for other things. Those copies had no more
blank rows below a page's number than above it. With more, it still happened in some whose pages run down
the sheet.

**2. An inch or seconds mark ends a quotation, and the rest isn't checked,** against SPEC.md and rule 3.
The testimony is `A. We used 5" mesh in Zone 3.` at 1:4, and `A. We were at 62°15'30" north at 06:15.` at 1:6.

| Draft | Right answer | What it did |
|-|-|-|
| `“We used 5" mesh in Zone 4” (Tr. 1:4).` | MISQUOTED | CONFIRMED as "We used 5", exit 0, no warning |
| `“We were at 62°15'30" south at 09:45” (Tr. 1:6).` | MISQUOTED | CONFIRMED, exit 0, and only warns that 09:45 may be a time |
| `“We were at 62°15'30" north” (Tr. 1:6).` | CONFIRMED | refuses the whole draft: "a quotation mark has no partner" |

The curly marks are properly paired in each. The first goes the same way with straight ones.

**3. An initial or an abbreviation parts a quotation from its citation, and the next one is overwritten.**
Both drafts are right, so rule 7 allows no change.

| Draft | What it did |
|-|-|
| `See Tr. 2:4 (I. Berg) ("thick fog"); Tr. 4:1 (I. Berg) ("We stopped at once").` | CORRECTED: `Tr. 4:1` becomes `Tr. 2:4` |
| `At Tr. 2:4 Cdr. Berg speaks of "thick fog"; at Tr. 4:1 she denies delay.` | CORRECTED: `Tr. 4:1` becomes `Tr. 2:4` |

It warns that 2:4 "goes with no quotation". With `(Berg)` for `(I. Berg)`, both are CONFIRMED.

**4. A citation is read in part, and garbled.** README.md says that this never happens, and rule 7 that one
is replaced whole. Each of these should be confirmed, or saved as written with a warning. Each is CORRECTED.

| Draft | Saved as |
|-|-|
| `"thick fog until noon" (T2:4-3:1).`, and likewise `Tr2:4-3:1` | `(T2:4-2:4-3:1)`, no warning |
| `"thick fog until noon" (between 2:4 and 3:1).` | `(between 2:4 and 2:4-3:1)` |
| `"thick fog" (1,204:3)` | `(1,2:4)`, no warning |
| `"We signalled twice" (Day 1-2, 3:2)`, in `check-days` | `(Day 2-2, 3:2)`, no warning |

And the mistaken `"thick fog" (T3:3)` passes as LOCATED, with exit 0 and no warning.

**5. A new question is passed over, and its answer goes under one that was already answered,** against
SPEC.md and rule 5. Put each of these after `Q. Did you fish in Zone A?` and `A. No.`:

    THE PRESIDENT: Was there any objection from the crew?    BY MR OKAFOR:
    A. Yes, there was.                                       Did you fish in Zone B?
                                                             A. Yes, every day.
    THE PRESIDENT: Tell us what you noted in the log.
    A. Six tonnes of cod.                                    THE PRESIDENT: What was the temperature?
                                                             A. -5 degrees.

Each answers the question just above it. `check` prints "Did you fish in Zone A?" as its question, so a
"Yes" reads as an admission. The real question only gets a "Then" line. NOTES.md says that a remark which
asks for evidence isn't procedural, and that a dash takes up a turn that was broken off, which none was.

**6. Words go under the wrong name,** against rule 5, with no warning.

- After `A. I had the wheel.`, the note `(The witness (Ms Berg) withdrew.)` is read as more of her answer.
  The next witness's `A. I was asleep.` is then INGRID BERG's, and `"I had the wheel ... I was asleep"`
  passes with a caution and exit 0. It should be SPLICED, as NOTES.md has the name end at such a note.
- `BY MS LEE: Q. Did you see the buoy?` on one line is a "remark by BY MS LEE", and her later questions are
  all MR OKAFOR's.

**7. The next speaker's tag passes for spoken words.** With `A. That is not true.` at 1:4 and
`MR OKAFOR: I have a photograph.` at 1:5, `"That is not true, Mr Okafor. I have a photograph." (Tr. 1:4-5)`
is CONFIRMED. `"That is not true, Mr Okafor" (Tr. 1:4)` is CORRECTED to 1:4-5. Nobody said "Mr Okafor", so
both should be MISQUOTED (rule 5), as "A few" is against "A. Few". The passage does name both speakers.

### For the owner to decide

README.md or NOTES.md allows each of these, or is silent, but they could hurt a user. All were seen.

- **A redaction counts as punctuation.** Against `The order came from ██████ the master.`, even over three
  lines, `"The order came from the master"` is CONFIRMED with no ellipsis. So is a quotation across `* * *`.
- **A short misquotation is "corrected" to other evidence.** `Asked about Zone A, she said "Yes" (Tr. 1:4)`,
  where she said "No, I did not", is moved to her answer about Zone B. `She admitted "illegal fishing"` is
  moved to counsel's question.
- **Most time stamps stay in the testimony,** with no warning: `09:31` or `09:31AM` at the end of each line,
  or `09:31:05` on every fifth. True quotations that run past one are MISQUOTED. A time just after the line's
  number hides every tag, so the whole hearing is one unknown speaker's, and a splice is CONFIRMED.
- **Numbered questions,** as in `2  Q. Were you asleep?`, are read as more of the witness's answer.
- **A right citation for two quotations is cut down to one.** In `"We stopped at once," she said. "And hauled
  the last net." (Tr. 4:1-2)`, it becomes `4:2`. It's the same for `Q. "…"` and `A. "…"` on two lines, and within
  one sentence if the first quotation has a typing mistake.
- **A page's last line can be lost with no warning,** if its row is missing from the middle of the file. If only
  its number is, and the page has no neighbor, its words can be cited as the line above's.
- `Mr Piet van Dijk, sworn` isn't a heading, so under a cross-examination his answers are the last witness's.
- After `Q. Did you fish in Zone A?`, an objection and `MR OKAFOR: I withdraw that. Tell us about Zone B.`,
  the answer is shown under the withdrawn question.
- If counsel says `The chart is at tab 4, sir.` between the bench's question and its answer, that's shown as
  the question, and the bench's isn't printed.
- Where wrapped lines aren't indented, the `A. Or was it larger?` that follows `Q. Was your boat in Class` is
  given to the witness.
- `(Smith 2019:45)` and `(ICES Journal 12:45-67)` after a quotation are rewritten as the transcript's.
- A quotation of several paragraphs, with an opening mark on each, makes the whole draft unusable.
