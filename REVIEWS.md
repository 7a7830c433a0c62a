# Reviews

## 2027-01-09, of commit 83300ef

Tried, through the built program:

- about 200 drafts: citation styles, lists, tables, footnotes, times, other documents, days and `Id.`
- about 35 examinations, with objections, rulings, notes and odd tags
- about 25 layouts: tabs, CRLF, a cover, an index, numbered lists, sheets reversed or repeated
- the example copy cut at every character, and 12,000 random drafts, looking only for panics
- `--corrected` through links and standard input, and a second run on a corrected draft
- 2,000 pages: 499 quotations took 2 s, and 100 misquotations 7 s

There was no panic, overwritten input or slow case, and no line was cited under a wrong number. The bugs
are in choosing a quotation's citation, and an answer's question and speaker.

### Bugs, worst first

Run a draft with `printf 'DRAFT' | pageline check examples/mon.txt - --corrected out.txt`. For testimony,
set the lines out as numbered pages, after `INGRID BERG, sworn` and `Cross-examination by MR OKAFOR`,
and run `turns` or `check`.

**1. A quotation takes an earlier statement's citation, though its own follows it.** A right citation is
overwritten, or a wrong one passes.

| Draft | Right answer | What it did |
|-|-|-|
| `She did not recall who kept the log. (Tr. 3:2-3.) She spoke of "thick fog." Tr. 2:4.` | CONFIRMED, no change | CORRECTED: `(Tr. 3:2-3.)` becomes `(Tr. 2:4.)` |
| `She did not recall who kept the log. (Tr. 3:2-3.) "We stopped at once," she added (Tr. 4:1).` | CONFIRMED, no change | CORRECTED: `(Tr. 3:2-3.)` becomes `(Tr. 4:1.)` |
| `She denied seeing the buoy (Tr. 2:2), blaming "thick fog." Id. at 2:4.` | CONFIRMED, no change | CORRECTED: `(Tr. 2:2)` becomes `(Tr. 2:4)` |
| `She described the weather. (Tr. 2:4.) She blamed "thick fog." Tr. 3:3.` | CORRECTED, exit 1 | CONFIRMED, exit 0, and `Tr. 3:3` stays |

Each time, it warns that the quotation's own citation "goes with no quotation". The first three drafts
have no mistake, so rule 7 allows no change. README.md warns that a paraphrase's citation before a
quotation may be corrected, but here the quotation has an exact one of its own. The third goes the
same way with `"thick fog" (Berg, Tr. 2:4)`, or if `(Tr. 2:4)` wraps to the next line.

**2. Another document's place is rewritten as the transcript's.** After `She blamed "thick fog"`:

| Citation | Saved as |
|-|-|
| `(Annex II, p. 6, line 2)` | `(Annex II, p. 2, l. 4)` |
| `(Berg Statement, 3 May 2025, p. 6, lines 2-3)` | `(Berg Statement, 3 May 2025, p. 2, l. 4)` |
| `(Statement of Ingrid Berg, p. 6, lines 2-3)` | `(Statement of Ingrid Berg, p. 2, l. 4)` |
| `(Exhibit C-12 (Logbook), p. 6, line 2)` | `(Exhibit C-12 (Logbook), p. 2, l. 4)` |
| `(Berg Deposition Transcript, 45:12-14)` | `(Berg Deposition Transcript, 2:4)` |

Each is CORRECTED, with no warning. Each follows a kind of document, so by README.md and rule 7 it should
be saved as written, with a warning, as `(Annex B, p. 6, line 2)` is.

**3. An answer is shown under the wrong question,** against SPEC.md and rule 5. There's no warning.

    Q. Where did you set your nets?       Q. Where did you set your nets?     Q. Did you fish in Zone A?
    MS LEE: Objection.                    A. Do I have to answer that?        MS LEE: Objection.
    THE PRESIDENT: On what ground?        THE PRESIDENT: Yes, you do.         THE PRESIDENT: Sustained.
    MS LEE: I object to the form.         A. Inside the zone.                 Q. You were told to slow down.
    THE PRESIDENT: Overruled.                                                 A. Yes, I was.
    A. Inside the zone.

In the first two, "Inside the zone" answers counsel's question, which `check` doesn't print at all. It
prints "On what ground?" and "Yes, you do." as the question. In the third, "Yes, I was" answers the
second question. It's given as the answer to "Did you fish in Zone A?", with the second as "Question,
continued".

**4. The draft's own page number is taken for a citation, and rewritten.**
`She blamed "thick fog".\n\nPage 1\n\fThe Tribunal should not believe her.` should be LOCATED and saved
unchanged (rule 7). It's CORRECTED, and the footer becomes `Page 2, line 4`. It also happens before a
quotation that has its own right citation:
`She blamed the weather.\n\nPage 1\n\fShe spoke of "thick fog until noon". Tr. 2:4-3:1.`

**5. A note about a sworn statement ends the witness's evidence.**

    Q. Where did you set your nets?
    A. On the bank.
    Q. Did you sign this?
    (Sworn statement handed to the witness.)
    A. Yes, I signed it.

The last answer is INGRID BERG's, to "Did you sign this?" (rule 5). `check` calls her "the witness" and
says "No question leads to it in this copy". The true `"On the bank ... I signed it"` is SPLICED.

**6. Words go under the wrong name,** against rule 5, with no warning.

- With two witnesses together, `Q. Who steered?`, `A. (Ms Berg) I had the wheel.` and
  `A. (Mr Dahl) I was asleep.` give both answers to INGRID BERG. `"I had the wheel ... I was asleep"`
  should be SPLICED. It's CONFIRMED, with exit 0 and no caution.
- After `MS LEE: Objection.`, `BY THE WITNESS:` and `A. Inside the zone.`, the next `Q. When?` is still
  MR OKAFOR's. It's given as a "question by THE WITNESS".

### For the owner to decide

README.md or NOTES.md allows each of these, but they could hurt a user. All were seen.

- **An `Id.` passes over an exhibit that's cited outside brackets, or a case.** In `"I never saw any buoy"
  (Tr. 2:2). See Exhibit C-12. It records "thick fog". Id. at 7.`, the exhibit's page becomes `Id. at 2:4`.
  With `It records "any buoy". Id.`, it's CONFIRMED. Neither gets a warning.
- **Times are rewritten.** `The log has "thick fog" (06:15)` becomes `(2:4)`. So does a time that starts
  a line, before a quotation.
- **A paraphrase's right citation is overwritten** if a quotation with none follows, as in `She denied
  seeing the buoy (Tr. 2:2), blaming "thick fog".` It happens from one bullet of a list to the next, too.
- `(Cod Stocks, p. 6, line 2)` is rewritten as the transcript's. So is `(Tr. 212:4)`, past the copy's
  last page, though the copy may be an excerpt.
- **Any "day 1" in brackets is the hearing's.** In `check-days`, `"We signalled twice" (on day 1 of the trip,
  Tr. 3:2)` becomes `on day 2 of the trip`. And `(Tr. Day 1, 9 June 2026, 3:2)` gets Day 2 but keeps its date.
- **A day after its citation goes to the next one.** `She denied it (Tr. 2:2, Day 1; Tr. 3:3, Day 2), saying
  "I do not recall".` is CONFIRMED as Day 1, 3:3, with exit 0. Day 2 doesn't have the words there.
- **A tag that isn't recognized hides a splice.** After `A. I had the wheel.` and `SPEAKER 2: I was asleep.`,
  `"I had the wheel ... I was asleep"` is CONFIRMED. `INTERPRETER 2:` isn't recognized either.
- After `(OLE DAHL takes the stand.)` and a cross-examination's heading, his answers are INGRID BERG's.
- `THE USHER: Is the microphone on?` replaces an open question.
- `"Q. Did you fish in Zone A? ... A. Yes, every day."` is CONFIRMED where that answers a later question.
  It gets a caution, but exit 0.
