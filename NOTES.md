# Notes

## Open questions

None.

## Rules that must always hold

1. A citation gives the page and line numbers that are printed on the small page. They are never
   counted or guessed, or taken from the sheet or a neighbor, and no citation can mean two lines.
2. A number spoken in testimony is never taken for a line number, and a margin number never ends up
   in the testimony.
3. A quotation is confirmed only if all its words appear in order in one day's copy, with every
   omission marked. Its citation has to name exactly the printed pages and lines on which it starts
   and ends, and that day if it names one. An `Id.` or `Ibid.` is held to this as the citation that
   it stands for. The same goes for the passage and the citation that are printed for a located or a
   doubtful quotation.
4. One speaker's words are never passed off as another's, and an answer is shown with the question
   that prompted it, whatever interrupted.
5. Testimony that can't be read is reported, and never silently dropped. The owner accepts one
   exception: a few unnumbered words that read like a title.
6. Only a CORRECTED citation is changed in the saved draft, and that includes what an `Id.` stands
   for. It's a mistaken or inexact citation of this transcript. Either its pages and lines are
   replaced whole, or its day's number is, never both, and that leaves it exactly right.
7. The order in which the days are given changes neither the report nor the saved draft.
8. A citation that's taken for another document's gets a warning, and is never confirmed.

## Other rules that a user would notice

The copy:

- A page that's printed twice makes the whole copy unusable, so volumes that each start at page 1 go
  in separate files. Missing pages are a warning.
- A line whose number is lost is left out. A quotation needs an ellipsis to pass over anything that
  is.
- If the file stops partway down a page that isn't the last, and there's an earlier page to compare,
  that's a warning and a gap. If it stops in the middle of a page's number, that page is left out
  with a warning.
- A row with no number continues the line above it, unless the margin skips a number there.
- Text outside the panels could be testimony if it has a line's number in a margin's column, has a
  speaker's tag, starts with a word in lower case or ends with a sentence's punctuation. It gets a
  warning, and counts as a gap after the page above it. A page with no line numbers gets a warning
  only by this rule, or if it's beside a page that has them.
- A row that comes back at least three times, and at least once in eight pages, is a header or a
  footer, unless it's all in lower case. Its numbers may differ.
- The right margin's number may be up to six columns too far left, if it's the same as its
  neighbor's.
- A page has more lines than the others only if its neighbor does too, or the extra ones are set out
  just as the rest are.
- A sheet has one or two panels across.
- A number is a panel's own if it's paired with its neighbor's, is printed where and as the other
  pages' are, or carries on their sequence. Any other is the sheet's. If most panels have no number
  and no two neighbors both have one, all the numbers are taken for the sheets'.
- Page numbers are all above their panels or all below them. If there are some both before the first
  numbered line and after the last, they're on the side that leaves none without a page. Two rows of
  text count as a page, and one row may. Headers and footers that come back between the panels
  don't. The spacing is weighed too, and a tie is refused. So is a copy whose first or last panel
  has no number, if the others' are each midway between two panels with nothing to say whose they
  are.
- A time before the margin isn't testimony. Nor is a time to the second at the end of a line, if
  three quarters of the copy's lines have one.

Speakers:

- After a note such as `(The witness withdrew.)`, the witness has no name until the next heading. So
  it is after `(Witness sworn.)`, unless the one who was named hasn't yet been asked anything.
- A witness hasn't been asked a question by the bench's words of welcome, such as "Can you hear
  us?", or by anything until an examiner is named or counsel asks something. One that's tagged with
  a name counts once it's answered.
- "Examined by" heads a first examination, but "Questions from" and a bare `BY MR OKAFOR:` don't.
  Nor does a heading that's marked "continued", `(Cont'd)` or "resumed". That may be in the heading,
  alone just below it, or in a `BY MR OKAFOR:` there.
- A line that's wholly an examination's heading, and names the examiner, counts even after an
  unfinished sentence. There, `BY MR OKAFOR:` is a heading only with its colon. `QUESTIONED BY …`
  and `EXAMINED BY …` are speech if they end in a full stop or name no person, as with `A DOCTOR`.
- A name in capitals that's a tag anywhere in the copy is one at the start of any line, unless it's
  in testimony that's read out.
- "A" with one space after it is only a tag if the question's was "Q" with no full stop.
- Testimony that's read out, from `"Q.` to its closing mark within 50 lines, is the reader's speech.
- A tag takes the witness's name only if the heading has every word of it. After
  `INGRID BERG, sworn`, `MS BERG:` is an answer, but under that name, and an ellipsis can't join it
  to her others.
- People with no name are told apart by where they start, as in "the witness from 12:3".
- After a gap in the copy, the speaker is unknown until a tag. After missing pages, nobody keeps a
  name.

Questions:

- A turn that starts with a dash takes up the one that was broken off.
- The bench's question between an objection and that counsel's next remark is for counsel, unless
  the witness answers, or there's a `Q.`, before that remark.
- An objection is sustained if the bench says "sustained" or "upheld", without a "not" and not as a
  question. Even a `Q.` that starts with a dash is then new.
- A short remark with a phrase such as "answer that" or "objection" is procedural, unless it asks
  for evidence with a word such as "did", "why" or "explain". If it has a question, only that
  counts. A witness's question is procedural likewise, and also with "I answer", "to answer",
  "repeat", "rephrase" or "say that again". "Does that answer the question?" isn't.

Quotations:

- Apostrophes and the signs in numbers count: "we're" isn't "were", and "1.5" isn't "15". A
  hyphenated word is one word, and its hyphens are ignored.
- `[sic]` is ignored. A drafter's other bracketed words are compared, so `"I did [not] fish"` isn't
  confirmed against "I did fish".
- Tags, interruptions and notes such as "(Pause.)" are words, so leaving one out needs an ellipsis.
  An omission may be of any length.
- A quoted "A" is only the answer's tag if more words follow it, after a full stop, a colon or a
  dash, or with a capital.
- If the words are in several places, those within one question and its answer come first, then
  those that share a line with the citation, and then those that share a page.
- A time or a ratio in brackets doesn't show that a mark after a digit closed its quotation, unless
  it would be read as a citation. In a quotation inside another, the mark means inches only if
  enough marks follow to close both.

Reading a citation:

- A month's name may be shortened, as in `9 Sept.` In lower case, "may" and "march" are months only
  before a year.
- Only spaces, with at most one new line, may part the two words of a name such as `Dep. Tr.`
- An abbreviation may have hyphens and apostrophes, as `Ass'n.` does. Initials such as `I.M.` aren't
  one. Case doesn't matter in the words that don't count, so `MS.` and `ex-Capt.` don't either.
- A citation goes on if something is attached to it, or if a number follows after only signs and
  small words such as "at", "and" or "line". A date, a time or a count, as in `4:3 to 5 delegates`,
  belongs to the sentence. `4:3 - 10 boats` and `line 3 to 5 boats` aren't understood, since each
  may be a range or a count.
- In brackets, a page with no line isn't used if another number comes before the next semicolon,
  unless that's a date's or a time's, follows "Day" or "Vol.", or is another document's page and
  line.
- `Tr. 2` in `(Tr. 2 at 4:3)` gets no warning. Outside brackets, that citation isn't understood.
- A "Tr." or "page" doesn't reach a time past the end of its sentence or its brackets. Outside
  brackets, nor does it in `Tr. 2:4, at 10:15`.

Which quotation a citation goes with:

- A quotation that has another document's page, or a citation that isn't understood, takes no
  citation from further on, unless that's in the same brackets or the very next pair. After one that
  isn't understood, "see also", "cf.", "but" and "compare" rule those out too.
- A citation isn't a quotation's if "but", "see also", "unlike" or the like comes between them, or
  words in single quotation marks. Nor is one in a numbered paragraph or a sentence that comes
  after, or one in brackets that ends the clause before, as in `… (Tr. 1:4) and said "…"`.
- A citation ends its sentence if a full stop follows it or ends its brackets. So it does if its
  brackets follow a full stop on the same line, and the sentence after them doesn't start in lower
  case.
- A citation is straight after a quotation if only punctuation and words such as "see", "at" and
  "Tr." come between, with at most one new line. It isn't after a closing bracket or a bullet, or if
  it starts a clause or a line of its own, as in `"…", at 4:3 she denies it`.
- Brackets open at a quotation even after its full stop, unless three words in lower case then come
  before the citation.
- A citation that's followed by "and" or a semicolon doesn't lead the next quotation. One in
  brackets does if no word or comma comes between. If it starts its line, it does unless both a
  comma and words do.
- Of a list, the citation that's nearest the quotation is checked.

Leaving a citation as written:

- A citation takes in a quoted word if it has any line of it. What an ellipsis passes over isn't
  quoted.
- The words between a quotation and its citation are counted up to where "cited as" starts, so the
  "at" of `she said at 4:3` is one. A hyphenated word is one, and a dash parts two.
- Another citation in a list points to the words only if it names their day, or none.
- If a citation names no day, the reasons to leave it are tried against every day's copy.

Several days:

- A day's name reaches past semicolons, inner brackets and quotations, to the end of the outermost
  brackets. One inside a quotation doesn't count, and nor does `Monday 9` or `day 9 June`.
- `Day 0` and `Day 100` name days that weren't given.
- A citation starts at its "Day" if only spaces, commas, slashes, "Tr." and one aside with no
  brackets inside it, such as `(Berg)`, come between. So `Day 2, 10:15` is a citation wherever
  `10:15` would be, and anywhere in brackets. Otherwise the day is apart from its place, as in
  `(Day 1, 9 June, 3:2)` and `(Day 1, Tr. at 3:2)`. The citation is still checked against that day.
- A day is shared by any other citation that it names, even one that isn't understood, may be a time
  or goes with no quotation. It's also shared by the `4:1` of `Day 1, 3:2, 4:1` outside brackets,
  though that names no day. Another document's page doesn't share it.
- A page with no line is never "just the cited lines", so its day is never corrected.
- Among other days' places, if none is on just the cited lines, the usual preferences choose. If
  those days have the words only with a hidden change of speaker, the verdict is SPLICED.
- A misquotation's closest passage is the cited day's, if that has one, and otherwise the closest of
  any day. The earliest day wins a tie, even if the cited page is in a later one, as it does among
  equally short splices.

`Id.` and `Ibid.`:

- One refers back past a time or a ratio. But it isn't understood if something that isn't read seems
  to be cited just before it, as with `(Exhibit C-12)`, `para. 12`, `Berg Statement at 6`,
  `Day 2, 4/3` and `(Decl. of Ingrid Berg, 6:12)`.
- One that follows another document's page is that document's too, even if it has a place. So is one
  that follows an abbreviation in its brackets, as in `(Berg Decl., id. at 6:2)` and
  `(Berg Decl., id.)`.
- Its place follows a comma or "at" in lower case. With neither, it has to be in the same brackets,
  start with "p" in lower case, or be a page and line on the same line of the draft. "At" starts a
  new sentence, unless it's in brackets or just a place follows, as in `Id. At 4:3.`
- A number with a word after it, as in `id., 20 men said`, is only a page after "at". Otherwise the
  `Id.` isn't understood.
- The marks of `*Id.*` and `_Id._` are passed over. `vessel-id.` is no `Id.`
- Outside brackets, the full stop of one that's alone ends the sentence, unless punctuation or a
  word in lower case comes next. A correction then ends in a full stop too, and the `Id.` goes with
  no quotation after it. Punctuation on the next line doesn't count, except for "(". A quotation
  starts a new sentence, unless it starts in lower case or the `Id.` starts its line.
- In brackets, the `2:4` of `(Id. at 2:2, 2:4)` is a place of the same `Id.`
- One isn't understood if a `Day N` just before it, or earlier in its brackets, isn't the day that
  it would take.
- If one may be another document's, so may its other places. So may the next `Id.`, if either of
  them has a page with no line, as `Id. at 48` does.
