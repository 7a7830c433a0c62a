# Notes

## Open questions

- **What form does the copy take?** SPEC.md doesn't say. The program reads UTF-8 text that keeps the
  sheet's layout, as `pdftotext -layout` writes it. It doesn't read PDFs or pictures.
- **May an omission join two speakers' words?** SPEC.md only asks that omissions be marked. Such a
  quotation is not confirmed here, unless it names the new speaker, as in `"… there? … A. Never."`
- **Are a drafter's bracketed words part of the quotation?** Here they are, so `"I did [not] fish"`
  is never confirmed against "I did fish", and nor is a harmless `[the trawler]` for "it".

## Rules that must always hold

1. A citation gives the page and line numbers that are printed on the small page. They are never
   counted or guessed, and no citation can mean two lines.
2. A number spoken in testimony is never taken for a line number, and a margin number never ends up
   in the testimony.
3. A quotation is confirmed only if its words appear in order, with every omission marked.
4. A citation is confirmed only if it names exactly the lines on which the quotation starts and ends.
5. One speaker's words are never passed off as another's, and an answer is shown with the question
   that prompted it, whatever interrupted.
6. Testimony that can't be read is reported, and never silently dropped.
7. Correcting a draft changes nothing in it but mistaken citations.
