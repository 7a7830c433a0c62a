// The words that a draft has for the transcript, a page, a line and a person's title. Each rule's
// list is made here from the same few, and says why it has more or fewer. All are in lower case.
// The titles in a transcript's own tags are another matter, and are in tags.stet.

// The words themselves, with no full stop. A plural comes before its singular.
pub const transcript_names: List<Text> = ["tr", "transcript"]
const pages_in_full: List<Text> = ["pages", "page"]
const pages_shortened: List<Text> = ["pp", "p"]
pub const lines_in_full: List<Text> = ["lines", "line"]
const lines_shortened: List<Text> = ["ll", "l"]
const titles: List<Text> = ["mr", "mrs", "ms", "dr", "capt", "prof"]

fn with_full_stops(words: [Text]) -> List<Text> { words.map(word => "{word}.") }

// A citation that's read can be rewritten, so these are only the usual spellings, with their full
// stops. They're matched as prefixes, and the first that fits is taken.
pub const page_labels = pages_in_full + with_full_stops(pages_shortened)
pub const line_labels = lines_in_full + with_full_stops(lines_shortened)

// These make a number alone a page. "Transcript 2" may be a volume, so that word needs its "at".
pub const transcript_labels: List<Text> = ["tr. at", "tr.", "transcript at"]

// After one of these labels, the next two numbers are certainly a range.
pub const plural_labels: List<Text> = ["pages", "pp.", "lines", "ll."]

// These only show that a citation goes on, so that it's left alone. More spellings are safer there.
pub const line_words = lines_in_full + lines_shortened + ["ln", "lns"]

// A number after one of these isn't a page or a line.
pub const volume_words: List<Text> = ["day", "vol", "volume"]

// These say that a place is the transcript's. Any document has pages, but only a hearing has days.
pub const hearing_words = transcript_names + ["day"]

// Shortly after one of these, 10:15 is a page and line. "Day" isn't one, since a time follows it
// too.
pub const source_words = transcript_names + pages_in_full + pages_shortened

// These lead in to a citation, and say nothing of their own. No rule calls for leaving out
// "volume", but adding it would give some citations to other quotations.
pub const lead_in_words = source_words + ["at", "see", "day", "hearing", "vol"]

// The full stop of one of these ends no sentence. That of an "Id." may, as short_forms.stet
// decides.
pub const mid_sentence_abbreviations = titles + pages_shortened + ["vol", "tr"]

// These don't name another document. "P." is too short to count as an abbreviation, and "Tr." is
// one of `hearing_words`, so neither is needed.
pub const neutral_abbreviations = titles + ["pp", "vol", "id", "ibid"]
