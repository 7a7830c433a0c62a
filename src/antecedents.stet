// Reads each "Id." of a draft as the citation that it stands for.
import ./brackets
import ./dates
import ./day_names { DayName }
import ./extent
import ./mentions { Mention, Reading, Stretch }
import ./owners { Owners }
import ./prose { after_spaces, is_word, token_at }
import ./references { Reference }
import ./sentences { words_in }
import ./short_forms { Referral, ShortForm }
import ./unread

const parting_words: List<Text> = ["and", "also", "but", "cf", "compare", "day", "see", "tr"]

// Until it has been joined to its place and its antecedent, a short form isn't understood. One that
// seems to be alone may go on, as "Id., line 3" does.
fn mention_of(stretch: Stretch, take form: ShortForm) -> Mention {
  text = stretch.text[..stretch.to]
  clause = brackets.clause_at(stretch.clauses, form.start)
  var end = form.end
  if form.rest is :alone(ends_sentence) {
    if not (ends_sentence and is_word(token_at(text, after_spaces(text, end)))) {
      end = extent.end_of_word(text, form.start, end, clause is not none)
    }

    if end > form.end {
      form.rest = :unclear
    } else if ends_sentence {
      end = form.word_end() - 1  // The full stop is left to the sentence.
    }
  } else {
    place = if form.rest is :place { references.reference_from(text, end) } else { none }
    end = place?.end() else dates.after_any_date(text, end) else (end + token_at(text, end).size)
  }

  Mention { reading: :not_understood, start: form.start, end, clause, short_form: form }
}

// Whether a later mention may be the place of a short form that seems to have none, as in "(Id.
// (Berg), 4:3)" and "Id. (at 4:3)".
fn may_be_its_place(text: Str, mention: Mention, later: Mention) -> Bool {
  if mention.short_form?.rest is not some(:alone(false) | :unclear) { return false }
  if later.reference() is none or later.reference()?.day is not none { return false }
  between = text[mention.end..later.start]
  words = words_in(dates.without_dates(between))
  if mention.clause is not none {
    return mention.clause == later.clause and not words.any(word => parting_words.has(word))
  }

  not (between.has(';') or between.has('\n')) and words.all(word => word is "at" | "vol")
}

// Takes in a later mention that's part of it. One of them has a short form, and the other may be
// its place.
fn take_in(edit mention: Mention, later: Mention, owners: Owners) {
  place = if mention.short_form is none { mention.reference() } else { later.reference() }
  mention.end = max(mention.end, later.end)
  mention.short_form = mention.short_form else later.short_form
  if edit mention.short_form is some(form) and form.rest is :alone(_) { form.rest = :unclear }
  if mention.reading is :other_document or later.reading is :other_document {
    mention.reading = :other_document
  } else if place is some(reference) and mention.short_form?.rest is some(:place) {
    name_end = owners.end_of_name_after(mention.end)
    mention.reading = if name_end is none { :citation(reference) } else { :other_document }
    mention.end = name_end else mention.end
  } else {
    mention.reading = :not_understood
  }
}

// The mentions of a stretch in order, with its short forms.
fn with_short_forms(stretch: Stretch, owners: Owners, full: [Mention]) -> List<Mention> {
  first = stretch.forms.partition_point(form => form.start < stretch.from)
  last = stretch.forms.partition_point(form => form.start < stretch.to)
  short = stretch.forms[first..last]
    .filter(form => form.rest is not :own_day)
    .map(form => mention_of(stretch, form))
  var all = List<Mention>()
  for mention in (short + full).sorted_by(each => each.start) {
    if edit all.last() is some(earlier)
        and (earlier.short_form else mention.short_form) is not none
        and (mention.start < earlier.end or may_be_its_place(stretch.text, earlier, mention)) {
      take_in(edit earlier, mention, owners)
    } else {
      all.push(mention)
    }
  }

  all
}

// What a mention that refers back cites, given how its `own` text reads and how the citation before
// it does.
fn standing_for(referral: Referral, own: Reading, antecedent: Reading) -> Reading {
  // It cites the transcript only if the citation before it does, and then on the same day.
  claim if result is :citation(read_as) {
    antecedent is :citation(before)
      and read_as.day == before.day
      and read_as.referral == referral
      and if referral is :by_word(ShortForm { rest: :alone(_), .. }) {
        read_as.cited == before.cited
      } else {
        own is :citation(given) and read_as.cited == given.cited
      }
  }

  claim if antecedent is :citation(_)
      and (referral is :by_word(ShortForm { rest: :alone(_), .. }) or own is :citation(_)) {
    result is :citation(_)
  }

  :citation(earlier) = antecedent else return antecedent
  if referral is :by_word(form) and form.rest is :alone(_) {
    return :citation(Reference {
      cited: earlier.cited,
      style: :numeric,
      start: form.start,
      written: form.written,
      day: earlier.day,
      referral,
    })
  }

  :citation(place) = own else return own
  :citation(Reference { ..place, day: earlier.day, referral })
}

// Whether the mention is listed with the one before it, as the 2:4 is in "(Id. at 2:2, 2:4)".
fn continues(text: Str, earlier: Mention, mention: Mention) -> Bool {
  mention.reference() is some(reference)
    and reference.day is none
    and mention.clause is some(own)
    and earlier.clause?.pair == own.pair
    and text.slice(earlier.end, mention.start)?.trim() is some("," | ";" | "and" | ", and")
}

// Whether a citation that refers back may be another document's, given that the one `before` it may
// be. A page with no line is how a case is cited.
fn shares_doubt(own: Reference, before: Reference) -> Bool {
  own.referral is some(:further_place) or own.cited is :pages(_, _) or before.cited is :pages(_, _)
}

// What has been read of a draft so far.
pub type Antecedents {
  last: Mention? = none,
  last_refers_back: Bool = false,
  pub readonly shared_days: Set<DayName> = Set(),  // those that a short form relies on
  // Where a citation starts, and where the short form does that relies on its pages and lines.
  pub readonly repeats: Map<Int, Int> = Map(),
  pub readonly doubted: Set<Int> = Set(),  // where those start that may be another document's
}

pub fn Antecedents.new() -> Antecedents { Antecedents {} }

// How the draft's next mention refers back, if it does.
fn Antecedents.referral_of(self, text: Str, mention: Mention) -> Referral? {
  if mention.short_form is some(form) { return :by_word(form) }
  is_further = @last_refers_back and @last is some(earlier) and continues(text, earlier, mention)
  if is_further { :further_place } else { none }
}

fn Antecedents.refer_back(
  edit self,
  stretch: Stretch,
  owners: Owners,
  referral: Referral,
  mention: Mention,
) -> Reading {
  earlier = @last else return :not_understood
  start = mention.short_form?.start else mention.start
  if unread.cites_something(stretch.text[..start], stretch.clauses, earlier.end) {
    return :not_understood
  }

  if earlier.reference() is some(cited) and referral is :by_word(form) and form.rest is not :place {
    @repeats[cited.start] = start
  }

  day = earlier.reference()?.day
  own_day = mention.reference()?.day
    else day_names.day_at(stretch.text, stretch.days, start, mention.clause)
  @shared_days.extend([day, own_day].filter_map(name => name))
  if own_day is some(name) and name.number != day?.number { return :not_understood }
  if owners.follows_an_abbreviation(start) { return :other_document }
  reading = standing_for(referral, mention.reading, earlier.reading)
  if reading is :citation(own) and earlier.reference() is some(before) {
    // A number may be part of a citation that isn't read, as in "12 F.3d 45".
    follows_a_number = stretch.text[earlier.end..start].bytes.any(b => b.is_digit())
    if follows_a_number or (@doubted.has(before.start) and shares_doubt(own, before)) {
      @doubted.add(own.start)
    }
  }

  reading
}

// Adds the short forms to the `full` mentions of the draft's next stretch.
pub fn Antecedents.read(
  edit self,
  stretch: Stretch,
  owners: Owners,
  full: [Mention],
) -> List<Mention> {
  var all = with_short_forms(stretch, owners, full)
  for edit mention in all {
    referral = @referral_of(stretch.text, mention)
    if referral is some(own) { mention.reading = @refer_back(stretch, owners, own, mention) }
    @last = mention
    @last_refers_back = referral is not none
  }

  all
}
