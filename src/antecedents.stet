// Reads each "Id." of a draft as the citation that it stands for.
import ./brackets
import ./day_names { DayName }
import ./documents
import ./mentions { Mention, Reading, Stretch }
import ./prose { token_at }
import ./references { Reference }
import ./short_forms { ShortForm }

// Until it has been joined to its place and its antecedent, a short form isn't understood.
fn mention_of(stretch: Stretch, form: ShortForm) -> Mention {
  text = stretch.text[..stretch.to]
  place = if form.rest is :place { references.reference_from(text, form.end) } else { none }
  Mention {
    reading: :not_understood,
    start: form.start,
    end: place?.end() else (form.end + token_at(text, form.end).size),
    clause: brackets.clause_at(stretch.clauses, form.start),
    short_form: form,
  }
}

// Takes in a later mention that overlaps it. One of them has a short form, and the other may be its
// place.
fn take_in(edit mention: Mention, later: Mention, text: Str) {
  place = if mention.short_form is none { mention.reference() } else { later.reference() }
  mention.end = max(mention.end, later.end)
  mention.short_form = mention.short_form else later.short_form
  if mention.reading is :other_document or later.reading is :other_document {
    mention.reading = :other_document
  } else if place is some(reference) and mention.short_form?.rest is some(:place) {
    size = documents.named_at_start(text[mention.end..])
    mention.reading = if size is none { :citation(reference) } else { :other_document }
    mention.end += size else 0
  } else {
    mention.reading = :not_understood
  }
}

// The mentions of a stretch in order, with its short forms.
fn with_short_forms(stretch: Stretch, full: [Mention]) -> List<Mention> {
  first = stretch.forms.partition_point(form => form.start < stretch.from)
  last = stretch.forms.partition_point(form => form.start < stretch.to)
  short = stretch.forms[first..last]
    .filter(form => form.rest is :place | :unclear)
    .map(form => mention_of(stretch, form))
  var all = List<Mention>()
  for mention in (short + full).sorted_by(each => each.start) {
    if edit all.last() is some(earlier)
        and (earlier.short_form else mention.short_form) is not none
        and mention.start < earlier.end {
      take_in(edit earlier, mention, stretch.text[..stretch.to])
    } else {
      all.push(mention)
    }
  }

  all
}

// What a short form cites, given how its `own` text reads and how the citation before it does.
fn standing_for(form: ShortForm, own: Reading, antecedent: Reading) -> Reading {
  :citation(earlier) = antecedent else return antecedent
  :citation(place) = own else return own
  :citation(Reference { ..place, day: earlier.day, short_form: form })
}

// Whether the mention is one more place of the short form before it, as in "(Id. at 2:2, 2:4)".
fn continues(text: Str, earlier: Mention, mention: Mention) -> Bool {
  earlier.short_form?.rest is some(:place)
    and mention.short_form is none
    and mention.reference() is some(reference)
    and reference.day is none
    and mention.clause is some(own)
    and earlier.clause?.pair == own.pair
    and text.slice(earlier.end, mention.start)?.trim() is some("," | ";" | "and" | ", and")
}

// What has been read of a draft so far.
pub type Antecedents {
  last: Mention? = none,
  pub readonly shared_days: Set<DayName> = Set(),  // those that a short form relies on
}

pub fn Antecedents.new() -> Antecedents { Antecedents {} }

// `mention` is the short form's own.
fn Antecedents.refer_back(
  edit self,
  stretch: Stretch,
  form: ShortForm,
  mention: Mention,
) -> Reading {
  earlier = @last else return :not_understood
  day = earlier.reference()?.day
  own_day = mention.reference()?.day
    else day_names.day_at(stretch.text, stretch.days, form.start, mention.clause)
  @shared_days.extend([day, own_day].filter_map(name => name))
  if own_day is some(name) and name.number != day?.number { return :not_understood }
  standing_for(form, mention.reading, earlier.reading)
}

// Adds the short forms to the `full` mentions of the draft's next stretch.
pub fn Antecedents.read(edit self, stretch: Stretch, full: [Mention]) -> List<Mention> {
  var all = with_short_forms(stretch, full)
  for edit mention in all {
    if @last is some(earlier) and continues(stretch.text, earlier, mention) {
      mention.short_form = ShortForm {
        start: mention.start,
        written: "",
        end: mention.start,
        rest: :place,
      }
    }

    if mention.short_form is some(form) { mention.reading = @refer_back(stretch, form, mention) }
    @last = mention
  }

  all
}
