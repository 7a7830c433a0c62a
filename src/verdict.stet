// Decides whether a quotation is in the transcript, and whether it's cited to the right place.
import ./citation { Citation, Place }
import ./company { Company }
import ./days { Among, Days, Site }
import ./hearing { Hearing, Word }
import ./nearest
import ./references { Cited, Target }
import ./search { Fragment, Passage, Wanted }

pub type Verdict =
  | confirmed(Site)        // the words are there, on just the lines that are cited
  | corrected(Site)        // the words are there, but the citation is wrong or isn't exact
  | located(Site, Doubt?)  // the words are there, and the draft has no citation of them alone
  | doubtful(Site, Doubt)  // the words are there, but the citation may be meant for others
  | ambiguous(List<Site>)  // they're in several places, and the citation doesn't say which
  | spliced(Site)          // an omission joins the words of different speakers
  | absent
  | unchecked(day: Int)  // the citation names a day whose copy wasn't given

// The whole quotation is in one day's copy, in order and with each omission marked.
pub spec fn is_faithful(days: Days, fragments: [Fragment], site: Site) -> Bool {
  days.all.get(site.index) is some(day)
    and search.appears_in(day.record.words, fragments, site.passage)
    and search.keeps_speakers_apart(day.record.words, fragments, site.passage.starts)
}

pub spec fn fills(days: Days, site: Site, lines: Citation) -> Bool {
  days.all.get(site.index) is some(day) and search.fills(day.record.words, site.passage, lines)
}

// Whether an omission takes the quotation from one question and its answer to another.
pub fn skips_to_another_exchange(record: Hearing, fragments: [Fragment], passage: Passage) -> Bool {
  for k in 1..fragments.size {
    before = passage.starts[k - 1] + fragments[k - 1].size - 1
    if record.exchange_of(before) != record.exchange_of(passage.starts[k]) { return true }
  }

  false
}

fn shares_a_line(found: Citation, cited: Cited?) -> Bool {
  cited is some(:lines(lines)) and found.first <= lines.last and lines.first <= found.last
}

pub fn shares_a_page(found: Citation, cited: Cited?) -> Bool {
  match cited else return false {
    :lines(lines) => found.first.page <= lines.last.page and lines.first.page <= found.last.page
    :pages(first, last) => found.first.page <= last and first <= found.last.page
  }
}

fn keeps_to_one_exchange(days: Days, fragments: [Fragment], site: Site) -> Bool {
  not skips_to_another_exchange(days.day_of(site).record, fragments, site.passage)
}

spec fn is_among(days: Days, among: Among, site: Site) -> Bool {
  days.all.get(site.index) is some(day) and among.has(day)
}

spec fn is_wanted(
  days: Days,
  among: Among,
  fragments: [Fragment],
  site: Site,
  wanted: Wanted,
) -> Bool {
  is_among(days, among, site)
    and search.is_wanted(days.all[site.index].record.words, fragments, site.passage, wanted)
}

// Each copy is searched by itself, in order of day.
fn find_sites(days: Days, among: Among, fragments: [Fragment], wanted: Wanted) -> List<Site> {
  claim every site in result { is_wanted(days, among, fragments, site, wanted) }
  claim if result.is_empty() {
    every site: Site { not is_wanted(days, among, fragments, site, wanted) }
  }

  var found = List<Site>()
  for index, day in days.all {
    if not among.has(day) { continue }
    for passage in search.find_passages(day.record.words, fragments, wanted) {
      found.push(Site { index, passage })
    }
  }

  found
}

spec fn is_exact_among(
  days: Days,
  among: Among,
  fragments: [Fragment],
  site: Site,
  cited: Cited?,
) -> Bool {
  is_among(days, among, site)
    and is_faithful(days, fragments, site)
    and cited is some(:lines(lines))
    and fills(days, site, lines)
}

// A passage for each day that has the words on just the cited lines.
fn exact_sites(days: Days, among: Among, fragments: [Fragment], cited: Cited?) -> List<Site> {
  claim every site in result { is_exact_among(days, among, fragments, site, cited) }
  claim if result.is_empty() {
    every site: Site { not is_exact_among(days, among, fragments, site, cited) }
  }

  claim every i in 1..result.size { result[i - 1].index != result[i].index }

  some(:lines(lines)) = cited else return []
  var found = find_sites(days, among, fragments, Wanted { cited: lines })
  found.dedup_by(site => site.index)
  found
}

// Keeps the sites that pass the test, unless none does.
fn prefer(edit sites: List<Site>, is_better: fn(Site) -> Bool) {
  better = sites.filter(is_better)
  if not better.is_empty() { sites = better }
}

// A mistaken citation is usually close. But a passage of many pages is close to anything, so those
// that keep to one exchange come first.
fn likeliest(days: Days, fragments: [Fragment], cited: Cited?, all: [Site]) -> List<Site> {
  claim every site in result { all.has(site) }
  claim result.is_empty() == all.is_empty()

  var sites = copy all
  prefer(edit sites, site => keeps_to_one_exchange(days, fragments, site))
  prefer(edit sites, site => shares_a_line(days.citation_of(site), cited))
  prefer(edit sites, site => shares_a_page(days.citation_of(site), cited))
  sites.dedup_by(site => (site.index, days.citation_of(site)))
  sites
}

// The passage that the drafter must have meant, if that hides a change of speaker. The faithful
// passages may be mere coincidences, which take their words from different exchanges.
fn hidden_splice(days: Days, among: Among, fragments: [Fragment], faithful: [Site]) -> Site? {
  if fragments.size < 2 or faithful.any(site => keeps_to_one_exchange(days, fragments, site)) {
    return none
  }

  find_sites(days, among, fragments, Wanted { may_change_speaker: true })
    .filter(site => faithful.is_empty() or keeps_to_one_exchange(days, fragments, site))
    .min_by(site => site.passage.last_word - site.passage.first_word)
}

// Where a quotation was most likely taken from. It's `exact` if that's on just the cited lines.
type Choice = exact(Site) | inexact(Site) | tied(List<Site>) | spliced(Site) | absent

fn choose(days: Days, among: Among, fragments: [Fragment], cited: Cited?) -> Choice {
  claim if result is :exact(site) { is_exact_among(days, among, fragments, site, cited) }
  claim if result is :inexact(site) {
    is_among(days, among, site) and is_faithful(days, fragments, site)
  }

  claim if result is :tied(sites) {
    sites.size > 1 and every site in sites { is_faithful(days, fragments, site) }
  }

  claim if result is :absent {
    every site: Site {
      not (is_among(days, among, site) and is_faithful(days, fragments, site))
    }
  }

  // Words on just the cited lines are chosen, unless two days have them there.
  claim every site: Site {
    if is_exact_among(days, among, fragments, site, cited) {
      result is :exact(_) or (result is :tied(_) and among is not :just(_) and days.all.size > 1)
    }
  }

  exact = exact_sites(days, among, fragments, cited)
  if exact is [site] { return :exact(site) }
  if not exact.is_empty() { return :tied(exact) }

  sites = find_sites(days, among, fragments, Wanted {})
  if hidden_splice(days, among, fragments, sites) is some(splice) { return :spliced(splice) }
  if sites.is_empty() { return :absent }

  likely = likeliest(days, fragments, cited, sites)
  if likely is [site] { :inexact(site) } else { :tied(likely) }
}

fn takes_in_part(cited: Cited, found: Citation) -> Bool {
  if cited is :lines(_) { shares_a_line(found, cited) } else { shares_a_page(found, cited) }
}

// Why a citation may be right, though it doesn't name just the lines of its quotation.
pub table Doubt   | reason: Str {
  one_of_a_list   | "it's one of several, and another points to these words"
  serves_another  | "it also points to another quotation in the sentence"
  not_in_the_copy | "it points to text that this copy lacks"
  nearly_there    | "the cited place has nearly these words"
  serves_the_rest | "it may be for the rest of the sentence"
  names_no_day    | "it names no day"
  on_another_day  | "the words are on another day"
  is_repeated     | "an Id. or Ibid. after it would change with it"
  may_be_anothers | "it may be another document's"
}

fn points_to(cited: Cited, quotation: Str, spoken: [Word]) -> Bool {
  search.find_passages(spoken, search.fragments_of(quotation))
    .any(passage => takes_in_part(cited, passage.citation(spoken)))
}

fn lines_meant(cited: Cited) -> Citation {
  claim if cited is :lines(lines) { result == lines }

  // A page alone means every line on it, and no other.
  claim if cited is :pages(first, last) {
    every place: Place {
      if place.line >= 1 {
        (result.first <= place <= result.last) == (first <= place.page <= last)
      }
    }
  }

  match cited {
    :lines(lines) => lines
    :pages(first, last) => Citation {
      first: Place { page: first, line: 1 },
      last: Place { page: last, line: Int.max_value() },
    }
  }
}

fn takes_in_all(cited: Cited, found: Citation) -> Bool {
  meant = lines_meant(cited)
  meant.first <= found.first and found.last <= meant.last
}

// The words that are on these lines, wholly or in part.
fn words_on(spoken: [Word], lines: Citation) -> [Word] {
  rest = spoken[spoken.partition_point(word => word.last < lines.first)..]
  rest[..rest.partition_point(word => word.first <= lines.last)]
}

// What an ellipsis passes over isn't quoted.
fn has_a_quoted_word(
  lines: Citation,
  spoken: [Word],
  fragments: [Fragment],
  passage: Passage,
) -> Bool {
  for k, start in passage.starts {
    if not words_on(spoken[start..start + fragments[k].size], lines).is_empty() { return true }
  }

  false
}

// Whether the quotation would be called misquoted, if these were the only words.
fn is_misquoted_from(spoken: [Word], fragments: [Fragment]) -> Bool {
  search.find_passages(spoken, fragments, Wanted { may_change_speaker: true }).is_empty()
    and nearest.closest(spoken, fragments, _ => false) is not none
}

// A citation isn't corrected to the lines of `site` if there's any doubt.
fn doubt_about(
  days: Days,
  fragments: [Fragment],
  site: Site,
  target: Target,
  company: Company,
) -> Doubt? {
  own_day = days.day_of(site)
  among = Among.meant_by(target.day)
  (found, cited, meant) = (days.citation_of(site), target.cited, lines_meant(target.cited))
  if company.listed_with.any(
    other => Among.meant_by(other.day).has(own_day) and takes_in_part(other.cited, found)
  ) {
    return :one_of_a_list
  }

  if company.quoted_with.any(
    other => days.any(among, record => points_to(cited, other, record.words))
  ) {
    return :serves_another
  }

  if not (among.has(own_day) and takes_in_part(cited, found))
      and days.any(among, record => record.lacks_part_of(meant)) {
    return :not_in_the_copy
  }

  if not (among.has(own_day)
        and has_a_quoted_word(meant, own_day.record.words, fragments, site.passage))
      and days.any(among, record => is_misquoted_from(words_on(record.words, meant), fragments)) {
    return :nearly_there
  }

  if company.has_prose_before_citation { :serves_the_rest } else { none }
}

// The passage is on just the lines that are cited, in a copy that may be the cited day's.
pub spec fn is_right(days: Days, site: Site, target: Target) -> Bool {
  target.cited is :lines(lines)
    and fills(days, site, lines)
    and (target.day is none or target.day == days.all.get(site.index)?.number)
}

pub fn judge(
  days: Days,
  fragments: [Fragment],
  target: Target?,
  company: Company = Company {},
) -> Verdict {
  // Whatever is confirmed or given a citation has its words in order, with each omission marked.
  claim if result is :confirmed(site) | :corrected(site) | :located(site, _) | :doubtful(site, _) {
    is_faithful(days, fragments, site)
  }

  claim if result is :ambiguous(sites) {
    sites.size > 1 and every site in sites { is_faithful(days, fragments, site) }
  }

  // A citation that names a day is confirmed only by that day's copy.
  claim if result is :confirmed(site) { target is some(given) and is_right(days, site, given) }

  // A true quotation that's rightly cited is always confirmed, if its citation can mean only one
  // copy.
  claim if target is some(given)
      and (given.day is not none or days.all.size == 1)
      and result is not :confirmed(_) {
    every site: Site {
      not (is_faithful(days, fragments, site) and is_right(days, site, given))
    }
  }

  // However it's cited, a true quotation is never called misquoted or missing.
  claim if result is :absent {
    every site: Site { not is_faithful(days, fragments, site) }
  }

  // Only a citation that the draft has can be corrected, and not one that may be a paraphrase's.
  claim if result is :corrected(_) { target is not none and not company.has_prose_before_citation }

  // No correction moves an "Id."
  claim if result is :corrected(_) { company.repeated_at is none }

  // Nor is an "Id." corrected if it may be another document's.
  claim if result is :corrected(_) { not company.may_cite_another }

  // Where any day has the words on just the cited lines, no correction takes the citation off them.
  claim if result is :corrected(own) and target?.cited is some(:lines(lines)) {
    every site: Site {
      if is_faithful(days, fragments, site) and fills(days, site, lines) { fills(days, own, lines) }
    }
  }

  // Where copies share a page, a citation that names no day is never confirmed or corrected.
  claim if result is :confirmed(_) | :corrected(_) {
    target?.day is not none or not days.share_a_page
  }

  // A correction to another day needs no change to the pages and lines, and moves no other
  // citation.
  claim if result is :corrected(site)
      and target is some(given)
      and given.day is some(number)
      and days.all.get(site.index)?.number != number {
    given.cited is :lines(lines)
      and fills(days, site, lines)
      and not (company.shares_its_day or company.is_apart_from_its_day)
  }

  claim (result is :unchecked(_))
    == (target?.day is some(number) and every day in days.all { day.number != number })

  named = target?.day
  if named is some(number) and not days.all.any(day => day.number == number) {
    return :unchecked(number)
  }

  var choice = choose(days, Among.meant_by(named), fragments, target?.cited)
  if choice is :absent and named is some(number) {
    choice = choose(days, :all_but(number), fragments, target?.cited)
  }

  (site, is_exact) = match choice {
    :exact(site) => (site, true)
    :inexact(site) => (site, false)
    :tied(sites) => return :ambiguous(sites)
    :spliced(site) => return :spliced(site)
    :absent => return :absent
  }

  given = target else return :located(site, none)
  is_on_its_day = Among.meant_by(named).has(days.day_of(site))
  is_right_as_written = is_exact and is_on_its_day
  if not is_right_as_written and doubt_about(days, fragments, site, given, company) is some(doubt) {
    return match doubt {
      :one_of_a_list | :serves_another | :not_in_the_copy => :located(site, doubt)
      :serves_the_rest if is_on_its_day and takes_in_all(given.cited, days.citation_of(site)) =>
        :located(site, doubt)
      else => :doubtful(site, doubt)
    }
  }

  if named is none and days.share_a_page { return :doubtful(site, :names_no_day) }
  if is_right_as_written { return :confirmed(site) }
  is_repeated = company.repeated_at is not none
  if not is_on_its_day {
    keeps_its_day = company.shares_its_day or company.is_apart_from_its_day
    is_only_the_day_wrong =
      is_exact and not (keeps_its_day or is_repeated or company.may_cite_another)
    return if is_only_the_day_wrong { :corrected(site) } else { :doubtful(site, :on_another_day) }
  }

  // The lines may be right and the day wrong, and there's no telling.
  if named is some(number) {
    rivals = exact_sites(days, :all_but(number), fragments, given.cited)
    if not rivals.is_empty() {
      return :ambiguous((rivals + [site]).sorted_by(each => each.index))
    }
  }

  if is_repeated { return :doubtful(site, :is_repeated) }
  if company.may_cite_another { :doubtful(site, :may_be_anothers) } else { :corrected(site) }
}

// The citation that's given to a quotation is right: if the draft takes it, it's confirmed.
pub proof fn what_is_given_is_confirmed(
  days: Days,
  fragments: [Fragment],
  target: Target?,
  company: Company,
) {
  claim if judge(days, fragments, target, company) returns first
      and first is :corrected(site) | :located(site, _) | :doubtful(site, _)
      and judge(
        days,
        fragments,
        Target { cited: :lines(days.citation_of(site)), day: days.day_of(site).number },
        company,
      ) returns second {
    second is :confirmed(_)
  }
}

// Only the day, pages and lines that a citation stands for decide whether it's confirmed. So an
// "Id." is confirmed just where its citation in full is, whatever else the draft has around either.
pub proof fn only_the_place_confirms(
  days: Days,
  fragments: [Fragment],
  target: Target?,
  one: Company,
  other: Company,
) {
  claim if judge(days, fragments, target, one) returns first
      and judge(days, fragments, target, other) returns second
      and first is :confirmed(_) {
    second == first
  }
}
