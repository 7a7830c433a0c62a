// The copies that a draft is checked against, one for each day of the hearing.
import ./citation { Citation }
import ./hearing { Hearing }
import ./search { Passage }

// A copy that's given alone may have no number.
pub data Day { number: Int?, record: Hearing }

// What goes before a place in this day's copy.
pub fn Day.label(self) -> Text {
  if @number is some(number) { "Day {number}, " } else { "" }
}

// Which of the copies to look in.
pub type Among = every_day | just(Int) | all_but(Int)

pub fn Among.has(self, day: Day) -> Bool {
  match self {
    :every_day => true
    :just(number) => day.number == number
    :all_but(number) => day.number != number
  }
}

// The copies that a citation may be of, if it names this day or none.
pub fn Among.meant_by(named: Int?) -> Among {
  if named is some(number) { :just(number) } else { :every_day }
}

pub type Days { pub readonly all: List<Day>, pub readonly share_a_page: Bool }
  // They're in order of day, and no number means two copies.
  claim are_in_order(@all)
  claim @all.size > 1 or not @share_a_page

pub spec fn are_in_order(all: [Day]) -> Bool {
  every i in 0..all.size {
    every j in i + 1..all.size {
      all[i].number is some(a) and all[j].number is some(b) and a < b
    }
  }
}

fn have_a_page_in_common(all: [Day]) -> Bool {
  var owners = Map<Int, Int>()
  for index, day in all {
    for line in day.record.lines {
      if owners.get_or_insert(line.place.page, index) != index { return true }
    }
  }

  false
}

pub fn Days.new(take all: List<Day>) -> Days {
  require every i in 0..all.size {
    every j in i + 1..all.size {
      all[i].number is some(a) and all[j].number is some(b) and a < b
    }
  }

  share_a_page = all.size > 1 and have_a_page_in_common(all)
  Days { all, share_a_page }
}

pub fn Days.of_one(take record: Hearing) -> Days {
  claim result.all.size == 1

  Days([Day { number: none, record }])
}

pub fn Days.any(self, among: Among, passes: fn(Hearing) -> Bool) -> Bool {
  @all.any(day => among.has(day) and passes(day.record))
}

// A passage of the day at `index`. It's all in that day's copy.
pub data Site { index: Int, passage: Passage }

pub fn Days.day_of(self, site: Site) -> read Day { @all[site.index] }

pub fn Days.citation_of(self, site: Site) -> Citation {
  site.passage.citation(@day_of(site).record.words)
}

// As in "Day 2, 4:3-5".
pub fn Days.place_of(self, site: Site) -> Text { @day_of(site).label() + @citation_of(site).text() }
