import ./samples

const testimony: List<Text> = [
  "Q. Did you fish there?",
  "A. No, never. We kept",
  "outside the line.",
  "Q. Did you land any cod?",
  "A. No. We kept none.",
  "Q. Any ling?",
  "A. No, no. We kept outside",
  "the zone.",
]

fn one_day(lines: [Str]) -> Days { Days.of_one(Hearing(samples.lines_of(lines))) }

fn verdict_on(quotation: Str, citation: Str) -> Text {
  days = one_day(testimony.map(line => line[..]))
  cited = references.find_references(citation, 0).first()?.target()
  match judge(days, search.fragments_of(quotation), cited) {
    :confirmed(site) => "confirmed {days.place_of(site)}"
    :corrected(site) => "corrected {days.place_of(site)}"
    :located(site, _) => "located {days.place_of(site)}"
    :doubtful(site, _) => "doubtful {days.place_of(site)}"
    :ambiguous(sites) => sites.map(site => days.place_of(site)).join(" or ")
    :spliced(site) => "spliced {days.place_of(site)}"
    :absent => "absent"
    :unchecked(_) => "unchecked"
  }
}

test "only the exact lines are confirmed" {
  expect verdict_on("kept outside the line", "1:2-3") == "confirmed 1:2-3"
  expect verdict_on(
    "kept outside the line",
    each("1:2", "1:3", "1:1-3", "1:2-4", "1:3-2", "2:1", "99:1", "page 1"),
  ) == "corrected 1:2-3"
  expect verdict_on("kept outside the line", "2:2-3") == "doubtful 1:2-3"
  expect verdict_on("kept outside the line", "") == "located 1:2-3"
}

test "a citation chooses among repeated words, or else none is chosen" {
  expect verdict_on("We kept", "1:5") == "confirmed 1:5"
  expect verdict_on("We kept", "1:4-5") == "corrected 1:5"
  expect verdict_on("We kept", "2:5") == "corrected 2:2"
  expect verdict_on("No", "page 2") == "corrected 2:2"
  expect verdict_on("We kept", "1:1") == "1:2 or 1:5"
  expect verdict_on("We kept", each("", "7:1")) == "1:2 or 1:5 or 2:2"
}

test "an omission stays in one answer if it can" {
  expect verdict_on("No ... outside", "page 1") == "corrected 1:2-3"
  expect verdict_on("never ... none", "1:2-5") == "confirmed 1:2-5"
}

test "a quotation that isn't faithful is never confirmed" {
  expect verdict_on("We kept the line", "1:2-3") == "absent"
  expect verdict_on("the line ... never", "1:2-3") == "absent"
  expect verdict_on("We kept ... cod", "1:2-4") == "spliced 1:2-4"
  expect verdict_on("Did you fish ... never", "1:1-2") == "spliced 1:1-2"
  expect verdict_on("land any cod ... We kept", "1:4-5") == "spliced 1:4-5"
  expect verdict_on("...", "1:2") == "absent"
}

// The first "The" is the chair's, who never says "my log".
test "a true quotation is confirmed, though an earlier match of its middle leads nowhere" {
  days = one_day(["Q. Did you fish?", "THE CHAIR: One moment.", "THE WITNESS: It is in my log."])
  cited = references.find_references("1:1-3", 0).first()?.target()
  expect judge(days, search.fragments_of("Did you fish ... The ... my log"), cited) is :confirmed(_)
}

test "an omission can't join two witnesses whom the copy doesn't name" {
  days = one_day([
    "Q. Cod?",
    "A. We fished there.",
    "(The witness withdrew.)",
    "Q. Ling?",
    "A. Every day.",
  ])
  expect judge(days, search.fragments_of("We fished there ... every day"), none) is :spliced(_)
}

// Each event has some people speak. No two of them are the same person.
table Event       | lines: Str {
  named_witness   | "MS INGRID BERG, sworn\nA. #."
  untitled_one    | "OLE BERG, sworn\nA. #."
  unnamed_witness | "(The witness withdrew.)\nA. #."
  unnamed_counsel | "CROSS-EXAMINATION\nQ. #?"
  namesake        | "MR BERG: #."
  bench           | "JUDGE BERG: #."
  after_a_gap     | "!#."
}

test "an omission never joins the words of two people" (drawn: List<Event>) {
  var text = "", events = List<Event>()
  for event in drawn.first_items(8) {
    is_nameless = event is :unnamed_witness | :unnamed_counsel | :after_a_gap
    if events.has(event) and not is_nameless { continue }
    text.add("{event.lines.replace("#", "w{events.size}")}\n")
    events.push(event)
  }

  days = one_day(text.lines())
  for later in 0..events.size {
    for earlier in 0..later {
      expect judge(days, search.fragments_of("w{earlier} ... w{later}"), none) is :spliced(_)
    }
  }
}
