// Replaces pieces of a text, and leaves every other byte as it was.

// The piece that `was` at the byte offset `start`, and what it `becomes`.
pub data Edit { start: Int, was: Text, becomes: Text }

// Each piece is really there, whole, and ends before the next begins.
pub spec fn are_in_place(text: [u8], changes: [Edit]) -> Bool {
  (every change in changes { appears_at(text, change.was, change.start) })
    and every i in 1..changes.size {
      changes[i - 1].start + changes[i - 1].was.size <= changes[i].start
    }
}

// The text up to the offset `end`, with these changes made.
pub spec fn edited(text: [u8], changes: [Edit], end: Int) -> [u8] {
  last = changes.last() else return text.slice(0, end) else []
  edited(text, changes[..changes.size - 1], last.start)
    + last.becomes.bytes
    + (text.slice(last.start + last.was.size, end) else [])
}

pub spec fn is_edited(text: [u8], changes: [Edit], saved: [u8]) -> Bool {
  are_in_place(text, changes) and saved == edited(text, changes, text.size)
}

pub fn apply(text: Str, changes: [Edit]) -> Text {
  claim is_edited(text, changes, result)

  var done = "", copied_to = 0
  for index, change in changes {
    invariant copied_to
      == if index == 0 { 0 } else { changes[index - 1].start + changes[index - 1].was.size }

    end = change.start + change.was.size
    if change.start < copied_to or text.slice(change.start, end) != change.was {
      panic("each piece is where it was found, and they're in order")
    }

    done.add(text[copied_to..change.start])
    done.add(change.becomes)
    copied_to = end
  }

  done + text[copied_to..]
}

test "only the pieces change" {
  changes = [Edit { start: 0, was: "ø", becomes: "" }, Edit { start: 4, was: "1", becomes: "1-2" }]
  expect apply("ø, 1, 1", changes) == ", 1-2, 1"
}
