// Finds what a draft has in brackets, and cuts that at its semicolons.

// The text from `start` to `end`. `pair` is the offset of the bracket that opens it.
pub data Clause { start: Int, end: Int, pair: Int }

// The offsets of each outermost pair of brackets. A pair closes within its paragraph.
fn find_pairs(text: Str) -> List<(Int, Int)> {
  var pairs = List<(Int, Int)>(), open = List<Int>(), is_line_blank = true
  for at, byte in text.bytes {
    if byte == '\n' and is_line_blank { open.clear() }
    is_line_blank = byte == '\n' or (is_line_blank and byte.is_space())
    if byte is '(' | '[' { open.push(at) }
    if byte is ')' | ']' and open.pop() is some(start) {
      while pairs.last() is some((inner, _)) and inner > start { _ = pairs.pop() }
      pairs.push((start, at))
    }
  }

  pairs
}

pub fn find_clauses(text: Str) -> List<Clause> {
  var clauses = List<Clause>()
  for (opening, closing) in find_pairs(text) {
    var start = opening + 1
    for part in text[opening + 1..closing].split(';') {
      clauses.push(Clause { start, end: start + part.size, pair: opening })
      start += part.size + 1
    }
  }

  clauses
}

pub fn clause_at(clauses: [Clause], at: Int) -> Clause? {
  clause = try clauses.get(clauses.partition_point(clause => clause.end <= at))
  if clause.start <= at { clause } else { none }
}

// Whether a bracket that opened before this text is still open at its end.
pub fn stays_open(text: Str) -> Bool {
  var depth = 1
  for byte in text.bytes {
    if byte is '(' | '[' { depth += 1 }
    if byte is ')' | ']' { depth -= 1 }
    if depth == 0 { return false }
  }

  true
}

test "inner brackets are part of a clause, and one with no partner isn't a bracket" {
  text = "1) a (b (c) d; e) (f [g]\n \nh)"
  expect find_clauses(text).map(clause => text[clause.start..clause.end]) == ["b (c) d", " e", "g"]
}
