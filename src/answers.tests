import evidence/records

// Either the id can't be printed as it's written or begins with #, and its line is refused, or the
// line that's suggested retracts it and the other source that's named, and nothing else.
fn expect_suggestion_works(id: Str) {
  text = "origin first\norigin {id}\norigin other\n"
  if printable([id]) != "{id}\n" or id.starts_with("#") {
    expect records.load(text) fails records.BadLine { number: 2, .. }
    return
  }

  output = printable(retract(records.load(text), [id, "first"]))
  graph = records.load("{text}{output.cut_text("add the line: ").1 else ""}")
  expect graph.ids(:origin).filter(origin => graph.origins(origin).is_empty()) == ["first", id]
}

fn expect_works_with(c: Char) {
  // These end a word or a line, so no id in a file has them.
  if c is ' ' | '\t' | '\n' | '\u{c}' | '\r' { return }
  for id in ["{c}o", "o{c}o", "o{c}"] { expect_suggestion_works(id) }
}

test "the line that retract suggests works for any id that loads" (c: Char) { expect_works_with(c) }

test "it does so for each character in the blocks that have controls, spaces and marks" {
  (start, end) = each((0, 0x700), (0x2000, 0x2100), (0xfe00, 0x10000), (0x10fe00, 0x110000))
  for code in start..end {
    expect_works_with(Char.of(u32(code)) else panic("it's no surrogate"))
  }
}

test "it does so wherever it has an id that could be taken for a comment" {
  ids: List<Text> = ["tip", "memo", "no#1", "\u{a0}#"]
  text = ids.map(id => "origin {id}\n").join("")
  var named = List<Text>()
  for at in [each(0..4), each(0..4), each(0..4)] { named.push_unique(ids[at]) }

  output = printable(retract(records.load(text), named))
  graph = records.load("{text}{output.cut_text("add the line: ").1 else ""}")
  for id in ids { expect graph.get(id)?.is_retracted == named.has(id) }
}
