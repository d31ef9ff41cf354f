// Writes entries out as files, in many layouts, and compares loading one with making its calls.

import evidence { Graph, Kind }
import random
import evidence/records { BadLine, Mistake }
import ./helpers { complaint, pick, refusal }

// These ids are easily confused with each other, or with the file's own words.
table Name   | kind: Kind | id: Str {
  plain      | :claim     | "c"
  keyword    | :claim     | "cite"
  hash       | :claim     | "#1"
  inner_hash | :claim     | "c#1"
  upper      | :report    | "C"
  longer     | :report    | "cc"
  arrow      | :report    | "a->b"
  kind_name  | :report    | "origin"
  only_hash  | :report    | "#"
  hashtag    | :origin    | "#c"
  url        | :origin    | "https://a.example/é#1"
  wide_space | :origin    | "c\u{a0}c"
  last_word  | :origin    | "retract"
}

// The library takes every name, but a file can only have these.
const file_names: List<Name> = Name.all.filter(name => not name.id.starts_with("#"))

table Description | text: Str {
  empty           | ""
  words           | "Ann's  notes,\t3 March"
  same_as_id      | "c"
  comment         | "# not a comment"
  entry           | "cite c -> #1"
}

// Lines that aren't entries at all.
table Garble      | line: Str          | mistake: Mistake {
  capital         | "Retract C"        | :unknown_keyword("Retract")
  no_keyword      | "c -> C"           | :unknown_keyword("c")
  no_id           | "origin"           | :malformed("origin ID DESCRIPTION")
  inline_citation | "report new -> cc" | :malformed("cite ID -> SOURCE...")
  no_arrow        | "cite c C cc"      | :malformed("cite ID -> SOURCE...")
  no_source       | "cite c ->"        | :malformed("cite ID -> SOURCE...")
  bare_retract    | "retract"          | :malformed("retract SOURCE...")
}

type Ids = List<Text> where it.size > 0

type Line =
  | record(Kind, Text, Description)
  | cite(Text, Ids)
  | retract(Ids)
  | commented_out(Text)
  | blank
  | garbled(Garble)

fn some_ids(edit rng: random.Rng, names: [Name], most: Int) -> Ids {
  var ids = List<Text>()
  for _ in 0..=rng.below(most) { ids.push(pick(edit rng, names).id) }
  ids
}

// A file with no mistake.
fn valid_lines(edit rng: random.Rng) -> List<Line> { lines_about(edit rng, file_names) }

// A file of these records. Its lines are shuffled, and may repeat a citation or a retraction.
fn lines_about(edit rng: random.Rng, names: [Name]) -> List<Line> {
  citers = names.filter(name => name.kind != :origin)
  sources = names.filter(name => name.kind != :claim)
  var lines = List<Line>()
  for name in names {
    lines.push(:record(name.kind, name.id, pick(edit rng, Description.all)))
  }

  for _ in 0..rng.below(14) {
    lines.push(:cite(pick(edit rng, citers).id, some_ids(edit rng, sources, 4)))
  }

  for _ in 0..rng.below(3) { lines.push(:retract(some_ids(edit rng, sources, 3))) }
  for _ in 0..rng.below(3) { lines.push(:commented_out(pick(edit rng, sources).id)) }
  for _ in 0..rng.below(4) { lines.push(:blank) }
  rng.shuffle(edit lines)
  lines
}

fn words_of(line: Line) -> List<Text> {
  match line {
    :record(kind, id, description) => [kind.name, id, description.text]
    :cite(from, sources) => ["cite", from, "->"] + sources
    :retract(sources) => ["retract"] + sources
    :commented_out(source) => ["#retract", source]
    :blank => []
    :garbled(garble) => [garble.line]
  }
}

fn may_have_comment(line: Line) -> Bool {
  line is :cite(_, _) | :retract(_) | :garbled(:no_arrow | :no_source | :bare_retract)
}

// A comment's words, which would change the graph or be refused if they were read.
fn some_comment(edit rng: random.Rng) -> List<Text> {
  choices: List<Text> = Name.all.map(name => "{name.id}") + ["->", "#", "missing"]
  var words: List<Text> = [if rng.below(2) == 0 { "#" } else { "#{pick(edit rng, choices)}" }]
  for _ in 0..rng.below(4) { words.push(pick(edit rng, choices)) }
  words
}

// Mixes the kinds of space and of line ending, ends some lines with a comment, and may leave off
// the last ending.
fn write(edit rng: random.Rng, lines: [Line]) -> Text {
  var text: Text = pick(edit rng, ["", "\u{feff}"])
  for index, line in lines {
    text.add(pick(edit rng, ["", "", " ", "\t"]))
    var words = words_of(line)
    if may_have_comment(line) and rng.below(3) == 0 { words.append(some_comment(edit rng)) }
    for position, word in words {
      if position > 0 { text.add(pick(edit rng, [" ", "\t", "  \t "])) }
      text.add(word)
    }

    // Without the space, an empty line's LF would join the CR before it, to make one ending.
    if text.ends_with("\r") or rng.below(4) == 0 { text.add(" ") }
    if index < lines.size - 1 or rng.below(2) == 0 {
      text.add(pick(edit rng, ["\n", "\r\n", "\r"]))
    }
  }

  text
}

// Adds the records, and then makes the other calls in the order of their lines.
fn by_calls(lines: [Line]) -> Graph {
  var graph = Graph.new()
  for line in lines {
    if line is :record(kind, id, description) { graph.add(kind, id, description.text) }
  }

  for line in lines {
    if line is :cite(from, sources) {
      for source in sources { graph.cite(from, source) }
    }

    if line is :retract(sources) {
      for source in sources { graph.mark_retracted(source) }
    }
  }

  graph
}

fn expect_same_graph(text: Str, lines: [Line]) {
  loaded = records.load(text)
  called = by_calls(lines)
  expect loaded == called

  // `==` ignores the order of the ids, which is what ties each to its citations.
  for kind in Kind.all { expect loaded.ids(kind) == called.ids(kind) }
  for name in file_names {
    expect loaded.get(name.id) == called.get(name.id)
    expect loaded.trails(name.id) == called.trails(name.id)
  }
}

// Files that load

test "a file gives the graph that its entries give as calls" (seed: u64) {
  var rng = random.new(seed)
  for _ in 0..5 {
    lines = valid_lines(edit rng)
    expect_same_graph(write(edit rng, lines), lines)
  }
}

test "the order of a file's lines changes no record's origins" (seed: u64) {
  var rng = random.new(seed), lines = valid_lines(edit rng)
  first = records.load(write(edit rng, lines))
  rng.shuffle(edit lines)
  second = records.load(write(edit rng, lines))
  for name in file_names {
    expect first.origins(name.id).sorted() == second.origins(name.id).sorted()
  }
}

// Mistakes

// Each line that can't be right in a file of `valid_lines`, with the mistake that it makes. A bad
// source is tried first, last and between good ones.
fn bad_lines() -> List<(Line, Mistake)> {
  var bad: List<(Line, Mistake)> = [
    (:cite("missing", ["cc"]), :refused(:unknown_id("missing"))),
    (:cite("retract", ["cc"]), :refused(:origin_cites("retract"))),
    (:cite("#1", ["cc"]), :malformed("cite ID -> SOURCE...")),
    (:cite("c", ["#1", "cc"]), :malformed("cite ID -> SOURCE...")),
    (:retract(["#1", "cc"]), :malformed("retract SOURCE...")),
  ]
  for position in 0..3 {
    var sources: List<Text> = ["C", "cc", "retract"]
    sources[position] = "Cc"
    bad.push((:cite("c", sources), :refused(:unknown_id("Cc"))))
    bad.push((:retract(sources), :refused(:unknown_id("Cc"))))
    sources[position] = "c#1"
    bad.push((:cite("c", sources), :refused(:claim_is_cited("c#1"))))
    bad.push((:retract(sources), :refused(:not_a_source("c#1"))))
  }

  for garble in Garble.all { bad.push((:garbled(garble), garble.mistake)) }
  bad
}

test "a bad line is pointed out, wherever it is" (seed: u64) {
  var rng = random.new(seed)
  valid = valid_lines(edit rng)
  for (line, mistake) in bad_lines() {
    at = rng.below(valid.size + 1)
    text = write(edit rng, valid[..at] + [line] + valid[at..])
    expect refusal(text) == BadLine { number: at + 1, mistake }
  }
}

test "an id that's used twice is pointed out at its second line" (seed: u64, kind: Kind) {
  var rng = random.new(seed), lines = valid_lines(edit rng)
  name = pick(edit rng, file_names)
  lines.insert(rng.below(lines.size + 1), :record(kind, name.id, :empty))
  second = lines.find_last_where(line => line is :record(_, id, _) and id == name.id)
    else panic("it was just inserted")
  expect refusal(write(edit rng, lines))
    == BadLine { number: second + 1, mistake: :refused(:duplicate_id(name.id)) }
}

// Comments, and ids that could be taken for one

test "the first id that would start a comment is pointed out, cited or not" (seed: u64) {
  var rng = random.new(seed)
  for _ in 0..5 {
    names = Name.all.filter(name => file_names.has(name) or rng.below(2) == 0)
    lines = lines_about(edit rng, names)
    text = write(edit rng, lines)
    if lines.find_where(line => line is :record(_, id, _) and id.starts_with("#")) is some(at) {
      id = words_of(lines[at])[1]
      expect complaint(text)
        == "line {at + 1}: the id '{id}' can't begin with '#', which starts a comment"
    } else {
      expect_same_graph(text, lines)
    }
  }
}

// A few pieces that mean something on a line, or can't be seen, and any other character.
fn some_id(edit rng: random.Rng, other: Char) -> Text {
  pieces: List<Text> = ["#", "->", "o", "cite", "\u{a0}", "\u{200b}", "\u{feff}", "{other}"]
  List.filled_by(1 + rng.below(3), _ => pick(edit rng, pieces)).join("")
}

test "any source that loads can be cited and retracted by its id, but not by a comment" (
  seed: u64,
  other: Char,
) {
  var rng = random.new(seed)
  for _ in 0..20 {
    text = "claim story\norigin tip\norigin {some_id(edit rng, other)}\n"
    graph = records.load(text) catch _ { continue }
    id = graph.ids(:origin)[1]
    var cited = copy graph, retracted = copy graph
    cited.cite("story", id)
    retracted.mark_retracted(id)
    for comment in ["", " #", " # tip", " #{id} tip"] {
      expect records.load("{text}cite story -> {id}{comment}") == cited
      expect records.load("{text}retract {id}{comment}") == retracted
    }

    for entry in ["cite story -> tip", "retract tip"] {
      expect records.load("{text}{entry} # {id}") == records.load("{text}{entry}")
    }
  }
}

test "an arrow in a comment is only text" {
  expect records.load("origin o\n# report r Seen -> o").ids(:report).is_empty()
}

// Arrows on a record's line

// A word processor or a keyboard might give any of these.
const spaces: List<Text> = ["", " ", "\t", "\u{a0}", "\u{2009}", "\u{202f}", "\u{3000}"]

test "a citation on a record's line is pointed out, however it's spaced" {
  kind = each(Kind.all)
  id: Text = each("", "new", "https://a.example/é#1")
  gaps = spaces.flat_map(first => spaces.map(second => first + second))
  for arrow in gaps.flat_map(left => gaps.map(right => "{left}->{right}")) {
    text = "origin o\n{kind.name} {id}{arrow}o"
    expect refusal(text) == BadLine { number: 2, mistake: :malformed("cite ID -> SOURCE...") }
  }
}

// Tries each place in the line for an arrow, and reads the word that follows it.
fn points_at(line: Str, sources: [Text]) -> Bool {
  chars = line.char_list()
  for start in 2..=chars.size {
    if chars[start - 2] != '-' or chars[start - 1] != '>' { continue }
    var word = ""
    for c in chars[start..] {
      if not c.is_space() { word.push_char(c) } else if word != "" { break }
    }

    if sources.has(word) { return true }
  }

  false
}

test "a record's line is pointed out just when one of its arrows points at a source" (seed: u64) {
  var rng = random.new(seed)
  valid = valid_lines(edit rng).map(line => words_of(line).join(" "))
  words: List<Text> = Name.all.map(name => "{name.id}") + ["new", "-", ">", ",", "\u{200b}"]
  for _ in 0..20 {
    kind = pick(edit rng, Kind.all)
    id: Text = pick(edit rng, ["new", "new", "new", "new->cc", "new->c", "new->x->a->b"])
    var description = "Seen"
    for _ in 0..rng.below(8) {
      description.add(pick(edit rng, spaces))
      description.add(if rng.below(2) == 0 { "->" } else { pick(edit rng, words) })
    }

    var sources = file_names.filter(name => name.kind != :claim).map(name => "{name.id}")
    if kind != :claim { sources.push(id) }
    line = "{kind.name} {id} {description}"
    at = rng.below(valid.size + 1)
    text = (valid[..at] + [line] + valid[at..]).join("\n")
    if points_at(line, sources) {
      expect refusal(text)
        == BadLine { number: at + 1, mistake: :malformed("cite ID -> SOURCE...") }
    } else {
      expect records.load(text).get(id)?.description == description
    }
  }
}

test "an arrow that points at a source ranks as a mistake in a citation" {
  arrow = "report r Seen -> o"
  link = each("cite x -> o", "retract x")
  expect refusal("origin o\n{arrow}\n{link}")?.number == 2
  expect refusal("origin o\n{link}\n{arrow}")?.number == 2
  expect refusal("origin o\n{arrow}\n{each("claim", "claim o", "Claim c")}")?.number == 3
}

// Unusual line breaks

// Unicode's line breaks other than CR and LF. Some editors start a new line at them, and some
// don't.
const odd_breaks: List<Text> = ["\u{b}", "\u{c}", "\u{85}", "\u{2028}", "\u{2029}"]

test "an entry that only some editors show on a line of its own is pointed out" (seed: u64) {
  var rng = random.new(seed)
  lines = valid_lines(edit rng)
  texts = lines.map(line => words_of(line).join(" "))
  for at in 1..lines.size {
    if lines[at - 1] is :blank or lines[at] is :blank | :commented_out(_) { continue }
    var gap: Text = pick(edit rng, ["", " ", "\t"])
    for _ in 0..=rng.below(2) {
      gap.add(pick(edit rng, odd_breaks) + pick(edit rng, ["", " ", "\t"]))
    }

    expect refusal(texts[..at].join("\n") + gap + texts[at..].join("\n"))
      == BadLine { number: at, mistake: :hidden_entry(words_of(lines[at])[0]) }
  }
}

// Every character with the property White_Space, but for CR and LF.
fn spaces_in_a_line() -> List<Char> {
  var found = List<Char>()
  for code in 0..0x110000 {
    if Char.of(u32(code)) is some(c) and c.is_space() and c is not '\r' | '\n' { found.push(c) }
  }

  found
}

test "a keyword after an unusual break is pointed out, whatever spaces are around it" {
  start = "{each("# note", "origin p Seen", "retract o # note")}{each(odd_breaks)}"
  gaps: List<Text> = [""] + spaces_in_a_line().map(c => "{c}")
  for keyword in ["claim", "report", "origin", "cite", "retract"] {
    for left in gaps {
      for right in gaps {
        text = "origin o\n{start}{left}{left}{keyword}"
        expect refusal("{text}{right}") == BadLine { number: 2, mistake: :hidden_entry(keyword) }

        // With no space after it, the keyword is only the start of another word.
        expect refusal("{text}{right}o") == if right == "" { none } else { refusal(text) }
      }
    }
  }
}

test "a pasted line break that hides no entry stays in its description or comment" {
  pasted = "The Herald,{each(odd_breaks)}{each("3 March", "reported late", "# retract o")}"
  expect records.load("# {pasted}\norigin o {pasted}").get("o")?.description == pasted
}

test "a line break in a comment after an entry is refused just when a keyword follows it" {
  entry = "claim c\norigin o\norigin p\n{each("cite c -> o", "retract o")}"
  text = "{entry} # page 2{each(odd_breaks)}"
  expect records.load("{text}p") == records.load(entry)
  for keyword in ["claim", "report", "origin", "cite", "retract"] {
    expect refusal("{text}{keyword} p") == BadLine { number: 4, mistake: :hidden_entry(keyword) }
  }
}

test "a page break can come before an entry" {
  expect records.load("claim a\n\u{c}claim b\n\u{c}\nclaim c").ids(:claim) == ["a", "b", "c"]
}
