// Spells ids in many ways, and expects a record to be refused just when it reads like an earlier
// one. What each id reads as is known from how it was made, and not from the library's rule.

import evidence { Graph, Kind }
import random
import evidence/records { BadLine }
import ./helpers { pick }

// What a reader sees, and the ways to spell it. Some of these are alike, but aren't to be confused.
table Glyph | spellings: List<Text> {
  e         | ["e"]
  e_acute   | ["\u{e9}", "e\u{301}", "e\u{200d}\u{301}", "e\u{341}"]
  capital   | ["\u{c9}", "E\u{301}"]
  two_marks | ["\u{1ec7}", "e\u{323}\u{302}", "e\u{302}\u{323}", "e\u{302}\u{34f}\u{323}"]
  cyrillic  | ["\u{435}"]
  wide      | ["\u{ff45}"]
  k         | ["K", "\u{212a}"]
  hangul    | ["\u{ac00}", "\u{1100}\u{1161}"]
  space     | [" ", "\t", "\u{b}", "\u{85}", "\u{a0}", "\u{2000}", "\u{2028}", "\u{3000}"]
}

const undrawn: List<Text> = [
  "\u{ad}",
  "\u{200b}",
  "\u{200f}",
  "\u{2060}",
  "\u{3164}",
  "\u{fe0f}",
  "\u{feff}",
  "\u{e0041}",
]

// An id as it's read, which has no space at either end. It may be empty.
fn some_reading(edit rng: random.Rng) -> List<Glyph> {
  letters = Glyph.all.filter(glyph => glyph != :space)
  var glyphs = List<Glyph>()
  for position in 0..rng.below(3) {
    if position > 0 { glyphs.grow_by(rng.below(3), :space) }
    glyphs.push(pick(edit rng, letters))
  }

  glyphs
}

fn spell(edit rng: random.Rng, reading: [Glyph]) -> Text {
  margins: List<List<Glyph>> = [[], [], [], [:space], [:space, :space]]
  var id = ""
  for glyph in pick(edit rng, margins) + reading + pick(edit rng, margins) {
    if rng.below(8) == 0 { id.add(pick(edit rng, undrawn)) }
    id.add(pick(edit rng, glyph.spellings))
    if rng.below(8) == 0 { id.add(pick(edit rng, undrawn)) }
  }

  id
}

fn try_to_add(edit graph: Graph, kind: Kind, id: Str) -> Text? {
  graph.add(kind, id) catch problem { return "{problem}" }
  none
}

test "a record is refused just when its id reads like an earlier one, which is named" (seed: u64) {
  var rng = random.new(seed), graph = Graph.new(), added = Map<List<Glyph>, Text>()
  for _ in 0..60 {
    reading = some_reading(edit rng)
    id = spell(edit rng, reading)
    kind = pick(edit rng, Kind.all)
    before = copy graph
    problem = try_to_add(edit graph, kind, id)
    if added.get(reading) is some(twin) {
      reason = if twin == id {
        "is already in use"
      } else {
        "looks the same as the earlier id '{twin}'"
      }

      expect problem == "the id '{id}' {reason}"
      expect graph == before
      expect (graph.get(id) is not none) == (twin == id)
    } else {
      expect problem is none
      expect graph.ids(kind).last() == id
      added[reading] = id
    }
  }
}

test "in a file, the later of two twins is pointed out, even if the earlier is retracted" {
  ids: List<Text> = ["caf\u{e9}", "cafe\u{301}", "\u{a0}caf\u{e9}", "caf\u{e9}\u{200b}"]
  first = each(ids)
  second = each(ids)
  if first == second { return }
  text = "origin {first}\nretract {first}\n{each(Kind.all).name} {second}"
  expect records.load(text) fails BadLine { number: 3, mistake: :refused(_) }
}
