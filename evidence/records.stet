// Reads a file of records, which has one on each line, in any order.
//
//     # A comment has a line to itself, or ends a citation or a retraction.
//     claim   cracks  The bridge has cracks
//     report  herald  The Herald, 3 March
//     origin  memo    The engineer's memo
//     cite    cracks -> herald memo
//     cite    herald -> memo  # on page 2
//     retract herald          # withdrawn on 5 March

pub module

part record_line, proofs/records

import unicode
import ./evidence { Graph, Kind, Problem }
import ./looks

pub type Mistake =
  | unknown_keyword(Text)
  | malformed(usage: Text)
  | refused(Problem)
  | hidden_entry(keyword: Text)
  | unprintable_id(Text)
  | comment_as_id(Text)

// Lines are numbered from 1.
pub data BadLine { number: Int, mistake: Mistake }

BadLine is Shown {
  fn text(self) -> Text {
    reason = match @mistake {
      :unknown_keyword(word) =>
        "expected claim, report, origin, cite or retract, but found '{word}'"
      :malformed(usage) => "expected '{usage}'"
      :refused(problem) => "{problem}"
      :hidden_entry(keyword) =>
        "'{keyword}' follows an unusual line break: replace that with a newline or a space"
      :unprintable_id(id) => "the id '{id}' has a character that can't be printed"
      :comment_as_id(id) => "the id '{id}' can't begin with '#', which starts a comment"
    }

    "line {@number}: {reason}"
  }
}

// Builds the graph that a file describes. One bad line fails the whole file, since leaving out a
// citation or a retraction would change the answers.
pub fn load(text: Str) -> Graph fails BadLine {
  claim terminates
  claim never panics

  normalized = with_lf_endings(text)
  load_lines(normalized.lines())
}

// Returns the number that a `BadLine` would have for whatever follows this start of a file.
pub fn line_number_after(start: Str) -> Int {
  claim terminates
  claim never panics

  with_lf_endings(start).count("\n") + 1
}

// A lone CR ends a line too, or it would hide the next record in a comment or a description.
fn with_lf_endings(text: Str) -> Text {
  if not text.has('\r') { return text }
  text.replace("\r\n", "\n").replace("\r", "\n")
}

fn load_lines(lines: [Str]) -> Graph fails BadLine {
  // No line is skipped: the graph has every record, citation and retraction that's on one.
  // - Cutting the text into lines, and a line into its first words, is only tested.
  claim if succeeds {
    every line in lines { has_record(result, line) and has_links(result, line) }
  }

  // It has no other citation or retraction, so nothing in a comment makes one.
  claim if succeeds { adds_only_links(result, Graph.new(), lines) }

  // A line can name any of its records, and no id cuts that line short.
  claim if succeeds { can_name_all(result) }

  var graph = Graph.new()

  // The records are all added first, so that a line can name one that's further down.
  for index, line in lines {
    invariant every done in lines[..index] { has_record(graph, done) }
    invariant adds_only_links(graph, Graph.new(), []) and can_name_all(graph)

    at_line(index, () => read_record(edit graph, line))
  }

  arrows = ArrowCheck(graph)
  for index, line in lines {
    invariant every each in lines { has_record(graph, each) }
    invariant every done in lines[..index] { has_links(graph, done) }
    invariant adds_only_links(graph, Graph.new(), lines) and can_name_all(graph)

    at_line(index, () => link_or_refuse_arrow(edit graph, arrows, line))
  }

  graph
}

// Blames the line at this index for anything that goes wrong in reading it.
fn at_line(index: Int, read_line: fn() fails Mistake | Problem) fails BadLine {
  read_line() catch e {
    mistake: Mistake = match e {
      Mistake(mistake_in_line) => mistake_in_line
      Problem(problem) => :refused(problem)
    }

    fail BadLine { number: index + 1, mistake }
  }
}

// Adds the line's record, if it has one, and checks its keyword.
fn read_record(edit graph: Graph, line: Str) {
  claim if succeeds { has_record(graph, line) and keeps_records(graph, old graph) }
  claim if succeeds { adds_only_links(graph, old graph, []) }
  claim if succeeds and can_name_all(old graph) { can_name_all(graph) }

  refuse_hidden_entry(line)
  (keyword, rest) = cut_word(line)
  if keyword.is_empty() or keyword.starts_with("#") { return }
  if Kind.from_name(keyword) is some(kind) {
    add_record(edit graph, kind, rest)
  } else if not is_keyword(keyword) {
    fail Mistake.unknown_keyword(keyword)
  }
}

// What follows an odd break is a line of its own in some editors, and part of a comment or a
// description in others. If it reads as an entry, either guess could change the answers unseen.
fn refuse_hidden_entry(line: Str) fails Mistake {
  for part in unicode.split_where(line.trim(), is_odd_break)[1..] {
    if unicode.words(part).first() is some(word) and is_keyword(word) { fail :hidden_entry(word) }
  }
}

// These are Unicode's line breaks, other than CR and LF.
fn is_odd_break(c: Char) -> Bool { c is '\u{b}' | '\u{c}' | '\u{85}' | '\u{2028}' | '\u{2029}' }

fn is_keyword(word: Str) -> Bool {
  Kind.from_name(word) is not none or word == "cite" or word == "retract"
}

// Does the part of a line that needs all the records: it applies a line of citations or
// retractions, and refuses a record's line that has an arrow to a source.
fn link_or_refuse_arrow(edit graph: Graph, arrows: ArrowCheck, line: Str) {
  claim if succeeds {
    has_links(graph, line) and keeps_records(graph, old graph) and keeps_links(graph, old graph)
  }

  claim if succeeds { adds_only_links(graph, old graph, [line]) }
  claim if succeeds and can_name_all(old graph) { can_name_all(graph) }

  (keyword, rest) = cut_word(line)
  if keyword == "cite" { add_citations(edit graph, words_before_comment(rest)) }
  if keyword == "retract" { add_retractions(edit graph, words_before_comment(rest)) }
  if Kind.from_name(keyword) is not none { arrows.refuse_any_to_source(graph, rest) }
}

// A comment starts at a word that begins with `#`, and runs to the end of the line.
fn words_before_comment(text: Str) -> List<Str> {
  var words = text.words().list()
  if words.find_where(word => word.starts_with("#")) is some(start) { words.truncate(start) }
  words
}

const cite_usage = "cite ID -> SOURCE..."

fn add_citations(edit graph: Graph, words: [Str]) {
  claim if succeeds {
    has_citations(graph, words)
      and keeps_records(graph, old graph)
      and keeps_links(graph, old graph)
  }

  claim if succeeds { only_cites(graph, old graph, words) }

  if words.size < 3 or words[1] != "->" { fail Mistake.malformed(cite_usage) }
  for done, source in words[2..] {
    invariant every i in 2..done + 2 { graph.has_citation(words[0], words[i]) }

    graph.cite(words[0], source)
  }
}

fn add_retractions(edit graph: Graph, sources: [Str]) {
  claim if succeeds {
    has_retractions(graph, sources)
      and keeps_records(graph, old graph)
      and keeps_links(graph, old graph)
  }

  claim if succeeds { only_retracts(graph, old graph, sources) }

  if sources.is_empty() { fail Mistake.malformed("retract SOURCE...") }
  for source in sources { graph.mark_retracted(source) }
}

// Returns a text's first word and what follows it, with no whitespace around either.
fn cut_word(text: Str) -> (Str, Str) {
  word = text.words().first() else ""
  (word, text.trim().trim_prefix(word).trim())
}
