// Loads a file of records, and answers one question about it. The file is only read.

import cli
import evidence
import io
import system
import evidence/records
import ./answers
import ./terminal

// Traces claims to their independent origins.
data Options { command: Command }

type Command =
  | claims(file: cli.File)  // count the origins behind every claim
  | trace(file: cli.File, id: Text)  // show the trail to each origin of a claim or a report
  | retract(file: cli.File, source: Sources)  // show which claims a retraction affects
  | explain(file: cli.File, claim: List<Text>)  // show what each claim's support hangs on

type Sources = List<Text> where it.size > 0

Options is cli.Cli { command as "COMMAND" }

// `lines` are for standard output, and `warning` is for standard error.
data Answer { lines: List<Text>, warning: Text? = none }

data Loaded { graph: evidence.Graph, ends_in_newline: Bool }

data NotUtf8 { file_name: Text, line_number: Int }

fn read_text(file: cli.File) -> Text {
  contents = io.read(file.path())
  if contents.find_invalid_utf8() is some(at) {
    line_number = records.line_number_after(contents[..at].utf8_lossy())
    fail NotUtf8 { file_name: file.text(), line_number }
  }

  contents.into_text() else panic("no byte is invalid")
}

fn load(file: cli.File) -> Loaded {
  text = read_text(file)
  Loaded {
    graph: records.load(text),
    ends_in_newline: text.ends_with("\n") or text.ends_with("\r"),
  }
}

fn answer(command: Command) -> Answer {
  match command {
    :claims(file) => Answer { lines: answers.claims(load(file).graph) }
    :trace(file, id) => Answer { lines: answers.trace(load(file).graph, id) }
    :retract(file, sources) => {
      Loaded { graph, ends_in_newline } = load(file)
      warning = answers.append_warning(ends_in_newline)
      Answer { lines: answers.retract(graph, sources), warning }
    }
    :explain(file, ids) => Answer { lines: answers.explain(load(file).graph, ids) }
  }
}

// Prints an error, and returns the exit code.
fn complain(exit_code: u8, message: Str) -> u8 {
  io.report(exit_code, "evidence: {system.unquoted_line(terminal.with_codes(message))}")
}

fn main() -> u8 {
  options = cli.read<Options>("evidence") catch e { return complain(2, "{e} (see --help)") }

  reply = answer(options.command) catch e {
    return match e {
      records.BadLine(line) => complain(1, "{line}")
      evidence.Problem(problem) => complain(1, "{problem}")
      NotUtf8(bad) =>
        complain(2, "{quoted_line(bad.file_name)}: line {bad.line_number} isn't UTF-8 text")
      io.Error(error) => complain(2, "{error}")
    }
  }

  io.with_stdout(add => add(terminal.printable(reply.lines))) catch e {
    return complain(3, "the output is incomplete: {e}")
  }

  if reply.warning is some(warning) { io.print_error("evidence: {warning}") }
  0
}
