// Loads a file of records, and answers one question about it. The file is only read.

import cli
import evidence
import io
import system
import evidence/records
import ./answers

// Traces claims to their independent origins.
data Options { command: Command }

type Command =
  | claims(file: cli.File)  // count the origins behind every claim
  | trace(file: cli.File, id: Text)  // show the trail to each origin of a claim or a report
  | retract(file: cli.File, source: Sources)  // show which claims a retraction affects
  | explain(file: cli.File, claim: List<Text>)  // show what each claim's support hangs on

type Sources = List<Text> where it.size > 0

Options is cli.Cli { command as "COMMAND" }

// `lines` are for standard output, and `warning` is for standard error.
data Answer { lines: List<Text>, warning: Text? = none }

data NotUtf8 { file_name: Text, line_number: Int }

fn read_text(file: cli.File) -> Text {
  contents = io.read(file.path())
  if contents.find_invalid_utf8() is some(at) {
    line_number = records.line_number_after(contents[..at].utf8_lossy())
    fail NotUtf8 { file_name: file.text(), line_number }
  }

  contents.into_text() else panic("no byte is invalid")
}

fn load(file: cli.File) -> evidence.Graph { records.load(read_text(file)) }

fn answer(command: Command) -> Answer {
  match command {
    :claims(file) => Answer { lines: answers.claims(load(file)) }
    :trace(file, id) => Answer { lines: answers.trace(load(file), id) }
    :retract(file, sources) => {
      text = read_text(file)
      warning = answers.append_warning(text)
      Answer { lines: answers.retract(records.load(text), sources), warning }
    }
    :explain(file, ids) => Answer { lines: answers.explain(load(file), ids) }
  }
}

fn report(exit_code: u8, message: Str) -> u8 {
  io.report(exit_code, "evidence: {system.unquoted_line(answers.with_codes(message))}")
}

fn main() -> u8 {
  options = cli.read<Options>("evidence") catch e { return report(2, "{e} (see --help)") }

  reply = answer(options.command) catch e {
    return match e {
      records.BadLine(line) => report(1, "{line}")
      evidence.Problem(problem) => report(1, "{problem}")
      NotUtf8(bad) =>
        report(2, "{quoted_line(bad.file_name)}: line {bad.line_number} isn't UTF-8 text")
      io.Error(error) => report(2, "{error}")
    }
  }

  io.with_stdout(add => add(answers.printable(reply.lines))) catch e {
    return report(3, "the output is incomplete: {e}")
  }

  if reply.warning is some(warning) { io.print_error("evidence: {warning}") }
  0
}
