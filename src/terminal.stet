// Makes text safe to print.

import printf
import unicode

// Records are written by other people, so they mustn't be able to control the terminal.
pub fn printable(lines: [Text]) -> Text {
  var output = ""
  for line in lines {
    output.add("{printf.replace_control_chars(line.replace("\t", " "))}\n")
  }

  output
}

// Writes each character that can't be seen as its code, since it may be what an error is about.
pub fn with_codes(message: Str) -> Text {
  var output = ""
  for c in message.chars {
    if is_hidden(c) { output.add("<U+{Int(c).hex(4).upper_ascii()}>") } else { output.push_char(c) }
  }

  output
}

fn is_hidden(c: Char) -> Bool {
  unicode.category(c) == :control or unicode.is_default_ignorable(c) or (c.is_space() and c != ' ')
}
