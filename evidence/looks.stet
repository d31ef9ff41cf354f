// Says which ids a reader couldn't tell apart.

import unicode

// Two ids look the same if they have the same look. It leaves out the characters that are never
// drawn, has a plain space for each space but those at the ends, and spells accents in one way.
pub fn look(id: Str) -> Text {
  var drawn = ""
  for c in id.chars {
    if not unicode.is_default_ignorable(c) {
      drawn.push_char(if c.is_space() { ' ' } else { c })
    }
  }

  unicode.nfc(drawn.trim())
}

// No two of the map's keys look the same.
pub spec fn all_differ(records: Map<Text, Text>) -> Bool {
  opaque
  every a: Text {
    every b: Text {
      if records.has(a) and records.has(b) and look(a) == look(b) { a == b }
    }
  }
}
