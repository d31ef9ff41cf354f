// Says which ids a reader couldn't tell apart.

import unicode

const visible_ascii = ascii_set_where(c => c is '!'..='~')

// The id has only ASCII's letters, digits and signs, as most do, so it hides nothing. This is much
// quicker than asking about each character.
pub fn is_plain(id: Str) -> Bool { id.skip(0, visible_ascii) == id.size }

// Two ids look the same if they have the same look. It leaves out the characters that are never
// drawn, has a plain space for each space but those at the ends, and spells accents in one way.
pub fn look(id: Str) -> Text {
  claim terminates
  claim never panics

  if is_plain(id) { return id }

  var drawn = ""
  for c in id.chars {
    if not unicode.is_default_ignorable(c) {
      drawn.push_char(if c.is_space() { ' ' } else { c })
    }
  }

  unicode.nfc(drawn.trim())
}

// Returns the key of `records` that has this look.
pub fn find(records: Map<Text, Text>, odd_ids: Map<Text, Text>, wanted: Str) -> Text? {
  proved require has_odd_ids(odd_ids, records)
  claim if result is some(id) { records.has(id) and look(id) == wanted }
  claim result is not none or every id: Text { not (records.has(id) and look(id) == wanted) }

  if records.has(wanted) and look(wanted) == wanted { return wanted }
  odd_ids.get(wanted)
}

// `odd_ids` has just the keys of `records` that aren't their own look, each by its look.
pub spec fn has_odd_ids(odd_ids: Map<Text, Text>, records: Map<Text, Text>) -> Bool {
  opaque
  (every key, id in odd_ids { records.has(id) and look(id) == key and key != id })
    and every id: Text {
      not records.has(id) or look(id) == id or odd_ids.get(look(id)) == id
    }
}

// No two of the map's keys look the same.
pub spec fn all_differ(records: Map<Text, Text>) -> Bool {
  opaque
  every a: Text {
    every b: Text {
      if records.has(a) and records.has(b) and look(a) == look(b) { a == b }
    }
  }
}
