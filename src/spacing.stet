// Evens out what nobody can see in a text, so that the readers need only know ASCII's blanks.

// Each of Unicode's space separators becomes one ordinary space.
pub fn with_plain_spaces(text: Str) -> Text {
  if text.is_ascii() { return text }
  var plain = ""
  for char in text.chars {
    plain.push_char(if is_space_separator(char) { ' ' } else { char })
  }

  plain
}

fn is_space_separator(char: Char) -> Bool {
  char is '\u{a0}' | '\u{1680}' | '\u{2000}'..='\u{200a}' | '\u{202f}' | '\u{205f}' | '\u{3000}'
}

// Lines end with LF, however the text's do, and none starts with a byte order mark.
pub fn with_plain_lines(text: Str) -> Text {
  ended = text.replace("\r\n", "\n").replace("\r", "\n")
  var plain = ""
  for piece in ended.split_text(byte_order_mark) {
    if not plain.is_empty() and not plain.ends_with("\n") { plain.add(byte_order_mark) }
    plain.add(piece)
  }

  plain
}

const byte_order_mark = "\u{feff}"
