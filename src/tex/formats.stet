// Recognizes files that aren't LaTeX source. Read as text, they'd seem to hold no statements.

pub table Format | description: Str {
  pdf            | "a PDF"
  wide_text      | "in UTF-16 or UTF-32"
  binary         | "binary, or in UTF-16"
}

// Returns none for a file that can be read as UTF-8 or Latin-1.
pub fn foreign_format(contents: [u8]) -> Format? {
  // In UTF-16, every backslash comes with a zero byte, so no command hides in an accepted file.
  claim if contents.has(0) or contents.starts_with("%PDF-1") { result is not none }

  match contents {
    ['%', 'P', 'D', 'F', '-', '0'..='9', ..] => :pdf
    [0xff, 0xfe, ..] | [0xfe, 0xff, ..] => :wide_text
    else => if contents.find(0) is none { none } else { :binary }
  }
}

// Older papers are often in Latin-1, so that's assumed of a file that isn't UTF-8. Every kind of
// line ending becomes LF.
pub fn decode(contents: [u8]) -> Text {
  text: Text = if contents.utf8() is some(valid) { valid } else { Text.from_latin1(contents) }
  text.replace("\r\n", "\n").replace("\r", "\n")
}
