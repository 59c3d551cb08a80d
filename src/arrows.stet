// The arrows that may stand for a word in a title. Other modules put an Arrow into prose and get an
// Arrow out again, and only this one knows how it's spelled in between.
import ./prose { Prose }

// One that isn't always a word is only read as one between two statements. Anywhere else it's part
// of a formula, as in "$n \to \infty$".
pub table Arrow | sign: Char | word: Str | is_always_word: Bool {
  double        | '⇒'        | "implies" | true
  single        | '→'        | "implies" | false
  backward      | '⇐'        | "from"    | false
}

// An arrow is kept in the text, where an author may also have typed its sign. If it's always a word
// it's spelled out, since it counts as one in a credit too, and is printed so in a heading.
pub fn add(edit pieces: Prose, arrow: Arrow) {
  if arrow.is_always_word {
    pieces.push(:text(" {arrow.word} "))
  } else {
    prose.add_character(edit pieces, arrow.sign)
  }
}

// Cuts a text at the first sign of an arrow.
pub fn cut(text: Str) -> (Str, Arrow, Str)? {
  var at = 0
  for c in text.chars {
    end = at + c.utf8_size()
    if Arrow.all.first_where(arrow => arrow.sign == c) is some(arrow) {
      return (text[..at], arrow, text[end..])
    }

    at = end
  }

  none
}

expect cut("é ⇐ b → c") == ("é ", Arrow.backward, " b → c") and cut("a -> b") is none
