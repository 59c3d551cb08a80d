// Splits a title into terms: its words, its references, and the dashes of its ranges.
import ./arrows { Arrow }
import ./prose { Label, Piece }
import ./roles
import ./words { is_item, is_number, words_of }

// A reference has a pause if punctuation, or an item in brackets, sets it apart from what follows.
pub type Term = word(Text) | reference(Label, has_pause: Bool) | dash

pub fn Term.is_word(self, wanted: Str) -> Bool { self is :word(word) and word == wanted }

pub fn Term.is_among(self, words: [Text]) -> Bool { self is :word(word) and words.has(word) }

pub fn Term.is_in(self, words: Set<Text>) -> Bool { self is :word(word) and words.has(word) }

pub fn Term.is_reference(self) -> Bool { self is :reference(_, _) }

pub fn Term.has_pause(self) -> Bool { self is :reference(_, true) }

pub fn Term.says_implies(self) -> Bool { self is :word("implies" | "imply") }

pub fn Term.names_item(self) -> Bool { self is :word(word) and is_number(word) }

// This leaves out words such as "case" and "property", which often mean a part of a statement.
pub fn Term.is_result_noun(self) -> Bool {
  self is :word(word) and roles.noun_spelled(word)?.role is some(:result | :conjecture)
}

// As in "Appendix B: The".
pub fn Term.is_numbering(self) -> Bool {
  self is :word(word) and (word == "the" or word == "appendix" or is_item(word))
}

// A title is cut into stretches at each arrow that may or may not be a word. The first has none.
pub data Stretch { arrow: Arrow? = none, terms: List<Term> = [] }

pub fn stretches_of(pieces: [Piece]) -> List<Stretch> {
  var stretches: List<Stretch> = [Stretch {}]
  for piece in pieces {
    edit terms = stretches[stretches.size - 1].terms
    match piece {
      :text(_) if piece.is_dash() => terms.push(:dash)
      :text(text) => if edit terms.last() is some(:reference(_, has_pause)) and not has_pause {
        has_pause = begins_with_pause(text)
        add_text(edit stretches, without_note(text))
      } else {
        add_text(edit stretches, text)
      }
      :reference(label) => terms.push(:reference(label, has_pause: false))
      :label(_) | :citation => {}
    }
  }

  stretches
}

// This leaves out each arrow that may only be part of a formula.
pub fn terms_of(pieces: [Piece]) -> List<Term> {
  stretches_of(pieces).flat_map(stretch => stretch.terms)
}

fn add_text(edit stretches: List<Stretch>, text: Str) {
  spelled = text.replace("as well as", "and")
  var rest = spelled[..]
  while arrows.cut(rest) is some((before, arrow, after)) {
    add_words(edit stretches, before)
    if arrow.is_always_word {
      add_words(edit stretches, arrow.word)
    } else {
      stretches.push(Stretch { arrow })
    }

    rest = after
  }

  add_words(edit stretches, rest)
}

fn add_words(edit stretches: [Stretch], text: Str) {
  for word in take words_of(text) { stretches[stretches.size - 1].terms.push(:word(word)) }
}

// Drops what's in brackets from the start of a text, as in "(upper bound) and Theorem".
fn without_note(text: Str) -> Str {
  (note, some(rest)) = text.trim_start().cut(')') else return text
  if note.find_last('(') == 0 { rest } else { text }
}

const pause_marks: List<Text> = [",", ":", ";", ".", "(", "[", "-", "–", "—", "`", "\"", "“"]

// Whether the text after a reference begins with an item in brackets, or with punctuation.
fn begins_with_pause(text: Str) -> Bool {
  rest = without_note(text)
  (words_of(text[..text.size - rest.size]) is [word] and is_number(word))
    or pause_marks.any(mark => prose.without_formula_marks(rest).starts_with(mark))
}

// The form in which a name is compared, so that "the Main Theorem" matches "Main theorem".
pub fn name_key(text: Str) -> Text { key_of(terms_of([:text(text)])) }

pub fn key_of(terms: [Term]) -> Text {
  words = terms.filter_map(term => if term is :word(word) and word != "the" { word } else { none })
  words.join(" ")
}
