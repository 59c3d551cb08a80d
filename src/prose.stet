// Running text, reduced to what the checks need: its words, labels, references and citations.
import ./place { Place }

// A label's name where it's defined or referred to.
pub data Label {
  name: Text,
  place: Place,
  is_guess: Bool = false,  // It's the argument of a command that may not be a reference at all.
}

pub type Piece =
  | text(Text)
  | label(Label)
  | reference(Label)
  | citation  // of another paper

pub type Prose = List<Piece>

pub fn add_character(edit prose: Prose, c: Char) {
  if prose.last() is not some(:text(_)) { prose.push(:text("")) }
  if edit prose[prose.size - 1] is :text(text) { text.push_char(c) }
}

// Prose keeps the dollar signs of "$\alpha$", and a formula that's written without them gets the
// same mark. It's no piece of its own, since a name may run through it, as in "\(\Gamma\)-Lemma".
const formula_mark = '$'

const space_or_mark = ascii_set_where(c => c == ' ' or Char(c) == formula_mark)

// Adds a part of a formula, which prints something but is no word.
pub fn add_formula(edit prose: Prose) {
  claim prints_something(prose)

  add_character(edit prose, formula_mark)
}

// Drops the spaces at the start of a text, and the marks of a formula that begins there.
pub fn without_formula_marks(text: Str) -> Str { text.trim_start_chars(space_or_mark) }

pub fn references(prose: [Piece]) -> List<Label> {
  prose.filter_map(piece => if piece is :reference(label) { label } else { none })
}

pub fn labels(prose: [Piece]) -> List<Label> {
  prose.filter_map(piece => if piece is :label(label) { label } else { none })
}

pub spec fn prints_something(prose: [Piece]) -> Bool {
  any piece in prose {
    piece is :reference(_) | :citation or (piece is :text(text) and not text.is_blank())
  }
}

pub fn is_blank(prose: [Piece]) -> Bool {
  claim result == not prints_something(prose)

  prose.all(piece => match piece {
    :text(text) => text.is_blank()
    :label(_) => true
    :reference(_) | :citation => false
  })
}

// The words alone, with single spaces between them.
pub fn plain_text(prose: [Piece]) -> Text {
  var whole = ""
  for piece in prose {
    if piece is :text(text) { whole.add(text) }
  }

  whole.words().list().join(" ")
}

const dashes: List<Text> = ["--", "-", "–", "through"]

// Whether this joins two references into a range, as in "Lemmas \ref{a}--\ref{c}".
pub fn Piece.is_dash(self) -> Bool { self is :text(text) and after_dash(text) == "" }

// What follows the dash that a text begins with.
pub fn after_dash(text: Str) -> Str? {
  for dash in dashes {
    if text.trim().strip_prefix(dash) is some(rest) { return rest }
  }

  none
}
