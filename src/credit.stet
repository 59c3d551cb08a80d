// Decides whether a statement is credited to another paper, and so needs no proof.
import ./prose { Piece }
import ./titles

// A word that begins with one of these says that the result goes beyond the paper that's cited.
const novelty_stems: List<Text> = [
  "improv", "generaliz", "generalis", "extend", "strengthen", "sharpen", "refin", "answer",
  "conjectured", "analog", "compare",
]

// A citation further into the statement doesn't count, as in "The bound of \cite{x} is sharp".
pub fn is_credited(heading: [Piece], title: [Piece], body: [Piece]) -> Bool {
  gives_credit(heading) or gives_credit(title) or gives_credit(opening_citation(body))
}

fn gives_credit(pieces: [Piece]) -> Bool {
  words = titles.words_of(prose.plain_text(pieces))
  pieces.has(:citation) and not words.any(word => novelty_stems.any(stem => word.starts_with(stem)))
}

// The body up to its first citation, if that comes before any words or in an opening bracket.
fn opening_citation(body: [Piece]) -> [Piece] {
  at = body.find(:citation) else return []
  lead = prose.plain_text(body[..at])
  is_aside =
    (lead.starts_with("(") or lead.starts_with("[")) and not (lead.has(')') or lead.has(']'))
  if is_aside or titles.words_of(lead).is_empty() { body[..at + 1] } else { [] }
}
