// Decides whether a statement is credited to another paper, and so needs no proof.
import ./prose { Piece, Prose }
import ./words { is_number, words_of }

// Words that begin with one of these say that the result goes beyond the paper that's cited.
const novelty_stems: List<Text> = [
  "improv", "generaliz", "generalis", "extend", "strengthen", "sharpen", "refin", "answer",
  "conjectured", "analog", "compare", "extension of", "stronger",
]

const closers = ascii_set(")]")

// A citation further into the statement doesn't count, as in "The bound of \cite{x} is sharp".
pub fn is_credited(heading: [Piece], title: [Piece], body: [Piece]) -> Bool {
  gives_credit(heading) or gives_credit(title) or gives_credit(opening_citation(body))
}

fn gives_credit(pieces: [Piece]) -> Bool {
  words = " " + words_of(prose.plain_text(pieces)).join(" ")
  pieces.has(:citation)
    and not novelty_stems.any(stem => words.contains(" {stem}"))
    and not pieces.split_where(piece => piece is :citation).any(part => names_a_question(part))
}

// As in "Conjecture of" or "Question 3.1 in". The other paper asked it, and this one answers it.
fn names_a_question(pieces: [Piece]) -> Bool {
  words = words_of(prose.plain_text(pieces)).filter(word => not is_number(word))
  any at in 1..words.size {
    words[at - 1] is "conjecture" | "question" | "problem" and words[at] is "of" | "in" | "from"
  }
}

// The note in brackets that opens the body, or a citation that comes before any words.
fn opening_citation(body: [Piece]) -> Prose {
  at = body.find(:citation) else return []
  lead = prose.plain_text(body[..at])
  if (lead.starts_with("(") or lead.starts_with("[")) and lead.find_in(closers) is none {
    rest = prose.plain_text(body[at..])
    return [:text(lead), :citation, :text(" " + rest[..rest.find_in(closers) else 0])]
  }

  if words_of(lead).is_empty() { [:citation] } else { [] }
}
