// Makes sense of the English in titles, such as "Proof of Theorem \ref{a}, using Lemma \ref{b}".
import unicode
import ./prose { Label, Piece, Prose }
import ./roles

// What a proof's title says that it proves.
pub type Subject =
  | labeled(Prose)    // References, with a dash between the ends of a range.
  | named(Text)       // A statement, in words, as in "Proof of the Main Theorem".
  | same_again(Text)  // As in "Second proof" or "Proof of (ii)", unless the words name a statement.
  | unsaid

type Term = word(Text) | reference(Label) | dash

// What follows one of these is used by the proof, and isn't what it proves.
const using_words: List<Text> = [
  "using", "assuming", "from", "via", "by", "given", "modulo", "under", "with", "without", "see",
  "following", "based", "after", "cf", "as", "like",
]

const subject_words: List<Text> = ["of", "for", "to", "that", "by", "sketch", "idea", "outline"]

const again_words: List<Text> = [
  "second", "third", "another", "alternative", "alternate", "continued",
]

// Words are in lower case. A comma and an ampersand count as "and", and other marks are dropped.
fn terms_of(pieces: [Piece]) -> List<Term> {
  var terms = List<Term>()
  for piece in pieces {
    match piece {
      :text(_) if piece.is_dash() => terms.push(:dash)
      :text(text) => for word in words_of(text) { terms.push(:word(word)) }
      :reference(label) => terms.push(:reference(label))
      :label(_) | :citation => {}
    }
  }

  terms
}

pub fn words_of(text: Str) -> List<Text> {
  var spaced = ""
  for c in unicode.lower(text).chars {
    if c is ',' | '&' {
      spaced.add(" and ")
    } else {
      spaced.push_char(if c.is_digit() or unicode.is_letter(c) { c } else { ' ' })
    }
  }

  spaced.words().map(word => copy word)
}

fn Term.is_word(self, wanted: Str) -> Bool { self is :word(word) and word == wanted }

fn Term.is_among(self, words: [Text]) -> Bool { self is :word(word) and words.has(word) }

fn Term.is_noun(self) -> Bool { self is :word(word) and roles.noun_spelled(word) is not none }

// This leaves out words such as "case" and "property", which often mean a part of a statement.
fn Term.is_result_noun(self) -> Bool {
  self is :word(word) and roles.noun_spelled(word)?.role is some(:result | :conjecture)
}

// The form in which a name is compared, so that "the Main Theorem" matches "Main theorem".
pub fn name_key(text: Str) -> Text { key_of(terms_of([:text(text)])) }

fn key_of(terms: [Term]) -> Text {
  words = terms.filter_map(term => if term is :word(word) and word != "the" { word } else { none })
  words.join(" ")
}

pub fn proof_subject(title: [Piece], body: [Piece]) -> Subject {
  terms = without_premises(terms_of(title))
  if terms.find_where(term => term is :reference(_)) is some(first) {
    return if leads_to_subject(terms[..first]) {
      :labeled(listed_labels(terms[first..]))
    } else {
      :unsaid
    }
  }

  if opening_subject(body) is some(label) { return :labeled([:reference(label)]) }
  of = terms.find_where(term => term.is_word("of"))
  name = if of is some(at) { terms[at + 1..] } else { terms[..] }
  if name.any(term => term.is_result_noun()) { return :named(key_of(name)) }
  if (of is not none and not name.any(term => term.is_word("proof")))
      or terms.any(term => term.is_among(again_words)) {
    return :same_again(key_of(name))
  }

  :unsaid
}

// Only a heading that begins "Proof of" counts, and so not "Outline of the proof of".
pub fn section_subject(title: [Piece]) -> Subject? {
  terms = terms_of(title)
  start = try terms.find_where(term => term.is_word("proof") or term.is_word("proofs"))
  is_lead = terms[..start].all(term => {
    term is :word(word) and (word == "the" or word == "appendix" or is_item(word))
  })

  if not is_lead or not (try terms.get(start + 1)).is_word("of") { return none }
  subject = proof_subject(title, [])
  if subject is :labeled(_) | :named(_) { subject } else { none }
}

// "Proof of the bound in" leads to a subject, and "Proof, in the spirit of" only to a remark.
fn leads_to_subject(lead: [Term]) -> Bool {
  at = lead.find_last_where(term => term.is_word("proof")) else return true
  next = lead.get(at + 1) else return true
  next.is_noun() or next.is_among(subject_words)
}

// Cuts a title down to what's proved, so that "Proof that A implies B, using C" leaves "B".
fn without_premises(terms: [Term]) -> [Term] {
  var end = 0
  while end < terms.size and not begins_premises(terms[end..]) { end += 1 }
  claimed = terms[..end]
  arrow = claimed.find_where(term => term.is_word("implies") or term.is_word("imply"))
  if arrow is some(at) and claimed[at..].any(term => term is :reference(_)) {
    return claimed[at + 1..]
  }

  claimed
}

fn begins_premises(terms: [Term]) -> Bool {
  is_method = terms is [:word("by"), :word("induction" | "contradiction"), ..]
  terms[0].is_among(using_words) and not is_method
}

// The references of a list such as "\ref{a}(i) and Lemma \ref{b}", which `terms` begins with.
fn listed_labels(terms: [Term]) -> Prose {
  var list: Prose = [], is_joined = true
  for at, term in terms {
    match term {
      :reference(label) => {
        if not is_joined and terms[at - 1] is not :reference(_) { break }
        list.push(:reference(label))
        is_joined = false
      }
      :dash => {
        list.push(:text("--"))
        is_joined = true
      }
      :word("and") => is_joined = true
      :word(word) => if not (term.is_noun() or word == "of" or word == "the" or is_item(word)) {
        break
      }
    }
  }

  list
}

// Whether a word could number a part of a statement, as "b", "2" and "iii" do.
fn is_item(word: Str) -> Bool {
  word.size == 1 or word.bytes.all(byte => byte is 'i' | 'v' | 'x')
}

// Some authors begin the proof itself with "(of Theorem \ref{a})".
fn opening_subject(body: [Piece]) -> Label? {
  [:text(text), :reference(label), ..] = body else return none
  words = words_of(text)
  rest = if words.first() == "proof" { words[1..] } else { words[..] }
  match rest {
    ["of"] => label
    ["of", noun] if roles.noun_spelled(noun) is not none => label
    else => none
  }
}
