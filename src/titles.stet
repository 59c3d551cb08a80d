// Makes sense of the English in titles, such as "Proof of Theorem \ref{a}, using Lemma \ref{b}".
part implications

import ./catalog { Catalog }
import ./headings { Headings }
import ./prose { Label, Piece, Prose }
import ./roles
import ./terms { Stretch, Term, key_of, stretches_of, terms_of }
import ./words { is_item, words_of }

// What a proof's title says that it proves.
pub type Subject =
  | labeled(Prose)    // References, with a dash between the ends of a range.
  | named(Text)       // A statement, in words, as in "Proof of the Main Theorem".
  | same_again(Text)  // As in "Second proof" or "Proof of (ii)", unless the words name a statement.
  | unsaid
  | unclear  // It may only mention a statement, as "Application of Lemma \ref{a}" does.

// What follows one of these is used by the proof, and isn't what it proves.
const using_words: List<Text> = [
  "using", "assuming", "from", "via", "by", "given", "modulo", "under", "with", "without", "see",
  "following", "based", "after", "cf", "as", "like", "applying", "adapting", "admitting",
  "granting", "invoking", "needs", "uses",
]

// These do the same if "on" or "to" comes next, apart from "the reduction to".
const leaning_words: List<Text> = [
  "conditional", "conditionally", "subject", "relying", "similar", "reduction", "reducing",
]

const subject_words: List<Text> = ["of", "for", "to", "that", "by", "sketch", "idea", "outline"]

const sketch_words: List<Text> = [
  "sketch", "outline", "idea", "beweisskizze", "beweisidee", "esquisse",
]

const proof_words: List<Text> = sketch_words + [
  "proof", "proofs", "proving", "pf", "deduction", "derivation", "demonstration", "beweis",
  "beweise", "preuve", "preuves", "démonstration", "démonstrations", "dimostrazione",
  "demostración", "demostracion", "prueba",
]

// These stand for "of" or "for" after a word for a proof in another language.
const foreign_subject_words: List<Text> = [
  "von", "vom", "des", "der", "zu", "zum", "zur", "für", "fur", "de", "d", "du", "pour", "del",
  "della", "di",
]

// "End of the proof of" leads to a subject, and "Remark on the proof of" doesn't.
const stage_words: List<Text> = [
  "beginning", "start", "step", "steps", "part", "half", "details", "continuation", "continuing",
  "back", "return", "rest", "remainder", "end", "ending", "finishing", "completion", "completing",
  "conclusion", "concluding", "overview", "strategy", "summary",
]

// "Proof of a corollary of" is a proof of something else.
const offshoot_words: List<Text> = [
  "application", "applications", "consequence", "consequences", "corollary", "variant", "analog",
  "analogue", "generalization", "generalisation", "extension",
]

// These may stand between the subjects of a list, as in "\ref{a} and hence of its corollary
// \ref{b}".
const linking_words: List<Text> = ["the", "its", "hence", "thus", "also", "proof", "part", "main"]

const again_words: List<Text> = [
  "second", "third", "another", "alternative", "alternate", "continued",
]

// The premise has all that leads up to the conclusion, with the word "implies". It's empty if the
// title has no such word, or only one that says which part of its subject is proved.
pub type Title {
  premise: List<Term>,
  conclusion: List<Term>,  // This leaves out what the proof is said to use.
  names: Set<Text>,        // The title's words that name statements.
}

pub fn Title.new(pieces: [Piece], catalog: Catalog) -> Title {
  names = catalog.headings.naming_words(prose.plain_text(pieces))
  terms = with_arrows_spelled(stretches_of(with_bare_dashes(pieces, catalog)), names, catalog)
  start = conclusion_start(terms, catalog)
  Title { premise: terms[..start], conclusion: without_premises(terms[start..]), names }
}

// Writes each range as "\ref{a}--\ref{c}", however the title has it.
fn with_bare_dashes(title: [Piece], catalog: Catalog) -> Prose {
  var pieces = copy title
  for at in 2..title.size {
    if catalog.ends_range(title[..at + 1]) { pieces[at - 1] = :text("--") }
  }

  pieces
}

// A reference in the title decides, then one in the proof's opening words, and last a name.
pub fn Title.proof_subject(self, body: [Piece], catalog: Catalog) -> Subject {
  @subject_by_reference(catalog)
    else opening_subject(body, catalog.headings)
    else if @premise.is_empty() { @subject_by_name(catalog) } else { @implied_subject(catalog) }
}

// Returns none if the conclusion has no reference.
fn Title.subject_by_reference(self, catalog: Catalog) -> Subject? {
  first = try @conclusion.find_where(term => term.is_reference())
  :reference(label, _) = @conclusion[first] else panic("it was just found")
  if not leads_to_subject(@conclusion[..first], @names) { return :unsaid }
  list = listed_labels(@conclusion[first..], @names)
  if not @premise.is_empty() and catalog.mentions(list).is_empty() { return :unclear }
  lead = @premise + @conclusion[..first]
  is_proved = @is_name_alone(lead, label, catalog) or @announces_proof(lead, catalog, label)
  if is_proved { :labeled(list) } else { :unclear }
}

// As in "Proof that Lemma \ref{a} implies the Main Theorem".
fn Title.implied_subject(self, catalog: Catalog) -> Subject {
  key = key_of(@conclusion)
  is_proved = @announces_proof(@premise, catalog) and not catalog.statements_named(key).is_empty()
  if is_proved { :named(key) } else { :unclear }
}

// As in "Proof of the Main Theorem", "Proof of (ii)" or "Second proof".
fn Title.subject_by_name(self, catalog: Catalog) -> Subject {
  of = @conclusion.find_where(term => term.is_word("of"))
  name = if of is some(at) { @conclusion[at + 1..] } else { @conclusion[..] }
  key = key_of(name)
  is_mention = of is some(at) and at > 0 and not @announces_proof(@conclusion[..at + 1], catalog)
  if is_mention and not catalog.statements_named(key).is_empty() { return :unclear }
  if name.any(term => term.is_result_noun()) { return :named(key) }
  is_again = (of is not none and not name.any(term => term.is_word("proof")))
    or @conclusion.any(term => term.is_among(again_words))
  if is_again { :same_again(key) } else { :unsaid }
}

// Either the environment's name says so, as `proofsketch` does, or its title.
pub fn is_sketch(environment: Str, title: [Piece]) -> Bool {
  terms = terms_of([:text(prose.plain_text(title))])
  sketch_words.any(word => environment.lower_ascii().contains(word))
    or without_premises(terms).any(term => term.is_among(sketch_words))
}

// Only a heading that begins "Proof of" counts, and so not "Outline of the proof of".
pub fn heads_a_proof(heading: [Piece]) -> Bool {
  terms = terms_of(heading)
  start = terms.find_where(term => term is :word("proof" | "proofs")) else return false
  terms[..start].all(term => term.is_numbering()) and terms.get(start + 1) is some(:word("of"))
}

// Unlike a proof environment, a section has to name its subject.
pub fn Title.section_subject(self, catalog: Catalog) -> Subject? {
  match @proof_subject([], catalog) {
    :labeled(list) => :labeled(list)
    :named(key) | :same_again(key) => :named(key)
    :unsaid | :unclear => none
  }
}

// "Proof of the bound in" leads to a subject, and "Proof, in the spirit of" only to a remark.
fn leads_to_subject(lead: [Term], names: Set<Text>) -> Bool {
  at = lead.find_last_where(term => term.is_word("proof")) else return true
  next = lead.get(at + 1) else return true
  next.is_in(names) or next.is_among(subject_words) or next.is_among(proof_words)
}

// Whether the words before a statement say that this is a proof of it. If they lead up to a
// reference, `label` is its label, and they may end with the statement's name.
fn Title.announces_proof(self, lead: [Term], catalog: Catalog, label: Label? = none) -> Bool {
  if lead.find_last_where(term => term.is_word("of")) is some(of) and of > 0 {
    is_offshoot = lead[of - 1].is_among(offshoot_words)
      and label is some(named)
      and @is_name_alone(lead[of + 1..], named, catalog)
    if is_offshoot { return false }
  }

  for at, term in lead {
    if not term.is_among(proof_words) { continue }
    if is_about_a_proof(lead[..at]) { return false }
    next = lead.get(at + 1) else return true
    if next.is_among(proof_words) { continue }
    if next.is_among(subject_words) or next.is_among(foreign_subject_words) { return true }
    if label is some(named) and @is_name_alone(lead[at + 1..], named, catalog) { return true }
    if lead[at..].any(later => later.says_implies()) { return true }
  }

  false
}

// Whether the words before "proof" only talk of one, as "Application of the" does.
fn is_about_a_proof(before: [Term]) -> Bool {
  for at in 1..before.size {
    if before[at] is :word("of" | "on" | "about" | "to" | "in" | "the") {
      return not (before[at - 1].is_among(stage_words) or before[at - 1].is_numbering())
    }
  }

  false
}

// Whether the words before a reference are just "of" and the statement's name. A capital shows
// nothing at the start of a title, where "Apply Lemma" looks like "Covering Lemma".
fn Title.is_name_alone(self, lead: [Term], label: Label, catalog: Catalog) -> Bool {
  has_of = lead is [:word("of"), ..]
  name = if has_of { lead[1..] } else { lead[..] }
  words = name.filter(term => term is not :word("the" | "main" | "key"))
  if words.is_empty() or (words is [only] and only.is_result_noun()) { return true }
  if has_of and words.all(term => term.is_in(@names)) { return true }
  if words.any(term => term.is_reference()) { return false }
  number = catalog.statement_labeled(label.name) else return false
  own = if name[name.size - 1].is_result_noun() { name[..name.size - 1] } else { name }
  catalog.is_headed(number, key_of(name))
    or [name, own].any(part => catalog.statements_named(key_of(part)).has(number))
}

// Cuts "Proof of A, using B" down to "Proof of A".
fn without_premises(terms: [Term]) -> [Term] {
  var end = 0
  while end < terms.size and not begins_premises(terms, end) { end += 1 }
  while 0 < end < terms.size and terms[end - 1] is :word("and" | "which") { end -= 1 }
  terms[..end]
}

fn begins_premises(terms: [Term], at: Size) -> Bool {
  if terms[at..] is [first, :word("on" | "upon" | "to"), ..] and first.is_among(leaning_words) {
    return at == 0 or not terms[at - 1].is_word("the")
  }

  is_method = terms[at..] is [:word("by"), :word("induction" | "contradiction"), ..]
  terms[at].is_among(using_words) and not is_method
}

// The references of a list such as "\ref{a}(i) and Lemma \ref{b}", which `terms` begins with.
fn listed_labels(terms: [Term], names: Set<Text>) -> Prose {
  var list: Prose = [], is_joined = true
  for at, term in terms {
    match term {
      :reference(label, _) => {
        // A link names its label twice, as in \hyperref[a]{Theorem \ref*{a}}.
        is_again = list.last() is some(:reference(last)) and last.name == label.name
        if not (is_joined or is_again or terms[at - 1].is_reference()) { break }
        list.push(:reference(label))
        is_joined = false
      }
      :dash => {
        list.push(:text("--"))
        is_joined = true
      }
      :word("and") => is_joined = true
      // In "and a corollary of \ref{b}", it isn't b that's proved.
      :word("of") => if terms[at - 1].is_in(names) and not terms[at - 1].is_word("proof") { break }
      :word(word) => if not (names.has(word) or linking_words.has(word) or is_item(word)) { break }
    }
  }

  list
}

// Some authors begin the proof itself with "(of Theorem \ref{a})".
fn opening_subject(body: [Piece], headings: Headings) -> Subject? {
  start = try body.find_where(piece => not prose.is_blank([piece]))
  [:text(text), :reference(label), ..] = body[start..] else return none
  words = words_of(text)
  rest = if words.first() == "proof" { words[1..] } else { words[..] }
  if rest.first() != "of" or rest.size > 4 { return none }
  names = headings.naming_words(text)
  if not rest[1..].all(word => names.has(word) or word == "the") { return none }
  after = prose.plain_text(body[start + 2..].first_items(2))
  is_premise = prose.without_formula_marks(after).starts_with("implies")
  if is_premise { :unclear } else { :labeled([:reference(label)]) }
}
