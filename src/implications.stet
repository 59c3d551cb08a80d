// Titles that say that one thing implies another, such as "Proof that Lemma \ref{a} implies (i)".
part of titles

// These finish a sentence, so that an arrow after "Proof that A holds, using" is part of the aside.
const verbs: List<Text> = ["holds", "hold", "follows", "follow", "is", "are"]

const direction_words: List<Text> = ["direction", "part", "implication"]

// That's after the last "implies" that has a statement on either side, or else at the very start.
fn conclusion_start(terms: [Term], catalog: Catalog) -> Size {
  sides = terms.split_where(term => term.says_implies())
  var start = 0, end = 0
  for at in 1..sides.size {
    (before, after) = (sides[at - 1], without_premises(sides[at]))
    end += before.size + 1
    if without_premises(before).size < before.size and not (at == 1 and awaits_verb(before)) {
      break
    }

    is_between = if introduces_part(before, after) {
      // In "Proof of Theorem \ref{a}: (i) implies the theorem", that's the same theorem.
      after.any(term => term.is_reference())
        or (names_statement(after, catalog) and roles.noun_spelled(key_of(after)) is none)
    } else {
      names_statement(before, catalog) or names_statement(after, catalog)
    }

    if is_between { start = end }
  }

  start
}

// The statements that a title reasons from. It proves none of them, whatever else it says.
pub fn Title.premises(self, catalog: Catalog) -> List<Size> {
  // In "Proof of A: B implies A", the premise is just B. A comma may only be part of a list.
  var start = 0
  for at in 1..@premise.size {
    if @premise[at - 1].has_pause() and not @premise[at].is_word("and") { start = at }
  }

  var list: Prose = []
  for at in start..@premise.size {
    if @premise[at] is :dash { list.push(:text("--")) }
    :reference(label, _) = @premise[at] else continue
    is_headed = at > 0 and @premise[at - 1].is_result_noun()
    if is_headed or is_whole_statement(label, @conclusion, catalog) { list.push(:reference(label)) }
  }

  var found = catalog.mentions(list).map(mention => mention.target)
  for key in names_in(@premise[start..]) {
    if catalog.statements_named(key) is [only] { found.push(only) }
  }

  found
}

// One item of a statement may imply another, even if its label is the statement's first.
fn is_whole_statement(label: Label, conclusion: [Term], catalog: Catalog) -> Bool {
  number = catalog.statement_labeled(label.name) else return false
  catalog.statements[number].label == label.name and not conclusion.any(term => {
    term is :reference(other, _)
      and other.name != label.name
      and catalog.statement_labeled(other.name) == number
  })
}

// Between two statements an arrow is a word, and anywhere else it's just part of a formula.
fn with_arrows_spelled(stretches: [Stretch], names: Set<Text>, catalog: Catalog) -> List<Term> {
  var spelled = List<Term>(), follows_statement = false
  for at, stretch in stretches {
    if stretch.arrow is some(arrow) {
      before = stretches[at - 1].terms
      follows_statement = follows_statement or names_statement(before, catalog)
      is_adjacent = before.last() is some(last) and last.is_reference() and not last.has_pause()
      if follows_statement and begins_with_statement(stretch.terms, is_adjacent, names, catalog) {
        spelled.push(:word(arrow.word))
      }
    }

    spelled.extend(stretch.terms)
  }

  spelled
}

// If the arrow comes straight after a reference, words such as "part (i) of" may lead up to it.
fn begins_with_statement(
  terms: [Term],
  allows_lead: Bool,
  names: Set<Text>,
  catalog: Catalog,
) -> Bool {
  claimed = without_premises(terms)
  first = claimed.first_where(term => {
    is_lead = allows_lead and term is :word(word) and word != "and"
    not (is_lead or term.is_in(names) or term.is_word("the"))
  })

  if first is some(:reference(label, _)) {
    return catalog.statement_labeled(label.name) is not none
  }

  is_result_named(key_of(claimed), catalog)
}

fn names_statement(terms: [Term], catalog: Catalog) -> Bool {
  terms.any(term => term.is_reference() or term.is_result_noun())
    or names_in(terms).any(key => is_result_named(key, catalog))
}

fn is_result_named(key: Str, catalog: Catalog) -> Bool {
  catalog.statements_named(key)
    .any(number => catalog.statements[number].role is :result | :conjecture)
}

// The keys of what's listed in words alone, after any "Proof that" or "Proof of".
fn names_in(terms: [Term]) -> List<Text> {
  opening = terms.find_last_where(term => term.is_word("that") or term.is_among(proof_words))
  var listed = if opening is some(at) { terms[at + 1..] } else { terms }
  if listed is [:word("of"), ..] { listed = listed[1..] }
  listed
    .split_where(term => term.is_word("and") or term.says_implies())
    .filter(name => not name.any(term => term.is_reference()))
    .map(name => key_of(name))
}

// Whether the arrow that comes next is the verb of the whole title, as in "Proof that A, using B,
// implies C", and isn't a part of what's used, as in "Proof of A, using that B implies C".
fn awaits_verb(terms: [Term]) -> Bool {
  claimed = without_premises(terms)
  used = terms[claimed.size..]
  is_sentence = claimed.any(term => term.is_word("that"))
    or not claimed.any(term => term.is_among(proof_words) or term.is_word("of"))
    or used.first_where(term => not term.is_word("and")) is some(:word("with"))
  is_sentence
    and claimed.any(term => term.is_reference() or term.is_result_noun())
    and not claimed.any(term => term.is_among(verbs))
    and not used.any(term => term.is_word("that"))
}

// In "Proof of Theorem \ref{a}, (i) implies (ii)" it's (i) that's the premise, and not the theorem.
fn introduces_part(before: [Term], after: [Term]) -> Bool {
  subject = before.find_last_where(term => term.is_reference()) else return false
  if before[..subject].any(term => term.is_word("that")) { return false }
  has_pause = before[subject].has_pause()
  last = before[before.size - 1]
  if (last.has_pause() or last.names_item())
      and after.first() is some(first)
      and first.names_item() {
    return true
  }

  is_direction = after.first() is none or after[0].is_among(direction_words)
  has_pause and (is_direction or (last is :word(word) and word != "and"))
}
