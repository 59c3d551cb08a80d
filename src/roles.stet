// What each kind of statement is expected to come with.

pub type Role =
  | result       // It needs a proof, as a theorem or a lemma does.
  | conjecture   // Whatever rests on it has to say so.
  | observation  // It may have a proof, as a fact or an example may.
  | background   // It seldom has a proof, as with a definition or a remark.

// The kinds of statement that are known by name, with the other spellings that authors use.
pub table Noun | heading: Str   | role: Role   | spellings: Str {
  theorem      | "Theorem"      | :result      | "theorems thm theo thrm satz théorème teorema"
  lemma        | "Lemma"        | :result      | "lemmas lemmata lem lemm lemme lema sublemma"
  proposition  | "Proposition"  | :result      | "propositions prop propo"
  corollary    | "Corollary"    | :result      | "corollaries cor coro korollar corollaire"
  assertion    | "Claim"        | :result      | "claim claims clm subclaim"
  conjecture   | "Conjecture"   | :conjecture  | "conjectures conj vermutung conjetura congettura"
  hypothesis   | "Hypothesis"   | :conjecture  | "hypotheses hyp"
  fact         | "Fact"         | :observation | "facts"
  observation  | "Observation"  | :observation | "observations obs"
  property     | "Property"     | :observation | "properties"
  example      | "Example"      | :observation | "examples exa exemple beispiel"
  exercise     | "Exercise"     | :observation | "exercises"
  step         | "Step"         | :observation | "steps"
  subcase      | "Case"         | :observation | "case"
  definition   | "Definition"   | :background  | "definitions defn dfn defi définition"
  remark       | "Remark"       | :background  | "remarks rem rmk remarque bemerkung"
  notation     | "Notation"     | :background  | "notations"
  convention   | "Convention"   | :background  | "conventions"
  note         | "Note"         | :background  | "notes"
  assumption   | "Assumption"   | :background  | "assumptions"
  condition    | "Condition"    | :background  | "conditions"
  axiom        | "Axiom"        | :background  | "axioms postulate"
  construction | "Construction" | :background  | "constructions"
  algorithm    | "Algorithm"    | :background  | "algorithms"
  question     | "Question"     | :background  | "questions"
  problem      | "Problem"      | :background  | "problems"
}

const nouns: Map<Text, Noun> = Map.of_pairs(Noun.all.flat_map(noun => {
  "{noun.name} {noun.spellings}".words().map(word => (copy word, noun))
}))

// The word has to be in lower case.
pub fn noun_spelled(word: Str) -> Noun? { nouns.get(word) }

// The first noun decides, as in "Theorem and Definition", but any mention of a conjecture wins.
pub fn role_of_heading(words: [Text]) -> Role? {
  if words.has("conjecture") or words.has("conjectural") { return :conjecture }
  words.filter_map(word => noun_spelled(word)).first()?.role
}
