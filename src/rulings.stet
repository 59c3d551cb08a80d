// Decides which of an editor's decisions fit the paper, and makes the changes that those ask for.
import ./audit
import ./chains { Citation }
import ./decisions { Change, Decision }
import ./names { Names }
import ./paper { Paper, Statement }

// Why a decision has no effect.
pub type Staleness =
  | unknown_name(Text)
  | repeat(line: Int)
  | wrong_count(expected: Int, found: Int)
  | no_change

pub type Outcome = applied(Change<Size>) | stale(Staleness)

pub data Ruling { decision: Decision, outcome: Outcome }

pub fn Staleness.message(self) -> Text {
  match self {
    :unknown_name(name) => "no statement is called {name}"
    :repeat(line) => "it repeats line {line}"
    :wrong_count(expected, found) =>
      "expected {expected.with_noun("citation")}, but found {found.with_commas()}"
    :no_change => "it changes nothing"
  }
}

// What decisions are held against.
type Facts {
  counts: Map<(Size, Size), Int>,  // How often the paper has the first cite the second.
  unproved: Set<Size>,
  reliances: Set<(Size, Size)> = Set(),  // Each statement and a conjecture that it doesn't declare.
}

spec fn times_cited(citations: [Citation], from: Size, to: Size) -> Int {
  citations.count(citation => citation.from == from and citation.to == to)
}

// The paper is as the decision supposes. What a `declare` supposes isn't covered here.
spec fn fits(paper: Paper, change: Change<Size>, count: Int) -> Bool {
  match change {
    :ignore(from, to) => times_cited(audit.citations_in(paper.proofs), from, to) == count
    :link(from, to) => from != to and times_cited(audit.citations_in(paper.proofs), from, to) == 0
    :credit(number) | :accept(number) => audit.lacks_proof(paper, number)
    :declare(_, _) => true
  }
}

// The two are the same change, by the statements' names and by their numbers.
spec fn means(written: Change<Text>, change: Change<Size>, names: Names) -> Bool {
  match (written, change) {
    (:ignore(a, b), :ignore(from, to))
      | (:link(a, b), :link(from, to))
      | (:declare(a, b), :declare(from, to)) =>
        names.statement_called(a) == from and names.statement_called(b) == to
    (:credit(a), :credit(number)) | (:accept(a), :accept(number)) =>
      names.statement_called(a) == number
    else => false
  }
}

spec fn repeats(earlier: [Ruling], change: Change<Size>) -> Bool {
  if change is :credit(number) | :accept(number) {
    applies(earlier, :credit(number)) or applies(earlier, :accept(number))
  } else {
    applies(earlier, change)
  }
}

// Gives each decision a ruling, in the same order.
pub fn judge(decisions: [Decision], names: Names, paper: Paper) -> List<Ruling> {
  claim result.size == decisions.size
    and every at, ruling in result { ruling.decision == decisions[at] }
  claim every at, ruling in result {
    if ruling.outcome is :applied(change) {
      means(ruling.decision.change, change, names)
        and fits(paper, change, ruling.decision.count)
        and not repeats(result[..at], change)
    }
  }

  // Nor is one that fits called stale.
  claim every at, ruling in result {
    every change: Change<Size> {
      if change is not :declare(_, _)
          and means(ruling.decision.change, change, names)
          and fits(paper, change, ruling.decision.count)
          and not repeats(result[..at], change) {
        ruling.outcome == :applied(change)
      }
    }
  }

  var facts = Facts {
    counts: counts_of(audit.citations_in(paper.proofs)),
    unproved: Set.of(audit.unproved(paper)),
  }

  // Whether a `declare` is needed depends on every `ignore` and `link`, even a later one. So
  // there's a first round in which none is needed.
  first_round = rule_on(decisions, names, facts)
  if not decisions.any(decision => decision.change is :declare(_, _)) { return first_round }
  facts.reliances = audit.reliant_pairs(amended(paper, first_round))
  rule_on(decisions, names, facts)
}

fn counts_of(citations: [Citation]) -> Map<(Size, Size), Int> {
  claim are_counts(result, citations)

  var counts = Map<(Size, Size), Int>()
  for at, citation in citations {
    invariant are_counts(counts, citations[..at])

    counts.increment((citation.from, citation.to))
  }

  counts
}

spec fn are_counts(counts: Map<(Size, Size), Int>, citations: [Citation]) -> Bool {
  every from: Size {
    every to: Size {
      times = times_cited(citations, from, to)
      (counts.get((from, to)) else 0) == times and counts.has((from, to)) == (times > 0)
    }
  }
}

spec fn Facts.allow(self, change: Change<Size>, count: Int) -> Bool {
  match change {
    :ignore(from, to) => (@counts.get((from, to)) else 0) == count
    :link(from, to) => from != to and not @counts.has((from, to))
    :credit(number) | :accept(number) => @unproved.has(number)
    :declare(number, conjecture) => @reliances.has((number, conjecture))
  }
}

spec fn are_fair(rulings: [Ruling], names: Names, facts: Facts) -> Bool {
  every at, ruling in rulings {
    every change: Change<Size> {
      (ruling.outcome == :applied(change))
        == (means(ruling.decision.change, change, names)
          and facts.allow(change, ruling.decision.count)
          and not repeats(rulings[..at], change))
    }
  }
}

fn rule_on(decisions: [Decision], names: Names, facts: Facts) -> List<Ruling> {
  claim result.size == decisions.size
    and every at, ruling in result { ruling.decision == decisions[at] }
  claim are_fair(result, names, facts)

  var rulings = List<Ruling>(), lines = Map<Change<Size>, Int>()
  for decision in decisions {
    invariant every change: Change<Size> {
      lines.has(repeat_key(change)) == repeats(rulings, change)
    }

    outcome = outcome_of(decision, names, facts, lines)
    if outcome is :applied(change) { lines[repeat_key(change)] = decision.place.line }
    rulings.push(Ruling { decision, outcome })
  }

  rulings
}

// `lines` has the line of each earlier decision that applied.
fn outcome_of(
  decision: Decision,
  names: Names,
  facts: Facts,
  lines: Map<Change<Size>, Int>,
) -> Outcome {
  claim every change: Change<Size> {
    (result == :applied(change))
      == (means(decision.change, change, names)
        and facts.allow(change, decision.count)
        and not lines.has(repeat_key(change)))
  }

  change = numbered(decision.change, names) catch unknown {
    return :stale(:unknown_name(unknown.name))
  }

  if lines.get(repeat_key(change)) is some(line) { return :stale(:repeat(line)) }
  is_needed = match change {
    :ignore(from, to) => {
      found = facts.counts.get((from, to)) else 0
      if found != decision.count { return :stale(:wrong_count(decision.count, found)) }
      true
    }
    :link(from, to) => from != to and not facts.counts.has((from, to))
    :credit(number) | :accept(number) => facts.unproved.has(number)
    :declare(number, conjecture) => facts.reliances.has((number, conjecture))
  }

  if is_needed { :applied(change) } else { :stale(:no_change) }
}

// `credit` and `accept` count as one word.
fn repeat_key(change: Change<Size>) -> Change<Size> {
  if change is :credit(number) { :accept(number) } else { change }
}

data UnknownName { name: Text }

fn numbered(change: Change<Text>, names: Names) -> Change<Size> {
  match change {
    :ignore(from, to) => :ignore(number_of(from, names), number_of(to, names))
    :link(from, to) => :link(number_of(from, names), number_of(to, names))
    :credit(name) => :credit(number_of(name, names))
    :accept(name) => :accept(number_of(name, names))
    :declare(name, conjecture) => :declare(number_of(name, names), number_of(conjecture, names))
  }
}

fn number_of(name: Str, names: Names) -> Size {
  names.statement_called(name) else fail UnknownName { name }
}

pub spec fn applies(rulings: [Ruling], change: Change<Size>) -> Bool {
  any ruling in rulings { ruling.outcome == :applied(change) }
}

// A link that applied makes this citation, at its own line.
pub spec fn is_linked(rulings: [Ruling], citation: Citation) -> Bool {
  citation.is_link and any ruling in rulings {
    ruling.outcome == :applied(:link(citation.from, citation.to))
      and ruling.decision.place == citation.place
  }
}

spec fn is_amended_at(
  after: Statement,
  before: Statement,
  number: Size,
  rulings: [Ruling],
) -> Bool {
  after.heading == before.heading
    and after.label == before.label
    and after.role == before.role
    and after.place == before.place
    and after.is_credited == (before.is_credited or applies(rulings, :credit(number)))
    and after.is_accepted == (before.is_accepted or applies(rulings, :accept(number)))
    and every other: Size {
      after.declared.has(other)
        == (before.declared.has(other) or applies(rulings, :declare(number, other)))
    }
}

// Each decision that applied has changed just what it names, and nothing else has changed.
pub spec fn is_amended(after: Paper, before: Paper, rulings: [Ruling]) -> Bool {
  after.proofs == before.proofs
    and after.statements.size == before.statements.size
    and every number, statement in after.statements {
      is_amended_at(statement, before.statements[number], number, rulings)
    }
    and every from: Size {
      every to: Size {
        after.ignored.has((from, to))
          == (before.ignored.has((from, to)) or applies(rulings, :ignore(from, to)))
      }
    }
    and every citation: Citation {
      after.links.has(citation) == (before.links.has(citation) or is_linked(rulings, citation))
    }
}

// The paper with the changes that applied.
pub fn amended(take paper: Paper, rulings: [Ruling]) -> Paper {
  claim is_amended(result, old paper, rulings)
  claim if every ruling in rulings { ruling.outcome is :stale(_) } { identical(result, old paper) }

  for at, ruling in rulings {
    invariant is_amended(paper, old paper, rulings[..at])

    :applied(change) = ruling.outcome else continue
    match change {
      :ignore(from, to) => paper.ignored.add((from, to))
      :link(from, to) =>
        paper.links.push(Citation { from, to, place: ruling.decision.place, is_link: true })
      :credit(number) => paper.statements[number].is_credited = true
      :accept(number) => paper.statements[number].is_accepted = true
      :declare(number, conjecture) => paper.statements[number].declared.push(conjecture)
    }
  }

  paper
}
