// Decides which of an editor's decisions fit the paper, and makes the changes that those ask for.
import ./audit
import ./chains { Citation }
import ./decisions { Change, Decision }
import ./names { Names }
import ./paper { Paper }

// Why a decision has no effect.
pub type Staleness =
  | unknown_name(Text)
  | repeat(line: Int)
  | wrong_count(expected: Int, found: Int)
  | no_change

pub type Outcome = applied(Change<Size>) | stale(Staleness)

pub data Ruling { decision: Decision, outcome: Outcome }

pub fn Staleness.message(self) -> Text {
  match self {
    :unknown_name(name) => "no statement is called {name}"
    :repeat(line) => "it repeats line {line}"
    :wrong_count(expected, found) =>
      "expected {expected.with_noun("citation")}, but found {found.with_commas()}"
    :no_change => "it changes nothing"
  }
}

// What decisions are held against.
type Facts {
  counts: Map<(Size, Size), Int>,  // How often the paper has the first cite the second.
  unproved: Set<Size>,
  reliances: Set<(Size, Size)> = Set(),  // Each statement and a conjecture that it doesn't declare.
}

// Gives each decision a ruling, in the same order.
pub fn judge(decisions: [Decision], names: Names, paper: Paper) -> List<Ruling> {
  var facts = Facts { counts: Map(), unproved: Set.of(audit.unproved(paper)) }
  for citation in audit.citations_in(paper.proofs) {
    facts.counts.increment((citation.from, citation.to))
  }

  // Whether a `declare` is needed depends on every `ignore` and `link`, even a later one. So
  // there's a first round in which none is needed.
  first_round = rule_on(decisions, names, facts)
  if not decisions.any(decision => decision.change is :declare(_, _)) { return first_round }
  facts.reliances = audit.reliant_pairs(amended(paper, first_round))
  rule_on(decisions, names, facts)
}

fn rule_on(decisions: [Decision], names: Names, facts: Facts) -> List<Ruling> {
  var rulings = List<Ruling>(), lines = Map<Change<Size>, Int>()
  for decision in decisions {
    outcome = outcome_of(decision, names, facts, lines)
    if outcome is :applied(change) { lines[repeat_key(change)] = decision.place.line }
    rulings.push(Ruling { decision, outcome })
  }

  rulings
}

// `lines` has the line of each earlier decision that applied.
fn outcome_of(
  decision: Decision,
  names: Names,
  facts: Facts,
  lines: Map<Change<Size>, Int>,
) -> Outcome {
  change = numbered(decision.change, names) catch unknown {
    return :stale(:unknown_name(unknown.name))
  }

  if lines.get(repeat_key(change)) is some(line) { return :stale(:repeat(line)) }
  is_needed = match change {
    :ignore(from, to) => {
      found = facts.counts.get((from, to)) else 0
      if found != decision.count { return :stale(:wrong_count(decision.count, found)) }
      true
    }
    :link(from, to) => from != to and not facts.counts.has((from, to))
    :credit(number) | :accept(number) => facts.unproved.has(number)
    :declare(number, conjecture) => facts.reliances.has((number, conjecture))
  }

  if is_needed { :applied(change) } else { :stale(:no_change) }
}

// `credit` and `accept` count as one word.
fn repeat_key(change: Change<Size>) -> Change<Size> {
  if change is :credit(number) { :accept(number) } else { change }
}

data UnknownName { name: Text }

fn numbered(change: Change<Text>, names: Names) -> Change<Size> {
  match change {
    :ignore(from, to) => :ignore(number_of(from, names), number_of(to, names))
    :link(from, to) => :link(number_of(from, names), number_of(to, names))
    :credit(name) => :credit(number_of(name, names))
    :accept(name) => :accept(number_of(name, names))
    :declare(name, conjecture) => :declare(number_of(name, names), number_of(conjecture, names))
  }
}

fn number_of(name: Str, names: Names) -> Size {
  names.statement_called(name) else fail UnknownName { name }
}

// The paper with the changes that applied.
pub fn amended(take paper: Paper, rulings: [Ruling]) -> Paper {
  for ruling in rulings {
    :applied(change) = ruling.outcome else continue
    match change {
      :ignore(from, to) => paper.ignored.add((from, to))
      :link(from, to) =>
        paper.links.push(Citation { from, to, place: ruling.decision.place, is_link: true })
      :credit(number) => paper.statements[number].is_credited = true
      :accept(number) => paper.statements[number].is_accepted = true
      :declare(number, conjecture) => paper.statements[number].declared.push(conjecture)
    }
  }

  paper
}
