// The report as JSON, for building an online edition's links. Other programs read these types, so
// they're kept apart from the checker's own.
import json { Json }
import ./audit { Audit }
import ./chains { Citation }
import ./decisions
import ./paper { Statement }
import ./place { Place }
import ./place_style { PlaceStyle }
import ./report { Report, Verdict }
import ./roles { Role }
import ./rulings { Ruling }

data Line { file: Text, line: Int }
data Step { from: Int, to: Int, at: Line }
data Assumption { statement: Int, conjecture: Int, chain: List<Step> }
data SourceProblem { message: Text, at: Line }

data Entry {
  id: Int,
  heading: Text,
  label: Text?,
  role: Role,
  at: Line,
  is_credited: Bool,
  proofs: List<Line>,
}

// This has either `statement`, with any `target`, or `stale`.
data Decided {
  at: Line,
  kind: Text,
  reason: Text,
  statement: Int? = none,
  target: Int? = none,
  stale: Text? = none,
}

data Export {
  verdict: Verdict,
  statements: List<Entry>,
  citations: List<Step>,
  cycles: List<List<Step>>,
  undeclared_conjectures: List<Assumption>,
  missing_proofs: List<Int>,
  source_problems: List<SourceProblem>,
  decisions: List<Decided>?,  // This is left out if no file of them was given.
}

Export is Json

spec fn Line.shows(self, place: Place, style: PlaceStyle) -> Bool {
  @file == style.file_name(place.file.value) and @line == place.line
}

spec fn are_steps(steps: [Step], citations: [Citation], style: PlaceStyle) -> Bool {
  steps.size == citations.size and every at, step in steps {
    step.from == citations[at].from
      and step.to == citations[at].to
      and step.at.shows(citations[at].place, style)
  }
}

spec fn Entry.shows(self, statement: Statement, style: PlaceStyle) -> Bool {
  @heading == statement.heading
    and @label == statement.label
    and @role == statement.role
    and @at.shows(statement.place, style)
    and @is_credited == statement.is_credited
}

spec fn Export.shows_map(self, found: Report) -> Bool {
  are_steps(@citations, found.findings.citations, found.style)
    and @statements.size == found.paper.statements.size
    and every id, entry in @statements {
      entry.id == id and entry.shows(found.paper.statements[id], found.style)
    }
}

spec fn Export.shows_findings(self, findings: Audit, style: PlaceStyle) -> Bool {
  @cycles.size == findings.cycles.size
    and every at, cycle in @cycles { are_steps(cycle, findings.cycles[at], style) }
    and @undeclared_conjectures.size == findings.reliances.size
    and every at, one in @undeclared_conjectures {
      one.statement == findings.reliances[at].statement
        and one.conjecture == findings.reliances[at].conjecture
        and are_steps(one.chain, findings.reliances[at].chain, style)
    }
    and @missing_proofs.size == findings.unproved.size
    and every at, number in @missing_proofs { number == findings.unproved[at] }
}

spec fn Decided.shows(self, ruling: Ruling, style: PlaceStyle) -> Bool {
  @at.shows(ruling.decision.place, style)
    and @kind == ruling.decision.change.word()
    and @reason == ruling.decision.reason
    and match ruling.outcome {
      :applied(:ignore(from, to) | :link(from, to) | :declare(from, to)) =>
        @statement == from and @target == to and @stale is none
      :applied(:credit(number) | :accept(number)) =>
        @statement == number and @target is none and @stale is none
      :stale(why) => @statement is none and @target is none and @stale == why.message()
    }
}

spec fn Export.shows_decisions(self, found: Report) -> Bool {
  listed = @decisions else return not found.has_decisions
  found.has_decisions
    and listed.size == found.rulings.size
    and every at, one in listed { one.shows(found.rulings[at], found.style) }
}

spec fn Export.shows(self, found: Report) -> Bool {
  @verdict == found.verdict()
    and @shows_map(found)
    and @shows_findings(found.findings, found.style)
    and @shows_decisions(found)
    and @source_problems.size == found.problems.size
    and every at, problem in found.problems {
      @source_problems[at].at.shows(problem.place, found.style)
        and @source_problems[at].message == problem.fault.message(found.style)
    }
}

fn line_of(place: Place, style: PlaceStyle) -> Line {
  Line { file: style.file_name(place.file.value), line: place.line }
}

fn steps_of(citations: [Citation], style: PlaceStyle) -> List<Step> {
  claim are_steps(result, citations, style)

  citations.map(step => Step { from: step.from, to: step.to, at: line_of(step.place, style) })
}

fn decided_of(ruling: Ruling, style: PlaceStyle) -> Decided {
  claim result.shows(ruling, style)

  decision = ruling.decision
  shown = Decided {
    at: line_of(decision.place, style),
    kind: decision.change.word(),
    reason: decision.reason,
  }

  match ruling.outcome {
    :applied(change) => {
      (number, target) = decisions.statements_of(change)
      Decided { ..shown, statement: number, target }
    }
    :stale(why) => Decided { ..shown, stale: why.message() }
  }
}

pub fn json_text(found: Report) -> Text {
  // A program that reads it gets the whole map and every finding, and nothing more.
  claim json.try_decode<Export>(result) is some(read) and read.shows(found)

  "{json.encode(export_of(found))}\n"
}

fn export_of(found: Report) -> Export {
  claim result.shows(found)

  style = found.style
  proofs = found.paper.proof_places()
  var statements = List<Entry>()
  for id, statement in found.paper.statements {
    statements.push(Entry {
      id,
      heading: statement.heading,
      label: statement.label,
      role: statement.role,
      at: line_of(statement.place, style),
      is_credited: statement.is_credited,
      proofs: proofs[id].map(place => line_of(place, style)),
    })
  }

  Export {
    verdict: found.verdict(),
    statements,
    citations: steps_of(found.findings.citations, style),
    cycles: found.findings.cycles.map(cycle => steps_of(cycle, style)),
    undeclared_conjectures: found.findings.reliances.map(reliance => Assumption {
      statement: reliance.statement,
      conjecture: reliance.conjecture,
      chain: steps_of(reliance.chain, style),
    }),
    missing_proofs: found.findings.unproved.map(number => Int(number)),
    source_problems: found.problems.map(problem => SourceProblem {
      message: problem.fault.message(style),
      at: line_of(problem.place, style),
    }),
    decisions: if found.has_decisions {
      found.rulings.map(ruling => decided_of(ruling, style))
    } else {
      none
    },
  }
}
