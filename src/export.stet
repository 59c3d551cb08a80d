// The report as JSON, for building an online edition's links. Other programs read these types, so
// they're kept apart from the checker's own.
import json { Json }
import ./chains { Citation }
import ./place { Place }
import ./report { Report, Verdict }
import ./roles { Role }

data Line { file: Text, line: Int }
data Step { from: Int, to: Int, at: Line }
data Assumption { statement: Int, conjecture: Int, chain: List<Step> }
data SourceProblem { message: Text, at: Line }

data Entry {
  id: Int,
  heading: Text,
  label: Text?,
  role: Role,
  at: Line,
  is_credited: Bool,
  proofs: List<Line>,
}

data Export {
  verdict: Verdict,
  statements: List<Entry>,
  citations: List<Step>,
  cycles: List<List<Step>>,
  undeclared_conjectures: List<Assumption>,
  missing_proofs: List<Int>,
  source_problems: List<SourceProblem>,
}

Export is Json

fn line_of(place: Place) -> Line { Line { file: place.file.value, line: place.line } }

fn steps_of(citations: [Citation]) -> List<Step> {
  citations.map(step => Step { from: step.from, to: step.to, at: line_of(step.place) })
}

pub fn json_text(found: Report) -> Text {
  proofs = found.paper.proof_places()
  var statements = List<Entry>()
  for id, statement in found.paper.statements {
    statements.push(Entry {
      id,
      heading: statement.heading,
      label: statement.label,
      role: statement.role,
      at: line_of(statement.place),
      is_credited: statement.is_credited,
      proofs: proofs[id].map(place => line_of(place)),
    })
  }

  encoded = json.encode(Export {
    verdict: found.verdict(),
    statements,
    citations: steps_of(found.findings.citations),
    cycles: found.findings.cycles.map(cycle => steps_of(cycle)),
    undeclared_conjectures: found.findings.reliances.map(reliance => Assumption {
      statement: reliance.statement,
      conjecture: reliance.conjecture,
      chain: steps_of(reliance.chain),
    }),
    missing_proofs: found.findings.unproved.map(number => Int(number)),
    source_problems: found.problems.map(problem => SourceProblem {
      message: problem.fault.message(),
      at: line_of(problem.place),
    }),
  })

  "{encoded}\n"
}
