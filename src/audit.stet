// The three checks on a paper: circular arguments, missing proofs and undeclared conjectures.
import ./chains { Chain, Citation, Graph }
import ./paper { Paper, Proof, Statement }

// The chain leads from `statement` to `conjecture`.
pub data Reliance { statement: Size, conjecture: Size, chain: Chain }

pub data Audit {
  citations: List<Citation>,
  cycles: List<Chain>,
  unproved: List<Size>,
  reliances: List<Reliance>,
}

pub fn audit(paper: Paper) -> Audit {
  graph = Graph.new(paper.statements.size, citations_in(paper.proofs))
  Audit {
    citations: graph.citations,
    cycles: graph.cycles(),
    unproved: unproved(paper),
    reliances: undeclared_reliances(paper.statements, graph),
  }
}

fn citations_in(proofs: [Proof]) -> List<Citation> {
  var citations = List<Citation>()
  for written in proofs {
    for mention in written.mentions {
      if written.subjects.has(mention.target) or written.outer_subjects.has(mention.target) {
        continue
      }

      for subject in written.subjects {
        citations.push(Citation { from: subject, to: mention.target, place: mention.place })
      }
    }
  }

  citations
}

fn unproved(paper: Paper) -> List<Size> {
  var has_proof = List.filled(paper.statements.size, false)
  for written in paper.proofs {
    for subject in written.subjects { has_proof[subject] = true }
  }

  var missing = List<Size>()
  for number, statement in paper.statements {
    if statement.role is :result and not statement.is_credited and not has_proof[number] {
      missing.push(number)
    }
  }

  missing
}

fn undeclared_reliances(statements: [Statement], graph: Graph) -> List<Reliance> {
  var reliances = List<Reliance>()
  for conjecture, assumed in statements {
    if assumed.role is not :conjecture { continue }
    routes = graph.routes_to(conjecture)
    for number, statement in statements {
      if statement.role is :conjecture or statement.declared.has(conjecture) { continue }
      chain = graph.chain_along(routes, number) else continue
      reliances.push(Reliance { statement: number, conjecture, chain })
    }
  }

  reliances
}
