// The three checks on a paper: circular arguments, missing proofs and undeclared conjectures.
import ./chains { Chain, Citation, Graph, is_shortest, leads, shows }
import ./flags { mark }
import ./paper { Mention, Paper, Proof, Statement }

// The chain leads from `statement` to `conjecture`.
pub data Reliance { statement: Size, conjecture: Size, chain: Chain }

pub data Audit {
  citations: List<Citation>,
  cycles: List<Chain>,
  unproved: List<Size>,
  reliances: List<Reliance>,
}

// A proof of `from` refers to `to` at that place, and isn't itself a proof of `to` or inside one.
spec fn is_cited_in(written: Proof, citation: Citation) -> Bool {
  not citation.is_link
    and written.subjects.has(citation.from)
    and not written.subjects.has(citation.to)
    and not written.outer_subjects.has(citation.to)
    and any mention in written.mentions {
      mention.target == citation.to and mention.place == citation.place
    }
}

// An editor added this citation, or it's in a proof and no editor has set it aside.
spec fn stands(paper: Paper, citation: Citation) -> Bool {
  paper.links.has(citation)
    or (not paper.ignored.has((citation.from, citation.to))
      and any written in paper.proofs { is_cited_in(written, citation) })
}

pub spec fn lacks_proof(paper: Paper, number: Int) -> Bool {
  0 <= number < paper.statements.size
    and paper.statements[number].role is :result
    and not paper.statements[number].is_credited
    and not paper.statements[number].is_accepted
    and every written in paper.proofs { not written.subjects.has(number) }
}

spec fn is_undeclared(statements: [Statement], number: Int, conjecture: Int) -> Bool {
  0 <= number < statements.size
    and 0 <= conjecture < statements.size
    and statements[conjecture].role is :conjecture
    and statements[number].role is not :conjecture
    and not statements[number].declared.has(conjecture)
}

spec fn are_true(reliances: [Reliance], statements: [Statement], citations: [Citation]) -> Bool {
  every one in reliances {
    is_undeclared(statements, one.statement, one.conjecture)
      and leads(citations, one.chain, one.statement, one.conjecture)
      and is_shortest(citations, one.chain, one.statement, one.conjecture)
  }
}

// If the statement rests on the conjecture without saying so, that's among the reliances.
spec fn covers(
  reliances: [Reliance],
  statements: [Statement],
  citations: [Citation],
  number: Int,
  conjecture: Int,
) -> Bool {
  every chain: Chain {
    if is_undeclared(statements, number, conjecture)
        and leads(citations, chain, number, conjecture) {
      any one in reliances { one.statement == number and one.conjecture == conjecture }
    }
  }
}

pub fn audit(paper: Paper) -> Audit {
  proved require every link in paper.links { link.is_link and link.from != link.to }
  claim every citation: Citation { result.citations.has(citation) == stands(paper, citation) }

  claim every cycle in result.cycles {
    cycle.size > 0
      and leads(result.citations, cycle, cycle[0].from, cycle[0].from)
      and is_shortest(result.citations, cycle, cycle[0].from, cycle[0].from)
  }

  claim every number in 0..paper.statements.size {
    every chain: Chain {
      if leads(result.citations, chain, number, number) { shows(result.cycles, number) }
    }
  }

  claim every number: Size { result.unproved.has(number) == lacks_proof(paper, number) }

  claim are_true(result.reliances, paper.statements, result.citations)
  claim every conjecture in 0..paper.statements.size {
    every number in 0..paper.statements.size {
      covers(result.reliances, paper.statements, result.citations, number, conjecture)
    }
  }

  // No author is told that a result is circular all by itself, or that it has no proof.
  claim every cycle in result.cycles {
    every step in cycle { step.from != step.to }
  }

  claim every citation in result.citations {
    citation.is_link or not result.unproved.has(citation.from)
  }

  graph = Graph.new(paper.statements.size, standing_citations(paper))
  Audit {
    citations: graph.citations,
    cycles: graph.cycles(),
    unproved: unproved(paper),
    reliances: undeclared_reliances(paper.statements, graph),
  }
}

fn standing_citations(paper: Paper) -> List<Citation> {
  claim every citation: Citation { result.has(citation) == stands(paper, citation) }

  var citations = citations_in(paper.proofs)
  citations.retain(citation => not paper.ignored.has((citation.from, citation.to)))
  citations.extend(paper.links)
  citations
}

pub fn citations_in(proofs: [Proof]) -> List<Citation> {
  claim every citation: Citation {
    result.has(citation) == any written in proofs { is_cited_in(written, citation) }
  }

  var citations = List<Citation>()
  for written in proofs { citations.append(citations_of(written)) }

  citations
}

fn citations_of(written: Proof) -> List<Citation> {
  claim every citation: Citation { result.has(citation) == is_cited_in(written, citation) }

  var citations = List<Citation>()
  for mention in written.mentions {
    to = mention.target
    if written.subjects.has(to) or written.outer_subjects.has(to) { continue }
    citations.append(citations_at(mention, written.subjects))
  }

  citations
}

fn citations_at(mention: Mention, subjects: [Size]) -> List<Citation> {
  claim every citation: Citation {
    result.has(citation)
      == (not citation.is_link
        and subjects.has(citation.from)
        and citation.to == mention.target
        and citation.place == mention.place)
  }

  subjects.map(from => Citation { from, to: mention.target, place: mention.place })
}

pub fn unproved(paper: Paper) -> List<Size> {
  claim every number: Size { result.has(number) == lacks_proof(paper, number) }

  var has_proof = List.filled(paper.statements.size, false)
  for at, written in paper.proofs {
    invariant every number, flag in has_proof {
      flag == any done in paper.proofs[..at] { done.subjects.has(number) }
    }

    mark(edit has_proof, written.subjects)
  }

  var missing = List<Size>()
  for number, statement in paper.statements {
    is_excused = statement.is_credited or statement.is_accepted
    if statement.role is :result and not is_excused and not has_proof[number] {
      missing.push(number)
    }
  }

  missing
}

fn undeclared_reliances(statements: [Statement], graph: Graph) -> List<Reliance> {
  claim are_true(result, statements, graph.citations)
  claim every conjecture in 0..statements.size {
    every number in 0..statements.size {
      covers(result, statements, graph.citations, number, conjecture)
    }
  }

  var reliances = List<Reliance>()
  for conjecture, assumed in statements {
    invariant every done in 0..conjecture {
      every number in 0..statements.size {
        covers(reliances, statements, graph.citations, number, done)
      }
    }

    if assumed.role is :conjecture {
      reliances.append(reliances_on(conjecture, statements, graph))
    }
  }

  reliances
}

fn reliances_on(conjecture: Size, statements: [Statement], graph: Graph) -> List<Reliance> {
  require conjecture < statements.size, statements[conjecture].role is :conjecture
  claim are_true(result, statements, graph.citations)
  claim every number in 0..statements.size {
    covers(result, statements, graph.citations, number, conjecture)
  }

  routes = graph.routes_to(conjecture)
  var reliances = List<Reliance>()
  for number, statement in statements {
    if not must_not_rest_on(statement, conjecture) { continue }
    chain = graph.chain_along(routes, number) else continue
    reliances.push(Reliance { statement: number, conjecture, chain })
  }

  reliances
}

// The statement and the conjecture of each reliance that `audit` would find. Their chains are left
// out, since together those can be far longer than the paper.
pub fn reliant_pairs(paper: Paper) -> Set<(Size, Size)> {
  graph = Graph.new(paper.statements.size, standing_citations(paper))
  var pairs = Set<(Size, Size)>()
  for conjecture, assumed in paper.statements {
    if assumed.role is not :conjecture { continue }
    routes = graph.routes_to(conjecture)
    for number, statement in paper.statements {
      if must_not_rest_on(statement, conjecture) and routes.start_at(number) {
        pairs.add((number, conjecture))
      }
    }
  }

  pairs
}

// Whether it would be a finding for this statement to rest on the conjecture.
fn must_not_rest_on(statement: Statement, conjecture: Size) -> Bool {
  statement.role is not :conjecture and not statement.declared.has(conjecture)
}
