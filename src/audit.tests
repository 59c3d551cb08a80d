import ./place { Place }
import ./roles { Role }

fn line(number: Int) -> Place { Place { file: Frozen.of("a"), line: number } }

fn stated(role: Role, declared: [Size] = [], is_credited: Bool = false) -> Statement {
  Statement { heading: "Statement", role, place: line(1), declared, is_credited }
}

fn proving(subjects: [Size], targets: [Size], outer_subjects: [Size] = []) -> Proof {
  mentions = targets.map(target => Mention { target, place: line(2) })
  Proof { place: line(2), subjects, outer_subjects, mentions }
}

fn reported_pairs(paper: Paper) -> List<(Size, Size)> {
  pairs = audit(paper).reliances.map(reliance => (reliance.statement, reliance.conjecture))
  expect Set.of(pairs) == reliant_pairs(paper)
  pairs
}

test "a proof that names its own statement is no cycle" {
  found = audit(Paper { statements: [stated(:result)], proofs: [proving([0], [0])] })
  expect found.citations == [] and found.cycles == []
}

test "a joint proof may name all that it proves" {
  statements = [stated(:result), stated(:result)]
  expect audit(Paper { statements, proofs: [proving([0, 1], [0, 1])] }).cycles == []
}

test "a claim's proof may name the theorem whose proof it's in" {
  statements = [stated(:result), stated(:result)]
  expect audit(Paper { statements, proofs: [proving([0], [1]), proving([1], [0], [0])] }).cycles
    == []
  expect audit(Paper { statements, proofs: [proving([0], [1]), proving([1], [0])] }).cycles.size
    == 1
}

test "only an uncredited result needs a proof" {
  statements = [
    stated(:result),
    stated(:result),
    stated(:result, is_credited: true),
    stated(:conjecture),
    stated(:observation),
    stated(:background),
  ]

  expect audit(Paper { statements, proofs: [proving([0], [])] }).unproved == [1]
}

test "a corollary of a conditional theorem has to declare the conjecture too" {
  statements = [stated(:conjecture), stated(:result, declared: [0]), stated(:result)]
  paper = Paper { statements, proofs: [proving([1], [0]), proving([2], [1])] }
  expect reported_pairs(paper) == [(2, 0)]
  expect audit(paper).reliances[0].chain.map(step => step.to) == [1, 0]
}

test "declaring one conjecture doesn't excuse another" {
  statements = [stated(:conjecture), stated(:conjecture), stated(:result, declared: [0])]
  expect reported_pairs(Paper { statements, proofs: [proving([2], [0, 1])] }) == [(2, 1)]
}

test "credit excuses neither a conjecture nor a proof that rests on one" {
  statements = [stated(:conjecture, is_credited: true), stated(:result, is_credited: true)]
  expect reported_pairs(Paper { statements, proofs: [proving([1], [0])] }) == [(1, 0)]
}

fn link(from: Size, to: Size) -> Citation { Citation { from, to, place: line(3), is_link: true } }

fn cited_pairs(paper: Paper) -> List<(Size, Size)> {
  audit(paper).citations.map(citation => (citation.from, citation.to))
}

test "an ignored pair loses its citations, and a joint proof's other subject keeps them" {
  statements = [stated(:result), stated(:result), stated(:conjecture)]
  paper = Paper { statements, proofs: [proving([0, 1], [2, 2])], ignored: Set.of([(0, 2)]) }
  expect cited_pairs(paper) == [(1, 2), (1, 2)] and reported_pairs(paper) == [(1, 2)]
}

test "a link comes last, can close a cycle or lead to a conjecture, and proves nothing" {
  statements = [stated(:result), stated(:result), stated(:conjecture)]
  paper = Paper { statements, proofs: [proving([1], [0])], links: [link(0, 2), link(0, 1)] }
  expect cited_pairs(paper) == [(1, 0), (0, 2), (0, 1)]
  expect audit(paper).cycles.map(cycle => cycle.map(step => step.place.line)) == [[3, 2]]
  expect reported_pairs(paper) == [(0, 2), (1, 2)] and audit(paper).unproved == [0]
}

test "an accepted result needs no proof" {
  statements = [Statement { ..stated(:result), is_accepted: true }, stated(:result)]
  expect audit(Paper { statements, proofs: [] }).unproved == [1]
}
