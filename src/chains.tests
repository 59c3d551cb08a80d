const node_count = 6

type Node = Int where 0 <= it < node_count

// Each citation is on a line of its own, counted from 1.
fn graph_of(edges: [(Node, Node)]) -> Graph {
  var citations = List<Citation>()
  for index, (from, to) in edges {
    citations.push(Citation { from, to, place: Place { file: Frozen.of("a"), line: index + 1 } })
  }

  Graph.new(node_count, citations)
}

fn lines_of_cycles(edges: [(Node, Node)]) -> List<List<Int>> {
  graph_of(edges).cycles().map(cycle => cycle.map(step => step.place.line))
}

// The model: the fewest steps from one node to another, by trying each length in turn.
fn distance(edges: [(Node, Node)], from: Int, to: Int) -> Int? {
  var reached: List<Int> = [from]
  for steps in 1..=node_count {
    reached = edges.filter(edge => reached.has(edge.0)).map(edge => Int(edge.1))
    if reached.has(to) { return steps }
  }

  none
}

fn expect_chain(edges: [(Node, Node)], chain: Chain, from: Int, to: Int) {
  var at = from
  for step in chain {
    edge = edges[step.place.line - 1]
    expect step.from == at and edge.0 == at and edge.1 == step.to
    at = step.to
  }

  expect at == to
}

test "a diamond has no cycle" {
  expect lines_of_cycles([(0, 1), (0, 2), (1, 3), (2, 3)]) == []
}

test "a cycle is reported once, without the statements that lead into it" {
  expect lines_of_cycles([(0, 1), (1, 2), (2, 3), (3, 1)]) == [[2, 3, 4]]
}

test "two cycles that share a statement are both reported" {
  expect lines_of_cycles([(0, 1), (1, 0), (0, 2), (2, 0)]) == [[1, 2], [4, 3]]
}

test "of two references to one statement, a chain gives the first" {
  expect lines_of_cycles([(0, 1), (0, 1), (1, 0)]) == [[1, 3]]
}

test "a chain is found if there is one, and none is shorter" (
  edges: List<(Node, Node)>,
  from: Node,
  to: Node,
) {
  whole = graph_of(edges)
  found = whole.chain_along(whole.routes_to(to), from)
  expect found.map(chain => Int(chain.size)) == distance(edges, from, to)
  if found is some(chain) { expect_chain(edges, chain, from, to) }
}

test "the cycles show just the statements that depend on themselves" (edges: List<(Node, Node)>) {
  cycles = graph_of(edges).cycles()
  for cycle in cycles { expect_chain(edges, cycle, cycle[0].from, cycle[0].from) }
  for node in 0..node_count {
    is_shown = cycles.any(cycle => cycle.any(step => step.from == node))
    expect is_shown == (distance(edges, node, node) is not none)
  }
}
