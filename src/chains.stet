// The graph of citations between statements, and the searches for chains through it. Statements are
// numbered from 0.
import graph
import ./place { Place }

// The proof of statement `from` refers to statement `to`, by the reference at `place`.
pub data Citation { from: Size, to: Size, place: Place }

// Each citation starts from the statement that the one before it leads to.
pub type Chain = List<Citation>

pub type Graph {
  pub readonly size: Size,
  pub readonly citations: List<Citation>,
  incoming: List<List<Citation>>,  // The citations of each statement.
}

pub fn Graph.new(size: Size, take citations: List<Citation>) -> Graph {
  require citations.all(citation => citation.from < size and citation.to < size)

  var incoming = List.filled(size, List<Citation>())
  for citation in citations { incoming[citation.to].push(citation) }
  Graph { size, citations, incoming }
}

// For each statement that depends on `goal`, the first step of a shortest chain to it.
pub type Routes { goal: Size, first_steps: List<Citation?> }

// Searches backward from the goal, breadth first. The goal only has a route if it's on a cycle.
pub fn Graph.routes_to(self, goal: Size) -> Routes {
  require goal < @size

  var first_steps = List<Citation?>.filled(@size, none)
  var queue: List<Size> = [goal], done = 0
  while done < queue.size {
    for citation in @incoming[queue[done]] {
      if first_steps[citation.from] is none {
        first_steps[citation.from] = citation
        queue.push(citation.from)
      }
    }

    done += 1
  }

  Routes { goal, first_steps }
}

// A shortest chain from `start` to the goal, with at least one step.
pub fn Routes.chain_from(self, start: Size) -> Chain? {
  var step = try @first_steps[start]
  var chain: Chain = [step]
  while step.to != @goal {
    step = @first_steps[step.to] else panic("a route goes on until it reaches the goal")
    chain.push(step)
  }

  chain
}

// Returns enough cycles to show every statement that's on one. Listing them all could take
// exponential time.
pub fn Graph.cycles(self) -> List<Chain> {
  is_suspect = @suspects()
  var cycles = List<Chain>(), is_shown = List.filled(@size, false)
  for start in 0..@size {
    if is_shown[start] or not is_suspect[start] { continue }
    cycle = @routes_to(start).chain_from(start) else continue
    for step in cycle { is_shown[step.from] = true }
    cycles.push(cycle)
  }

  cycles
}

// Flags the statements that may be on a cycle, so that a sound paper needs no searches.
fn Graph.suspects(self) -> List<Bool> {
  edges = @citations.map(citation => (Int(citation.from), Int(citation.to)))
  whole = graph.Graph.from_edges(@size, edges) else panic("a paper has under 2^30 citations")
  ranks = whole.strongly_connected_components().labels
  var is_suspect = List.filled(@size, false)
  for citation in @citations {
    if ranks[citation.from] == ranks[citation.to] { is_suspect[citation.from] = true }
  }

  is_suspect
}
