// The graph of citations between statements, and the searches for chains through it. Statements are
// numbered from 0.
import graph
import ./place { Place }

// The proof of statement `from` refers to statement `to`, by the reference at `place`. Or, if it's
// a link, an editor's decision at that place says that the one uses the other.
pub data Citation { from: Size, to: Size, place: Place, is_link: Bool = false }

// Each citation starts from the statement that the one before it leads to.
pub type Chain = List<Citation>

// Whether `chain` goes from one statement to another, in one or more of these citations.
pub spec fn leads(citations: [Citation], chain: [Citation], from: Int, to: Int) -> Bool {
  chain.size > 0
    and chain[0].from == from
    and chain[chain.size - 1].to == to
    and every step in chain { citations.has(step) }
    and every at in 1..chain.size { chain[at - 1].to == chain[at].from }
}

pub spec fn is_shortest(citations: [Citation], chain: [Citation], from: Int, to: Int) -> Bool {
  every other: Chain {
    if leads(citations, other, from, to) { chain.size <= other.size }
  }
}

pub spec fn shows(cycles: [Chain], statement: Int) -> Bool {
  any cycle in cycles {
    any step in cycle { step.from == statement }
  }
}

pub type Graph {
  pub readonly size: Size,
  pub readonly citations: List<Citation>,
  incoming: List<List<Citation>>,  // The citations of each statement.
}
  claim @incoming.size == @size
  claim every citation in @citations {
    citation.from < @size and citation.to < @size and @incoming[citation.to].has(citation)
  }
  claim every to, list in @incoming {
    every citation in list { citation.to == to and @citations.has(citation) }
  }

pub fn Graph.new(size: Size, take citations: List<Citation>) -> Graph {
  require citations.all(citation => citation.from < size and citation.to < size)
  claim result.size == size and result.citations == old citations

  var incoming = List.filled(size, List<Citation>())
  for citation in citations { incoming[citation.to].push(citation) }

  Graph { size, citations, incoming }
}

// For each statement that depends on `goal`, the first step of a shortest chain to it.
pub type Routes {
  pub readonly goal: Size,
  first_steps: List<Citation?>,
  lengths: ProofOnly<List<Int>>,
}

pub fn Routes.start_at(self, statement: Size) -> Bool { @first_steps[statement] is not none }

spec fn is_reached(first_steps: [Citation?], goal: Int, statement: Int) -> Bool {
  statement == goal or (0 <= statement < first_steps.size and first_steps[statement] is not none)
}

spec fn are_real(first_steps: [Citation?], citations: [Citation]) -> Bool {
  every from, first in first_steps {
    if first is some(step) { step.from == from and citations.has(step) }
  }
}

// Every step is a citation, and whatever cites the goal or a statement with a route has one too.
pub spec fn Routes.fit(self, citations: [Citation]) -> Bool {
  are_real(@first_steps, citations) and every citation in citations {
    citation.from < @first_steps.size
      and if is_reached(@first_steps, @goal, citation.to) {
        @first_steps[citation.from] is not none
      }
  }
}

// `lengths` has the number of steps in each statement's route.
spec fn steps_left(lengths: [Int], goal: Int, statement: Int) -> Int {
  if statement == goal { 0 } else { lengths.get(statement) else 0 }
}

spec fn are_measured(first_steps: [Citation?], lengths: [Int], goal: Int) -> Bool {
  lengths.size == first_steps.size and every from, first in first_steps {
    if first is some(step) {
      is_reached(first_steps, goal, step.to)
        and lengths[from] == 1 + steps_left(lengths, goal, step.to)
    }
  }
}

spec fn is_no_shortcut(citation: Citation, lengths: [Int], goal: Int) -> Bool {
  citation.from < lengths.size
    and lengths[citation.from] <= 1 + steps_left(lengths, goal, citation.to)
}

// No citation would be a better first step.
pub spec fn Routes.are_direct(self, citations: [Citation]) -> Bool {
  are_measured(@first_steps, @lengths, @goal) and every citation in citations {
    if is_reached(@first_steps, @goal, citation.to) { is_no_shortcut(citation, @lengths, @goal) }
  }
}

// The queue holds just the statements that have been reached, with the nearest first.
spec fn is_queued(queue: [Size], first_steps: [Citation?], lengths: [Int], goal: Int) -> Bool {
  every n in queue { is_reached(first_steps, goal, n) } and every later in 0..queue.size {
    every earlier in 0..later {
      steps_left(lengths, goal, queue[earlier]) <= steps_left(lengths, goal, queue[later])
    }
  }
}

// Searches backward from the goal, breadth first. The goal only has a route if it's on a cycle.
pub fn Graph.routes_to(self, goal: Size) -> Routes {
  require goal < @size
  claim result.goal == goal and result.fit(@citations) and result.are_direct(@citations)

  var first_steps = List<Citation?>.filled(@size, none)
  var queue: List<Size> = [goal], done = 0
  spec var lengths = range_list(0, @size).map(_ => 0)
  while done < queue.size {
    invariant are_real(first_steps, @citations)
    invariant every n in 0..@size {
      if is_reached(first_steps, goal, n) { queue.has(n) }
    }

    // The nearest statements are searched from first, which is why each route is a shortest one.
    invariant is_queued(queue, first_steps, lengths, goal)
    invariant every length in lengths { 0 <= length <= done }
    invariant if done < queue.size {
      every n in 0..@size {
        if first_steps[n] is not none { lengths[n] <= 1 + steps_left(lengths, goal, queue[done]) }
      }
    }

    cited = queue[done]
    spec level = steps_left(lengths, goal, cited)
    for at, citation in @incoming[cited] {
      invariant every other in @incoming[cited][..at] { first_steps[other.from] is not none }
      invariant done < queue.size
        and queue[done] == cited
        and level == steps_left(lengths, goal, cited)
      invariant are_measured(first_steps, lengths, goal)
      invariant is_queued(queue, first_steps, lengths, goal)

      invariant every other in @citations {
        if queue[..done].has(other.to) {
          first_steps[other.from] is not none and is_no_shortcut(other, lengths, goal)
        }
      }

      if first_steps[citation.from] is none {
        first_steps[citation.from] = citation
        spec lengths = lengths.with_item_at(citation.from, level + 1)
        if citation.from != goal { queue.push(citation.from) }
      }
    }

    done += 1
  }

  Routes { goal, first_steps, lengths: proof_only(lengths) }
}

// A shortest chain from `start` to the routes' goal, with at least one step.
pub fn Graph.chain_along(self, routes: Routes, start: Size) -> Chain? {
  proved require routes.fit(@citations) and routes.are_direct(@citations)
  claim if result is some(chain) { is_shortest(@citations, chain, start, routes.goal) }
  claim if result is some(chain) { leads(@citations, chain, start, routes.goal) }
  claim every chain: Chain {
    if leads(@citations, chain, start, routes.goal) { result is not none }
  }

  prove every chain: Chain {
    if leads(@citations, chain, start, routes.goal) {
      routes.first_steps[start] is not none and routes.lengths[start] <= chain.size
    }
  } by {
    has_route(routes, @citations, chain, start)
  }

  var step = try routes.first_steps[start]
  var chain: Chain = [step]
  while step.to != routes.goal {
    invariant leads(@citations, chain, start, step.to)
    invariant chain.size + steps_left(routes.lengths, routes.goal, step.to) == routes.lengths[start]

    step = routes.first_steps[step.to] else panic("a route goes on until it reaches the goal")
    chain.push(step)
  }

  chain
}

proof fn has_route(routes: Routes, citations: [Citation], chain: [Citation], start: Int) {
  require routes.fit(citations),
    routes.are_direct(citations),
    leads(citations, chain, start, routes.goal)
  claim routes.first_steps[start] is not none and routes.lengths[start] <= chain.size
  decreases chain.size

  if chain.size > 1 { has_route(routes, citations, chain[1..], chain[0].to) }
}

// Returns enough cycles to show every statement that's on one. Listing them all could take
// exponential time.
pub fn Graph.cycles(self) -> List<Chain> {
  claim every cycle in result {
    cycle.size > 0
      and leads(@citations, cycle, cycle[0].from, cycle[0].from)
      and is_shortest(@citations, cycle, cycle[0].from, cycle[0].from)
  }

  claim every statement in 0..@size {
    every chain: Chain {
      if leads(@citations, chain, statement, statement) { shows(result, statement) }
    }
  }

  is_suspect = @suspects()
  var cycles = List<Chain>(), is_shown = List.filled(@size, false)
  for start in 0..@size {
    invariant every statement in 0..@size {
      if is_shown[statement] { shows(cycles, statement) }
    }

    if is_shown[start] or not is_suspect[start] { continue }
    cycle = @chain_along(@routes_to(start), start) else continue
    mark_starts(edit is_shown, cycle)
    cycles.push(cycle)
  }

  cycles
}

fn mark_starts(edit flags: [Bool], steps: [Citation]) {
  claim every at, flag in flags {
    flag == ((old flags)[at] or any step in steps { step.from == at })
  }

  for step in steps { flags[step.from] = true }
}

// Flags the statements that may be on a cycle, so that a sound paper needs no searches.
fn Graph.suspects(self) -> List<Bool> {
  claim result.size == @size
  claim every statement in 0..@size {
    every chain: Chain {
      if leads(@citations, chain, statement, statement) { result[statement] }
    }
  }

  edges = @citations.map(citation => (Int(citation.from), Int(citation.to)))
  whole = graph.Graph.from_edges(@size, edges) else panic("a paper has under 2^30 citations")
  ranks = whole.strongly_connected_components().labels
  var is_suspect = List.filled(@size, false)
  for at, citation in @citations {
    invariant descend(@citations[..at], ranks)
    invariant every done in @citations[..at] {
      if ranks[done.from] == ranks[done.to] { is_suspect[done.from] }
    }

    // The library doesn't prove its components, and this is all that's needed of them.
    if ranks[citation.from] < ranks[citation.to] { panic("components come after what they cite") }
    if ranks[citation.from] == ranks[citation.to] { is_suspect[citation.from] = true }
  }

  prove every statement in 0..@size {
    every chain: Chain {
      if leads(@citations, chain, statement, statement) { is_suspect[statement] }
    }
  } by {
    never_rises(@citations, ranks, chain, statement, statement)
  }

  is_suspect
}

spec fn descend(citations: [Citation], ranks: [u32]) -> Bool {
  every step in citations {
    step.from < ranks.size and step.to < ranks.size and ranks[step.from] >= ranks[step.to]
  }
}

proof fn never_rises(citations: [Citation], ranks: [u32], chain: [Citation], from: Int, to: Int) {
  require descend(citations, ranks), leads(citations, chain, from, to)
  claim ranks[from] >= ranks[chain[0].to] >= ranks[to]
  decreases chain.size

  if chain.size > 1 { never_rises(citations, ranks, chain[1..], chain[0].to, to) }
}
