// All that was found in a paper, and how it's shown to a person.
import printf
import ./attach
import ./audit { Audit }
import ./catalog { Catalog }
import ./chains { Citation }
import ./link
import ./outline { Block, is_inside }
import ./paper { Mention, Paper }
import ./place { Place }
import ./problem { Problem }
import ./tex/reader { Document }

pub data Report { paper: Paper, findings: Audit, problems: List<Problem> }

pub table Verdict | exit_code: u8 {
  sound           | 0
  flawed          | 1
  incomplete      | 2  // Part of the paper couldn't be read, so the findings may be wrong.
}

// A proof of `from` has a reference to `to` at that place, and isn't a proof of `to` or inside one.
spec fn is_written(
  blocks: [Block],
  catalog: Catalog,
  subjects: [List<Size>],
  citation: Citation,
) -> Bool {
  any owner, proved in subjects {
    link.has_text(blocks, subjects, owner)
      and proved.has(citation.from)
      and not proved.has(citation.to)
      and not link.is_proved_around(blocks, subjects, owner, citation.to)
      and link.is_mentioned(blocks, catalog, subjects, owner, Mention {
        target: citation.to,
        place: citation.place,
      })
  }
}

// A reference is written at this place, inside a proof environment or a section that proves
// something.
spec fn is_in_a_proof(blocks: [Block], subjects: [List<Size>], place: Place) -> Bool {
  any index, block in blocks {
    any piece in block.heading + block.title + block.body {
      piece is :reference(label) and label.place == place
    } and any outer, proved in subjects { is_inside(blocks, index, outer) and proved.size > 0 }
  }
}

pub fn Report.new(document: Document) -> Report {
  spec blocks = document.blocks
  spec catalog = Catalog(blocks)
  spec subjects = attach.subjects_of_blocks(blocks, catalog)
  claim result.findings == audit.audit(result.paper)
  claim every citation: Citation {
    result.findings.citations.has(citation) == is_written(blocks, catalog, subjects, citation)
  }

  claim link.reports_loose_ends(result.problems, blocks, catalog, subjects)

  // No author is accused because of a reference that's outside every proof.
  claim every citation in result.findings.citations {
    is_in_a_proof(blocks, subjects, citation.place)
  }

  // Nor is a result let off without a proof that has some text in it.
  claim every number, statement in result.paper.statements {
    result.findings.unproved.has(number)
      == (statement.role is :result
        and not statement.is_credited
        and every owner, proved in subjects {
          not (proved.has(number) and link.has_text(blocks, subjects, owner))
        })
  }

  // Whatever went wrong in reading the paper is passed on.
  claim every problem in document.problems { result.problems.has(problem) }

  linked = link.link(document.blocks)
  problems = document.problems + linked.problems
  Report {
    paper: linked.paper,
    findings: audit.audit(linked.paper),
    problems: problems.sorted_by(problem => (problem.place.file.value[..], problem.place.line)),
  }
}

// Any problem but these three means that part of the paper was skipped or misread. They're listed
// this way round, so that a new kind of problem can't pass for a flaw by being forgotten.
pub spec fn Report.is_misread(self) -> Bool {
  any problem in @problems {
    problem.fault is not (:duplicate_label(_, _) | :undefined_label(_) | :unattached_proof)
  }
}

pub spec fn Report.finding_count(self) -> Int {
  @findings.cycles.size + @findings.reliances.size + @findings.unproved.size + @problems.size
}

pub fn Report.verdict(self) -> Verdict {
  claim (result is :sound) == (@finding_count() == 0)
  claim (result is :incomplete) == @is_misread()

  if @problems.any(problem => problem.fault.spoils_reading()) { return :incomplete }
  is_sound = @findings.cycles.is_empty()
    and @findings.reliances.is_empty()
    and @findings.unproved.is_empty()
    and @problems.is_empty()
  if is_sound { :sound } else { :flawed }
}

// Lists each statement with what its proofs cite, at the first reference to each.
pub fn Report.map_text(self) -> Text {
  var cited = List.filled(@paper.statements.size, Map<Size, Citation>())
  for citation in @findings.citations {
    _ = cited[citation.from].get_or_insert(citation.to, citation)
  }

  var out = ""
  for number, places in @paper.proof_places() {
    credit = if @paper.statements[number].is_credited { ", credited to another paper" } else { "" }
    proved = if places.is_empty() {
      ""
    } else {
      ", proved at {places.map(at => "{at}").join(" and ")}"
    }

    @add_heading(edit out, number, "{@name(number)}{credit}{proved}")
    for target, citation in cited[number] {
      add_line(edit out, "  {citation.place}: cites {@name(target)}")
    }
  }

  out
}

// Each finding begins with FILE:LINE, as a compiler's does, so that an editor can jump to it.
pub fn Report.findings_text(self) -> Text {
  var out = ""
  for cycle in @findings.cycles {
    start = cycle[0].from
    @add_heading(edit out, start, "circular argument: {@name(start)} depends on itself")
    @add_steps(edit out, cycle)
  }

  for reliance in @findings.reliances {
    rests = "{@name(reliance.statement)} rests on {@name(reliance.conjecture)}"
    @add_heading(edit out, reliance.statement, "undeclared conjecture: {rests}")
    @add_steps(edit out, reliance.chain)
  }

  for number in @findings.unproved {
    @add_heading(edit out, number, "missing proof: {@name(number)} has no proof or credit")
  }

  for problem in @problems {
    add_line(edit out, "{problem.place}: source problem: {problem.fault.message()}")
  }

  add_line(edit out, @summary())
  if @verdict() is :incomplete {
    add_line(edit out, "Part of the paper couldn't be read, so these findings may be wrong.")
  }

  out
}

fn Report.summary(self) -> Text {
  sizes = [
    @paper.statements.size.with_noun("statement", "statements"),
    @paper.proofs.size.with_noun("proof", "proofs"),
    @findings.citations.size.with_noun("citation", "citations"),
  ]

  counts = [
    (@findings.cycles.size, "circular argument"),
    (@findings.reliances.size, "undeclared conjecture"),
    (@findings.unproved.size, "missing proof"),
    (@problems.size, "source problem"),
  ]

  found = counts
    .filter(((count, _)) => count > 0)
    .map(((count, noun)) => { count.with_noun(noun, "{noun}s") })

  "{sizes.join(", ")}: {if found.is_empty() { "nothing to report" } else { found.join(", ") }}."
}

// Printed numbers depend on the document's class, so a statement goes by its label.
fn Report.name(self, number: Size) -> Text {
  statement = @paper.statements[number]
  label = statement.label else return "{statement.heading} at {statement.place}"
  "{statement.heading} {label}"
}

fn Report.add_heading(self, edit out: Text, statement: Size, message: Str) {
  add_line(edit out, "{@paper.statements[statement].place}: {message}")
}

fn Report.add_steps(self, edit out: Text, steps: [Citation]) {
  for step in steps {
    add_line(edit out, "  {step.place}: the proof of {@name(step.from)} cites {@name(step.to)}")
  }
}

// Labels come from the paper's author, and mustn't be able to drive the reader's terminal.
fn add_line(edit out: Text, line: Str) {
  out.add(printf.replace_control_chars(line))
  out.push('\n')
}
