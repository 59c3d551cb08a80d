// All that was found in a paper, and how it's shown to a person.
import printf
import ./attach { Attachment }
import ./audit { Audit, Reliance }
import ./catalog { Catalog }
import ./chains { Chain, Citation }
import ./decisions { DecisionFile }
import ./link
import ./names { Names }
import ./outline { Block, is_inside }
import ./paper { Mention, Paper }
import ./place { Place }
import ./place_style { Files, PlaceStyle }
import ./problem { Problem }
import ./rulings { Ruling, Staleness }
import ./tex/reader { Document }

pub data Report {
  paper: Paper,  // As the editor's decisions leave it.
  findings: Audit,
  problems: List<Problem>,
  has_decisions: Bool,  // A file of them was given, even an empty one.
  rulings: List<Ruling>,
  style: PlaceStyle,  // Every place above is full, and is only shortened as it's written out.
}

pub table Verdict | exit_code: u8 {
  sound           | 0
  flawed          | 1
  incomplete      | 2  // Part of the paper couldn't be read, so the findings may be wrong.
}

// A proof of `from` has a reference to `to` at that place, and isn't a proof of `to` or inside one.
spec fn is_written(
  blocks: [Block],
  catalog: Catalog,
  attachments: [Attachment],
  citation: Citation,
) -> Bool {
  not citation.is_link and any owner, attached in attachments {
    link.has_text(blocks, attachments, owner)
      and attached.subjects.has(citation.from)
      and not attached.subjects.has(citation.to)
      and not link.is_proved_around(blocks, attachments, owner, citation.to)
      and link.is_mentioned(blocks, catalog, attachments, owner, Mention {
        target: citation.to,
        place: citation.place,
      })
  }
}

// A reference is written at this place, inside a proof environment or a section that proves
// something.
spec fn is_in_a_proof(blocks: [Block], attachments: [Attachment], place: Place) -> Bool {
  any index, block in blocks {
    any piece in block.heading + block.title + block.body {
      piece is :reference(label) and label.place == place
    }
      and any outer, attached in attachments {
        is_inside(blocks, index, outer) and attached.subjects.size > 0
      }
  }
}

pub fn Report.new(
  document: Document,
  decided: DecisionFile? = none,
  is_short: Bool = false,
) -> Report {
  spec blocks = document.blocks
  spec catalog = Catalog(blocks)
  spec attachments = attach.attachments_of_blocks(blocks, catalog)
  claim result.findings == audit.audit(result.paper)
  claim every citation: Citation {
    result.findings.citations.has(citation)
      == (rulings.is_linked(result.rulings, citation)
        or (is_written(blocks, catalog, attachments, citation)
          and not rulings.applies(result.rulings, :ignore(citation.from, citation.to))))
  }

  // The paper is only changed by the decisions that were given, and only as they were ruled on.
  spec as_written = link.link(blocks)
  claim rulings.is_amended(result.paper, as_written.paper, result.rulings)
  claim result.has_decisions == (decided is not none)
  claim if decided is some(given) {
    result.rulings
      == rulings.judge(given.decisions, Names(as_written.catalog, result.style), as_written.paper)
  } else {
    result.rulings.is_empty() and result.paper == as_written.paper
  }

  claim link.reports_loose_ends(result.problems, blocks, catalog, attachments)

  // No author is accused because of a reference that's outside every proof.
  claim every citation in result.findings.citations {
    rulings.is_linked(result.rulings, citation)
      or is_in_a_proof(blocks, attachments, citation.place)
  }

  // Nor is a result let off without a proof that has some text in it.
  claim every number, statement in result.paper.statements {
    result.findings.unproved.has(number)
      == (statement.role is :result
        and not statement.is_credited
        and not rulings.applies(result.rulings, :accept(number))
        and every owner, attached in attachments {
          not (attached.subjects.has(number) and link.has_text(blocks, attachments, owner))
        })
  }

  // Whatever went wrong in reading the paper is passed on, and no decision clears it.
  claim every problem in document.problems + as_written.problems { result.problems.has(problem) }

  // Nothing but the rulings has a say in the paper, and nothing at all in the problems' order.
  claim identical(result.paper, rulings.amended(as_written.paper, result.rulings))
  claim result.problems == in_order_of_place(document.problems + as_written.problems)

  // However places are written, none can be taken for one in another file.
  claim (result.style is :full) == not is_short
  claim if is_short { result.style.tells_apart(files_of(document, decided)) }

  // In particular, no decision seems to be in one of the paper's files, unless that's where it is.
  claim if is_short and decided is some(given) {
    every ruling in result.rulings {
      every file, local_name in document.files {
        file == given.name
          or local_name == given.local_name
          or result.style.file_name(file)
            != result.style.file_name(ruling.decision.place.file.value)
      }
    }
  }

  linked = link.link(document.blocks)
  problems = document.problems + linked.problems
  style = if is_short { place_style.telling_apart(files_of(document, decided)) } else { :full }
  ruled = if decided is some(given) {
    rulings.judge(given.decisions, Names(linked.catalog, style), linked.paper)
  } else {
    []
  }

  paper = rulings.amended(linked.paper, ruled)
  findings = audit.audit(paper)
  Report {
    paper,
    findings,
    problems: in_order_of_place(problems),
    has_decisions: decided is not none,
    rulings: ruled,
    style,
  }
}

// Every file that a place can be in.
fn files_of(document: Document, decided: DecisionFile?) -> Files {
  claim if decided is some(given) { result.get(given.name) == given.local_name }
  claim every file, local_name in document.files {
    result.get(file) == local_name or (decided is some(given) and given.name == file)
  }

  var files = copy document.files
  if decided is some(given) { files[given.name] = given.local_name }
  files
}

fn in_order_of_place(problems: [Problem]) -> List<Problem> {
  problems.sorted_by(problem => (problem.place.file.value[..], problem.place.line))
}

// --short can only change what's found, its order or the exit code by changing a decision's ruling.
pub proof fn short_finds_the_same(document: Document, decided: DecisionFile?) {
  claim if Report(document, decided) returns full
      and Report(document, decided, is_short: true) returns short {
    if decided is none or short.rulings == full.rulings {
      short.findings == full.findings
        and short.problems == full.problems
        and short.finding_count() == full.finding_count()
        and short.is_misread() == full.is_misread()
    }
  }
}

// Any problem but these three means that part of the paper was skipped or misread. They're listed
// this way round, so that a new kind of problem can't pass for a flaw by being forgotten.
pub spec fn Report.is_misread(self) -> Bool {
  any problem in @problems {
    problem.fault is not (:duplicate_label(_, _) | :undefined_label(_) | :unattached_proof)
  }
}

pub spec fn Report.finding_count(self) -> Int {
  @findings.cycles.size
    + @findings.reliances.size
    + @findings.unproved.size
    + @problems.size
    + @rulings.count(ruling => ruling.outcome is not :applied(_))
}

fn Report.stale_count(self) -> Int { @rulings.count(ruling => ruling.outcome is :stale(_)) }

pub fn Report.verdict(self) -> Verdict {
  claim (result is :sound) == (@finding_count() == 0)
  claim (result is :incomplete) == @is_misread()

  if @problems.any(problem => problem.fault.spoils_reading()) { return :incomplete }
  is_sound = @findings.cycles.is_empty()
    and @findings.reliances.is_empty()
    and @findings.unproved.is_empty()
    and @problems.is_empty()
    and @stale_count() == 0
  if is_sound { :sound } else { :flawed }
}

// Lists each statement with what its proofs cite, at the first reference to each, and then the
// decisions about it that applied.
pub fn Report.map_text(self) -> Text {
  var cited = List.filled(@paper.statements.size, Map<Size, Citation>())
  for citation in @findings.citations {
    if not citation.is_link {
      _ = cited[citation.from].get_or_insert(citation.to, citation)
    }
  }

  decided = @decision_lines()
  var out = ""
  for number, places in @paper.proof_places() {
    credit = if @paper.statements[number].is_credited { ", credited to another paper" } else { "" }
    proved = if places.is_empty() {
      ""
    } else {
      ", proved at {places.map(at => @style.spell(at)).join(" and ")}"
    }

    out.add(@heading(number, "{@name(number)}{credit}{proved}"))
    for target, citation in cited[number] {
      out.add(line("  {@style.spell(citation.place)}: cites {@name(target)}"))
    }

    out.add(decided[number])
  }

  out
}

// Each statement's lines in the map, for the decisions about it that applied.
fn Report.decision_lines(self) -> List<Text> {
  var lines = List<Text>.filled(@paper.statements.size, "")
  for ruling in @rulings {
    :applied(change) = ruling.outcome else continue
    (number, target) = decisions.statements_of(change)
    what = if target is some(other) { "{change.word()} {@name(other)}" } else { change.word() }
    lines[number].add(
      line("  {@style.spell(ruling.decision.place)}: {what}: {ruling.decision.reason}")
    )
  }

  lines
}

// Each finding begins with FILE:LINE, as a compiler's does, so that an editor can jump to it.
pub fn Report.findings_text(self) -> Text {
  claim every cycle in @findings.cycles { result.contains(@cycle_text(cycle)) }
  claim every reliance in @findings.reliances { result.contains(@reliance_text(reliance)) }
  claim every number in @findings.unproved { result.contains(@unproved_text(number)) }
  claim every problem in @problems { result.contains(@problem_text(problem)) }
  claim every ruling in @rulings {
    if ruling.outcome is :stale(why) { result.contains(@stale_text(ruling.decision.place, why)) }
  }

  claim if @is_misread() { result.ends_with(warning) }

  var out = ""
  for cycle in @findings.cycles { append(edit out, @cycle_text(cycle)) }

  for reliance in @findings.reliances { append(edit out, @reliance_text(reliance)) }

  for number in @findings.unproved { append(edit out, @unproved_text(number)) }

  for problem in @problems { append(edit out, @problem_text(problem)) }

  for at, ruling in @rulings {
    invariant every done in @rulings[..at] {
      if done.outcome is :stale(why) { out.contains(@stale_text(done.decision.place, why)) }
    }

    if ruling.outcome is :stale(why) { append(edit out, @stale_text(ruling.decision.place, why)) }
  }

  append(edit out, line(@summary()))
  if @verdict() is :incomplete { append(edit out, warning) }
  out
}

const warning = "Part of the paper couldn't be read, so these findings may be wrong.\n"

fn append(edit out: Text, more: Str) {
  claim out.bytes == (old out).bytes + more.bytes
  claim out.contains(more)
  claim every part: Text {
    if (old out).contains(part) { out.contains(part) }
  }

  out.add(more)
}

fn Report.cycle_text(self, cycle: Chain) -> Text {
  claim result.bytes
    == @cycle_heading(cycle[0].from).bytes + cycle.flat_map(step => @step_text(step).bytes)

  @with_steps(@cycle_heading(cycle[0].from), cycle)
}

fn Report.cycle_heading(self, start: Size) -> Text {
  @heading(start, "circular argument: {@name(start)} depends on itself")
}

fn Report.reliance_text(self, reliance: Reliance) -> Text {
  claim result.bytes
    == @reliance_heading(reliance.statement, reliance.conjecture).bytes
      + reliance.chain.flat_map(step => @step_text(step).bytes)

  @with_steps(@reliance_heading(reliance.statement, reliance.conjecture), reliance.chain)
}

fn Report.reliance_heading(self, number: Size, conjecture: Size) -> Text {
  @heading(number, "undeclared conjecture: {@name(number)} rests on {@name(conjecture)}")
}

fn Report.unproved_text(self, number: Size) -> Text {
  @heading(number, "missing proof: {@name(number)} has no proof or credit")
}

fn Report.problem_text(self, problem: Problem) -> Text {
  line("{@style.spell(problem.place)}: source problem: {problem.fault.message(@style)}")
}

fn Report.stale_text(self, place: Place, why: Staleness) -> Text {
  line("{@style.spell(place)}: stale decision: {why.message()}")
}

fn Report.with_steps(self, heading: Str, chain: Chain) -> Text {
  claim result.bytes == heading.bytes + chain.flat_map(step => @step_text(step).bytes)

  var out = copy heading
  for step in chain { out.add(@step_text(step)) }
  out
}

fn Report.step_text(self, step: Citation) -> Text {
  (from, to) = (@name(step.from), @name(step.to))
  if step.is_link {
    return line("  {@style.spell(step.place)}: the editor links {from} to {to}")
  }

  line("  {@style.spell(step.place)}: the proof of {from} cites {to}")
}

fn Report.summary(self) -> Text {
  var sizes: List<Text> = [
    @paper.statements.size.with_noun("statement", "statements"),
    @paper.proofs.size.with_noun("proof", "proofs"),
    @findings.citations.size.with_noun("citation", "citations"),
  ]

  if @has_decisions {
    sizes.push((@rulings.size - @stale_count()).with_noun("decision"))
  }

  counts = [
    (@findings.cycles.size, "circular argument"),
    (@findings.reliances.size, "undeclared conjecture"),
    (@findings.unproved.size, "missing proof"),
    (@problems.size, "source problem"),
    (@stale_count(), "stale decision"),
  ]

  found = counts
    .filter(((count, _)) => count > 0)
    .map(((count, noun)) => { count.with_noun(noun, "{noun}s") })

  "{sizes.join(", ")}: {if found.is_empty() { "nothing to report" } else { found.join(", ") }}."
}

// Printed numbers depend on the document's class, so a statement goes by its label.
fn Report.name(self, number: Size) -> Text {
  statement = @paper.statements[number]
  label = statement.label else return "{statement.heading} at {@style.spell(statement.place)}"
  "{statement.heading} {label}"
}

fn Report.heading(self, statement: Size, message: Str) -> Text {
  line("{@style.spell(@paper.statements[statement].place)}: {message}")
}

// Labels come from the paper's author, and mustn't be able to drive the reader's terminal.
fn line(text: Str) -> Text {
  claim result.bytes.last() == '\n' and result.bytes[..result.size - 1].all(byte => byte >= ' ')
  claim result == "{text}\n" or text.chars.remaining().any(c => c.is_unsafe_to_print())

  var out = printf.replace_control_chars(text)
  out.push('\n')
  out
}
