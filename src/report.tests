// Compares the report on a generated paper with a model of the spec that never sees the LaTeX.
import io
import ./drafts { Draft, Home, Plans, Wish, Written }
import ./export
import ./helpers { document_of, proved, stated, titled_proof }
import ./sources { Source, Sources }

fn report_on(files: [(Text, Text)], decided: DecisionFile? = none) -> Report {
  Report(document_of(files[0].1, files[1..].map(file => (file.0[..], file.1[..]))), decided)
}

// The file is in the folder above the paper's.
fn decisions_in(name: Str, text: Str) -> DecisionFile {
  DecisionFile(name, "../{place_style.own_name(name)}", decisions.parse(name, text))
}

fn Report.label(self, number: Size) -> Text { @paper.statements[number].label else "" }

fn Report.as_written(self, citations: [Citation]) -> List<Written> {
  citations.map(step => Written {
    from: @label(step.from),
    to: @label(step.to),
    place: "{step.place}",
  })
}

fn in_order(steps: [Written]) -> List<Text> { steps.map(step => "{step}").sorted() }

fn Draft.expect_shortest_chain(self, chain: [Written], from: Text, to: Text) {
  var at = copy from
  for step in chain {
    expect step.from == at and @written.has(step)
    at = step.to
  }

  expect at == to and Int(chain.size) == @distance(from, to)
}

fn expect_to_match(found: Report, draft: Draft, has_stale: Bool = false) {
  expect found.problems == []
  expect in_order(found.as_written(found.findings.citations)) == in_order(draft.written)
  expect found.paper.statements.filter_map(one => one.label).sorted()
    == draft.statements.keys().sorted()
  var circular = Set<Text>(), unproved = List<Text>(), reliant = List<(Text, Text)>()
  for label, meant in draft.statements {
    expect found.paper.statements.any(one => one.label == label and "{one.place}" == meant.place)
    if draft.distance(label, label) is not none { circular.add(label) }
    if meant.needs_proof and not draft.proved.has(label) { unproved.push(label) }
    for other, assumed in draft.statements {
      is_quiet = assumed.is_conjecture and not meant.is_conjecture and not meant.declared.has(other)
      if is_quiet and draft.distance(label, other) is not none { reliant.push((label, other)) }
    }
  }

  cycles = found.findings.cycles.map(cycle => found.as_written(cycle))
  expect Set.of(cycles.flat_map(cycle => cycle.map(step => step.from))) == circular
  for cycle in cycles {
    draft.expect_shortest_chain(cycle, cycle[0].from, cycle[0].from)
  }

  expect found.findings.unproved.map(number => found.label(number)).sorted() == unproved.sorted()

  var reported = List<(Text, Text)>()
  for one in found.findings.reliances {
    (from, to) = (found.label(one.statement), found.label(one.conjecture))
    draft.expect_shortest_chain(found.as_written(one.chain), from, to)
    reported.push((from, to))
  }

  expect reported.sorted() == reliant.sorted()
  is_sound = circular.is_empty() and unproved.is_empty() and reliant.is_empty() and not has_stale
  expect found.verdict() == if is_sound { :sound } else { :flawed }
}

test "the report on a generated paper matches the model" (plans: Plans, home: Home) {
  draft = Draft(plans, home)
  expect_to_match(report_on(draft.files()), draft)
}

test "the report after generated decisions matches the model" (plans: Plans, wishes: List<Wish>) {
  var draft = Draft(plans)
  lines = draft.decide(wishes)
  file = lines.map(decided => decided.text).join("\n")
  found = report_on(draft.files(), decisions_in("d.txt", file))
  expect found.rulings.map(ruling => match ruling.outcome {
    :applied(_) => none
    :stale(why) => some(why.message())
  }) == lines.map(decided => decided.stale)

  expect_to_match(found, draft, has_stale: lines.any(decided => decided.stale is not none))
}

test "a generated paper is incomplete if any one file is missing or in UTF-16" (plans: Plans) {
  files = Draft(plans).files()
  for at, (name, text) in files {
    var changed = copy files
    changed[at] = (name, text.char_list().map(c => "{c}\u{0}").join(""))
    expect report_on(changed).verdict() == :incomplete
    changed.remove(at)
    if at > 0 { expect report_on(changed).verdict() == :incomplete }
  }
}

test "a generated paper is incomplete if it's cut off" (plans: Plans, lost: u16) {
  var files = Draft(plans).files()
  files[0].1.truncate(files[0].1.size - 1 - lost % files[0].1.size)
  expect report_on(files).verdict() == :incomplete
}

fn verdict_on(extra: Str) -> Verdict {
  Report(document_of(stated("lemma", "a") + proved("Clear.") + extra)).verdict()
}

test "a problem makes a paper incomplete if some of it went unread, and flawed otherwise" {
  expect verdict_on("") == :sound
  expect verdict_on(each(`\label{a}`, titled_proof(`of \ref{a}`, `\ref{x}`), proved("x")))
    == :flawed
  unread = each(`\begin{proof}`, `\end{proof}`, `\ref{`, `\iffalse`, `\input{b}`, `\input{a}`)
  expect verdict_on(unread) == :incomplete
  expect verdict_on(stated("lemma", "unproved") + unread) == :incomplete
}

test "a macro that never stops makes a paper incomplete" {
  found = Report(document_of(stated("fact", "a") + `\def\m#1{#1#1}\m\m`))
  expect found.verdict() == :incomplete
  expect found.findings_text().starts_with("a.tex:1: source problem: a macro here doesn't stop")
}

test "a read that fails makes a paper incomplete, even if the file is optional" {
  command = each(
    `\input{b}`,
    `\subfile{b}`,
    `\InputIfFileExists{b}{}{}`,
    `\usepackage{b}`,
    `\documentclass{b}`,
  )
  bad_disk = io.Error { path: "b", reason: :other }
  Sources.open.answer_next(
    each(:unreadable("bad disk"), :failed(bad_disk), :timed_out, :canceled, :malformed)
  )
  text = stated("fact", "a") + command
  found = Report(reader.read_paper(Source {
    name: "a",
    local_name: "a",
    identity: "a",
    contents: text.bytes,
  }))

  expect found.verdict() == :incomplete
}

const scraps: List<Text> = [
  `\begin{proof}`,
  `\end{proof}`,
  `\begin{lemma}`,
  `\end{lemma}`,
  `\begin{conj}`,
  `\end{conj}`,
  `\label{a}`,
  `\label{b}`,
  `\ref{a}`,
  `\cref{a,b}`,
  `--`,
  `[`,
  `]`,
  `{`,
  `}`,
  `Proof of `,
  `\cite{x}`,
  `\section`,
  `\subsection{Proof of \ref{a}}`,
  `\def\m#1`,
  `\m`,
  `#1`,
  `\let`,
  `\iffalse`,
  `\else`,
  `\fi`,
  `\proof`,
  `\qed`,
  `\begin{document}`,
  `\end{document}`,
  `\input{a}`,
  `\input{b}`,
  `\begin{restatable}{lemma}{m}`,
  `\end{restatable}`,
  `\newtheorem`,
  `\newenvironment{lemma}`,
  `\begin{comment}`,
  `\verb`,
  `\NewEnviron{lemma}`,
  `\BODY`,
  `\newtcbtheorem{conj}`,
  `\begingroup`,
  `\endgroup`,
  `\global`,
  `[restate=m]`,
  `é`,
  "%",
  "\n",
]

type Scrap = Int where 0 <= it < scraps.size

test "any jumble of commands gets a report" (first: List<Scrap>, second: List<Scrap>) {
  included = second.map(scrap => scraps[scrap]).join("")
  found = Report(document_of(first.map(scrap => scraps[scrap]).join(""), [("b.tex", included)]))
  expect found.findings_text().ends_with(".\n")
  expect found.map_text().lines().size >= found.paper.statements.size
}

// Everything that can be printed, and the exit code.
fn Report.answers(self) -> List<Text> {
  [@map_text(), @findings_text(), export.json_text(self), "{@verdict().exit_code}"]
}

// The paper has to have been read in the folder 2027/rev2/, and the decisions in 2027/.
fn expect_only_folders_to_go(document: Document, decided: DecisionFile) {
  (full, short) = (Report(document, decided), Report(document, decided, is_short: true))
  expect short.answers()
    == full.answers().map(text => text.replace("2027/rev2/", "").replace("2027/d.txt", "d.txt"))
}

test "--short only takes the folders out of a generated report" (plans: Plans, wishes: List<Wish>) {
  var draft = Draft(plans)
  file = draft.decide(wishes).map(decided => decided.text).join("\n")
  files = draft.files()
  others = files[1..].map(other => (other.0[..], other.1[..]))
  document = document_of(files[0].1, others, "2027/rev2/")
  expect_only_folders_to_go(document, decisions_in("2027/d.txt", file))
}

test "--short only takes the folders out of the report on a jumble" (
  first: List<Scrap>,
  second: List<Scrap>,
) {
  (source, included) =
    (first.map(scrap => scraps[scrap]).join(""), second.map(scrap => scraps[scrap]).join(""))

  document = document_of(source, [("b.tex", included)], "2027/rev2/")

  // A place that two statements share would be echoed whole, so each of these has its own.
  places =
    Report(document).paper.statements.filter(one => one.label is none).map(one => "{one.place}")
  lines = places
    .filter(place => places.count(other => other == place) == 1)
    .map(place => "accept \{{place}} evident")
  expect_only_folders_to_go(document, decisions_in("2027/d.txt", lines.join("\n")))
}
