// Writes out generated papers in LaTeX, and compares the report with a model of the spec that never
// sees the LaTeX.
import ./helpers { document_of, proved, stated, titled_proof }
import ./sources { Source, Sources }

const slots = 5

type Slot = Int where 0 <= it < slots
type Kind = theorem | credited | conjecture
type Placement = omitted | adjacent | deferred
type Style = plain | clever | macro | in_argument

data Plan {
  kind: Kind,
  placement: Placement,
  declares: Slot?,
  cites: List<(Slot, Style)>,
  decoy: Slot,  // This is referred to in every way that mustn't count.
}

// A reference that counts, and the place that it was written at.
data Written { from: Int, to: Int, place: Text }

data Draft { main: List<Text>, appendix: List<Text> = [], written: List<Written> = [] }

fn add_proof(
  edit lines: List<Text>,
  edit written: List<Written>,
  file: Str,
  from: Int,
  plan: Plan,
) {
  lines.push("Text. % \\ref\{s{plan.decoy}}")
  lines.push("\\iffalse \\ref\{s{plan.decoy}} \\fi \\verb|\\ref\{s{plan.decoy}}|")
  for (to, style) in plan.cites {
    if style is :in_argument { lines.push(`\aside{see`) }
    lines.push(match style {
      :plain => "Theorem~\\ref\{s{to}}"
      :clever => "\\cref\{elsewhere, s{to}}"
      :macro => "\\result\{{to}}"
      :in_argument => "\\ref\{s{to}}}"
    })

    if to != from {
      written.push(Written { from, to, place: "{file}:{lines.size}" })
    }
  }

  lines.push("\\end\{proof} Compare \\ref\{s{plan.decoy}}.")
}

fn draft_of(plans: [Plan]) -> Draft {
  var draft = Draft {
    main: [`\def\result#1{\ref{s#1}}\newcommand{\aside}[1]{(#1)}\label{elsewhere}`],
  }

  for number, plan in plans {
    environment = if plan.kind is :conjecture { "conjecture" } else { "theorem" }
    title = if plan.kind is :credited { `[\cite{x}]` } else { "" }
    draft.main.push("\\begin\{{environment}}{title}\\label\{s{number}}")
    if plan.declares is some(other) { draft.main.push("Assume \\ref\{s{other}}.") }
    draft.main.push("\\end\{{environment}}")
    if plan.placement is :omitted { continue }
    if plan.placement is :adjacent and plan.kind is not :conjecture {
      draft.main.push(`\begin{proof}`)
      add_proof(edit draft.main, edit draft.written, "a.tex", number, plan)
    } else {
      draft.appendix.push("\\begin\{proof}[Proof of \\result\{{number}}]")
      add_proof(edit draft.appendix, edit draft.written, "b.tex", number, plan)
    }
  }

  draft.main.push(`\appendix\input{b}`)
  draft
}

fn depends(written: [Written], from: Int, to: Int) -> Bool {
  var reached: List<Int> = [from]
  for _ in 0..slots {
    reached = Set.of(written.filter(step => reached.has(step.from)).map(step => step.to)).keys()
    if reached.has(to) { return true }
  }

  false
}

fn expect_written(written: [Written], chain: [Citation], from: Int, to: Int) {
  var at = from
  for step in chain {
    expect written.has(Written { from: at, to: step.to, place: "{step.place}" })
    at = step.to
  }

  expect at == to
}

test "the report on a generated paper matches the model" (plans: [Plan; slots]) {
  draft = draft_of(plans)
  found = Report(document_of(draft.main.join("\n"), [("b.tex", draft.appendix.join("\n"))]))
  expect found.problems == [] and found.findings.citations.size == draft.written.size
  var is_sound = true
  for number, plan in plans {
    is_circular = depends(draft.written, number, number)
    expect found.findings.cycles.any(cycle => cycle.any(step => step.from == number)) == is_circular
    is_unproved = plan.kind is :theorem and plan.placement is :omitted
    expect found.findings.unproved.has(number) == is_unproved
    if is_circular or is_unproved { is_sound = false }
    for other, assumed in plans {
      is_quiet = assumed.kind is :conjecture
        and plan.kind is not :conjecture
        and plan.declares != other
        and depends(draft.written, number, other)
      reports =
        found.findings.reliances.count(one => one.statement == number and one.conjecture == other)
      expect reports == if is_quiet { 1 } else { 0 }
      if is_quiet { is_sound = false }
    }
  }

  expect found.verdict() == if is_sound { :sound } else { :flawed }
  for cycle in found.findings.cycles {
    expect_written(draft.written, cycle, cycle[0].from, cycle[0].from)
  }

  for one in found.findings.reliances {
    expect_written(draft.written, one.chain, one.statement, one.conjecture)
  }
}

fn verdict_on(extra: Str) -> Verdict {
  Report(document_of(stated("lemma", "a") + proved("Clear.") + extra)).verdict()
}

test "a problem makes a paper incomplete if some of it went unread, and flawed otherwise" {
  expect verdict_on("") == :sound
  expect verdict_on(each(`\label{a}`, titled_proof(`of \ref{a}`, `\ref{x}`), proved("x")))
    == :flawed
  unread = each(`\begin{proof}`, `\end{proof}`, `\ref{`, `\iffalse`, `\input{b}`, `\input{a}`)
  expect verdict_on(unread) == :incomplete
  expect verdict_on(stated("lemma", "unproved") + unread) == :incomplete
}

test "a macro that never stops makes a paper incomplete" {
  found = Report(document_of(stated("fact", "a") + `\def\m#1{#1#1}\m\m`))
  expect found.verdict() == :incomplete
  expect found.findings_text().starts_with("a.tex:1: source problem: a macro here doesn't stop")
}

test "a read that fails makes a paper incomplete, even if the file is optional" {
  command = each(`\input{b}`, `\subfile{b}`, `\InputIfFileExists{b}{}{}`, `\usepackage{b}`)
  Sources.open.answer_next(each(:unreadable("bad disk"), :timed_out, :canceled, :malformed))
  text = stated("fact", "a") + command
  found = Report(reader.read_paper(Source { name: "a", identity: "a", contents: text.bytes }))
  expect found.verdict() == :incomplete
}

const scraps: List<Text> = [
  `\begin{proof}`,
  `\end{proof}`,
  `\begin{lemma}`,
  `\end{lemma}`,
  `\begin{conj}`,
  `\end{conj}`,
  `\label{a}`,
  `\label{b}`,
  `\ref{a}`,
  `\cref{a,b}`,
  `--`,
  `[`,
  `]`,
  `{`,
  `}`,
  `Proof of `,
  `\cite{x}`,
  `\section`,
  `\subsection{Proof of \ref{a}}`,
  `\def\m#1`,
  `\m`,
  `#1`,
  `\let`,
  `\iffalse`,
  `\else`,
  `\fi`,
  `\proof`,
  `\qed`,
  `\begin{document}`,
  `\end{document}`,
  `\input{a}`,
  `\input{b}`,
  `\begin{restatable}{lemma}{m}`,
  `\end{restatable}`,
  `\newtheorem`,
  `\newenvironment{lemma}`,
  `\begin{comment}`,
  `\verb`,
  `[restate=m]`,
  `é`,
  "%",
  "\n",
]

type Scrap = Int where 0 <= it < scraps.size

test "any jumble of commands gets a report" (first: List<Scrap>, second: List<Scrap>) {
  included = second.map(scrap => scraps[scrap]).join("")
  found = Report(document_of(first.map(scrap => scraps[scrap]).join(""), [("b.tex", included)]))
  expect found.findings_text().ends_with(".\n")
  expect found.map_text().lines().size >= found.paper.statements.size
}
