// Writes out a generated paper in LaTeX, and keeps track of what its author meant by it. Nothing
// here uses the checker's code.

const slots = 5

type Slot = Int where 0 <= it < slots

table Kind   | environment: Str | heading: Str {
  theorem    | "theorem"        | "Theorem"
  conjecture | "conjecture"     | "Conjecture"
  credited   | "theorem"        | "Theorem"
  main       | "mainthm"        | "Main Theorem"
  addendum   | "extra"          | "Addendum"
  boxed      | "boxed"          | "Theorem"
  collected  | "keyfact"        | "Lemma"
}

type Placement =
  | adjacent
  | deferred
  | omitted
  | empty
  | in_statement
  | before_statement
  | after_restatement
  | after_repeat  // thm-restate's command comes before it.
  | section
  | in_section    // It's a titled proof environment, in a section that's headed as its proof.
  | with_section  // It's such a section, with an untitled proof environment in it.

// How a title refers to a statement. Only a proof's title has a note, as in "(upper bound)".
type Naming = bare | linked | by_cleveref | with_note

type Style = plain | clever | macro | in_argument | in_note | in_file
type RangeStyle = by_command | with_to | with_heading
type Cite = statement(Slot, Style) | inner_claim(Slot) | range(Slot, Slot, RangeStyle)
type Cites = List<Cite> where it.size <= 3

// A claim that's stated partway through a proof.
data Inner { declares: Slot?, is_proved: Bool, cites: Cites }

data Plan {
  kind: Kind,
  declares: Slot?,
  placement: Placement,
  naming: Naming,
  partner: Slot?,  // If the proof has a title, it proves this statement too.
  cites: Cites,
  inner: Inner?,
  has_own_file: Bool,
  decoy: Slot,  // This is referred to in every way that mustn't count.
}

pub type Plans = [Plan; slots]

// A statement as it was meant. Statements go by their labels here.
pub data Meant { is_conjecture: Bool, needs_proof: Bool, declared: List<Text>, place: Text }

// A reference that counts, and the place that it was written at.
pub data Written { from: Text, to: Text, place: Text }

pub type Draft {
  pub readonly statements: Map<Text, Meant> = Map(),
  pub readonly proved: Set<Text> = Set(),
  pub readonly written: List<Written> = [],
  plans: Plans,
  lines: Map<Text, List<Text>> = Map(),
  open_files: List<Text> = ["a.tex"],
  open_proofs: List<List<Text>> = [],  // What each proves, from the outermost in.
}

// Where the paper's macros and kinds of statement are defined.
pub type Home = preamble | package_file | class_file | base_class | class_package

pub fn Draft.new(plans: Plans, home: Home = :preamble) -> Draft {
  var draft = Draft { plans }
  draft.begin_definitions(home)
  draft.add(`\def\result#1{\ref{s#1}}\newcommand{\aside}[1]{(#1)}`)
  draft.add(`\def\linked#1#2{\hyperref[s#2]{#1~\ref*{s#2}}}`)
  draft.add(`\newtheorem{mainthm}{Main Theorem}\newtheorem{extra}{Addendum}`)
  draft.add(`\newtcbtheorem{boxed}{Theorem}{}{}`)
  draft.add(`\NewEnviron{keyfact}{\aside{\begin{lemma}\BODY\end{lemma}}}`)
  draft.open_files.truncate(1)
  draft.add(`\begin{document}\label{elsewhere}`)
  for number, plan in plans {
    if plan.placement is :before_statement { draft.add_distant_proof(number) }
  }

  for number in 0..slots { draft.add_statement(number) }

  draft.add(`\appendix`)
  draft.begin_file()
  for number, plan in plans {
    if plan.is_in_appendix() { draft.add_distant_proof(number) }
  }

  draft.end_file()
  draft.add(`\end{document}`)
  draft
}

fn Draft.begin_definitions(edit self, home: Home) {
  if home is :preamble { return @add(`\documentclass{amsart}`) }
  if home is :package_file { return @load(`\usepackage{mine}`, "mine.sty") }
  @load(`\documentclass[final]{journal}`, "journal.cls")
  @add(`\renewcommand{\section}[1]{\textbf{#1}}\newenvironment{proof}{\textit{Demo.}}{}`)
  if home is :base_class { @load(`\LoadClass[10pt]{base}`, "base.cls") }
  if home is :class_package { @load(`\RequirePackage{mine}`, "mine.sty") }
}

fn Draft.load(edit self, command: Str, file: Str) {
  @add(command)
  @open_files.push(file)
}

// The first is the main file, a.tex.
pub fn Draft.files(self) -> List<(Text, Text)> {
  @lines.map((name, lines) => (copy name, lines.join("\n")))
}

// A proof with no title wouldn't go to a conjecture that's just before it.
fn Plan.is_in_appendix(self) -> Bool {
  match @placement {
    :adjacent => @kind is :conjecture
    :omitted | :in_statement | :before_statement => false
    :deferred | :empty | :after_restatement | :after_repeat => true
    :section | :in_section | :with_section => true
  }
}

fn Kind.opening(self, title: Str) -> Text {
  begin = "\\begin\{{@environment}}"
  if self is :boxed { return "{begin}\{{title}}\{}" }
  if title.is_empty() { begin } else { "{begin}[{title}]" }
}

// thm-restate only takes a kind of theorem.
fn Kind.restatable_as(self) -> Text {
  if self is :collected { "lemma" } else { @environment }
}

fn Plan.declared(self) -> List<Text> {
  if @declares is some(slot) { ["s{slot}"] } else { [] }
}

fn Draft.file(self) -> Text { @open_files[@open_files.size - 1] }

fn Draft.add(edit self, line: Str) { @lines.get_or_insert(@file(), []).push(line) }

// The place of the line that was added last.
fn Draft.place(self) -> Text { "{@file()}:{@lines[@file()].size}" }

fn Draft.begin_file(edit self) {
  name = "part{@lines.size}"
  @add("{[`\input`, `\include`, `\subfile`][@lines.size % 3]}\{{name}}")
  @open_files.push("{name}.tex")
  @add("% {name}")
}

fn Draft.end_file(edit self) { _ = @open_files.pop() }

fn Draft.add_statement(edit self, number: Int) {
  plan = @plans[number]
  if plan.has_own_file { @begin_file() }
  title = if plan.kind is :credited { `\cite{x}` } else { "" }
  is_restatable = plan.placement is :after_repeat
  if is_restatable {
    @add("\\begin\{restatable}[{title}]\{{plan.kind.restatable_as()}}\{{repeat_command(number)}}")
  } else {
    @add(plan.kind.opening(title))
  }

  @statements["s{number}"] = Meant {
    is_conjecture: plan.kind is :conjecture,
    needs_proof: plan.kind is not (:conjecture | :credited),
    declared: plan.declared(),
    place: @place(),
  }

  @add("\\label\{s{number}} Text. \\begin\{equation}\\label\{eq{number}}\\end\{equation}")
  for label in plan.declared() { @add("Assume \\ref\{{label}}.") }
  if plan.placement is :in_statement { @add_proof(number, [number], "") }
  @add("\\end\{{if is_restatable { "restatable" } else { plan.kind.environment }}}")
  if plan.has_own_file { @end_file() }

  @add("\\begin\{remark} Compare \\ref\{s{plan.decoy}}. \\end\{remark}")
  if plan.placement is :adjacent and not plan.is_in_appendix() { @add_proof(number, [number], "") }
}

fn repeat_command(number: Int) -> Text { "again{"abcde"[number..number + 1]}" }

fn Draft.name(self, number: Int) -> Text {
  heading = @plans[number].kind.heading
  match @plans[number].naming {
    :bare | :with_note => "{heading}~\\result\{{number}}"
    :linked => "\\linked\{{heading}}\{{number}}"
    :by_cleveref => "\\nameCref\{s{number}}~\\result\{{number}}"
  }
}

fn Draft.name_as_subject(self, number: Int) -> Text {
  @name(number) + if @plans[number].naming is :with_note { " (upper bound)" } else { "" }
}

fn Draft.add_distant_proof(edit self, number: Int) {
  plan = @plans[number]
  var subjects: List<Int> = [number]
  if plan.partner is some(partner) { subjects.push_unique(partner) }
  title = "Proof of {subjects.map(subject => @name_as_subject(subject)).join(" and ")}"
  decoy = "Compare \\ref\{s{plan.decoy}}."
  if plan.has_own_file { @begin_file() }
  match plan.placement {
    :empty => {
      @add("\\begin\{proof}[{title}] % {decoy}")
      @add(`\end{proof}`)
    }
    :after_restatement => {
      @add("{plan.kind.opening("{@name(number)}, restated")} {decoy}")
      @add("\\end\{{plan.kind.environment}}")
      @add_proof(number, [number], "")
    }
    :after_repeat => {
      @add("\\{repeat_command(number)}*")
      @add_proof(number, [number], "")
    }
    :section => {
      @add("\\section\{{title}}")
      @add_argument(number, subjects, is_section: true)
    }
    :in_section => {
      @add("\\section\{{title}} {decoy}")
      @add_proof(number, subjects, "[{title}]")
    }
    :with_section => {
      @add("\\section\{{title}}")
      @open_proofs.push(subjects.map(subject => "s{subject}"))
      @add_cite(:statement(plan.decoy, :plain))
      _ = @open_proofs.pop()
      @add_proof(number, subjects, "")
      @open_proofs.push(subjects.map(subject => "s{subject}"))
      @count("s{plan.decoy}")  // The words after the proof are the section's too.
      _ = @open_proofs.pop()
    }
    else => @add_proof(number, subjects, "[{title}]")
  }

  if plan.has_own_file { @end_file() }
  @add("\\section\{Next} {decoy}")
}

fn Draft.add_proof(edit self, number: Int, subjects: [Int], title: Str) {
  @add("\\begin\{proof}{title}")
  @add_argument(number, subjects, is_section: false)

  // Inside a statement, one more reference would declare what it refers to.
  is_outside = @plans[number].placement is not :in_statement
  @add("\\end\{proof} {if is_outside { "Compare \\ref\{s{@plans[number].decoy}}." } else { "" }}")
}

// The inside of a proof. A claim there is a part of it, unless the proof is a section.
fn Draft.add_argument(edit self, number: Int, subjects: [Int], is_section: Bool) {
  plan = @plans[number]
  labels = subjects.map(subject => "s{subject}")
  @proved.extend(labels)
  @add("Text. % \\ref\{s{plan.decoy}}")
  @add("\\iffalse \\ref\{s{plan.decoy}} \\fi \\verb|\\ref\{s{plan.decoy}}|")
  if not is_section { @open_proofs.push(labels) }
  if plan.inner is some(inner) {
    shared = if is_section { [] } else { subjects.flat_map(subject => @plans[subject].declared()) }
    @add_claim("c{number}", inner, shared)
  }

  if is_section {
    @add(`\subsection{The last step}`)
    @open_proofs.push(labels)
  }

  for cite in plan.cites { @add_cite(cite) }
  _ = @open_proofs.pop()
}

fn Draft.add_claim(edit self, label: Str, inner: Inner, take declared: List<Text>) {
  @add("\\begin\{claim}\\label\{{label}} Text.")
  place = @place()
  if inner.declares is some(slot) {
    declared.push("s{slot}")
    @add_cite(:statement(slot, :plain))
  }

  @statements[label] = Meant { is_conjecture: false, needs_proof: true, declared, place }
  @add(`\end{claim}`)
  if not inner.is_proved { return }
  @proved.add(label)
  @open_proofs.push([label])
  @add(`\begin{proof} Text.`)
  for cite in inner.cites { @add_cite(cite) }
  @add(`\end{proof}`)
  _ = @open_proofs.pop()
}

fn Draft.add_cite(edit self, cite: Cite) {
  match cite {
    :statement(to, style) => {
      if style is :in_argument { @add(`\aside{see`) }
      if style is :in_file { @begin_file() }
      @add(match style {
        :plain => "Theorem~\\ref\{s{to}}."
        :clever => "\\cref\{elsewhere, s{to}}."
        :macro => "\\result\{{to}}."
        :in_argument => "\\ref\{s{to}}}."
        :in_note => "\\cite[as in \\ref\{s{to}}]\{x}."
        :in_file => "\\eqref\{eq{to}}."
      })

      @count("s{to}")
      if style is :in_file { @end_file() }
    }
    :inner_claim(to) => if @plans[to].inner is not none
        and @plans[to].placement is not (:omitted | :empty) {
      @add("Claim~\\ref\{c{to}}.")
      @count("c{to}")
    }
    :range(first, last, style) => {
      heading = @plans[last].kind.heading
      @add(match style {
        :by_command => "\\crefrange\{s{first}}\{s{last}}."
        :with_to => "{heading}s~\\result\{{first}} to~\\result\{{last}}."
        :with_heading => "{heading}~\\result\{{first}}--{heading}~\\result\{{last}}."
      })

      @count("s{first}")
      @count("s{last}")
      for between in first + 1..last {
        if [first, between].all(at => @plans[at].kind.heading == heading) { @count("s{between}") }
      }
    }
  }
}

// A reference counts for each open proof, unless that proof or one around it is proving its target.
fn Draft.count(edit self, to: Text) {
  for subjects in copy @open_proofs {
    if subjects.has(to) { return }
    for from in subjects { @written.push(Written { from, to, place: @place() }) }
  }
}

// The fewest steps from one statement to another, by trying each length in turn.
pub fn Draft.distance(self, from: Text, to: Text) -> Int? {
  var reached = Set.of([from])
  for steps in 1..=@statements.size {
    reached = Set.of(@written.filter(step => reached.has(step.from)).map(step => step.to))
    if reached.has(to) { return steps }
  }

  none
}

type Word = ignore | link | credit | accept | declare
type Name = by_label(Slot) | by_equation(Slot) | inner_claim(Slot)
type Count = Int where 1 <= it <= 3

// What an editor writes. Names that are drawn blindly would seldom fit, so most are aimed.
pub type Wish =
  | blind(Word, Count, Name, Name)
  | at_citation(Word, u8)  // It names both ends of a citation, and has the right count.
  | at_conjecture(Word, Name, u8)
  | again(Word, u8)  // It has the names of an earlier line.

// A line of the editor's file, and why it's stale if it is.
pub data Decided { text: Text, word: Word, count: Int, labels: List<Text>, stale: Text? = none }

fn Name.spelled(self) -> Text {
  match self {
    :by_label(slot) => "s{slot}"
    :by_equation(slot) => "eq{slot}"
    :inner_claim(slot) => "c{slot}"
  }
}

fn Draft.times_cited(self, from: Text, to: Text) -> Int {
  @written.count(step => step.from == from and step.to == to)
}

fn Draft.write_down(self, wish: Wish, earlier: [Decided]) -> Decided? {
  (word, count, names): (Word, Int, List<Text>) = match wish {
    :blind(word, count, from, to) => (word, count, [from.spelled(), to.spelled()])
    :at_citation(word, pick) => {
      step = try @written.get(pick % max(@written.size, 1))
      (word, @times_cited(step.from, step.to), [step.from, step.to])
    }
    :at_conjecture(word, from, pick) => {
      conjectures = @statements.keys().filter(label => @statements[label].is_conjecture)
      (word, 1, [from.spelled(), try conjectures.get(pick % max(conjectures.size, 1))])
    }
    :again(word, pick) => {
      other = try earlier.get(pick % max(earlier.size, 1))
      (word, other.count, other.labels + other.labels)
    }
  }

  used = names[..if word is :credit | :accept { 1 } else { 2 }]
  lead = if word is :ignore and count > 1 { "ignore {count}" } else { copy word.name }
  text = "{lead} {used.map(name => "\{{name}}").join(" ")} a reason"
  Decided { text, word, count, labels: used.map(name => name.replace("eq", "s")) }
}

// Writes the file d.txt, and changes what's meant by the paper as its decisions ask.
pub fn Draft.decide(edit self, wishes: [Wish]) -> List<Decided> {
  var lines = List<Decided>()
  for wish in wishes { lines.push(@write_down(wish, lines) else continue) }

  original = copy self
  for is_last_round in [false, true] {
    before = copy self
    for at in 0..lines.size {
      if (lines[at].word is :declare) != is_last_round { continue }
      lines[at].stale =
        (if is_last_round { before } else { original }).why_stale(lines[at], lines[..at])
      if lines[at].stale is none { @apply(lines[at], "d.txt:{at + 1}") }
    }
  }

  lines
}

fn Draft.why_stale(self, line: Decided, earlier: [Decided]) -> Text? {
  for label in line.labels {
    if not @statements.has(label) { return "no statement is called {label}" }
  }

  // Only `credit` and `accept` have one name.
  for at, other in earlier {
    is_alike = other.labels == line.labels and (other.word == line.word or line.labels.size == 1)
    if is_alike and other.stale is none { return "it repeats line {at + 1}" }
  }

  (a, b) = (line.labels[0], line.labels[line.labels.size - 1])
  found = @times_cited(a, b)
  if line.word is :ignore and line.count != found {
    return "expected {line.count} citation{if line.count == 1 { "" } else { "s" }}, but found {found}"
  }

  is_idle = match line.word {
    :ignore => false
    :link => a == b or found > 0
    :credit | :accept => not @statements[a].needs_proof or @proved.has(a)
    :declare => @statements[a].is_conjecture
      or not @statements[b].is_conjecture
      or @statements[a].declared.has(b)
      or @distance(a, b) is none
  }

  if is_idle { "it changes nothing" } else { none }
}

fn Draft.apply(edit self, line: Decided, place: Text) {
  (a, b) = (line.labels[0], line.labels[line.labels.size - 1])
  match line.word {
    :ignore => @written.retain(step => step.from != a or step.to != b)
    :link => @written.push(Written { from: a, to: b, place })
    :credit | :accept => @statements[a].needs_proof = false
    :declare => @statements[a].declared.push(b)
  }
}
