import ../helpers { citations, document_of, problems, proved, stated, unattached }

// Each block but the first, as its parent's number, its form, its line and its references.
pub fn blocks_of(source: Str) -> List<Text> {
  document_of(source).blocks[1..].map(block => {
    form: Text = match block.form {
      :statement(role) => "{prose.plain_text(block.heading)}/{role}"
      :repeat(original) => "repeat{original}"
      :demonstration => "proof"
      :section(depth) => "section{depth}"
    }

    names = prose.references(block.title + block.body).map(label => " {label.name}").join("")
    "{block.parent else 0}>{form}@{block.place.line}{names}"
  })
}

fn source_of(lines: [Str]) -> Text { lines.join("\n") }

test "statements and proofs nest, and each keeps its own references" {
  source = source_of([
    `\begin{thm}[\ref{a}] \begin{itemize}\item \ref{b}\end{itemize} \end{thm}`,
    `\begin{proof} \ref{c}`,
    `\begin{claim*}\end{claim*} \begin{claimproof}\ref{d}\end{claimproof}`,
    `\ref{e} \end{proof} \ref{f} \label{c}\label{d}\label{e}`,
  ])

  expect blocks_of(source)
    == ["0>Theorem/result@1 a b", "0>proof@2 c e", "2>Claim/result@3", "2>proof@3 d"]
  expect problems([source]) == []
}

test "a section lasts until one that's no deeper, and a heading in a proof is text" {
  source = `\section{A}\subsection*{B}\section[c]{C}\begin{proof}\paragraph{\ref{a}}\end{proof}`
  expect blocks_of(source) == ["0>section2@1", "1>section3@1", "0>section2@1", "3>proof@1 a"]
}

test "environments that don't match are problems" {
  source =
    source_of([`\begin{proof}`, `\begin{lemma}`, `\end{proof}\end{thm}`, `\begin{proof}\ref{`])
  expect problems([source]) == [
    `2: \begin{lemma} is never closed`,
    `3: \end{thm} has no \begin`,
    `4: { is never closed`,
    `4: \begin{proof} is never closed`,
    "1: {unattached}",
    "4: {unattached}",
  ]
}

// Every reference in a paper, with its place.
pub fn references_in(source: Str, others: [(Str, Str)] = []) -> List<Text> {
  document = document_of(`\section{A}` + source, others)
  expect document.problems == []
  document.blocks
    .flat_map(block => prose.references(block.title + block.body))
    .map(label => { "{label.name} {label.place}" })
}

test "a reference that a macro makes is placed where the macro is used" {
  macros = `\def\dir{p}\def\key{t}\def\both{\ref{a}\ref{b}}\newcommand{\see}[2]{#1 \ref{\key:#2}}`
  source = source_of([`\input{m}`, `\both`, `\see{`, `\ref{c}}{d}`, `\input{\dir/n}`])
  expect references_in(source, [("m.tex", macros), ("p/n.tex", `\see{}e`)])
    == ["a a.tex:2", "b a.tex:2", "c a.tex:4", "t:d a.tex:3", "t:e p/n.tex:1"]
}

test "a switch that \\ifthenelse sets either way doesn't hide a reference" {
  switch = `\newif\iffull\ifthenelse{\equal{\version}{full}}{\fulltrue}{\fullfalse}`
  expect references_in(switch + `\iffull\ref{a}\fi`) == ["a a.tex:1"]
}

// Each way to offer a choice that the checker can't decide, with the two sides in each order.
pub fn either_way(one: Str, other: Str) -> Text {
  choice = each(
    `\ifnum\version=1 FIRST\else SECOND\fi `,
    `SECOND\ifdefined\arxiv FIRST\fi `,
    `\ifthenelse{\equal{\version}{full}}{FIRST}{SECOND}`,
    "\\iftoggle\{full}\n  \{FIRST}\n  \{SECOND}",
    `\ifdef\arxiv{FIRST}{SECOND}`,
    `\@ifundefined{arxiv}{FIRST}{SECOND}`,
    `\IfFileExists{arxiv}{FIRST}{SECOND}`,
    `\DeclareOption{full}{FIRST}\DeclareOption{short}{SECOND}`,
  )

  (first, second) = each((one, other), (other, one))
  choice.replace("FIRST", first).replace("SECOND", second)
}

// Each way to set the switch \iffull.
fn setting(value: Bool) -> Text {
  each(
    "\\full{value} ",
    "\\let\\iffull\\if{value} ",
    "\\setboolean\{full}\{{value}}",
    "\\setbool\{full}\{{value}}",
    "\\bool{value}\{full}",
  )
}

pub const switched = `\iffull\ref{a}\else\ref{b}\fi`

test "a switch follows its last setting, however that's written" {
  value = each(true, false)
  source = `\newif\iffull\iftoggle{x}{}{}` + "\\full{not value} " + setting(value) + switched
  expect references_in(source) == [if value { "a a.tex:1" } else { "b a.tex:1" }]
}

test "a switch that may be set either way shows both of its branches" {
  source = `\newif\iffull` + either_way(setting(true), `\fullfalse `) + switched
  expect references_in(source).map(found => found[..1]) == ["a", "b"]
}

test "a macro for the full version's text doesn't hide a reference" {
  macro = `\ifnum\full=1 \newcommand{\extra}[1]{#1}\else\newcommand{\extra}[1]{}\fi`
  expect references_in(macro + `\extra{By \ref{a}.}`) == ["a a.tex:1"]
}

test "a reference is read if either of two possible definitions would print it" {
  (one, other, text) = each(
    (`\newcommand{\m}[1]{#1}`, `\newcommand{\m}[1]{}`, `\m{\ref{a}\ref{b}}`),
    (`\def\m#1{\textcolor{red}{#1}}`, `\def\m#1{#1}`, `\m{\ref{a}\ref{b}}`),
    (`\def\m#1#2{#1}`, `\def\m#1#2{#2}`, `\m{\ref{a}}{\ref{b}}`),
    (`\def\m#1{\ref{#1}}`, `\def\m#1{\texttt{#1}}`, `\m{a}\m{b}`),
    (`\def\m#1{\ref{#1}}`, `\def\m#1{\textcolor{red}{#1}}`, `\m{a}\m{b}`),
    (`\def\m#1{#1}`, `\def\m#1{See \cite{full}.}`, `\m{\ref{a}\ref{b}}`),
    (`\def\m{\input{b}}`, `\def\m{See the full version.}`, `\m`),
    (`\def\m{\ref{a}\ref{b}}`, `\let\m\relax`, `\m`),
    (`\def\n{\ref{a}\ref{b}}\def\m{\n}`, `\def\m{}`, `\m`),
    (`\def\m{}`, `\def\m#1{}`, `\m{\ref{a}\ref{b}}`),
    (`\let\m\@firstofone`, `\def\n#1{}\let\m\n`, `\m{\ref{a}\ref{b}}`),
    (`\includecomment{m}`, `\excludecomment{m}`, `\begin{m}\ref{a}\ref{b}\end{m}`),
    (
      `\newenvironment{m}{}{}`,
      `\newenvironment{m}{\comment}{\endcomment}`,
      `\begin{m}\ref{a}\ref{b}\end{m}`,
    ),
  )

  found = references_in(either_way(one, other) + text, [("b.tex", `\ref{a}\ref{b}`)])
  expect found.map(reference => reference[..1]).sorted() == ["a", "b"]
}

test "a definition that has no rival, or is sure to be made, may hide a reference" {
  (showing, hiding, text) = each(
    (`\def\m#1{#1}`, `\def\m#1{}`, `\m{\ref{a}}`),
    (`\includecomment{m}`, `\excludecomment{m}`, `\begin{m}\ref{a}\end{m}`),
  )

  definitions = each(either_way(hiding, ""), either_way(showing, hiding) + hiding)
  expect references_in(definitions + text) == []
}

table Grouping | opener: Str      | closer: Str    | is_sure: Bool {
  braces       | `x{`             | `}`            | true
  commands     | `\begingroup `   | `\endgroup `   | true
  implicit     | `\bgroup `       | `\egroup `     | true
  environment  | `\begin{center}` | `\end{center}` | true
  statement    | `\begin{lemma}`  | `\end{lemma}`  | true
  proof_block  | `\begin{proof}`  | `\end{proof}`  | true
  own          | `\begin{own}`    | `\end{own}`    | true
  argument     | `\footnote[1]{`  | `}`            | false
}

// What TeX holds at one depth of grouping. \m cites the label that begins with `prefix`, if any.
data Settings { is_full: Bool, prefix: Char?, shows_notes: Bool }

type Act =
  | open(Grouping)
  | close
  | set_switch(Bool, is_global: Bool)
  | set_macro(Prefix, is_global: Bool)
  | set_notes(Bool)

type Prefix = a | b | dropped

test "every reference that TeX would show is read, however groups nest" (acts: List<Act>) {
  var source = `\newif\iffull\fulltrue\def\m#1{\ref{a#1}}\newenvironment{own}{\small}{\par}`
  var now = Settings { is_full: true, prefix: 'a', shows_notes: true }
  var open = List<(Grouping, Settings)>(), shown = List<Text>(), is_sure = true
  for at, act in acts + List.filled(acts.size, Act.close) {
    match act {
      :open(grouping) => {
        source.add(grouping.opener)
        open.push((grouping, now))
        is_sure = is_sure and grouping.is_sure
      }
      :close => if open.pop() is some((grouping, outer)) {
        source.add(grouping.closer)
        now = outer
      }
      :set_switch(value, is_global) => {
        source.add("{if is_global { `\global` } else { "" }}\\full{value} ")
        now.is_full = value
        for edit level in open {
          if is_global { level.1.is_full = value }
        }
      }
      :set_macro(prefix, is_global) => {
        now.prefix = match prefix {
          :a => 'a'
          :b => 'b'
          :dropped => none
        }

        body = if now.prefix is some(c) { "\\ref\{{c}#1}" } else { "x" }
        source.add("{if is_global { `\gdef` } else { `\def` }}\\m#1\{{body}}")
        for edit level in open {
          if is_global { level.1.prefix = now.prefix }
        }
      }
      :set_notes(value) => {
        source.add(if value { `\newenvironment{n}{}{}` } else { `\excludecomment{n}` })
        now.shows_notes = value
      }
    }

    source.add("\\iffull\\ref\{full{at}}\\else\\ref\{short{at}}\\fi\\m\{{at}}")
    source.add("\\begin\{n}\\ref\{note{at}}\\end\{n}\n")
    shown.push(if now.is_full { "full{at}" } else { "short{at}" })
    if now.prefix is some(c) { shown.push("{c}{at}") }
    if now.shows_notes { shown.push("note{at}") }
  }

  found = Set.of(references_in(source).map(reference => copy reference.cut(' ').0))
  expect found.has_all(Set.of(shown))

  // An unknown command's braces may be no group, so more may be read after them.
  if is_sure { expect found == Set.of(shown) }
}

test "a command has its own meaning back after a group" {
  (setting, text) = each(
    (each(`\def\cref#1{x}`, `\let\cref\label`), `\cref{a}`),
    (`\def\thmref#1{}`, `\thmref{a}`),
    (`\def\emph#1{}`, `\emph{\ref{a}}`),
    (`\let\ifpdf\iffalse`, `\ifpdf\ref{a}\fi`),
    (`\excludecomment{proof}`, `\begin{proof}\ref{a}\end{proof}`),
    (`\def\outer#1{\cite{x}}`, `\outer{a}`),
    (`\def\guessed{\cite{x}}`, `\guessed`),
  )

  group = each(`{X}`, `\textbf{X}`, `\section{X}`, `\begin{restatable}{lemma}{r}X\end{restatable}`)
  macros = `\def\inner{\ref}\def\outer#1{\inner{#1}}\def\guessed{\lemref{a}}`
  source = macros + group.replace("X", setting) + text
  expect references_in(source) == ["a a.tex:1"]
}

test "a subfile's own settings end with its document" {
  source = `\newif\iffull\fulltrue\begin{document}\subfile{b}\iffull\ref{a}\fi\end{document}`
  expect references_in(source, [("b.tex", `\begin{document}\fullfalse\end{document}`)])
    == ["a a.tex:1"]
}

test "a setting in braces or an environment that may be no group still shows its references" {
  place = each(
    `\AtBeginDocument{X}`,
    `\DeclareVoidOption{full}{X}`,
    `\pgfkeys{full/.code={X}}`,
    `\InputIfFileExists{b}{}{X}`,
    `\includecomment{long}\begin{long}X\end{long}`,
  )

  (before, setting, text) = each(
    (`\newif\iffull`, `\fulltrue`, `\iffull\ref{a}\fi`),
    (each("", `\def\m#1{}`), `\def\m#1{\ref{#1}}`, `\m{a}`),
    ("", `\def\thmref#1{\ref{a}}`, `\thmref{x}`),
    (`\excludecomment{n}`, `\includecomment{n}`, `\begin{n}\ref{a}\end{n}`),
  )

  expect references_in(before + place.replace("X", setting) + text) == ["a a.tex:1"]
}

test "a global setting outlasts its group, however it's written" {
  setting =
    each(`\global\booltrue{full}`, `\global\long\def\iffull{\iftrue}`, `\xdef\iffull{\iftrue}`)
  expect references_in(`\newif\iffull{` + setting + "}" + switched) == ["a a.tex:1"]
}

test "an environment's own settings last to the end of its closing code" {
  source = `\def\m{}\newenvironment{n}{\def\m{\ref{a}}}{\m}\begin{n}\end{n}\m`
  expect references_in(source) == ["a a.tex:1"]
}

test "a group that the preamble leaves open takes no macro with it" {
  source = `\begingroup\def\m{\ref{a}}\begin{document}\endgroup\m\end{document}`
  expect references_in(source) == ["a a.tex:1"]
}

// The labels that a proof cites when `preamble` has been read. There must be no source problem.
fn cited_after(preamble: Str, text: Str) -> List<Text> {
  statements = ["a", "b", "c", "cor:a", "t"].map(label => stated("lemma", label)).join("")
  lines = [preamble, statements, proved(text)]
  expect problems(lines) == []
  citations(lines).map(citation => copy citation.cut('@').0.trim_prefix("t>"))
}

// Each way to write a definition that TeX may skip.
fn perhaps(definition: Str) -> Text {
  each(
    `\ifdefined\cref\else X\fi `,
    `\expandafter\ifx\csname cref\endcsname\relax X\fi `,
    `\@ifpackageloaded{cleveref}{}{X}`,
    `\AtBeginDocument{\@ifundefined{cref}{X}{}}`,
    `\ifthenelse{\boolean{short}}{X}{X}`,
    `\DeclareOption{short}{X}`,
    `\ifdefined\cref\endinput\fi X`,
  ).replace("X", definition)
}

test "a definition that TeX may skip leaves a standard command its references, once each" {
  (name, arguments, cited) = each(
    (each(`\autoref`, `\eqref`), `{a}`, "a"),
    (`\cref`, each(`{a,b}`, `*{a, b}`), "ab"),
    (`\crefrange`, `{a}{c}`, "abc"),
    (`\hyperref`, `[a]{the one before \ref{b}}`, "ab"),
  )

  definition = each(
    `\newcommand{NAME}[2][]{#2}`,
    `\renewcommand{NAME}[1]{the full version}`,
    `\newcommand{NAME}[1]{Lemma~\ref{#1}}`,
    `\def\inner#1{\ref{#1}}\def NAME{\inner}`,
    `\let NAME\ref `,
    `\let\old NAME\def NAME#1{(\old{#1})}`,
    `\def\shorten{\def NAME##1{}}\shorten `,
  ).replace("NAME", name)

  expect cited_after(perhaps(definition), name + arguments).join("") == cited
}

test "what only such a definition refers to is cited too" {
  (definition, text, cited) = each(
    (`\def\cref#1{Corollary~\ref{cor:#1}}`, `\cref{a} \cref{b}`, "a cor:a b"),
    (`\def\fullref#1#2{#1~\ref{#2}}`, `\fullref{Lemma}{b}`, "b"),
    (`\def\vref{v_0}`, `$\vref + 1$`, ""),
  )

  expect cited_after(perhaps(definition), text).join(" ") == cited
}

test "a label that's undefined is reported, fallback or no fallback" {
  fallback = `\ifdefined\cref\else\def\cref#1{\ref{#1}}\fi`
  expect problems([fallback, stated("lemma", "a"), proved(`\cref{a,x}`)])
    == [`3: a proof refers to the label "x", which isn't defined`]
}

test "a fallback for a switch doesn't reset it" {
  fallback =
    each(`\ifdefined\fulltrue\else\newif\iffull\fi`, `\@ifundefined{iffull}{\newif\iffull}{}`)
  expect cited_after(`\newif\iffull\fulltrue` + fallback, switched) == ["a", "b"]
  expect cited_after(each("", `\newif\iffull`) + fallback, switched) == ["b"]
}

test "a standard command can be redefined once a file that may end early is over" {
  source = `\usepackage{p}\def\cref#1{\ref{cor:#1}}\cref{a}`
  expect references_in(source, [("p.sty", `\ifdefined\x\endinput\fi`)]) == ["cor:a a.tex:1"]
}

// Each ' stands for a backtick.
table Category | code: Str                    | is_comment: Bool? {
  other        | `\catcode'\%=12 `            | false
  spaced       | `\catcode '\% = 11\relax`    | false
  numbered     | `\catcode37=12 `             | false
  active       | `\catcode'\%\active`         | false
  by_latex     | `\@makeother\%`              | false
  comment      | `\catcode'\%=14 `            | true
  saved        | `\catcode'\%=\saved`         | true
  another      | `\catcode'\#=12 `            | none
  asked        | `\ifnum\catcode'\%=12 \fi`   | none
  skipped      | `\iffalse\catcode'\%=12 \fi` | none
}

type CategoryAct = open(Grouping) | close | set(Category)

test "a percent sign begins a comment just where it does in TeX" (acts: List<CategoryAct>) {
  var source = `\newenvironment{own}{\small}{\par}`, shown = List<Text>()
  var is_comment = true, open = List<(Grouping, Bool)>()
  for at, act in acts + List.filled(acts.size, CategoryAct.close) {
    match act {
      :open(grouping) => {
        source.add(grouping.opener)
        open.push((grouping, is_comment))
      }
      :close => if open.pop() is some((grouping, outer)) {
        source.add(grouping.closer)
        is_comment = outer
      }
      :set(category) => {
        source.add(category.code.replace("'", "`"))
        is_comment = category.is_comment else is_comment
      }
    }

    source.add(" x%\\ref\{{at}}\n")
    if not is_comment { shown.push("{at} a.tex:{at + 1}") }
  }

  expect references_in(source).sorted() == shown.sorted()
}

test "comments come back at the end of a group or a file, and a macro can't turn them off" {
  change = Category.other.code.replace("'", "`")
  source = each(`{X}`, `\begingroup X\endgroup`, `\input{b}`, `\def\m{X}\m`).replace("X", change)
  expect references_in(source + "%\\ref\{a}\n", [("b.tex", change)]) == []
}
