// What lasts beyond a group, and what ends with it.
import ./reader { Grouping, references_in, switched }

// What TeX holds at one depth of grouping. \m cites the label that begins with `prefix`, if any.
data Settings { is_full: Bool, prefix: Char?, shows_notes: Bool }

type Act =
  | open(Grouping)
  | close
  | set_switch(Bool, is_global: Bool)
  | set_macro(Prefix, is_global: Bool)
  | set_notes(Bool)

type Prefix = a | b | dropped

test "every reference that TeX would show is read, however groups nest" (acts: List<Act>) {
  var source = `\newif\iffull\fulltrue\def\m#1{\ref{a#1}}\newenvironment{own}{\small}{\par}`
  var now = Settings { is_full: true, prefix: 'a', shows_notes: true }
  var open = List<(Grouping, Settings)>(), shown = List<Text>(), is_sure = true
  for at, act in acts + List.filled(acts.size, Act.close) {
    match act {
      :open(grouping) => {
        source.add(grouping.opener)
        open.push((grouping, now))
        is_sure = is_sure and grouping.is_sure
      }
      :close => if open.pop() is some((grouping, outer)) {
        source.add(grouping.closer)
        now = outer
      }
      :set_switch(value, is_global) => {
        source.add("{if is_global { `\global` } else { "" }}\\full{value} ")
        now.is_full = value
        for edit level in open {
          if is_global { level.1.is_full = value }
        }
      }
      :set_macro(prefix, is_global) => {
        now.prefix = match prefix {
          :a => 'a'
          :b => 'b'
          :dropped => none
        }

        body = if now.prefix is some(c) { "\\ref\{{c}#1}" } else { "x" }
        source.add("{if is_global { `\gdef` } else { `\def` }}\\m#1\{{body}}")
        for edit level in open {
          if is_global { level.1.prefix = now.prefix }
        }
      }
      :set_notes(value) => {
        source.add(if value { `\newenvironment{n}{}{}` } else { `\excludecomment{n}` })
        now.shows_notes = value
      }
    }

    source.add("\\iffull\\ref\{full{at}}\\else\\ref\{short{at}}\\fi\\m\{{at}}")
    source.add("\\begin\{n}\\ref\{note{at}}\\end\{n}\n")
    shown.push(if now.is_full { "full{at}" } else { "short{at}" })
    if now.prefix is some(c) { shown.push("{c}{at}") }
    if now.shows_notes { shown.push("note{at}") }
  }

  found = Set.of(references_in(source).map(reference => copy reference.cut(' ').0))
  expect found.has_all(Set.of(shown))

  // An unknown command's braces may be no group, so more may be read after them.
  if is_sure { expect found == Set.of(shown) }
}

test "a command has its own meaning back after a group" {
  (setting, text) = each(
    (each(`\def\cref#1{x}`, `\let\cref\label`), `\cref{a}`),
    (`\def\thmref#1{}`, `\thmref{a}`),
    (`\def\emph#1{}`, `\emph{\ref{a}}`),
    (`\let\ifpdf\iffalse`, `\ifpdf\ref{a}\fi`),
    (`\excludecomment{proof}`, `\begin{proof}\ref{a}\end{proof}`),
    (`\def\outer#1{\cite{x}}`, `\outer{a}`),
    (`\def\guessed{\cite{x}}`, `\guessed`),
  )

  group = each(`{X}`, `\textbf{X}`, `\section{X}`, `\begin{restatable}{lemma}{r}X\end{restatable}`)
  macros = `\def\inner{\ref}\def\outer#1{\inner{#1}}\def\guessed{\lemref{a}}`
  source = macros + group.replace("X", setting) + text
  expect references_in(source) == ["a a.tex:1"]
}

test "a subfile's own settings end with its document" {
  source = `\newif\iffull\fulltrue\begin{document}\subfile{b}\iffull\ref{a}\fi\end{document}`
  expect references_in(source, [("b.tex", `\begin{document}\fullfalse\end{document}`)])
    == ["a a.tex:1"]
}

test "a setting in braces or an environment that may be no group still shows its references" {
  place = each(
    `\AtBeginDocument{X}`,
    `\DeclareVoidOption{full}{X}`,
    `\pgfkeys{full/.code={X}}`,
    `\InputIfFileExists{b}{}{X}`,
    `\includecomment{long}\begin{long}X\end{long}`,
  )

  (before, setting, text) = each(
    (`\newif\iffull`, `\fulltrue`, `\iffull\ref{a}\fi`),
    (each("", `\def\m#1{}`), `\def\m#1{\ref{#1}}`, `\m{a}`),
    ("", `\def\thmref#1{\ref{a}}`, `\thmref{x}`),
    (`\excludecomment{n}`, `\includecomment{n}`, `\begin{n}\ref{a}\end{n}`),
  )

  expect references_in(before + place.replace("X", setting) + text) == ["a a.tex:1"]
}

test "a global setting outlasts its group, however it's written" {
  setting =
    each(`\global\booltrue{full}`, `\global\long\def\iffull{\iftrue}`, `\xdef\iffull{\iftrue}`)
  expect references_in(`\newif\iffull{` + setting + "}" + switched) == ["a a.tex:1"]
}

test "an environment's own settings last to the end of its closing code" {
  source = `\def\m{}\newenvironment{n}{\def\m{\ref{a}}}{\m}\begin{n}\end{n}\m`
  expect references_in(source) == ["a a.tex:1"]
}

test "a group that the preamble leaves open takes no macro with it" {
  source = `\begingroup\def\m{\ref{a}}\begin{document}\endgroup\m\end{document}`
  expect references_in(source) == ["a a.tex:1"]
}
