// Whether an environment's text is read or skipped.
import ../helpers { problems }
import ./reader { either_way, references_in }

test "nothing in a comment or a listing counts, but its lines do" {
  (preamble, name) = each(
    ("", "comment"),
    ("", "verbatim"),
    (`\excludecomment{draft}`, "draft"),
    (`\newenvironment{draft}{\comment}{\endcomment}`, "draft"),
  )

  source = "{preamble}\\begin\{{name}}\n\\begin\{proof}\\ref\{a}\{\n%\\end\{{name}}\\ref\{b}"
  expect references_in(source) == ["b a.tex:3"]
  expect references_in(`\def\w#1{#1}\w{\begin{comment}\ref{a}\end{comment}\ref{b}}`)
    == ["b a.tex:1"]
  expect problems([`\begin{comment}`]) == [`1: \begin{comment} is never closed`]
}

test "a kind of comment can be shown again" {
  source = `\excludecomment{long}\includecomment{long}\begin{long}\ref{a}\end{long}`
  expect references_in(source) == ["a a.tex:1"]
}

test "proofs are read if they may or may not be left out" {
  source = `\ifdefined\short\excludecomment{proof}\fi\begin{proof}\ref{a}\end{proof}`
  expect references_in(source) == ["a a.tex:1"]
}

test "NewEnviron drops no text that may be shown" {
  dropping = `\RenewEnviron{m}{}`
  showing = each(`\NewEnviron{m}{\BODY}`, `\newenvironment{m}{}{}`, `\includecomment{m}`)
  definitions = each(
    either_way(showing, dropping),
    dropping + showing,
    showing + each(`{X}`, `\textbf{X}`).replace("X", dropping),
  )

  expect references_in(definitions + `\begin{m}\ref{a}\end{m}`)
    == ["a a.tex:{definitions.lines().size}"]
}

// What may stand around the code that skips an environment, and whether TeX is sure to get past it.
table Guard | code: Str                              | if_full: Bool | if_short: Bool {
  full      | `\iffull X\fi `                        | true          | false
  short     | `\iffull\else X\fi `                   | false         | true
  styled    | `\ifvmode\else\par\fi\small X`         | true          | true
  unknown   | `\ifdefined\arxiv X\fi `               | false         | false
  choice    | `\iftoggle{arxiv}{}{X}`                | false         | false
  argument  | `\nottoggle{arxiv}{X}{}`               | false         | false
  spelled   | `\csname ifarxiv\endcsname\else X\fi ` | false         | false
}

// What the paper has done with \comment, and whether that leaves it as a package defines it.
table Comment | code: Str                                   | skips: Bool {
  standard    | `\usepackage{verbatim}`                     | true
  beside      | `\def\comment{\@bsphack\verbatim@}`         | true
  taken_back  | `\def\comment#1{}\usepackage{verbatim}`     | true
  note        | `\newcommand{\comment}[1]{\marginpar{#1}}`  | false
  mark        | `\providecommand{\comment}{\textbf{Note:}}` | false
  disabled    | `\let\comment\relax`                        | false
  environment | `\renewenvironment{comment}{\color{red}}{}` | false
}

type Guards = List<Guard> where it.size <= 4

test "an environment is skipped just when TeX is sure to skip it" (
  guards: Guards,
  comment: Comment,
  is_defined_first: Bool,
  is_proof: Bool,
  switches: [Bool; 3],
) {
  name = if is_proof { "proof" } else { "passage" }
  var code = `\expandafter\comment `
  for guard in guards { code = guard.code.replace("X", code) }
  definition = "\\newenvironment\{{name}}\{{code}}\{}"
  var source = `\newif\iffull`, shown = List<Text>()
  source.add(if is_defined_first { definition + comment.code } else { comment.code + definition })
  for at, is_full in switches {
    source.add("\\full{is_full}\\begin\{{name}}x\\ref\{{at}}\\end\{{name}}")
    is_reached = guards.all(guard => if is_full { guard.if_full } else { guard.if_short })
    if not (is_reached and comment.skips) { shown.push("{at} a.tex:1") }
  }

  expect references_in(source) == shown
}

test "an environment is read if any definition that it may have would print it" {
  hiding = `\renewenvironment{m}{\comment}{\endcomment}`
  switched_on = `\renewenvironment{m}{\iffull\else\expandafter\comment\fi}{}`
  definitions = each(
    either_way(switched_on, each(hiding, `\excludecomment{m}`, `\RenewEnviron{m}{}`)),
    hiding + `\DeclareVoidOption{full}{` + switched_on + "}",
    `\ifdefined\short` + hiding + `\fi`,
    `\newenvironment{m}{\comment{New}}{}`,
    `\newenvironment{m}{\ifpdf\let\next\relax\else\let\next\comment\fi\next}{}`,
  )

  found = references_in(`\newif\iffull\fulltrue` + definitions + `\begin{m}\ref{a}\end{m}`)
  expect found.map(reference => reference[..1]) == ["a"]
}

test "an environment is skipped if every definition that it may have would skip it" {
  definitions = each(
    either_way(`\newenvironment{m}{\small\verbatim}{}`, `\newenvironment{m}{\comment}{}`),
    `\newif\iffull\newenvironment{m}{\iffull\let\next\relax\else\let\next\comment\fi\next}{}`,
  )

  expect references_in(definitions + `\begin{m}\ref{a}{\end{m}`) == []
}

test "the comment environment is printed if its command is the author's note" {
  (comment, found) = each((Comment.note, 1), (Comment.beside, 0), (Comment.taken_back, 0))
  expect references_in(comment.code + `\begin{comment}x\ref{a}\end{comment}`).size == found
}
