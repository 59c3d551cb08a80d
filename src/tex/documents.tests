// Where a document begins and ends, and documents that are included in others.
import ../helpers { document_of, problems, proved, stated }
import ./reader { blocks_of, references_in }

test "only what's inside the document counts" {
  source = `\begin{lemma}\begin{document}\begin{conj}\end{conj}\end{document}\begin{proof}`
  expect blocks_of(source) == ["0>Conjecture/conjecture@1"] and problems([source]) == []
}

test "a document that's cut off is a problem" {
  expect problems(["\n" + `\begin{document} x`]) == [`2: \begin{document} is never closed`]
  expect problems([`\begin{document}\subfile{b}\end{document}`], [("b.tex", `\begin{document}`)])
    == [`b.tex:1: \begin{document} is never closed`]
}

test "a document may begin in another file, or in each branch of a conditional" {
  opening = each(`\input{b}`, `\ifx\a\b\begin{document}\else\begin{document}\fi`)
  source = `\ref{w}` + opening + `\ref{x}\end{document}\ref{y}`
  expect references_in(source, [("b.tex", `\begin{document}`)]) == ["x a.tex:1"]
}

test "a file isn't ended from a branch that may be skipped" {
  ending = each(`\endinput`, `\end{document}`)
  branch =
    each(`\ifx\a\b END\fi`, "\\ifx\\a\\b END\n\n\\else\\fi", `\ifthenelse{\boolean{s}}{END }{}`)
  text = branch.replace("END", ending) + `\ref{x}`
  expect references_in(`\begin{document}\input{b}\ref{y}\end{document}`, [("b.tex", text)])
    == ["x b.tex:{text.lines().size}", "y a.tex:1"]
  expect references_in(`\begin{document}` + text + `\end{document}\ref{z}`)
    == ["x a.tex:{text.lines().size}"]
}

test "a paper ends where it's sure to, even if a conditional seems to be open" {
  ending = each(`\iftrue\end{document}\fi`, `\ifunknown x\end{document}`, `\input{b}`)
  source = `\begin{document}\ref{x}` + ending + `\ref{y}`
  expect references_in(source, [("b.tex", `\end{document}`)]) == ["x a.tex:1"]
}

test "the short version's closing file doesn't end the full version" {
  source = `\begin{document}\ifdefined\short\input{b}\fi\ref{a}\end{document}`
  expect references_in(source, [("b.tex", `\end{document}`)]) == ["a a.tex:1"]
}

test "the paper goes on past a branch that may end it, whatever else that branch holds" {
  ending = each(`\end{document}`, `\input{b}`, `\input{c}`, `\def\stop{\end{document}}\stop `)
  rest = each("", `\endinput `, `\ifx\a\b\fi x`)
  branch = each(`\ifx\a\b END\fi `, `\ifx\a\b\else END\fi `, `\iftoggle{a}{END}{}`)
  source = `\begin{document}` + branch.replace("END", ending + rest) + `\ref{x}\end{document}`
  others = [("b.tex", `\end{document}`), ("c.tex", `\input{b}`)]
  expect references_in(source + `\ifx\a\b\ref{y}\fi`, others) == ["x a.tex:1"]
}

const endings: List<Text> = [
  `END `,
  `\input{b}`,
  `\subfile{c}`,
  `\ifx\a\b END \fi`,
  `\iftoggle{a}{END}{}`,
  `\iffalse END \fi`,
  `\def\stop{END}\stop `,
  `\ref{x}`,
  `\begin{lemma}`,
]

type Ending = Int where 0 <= it < endings.size

test "a document ends alike, whichever way that's spelled" (drawn: List<Ending>, is_patched: Bool) {
  patch = if is_patched { `\let\last\enddocument\def\enddocument{\clearpage\last}` } else { "" }
  source = patch + `\begin{document}` + drawn.map(ending => endings[ending]).join("")
  documents = [`\end{document}`, `\enddocument `].map(end => {
    (b, c) = ("{end}\\ref\{y}", "\\begin\{document}{end}\\ref\{z}")
    document_of(source.replace("END ", end).replace("END", end), [("b.tex", b), ("c.tex", c)])
  })

  expect documents[0] == documents[1]
}

test "code that only names \\enddocument ends nothing" {
  code = each(`\g@addto@macro\enddocument{x}`, `\pretocmd{\enddocument}{x}{}{}`)
  body = `\ref{a}\end{document}`
  expect references_in(each(code + `\begin{document}`, `\begin{document}` + code) + body)
    == ["a a.tex:1"]
  expect problems([`\begin{document}` + code]) == [`1: \begin{document} is never closed`]
}

test "a chapter loses nothing to a figure that's a document of its own" {
  source = `\begin{lemma}\label{a}\ref{x}\end{lemma}\input{b}\ref{y}\subfile{b}`
  expect references_in(source, [("b.tex", `\begin{document}\end{document}\ref{z}`)])
    == ["y a.tex:1", "x a.tex:1"]
}

const preamble_lines: List<Text> = [
  `\newif\iffull`,
  `\global\fullfalse`,
  `\shorttrue`,
  `\renewcommand{\m}[1]{a lemma}`,
  `\gdef\cref#1{}`,
  `\excludecomment{proof}`,
  `\newtheorem{lemma}{Remark}`,
  `\usepackage{stand-ins}`,
  `\input{missing}`,
  `\title{On \ref{w}}\label{a}`,
  `\def\start{\begin{document}}`,
  `\ifdefined\x\def\m#1{}\fi`,
  `\begingroup`,
]

type PreambleLine = Int where 0 <= it < preamble_lines.size

test "nothing in an included document's preamble changes the paper" (
  drawn: List<PreambleLine>,
  is_chapter: Bool,
) {
  uses = `\iffull\ref{a}\fi\ifshort\ref{b}\fi\m{c}\cref{d}`
  body = stated("lemma", "a") + proved(`\input{b}` + uses) + `\subfile{b}` + stated("lemma", "b")
  source = `\newif\iffull\fulltrue\newif\ifshort\def\m#1{\ref{#1}}`
    + if is_chapter { body } else { `\begin{document}` + body + `\end{document}` }
  documents = [drawn.map(line => preamble_lines[line]).join(" "), ""].map(preamble => {
    figure = `\documentclass{standalone}` + preamble + "\n" + `\begin{document}X\end{document}`
    document_of(source, [("b.tex", figure.replace("X", uses)), ("stand-ins.sty", `\def\m#1{}`)])
  })

  expect documents[0].blocks == documents[1].blocks and documents[0].problems == []
}

test "a preamble that TeX does read counts, even in an included file" {
  preamble = `\documentclass{article}\def\m#1{\ref{#1}}`
  whole = preamble + `\begin{document}\m{a}\end{document}`
  (source, included) = each(
    (`\input{b}\begin{document}\m{a}\end{document}`, preamble),
    (`\input{b}`, whole),
    (`\usepackage[subpreambles=true]{standalone}\begin{document}\input{b}\end{document}`, whole),
    (`\begin{document}\input{b}\end{document}`, preamble + `\m{a}`),
  )

  expect references_in(source, [("b.tex", included)]).map(found => found[..1]) == ["a"]
}
