// Included files, packages and classes.
import ../helpers { document_of, problems }
import ./reader { references_in }

test "an included file is read in its place, with its own lines" {
  command = each(`\input{b}`, `\input b `, `\include{b.tex}`, `\input{"b"}`, `\subfile{b}`)
  expect references_in("\\ref\{x}{command}\n\\ref\{z}", [("b.tex", "\n\n\\ref\{y}")])
    == ["x a.tex:1", "y b.tex:3", "z a.tex:2"]
}

test "an imported file looks in its own folder first" {
  others = [
    ("p/b.tex", `\input{c}\input{d}\subimport{q}{c}`),
    ("p/c.tex", `\ref{x}`),
    ("c.tex", `\ref{wrong}`),
    ("d.tex", `\ref{y}`),
    ("p/q/c.tex", `\ref{z}`),
  ]

  expect references_in(each(`\import{p/}{b}`, `\subfile{p/b}`), others)
    == ["x p/c.tex:1", "y d.tex:1", "z p/q/c.tex:1"]
}

test "an included file can end without ending the paper" {
  included = each(`\endinput\ref{x}`, `\begin{document}\end{document}\ref{x}`)
  expect references_in(`\begin{document}\input{b}\ref{y}\end{document}`, [("b.tex", included)])
    == ["y a.tex:1"]
}

test "a file that's missing or includes itself is a problem, unless it's optional or TeX's own" {
  source = `\input{b}\input{c}\InputIfFileExists{d}{}{}\input xy`
  expect problems([source], [("b.tex", `\input{a}`)])
    == [`b.tex:1: can't include "a": it includes itself`, `1: can't include "c": no such file`]
}

test "macros are read from a package beside the paper" {
  package = `\RequirePackage{mine}\input{mine.cfg}\def\r#1{\ref{#1}}`
  expect references_in(`\usepackage[x]{amsthm, mine}\r{a}`, [("mine.sty", package)])
    == ["a a.tex:1"]
}

test "a class is read with what it loads, and what isn't there is a part of TeX" {
  loading =
    each(`\LoadClass[a]{base}`, `\LoadClassWithOptions{base}`, `\RequirePackageWithOptions{p}`)
  macro = `\LoadClass{article}\LoadClass{j}\input{size10.clo}\def\r#1{\ref{#1}}`
  others = [("j.cls", loading), ("base.cls", macro), ("p.sty", macro)]
  expect references_in(`\documentclass[x]{j}\r{a}`, others) == ["a a.tex:1"]
}

test "the class of an included document isn't read" {
  source = `\def\r#1{\ref{#1}}\begin{document}\input{b}\r{a}\end{document}`
  expect references_in(source, [("b.tex", `\documentclass{j}`), ("j.cls", `\def\r#1{}`)])
    == ["a a.tex:1"]
}

test "however a class defines sections and proofs, they're read as they are without it" {
  definition = each(
    `\def\section{\secdef\numbered\starred}\renewcommand{\subsection}[1]{\textbf{#1}}`,
    `\let\section\paragraph\NewDocumentCommand\subsection{m}{#1}`,
    `\def\proof{\textit{Proof.}}\let\endproof\relax`,
    `\newenvironment{proof}[1][]{\ifx\relax#1\relax Proof\else (#1)\fi}{}`,
    `\newenvironment{proof}{\comment}{\endcomment}\excludecomment{proof}`,
    `\spnewtheorem*{proof}{Proof}{\itshape}{\rmfamily}`,
    `\newenvironment{proofof}{\@ifnextchar[\@with\@without}{}`,
  )

  class = each(
    "DEFINITION",
    `\input{j.clo}`,
    `\RequirePackage{j}`,
    `\def\appendix{DEFINITION}`,
    `\newenvironment{appendices}{DEFINITION}{}`,
  )

  written = if class.contains(`{DEFINITION}`) { definition.replace("#", "##") } else { definition }
  code = class.replace("DEFINITION", written)
  others: [(Str, Str)] = [("j.cls", code), ("j.clo", written), ("j.sty", written)]
  source = [
    `\documentclass{j}\begin{document}\appendix\begin{appendices}`,
    `\section*{A}\subsection{B}\begin{proof}[of \ref{a}]x\end{proof}\proof y\endproof`,
    `\begin{proofof}{\ref{a}}z\end{proofof}\end{appendices}\end{document}`,
  ].join("\n")

  (read, plain) = (document_of(source, others), document_of(source))
  expect read.blocks == plain.blocks and read.problems == plain.problems
}

test "a class's own proof environment may name its subject, and a paper may redefine a section" {
  class = each(
    `\newenvironment{proofof}[1]{\begin{proof}[Proof of \ref{#1}]}{\end{proof}}`,
    `\newenvironment{proofof}[1]{\@heading{Proof of \ref{#1}}}{}`,
  )

  source = `\documentclass{j}\def\part{\ref{b}}\begin{proofof}{a}\part\end{proofof}`
  expect references_in(source, [("j.cls", class)]) == ["a a.tex:1", "b a.tex:1"]
}
