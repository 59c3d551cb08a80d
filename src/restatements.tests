import ./helpers { citations, linked, problems, proved, reliant, stated, unproved }

test "a proof that follows a restatement proves the original" {
  (preamble, repeat) = each(
    ("", `\begin{theorem*}[Theorem~\ref{a}, restated] x \end{theorem*}`),
    ("", `\begin{theorem}[Formal version of \cref{a}]\label{formal} x \end{theorem}`),
    (`\newtheorem*{again}{Theorem \ref{a}}`, `\begin{again}[Main] x \end{again}`),
    ("", `{\renewcommand{\thetheorem}{\ref{a}}\begin{theorem} x \end{theorem}}`),
    (
      `\newtheorem*{r@t}{\r@title}\newenvironment{again}[1]{\def\r@title{Theorem \ref{#1}}\begin{r@t}}{\end{r@t}}`,
      `\begin{again}{a} x \end{again}`,
    ),
  )

  lines = [
    preamble,
    stated("theorem", "a"),
    `\section{Appendix}`,
    repeat,
    proved(`\ref{a} \ref{b}`),
    stated("theorem", "b"),
  ]

  expect citations(lines) == ["a>b@5"] and unproved(lines) == ["b"] and problems(lines) == []
}

test "a restatable result is repeated by its command" {
  original = each(
    `\begin{restatable}[Main]{theorem}{main}\label{a} x \end{restatable}`,
    `\begin{theorem}[restate=main, label=a] x \end{theorem}`,
  )

  lines = [original, stated("lemma", "b"), `\main*`, proved(`\ref{b}`)]
  expect citations(lines) == ["a>b@4"] and unproved(lines) == ["b"] and problems(lines) == []
}

test "a result that only mentions another is a new one" {
  second = each(
    `\begin{corollary}[of \cref{a}] x \end{corollary}`,
    `\begin{theorem}[Converse of Theorem \ref{a}] x \end{theorem}`,
    `\begin{theorem}[Theorem \ref{a} for primes] x \end{theorem}`,
    `\def\thetheorem{\ref{a}$'$}\begin{theorem} x \end{theorem}`,
  )

  expect unproved([stated("theorem", "a"), second, proved("x")]) == ["a"]
}

test "a statement under the paper's own heading can be restated" {
  heading = each("Addendum", "Main Theorem")
  repeat = each(
    "\\begin\{own}[{heading} \\ref\{a}, restated] x \\end\{own}",
    "\\newtheorem*\{again}\{{heading} \\ref\{a}}\\begin\{again} x \\end\{again}",
    `\newtheorem*{again}{Restatement}\begin{again}[of \ref{a}] x \end{again}`,
  )

  lines = ["\\newtheorem\{own}\{{heading}}", stated("own", "a"), repeat, proved("x")]
  expect unproved(lines) == [] and linked(lines).paper.statements.size == 1
}

test "a result under another heading is a new one, though the heading is unknown" {
  lines = [
    `\newtheorem{own}{Scholium}`,
    stated("theorem", "a"),
    proved("x"),
    `\begin{own}[of Theorem \ref{a}]\label{b} x \end{own}`,
  ]

  expect unproved(lines) == ["b"]
}

test "the proof after a restated conjecture isn't given to an earlier result" {
  expect unproved([
    stated("conjecture", "c"),
    stated("theorem", "a"),
    `\begin{conjecture}[Conjecture \ref{c}, restated] x \end{conjecture}`,
    proved("A special case."),
  ]) == ["a"]
}

test "a conjecture has to be declared where the result is first stated" {
  expect reliant([
    stated("conjecture", "c"),
    stated("theorem", "a"),
    `\begin{theorem}[\ref{a}] Assume \ref{c}. \end{theorem}`,
    proved(`\ref{c}`),
  ]) == ["a"]
}

test "statements that repeat each other, or themselves, are one statement" {
  expect linked([
    `\begin{theorem}[\ref{b}]\label{a}\end{theorem}`,
    `\begin{theorem}[\ref{a}]\label{b}\end{theorem}`,
    `\begin{theorem}[\ref{c}]\label{c}\end{theorem}`,
  ]).paper.statements.size == 2
}

test "only a statement can be repeated" {
  expect unproved([stated("lemma", "a"), `\begin{proof}[restate=p] x \end{proof} \p*`]) == []
}

test "a heading that's set before each use is followed inside a conditional" {
  expect unproved([
    `\newtheorem*{inner}{\name}\newenvironment{named}[1]{\def\name{#1}\inner}{\endinner}`,
    stated("theorem", "a"),
    `\ifnum\full=1 \begin{named}{Theorem \ref{a}} x \end{named}`,
    proved("x"),
    `\begin{named}{Theorem}\label{b} x \end{named}\fi`,
  ]) == ["b"]
}

test "a restatement may name its original by a link" {
  expect unproved([
    `\def\thmref#1{\hyperref[#1]{Theorem~\ref*{#1}}}`,
    stated("theorem", "a"),
    `\begin{theorem}[\thmref{a}, restated] x \end{theorem}`,
    proved("x"),
  ]) == []
}

test "a corollary of a corollary needs a proof of its own" {
  second = `\begin{corollary}[of \cref{a}]\label{b} x \end{corollary}`
  expect unproved([stated("corollary", "a"), proved("x"), second]) == ["b"]
}

test "a result of another is a new one, and a restatement of it isn't, whatever their kinds" {
  kinds = ["corollary", "lemma", "proposition"]
  (first, second) = (each(kinds), each(kinds))
  lead = each("", second, "restatement", "formal version")
  written = "\\begin\{{second}}[{lead} of {each("", first)} \\cref\{a}] x \\end\{{second}}"
  is_repeat = first == second and lead != "" and lead != second
  expect linked([stated(first, "a"), written]).paper.statements.size
    == if is_repeat { 1 } else { 2 }
}
