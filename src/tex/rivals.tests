// Switches and definitions that TeX may or may not get to.
import ../helpers { citations, problems, proved, stated }
import ./reader { either_way, references_in, switched }

// Each way to set the switch \iffull.
fn setting(value: Bool) -> Text {
  each(
    "\\full{value} ",
    "\\let\\iffull\\if{value} ",
    "\\setboolean\{full}\{{value}}",
    "\\setbool\{full}\{{value}}",
    "\\bool{value}\{full}",
  )
}

test "a switch follows its last setting, however that's written" {
  value = each(true, false)
  source = `\newif\iffull\iftoggle{x}{}{}` + "\\full{not value} " + setting(value) + switched
  expect references_in(source) == [if value { "a a.tex:1" } else { "b a.tex:1" }]
}

test "a switch that \\ifthenelse sets either way doesn't hide a reference" {
  switch = `\newif\iffull\ifthenelse{\equal{\version}{full}}{\fulltrue}{\fullfalse}`
  expect references_in(switch + `\iffull\ref{a}\fi`) == ["a a.tex:1"]
}

test "a switch that may be set either way shows both of its branches" {
  source = `\newif\iffull` + either_way(setting(true), `\fullfalse `) + switched
  expect references_in(source).map(found => found[..1]) == ["a", "b"]
}

test "a macro for the full version's text doesn't hide a reference" {
  macro = `\ifnum\full=1 \newcommand{\extra}[1]{#1}\else\newcommand{\extra}[1]{}\fi`
  expect references_in(macro + `\extra{By \ref{a}.}`) == ["a a.tex:1"]
}

test "a reference is read if either of two possible definitions would print it" {
  (one, other, text) = each(
    (`\newcommand{\m}[1]{#1}`, `\newcommand{\m}[1]{}`, `\m{\ref{a}\ref{b}}`),
    (`\def\m#1{\textcolor{red}{#1}}`, `\def\m#1{#1}`, `\m{\ref{a}\ref{b}}`),
    (`\def\m#1#2{#1}`, `\def\m#1#2{#2}`, `\m{\ref{a}}{\ref{b}}`),
    (`\def\m#1{\ref{#1}}`, `\def\m#1{\texttt{#1}}`, `\m{a}\m{b}`),
    (`\def\m#1{\ref{#1}}`, `\def\m#1{\textcolor{red}{#1}}`, `\m{a}\m{b}`),
    (`\def\m#1{#1}`, `\def\m#1{See \cite{full}.}`, `\m{\ref{a}\ref{b}}`),
    (`\def\m{\input{b}}`, `\def\m{See the full version.}`, `\m`),
    (`\def\m{\ref{a}\ref{b}}`, `\let\m\relax`, `\m`),
    (`\def\n{\ref{a}\ref{b}}\def\m{\n}`, `\def\m{}`, `\m`),
    (`\def\m{}`, `\def\m#1{}`, `\m{\ref{a}\ref{b}}`),
    (`\let\m\@firstofone`, `\def\n#1{}\let\m\n`, `\m{\ref{a}\ref{b}}`),
    (`\includecomment{m}`, `\excludecomment{m}`, `\begin{m}\ref{a}\ref{b}\end{m}`),
    (
      `\newenvironment{m}{}{}`,
      `\newenvironment{m}{\comment}{\endcomment}`,
      `\begin{m}\ref{a}\ref{b}\end{m}`,
    ),
  )

  found = references_in(either_way(one, other) + text, [("b.tex", `\ref{a}\ref{b}`)])
  expect found.map(reference => reference[..1]).sorted() == ["a", "b"]
}

test "a definition that has no rival, or is sure to be made, may hide a reference" {
  (showing, hiding, text) = each(
    (`\def\m#1{#1}`, `\def\m#1{}`, `\m{\ref{a}}`),
    (`\includecomment{m}`, `\excludecomment{m}`, `\begin{m}\ref{a}\end{m}`),
  )

  definitions = each(either_way(hiding, ""), either_way(showing, hiding) + hiding)
  expect references_in(definitions + text) == []
}

// The labels that a proof cites when `preamble` has been read. There must be no source problem.
fn cited_after(preamble: Str, text: Str) -> List<Text> {
  statements = ["a", "b", "c", "cor:a", "t"].map(label => stated("lemma", label)).join("")
  lines = [preamble, statements, proved(text)]
  expect problems(lines) == []
  citations(lines).map(citation => copy citation.cut('@').0.trim_prefix("t>"))
}

// Each way to write a definition that TeX may skip.
fn perhaps(definition: Str) -> Text {
  each(
    `\ifdefined\cref\else X\fi `,
    `\expandafter\ifx\csname cref\endcsname\relax X\fi `,
    `\@ifpackageloaded{cleveref}{}{X}`,
    `\AtBeginDocument{\@ifundefined{cref}{X}{}}`,
    `\ifthenelse{\boolean{short}}{X}{X}`,
    `\DeclareOption{short}{X}`,
    `\ifdefined\cref\endinput\fi X`,
  ).replace("X", definition)
}

test "a definition that TeX may skip leaves a standard command its references, once each" {
  (name, arguments, cited) = each(
    (each(`\autoref`, `\eqref`), `{a}`, "a"),
    (`\cref`, each(`{a,b}`, `*{a, b}`), "ab"),
    (`\crefrange`, `{a}{c}`, "abc"),
    (`\hyperref`, `[a]{the one before \ref{b}}`, "ab"),
  )

  definition = each(
    `\newcommand{NAME}[2][]{#2}`,
    `\renewcommand{NAME}[1]{the full version}`,
    `\newcommand{NAME}[1]{Lemma~\ref{#1}}`,
    `\def\inner#1{\ref{#1}}\def NAME{\inner}`,
    `\let NAME\ref `,
    `\let\old NAME\def NAME#1{(\old{#1})}`,
    `\def\shorten{\def NAME##1{}}\shorten `,
  ).replace("NAME", name)

  expect cited_after(perhaps(definition), name + arguments).join("") == cited
}

test "what only such a definition refers to is cited too" {
  (definition, text, cited) = each(
    (`\def\cref#1{Corollary~\ref{cor:#1}}`, `\cref{a} \cref{b}`, "a cor:a b"),
    (`\def\fullref#1#2{#1~\ref{#2}}`, `\fullref{Lemma}{b}`, "b"),
    (`\def\vref{v_0}`, `$\vref + 1$`, ""),
  )

  expect cited_after(perhaps(definition), text).join(" ") == cited
}

test "a label that's undefined is reported, fallback or no fallback" {
  fallback = `\ifdefined\cref\else\def\cref#1{\ref{#1}}\fi`
  expect problems([fallback, stated("lemma", "a"), proved(`\cref{a,x}`)])
    == [`3: a proof refers to the label "x", which isn't defined`]
}

test "a fallback for a switch doesn't reset it" {
  fallback =
    each(`\ifdefined\fulltrue\else\newif\iffull\fi`, `\@ifundefined{iffull}{\newif\iffull}{}`)
  expect cited_after(`\newif\iffull\fulltrue` + fallback, switched) == ["a", "b"]
  expect cited_after(each("", `\newif\iffull`) + fallback, switched) == ["b"]
}

test "a standard command can be redefined once a file that may end early is over" {
  source = `\usepackage{p}\def\cref#1{\ref{cor:#1}}\cref{a}`
  expect references_in(source, [("p.sty", `\ifdefined\x\endinput\fi`)]) == ["cor:a a.tex:1"]
}

test "of two definitions that both refer, the later wins in a branch, and loses in unknown braces" {
  (place, cited) = each((`\ifdefined\x X\fi`, "b"), (`\unknown{X}`, "a"))
  expect cited_after(`\def\m{\ref{a}}` + place.replace("X", `\def\m{\ref{b}}`), `\m`) == [cited]
}

test "a fallback ends with its group, and is still there behind a later definition" {
  fallback = `\ifdefined\cref\else\def\cref#1{\ref{cor:#1}}\fi `
  expect cited_after("x\{{fallback}}", `\cref{a}`) == ["a"]
  expect cited_after(fallback + `\let\old\cref\def\cref#1{x}`, `\old{a}`) == ["a", "cor:a"]
}
