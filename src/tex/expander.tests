fn expanded(source: Str) -> Text {
  var input = Input.of_file("a.tex", source), expander = Expander(), tokens = List<Token>()
  while expander.next(edit input) is some(token) { tokens.push(token) }
  lexer.spelling(tokens)
}

test "each way to define a macro works" {
  definition = each(
    `\newcommand{\r}[1]{\ref{t:#1}}`,
    `\DeclareRobustCommand*\r[2][t]{\ref{#1:#2}}`,
    `\def\r#1{\ref{t:#1}}`,
    `\NewDocumentCommand{\r}{s O{t} m}{\ref{#2:#3}}`,
    `\newcommand{\r}[1]{\s{t:#1}}\let\s=\ref`,
    `\newcommand{\r}[1]{\ref{t:#1}}\providecommand{\r}{}`,
    `\newcommand{\make}[2]{\def#1##1{\ref{#2:##1}}}\make\r t`,
    `\newcommand\csname r\endcsname[1]{\ref{t:#1}}`,
  )

  expect expanded("{definition}\\r\{a}") == `\ref{t:a}`
}

test "a macro may be nested in its own argument, or drop an argument" {
  expect expanded(`\def\w#1{(#1)}\def\hide#1{}\w{\w{\ref{a}}}\hide{\ref{b}}`) == `((\ref{a}))`
}

test "a known command can be given a new meaning, but not one that loses its references" {
  expect expanded(`\def\cref#1{\ref{cor:#1}}\cref{a}`) == `\ref{cor:a}`
  expect expanded(`\let\old\cref\def\cref#1{(\old{#1})}\cref{a}`) == `(\cref{a})`
  expect expanded(`\def\cref#1{\@cref{#1}}\let\cref\relax\cref{a}`) == `\cref{a}`
  expect expanded(`\def\ref#1{}\ref{a}`) == `\ref{a}`
}

test "a macro with delimited parameters leaves a label that will be reported" {
  expect expanded(`\def\r[#1]{\ref{#1}}\r[a]`) == `\ref{#1}[a]`
}

test "a recursion is cut short, and an endless macro is a problem" {
  expect expanded(`\def\a{x\b}\def\b{y\a}\a`) == "xy"
  expect expanded(`\def\a#1{#1#1}\a\a`) fails Problem { fault: :endless_macro, .. }
}

test "a branch that TeX is sure to skip is skipped" {
  expect expanded(`\iffalse a\ifx\b\c b\else c\fi\iff\ifthenelse{}{}{}\else d\fi e`) == "de"
  expect expanded(`\iftrue a\else b\ifpdf c\fi\fi\if0 d\fi e`) == "ae"
  expect expanded(`\newif\iflong\iflong a\fi\longtrue\iflong b\else c\fi`) == "b"
  expect expanded(`\iffalse a`) fails Problem { fault: :unclosed(`\iffalse`), .. }
}

test "both branches are read when that can't be told" {
  expect expanded(`\def\m{x}\iftrue\ifx\m\undefined a\else b\fi c\else d\fi`) == "abc"
  expect expanded(`\newif\iflong\ifpdf\longtrue\else\longfalse\fi\iflong a\else b\fi`) == "ab"
  expect expanded(`\unless\iffalse a\else b\fi`) == "ab"
}

test "a skipped branch ends at its own \\fi, so that nothing after it is lost" {
  inside = each(`\ifdefempty\x{}{}`, `\ifdefined\x a\fi`, `\iflong a\fi`, `\ifmine`)
  definitions = `\newif\iflong\def\ifmine{}`
  expect expanded(definitions + `\iffalse` + inside + `\fi\ref{a}`) == `\ref{a}`
}

test "a macro that a conditional asks about isn't expanded" {
  expect expanded(`\def\m#1{}\ifdefined\m\ref{a}\fi`) == `\ref{a}`
}

test "an optional parameter may have no default, and an unknown kind leaves a label to report" {
  expect expanded(`\NewDocumentCommand\r{o m}{\ref{#1#2}}\r{a}\r[t:]{a}`) == `\ref{a}\ref{t:a}`
  expect expanded(`\NewDocumentCommand\r{r()}{\ref{#1}}\r(a)`) == `\ref{#1}(a)`
}

test "a switch may be declared in a branch that's skipped" {
  expect expanded(`\iffalse\newif\ifdraft\fi a`) == "a"
}

test "a skipped definition opens no conditional, whatever it's called" {
  definition = each(
    `\newif\ifnew`,
    `\def\ifnew#1{}`,
    `\newcommand{\ifnew}[1]{}`,
    `\providecommand*\ifnew[1]{}`,
    `\NewDocumentCommand{\ifnew}{m}{}`,
    `\let\ifnew\relax`,
  )

  after = each("", `\ifpdf x\fi`)
  expect expanded(`\iftrue\iffalse` + definition + after + `\else a\fi b\fi c`) == "abc"
}
