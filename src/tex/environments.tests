// A paper's own environments, and the bare form of an environment.
import ../helpers { problems, unattached }
import ./reader { blocks_of, references_in }

test "a paper's own proof environment may name its subject" {
  definition = each(
    `\newenvironment{proofof}[1]{\begin{proof}[Proof of \ref{#1}]}{\end{proof}}`,
    `\newenvironment{proofof}[1]{\noindent{\bf Proof of \ref{#1}.}}{\hfill$\Box$}`,
    `\NewDocumentEnvironment{proofof}{m}{\def\proofname{Proof of \ref{#1}}\proof}{\endproof}`,
  )

  expect blocks_of(definition + `\begin{proofof}{a}\ref{b}\end{proofof}\begin{proof}\end{proof}`)
    == ["0>proof@1 a b", "0>proof@1"]
}

test "another environment of the paper's own stands for its definition" {
  definition = each(
    `\newenvironment{boxed}{\begin{center}\begin{lemma}}{\end{lemma}\end{center}}`,
    `\newtheorem{inner}{Lemma}\newenvironment{boxed}{\inner}{\endinner}`,
    `\newenvironment{boxed}{\begin{lemma}\begin{boxed}}{\end{boxed}\end{lemma}}`,
  )

  source = definition + "\n" + `\begin{boxed}\ref{a}\end{boxed}\ref{b}`
  expect blocks_of(source) == ["0>Lemma/result@2 a"] and problems([source]) == []
}

test "a macro may begin or end an environment" {
  expect blocks_of(`\def\bp{\begin{proof}}\def\ep{\end{proof}}\bp[\ref{a}]\ep\ref{b}`)
    == ["0>proof@1 a"]
}

test "a bare proof ends with its mark, which doesn't end any other" {
  expect blocks_of(`\proof \ref{a}` + each(`\qed`, `\endproof`) + `\ref{b}`) == ["0>proof@1 a"]
  expect blocks_of(`\begin{proof}\qed\ref{a}\end{proof}`) == ["0>proof@1 a"]
  expect problems([`\proof`]) == [`1: \proof is never closed`, "1: {unattached}"]
}

test "an environment from NewEnviron is read as its definition, whatever it's called" {
  (code, expected) = each(
    (`{\begin{lemma}\BODY\end{lemma}}`, "0>Lemma/result@2 a"),
    (`{\begin{lemma}\BODY}[\end{lemma}]`, "0>Lemma/result@2 a"),
    (`[1][b]{\w{\begin{proof}[of \ref{#1}]\BODY\end{proof}}}`, "0>proof@2 b a"),
    (`{\begin{inner}\BODY\end{inner}}`, "0>Conjecture/conjecture@2 a"),
    (`{\shown}`, "0>Corollary/result@2 a"),
    (`{}`, ""),
  )

  name = each("x", "fact", "myproof")
  source = [
    `\def\w#1{#1}\def\shown{\begin{cor}\BODY\end{cor}}\NewEnviron{inner}{\begin{conj}\BODY\end{conj}}`
      + "\\NewEnviron\{{name}}{code}",
    "\\begin\{{name}}",
    "\\ref\{a}\\end\{{name}}",
  ].join("\n")

  expect blocks_of(source).join(", ") == expected
  expect references_in(source).has("a a.tex:3") == (expected != "")
}

test "an environment from NewEnviron that only styles its text is known by its name" {
  source = `\NewEnviron{claim}{\fbox{\BODY}}\NewEnviron{pf}[1]{\fbox{Proof of \ref{#1}. \BODY}}`
  expect blocks_of(source + `\begin{claim}\ref{a}\end{claim}\begin{pf}{b}\ref{c}\end{pf}`)
    == ["0>Claim/result@1 a", "0>proof@1 b c"]
}

test "an environment from NewEnviron may be inside itself, and has to end" {
  definition = `\NewEnviron{x}{\begin{proof}\BODY\end{proof}}`
  expect blocks_of(definition + `\begin{x}\ref{a}\begin{x}\ref{b}\end{x}\ref{c}\end{x}`)
    == ["0>proof@1 a c", "1>proof@1 b"]
  expect problems([definition + `\begin{x}`]) == [`1: \begin{x} is never closed`]
}

test "a test of emptiness is decided in opening code and in what that calls, and nowhere else" {
  (use, found) = each(
    (`\newenvironment{n}{\m{}}{}\begin{n}\end{n}`, "a"),
    (`\NewEnviron{n}{\m{}\BODY}\begin{n}\end{n}`, "a"),
    (`\newenvironment{n}{}{\m{}}\begin{n}\end{n}`, "ab"),
    (`\m{}`, "ab"),
  )

  source = `\def\m#1{\ifblank{#1}{\ref{a}}{\ref{b}}}` + use
  expect references_in(source).map(reference => reference[..1]).join("") == found
}
