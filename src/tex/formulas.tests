import ../helpers { citations, proved, stated, unproved }

test "a formula is a proof just if it prints more than a placeholder or the closing mark" {
  formula = each(
    each(`\[X\]`, `\(X\)`, `\ensuremath{X}`, `\[\ensuremath{}X\]`, `\begin{own}X\end{own}`),
    `\begin{E}X\end{E}`.replace("E", each("equation", "align*", "gather", "multline", "eqnarray")),
    `\begin{equation*}\begin{split}X\end{split}\end{equation*}`,
  )

  (content, prints) = each(
    (each(`\alpha\le\beta`, `\frac{\pi}{\tau}`, `\Hom\to\End`, `\{\}`, `\own@rule`), true),
    (each("", `\label{e}`, `\nonumber\\\notag`, `\,\quad`, `\dots`, `\text{}`, `\Box`), false),
  )

  text = `\noindent` + formula.replace("X", content + each("", `\qedhere`)) + `\medskip`
  lines = [
    `\newenvironment{own}{\equation}{\endequation}` + stated("lemma", "a") + `\[\alpha`,
    each(proved(text), `\section{Proof of \ref{a}}` + text),
  ]

  expect unproved(lines).is_empty() == prints
}

test "a name may run through a formula, with dollar signs or without" {
  name = each(`$\Gamma$`, `\(\Gamma\)`) + "-Lemma"
  statements = `\newtheorem{kind}{$\Gamma$-Lemma}`
    + ["a", "b", "c"].map(label => stated("kind", label)).join("")
    + stated("theorem", "t")
  expect citations([statements, proved("\\ref\{a}--{name} \\ref\{c}")]).has("t>b@2")
  expect unproved([statements, proved("(of {name} \\ref\{a}) x")]) == ["b", "c", "t"]
}
