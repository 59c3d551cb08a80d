// Titles that say that one thing implies another.
import ./attach { left_by }
import ./helpers { citations, problems, proved, stated, titled_proof, unattached, unproved }

test "a title that says one result implies another needs a word for a proof" {
  statements = stated("lemma", "a") + stated("theorem", "b")
  implication = `Lemma \ref{a} implies Theorem \ref{b}`
  bare = [statements, titled_proof(implication)]
  expect unproved(bare) == ["a", "b"] and problems(bare) == ["2: {unattached}"]

  worded = [statements, titled_proof("Proof that {implication}")]
  expect unproved(worded) == ["a"] and citations(worded) == ["b>a@2"] and problems(worded) == []
}

// The premises p and q, and the theorem t. None has a proof yet, and p is the last before one.
const implied = `\begin{theorem}[Main Theorem]\label{t}\end{theorem}\label{elsewhere}`
  + `\begin{lemma}\label{q}\end{lemma}\begin{proposition}[Zorn]\label{p}\end{proposition}`

table Premise | text: Str                               | cited: Str {
  headed      | `Proposition \ref{p}`                   | "p"
  clever      | `\cref{p}`                              | "p"
  noted       | `Proposition \ref{p} (weak form)`       | "p"
  listed      | `Lemma \ref{q} and Proposition \ref{p}` | "qp"
  combined    | `Proposition \ref{p} together with Lemma \ref{q}` | "pq"
  chained     | `\cref{q} $\Rightarrow$ \cref{p}`       | "qp"
  worded      | "the proposition"                       | ""
  titled      | "Zorn"                                  | ""
}

table Conclusion | text: Str           | is_theorem: Bool {
  headed         | `Theorem \ref{t}`   | true
  clever         | `\cref{t}`          | true
  worded         | "the Main Theorem"  | true
  item           | "(i)"               | false
  vague          | "the upper bound"   | false
  unknown        | "Theorem 1.2"       | false
  equation       | `\eqref{elsewhere}` | false
}

test "a title proves its conclusion or nothing, and never its premise" {
  (premise, conclusion) = (each(Premise.all), each(Conclusion.all))
  arrows: List<Text> = ["implies", "imply", `$\Rightarrow$`, `\(\implies\)`, "⇒"]
  thin_arrows: List<Text> = [`$\to$`, `\(\rightarrow\)`, `$\longrightarrow$`, "→"]
  arrow = each(if conclusion.is_theorem { arrows + thin_arrows } else { arrows })
  lead = each("Proof that", "Proof of", "")
  lines = [implied, titled_proof("{lead} {premise.text} {arrow} {conclusion.text}")]
  if conclusion.is_theorem and lead != "" {
    expect unproved(lines) == ["q", "p"] and problems(lines) == []
    expect citations(lines) == premise.cited.char_list().map(label => "t>{label}@2")
  } else {
    expect unproved(lines) == ["t", "q", "p"] and problems(lines) == ["2: {unattached}"]
  }
}

test "a premise isn't proved even if the conclusion could be taken for it" {
  (title, left) = each(
    (`Proof that \cref{p} implies the proposition`, "tqp"),
    (`Proof that Zorn implies the proposition`, "tqp"),
    (`Proof that Proposition \ref{p} implies \cref{p,t}`, "qp"),
    (`Proof of \cref{t} $\Leftarrow$ \cref{p}`, "qp"),
    (`Proof of \cref{p} $\to$ part (i) of Theorem \ref{t}`, "qp"),
    (`Proof that Proposition \ref{p}(ii) implies (i)`, "tqp"),
    (`Proof of Proposition \ref{p}(ii) $\Rightarrow$ the bound`, "tqp"),
  )

  expect unproved([implied, titled_proof(title)]).join("") == left
  expect unproved([implied, proved(`(of \cref{p} $\Rightarrow$ \cref{t}) x`)]).has("p")
}

test "a heading or a part of a proof proves no premise" {
  section = [implied, `\section{Proof of \cref{p} $\to$ the Main Theorem} x`]
  expect unproved(section) == ["q", "p"] and citations(section) == ["t>p@2"]

  step = titled_proof(`Proof that \cref{p} implies ` + each("(i)", `\eqref{elsewhere}`))
  lines = [implied, each(`\section{Proof of \ref{t}}` + step, titled_proof(`of \ref{t}`, step))]
  expect unproved(lines) == ["q", "p"] and citations(lines) == ["t>p@2"] and problems(lines) == []
}

test "an arrow that only says which part is proved has no statement for a premise" {
  part = each(
    each(", ", ": ", " ", "") + each(`(i) $\Rightarrow$ (ii)`, `(P2) implies (P1)`, `(a)$\to$(b)`),
    each(` ($\Rightarrow$)`, ` $(\Leftarrow)$`, `, $\Rightarrow$ direction`, ` ($\to$)`),
    each(": compactness implies closedness", `: $\varepsilon\to 0$`, ` ($\alpha\to\infty$ case)`),
    each(` for $X \to Y$`, `, using that \ref{c} implies \ref{b}`),
    each(`: Lemma \ref{c} implies Theorem \ref{a}`, ": compactness implies the lemma"),
  )

  expect left_by(titled_proof(`Proof of Theorem \ref{a}` + part)) == "bc"
  expect left_by(titled_proof(each("", "Proof that ", "Proof of ") + "(i) implies (ii)")) == "ab"
}

test "a proof that one item of a statement implies another is a proof of that statement" {
  items = `\begin{theorem}` + each("", `\label{t}`) + `\item\label{i}\item\label{ii}\end{theorem}`
  title = `Proof of \ref{i} ` + each(`$\Rightarrow$`, `$\to$`) + ` \ref{ii}`
  expect unproved([items, stated("lemma", "a"), titled_proof(title)]) == ["a"]
}
