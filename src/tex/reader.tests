// The outline that the reader builds. The helpers also serve the other tests in this folder.
import ../helpers { document_of, problems, unattached }

// Each block but the first, as its parent's number, its form, its line and its references.
pub fn blocks_of(source: Str) -> List<Text> {
  document_of(source).blocks[1..].map(block => {
    form: Text = match block.form {
      :statement(role) => "{prose.plain_text(block.heading)}/{role}"
      :repeat(original) => "repeat{original}"
      :demonstration => "proof"
      :section(:ordinary(depth)) => "section{depth}"
      :section(thanks) => "{thanks.name}"
    }

    names = prose.references(block.title + block.body).map(label => " {label.name}").join("")
    "{block.parent else 0}>{form}@{block.place.line}{names}"
  })
}

// Every reference in a paper, with its place.
pub fn references_in(source: Str, others: [(Str, Str)] = []) -> List<Text> {
  document = document_of(`\section{A}` + source, others)
  expect document.problems == []
  document.blocks
    .flat_map(block => prose.references(block.title + block.body))
    .map(label => { "{label.name} {label.place}" })
}

// Each way to offer a choice that the checker can't decide, with the two sides in each order.
pub fn either_way(one: Str, other: Str) -> Text {
  choice = each(
    `\ifnum\version=1 FIRST\else SECOND\fi `,
    `SECOND\ifdefined\arxiv FIRST\fi `,
    `\ifthenelse{\equal{\version}{full}}{FIRST}{SECOND}`,
    "\\iftoggle\{full}\n  \{FIRST}\n  \{SECOND}",
    `\ifdef\arxiv{FIRST}{SECOND}`,
    `\@ifundefined{arxiv}{FIRST}{SECOND}`,
    `\IfFileExists{arxiv}{FIRST}{SECOND}`,
    `\DeclareOption{full}{FIRST}\DeclareOption{short}{SECOND}`,
  )

  (first, second) = each((one, other), (other, one))
  choice.replace("FIRST", first).replace("SECOND", second)
}

pub const switched = `\iffull\ref{a}\else\ref{b}\fi`

pub table Grouping | opener: Str      | closer: Str    | is_sure: Bool {
  braces           | `x{`             | `}`            | true
  commands         | `\begingroup `   | `\endgroup `   | true
  implicit         | `\bgroup `       | `\egroup `     | true
  environment      | `\begin{center}` | `\end{center}` | true
  statement        | `\begin{lemma}`  | `\end{lemma}`  | true
  proof_block      | `\begin{proof}`  | `\end{proof}`  | true
  own              | `\begin{own}`    | `\end{own}`    | true
  argument         | `\footnote[1]{`  | `}`            | false
}

test "statements and proofs nest, and each keeps its own references" {
  source = [
    `\begin{thm}[\ref{a}] \begin{itemize}\item \ref{b}\end{itemize} \end{thm}`,
    `\begin{proof} \ref{c}`,
    `\begin{claim*}\end{claim*} \begin{claimproof}\ref{d}\end{claimproof}`,
    `\ref{e} \end{proof} \ref{f} \label{c}\label{d}\label{e}`,
  ].join("\n")

  expect blocks_of(source)
    == ["0>Theorem/result@1 a b", "0>proof@2 c e", "2>Claim/result@3", "2>proof@3 d"]
  expect problems([source]) == []
}

test "a section lasts until one that's no deeper, and a heading in a proof is text" {
  source = `\section{A}\subsection*{B}\section[c]{C}\begin{proof}\paragraph{\ref{a}}\end{proof}`
  expect blocks_of(source) == ["0>section2@1", "1>section3@1", "0>section2@1", "3>proof@1 a"]
}

test "environments that don't match are problems" {
  source =
    [`\begin{proof}`, `\begin{lemma}`, `\end{proof}\end{thm}`, `\begin{proof}\ref{`].join("\n")
  expect problems([source]) == [
    `2: \begin{lemma} is never closed`,
    `3: \end{thm} has no \begin`,
    `4: { is never closed`,
    `4: \begin{proof} is never closed`,
    "1: {unattached}",
    "4: {unattached}",
  ]
}

test "a reference that a macro makes is placed where the macro is used" {
  macros = `\def\dir{p}\def\key{t}\def\both{\ref{a}\ref{b}}\newcommand{\see}[2]{#1 \ref{\key:#2}}`
  source = [`\input{m}`, `\both`, `\see{`, `\ref{c}}{d}`, `\input{\dir/n}`].join("\n")
  expect references_in(source, [("m.tex", macros), ("p/n.tex", `\see{}e`)])
    == ["a a.tex:2", "b a.tex:2", "c a.tex:4", "t:d a.tex:3", "t:e p/n.tex:1"]
}
