// Each block but the first, as its parent's number, its form, its line and its references.
fn sketch(source: Str) -> List<Text> {
  read_paper("a.tex", source).blocks[1..].map(block => {
    form: Text = match block.form {
      :statement(heading, role) => "{prose.plain_text(heading)}/{role}"
      :demonstration => "proof"
      :section(depth) => "section{depth}"
    }

    names = prose.references(block.title + block.body).map(label => " {label.name}").join("")
    "{block.parent else 0}>{form}@{block.place.line}{names}"
  })
}

fn problems_in(source: Str) -> List<Text> {
  read_paper("a.tex", source).problems.map(problem => "{problem.place} {problem.fault.message()}")
}

fn source_of(lines: [Str]) -> Text { lines.join("\n") }

test "statements and proofs nest, and each keeps its own references" {
  source = source_of([
    `\begin{thm}[\ref{a}] \begin{itemize}\item \ref{b}\end{itemize} \end{thm}`,
    `\begin{proof} \ref{c}`,
    `\begin{claim*}\end{claim*} \begin{claimproof}\ref{d}\end{claimproof}`,
    `\ref{e} \end{proof} \ref{f}`,
  ])

  expect sketch(source)
    == ["0>Theorem/result@1 a b", "0>proof@2 c e", "2>Claim/result@3", "2>proof@3 d"]
  expect problems_in(source) == []
}

test "a section lasts until one that's no deeper, and a heading in a proof is text" {
  source = `\section{A}\subsection*{B}\section[c]{C}\begin{proof}\paragraph{\ref{a}}\end{proof}`
  expect sketch(source) == ["0>section2@1", "1>section3@1", "0>section2@1", "3>proof@1 a"]
}

test "only what's inside the document counts" {
  source = `\begin{lemma}\begin{document}\begin{conj}\end{conj}\end{document}\begin{proof}`
  expect sketch(source) == ["0>Conjecture/conjecture@1"] and problems_in(source) == []
}

test "a drawn derivation is no proof" { expect sketch(`\begin{prooftree}\end{prooftree}`) == [] }

test "environments that don't match are problems" {
  source =
    source_of([`\begin{proof}`, `\begin{lemma}`, `\end{proof}\end{thm}`, `\begin{proof}\ref{`])
  expect problems_in(source) == [
    `a.tex:2 \begin{lemma} is never closed`,
    `a.tex:3 \end{thm} has no \begin`,
    `a.tex:4 { is never closed`,
    `a.tex:4 \begin{proof} is never closed`,
  ]
}
