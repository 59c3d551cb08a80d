import ./helpers { citations, linked, problems, proved, stated, titled_proof, unattached, unproved }

test "a proof belongs to the result before it, past any remark" {
  between = each("", stated("remark", "r"), stated("conjecture", "c"), `\subsection{Idea}`)
  expect unproved([stated("theorem", "a"), stated("lemma", "b"), between, proved("x")]) == ["a"]
}

test "an example or a remark may have a proof of its own" {
  expect unproved([stated("theorem", "a"), stated("example", "e"), proved("x")]) == ["a"]
  expect citations([stated("theorem", "a"), proved("x"), stated("remark", "r"), proved(`\ref{a}`)])
    == ["r>a@4"]
}

test "a proof may be inside its statement" {
  expect unproved([stated("lemma", "a"), stated("lemma", "b", proved("x"))]) == ["a"]
}

test "a proof doesn't reach back past another result or into another section" {
  between = each(stated("lemma", "b") + proved("x"), `\section{Appendix}`)
  lines = [stated("theorem", "a"), between, proved("y")]
  expect unproved(lines) == ["a"] and problems(lines) == ["3: {unattached}"]
}

test "a nested proof with no statement is part of the proof around it" {
  lines = [stated("lemma", "a"), stated("lemma", "b"), proved(proved(`\ref{a}`))]
  expect citations(lines) == ["b>a@3"] and unproved(lines) == ["a"] and problems(lines) == []
}

// The results that are left unproved by a proof that comes straight after c.
pub fn left_by(written: Str) -> Text {
  unproved([
    `\begin{theorem}[Main Theorem]\label{a} \begin{enumerate}\item\label{a1}\end{enumerate}`,
    `\end{theorem}`,
    stated("corollary", "b"),
    stated("lemma", "c"),
    written,
  ]).join("")
}

test "a subject that can't be found isn't guessed at" {
  written = titled_proof(each(`Proof of Theorem 1.2`, `Proof of Lemma \ref{typo}`))
  expect left_by(written) == "abc"
  expect problems([stated("lemma", "c"), written]).has("2: {unattached}")
}

test "a deferred proof may come anywhere, and what its title uses is cited" {
  expect citations([
    titled_proof(`Proof of \ref{b}`, `\ref{a}`),
    stated("lemma", "a"),
    stated("lemma", "b"),
    `\appendix\section{Proofs}`,
    titled_proof(`Proof of Lemma \ref{a} from Lemma \ref{b}`),
  ]) == ["b>a@1", "a>b@5"]
}

test "a second proof, or the proof of another part, joins the one before it" {
  title = each("Second proof", "Proof of (ii)")
  lines = [stated("lemma", "a"), stated("lemma", "b"), proved("x"), titled_proof(title, `\ref{a}`)]
  expect citations(lines) == ["b>a@4"] and unproved(lines) == ["a"]
}

test "the proof of an informal claim isn't given to a claim elsewhere" {
  expect unproved([
    stated("claim", "a"),
    stated("lemma", "b"),
    proved(titled_proof("Proof of claim")),
  ]) == ["a"]
}

test "a class's proofof environment proves what its argument names" {
  expect left_by(`\begin{proofof}{Theorem \ref{a}} Text. \end{proofof}`) == "bc"
}

test "a proof that names a subject at its start never goes to the result before it" {
  form = each(
    `\begin{proofof}{NAME} x \end{proofof}`,
    `\begin{proof-of}{NAME} x \end{proof-of}`,
    `\begin{proofof}[NAME] x \end{proofof}`,
    `\begin{proof}{Proof of NAME.} x \end{proof}`,
    `\begin{proof} \label{p} (of NAME) x \end{proof}`,
    `\begin{proof}\label{p}[Proof of NAME] x \end{proof}`,
  )

  (name, left) = each((`Theorem~\ref{a}`, "bc"), (`\cref{b}`, "ac"), (`Lemma \ref{typo}`, "abc"))
  expect left_by(form.replace("NAME", name)) == left
}

test "the argument of proofof may be a label, or words" {
  (name, left) = each(("a", "bc"), ("the Main Theorem", "bc"), ("Theorem 1.2", "abc"))
  expect left_by(`\begin{proofof}{` + name + `} x \end{proofof}`) == left
}

test "what a paper's own proof environment prints first doesn't spoil its title" {
  opening = each(
    `\newenvironment{pf}[1][Proof]{\topsep6\p@\@plus6\p@\item[\itshape #1.]}{}\begin{pf}[NAME]`,
    `\newenvironment{pf}[1]{\vskip 2pt plus 0.5ex {\bf #1}}{}\begin{pf}{NAME}`,
  )

  name = each(`Theorem \ref{a}`, `of Theorem \ref{a}`, `Proof of Theorem \ref{a}`)
  expect left_by(opening.replace("NAME", name) + ` x \end{pf}`) == "bc"
  expect left_by(`\begin{proofof}{the bound in Theorem \ref{a}} x \end{proofof}`) == "bc"
}

fn sketch() -> Text {
  each(
    titled_proof(each("Proof sketch", "Sketch of proof", "Idea of the proof", "Proof (outline)")),
    titled_proof(`Proof of Theorem \ref{t} (sketch)`),
    `\begin{proofsketch} x \end{proofsketch}`,
    `\newenvironment{sk}{\begin{proof}[Sketch]}{\end{proof}}\begin{sk} x \end{sk}`,
  )
}

test "a proof after a sketch is a second proof, past anything but another result" {
  (between, subject) = each(
    (each("", "Details.", `\subsection{Details}`), "t"),
    (stated(each("remark", "definition", "conjecture"), "r"), "t"),
    (stated(each("lemma", "fact"), "r"), "r"),
  )

  full = each(proved(`\ref{a}`), titled_proof("Full proof", `\ref{a}`))
  lines = [stated("lemma", "a") + stated("theorem", "t"), sketch(), between, full]
  expect citations(lines) == ["{subject}>a@4"] and problems(lines) == []
  expect unproved(lines) == ["a"]
}

test "a proof after a deferred sketch goes to what was sketched" {
  statements = stated("theorem", "s") + stated("theorem", "t") + stated("lemma", "a")
  lines = [statements, titled_proof(`Sketch of \cref{s,t}`), proved(`\ref{a}`)]
  expect citations(lines) == ["s>a@3", "t>a@3"] and unproved(lines) == ["a"]
}

test "only one proof follows a sketch, and only in its section" {
  before = each(
    sketch() + each(proved("x"), stated("lemma", "a") + proved("x"), `\section{Next}`),
    titled_proof("Proof, following an idea of Euler"),
  )

  expect problems([stated("theorem", "t"), before, proved("y")]) == ["3: {unattached}"]
}

test "a full proof in a later section than its sketch may name its subject" {
  lines = [stated("theorem", "t"), sketch(), `\section{Next}`, titled_proof(`of \ref{t}`)]
  expect problems(lines) == [] and linked(lines).paper.proof_places()[0].size == 2
}

// Each way to print EMPTY if the argument #1 is empty, and GIVEN if it isn't.
fn emptiness_test() -> Text {
  each(
    each(`\ifx\relax#1\relax`, `\ifx&#1&`, `\ifx\\#1\\`, `\ifx#1\empty`, `\ifx\@empty#1`, `\if!#1!`)
      + ` EMPTY\else GIVEN\fi `,
    each(
      `\if\relax\detokenize{#1}\relax`,
      `\expandafter\ifx\expandafter\relax\detokenize{#1}\relax`,
    ) + ` EMPTY\else GIVEN\fi `,
    `\def\given{#1}`
      + each(`\ifx\given\@empty EMPTY\else GIVEN\fi `, `\ifdefempty\given{EMPTY}{GIVEN}`),
    `\ifthenelse{` + each(`\equal{#1}{}`, `\equal{}{#1}`, `\isempty{#1}`) + `}{EMPTY}{GIVEN}`,
    each(`\ifstrempty`, `\ifblank`, `\IfNoValueTF`, `\@ifempty`) + `{#1}{EMPTY}{GIVEN}`,
    each(`\IfValueTF{#1}`, `\notblank{#1}`, `\ifthenelse{\NOT\equal{#1}{}}`) + `{GIVEN}{EMPTY}`,
    each(`\IfValueT`, `\IfNoValueF`, `\@ifnotempty`) + `{#1}{GIVEN}\IfValueF{#1}{EMPTY}`,
    `\ifstrequal{#1}{}{EMPTY}{GIVEN}`,
  )
}

test "a proof is attached by the title that its environment prints" {
  (name, definition, if_empty, if_given) = each(
    ("proof", `\renewenvironment{proof}[1][]{\textit{ProofTEST.}}{\qed}`, "", `{ of #1}`),
    ("pf", `\NewDocumentEnvironment{pf}{o}{TEST.}{}`, "Proof", "Proof of #1"),
    ("pf", `\def\head#1{ProofTEST.}\newenvironment{pf}[1][]{\head{#1}}{}`, "", "~of #1"),
    (
      "demo",
      `\newenvironment{demo}[1][]{TEST}{\end{proof}}`,
      `\begin{proof}`,
      `\begin{proof}[Proof of #1]`,
    ),
  )

  code = emptiness_test().replace("EMPTY", if_empty).replace("GIVEN", if_given)
  (title, cited) = each(
    (each("", "[]"), "r>c@4"),
    (each(`[Theorem \ref{a}]`, `[\cref{a}]`, "[the Main Theorem]", `[\main]`), "a>c@4"),
    (`[the bound in Theorem \ref{a}]`, "a>c@4"),
  )

  lines = [
    definition.replace("TEST", code) + `\def\main{Theorem \ref{a}}`,
    `\begin{theorem}[Main Theorem]\label{a}\end{theorem}` + stated("lemma", "c"),
    `\proof x\endproof` + stated("remark", "r"),
    "\\begin\{{name}}{title}By \\ref\{c}.\\end\{{name}}",
  ]

  expect citations(lines) == [cited] and problems(lines) == []
}

test "a test of whether a command is defined isn't taken for one of emptiness" {
  definition = `\def\use#1{\ifx#1\relax\ref{a}\else\ref{b}\fi}\newenvironment{n}{\use\x}{}`
  statements = stated("lemma", "a") + stated("lemma", "b") + stated("lemma", "c")
  expect citations([definition + statements, proved(`\begin{n}\end{n}`)]) == ["c>a@2", "c>b@2"]
}
