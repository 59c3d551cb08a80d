import ./helpers { citations, linked, problems, proved, stated, titled_proof, unattached, unproved }

test "a proof belongs to the result before it, past any remark" {
  between = each("", stated("remark", "r"), stated("conjecture", "c"), `\subsection{Idea}`)
  expect unproved([stated("theorem", "a"), stated("lemma", "b"), between, proved("x")]) == ["a"]
}

test "an example or a remark may have a proof of its own" {
  expect unproved([stated("theorem", "a"), stated("example", "e"), proved("x")]) == ["a"]
  expect citations([stated("theorem", "a"), proved("x"), stated("remark", "r"), proved(`\ref{a}`)])
    == ["r>a@4"]
}

test "a proof may be inside its statement" {
  expect unproved([stated("lemma", "a"), stated("lemma", "b", proved("x"))]) == ["a"]
}

test "a proof doesn't reach back past another result or into another section" {
  between = each(stated("lemma", "b") + proved("x"), `\section{Appendix}`)
  lines = [stated("theorem", "a"), between, proved("y")]
  expect unproved(lines) == ["a"] and problems(lines) == ["3: {unattached}"]
}

test "a nested proof with no statement is part of the proof around it" {
  lines = [stated("lemma", "a"), stated("lemma", "b"), proved(proved(`\ref{a}`))]
  expect citations(lines) == ["b>a@3"] and unproved(lines) == ["a"] and problems(lines) == []
}

// The results that are left unproved by a proof that comes straight after c.
fn left_by(written: Str) -> Text {
  unproved([
    `\begin{theorem}[Main Theorem]\label{a} \begin{enumerate}\item\label{a1}\end{enumerate}`,
    `\end{theorem}`,
    stated("corollary", "b"),
    stated("lemma", "c"),
    written,
  ]).join("")
}

test "a title says what's proved, whatever came just before" {
  title = each(
    `Proof of Theorem~\ref{a}`,
    `of \autoref{a}`,
    `\textbf{Proof of \Cref{a}\ref{a1}}`,
    `Sketch of the proof of Thm.\ \ref{a1}`,
    `Proof of Theorem \ref{a} assuming Lemma \ref{c}`,
    `Proof of Theorem \ref{a} (Lemma \ref{c} version)`,
    `Proof of Theorem \ref{a}, (i) $\Rightarrow$ (ii)`,
    `Proof that Lemma \ref{c} implies Theorem \ref{a}`,
    `Proof by induction on $n$ of Theorem \ref{a}`,
    `Proof of the upper bound in Theorem \ref{a}`,
    `Proof of the main theorem`,
    `Proof of the theorem`,
  )

  expect left_by(titled_proof(title)) == "bc"
  expect left_by(proved(`(of Theorem~\ref{a}) Text.`)) == "bc"
}

test "one proof may prove several statements" {
  title = each(`Proof of \cref{a,b}`, `Proofs of Theorem \ref{a}(i) \& Corollary \ref{b}`)
  expect left_by(titled_proof(title)) == "c"
}

test "each subject of a joint proof may go by any name" {
  joiner = each(" and ", ", ", ` \& `, " as well as ", " and hence of the ", " and (ii) of ")
  name = each("Main Theorem", "main theorem", "Key Technical Lemma", "Zorn's Lemma", "Cors.")
  expect left_by(titled_proof(`Proof of Theorem~\ref{a}` + joiner + name + `~\ref{b}`)) == "c"
}

test "a joint title may say proof twice, or leave out its first of" {
  title = each(
    `Proof of Theorem \ref{a} and proof of its Corollary \ref{b}`,
    `Proof: Main Theorem \ref{a} and Covering Lemma \ref{b}`,
  )

  expect left_by(titled_proof(title)) == "c"
  expect left_by(proved(`(of the Main Theorem~\ref{a}) Text.`)) == "bc"
}

test "a result that a title only remarks on is cited, and isn't proved" {
  remark = each(
    ", in the spirit of Corollary",
    ", adapting Corollary",
    ", Adapting Corollary",
    ", combining compactness and Corollary",
    " and a remark on Corollary",
    " and a corollary of Corollary",
    " and Applications of Corollary",
    " and why Corollary",
    " (using the bound (2) and Corollary",
  )

  written = titled_proof(`Proof of Theorem \ref{a}` + remark + ` \ref{b}`)
  expect left_by(written) == "bc"
  expect citations([stated("theorem", "a"), stated("corollary", "b"), written]) == ["a>b@3"]
}

test "a heading that the paper declares names a subject as Theorem does" {
  (written, left) = each(
    (titled_proof(`Proof of Theorem~\ref{t} and Addendum~\ref{u}`), "c"),
    (titled_proof(`Proof of Theorem~\ref{t} and its addendum~\ref{u}`), "c"),
    (`\section{Proofs of Theorem~\ref{t} and Addendum~\ref{u}} x`, "c"),
    (titled_proof(`Proof (Addendum~\ref{u})`), "tc"),
    (titled_proof(`Proof of the Addendum`), "tc"),
    (`\section{Proof of the Addendum} x`, "tc"),
    (proved(`(of Addendum~\ref{u}) x`), "tc"),
    (`\section{Proof of the Riddle} x`, "tuc"),
  )

  statements = [stated("theorem", "t"), stated("extra", "u"), stated("lemma", "c")].join("")
  lines = [`\newtheorem{extra}{Addendum}`, statements, written]
  expect unproved(lines).join("") == left and citations(lines) == [] and problems(lines) == []
}

test "a title or an opening that names no subject leaves the proof where it is" {
  title = each(
    `Sketch`,
    `Proof of (i)`,
    `Proof of the base case`,
    `Proof using Theorem \ref{a}`,
    `Proof (in the spirit of Theorem \ref{a})`,
  )
  expect left_by(titled_proof(title)) == "ab"
  expect left_by(proved(`Of course Theorem \ref{a} applies.`)) == "ab"
}

test "a subject that can't be found isn't guessed at" {
  written = titled_proof(each(`Proof of Theorem 1.2`, `Proof of Lemma \ref{typo}`))
  expect left_by(written) == "abc"
  expect problems([stated("lemma", "c"), written]).has("2: {unattached}")
}

test "a deferred proof may come anywhere, and what its title uses is cited" {
  expect citations([
    titled_proof(`Proof of \ref{b}`, `\ref{a}`),
    stated("lemma", "a"),
    stated("lemma", "b"),
    `\appendix\section{Proofs}`,
    titled_proof(`Proof of Lemma \ref{a} from Lemma \ref{b}`),
  ]) == ["b>a@1", "a>b@5"]
}

test "a second proof, or the proof of another part, joins the one before it" {
  title = each("Second proof", "Proof of (ii)")
  lines = [stated("lemma", "a"), stated("lemma", "b"), proved("x"), titled_proof(title, `\ref{a}`)]
  expect citations(lines) == ["b>a@4"] and unproved(lines) == ["a"]
}

test "the proof of an informal claim isn't given to a claim elsewhere" {
  expect unproved([
    stated("claim", "a"),
    stated("lemma", "b"),
    proved(titled_proof("Proof of claim")),
  ]) == ["a"]
}

test "a lemma that a step only applies still needs a proof" {
  step = titled_proof(`Step 2: applying Lemma \ref{a}`)
  expect unproved([stated("lemma", "a"), stated("theorem", "b"), proved(step)]) == ["a"]
}

test "a premise in a title is cited, and changes nothing about what's proved" {
  (title, left) = each(
    (`Proof of Theorem \ref{a}`, "bc"),
    ("Proof of the Main Theorem", "bc"),
    ("Proof of (ii)", "ab"),
    ("Sketch", "ab"),
    ("Step 2", "ab"),
  )

  premise = each(
    "using",
    "assuming",
    "applying",
    "Adapting",
    "admitting",
    "granting",
    "invoking",
    "which needs",
    "conditional on",
    "conditionally upon",
    "subject to",
    "relying on",
    "similar to",
    "reduction to",
    "reducing to",
  )

  written = titled_proof(title + each(" ", ", ", ": ") + premise + ` Corollary \ref{b}`)
  expect left_by(written) == left
  lines = [`\begin{theorem}[Main Theorem]\label{a}\end{theorem}`, stated("corollary", "b")]
  expect citations(lines + [stated("lemma", "c"), written])
    == [if left == "bc" { "a>b@4" } else { "c>b@4" }]
}

test "a word that could begin a premise may be a part of the subject" {
  part = each("conditional reduction", "reduction to primes")
  expect left_by(titled_proof("Proof of the {part} in Theorem \\ref\{a}")) == "bc"
}

test "a joint proof's subjects may be links, or have a note in brackets" {
  title = each(
    `Proof of \thmref{a} and \thmref{b}`,
    `Proof of Theorem \ref{a} (upper bound) and Theorem \ref{b}`,
  )

  expect left_by(`\def\thmref#1{\hyperref[#1]{Theorem~\ref*{#1}}}` + titled_proof(title)) == "c"
}

test "a class's proofof environment proves what its argument names" {
  expect left_by(`\begin{proofof}{Theorem \ref{a}} Text. \end{proofof}`) == "bc"
}

test "a proof that names a subject at its start never goes to the result before it" {
  form = each(
    `\begin{proofof}{NAME} x \end{proofof}`,
    `\begin{proof-of}{NAME} x \end{proof-of}`,
    `\begin{proofof}[NAME] x \end{proofof}`,
    `\begin{proof}{Proof of NAME.} x \end{proof}`,
    `\begin{proof} \label{p} (of NAME) x \end{proof}`,
    `\begin{proof}\label{p}[Proof of NAME] x \end{proof}`,
  )

  (name, left) = each((`Theorem~\ref{a}`, "bc"), (`\cref{b}`, "ac"), (`Lemma \ref{typo}`, "abc"))
  expect left_by(form.replace("NAME", name)) == left
}

test "the argument of proofof may be a label, or words" {
  (name, left) = each(("a", "bc"), ("the Main Theorem", "bc"), ("Theorem 1.2", "abc"))
  expect left_by(`\begin{proofof}{` + name + `} x \end{proofof}`) == left
}

test "a title proves what follows a word for a proof" {
  lead = each(
    "Proofs of",
    "Sketch for",
    "Sketch of proof of",
    "Deduction of",
    "Beweis von",
    "Preuve du",
    "Démonstration du",
    `D\'emonstration de la`,
    "A direct proof of",
    "Proof. Deduction of",
    "Step 2: proof of",
    "End of the proof of",
    "Completing the proof of",
    "Part 2 of the proof of",
    "Proof of the deduction rule in",
    "Proof of the extension of $f$ in",
    `Proof that Lemma \ref{c} implies the bound in`,
    `Proof: (i) $\Rightarrow$`,
  )

  expect left_by(titled_proof(lead + ` Theorem \ref{a}`)) == "bc"
}

test "a title proves what it only names, by any name that the statement has" {
  (name, left) = each(
    (each("", "Thm.", "the theorem", "Main Theorem") + ` \ref{t}`, "uzf"),
    (each("", "Technical Lemma", "Key Lemma") + ` \ref{u}`, "tzf"),
    (each("Covering", "Covering Lemma") + ` \ref{z}`, "tuf"),
    ("the Technical Lemma", "tzf"),
  )

  lines = [
    `\newtheorem{technical}{Technical Lemma}` + stated("theorem", "t") + stated("technical", "u"),
    `\begin{lemma}[Covering]\label{z}\end{lemma}` + stated("lemma", "f"),
    titled_proof(each("", "of ") + name),
  ]

  expect unproved(lines).join("") == left and problems(lines) == []
}

// Titles that mention the lemma a, whose title is Zorn, and don't say that they prove it.
fn mentioning_title() -> Text {
  name = each(`Lemma \ref{a}`, `\cref{a}`)
  each(
    each("Application of ", "Apply ", "Checking ", "Step 2: ", "Example: ", "Why ") + name,
    each("Corollary of ", "A consequence of ", "of a variant of ", "(i) implies ") + name,
    each("Application of the proof of ", "Remark on the proof of ", "Copying the proof of ") + name,
    each("Sketch, in the spirit of ", "Proof sketch, recalling ", "Beweis mit ") + name,
    each("Proof of an application of ", "Proof of a corollary of ", "Proof: Apply ")
      + `Lemma \ref{a}`,
    each("Application", "Corollary") + " of " + each("the lemma", "Zorn"),
  )
}

const mentioned = `\begin{lemma}[Zorn]\label{a}\end{lemma}`

test "a title that only mentions a result is reported, and proves nothing" {
  lines = [mentioned, each("", stated("fact", "f")), titled_proof(mentioning_title())]
  expect unproved(lines) == ["a"] and problems(lines) == ["3: {unattached}"]
  expect citations(lines) == []
}

test "a title that says one result implies another needs a word for a proof" {
  statements = stated("lemma", "a") + stated("theorem", "b")
  implication = `Lemma \ref{a} implies Theorem \ref{b}`
  bare = [statements, titled_proof(implication)]
  expect unproved(bare) == ["a", "b"] and problems(bare) == ["2: {unattached}"]

  worded = [statements, titled_proof("Proof that {implication}")]
  expect unproved(worded) == ["a"] and citations(worded) == ["b>a@2"] and problems(worded) == []
}

test "inside another proof, a title that only mentions a result heads a part of it" {
  step = titled_proof(mentioning_title(), "\n" + `\ref{f}`)
  whole = each(proved(step), `\section{Proof of \ref{t}}` + each("", `\subsection{Step}`) + step)
  lines = [mentioned + stated("fact", "f") + stated("theorem", "t"), whole]
  expect unproved(lines) == ["a"] and problems(lines) == []
  expect citations(lines).filter(citation => citation != "t>a@2") == ["t>f@3"]
}

test "a title that only mentions a result is reported in a section that's no proof" {
  heading = each(`\section{Proofs of \cref{a,t}}` + titled_proof(`of \ref{t}`), `\section{More}`)
  lines = [mentioned, stated("fact", "t"), heading, titled_proof(`Application of \ref{a}`)]
  expect unproved(lines) == ["a"] and problems(lines) == ["4: {unattached}"]
}

test "what a paper's own proof environment prints first doesn't spoil its title" {
  opening = each(
    `\newenvironment{pf}[1][Proof]{\topsep6\p@\@plus6\p@\item[\itshape #1.]}{}\begin{pf}[NAME]`,
    `\newenvironment{pf}[1]{\vskip 2pt plus 0.5ex {\bf #1}}{}\begin{pf}{NAME}`,
  )

  name = each(`Theorem \ref{a}`, `of Theorem \ref{a}`, `Proof of Theorem \ref{a}`)
  expect left_by(opening.replace("NAME", name) + ` x \end{pf}`) == "bc"
  expect left_by(`\begin{proofof}{the bound in Theorem \ref{a}} x \end{proofof}`) == "bc"
}

fn sketch() -> Text {
  each(
    titled_proof(each("Proof sketch", "Sketch of proof", "Idea of the proof", "Proof (outline)")),
    titled_proof(`Proof of Theorem \ref{t} (sketch)`),
    `\begin{proofsketch} x \end{proofsketch}`,
    `\newenvironment{sk}{\begin{proof}[Sketch]}{\end{proof}}\begin{sk} x \end{sk}`,
  )
}

test "a proof after a sketch is a second proof, past anything but another result" {
  (between, subject) = each(
    (each("", "Details.", `\subsection{Details}`), "t"),
    (stated(each("remark", "definition", "conjecture"), "r"), "t"),
    (stated(each("lemma", "fact"), "r"), "r"),
  )

  full = each(proved(`\ref{a}`), titled_proof("Full proof", `\ref{a}`))
  lines = [stated("lemma", "a") + stated("theorem", "t"), sketch(), between, full]
  expect citations(lines) == ["{subject}>a@4"] and problems(lines) == []
  expect unproved(lines) == ["a"]
}

test "a proof after a deferred sketch goes to what was sketched" {
  statements = stated("theorem", "s") + stated("theorem", "t") + stated("lemma", "a")
  lines = [statements, titled_proof(`Sketch of \cref{s,t}`), proved(`\ref{a}`)]
  expect citations(lines) == ["s>a@3", "t>a@3"] and unproved(lines) == ["a"]
}

test "only one proof follows a sketch, and only in its section" {
  before = each(
    sketch() + each(proved("x"), stated("lemma", "a") + proved("x"), `\section{Next}`),
    titled_proof("Proof, following an idea of Euler"),
  )

  expect problems([stated("theorem", "t"), before, proved("y")]) == ["3: {unattached}"]
}

test "a full proof in a later section than its sketch may name its subject" {
  lines = [stated("theorem", "t"), sketch(), `\section{Next}`, titled_proof(`of \ref{t}`)]
  expect problems(lines) == [] and linked(lines).paper.proof_places()[0].size == 2
}

// The premises p and q, and the theorem t. None has a proof yet, and p is the last before one.
const implied = `\begin{theorem}[Main Theorem]\label{t}\end{theorem}\label{elsewhere}`
  + `\begin{lemma}\label{q}\end{lemma}\begin{proposition}[Zorn]\label{p}\end{proposition}`

table Premise | text: Str                               | cited: Str {
  headed      | `Proposition \ref{p}`                   | "p"
  clever      | `\cref{p}`                              | "p"
  noted       | `Proposition \ref{p} (weak form)`       | "p"
  listed      | `Lemma \ref{q} and Proposition \ref{p}` | "qp"
  combined    | `Proposition \ref{p} together with Lemma \ref{q}` | "pq"
  chained     | `\cref{q} $\Rightarrow$ \cref{p}`       | "qp"
  worded      | "the proposition"                       | ""
  titled      | "Zorn"                                  | ""
}

table Conclusion | text: Str           | is_theorem: Bool {
  headed         | `Theorem \ref{t}`   | true
  clever         | `\cref{t}`          | true
  worded         | "the Main Theorem"  | true
  item           | "(i)"               | false
  vague          | "the upper bound"   | false
  unknown        | "Theorem 1.2"       | false
  equation       | `\eqref{elsewhere}` | false
}

test "a title proves its conclusion or nothing, and never its premise" {
  (premise, conclusion) = (each(Premise.all), each(Conclusion.all))
  arrows: List<Text> = ["implies", "imply", `$\Rightarrow$`, `\(\implies\)`, "⇒"]
  thin_arrows: List<Text> = [`$\to$`, `\(\rightarrow\)`, `$\longrightarrow$`, "→"]
  arrow = each(if conclusion.is_theorem { arrows + thin_arrows } else { arrows })
  lead = each("Proof that", "Proof of", "")
  lines = [implied, titled_proof("{lead} {premise.text} {arrow} {conclusion.text}")]
  if conclusion.is_theorem and lead != "" {
    expect unproved(lines) == ["q", "p"] and problems(lines) == []
    expect citations(lines) == premise.cited.char_list().map(label => "t>{label}@2")
  } else {
    expect unproved(lines) == ["t", "q", "p"] and problems(lines) == ["2: {unattached}"]
  }
}

test "a premise isn't proved even if the conclusion could be taken for it" {
  (title, left) = each(
    (`Proof that \cref{p} implies the proposition`, "tqp"),
    (`Proof that Zorn implies the proposition`, "tqp"),
    (`Proof that Proposition \ref{p} implies \cref{p,t}`, "qp"),
    (`Proof of \cref{t} $\Leftarrow$ \cref{p}`, "qp"),
    (`Proof of \cref{p} $\to$ part (i) of Theorem \ref{t}`, "qp"),
    (`Proof that Proposition \ref{p}(ii) implies (i)`, "tqp"),
    (`Proof of Proposition \ref{p}(ii) $\Rightarrow$ the bound`, "tqp"),
  )

  expect unproved([implied, titled_proof(title)]).join("") == left
  expect unproved([implied, proved(`(of \cref{p} $\Rightarrow$ \cref{t}) x`)]).has("p")
}

test "a heading or a part of a proof proves no premise" {
  section = [implied, `\section{Proof of \cref{p} $\to$ the Main Theorem} x`]
  expect unproved(section) == ["q", "p"] and citations(section) == ["t>p@2"]

  step = titled_proof(`Proof that \cref{p} implies ` + each("(i)", `\eqref{elsewhere}`))
  lines = [implied, each(`\section{Proof of \ref{t}}` + step, titled_proof(`of \ref{t}`, step))]
  expect unproved(lines) == ["q", "p"] and citations(lines) == ["t>p@2"] and problems(lines) == []
}

test "an arrow that only says which part is proved has no statement for a premise" {
  part = each(
    each(", ", ": ", " ", "") + each(`(i) $\Rightarrow$ (ii)`, `(P2) implies (P1)`, `(a)$\to$(b)`),
    each(` ($\Rightarrow$)`, ` $(\Leftarrow)$`, `, $\Rightarrow$ direction`, ` ($\to$)`),
    each(": compactness implies closedness", `: $\varepsilon\to 0$`, ` ($\alpha\to\infty$ case)`),
    each(` for $X \to Y$`, `, using that \ref{c} implies \ref{b}`),
    each(`: Lemma \ref{c} implies Theorem \ref{a}`, ": compactness implies the lemma"),
  )

  expect left_by(titled_proof(`Proof of Theorem \ref{a}` + part)) == "bc"
  expect left_by(titled_proof(each("", "Proof that ", "Proof of ") + "(i) implies (ii)")) == "ab"
}

test "a proof that one item of a statement implies another is a proof of that statement" {
  items = `\begin{theorem}` + each("", `\label{t}`) + `\item\label{i}\item\label{ii}\end{theorem}`
  title = `Proof of \ref{i} ` + each(`$\Rightarrow$`, `$\to$`) + ` \ref{ii}`
  expect unproved([items, stated("lemma", "a"), titled_proof(title)]) == ["a"]
}

// Each way to print EMPTY if the argument #1 is empty, and GIVEN if it isn't.
fn emptiness_test() -> Text {
  each(
    each(`\ifx\relax#1\relax`, `\ifx&#1&`, `\ifx\\#1\\`, `\ifx#1\empty`, `\ifx\@empty#1`, `\if!#1!`)
      + ` EMPTY\else GIVEN\fi `,
    each(
      `\if\relax\detokenize{#1}\relax`,
      `\expandafter\ifx\expandafter\relax\detokenize{#1}\relax`,
    ) + ` EMPTY\else GIVEN\fi `,
    `\def\given{#1}`
      + each(`\ifx\given\@empty EMPTY\else GIVEN\fi `, `\ifdefempty\given{EMPTY}{GIVEN}`),
    `\ifthenelse{` + each(`\equal{#1}{}`, `\equal{}{#1}`, `\isempty{#1}`) + `}{EMPTY}{GIVEN}`,
    each(`\ifstrempty`, `\ifblank`, `\IfNoValueTF`, `\@ifempty`) + `{#1}{EMPTY}{GIVEN}`,
    each(`\IfValueTF{#1}`, `\notblank{#1}`, `\ifthenelse{\NOT\equal{#1}{}}`) + `{GIVEN}{EMPTY}`,
    each(`\IfValueT`, `\IfNoValueF`, `\@ifnotempty`) + `{#1}{GIVEN}\IfValueF{#1}{EMPTY}`,
    `\ifstrequal{#1}{}{EMPTY}{GIVEN}`,
  )
}

test "a proof is attached by the title that its environment prints" {
  (name, definition, if_empty, if_given) = each(
    ("proof", `\renewenvironment{proof}[1][]{\textit{ProofTEST.}}{\qed}`, "", `{ of #1}`),
    ("pf", `\NewDocumentEnvironment{pf}{o}{TEST.}{}`, "Proof", "Proof of #1"),
    ("pf", `\def\head#1{ProofTEST.}\newenvironment{pf}[1][]{\head{#1}}{}`, "", "~of #1"),
    (
      "demo",
      `\newenvironment{demo}[1][]{TEST}{\end{proof}}`,
      `\begin{proof}`,
      `\begin{proof}[Proof of #1]`,
    ),
  )

  code = emptiness_test().replace("EMPTY", if_empty).replace("GIVEN", if_given)
  (title, cited) = each(
    (each("", "[]"), "r>c@4"),
    (each(`[Theorem \ref{a}]`, `[\cref{a}]`, "[the Main Theorem]", `[\main]`), "a>c@4"),
    (`[the bound in Theorem \ref{a}]`, "a>c@4"),
  )

  lines = [
    definition.replace("TEST", code) + `\def\main{Theorem \ref{a}}`,
    `\begin{theorem}[Main Theorem]\label{a}\end{theorem}` + stated("lemma", "c"),
    `\proof x\endproof` + stated("remark", "r"),
    "\\begin\{{name}}{title}By \\ref\{c}.\\end\{{name}}",
  ]

  expect citations(lines) == [cited] and problems(lines) == []
}

test "a test of whether a command is defined isn't taken for one of emptiness" {
  definition = `\def\use#1{\ifx#1\relax\ref{a}\else\ref{b}\fi}\newenvironment{n}{\use\x}{}`
  statements = stated("lemma", "a") + stated("lemma", "b") + stated("lemma", "c")
  expect citations([definition + statements, proved(`\begin{n}\end{n}`)]) == ["c>a@2", "c>b@2"]
}
