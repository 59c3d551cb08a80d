// What a title says that a proof proves.
import ./attach { left_by }
import ./helpers { citations, problems, proved, stated, titled_proof, unattached, unproved }

test "a title says what's proved, whatever came just before" {
  title = each(
    `Proof of Theorem~\ref{a}`,
    `of \autoref{a}`,
    `\textbf{Proof of \Cref{a}\ref{a1}}`,
    `Sketch of the proof of Thm.\ \ref{a1}`,
    `Proof of Theorem \ref{a} assuming Lemma \ref{c}`,
    `Proof of Theorem \ref{a} (Lemma \ref{c} version)`,
    `Proof of Theorem \ref{a}, (i) $\Rightarrow$ (ii)`,
    `Proof that Lemma \ref{c} implies Theorem \ref{a}`,
    `Proof by induction on $n$ of Theorem \ref{a}`,
    `Proof of the upper bound in Theorem \ref{a}`,
    `Proof of the main theorem`,
    `Proof of the theorem`,
  )

  expect left_by(titled_proof(title)) == "bc"
  expect left_by(proved(`(of Theorem~\ref{a}) Text.`)) == "bc"
}

test "a title proves what follows a word for a proof" {
  lead = each(
    "Proofs of",
    "Sketch for",
    "Sketch of proof of",
    "Deduction of",
    "Beweis von",
    "Preuve du",
    "Démonstration du",
    `D\'emonstration de la`,
    "A direct proof of",
    "Proof. Deduction of",
    "Step 2: proof of",
    "End of the proof of",
    "Completing the proof of",
    "Part 2 of the proof of",
    "Proof of the deduction rule in",
    "Proof of the extension of $f$ in",
    `Proof that Lemma \ref{c} implies the bound in`,
    `Proof: (i) $\Rightarrow$`,
  )

  expect left_by(titled_proof(lead + ` Theorem \ref{a}`)) == "bc"
}

test "a title proves what it only names, by any name that the statement has" {
  (name, left) = each(
    (each("", "Thm.", "the theorem", "Main Theorem") + ` \ref{t}`, "uzf"),
    (each("", "Technical Lemma", "Key Lemma") + ` \ref{u}`, "tzf"),
    (each("Covering", "Covering Lemma") + ` \ref{z}`, "tuf"),
    ("the Technical Lemma", "tzf"),
  )

  lines = [
    `\newtheorem{technical}{Technical Lemma}` + stated("theorem", "t") + stated("technical", "u"),
    `\begin{lemma}[Covering]\label{z}\end{lemma}` + stated("lemma", "f"),
    titled_proof(each("", "of ") + name),
  ]

  expect unproved(lines).join("") == left and problems(lines) == []
}

test "a heading that the paper declares names a subject as Theorem does" {
  (written, left) = each(
    (titled_proof(`Proof of Theorem~\ref{t} and Addendum~\ref{u}`), "c"),
    (titled_proof(`Proof of Theorem~\ref{t} and its addendum~\ref{u}`), "c"),
    (`\section{Proofs of Theorem~\ref{t} and Addendum~\ref{u}} x`, "c"),
    (titled_proof(`Proof (Addendum~\ref{u})`), "tc"),
    (titled_proof(`Proof of the Addendum`), "tc"),
    (`\section{Proof of the Addendum} x`, "tc"),
    (proved(`(of Addendum~\ref{u}) x`), "tc"),
    (`\section{Proof of the Riddle} x`, "tuc"),
  )

  statements = [stated("theorem", "t"), stated("extra", "u"), stated("lemma", "c")].join("")
  lines = [`\newtheorem{extra}{Addendum}`, statements, written]
  expect unproved(lines).join("") == left and citations(lines) == [] and problems(lines) == []
}

test "a title or an opening that names no subject leaves the proof where it is" {
  title = each(
    `Sketch`,
    `Proof of (i)`,
    `Proof of the base case`,
    `Proof using Theorem \ref{a}`,
    `Proof (in the spirit of Theorem \ref{a})`,
  )
  expect left_by(titled_proof(title)) == "ab"
  expect left_by(proved(`Of course Theorem \ref{a} applies.`)) == "ab"
}

test "one proof may prove several statements" {
  title = each(`Proof of \cref{a,b}`, `Proofs of Theorem \ref{a}(i) \& Corollary \ref{b}`)
  expect left_by(titled_proof(title)) == "c"
}

test "each subject of a joint proof may go by any name" {
  joiner = each(" and ", ", ", ` \& `, " as well as ", " and hence of the ", " and (ii) of ")
  name = each("Main Theorem", "main theorem", "Key Technical Lemma", "Zorn's Lemma", "Cors.")
  expect left_by(titled_proof(`Proof of Theorem~\ref{a}` + joiner + name + `~\ref{b}`)) == "c"
}

test "a joint title may say proof twice, or leave out its first of" {
  title = each(
    `Proof of Theorem \ref{a} and proof of its Corollary \ref{b}`,
    `Proof: Main Theorem \ref{a} and Covering Lemma \ref{b}`,
  )

  expect left_by(titled_proof(title)) == "c"
  expect left_by(proved(`(of the Main Theorem~\ref{a}) Text.`)) == "bc"
}

test "a joint proof's subjects may be links, or have a note in brackets" {
  title = each(
    `Proof of \thmref{a} and \thmref{b}`,
    `Proof of Theorem \ref{a} (upper bound) and Theorem \ref{b}`,
  )

  expect left_by(`\def\thmref#1{\hyperref[#1]{Theorem~\ref*{#1}}}` + titled_proof(title)) == "c"
}

test "a result that a title only remarks on is cited, and isn't proved" {
  remark = each(
    ", in the spirit of Corollary",
    ", adapting Corollary",
    ", Adapting Corollary",
    ", combining compactness and Corollary",
    " and a remark on Corollary",
    " and a corollary of Corollary",
    " and Applications of Corollary",
    " and why Corollary",
    " (using the bound (2) and Corollary",
  )

  written = titled_proof(`Proof of Theorem \ref{a}` + remark + ` \ref{b}`)
  expect left_by(written) == "bc"
  expect citations([stated("theorem", "a"), stated("corollary", "b"), written]) == ["a>b@3"]
}

test "a lemma that a step only applies still needs a proof" {
  step = titled_proof(`Step 2: applying Lemma \ref{a}`)
  expect unproved([stated("lemma", "a"), stated("theorem", "b"), proved(step)]) == ["a"]
}

test "a premise in a title is cited, and changes nothing about what's proved" {
  (title, left) = each(
    (`Proof of Theorem \ref{a}`, "bc"),
    ("Proof of the Main Theorem", "bc"),
    ("Proof of (ii)", "ab"),
    ("Sketch", "ab"),
    ("Step 2", "ab"),
  )

  premise = each(
    "using",
    "assuming",
    "applying",
    "Adapting",
    "admitting",
    "granting",
    "invoking",
    "which needs",
    "conditional on",
    "conditionally upon",
    "subject to",
    "relying on",
    "similar to",
    "reduction to",
    "reducing to",
  )

  written = titled_proof(title + each(" ", ", ", ": ") + premise + ` Corollary \ref{b}`)
  expect left_by(written) == left
  lines = [`\begin{theorem}[Main Theorem]\label{a}\end{theorem}`, stated("corollary", "b")]
  expect citations(lines + [stated("lemma", "c"), written])
    == [if left == "bc" { "a>b@4" } else { "c>b@4" }]
}

test "a word that could begin a premise may be a part of the subject" {
  part = each("conditional reduction", "reduction to primes")
  expect left_by(titled_proof("Proof of the {part} in Theorem \\ref\{a}")) == "bc"
}

// Titles that mention the lemma a, whose title is Zorn, and don't say that they prove it.
fn mentioning_title() -> Text {
  name = each(`Lemma \ref{a}`, `\cref{a}`)
  each(
    each("Application of ", "Apply ", "Checking ", "Step 2: ", "Example: ", "Why ") + name,
    each("Corollary of ", "A consequence of ", "of a variant of ", "(i) implies ") + name,
    each("Application of the proof of ", "Remark on the proof of ", "Copying the proof of ") + name,
    each("Sketch, in the spirit of ", "Proof sketch, recalling ", "Beweis mit ") + name,
    each("Proof of an application of ", "Proof of a corollary of ", "Proof: Apply ")
      + `Lemma \ref{a}`,
    each("Application", "Corollary") + " of " + each("the lemma", "Zorn"),
  )
}

const mentioned = `\begin{lemma}[Zorn]\label{a}\end{lemma}`

test "a title that only mentions a result is reported, and proves nothing" {
  lines = [mentioned, each("", stated("fact", "f")), titled_proof(mentioning_title())]
  expect unproved(lines) == ["a"] and problems(lines) == ["3: {unattached}"]
  expect citations(lines) == []
}

test "inside another proof, a title that only mentions a result heads a part of it" {
  step = titled_proof(mentioning_title(), "\n" + `\ref{f}`)
  whole = each(proved(step), `\section{Proof of \ref{t}}` + each("", `\subsection{Step}`) + step)
  lines = [mentioned + stated("fact", "f") + stated("theorem", "t"), whole]
  expect unproved(lines) == ["a"] and problems(lines) == []
  expect citations(lines).filter(citation => citation != "t>a@2") == ["t>f@3"]
}

test "a title that only mentions a result is reported in a section that's no proof" {
  heading = each(`\section{Proofs of \cref{a,t}}` + titled_proof(`of \ref{t}`), `\section{More}`)
  lines = [mentioned, stated("fact", "t"), heading, titled_proof(`Application of \ref{a}`)]
  expect unproved(lines) == ["a"] and problems(lines) == ["4: {unattached}"]
}
