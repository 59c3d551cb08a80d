import ./helpers { citations, problems, proved, reliant, stated, titled_proof, unproved }

test "only a reference inside a proof is a dependency" {
  expect citations([
    stated("lemma", "a", `Compare \ref{b}.`),
    proved("Clear."),
    `Next, \ref{a} gives \ref{b}.`,
    stated("theorem", "b", `This extends \ref{a}.`),
    proved(`We show \ref{b} by \ref{a}. % and \ref{c}` + "\n"),
  ]) == ["b>a@5"]
}

test "a reference in the note of a citation counts" {
  body = each(`\cite[as in \ref{a}]{x}`, `\citep*[see][with \ref{a}]{x}`)
  expect citations([stated("lemma", "a"), stated("lemma", "b"), proved(body)]) == ["b>a@3"]
}

test "a label inside a statement stands for it, and one elsewhere stands for no result" {
  lines = [
    `\section{One}\label{s}`,
    stated("lemma", "a", `\begin{equation}\label{in-statement}\end{equation}`),
    proved(`\begin{equation}\label{in-proof}\end{equation}`),
    stated("lemma", "b"),
    proved(`\ref{s} \eqref{in-proof}` + "\n" + `\eqref{in-statement}`),
  ]

  expect citations(lines) == ["b>a@6"] and problems(lines) == []
}

test "a reference in a nested proof counts for the proof around it too" {
  expect citations([
    stated("lemma", "a"),
    stated("theorem", "b"),
    `\begin{proof}`,
    stated("claim", "c"),
    proved(`As in \ref{b}, use \ref{a}.`),
    `By \ref{c}. \end{proof}`,
  ]) == ["b>c@6", "b>a@5", "c>a@5"]
}

test "a reference in a statement declares a conjecture, and one in the text nearby doesn't" {
  expect reliant([
    stated("conjecture", "c"),
    stated("theorem", "a", `Assume \ref{c}.`),
    proved(`\ref{c}`),
    `\begin{theorem}[under \ref{c}]\label{b}\end{theorem}`,
    proved(`\ref{c}`),
    `Assume \ref{c}.`,
    stated("theorem", "quiet"),
    proved(`\ref{a}`),
  ]) == ["quiet"]
}

test "a label that's missing from a proof, or defined twice, is a problem" {
  lines = [stated("lemma", "a"), stated("lemma", "a", `\ref{x}`), proved(`\ref{y}`)]
  expect problems(lines) == [
    "2: the label a is also defined at a.tex:1",
    `3: a proof refers to the label "y", which isn't defined`,
  ]
}

test "an empty proof is a missing one" {
  expect unproved([stated("lemma", "a"), proved(each("", "% to do\n", `\label{p}\qedhere`))])
    == ["a"]
  expect unproved([stated("lemma", "a"), proved(each("Clear.", `\cite{x}`, proved("x")))]) == []
}

test "a proof is still empty if all that it holds is empty, or stands on its own" {
  placeholder = each(
    proved(proved("% to do\n")),
    `\section{Proof of \ref{a}} \subsection{The first step}`,
    `\section{Proof of \ref{a}}` + stated("lemma", "b") + proved("Clear."),
    `\section{Proof of \ref{a}} \subsection{Proof of \ref{f}} Clear.`,
  )

  expect unproved([stated("fact", "f"), stated("theorem", "a"), placeholder]) == ["a"]
  expect unproved([stated("theorem", "a"), `\section{Proof of \ref{a}} \subsection{Step} x`]) == []
}

test "a section that's headed as a proof is one, apart from the lemmas in it" {
  heading =
    each(`\section{Proof of Theorem \ref{a}}`, `\section*{Appendix B: Proof of the theorem}`)
  lines = [
    stated("theorem", "a"),
    heading,
    stated("lemma", "b"),
    proved(`\ref{a}`),
    `\subsection{The last step} Now \ref{b} gives \ref{a}.`,
    `\section{Remarks} \ref{c}`,
    stated("lemma", "c"),
  ]

  expect citations(lines) == ["a>b@5", "b>a@4"] and unproved(lines) == ["c"]
}

test "such a section's text counts unless a proof in it is named, restated or empty" {
  (written, sets_aside) = each(
    (titled_proof(each(`Proof of Theorem \ref{a}`, "Proof of the theorem"), `\ref{b}`), true),
    (proved(`(of Theorem \ref{a}) \ref{b}`), true),
    (`\begin{theorem}[\ref{a}, restated]\end{theorem}` + proved(`\ref{b}`), true),
    (each("", stated("remark", "r"), `\textbf{Claim.}`) + proved(`\ref{b}`), false),
    (proved(proved(`\ref{b}`)), false),
    (titled_proof(each("Proof", "Sketch", "Proof of (ii)", "Second proof"), `\ref{b}`), false),
  )

  command = each(`\section`, `\subsection`, `\paragraph`)
  heading = command + `{Proof of Theorem \ref{a}}`
  lines = [stated("theorem", "a"), stated("lemma", "b"), heading, `\ref{b}`, written]
  counts = not sets_aside and command != `\paragraph`
  expect citations(lines).join(" ") == if counts { "a>b@4 a>b@5" } else { "a>b@5" }
  expect unproved(lines) == ["b"] and problems(lines) == []
}

test "the text that leads up to an empty proof is no proof" {
  placeholder = proved(each("", "% to do\n", `\label{p}`, proved("")))
  expect unproved([stated("theorem", "a"), `\section{Proof of \ref{a}} Here it is.`, placeholder])
    == ["a"]
}

test "a section that promises two proofs and gives one leaves the other missing" {
  inside = each(`\begin{proof}[Proof of \ref{a}] x \end{proof}`, `\subsection{Proof of \ref{a}} x`)
  lines = [stated("lemma", "a"), stated("lemma", "b"), `\section{Proofs of \cref{a,b}} x`, inside]
  expect unproved(lines) == ["b"]
}

test "an outline, a paragraph or an empty section is no proof" {
  text = each(
    `\section{Outline of the proof of \ref{a}} x`,
    `\section{Proof strategy for \ref{a}} x`,
    `\paragraph{Proof of \ref{a}} x`,
    `\section{Proof of \ref{a}}`,
  )

  expect unproved([stated("theorem", "a"), text]) == ["a"]
}

test "a range takes in the statements of its kind between its ends" {
  statements = [
    stated("lemma", "a", `\label{a1}`),
    stated("lemma", "b"),
    stated("conjecture", "x"),
    stated("lemma", "c", `\label{c1}`),
    stated("theorem", "t"),
  ].join("")

  range = each(`\crefrange{a}{c}`, `Lemmas~\ref{a}--\ref{c}`)
  expect citations([statements, proved(range)]) == ["t>a@2", "t>b@2", "t>c@2"]
  expect unproved([statements, titled_proof("Proof of {range}")]) == ["t"]
  expect citations([statements, proved(each(`\eqref{a1}--\eqref{c1}`, `\ref{a}, \ref{c}`))])
    == ["t>a@2", "t>c@2"]
}

test "an unknown command that ends in ref is a reference, if it names a label" {
  lines = [
    stated("lemma", "a"),
    stated("lemma", "b"),
    proved(`\thmref{a} \rref{M} \pref{\ref{a}} \href{x}{a}`),
  ]
  expect citations(lines) == ["b>a@3", "b>a@3"] and problems(lines) == []
}

test "a claim in the proof of a conditional theorem needn't repeat its assumption" {
  expect reliant([
    stated("conjecture", "c"),
    stated("theorem", "a", `Assume \ref{c}.`),
    proved(stated("claim", "inner") + proved(`\ref{c}`)),
    stated("theorem", "b"),
    proved(`\ref{inner}`),
  ]) == ["b"]
}

test "citing an item in a lemma's list of properties cites the lemma" {
  expect citations([
    `\newlist{properties}{enumerate}{1}`,
    stated("lemma", "a", `\begin{properties}\item\label{a1}\end{properties}`),
    stated("lemma", "b"),
    proved(`\ref{a1}`),
  ]) == ["b>a@4"]
}

test "a list in a statement is a part of it, whatever the list is called" {
  name = each("items", "properties", "conditions", "steps", "hypotheses", "claims")
  declaration = each(
    `\newlist{NAME}{enumerate}{1}`,
    `\newenvironment{NAME}{\begin{itemize}}{\end{itemize}}`,
    `\newenvironment{NAME}[1][(i)]{\small\begin{enumerate}[#1]}{\end{enumerate}}`,
  )

  lines = [
    declaration.replace("NAME", name),
    stated("conjecture", "c"),
    stated(
      "lemma",
      "a",
      `\begin{NAME}\item\label{a1} Assume \ref{c}.\end{NAME}`.replace("NAME", name),
    ),
    stated("lemma", "b"),
    proved(`\ref{a1}`),
    titled_proof(`Proof of \ref{a1}`, `\ref{c}`),
  ]

  expect citations(lines) == ["b>a@5", "a>c@6"] and reliant(lines) == ["b"]
  expect unproved(lines) == [] and problems(lines) == []
}

test "a list of claims that stands alone is a statement" {
  expect unproved([`\newlist{claims}{enumerate}{1}`, stated("claims", "a")]) == ["a"]
}

test "a list may be inside another of its name" {
  steps = stated("steps", "outer", stated("steps", "inner"))
  expect problems([
    `\newlist{steps}{enumerate}{2}`,
    stated("lemma", "a", each(steps, proved(steps))),
  ]) == []
}

test "the bibliography after an empty proof section is no proof" {
  ending = `\section{Proof of \ref{a}} \bibliographystyle{plain}\bibliography{refs}`
  expect unproved([stated("theorem", "a"), ending]) == ["a"]
}

test "markup that prints nothing changes no finding, wherever it is" {
  markup = each(
    `\vspace*{1ex}`,
    `\hspace{1em}`,
    `\color[rgb]{0,0,1}`,
    `\textcolor{blue}{}`,
    `\index{Fermat}`,
    `\setcounter{equation}{0}`,
    `\setlength\parskip{0pt}`,
    `\addcontentsline{toc}{section}{Appendix}`,
    `\markboth{Appendix}{Proofs}`,
    `\texorpdfstring{}{10}`,
    `\bibliography{refs}`,
    `\small `,
    `\Large `,
  )

  lines = [
    `\def\small{\SIZE\small{9}{11}}\def\Large{\SIZE\Large{14}{18}}`,
    `\newenvironment{pf}{\textbf{Proof}@}{}`,
    stated("theorem", "credited", `@\cite{x}`),
    stated("theorem", "a") + stated("theorem", "b") + stated("theorem", "c"),
    stated("lemma", "empty") + proved("@"),
    stated("lemma", "last"),
    `\begin{pf}[of Theorem \ref{a}] x \end{pf}`,
    `\section{@Proof of Theorem \ref{b}} x`,
    `\section{Proof of Theorem \ref{c}} @`,
  ]

  source = lines.join("\n").replace("@", markup).replace("SIZE", "@setfontsize")
  expect unproved([source]) == ["c", "empty", "last"]
}

test "what's printed inside markup counts" {
  body = each(`\textcolor{blue}{\ref{a}}`, `{\color{blue}\ref{a}}`, `\texorpdfstring{\ref{a}}{1}`)
  expect citations([stated("lemma", "a"), stated("lemma", "b"), proved(body)]) == ["b>a@3"]
}

test "a list of references is no part of the section before it" {
  ending = `\section{Proof of \ref{a}}\begin{thebibliography}{9} Gauss \end{thebibliography}`
  expect unproved([stated("theorem", "a"), ending]) == ["a"]
}

test "a package's own way to state, label or cite a result is followed" {
  (statement, reference) = each(
    (`\begin{lemma}\thlabel{a}\end{lemma}`, `\thref{a}`),
    (`\def\thlabel#1{\label{a}}\begin{lemma}\thlabel{x}\end{lemma}`, `\ref{a}`),
    (stated("lemma", "a", `\label{e}`), `\refeq{e}`),
    (`\newtheoremrep{main}{Main Theorem}` + stated("mainrep", "a"), `\ref{a}`),
  )

  lines = [statement, stated("lemma", "b"), proved(reference)]
  expect citations(lines) == ["b>a@3"] and unproved(lines) == ["a"] and problems(lines) == []
}

test "a label that's defined again after its lemma no longer stands for the lemma" {
  lines = [stated("lemma", "a"), `\label{a}`, stated("lemma", "b"), proved(`\ref{a}`)]
  expect citations(lines) == [] and problems(lines) == ["2: the label a is also defined at a.tex:1"]
}

type Move = open_lemma | open_proof | close | new_section | label

test "a repeated label means its last place, however the blocks nest" (moves: List<Move>) {
  var lines = List<Text>(), open = List<(Text, Text)>(), last_line: Int? = none
  var expected = List<Text>(), repeats = List<Text>()
  for at, move in moves {
    lines.push(match move {
      :open_lemma | :open_proof => {
        environment: Text = if move is :open_lemma { "lemma" } else { "proof" }
        open.push((environment, "b{at}"))
        "\\begin\{{environment}}\\label\{b{at}}"
      }
      :close => if open.pop() is some((environment, _)) { "\\end\{{environment}}" } else { "" }
      :new_section => `\section{Next}`
      :label => {
        if last_line is some(line) {
          repeats.push("{at + 1}: the label x is also defined at a.tex:{line}")
        }

        last_line = at + 1
        expected = if open.last() is some(("lemma", label)) { ["t>{label}"] } else { [] }
        `\label{x}`
      }
    })
  }

  for (environment, _) in reverse open { lines.push("\\end\{{environment}}") }
  source = [lines.join("\n"), stated("theorem", "t"), proved(`\ref{x}`)]
  expect citations(source).map(citation => citation.cut('@').0[..]) == expected.map(one => one[..])
  expect problems(source).filter(problem => problem.contains("also defined")) == repeats
}

// The statements a, b and c, which have one heading, with others between and after them.
fn three_headed(heading: Str) -> Text {
  "\\newtheorem\{kind}\{{heading}}"
    + [("kind", "a"), ("kind", "b"), ("fact", "x"), ("kind", "c"), ("claim", "t")]
      .map(((environment, label)) => stated(environment, label))
      .join("")
}

test "each way to write a range works as a bare dash does, in a proof and in a title" {
  (heading, one, many) = each(
    ("Lemma", "Lemma", "Lemmas"),
    ("Lemma", "lemma", "lemmata"),
    ("Theorem", "Thm.", "Thms."),
    ("Corollary", "Corollary", "Corollaries"),
    ("Main Theorem", "Main Theorem", "Main Theorems"),
    ("Addendum", "Addendum", "Addenda"),
  )

  range = each(
    many + each(`~\ref{a} to~\ref{c}`, ` \ref{a}--\ref{c}`),
    one + `~\ref{a}` + each("--", " - ", "–", " through ") + one + `~\ref{c}`,
  )

  statements = three_headed(heading)
  expect citations([statements, proved("By {range}.")]) == ["t>a@2", "t>b@2", "t>c@2"]
  written = each(titled_proof("Proof of {range}"), "\\section\{Proofs of {range}} x")
  expect unproved([statements, written]) == ["t"] and citations([statements, written]) == []
}

test "what only looks like a range cites its ends, and a title proves just the first" {
  text = each(
    each("Lemma ", "the hypothesis ", "Lemmas: ", "this reduces ", "") + `\ref{a} to \ref{c}`,
    `Lemma \ref{a}` + each(" to Lemma ", "--Theorem ", " -- but not Lemma ") + `\ref{c}`,
    `Lemmas \ref{a} to ` + each("Lemma ", "get ") + `\ref{c}`,
  )

  expect citations([three_headed("Lemma"), proved(text)]) == ["t>a@2", "t>c@2"]
  expect unproved([three_headed("Lemma"), titled_proof("Proof of {text}")]) == ["b", "c", "t"]
}

test "a range of conjectures in a statement declares them all" {
  conjectures = ["a", "b", "c"].map(label => stated("conjecture", label)).join("")
  range = each(`Conjectures \ref{a} to \ref{c}`, `Conjecture \ref{a}--Conjecture \ref{c}`)
  expect reliant([conjectures, stated("theorem", "t", "Assume {range}."), proved(`\ref{b}`)]) == []
}

test "the ends of a range may be links" {
  range = `Lemmas \hyperref[a]{\ref*{a}} to \hyperref[c]{\ref*{c}}`
  expect citations([three_headed("Lemma"), proved(range)]).has("t>b@2")
}
