# Reviews

## 2027-01-07, at 3817133
I read the code, and ran the built program on about 70 small papers: included documents, switches, ranges,
titles, wrapped environments, decisions, and `--short` with files of one name. I also tried links, a named
pipe, a full disk, and the report as the paper or the decisions. Papers of 20,000 statements (10,000 cycles
or conjectures) and of 5,000 files each took 2 s or less. On 4,000 papers of random tokens there was no
panic, and `--short` changed only folders. I found no bug in `--short`.

There's no TeX here, so what TeX would do is from my knowledge of it and its packages.

### Bugs, worst first
In 1 to 6 **a flawed paper passes**, with "nothing to report" and exit code 0. Each input is the body of a
document with `\documentclass{amsart}`, apart from the preamble that's given.

**1. The preamble of an included figure or subfile hides references in the rest of the paper.**
The preamble is `\usepackage{standalone}\input{macros}\fulltrue`, and macros.tex is `\newif\iffull`.
fig.tex is `\documentclass{standalone}\input{macros}\begin{document}x\end{document}`.

    \input{fig}
    \begin{lemma}\label{a}A.\end{lemma}\begin{proof}Easy. \iffull By \ref{b}.\fi\end{proof}
    \begin{lemma}\label{b}B.\end{lemma}\begin{proof}By \ref{a}.\end{proof}

- Right: the cycle of a and b (rule 1), as without `\input{fig}`. TeX skips an included document's preamble.
- Got: `2 statements, 2 proofs, 1 citation: nothing to report.`
- The same happens with `\fullfalse` in the preamble of a `\subfile`. A stand-in there, such as
  `\renewcommand{\lem}[1]{a lemma}`, loses every later `\lem{…}` in the main paper.

**2. A branch that TeX skips hides references.** Take the two lemmas of 1, with no figure, and the preamble
`\newif\iffull\fulltrue \ifdefined\fulltrue\else\newif\iffull\fi`.
- Right: the cycle. The switch stays true, and README.md says that both branches are read when in doubt.
- Got: nothing to report. So too with `\@ifundefined{iffull}{\newif\iffull}{}` as the guard.
- With `\full{By \ref{b}.}` in a's proof, each of these preambles loses the cycle too. NOTES.md says that a
  definition in such a branch can't hide an argument, so that a paper's full version is read.

      \newcommand{\full}[1]{#1}\newcommand{\shorten}{\renewcommand{\full}[1]{}}\ifdefined\short\shorten\fi
      \ifdefined\short\newcommand{\full}[1]{}\fi\providecommand{\full}[1]{#1}

**3. A range loses its inner statements if an end is named by its second label.**

    \begin{lemma}\begin{equation}\label{e}x\end{equation}\label{a}\end{lemma}\begin{proof}Easy.\end{proof}
    \begin{lemma}\label{b}B.\end{lemma}\begin{proof}By \ref{t}.\end{proof}
    \begin{lemma}\label{c}C.\end{lemma}\begin{proof}Easy.\end{proof}
    \begin{theorem}\label{t}T.\end{theorem}\begin{proof}By Lemmas \ref{a}--\ref{c}.\end{proof}

- Right: the cycle of b and t, as without the equation. `a` is the lemma's own label, and NOTES.md says
  that a range cites the statements between its ends.
- Got: `4 statements, 4 proofs, 3 citations: nothing to report.` So too with `\label{old}\label{a}`.

**4. A claim isn't a statement if its environment's name begins or ends with "proof".**
The preamble is `\newtheorem{claiminproof}{Claim}`.

    \begin{theorem}\label{t}T.\end{theorem}\begin{proof}
    \begin{claiminproof}\label{c}C.\end{claiminproof}\begin{proof}By \ref{d}.\end{proof}
    \begin{claiminproof}\label{d}D.\end{claiminproof}\begin{proof}By \ref{c}.\end{proof}
    \end{proof}

- Right: the cycle of c and d, as with the name `inner`. NOTES.md says that the heading decides the kind.
- Got: `1 statement, 5 proofs, 0 citations: nothing to report.` Such a claim with no proof passes too.

**5. An unknown `\…ref` command is dropped if its label has a space.** `\lemref` is from a class that isn't
beside the paper.

    \begin{lemma}\label{key lemma}X.\end{lemma}\begin{proof}By \lemref{main lemma}.\end{proof}
    \begin{lemma}\label{main lemma}X.\end{lemma}\begin{proof}By \lemref{key lemma}.\end{proof}

- Right: the cycle, as with labels of one word. By NOTES.md it's a reference if its argument is a label.
- Got: `2 statements, 2 proofs, 0 citations: nothing to report.`
- `\begin{proofof}{main thm}` doesn't find its label either, so a proved theorem is reported as unproved.

**6. The options of a box around a proof give that proof to the wrong result.** The preamble is
`\renewenvironment{proof}[1][Proof]{\begin{tcolorbox}[after skip=5pt]\textit{#1.}}{\end{tcolorbox}}`.

    \begin{theorem}\label{t}T.\end{theorem}\begin{proof}[Sketch]See below.\end{proof}
    \begin{lemma}\label{a}A.\end{lemma}
    \begin{proof}[Proof of Theorem \ref{t}]By \ref{a}.\end{proof}

- Right: Lemma a has no proof (rule 3), as with `before skip`. The last proof's title names the theorem.
- Got: nothing to report, and `--map` has a as proved and citing t.

**7. One reference counts twice, so a right `ignore` is stale.** The decision is `ignore {a} {b} a mention`.

    \begin{lemma}\label{a}\begin{enumerate}\item\label{i}A.\end{enumerate}\end{lemma}
    \begin{proof}\begin{proof}[Proof of \ref{i}]Compare \ref{b}.\end{proof}\end{proof}
    \begin{lemma}\label{b}B.\end{lemma}\begin{proof}By \ref{a}.\end{proof}

- Right: it applies, and the exit code is 0. An `ignore` counts each reference, and there's one.
- Got: `expected 1 citation, but found 2`, the cycle, and 1. The JSON lists that citation twice.

**8. A sound paper is called cut off.** The preamble is `\DeclareMathOperator{\ifft}{ifft}`, and the body
is `\iffalse $\ifft(x)$ \fi`.
- Right: 0, since `\ifft` is no conditional.
- Got: `\iffalse is never closed`, `\begin{document} is never closed`, and 2.

**9. A label that's defined is called undefined.** The preamble has the much-copied
`\newenvironment{claim}[1]{\par\noindent\underline{Claim:}\space#1}{}`.

    \begin{claim}\label{c}C.\end{claim}\begin{proof}Easy.\end{proof}
    \begin{lemma}\label{a}X.\end{lemma}\begin{proof}By \ref{c}.\end{proof}

- Right: 0, since TeX defines `c`.
- Got: `a proof refers to the label "c", which isn't defined`, and 1.

### For the owner to decide
These look deliberate, and most are in README.md or NOTES.md. I saw each of them.

A flawed paper exits with 0 if:
- A theorem says "Assume Conjecture \ref{c}", its proof says "by the assumption", and a corollary uses the
  theorem and declares nothing. This is the usual way to write a conditional theorem, so it matters most.
- A cycle goes through an equation in another proof, or through a lemma inside the proof of the theorem
  that it uses.
- A cycle goes through the text of a "Proof of ..." section that also holds a proof with that title.
- A cycle goes through a range written as `(\ref{a})--(\ref{c})`, or with `---` or `\textendash`, or through
  a macro that uses `\csname`.
- A theorem with no proof is titled `[cf. \cite{x}]`, or is a "Criterion" in the `definition` style.
- A "Proof of ..." section is empty, and an `acknowledgments` environment follows it.
- An included file is cut off between two statements.

With decisions:
- Under `--short`, unlabeled lemmas in proofs.tex and ch1/proofs.tex are both shown as `proofs.tex:1`. Run
  in the paper's folder, `accept {proofs.tex:1}` excuses the first, whichever the editor meant. If both are
  in folders, it says `no statement is called proofs.tex:1`, just under a finding that calls one so.
- A macro for `\hyperref[#1]{Lemma~\ref*{#1}}` makes two citations at each use, so one mention takes `ignore 2`.
- If `--decisions` is given twice, the first file is dropped without a word.

A sound paper fails if:
- It has `\IfFileExists{local.tex}{\input{local}}{}` and no such file, or `\input{\jobname.bbl}` with the
  file there. Both exit with 2, which no decision can clear.
- A proof's section is headed "Proof for Theorem \ref{t}".
