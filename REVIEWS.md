# Reviews

## 2027-01-07, at 3817133
I read the code, and ran the built program on about 70 small papers: included documents, switches, ranges,
titles, wrapped environments, decisions, and `--short` with files of one name. I also tried links, a named
pipe, a full disk, and the report as the paper or the decisions. Papers of 20,000 statements (10,000 cycles
or conjectures) and of 5,000 files each took 2 s or less. On 4,000 papers of random tokens there was no
panic, and `--short` changed only folders. I found no bug in `--short`.

There's no TeX here, so what TeX would do is from my knowledge of it and its packages.

### Bugs, worst first
In 1 to 6 **a flawed paper passes**, with "nothing to report" and exit code 0. Each input is the body of a
document with `\documentclass{amsart}`, apart from the preamble that's given.

**1. The preamble of an included figure or subfile hides references in the rest of the paper.**
The preamble is `\usepackage{standalone}\input{macros}\fulltrue`, and macros.tex is `\newif\iffull`.
fig.tex is `\documentclass{standalone}\input{macros}\begin{document}x\end{document}`.

    \input{fig}
    \begin{lemma}\label{a}A.\end{lemma}\begin{proof}Easy. \iffull By \ref{b}.\fi\end{proof}
    \begin{lemma}\label{b}B.\end{lemma}\begin{proof}By \ref{a}.\end{proof}

- Right: the cycle of a and b (rule 1), as without `\input{fig}`. TeX skips an included document's preamble.
- Got: `2 statements, 2 proofs, 1 citation: nothing to report.`
- The same happens with `\fullfalse` in the preamble of a `\subfile`. A stand-in there, such as
  `\renewcommand{\lem}[1]{a lemma}`, loses every later `\lem{…}` in the main paper.

**2. A branch that TeX skips hides references.** Take the two lemmas of 1, with no figure, and the preamble
`\newif\iffull\fulltrue \ifdefined\fulltrue\else\newif\iffull\fi`.
- Right: the cycle. The switch stays true, and README.md says that both branches are read when in doubt.
- Got: nothing to report. So too with `\@ifundefined{iffull}{\newif\iffull}{}` as the guard.
- With `\full{By \ref{b}.}` in a's proof, each of these preambles loses the cycle too. NOTES.md says that a
  definition in such a branch can't hide an argument, so that a paper's full version is read.

      \newcommand{\full}[1]{#1}\newcommand{\shorten}{\renewcommand{\full}[1]{}}\ifdefined\short\shorten\fi
      \ifdefined\short\newcommand{\full}[1]{}\fi\providecommand{\full}[1]{#1}

**3. A range loses its inner statements if an end is named by its second label.**

    \begin{lemma}\begin{equation}\label{e}x\end{equation}\label{a}\end{lemma}\begin{proof}Easy.\end{proof}
    \begin{lemma}\label{b}B.\end{lemma}\begin{proof}By \ref{t}.\end{proof}
    \begin{lemma}\label{c}C.\end{lemma}\begin{proof}Easy.\end{proof}
    \begin{theorem}\label{t}T.\end{theorem}\begin{proof}By Lemmas \ref{a}--\ref{c}.\end{proof}

- Right: the cycle of b and t, as without the equation. `a` is the lemma's own label, and NOTES.md says
  that a range cites the statements between its ends.
- Got: `4 statements, 4 proofs, 3 citations: nothing to report.` So too with `\label{old}\label{a}`.

**4. A claim isn't a statement if its environment's name begins or ends with "proof".**
The preamble is `\newtheorem{claiminproof}{Claim}`.

    \begin{theorem}\label{t}T.\end{theorem}\begin{proof}
    \begin{claiminproof}\label{c}C.\end{claiminproof}\begin{proof}By \ref{d}.\end{proof}
    \begin{claiminproof}\label{d}D.\end{claiminproof}\begin{proof}By \ref{c}.\end{proof}
    \end{proof}

- Right: the cycle of c and d, as with the name `inner`. NOTES.md says that the heading decides the kind.
- Got: `1 statement, 5 proofs, 0 citations: nothing to report.` Such a claim with no proof passes too.

**5. An unknown `\…ref` command is dropped if its label has a space.** `\lemref` is from a class that isn't
beside the paper.

    \begin{lemma}\label{key lemma}X.\end{lemma}\begin{proof}By \lemref{main lemma}.\end{proof}
    \begin{lemma}\label{main lemma}X.\end{lemma}\begin{proof}By \lemref{key lemma}.\end{proof}

- Right: the cycle, as with labels of one word. By NOTES.md it's a reference if its argument is a label.
- Got: `2 statements, 2 proofs, 0 citations: nothing to report.`
- `\begin{proofof}{main thm}` doesn't find its label either, so a proved theorem is reported as unproved.

**6. The options of a box around a proof give that proof to the wrong result.** The preamble is
`\renewenvironment{proof}[1][Proof]{\begin{tcolorbox}[after skip=5pt]\textit{#1.}}{\end{tcolorbox}}`.

    \begin{theorem}\label{t}T.\end{theorem}\begin{proof}[Sketch]See below.\end{proof}
    \begin{lemma}\label{a}A.\end{lemma}
    \begin{proof}[Proof of Theorem \ref{t}]By \ref{a}.\end{proof}

- Right: Lemma a has no proof (rule 3), as with `before skip`. The last proof's title names the theorem.
- Got: nothing to report, and `--map` has a as proved and citing t.

**7. One reference counts twice, so a right `ignore` is stale.** The decision is `ignore {a} {b} a mention`.

    \begin{lemma}\label{a}\begin{enumerate}\item\label{i}A.\end{enumerate}\end{lemma}
    \begin{proof}\begin{proof}[Proof of \ref{i}]Compare \ref{b}.\end{proof}\end{proof}
    \begin{lemma}\label{b}B.\end{lemma}\begin{proof}By \ref{a}.\end{proof}

- Right: it applies, and the exit code is 0. An `ignore` counts each reference, and there's one.
- Got: `expected 1 citation, but found 2`, the cycle, and 1. The JSON lists that citation twice.

**8. A sound paper is called cut off.** The preamble is `\DeclareMathOperator{\ifft}{ifft}`, and the body
is `\iffalse $\ifft(x)$ \fi`.
- Right: 0, since `\ifft` is no conditional.
- Got: `\iffalse is never closed`, `\begin{document} is never closed`, and 2.

**9. A label that's defined is called undefined.** The preamble has the much-copied
`\newenvironment{claim}[1]{\par\noindent\underline{Claim:}\space#1}{}`.

    \begin{claim}\label{c}C.\end{claim}\begin{proof}Easy.\end{proof}
    \begin{lemma}\label{a}X.\end{lemma}\begin{proof}By \ref{c}.\end{proof}

- Right: 0, since TeX defines `c`.
- Got: `a proof refers to the label "c", which isn't defined`, and 1.

### For the owner to decide
These look deliberate, and most are in README.md or NOTES.md. I saw each of them.

A flawed paper exits with 0 if:
- A theorem says "Assume Conjecture \ref{c}", its proof says "by the assumption", and a corollary uses the
  theorem and declares nothing. This is the usual way to write a conditional theorem, so it matters most.
- A cycle goes through an equation in another proof, or through a lemma inside the proof of the theorem
  that it uses.
- A cycle goes through the text of a "Proof of ..." section that also holds a proof with that title.
- A cycle goes through a range written as `(\ref{a})--(\ref{c})`, or with `---` or `\textendash`, or through
  a macro that uses `\csname`.
- A theorem with no proof is titled `[cf. \cite{x}]`, or is a "Criterion" in the `definition` style.
- A "Proof of ..." section is empty, and an `acknowledgments` environment follows it.
- An included file is cut off between two statements.

With decisions:
- Under `--short`, unlabeled lemmas in proofs.tex and ch1/proofs.tex are both shown as `proofs.tex:1`. Run
  in the paper's folder, `accept {proofs.tex:1}` excuses the first, whichever the editor meant. If both are
  in folders, it says `no statement is called proofs.tex:1`, just under a finding that calls one so.
- A macro for `\hyperref[#1]{Lemma~\ref*{#1}}` makes two citations at each use, so one mention takes `ignore 2`.
- If `--decisions` is given twice, the first file is dropped without a word.

A sound paper fails if:
- It has `\IfFileExists{local.tex}{\input{local}}{}` and no such file, or `\input{\jobname.bbl}` with the
  file there. Both exit with 2, which no decision can clear.
- A proof's section is headed "Proof for Theorem \ref{t}".

## 2027-01-07, at 4ee41fd
The code is as it was at the review above, so its nine bugs stand, and these are numbered on from them. I read
the code, and ran the built program on about 85 papers, where that review hadn't looked: a paper's own lists and
proof environments, text that's switched off or saved for later, titles with "implies" or an arrow, fallback
definitions, `--conjecture`, and other ways to include a file. Bugs 10 to 17 each go away with a small change of
spelling, which is given.

I found nothing wrong with byte order marks, odd labels in the JSON, subfiles in folders, includes 5,000 deep,
braces 200,000 deep, or 20,000 claims in one proof. The slowest paper took 14 s, and had 20,000 lemmas in one
tangle of 160,000 citations. There was no panic. Again, what TeX would do is from my knowledge of it.

### Bugs, worst first
In 10 to 17 **a flawed paper passes**, with "nothing to report" and exit code 0. The class is `amsart`.
"The two lemmas with X" stands for this body, which has a cycle if X refers to b:

    \begin{lemma}\label{a}A.\end{lemma}\begin{proof}Easy. X\end{proof}
    \begin{lemma}\label{b}B.\end{lemma}\begin{proof}By \ref{a}.\end{proof}

**10. An environment whose definition mentions `\comment` is skipped, even when it's printed.** Take the two
lemmas with `\begin{full}By \ref{b}.\end{full}`, and this preamble:

    \usepackage{verbatim}\newif\iffull\fulltrue
    \newenvironment{full}{\iffull\else\expandafter\comment\fi}{\iffull\else\expandafter\endcomment\fi}

- Right: the cycle (rule 1), as with `\newenvironment{full}{}{}`. The switch is true, so TeX prints the text.
- Got: `2 statements, 2 proofs, 1 citation: nothing to report.` An unproved lemma in `full` passes too, and so
  does an `\input` of a missing file (rule 6).
- The same happens if `\comment` is the author's own macro:
  `\newcommand{\comment}[1]{\marginpar{#1}}\newenvironment{full}{\comment{New}\color{blue}}{}`.

**11. What comes before "implies" is taken as proved, if the conclusion is named in words.**

    \begin{conjecture}\label{c}C.\end{conjecture}
    \begin{theorem}[Main Theorem]\label{t}T.\end{theorem}\begin{proof}[Sketch]See below.\end{proof}
    \begin{proof}[Proof that Conjecture \ref{c} implies the Main Theorem]Easy.\end{proof}

- Right: t rests on c (rule 4), as with `implies Theorem \ref{t}`. NOTES.md says that what comes before
  "implies" is cited and not proved, and that a title may name its subject in words.
- Got: nothing to report, and `--map` has `Conjecture c, proved at` that proof.
- With an unproved proposition in place of the conjecture, its missing proof is hidden (rule 7). So too with
  `implies (i)`. With no sketch, the theorem is wrongly called unproved.
- `[Proof of \cref{c} $\to$ \cref{t}]` proves both and cites neither. So does `\rightarrow`, but not `\Rightarrow`.

**12. A list inside a statement is split from it, unless it's built on `enumerate` or `itemize`.** The preamble
is `\newenvironment{properties}{\begin{description}}{\end{description}}`.

    \begin{lemma}\label{a}\begin{properties}\item\label{i}A.\end{properties}\end{lemma}
    \begin{proof}By \ref{b}.\end{proof}
    \begin{lemma}\label{b}B.\end{lemma}\begin{proof}By \ref{i}.\end{proof}

- Right: the cycle, as with `enumerate`. NOTES.md says that a list inside a statement is a part of it, "even if
  it's called `properties` or `hypotheses`".
- Got: `3 statements, 2 proofs, 2 citations: nothing to report.`, and b cites a "Property i". So too with
  `\begin{list}{}{}` or `compactenum`.
- Such a list in a conjecture hides reliance on it. One called `hypotheses` in a theorem makes a false
  "undeclared conjecture".

**13. A fallback that TeX skips turns off a standard reference command.** Take the two lemmas with
`By \hyperref[b]{the next lemma}.`, and this preamble:

    \usepackage{hyperref}\ifdefined\hyperref\else\newcommand{\hyperref}[2][]{#2}\fi

- Right: the cycle, as without the fallback, which TeX never reads. This is akin to 2, with a plain definition.
- Got: nothing to report. So too with `By \cref{b}.` and
  `\usepackage{cleveref}\ifdefined\short\renewcommand{\cref}[1]{the full version}\fi`, though the paper's own
  macros survive that.
- With `\@ifpackageloaded{cleveref}{}{\newcommand{\cref}[1]{\ref{#1}}}`, `\cref{a,b}` is an undefined label.

**14. A proof environment that tests for an empty title misreads the title.** The preamble is
`\renewenvironment{proof}[1][]{\textit{Proof \ifx\relax#1\relax\else of #1\fi.}}{\qed}`.

    \begin{theorem}\label{t}T.\end{theorem}\begin{proof}See below.\end{proof}
    \begin{lemma}\label{a}A.\end{lemma}
    \begin{proof}[Theorem \ref{t}]By \ref{a}.\end{proof}

- Right: Lemma a has no proof (rule 3), as with `\textit{Proof of #1.}`. TeX prints "Proof of Theorem 1."
- Got: nothing to report, and `--map` has a as proved and citing t.
- With `Proof\ifthenelse{\equal{#1}{}}{}{ of #1}` or `Proof\IfValueT{#1}{ of #1}`, the proof is given to nothing.
  So a sound paper gets `can't tell which statement this proves; name it with \ref in the title`, where it has
  done just that, and no decision clears it.

**15. "Proof of the corollary to Theorem 1" proves the theorem.**

    \begin{theorem}\label{t}T.\end{theorem}
    \begin{corollary}\label{c}C.\end{corollary}\begin{proof}[Sketch]See below.\end{proof}
    \begin{proof}[Proof of the corollary to Theorem \ref{t}]Easy.\end{proof}

- Right: Theorem t has no proof (rule 7), as with "corollary of", which NOTES.md names.
- Got: nothing to report. With no sketch, it's the corollary that's called unproved, and not the theorem.

**16. Text that a macro saves for the appendix vanishes.** The preamble is
`\def\later{}\newcommand{\defer}[1]{\expandafter\gdef\expandafter\later\expandafter{\later #1}}`.

    \begin{lemma}\label{a}A.\end{lemma}\begin{proof}[Sketch]See the appendix.\end{proof}
    \defer{\begin{proof}[Proof of Lemma \ref{a}]By \ref{b}.\end{proof}}
    \begin{lemma}\label{b}B.\end{lemma}\begin{proof}By \ref{a}.\end{proof}
    \appendix\later

- Right: the cycle, as with `\gappto\later{#1}`, or else exit code 2 (rule 6). SPEC.md asks for deferred proofs.
- Got: `2 statements, 2 proofs, 1 citation: nothing to report.`

**17. Two rarer definitions each lose a reference.**
- The preamble is `\let\part\partial`. Theorem t is stated, Lemma a's proof cites it, and then comes
  `\section{Proof of Theorem \ref{t}} As $\part f=0$, use \ref{a}.` Right: the cycle, as with
  `\def\part{\partial}`. Got: nothing to report.
- The preamble is `\newcommand{\cur}{b}\edef\old{\cur}\renewcommand{\cur}{a}`, before the two lemmas with
  `By \ref{\old}.` Right: the cycle, as with `\let\old\cur`, since `\old` is b. Got: nothing to report.

**18. A proof's first words can give it to another result.**

    \begin{lemma}\label{a}A.\end{lemma}\begin{proof}By \ref{b}.\end{proof}
    \begin{lemma}\label{b}B.\end{lemma}\begin{proof}Proof of Lemma \ref{a} carries over.\end{proof}

- Right: the cycle. That sentence is in b's proof, and isn't a title.
- Got: `Lemma b has no proof or credit`, no cycle, and 1. If a has no proof, that isn't reported.
- A sound proof that begins `\emph{Proof of \eqref{e}.}`, for an equation before its lemma, gets a missing proof
  and a source problem.

**19. An optional label that's left out is a source problem.** The preamble is
`\NewDocumentCommand{\lem}{m o}{Lemma~\ref{#1}\IfValueT{#2}{(\ref{#2})}}`, and a proof says `By \lem{a}.`
- Right: 0, since the paper has no undefined reference.
- Got: `a proof refers to the label "", which isn't defined`, and 1, which no decision clears.
- With `\newenvironment{lem}[1][]{\begin{lemma}\ifthenelse{\equal{#1}{}}{}{\label{#1}}}{\end{lemma}}`, two
  lemmas with no label give `the label  is also defined at …`.

### For the owner to decide
These follow README.md or NOTES.md, or aren't promised there. I saw each of them.

A flawed paper exits with 0 if:
- `--conjecture` names an environment that the paper doesn't have, as after a typing slip. Nothing says so.
- Its unproved lemma is in a file that comes by `\AtEndDocument{\input{app}}`, `\includestandalone` or `\@input`.
  The file is left out with no warning, which is hard to square with rule 6.
- An unproved lemma is followed by "First proof of Theorem \ref{t}" and then "Second proof", or by a proof for which
  `\proofname` is "Proof of the Main Theorem". The lemma gets that proof.
- An unproved lemma is followed by a "Definition-Lemma" and its proof. The lemma gets that proof too.
- An unproved result is headed "Condition Number Theorem", or only the first item in its list begins with `\cite`.
- A theorem uses a conjecture that's written with `\newenvironment{problem}{\begin{conjecture}}{\end{conjecture}}`.
- A cycle goes through `\lemmaref{b,c}`, from a class that isn't beside the paper.

"Proof of the converse of Theorem \ref{t}" and "Proof that Theorem \ref{t} is sharp" both count as proofs of t.

If a whole proof is kept in a macro, a chain gives the line where that's used, which shows no reference (rule 5).

A sound paper exits with 2 if it finds its files by `\input@path`, by `\subfix` or `\currfiledir`, or in a `\foreach`.
