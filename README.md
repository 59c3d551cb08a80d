# proofmap

Maps which results each proof in a LaTeX paper cites. It reports circular arguments, missing proofs
and results that rest on a conjecture without saying so, and doesn't judge the mathematics.

    stet build
    tmp/main example/paper.tex

That prints:

    example/appendix.tex:2: circular argument: Lemma lem:upper depends on itself
      example/appendix.tex:6: the proof of Lemma lem:upper cites Lemma lem:lower
      example/appendix.tex:14: the proof of Lemma lem:lower cites Lemma lem:upper
    example/paper.tex:19: undeclared conjecture: Corollary cor:primes rests on Conjecture conj:gaps
      example/paper.tex:23: the proof of Corollary cor:primes cites Theorem thm:main
      example/appendix.tex:18: the proof of Theorem thm:main cites Conjecture conj:gaps
    example/paper.tex:30: missing proof: Lemma lem:tail has no proof or credit
    7 statements, 4 proofs, 7 citations: 1 circular argument, 1 undeclared conjecture, 1 missing proof.

It also reports *source problems*, such as a label that's undefined or defined twice, a proof that
belongs to no statement, or a file that can't be read.

| Option | What it does |
|-|-|
| `--map` | Lists every statement and what its proof cites, before the findings |
| `--json` | Prints the map and the findings as JSON, in the form of `Export` in src/export.stet |
| `--root DIR` | Allows included files anywhere in DIR. Otherwise they have to be in or below the paper's folder |
| `--result ENV`, `--conjecture ENV`, `--given ENV` | Says that an environment needs a proof, is a conjecture, or is neither |

It exits with 0 if there's nothing to report, 1 if there is, 2 if the paper couldn't be read in full
or the command line is wrong, and 3 if the output couldn't be written.

## What it reads
- **Files:** `\input`, `\include`, `\subfile`, `\import`, and packages that are beside the paper.
- **References:** `\ref`, `\eqref`, `\cref`, `\autoref`, `\hyperref` and the like, ranges of them, and
  macros made with `\newcommand`, `\def`, `\let` or `\NewDocumentCommand`. It skips comments,
  verbatim text and `\iffalse`.
- **Statements:** the usual environments, and any from `\newtheorem` or `\declaretheorem`. A
  restatement counts as the statement that it repeats.
- **Proofs:** environments such as `proof` and `proofof`. Each belongs to the statement that its title
  names, as in `[Proof of Theorem~\ref{main}]`, or else to the one before it. A section with such a
  heading is a proof too.
- **Credit:** `\begin{theorem}[\cite{wiles}]` needs no proof.
- **Conjectures:** a result declares one by referring to it in its own statement.

It isn't TeX, and doesn't know printed numbers, so it can't follow a typed "by Lemma 2.3". A proof
that's only marked by `\textbf{Proof.}` or `\paragraph` is reported as missing. NOTES.md has the
finer rules.

## What's proved, and what's tested
Given the statements, proofs and references that were found in a paper, it's proved that:
- The citations are exactly the references in proofs, each with the place that was found for it,
  leaving out those to what the proof, or one around it, is proving.
- Every statement on a cycle is in a reported cycle, and every reported cycle is made of citations.
  None has a step from a statement to itself.
- A statement is reported as unproved just when it's a result with no credit and no proof.
- A statement other than a conjecture is reported as resting on a conjecture just when a chain of
  citations leads there and it doesn't declare it. The reported chain is such a chain.
- The verdict is "sound" just when there are no findings and no source problems.

These hold for every run that finishes. The search for cycles skips statements by an ordering from a
library, which is checked on every run.

Finding all that in the LaTeX is only tested: files, macros, line numbers, which proof belongs to
which statement, credit and declarations. So are the printed output, the exit codes, that chains are
the shortest, and that no file outside the root is read. The tests include generated papers that are
compared with a model, and a 12 MB book of 20,000 lemmas, which takes under a second.
