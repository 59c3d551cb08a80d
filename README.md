# proofmap

proofmap is a command for the editors of a mathematics journal. It reads a paper's LaTeX, and works out
which results each proof cites. It then reports arguments that go in a circle, results that have no proof,
and results that rest on a conjecture without saying so. It doesn't judge the mathematics.

This page shows how to [check a paper](#check-a-paper) and how to
[keep decisions about it](#keep-decisions-about-a-paper). It then says
[what's proved and what's only tested](#whats-proved-and-whats-only-tested) about the checker,
[what it reads](#what-it-reads) and what its [limits](#limits) are.

## Check a paper
Build the program once, in this folder, and then give it a paper's main file. It finds the other files itself.

    stet build
    tmp/main example/paper.tex

The example paper has one flaw of each kind, so that prints:

    example/appendix.tex:2: circular argument: Lemma lem:upper depends on itself
      example/appendix.tex:6: the proof of Lemma lem:upper cites Lemma lem:lower
      example/appendix.tex:14: the proof of Lemma lem:lower cites Lemma lem:upper
    example/paper.tex:19: undeclared conjecture: Corollary cor:primes rests on Conjecture conj:gaps
      example/paper.tex:23: the proof of Corollary cor:primes cites Theorem thm:main
      example/appendix.tex:18: the proof of Theorem thm:main cites Conjecture conj:gaps
    example/paper.tex:30: missing proof: Lemma lem:tail has no proof or credit
    7 statements, 4 proofs, 7 citations: 1 circular argument, 1 undeclared conjecture, 1 missing proof.

Each finding begins with a *place*, which is a file and a line, and names a statement by its label. The
indented lines are the chain of references that led to it.

The checker also reports *source problems*, which are faults in the LaTeX itself. A label may be undefined
or defined twice, a proof may belong to no statement, the paper may be cut off, or a file may be unreadable
or not LaTeX.

It exits with 0 if there's nothing to report, and with 1 if there is. It exits with 2 if the paper couldn't
be read in full, or if the command line or the file of decisions is wrong, and with 3 if the output
couldn't be written.

| Option | What it does |
|-|-|
| `--map` | Lists every statement and what its proof cites, before the findings |
| `--json` | Prints the map and the findings as JSON, in the form of `Export` in src/export.stet |
| `--short` | Writes each place without its folders, as `proofs.tex:6`, unless two files share that name |
| `--decisions FILE` | Applies an editor's decisions from FILE, which may be anywhere |
| `--root DIR` | Allows included files anywhere in DIR. Otherwise they have to be in or below the paper's folder |
| `--result ENV`, `--conjecture ENV`, `--given ENV` | Says that an environment needs a proof, is a conjecture, or is neither |

## Keep decisions about a paper
A sound paper can fail because of a passing remark or an evident corollary. When you've looked into a
finding, write your decision and its reason on one line of a file. You can use that file again on each
revision. The file example/decisions.txt answers the three findings above:

    # Second round
    ignore {lem:lower} {lem:upper} it only borrows the method
    declare {cor:primes} {conj:gaps} the section's opening assumes it
    accept {lem:tail} evident

Give it to the checker along with the paper:

    tmp/main example/paper.tex --decisions example/decisions.txt

That prints:

    7 statements, 4 proofs, 6 citations, 3 decisions: nothing to report.

There are five kinds of decision.

| Decision | What it says |
|-|-|
| `ignore N {A} {B} reason` | A's N citations of B are only mentions. N is 1 if it's left out |
| `link {A} {B} reason` | A uses B with no reference. It's a citation at this line, and doesn't prove A |
| `credit {A} reason` | A is credited to another paper |
| `accept {A} reason` | A needs no written proof |
| `declare {A} {C} reason` | A's statement assumes the conjecture C in words. What cites A must still declare it |

Name a statement by any label that's in it. One with no label goes by its place as the report prints it,
such as `{paper.tex:6}`, unless another with no label shares that place. A [short place](#short-places) lasts
into the next revision's folder, but only works with `--short`. A full place works too, unless the
report prints that very text as the place of another statement with no label.

Blank lines and those that begin with `#` are skipped. Any other line that isn't a decision with a reason
is named on standard error, and there's no report. No decision clears a source problem.

A decision that the paper no longer fits is *stale*. It has no effect, and is itself a finding. It
gets the first of these messages that fits:
1. `no statement is called X`.
2. `it repeats line L`, if an earlier decision that applied has the same word and statements. `credit`
   and `accept` count as one word.
3. `expected 1 citation, but found 2`, if an `ignore`'s N isn't the paper's own count.
4. `it changes nothing`, for a `link` from A to itself or to what the paper has A cite, a `credit` or
   `accept` of what isn't a missing proof, or a `declare` where A wouldn't be reported as resting on C
   after every `ignore` and `link`.

The summary counts the decisions that applied, and `--map` lists them under their statements. The JSON
ends with `decisions`, which lists the stale ones too, and has the links last in `citations`.

## Short places
`--short` shortens the places in the findings, the map and the JSON, but never what an author or an editor
wrote, nor a message on standard error. Apart from decisions that use a short place, it changes no finding,
no order and no exit code.

Files that share a name always keep the fewest folders that tell them apart. They're written as seen from
the main file's folder, as in `proofs.tex:6` and `ch2/proofs.tex:6`, so renaming that folder changes no place.
The file of decisions is told apart in the same way, as in `../notes.txt:1`.

## What's proved, and what's only tested
The checker first reads the LaTeX, to find the statements, the proofs and their references, and then it
reasons about what it found. **The reasoning is proved, and the reading is only tested.** What's proved
has been checked by the compiler for every possible input, and holds for every run that finishes. So if
the paper was read as its author meant it, you can rely on these points:

- **Every circular argument is reported, and none is made up.** Each statement on a cycle is in a reported one.
- **Every missing proof is reported.** A result is reported just when it has no credit, no `accept` and no
  proof with any text in it.
- **Every undeclared conjecture is reported.** A statement other than a conjecture is reported just when
  a chain of citations leads from it to a conjecture that it doesn't declare.
- **Only proofs cite, and none of their references is lost,** apart from what an editor links or ignores.
- **A decision changes only what it names.** A stale one changes nothing, and none clears a source problem.
- **Every finding is printed,** with its chain in order, and the exit code agrees with the report, unless
  it's 3. A paper doesn't pass if the checker noticed that it couldn't read some of it.

A mistake in reading can still let a flawed paper pass, and the [limits](#limits) list those that are known.

### What's only tested
- Following files, macros and conditionals, carrying each reference's line along, and noticing that a file
  is missing, cut off or not LaTeX.
- Finding the statements, with their kinds, labels, credit, declarations and restatements.
- Understanding titles, ranges and acknowledgements, and so deciding which statement each proof is for.
- Reading the command line and the decisions, and passing them on. That includes which statement a name
  stands for, whether a `declare` fits, and which message a stale decision gets.
- The wording of each line with its name and place, the summary, `--map` and the JSON's places of proofs.
- That `--short` works out the right folders, and changes no ruling on a decision with no short place.
- That no source problem is made up, and that a paper can't have a file outside its root read.

Besides examples, the tests generate papers and decisions, and compare the reports with a model that never
sees the LaTeX. Groups, switches and comments are compared with models of TeX's rules, though never with
TeX itself. A script checks a 12 MB book of 20,000 lemmas with 40,000 decisions, which takes about a second.

### The finer points that are proved
- A proof doesn't cite what it, or a proof around it, is proving. What's nested in a proof environment
  counts for it too, and an empty proof counts for nothing.
- A range cites the statements inside it that have the same heading as its ends, if each end is named by
  the first label in its statement.
- A "Proof of ..." section counts for its running text, and for any part whose title only mentions a result,
  but not for what was recognized as acknowledgements. It's set aside if it holds a proof environment for its
  subject that names it, follows its restatement or is empty, or a subsection that proves one of its subjects
  but has another list of them.
- No proof is given to a statement that was found to be a premise of its title.
- A proof that belongs to no statement and no other proof is reported. So is an undefined label in a proof,
  unless the command was only guessed to be a reference.
- Each reported chain is a shortest one, and each cycle is a shortest through its first statement. The
  JSON reads back as exactly the verdict, statements, citations, findings, problems and decisions.
- A decision applies only if its names stand for statements and it repeats none that applied. Apart from a
  `declare`, it then applies just when the paper fits it. An `ignore` goes by the checker's own count of
  citations, which isn't proved to be one for each reference. With no decisions, the paper is checked as written.
- `--short` gives the same findings, order and verdict, unless it changes a ruling on a decision. A name
  keeps its statement, unless it's no label and is the printed place of a statement that has none.
- Under `--short`, the paper's files are told apart from each other, and a decision's file from them all, so
  long as their names differ as seen from the main file's folder. Nothing else about where they are matters.
  Working out those names is only tested, and the text report shows all control characters alike.
- The count of lines never slips, and the test that each file is put to refuses a zero byte or a PDF 1.x header.

Two facts that these proofs need are checked on every run instead: that a library's ordering of the
statements lets the search for cycles skip some, and that a part of the paper comes after the one that it's in.

## What it reads
- **Files:** `\input`, `\include`, `\subfile`, `\import`, and packages and classes that are beside the
  paper.
- **References:** `\ref`, `\eqref`, `\cref`, `\autoref`, `\hyperref` and the like, ranges of them, and
  macros made with `\newcommand`, `\def`, `\let` or `\NewDocumentCommand`. It skips comments,
  verbatim text, `\iffalse` and the preamble of an included document. Where it can't tell which branch TeX
  would take, it reads both, and it only skips an environment that TeX is sure to skip.
- **Statements:** the usual environments, and any from `\newtheorem`, `\declaretheorem`,
  `\newtcbtheorem` or `\NewEnviron`. A restatement counts as the statement that it repeats.
- **Proofs:** environments such as `proof` and `proofof`. Each belongs to the statement that its title
  names, as in `[Proof of Theorem~\ref{main}]`, or else to the one before it. A section with such a
  heading is a proof too, apart from its acknowledgements. `[Proof that A implies B]` proves only B.
- **Credit:** `\begin{theorem}[\cite{wiles}]` needs no proof, but `[Conjecture of \cite{w}]` does.
- **Conjectures:** a result declares one by referring to it in its own statement.

It isn't TeX, and doesn't know printed numbers, so it can't follow a typed "by Lemma 2.3". A proof
that's only marked by `\textbf{Proof.}` or `\paragraph` is reported as missing. The paper has to
be a file, so one that's given as `/dev/stdin` or `<(...)` is refused with 2. NOTES.md has the finer rules.

### Two rules that go by words alone
**A title gives no credit** if "conjecture", "question" or "problem" comes directly before "of", "in" or
"from", with or without a number such as 3.1, IV or B between.
- Other wordings still get credit, though the result may be this paper's answer: `[Wiles's conjecture
  \cite{w}]`, `[Question posed in \cite{w}]`, `[Problems of \cite{w}]` and `[{\cite[Question 3]{w}}]`.
- A known theorem loses its credit if it's named that way, as `[Poincaré conjecture in dimension 3,
  \cite{p}]` is. An editor's `credit` restores it.

**Acknowledgements are no part of a "Proof of ..." section** if they're a subsection, a paragraph or an
environment that's called just that, in either spelling, singular or plural, or `acks`.
- Any other thanks still count as the proof's text, and so can make up a cycle or hide that it's empty:
  "Thanks", "Acknowledgements and funding", a bare `\textbf{Acknowledgements.}` or an unknown command such
  as `\acknowledgments`. So do acknowledgements inside a proof environment.
- Such a heading lasts until the next one that's no deeper, so a proof that goes on below it with no
  heading of its own loses those references.

## Limits
### How a flawed paper can still pass
**A dependency isn't seen** if:
- It's typed as a number or in words, or its reference is outside every proof.
- It's on an equation inside another proof, since a label there stands for no result.
- It's on a conjecture that a theorem assumes in its statement, but that its proof never cites. What
  uses that theorem isn't reported.
- A lemma that's proved inside a theorem's proof uses that theorem, or the theorem uses such a lemma
  with no `\ref` and the lemma's proof is deferred.
- It's in the text of a "Proof of ..." section, and a proof environment there names the subject, follows
  its restatement or is empty. That's so even if the environment only proves a part of it.
- It's inside a range that's written another way, such as "Lemmas \ref{a}, ..., \ref{c}".

**A missing proof isn't noticed** if:
- The result has a `\cite` in its title or at its start that gives credit, whatever the other paper says.
- Something with text in it is taken for the proof. That may be a sketch, the proof of one case, or a
  section that's headed as its proof and only introduces it or proves its other subjects.
- A title has the form of a proof's but means something else, as `[Lemma \ref{a} applied]` does. So
  does one whose implication is put another way, such as "gives", or `\to` with no statement after it.
- A proof that names no subject was meant for something other than the result before it. "Proof of the
  bound from Theorem \ref{a}" names none.
- The result has an unknown heading, and is declared in the `definition` or `remark` style.

**A decision still applies** if a revision changes what it was about, but not its names or its count. A
mention may have become a real use, or another statement with no label may have moved to that line.

**Some of the paper isn't understood** if:
- Its class or a package isn't beside it, or a file that one of those includes is missing. Their
  macros are then unknown, and so are statements with unusual names, which `--result` and
  `--conjecture` can supply.
- A statement or a proof is made another way, such as by hand, by `\newtcolorbox`, or by
  `\NewDocumentEnvironment` with its contents as an argument.
- A macro makes its reference through `\csname` or LaTeX's private commands, or has two possible
  definitions that refer to different labels. Only one of those is followed.
- A proof environment tests for an empty title in an unusual way, such as by measuring it.
- A definition is only local because it's in a formula or a table's cell, or an unknown command
  redefines a reference macro for good.
- An included file is cut off between two statements.
- A file comes by `\AtEndDocument` in the preamble, by `\includestandalone` or by `\@input`. It's left out
  with no warning.

**A slip on the command line is accepted silently** if it's a misspelled environment after `--conjecture`,
or a second `--decisions`, which replaces the first.

### How a sound paper can still fail
- It exits with 2 if it finds its files by `\input@path`, `\subfix`, `\jobname` or `\foreach`, or guards a
  missing one with `\IfFileExists`.
- An "Acknowledgement" that's declared by `\newtheorem` in the plain style is reported as unproved, unless
  `--given` names its environment.

### Known bugs
Each of these can let a flawed paper pass:
- **Dropped argument.** A branch that TeX may skip hides a macro's argument if it redefines the macro through
  another one, or if it comes first and a `\providecommand` follows.
- **Second label.** A range loses its inner statements if an end isn't named by the first label in it.
- **Claim called proof.** A claim is taken for a proof if its environment's name begins or ends with
  "proof", as `claiminproof` does.
- **Label with a space.** Such a label is missed by an unknown command like `\lemref`, and by `proofof`.
- **Boxed proof.** If the paper's proof environment opens a box with an option such as `after skip`, that's
  read as part of the title, and the proof can go to the wrong result.
- **Other lists.** A list called `properties` or `hypotheses` becomes a statement of its own, unless it
  comes from `\newlist` or is built on `enumerate` or `itemize`.
- **Corollary to.** "Proof of the corollary to Theorem \ref{t}" counts as a proof of the theorem.
- **Saved text.** Text that a macro saves for the appendix by `\expandafter\gdef` is lost with no warning.
- **Rare definitions.** After `\let\part\partial`, `\part` still ends a section. And `\edef` is read as
  `\def`, so a label that it saves can change later.

These give a wrong finding:
- **Opening words.** A proof that begins "Proof of Lemma \ref{a} carries over" is given to that lemma, which
  can also hide a cycle or a missing proof.
- **Counted twice.** A reference in a proof inside another proof of the same result makes two citations,
  so it takes `ignore 2`.
- **False conditional.** A command such as `\ifft` inside `\iffalse` makes the paper seem cut off.
- **Label as argument.** If the paper's `claim` environment takes an argument, a `\label` straight after
  its `\begin` is taken for that argument, and is called undefined.
- **Optional label.** If a macro only refers to an optional label when it's given, as with `\IfValueT`,
  leaving it out is reported as the undefined label "".

## For programmers
src/tex/ reads the LaTeX into an outline of sections, statements and proofs. src/link.stet attaches the
proofs and resolves their references, src/audit.stet finds the flaws, and src/report.stet prints them.

The tests of each file are beside it, under the same name. Those that run the whole command are in
src/main.tests and, by subject, in src/end_to_end/. The model is src/drafts.tests. To check a change, run:

    stet prove --thorough
    stet test --thorough --scripts
