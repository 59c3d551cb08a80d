# Notes

There's no open question about the spec. Where the program is known to break a rule, the rule stands, and
points to the limits in README.md, or names one of the known bugs there.

## Rules that must always hold
1. Every result that takes part in a circular argument is reported, and no circle is made up. That's so of
   what's left after the decisions, and of what a link creates. (The limits list the cycles that are missed.)
2. Only a reference inside a proof, or an editor's `link`, is a dependency. Only an editor's `ignore`
   drops one. A proof that names its own statement is never a circle.
3. Every result with no proof is reported, unless it's credited to another paper or an editor accepts
   it. A proof counts wherever it is in the paper. (Bugs: Boxed proof, Opening words, Claim called proof.)
4. Every result that rests on a conjecture, through however many others or an editor's links, is reported
   unless its statement says so, or an editor declares that it does. (Bug: Other lists.)
5. Each step of a reported chain gives the file and the line where that reference or link is written.
6. A paper that couldn't be read in full never passes as sound. (Bug: Saved text. See also the limit on
   `\AtEndDocument`, `\includestandalone` and `\@input`.)
7. A title never proves a result that it only mentions, nor its own premise. (Bug: Corollary to.)
8. A reference macro is followed alike, whether the paper defines it, or a package or a class beside it.
9. What TeX skips or undoes hides nothing that TeX would show. So an environment that TeX prints is never
   skipped, and no reference is hidden by a group that has ended, by a fallback for a standard command, or
   by the preamble of an included document. (Bug: Dropped argument.)
10. A decision changes only what it names, and clears no source problem. One that the paper no longer
    fits changes nothing, and is reported.
11. `--short` only shortens places, and never what an author or an editor wrote. Apart from decisions that
    use a short place, it changes no finding, no order and no exit code.
12. With `--short`, two files are never written alike, even if one is the file of decisions, and renaming
    the paper's folder changes no place inside it.

## Other rules
**Statements**
- A statement's heading decides its kind, by the table in src/roles.stet. Theorems, lemmas,
  propositions, corollaries and claims need proofs. A hypothesis is a conjecture, but an assumption
  or a question isn't. An unknown heading in any style but `definition` or `remark` needs a proof. (Bug:
  Claim called proof.)
- A theorem from `\newtcbtheorem` is labeled with its prefix, a colon and its last argument. With no
  prefix there's no colon, and a starred one has no such label.
- An environment from `\NewEnviron` is read as its definition. If that begins no statement or proof, but
  the environment is called `claim` or `myproof`, say, it's taken for one.
- A list inside a statement is a part of it, even if it's called `properties` or `hypotheses`. (Bug:
  Other lists.)
- Any label inside a statement stands for it, and it's shown by its heading and the first of them. (Bug:
  Label as argument.)
- A label that's defined twice means the later place, so a statement whose labels are all defined again
  can't be named in a decision.
- Naming a conjecture in words, or writing "under the assumptions of Theorem 2", doesn't declare it. A
  result that cites a conditional theorem has to declare the conjecture too.
- A conjecture is still one if it has credit, an `accept` or a proof, since the proof may be of a special case.
- A bare name, as in `[Gauss]`, gives no credit. Nor does a citation beside words such as "improves" or
  "extension of", even in a name like "Generalized Stokes theorem".
- A note in brackets at a statement's start is like a title, so `(Conjecture of \cite{w})` gives no credit.
- The proof of a credited result is checked like any other.
- A restatement comes from thm-restate, or is headed or titled like "Theorem \ref{a}, restated". Only
  the original can declare a conjecture or give credit. One titled "of Theorem \ref{a}" or "see Theorem
  \ref{a}" is a new result.

**Proofs**
- A proof that names no subject goes to the last result, fact or example before it in the same
  `\section`, past any remark, definition or conjecture, or to a restatement of any kind. If that one has
  just been proved, it's reported and not guessed at, unless it's titled like "Second proof" or "Proof of
  (ii)". (Bug: Opening words.)
- After a sketch, the next such proof in the same `\section` is a second proof of what was sketched, unless
  a result, fact or example comes between. In a later `\section` it's reported. A sketch has "sketch",
  "outline" or "idea" in its title or in its environment's name.
- A `\qed` in a statement is no proof.
- A formula is text even if it's made only of commands. Without dollar signs, one that has just spacing,
  labels, dots or a closing mark such as `\qedhere` isn't.
- Each subject of a joint proof depends on all that it cites, apart from the other subjects.
- A claim inside a proof shares the declared conjectures of what that proves. If the claim's proof is
  deferred, naming the theorem there cites it.
- The lemmas in a "Proof of ..." section are no part of its text. A proof environment in it that doesn't
  set that text aside is a second proof. What follows its acknowledgements, under a new heading or after
  their environment, is its text again.
- `\ref{a}--\ref{c}` is a range. So is `Lemmas \ref{a} to \ref{c}`, with a plural heading directly before it,
  and `\ref{a}--Lemma \ref{c}`, where the word is the heading of both. "Through" counts as a dash. A proof
  cites all of a range, and a title proves all of it. (Bug: Second label.)

**Titles**
- A title may name its subject in words, as in "Proof of the Main Theorem", but not by its number.
- A title proves a statement only if a word for a proof comes before it, or nothing does but "of" and
  the statement's name. The words are listed in src/titles.stet. "End of the proof of" counts, but
  "Remark on the proof of", "Proof of a corollary of" and "Sketch, in the spirit of" don't. (Bug:
  Corollary to.)
- A title that only mentions a statement heads a part of the proof environment or the "Proof of ..."
  section that it's in. Anywhere else it's reported.
- The argument of a `proofof` that the paper doesn't define names its subject, or is its label. (Bug:
  Label with a space.)
- What follows words such as "using", "applying" or "conditional on" is cited and not proved.
- What comes before "implies" is cited too, and in a chain just the last is proved. The conclusion may be
  named in words. If it names no statement, or there's no word for a proof, as in `[Lemma \ref{a} implies
  Theorem \ref{b}]`, the title is only a mention.
- `\Rightarrow` always means "implies". Between two statements `\to` and `\rightarrow` do too, and
  `\Leftarrow` means "from".
- An implication between two items of a statement proves that statement. They may go by their labels, or be
  written as in `[Proof of Theorem \ref{t}, (i) $\Rightarrow$ (ii)]`. That needs punctuation after the
  reference, or an item on each side of the arrow, and no "that" before it. A bare
  `[Proof of Theorem \ref{t} $\Rightarrow$]` only mentions the theorem.
- A joint title lists its subjects with "and" or commas. Each may be named by a known heading or one of
  the paper's own, after words with capitals, as in "Key Lemma". Any other word ends the list, and
  what follows is cited, since a wrong guess would hide a missing proof. Each subject needs a `\ref`,
  and may have a note in brackets after it.

**Decisions**
- The file's encoding and line endings are read as a paper's are. It may be a pipe.
- Spaces around a line, even a comment, don't matter, and nor do those beside a name's braces. Those
  inside them are part of the name. All that follows the last name is the reason, even more braces.
- N is written in digits alone. One that doesn't fit in 63 bits makes a bad line.
- A label comes before a place that's spelled the same. A full place depends on how the paper is named on
  the command line.
- If `--short` keeps a file's folders, a decision may still leave them all out, so long as no file is
  printed with that bare name, and the place fits just one statement with no label.
- An `ignore` counts each reference, even on one line, and each range that takes B in. It never counts or
  drops a link, and a link to what the paper has A cite is stale even if that's ignored. (Bug: Counted twice.)
- A decision about a claim inside a proof changes nothing for what that proof proves, nor the other way
  round. So a reference in the claim's proof takes an `ignore` for each, and the claim needs its own
  `declare`.
- `credit` shows as credit in the map and the JSON, and `accept` doesn't.

**Reports**
- A reference is placed on the line of its label. If a macro supplies the label, that's the line where
  the macro is used.
- A label is only reported as undefined where a proof refers to it. (Bug: Optional label.)
- Source problems are in the order of their full places, even with `--short`.
- If the system can't read an included file, `--short` leaves the system's path out of the reason, since
  that may be just a folder.

**LaTeX**
- Nothing before `\begin{document}` is part of the paper, if there is one. `\includeonly` is ignored.
- A `\begin{document}` with no `\end{document}` means that the paper was cut off. An `\end{document}`
  or `\endinput` in a branch that TeX may skip is passed over. `\enddocument` is the same as
  `\end{document}`, unless a brace after it shows that it's only being patched.
- An included file that holds a whole document ends only itself. If labeled statements came before it,
  they aren't taken for a preamble. Its class is never read, and its preamble is only read if `standalone`
  has the option `subpreambles`.
- The latest definition of a macro, switch, environment or theorem style wins. Unless it's global, it
  ends with its braces, `\begingroup` or environment. `\ref`, `\label`, `\cite` and `\input` can't be
  redefined. (Bug: Rare definitions.)
- An unknown command's braces may be no group, so what's set in them lasts only if it shows more, and a
  switch that they change is unknown. What's set in `\AtBeginDocument` lasts.
- A definition in a branch that TeX may skip can't hide an argument or an environment that the one
  before it shows. So the text of a paper's full version is read, and so are a draft's notes. (Bug:
  Dropped argument.)
- If such a branch, or what follows an `\endinput` in one, redefines `\cref` or the like, both meanings are
  read. Where they give different labels, each is cited if it exists, and none is reported as undefined.
- The conditionals that are decided are `\iffalse`, `\iftrue`, `\if0` and `\newif`'s. Each argument of
  `\ifthenelse`, `\DeclareOption` and the like is a branch that TeX may skip, and a switch set there is
  unknown. (Bug: False conditional.)
- In an environment's opening code, a usual test of whether an argument is empty is decided too. The tests
  are listed in src/tex/emptiness.stet. `[]` counts as no argument.
- An environment is skipped if, with the switches as they are where it's used, its own opening code is
  sure to reach `\comment` or `\verbatim`. Neither counts in braces, with an argument, or once the paper
  has redefined it. `comment` itself is read if `\comment` is the paper's macro for a note.
- The arguments of `\vspace`, `\color`, `\index` and the like aren't text, but those of an unknown
  command are. A `thebibliography` ends the section before it.
- `\catcode` or `\@makeother` can make `%` an ordinary character, until its group or its file ends. A macro
  can't do that, and no other character's code is followed.
- A macro isn't expanded inside its own expansion. One that makes over 5 million tokens stops the run.
- A macro with delimited parameters gets no arguments, so its `\ref{#1}` is an undefined label.
- A class, and what it loads, can't redefine a section command or `proof`. Its definition of a proof
  environment that takes a subject is followed.
- An unknown command whose name ends in "ref" is a reference if its argument is a label, and is
  otherwise ignored. (Bug: Label with a space.)
- An included file can't have an absolute name, or be in /dev or /proc, whatever the root is.
- A file that isn't UTF-8 is read as Latin-1. A PDF, a file in UTF-16 or any other with a zero byte
  can't be read. Nor can the pages of an `\includepdf`, so it exits with 2 even for a cover page.
- A file with no `\begin{document}`, section, statement or proof isn't a paper, and exits with 2. A
  paper that just states no results is sound.
