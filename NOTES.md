# Notes

## Open questions about the spec
1. **Does a result pass on a conjecture that only its statement names?** Say a theorem begins "Assume
   Conjecture 1", and its proof never refers to the conjecture. SPEC.md says that only references
   inside a proof are dependencies, so a corollary of that theorem is not reported. Counting the
   statement would catch it, but would also accuse all that follows from "Conjecture 1 is false".
2. **What declares a conjecture?** Here, a reference to it in the result's own statement. Naming it
   in words, or writing "under the assumptions of Theorem 2", doesn't.
3. **What credits a result to another paper?** Here, a `\cite` in the statement's title or at its
   very start. A bare name, as in `[Gauss]`, doesn't.
4. **Is an equation a result?** Here, any label inside a statement stands for that statement. A label
   inside a proof stands for no result, since lemmas often borrow notation from the main proof.
5. **Is a conjecture with a proof still a conjecture?** Here it is, since the proof may be of a
   special case.

## Rules that must always hold
1. Every result that takes part in a circular argument is reported, and no circle is made up.
2. Only a reference inside a proof is a dependency, and a proof that names its own statement is never
   a circle.
3. Every result with no proof is reported, unless it's credited to another paper. A proof counts
   wherever it is in the paper.
4. Every result that rests on a conjecture, through however many others, is reported unless its
   statement says so.
5. Each step of a reported chain gives the file and the line where that reference is written.
6. A paper that couldn't be read in full never passes as sound.
