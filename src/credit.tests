import ./helpers { unproved }

fn needs_proof(start: Str) -> Bool {
  not unproved(["\\begin\{theorem}{start} All is well. \\end\{theorem}"]).is_empty()
}

test "a citation in the title, or at the very start, credits a result" {
  expect not needs_proof(
    each(
      `[Wiles \cite{w}]`,
      `[{\citep[Theorem 2]{w}}]`,
      `\label{a} \cite[p.~3]{w}`,
      `{\rm (see Wiles, \cite{w})}`,
      `\label{a}[\cite{w}]`,
    )
  )
}

test "a citation that's only discussed, or a bare name, doesn't" {
  expect needs_proof(
    each(
      `[Gauss]`,
      `[Improving on \cite{w}]`,
      `(generalizes \cite{w})`,
      `The bound of \cite{w} is sharp.`,
      `(i) The bound of \cite{w} is sharp.`,
    )
  )
}

test "an author and a year from the bibliography credit a result" {
  expect not needs_proof(`[\citeauthor{w} \citeyearpar{w}]`)
}

test "the citation commands of natbib, biblatex and the journals' styles all give credit" {
  commands = [
    "citet citep citealt citealp citeauthor citeyear citeyearpar citenum citetalias citepalias",
    "Citet Citep Citealt Citealp Citeauthor",
    "Cite parencite Parencite textcite Textcite autocite Autocite smartcite Smartcite footcite",
    "supercite fullcite cites Cites parencites textcites Textcites autocites",
    "citeA citeN citeNP citeasnoun shortcite ocite onlinecite",
  ].join(" ")
    .words()
    .list()

  expect not needs_proof("[\\{each(commands)}\{w}]")
  expect needs_proof(`[\nocite{w}]`)
}

test "an extension of another paper's result needs a proof" {
  expect needs_proof(each(`[Extension of \cite{w}]`, `(\cite{w}, improved)`))
}

test "a note gives credit by its words, in a title or at the start, on either side" {
  (words, is_new) = each(
    ("improves", true),
    ("a generalization of", true),
    ("extended", true),
    ("an extension of", true),
    ("a stronger form of", true),
    ("see", false),
    ("Tietze extension theorem", false),
  )

  note = each("{words} \\cite\{w}", "\\cite\{w}, {words}")
  start = each("[{note}]", "({note})", "\\label\{a}[{note}]")
  expect needs_proof(start + " The bound extends to all $n$.") == is_new
}

test "a theorem that answers another paper's conjecture or question needs a proof" {
  expect needs_proof(each(`[Conjecture of \cite{w}]`, `[Question 3 in \cite{w}]`))
}

test "a citation gives no credit just when it's the source of what was asked" {
  (noun, is_asked) = each(
    (each("Conjecture", "a question", "Open Problem"), true),
    (each("Theorem", "Subproblem"), false),
  )

  number = each("", " 3", "~1.2(a)", " IV", " B", ` \ref{q}`)
  (link, is_source) = each(
    (each(" of", " in", " from"), true),
    (each(",", ", in", " proved in", " inequality", ` \cite{v} in`), false),
  )

  note = noun + number + link + ` \cite{w}`
  start = each("[{note}]", "({note.replace("(a)", "a")})")  // A note ends at its first bracket.
  expect needs_proof(start) == (is_asked and is_source)
}
