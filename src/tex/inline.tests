fn prose_in(source: Str) -> Prose {
  var file = Input.of_file("a.tex", source), tokens = List<Token>()
  while file.next() is some(token) { tokens.push(token) }
  var expander = Expander()
  prose_of(edit expander, tokens)
}

fn references_in(source: Str) -> List<Text> {
  prose.references(prose_in(source)).map(label => "{label.name}@{label.place.line}")
}

test "each usual command is a reference" {
  command = each(`\ref`, `\ref*`, `\eqref`, `\autoref`, `\cref`, `\Cref `, `\zcref[S]`)
  expect references_in("by {command}\{lem:a_1}.") == ["lem:a_1@1"]
  expect references_in(`\hyperref[a]{the lemma}`) == ["a@1"]
}

test "only a list is split at its commas, and each label has its own line" {
  expect references_in("\\cref\{a, b,\n  c,}") == ["a@1", "b@1", "c@2"]
  expect references_in(`\ref{a,b}`) == ["a,b@1"]
}

test "a citation of another paper, a label and an unknown command are no references" {
  pieces = prose_in(`\cite[p.~1]{a}\label[lemma]{b}\reflect{c}`)
  expect pieces.has(:citation) and prose.references(pieces) == []
  expect prose.labels(pieces).map(label => label.name) == ["b"]
}

test "markup is dropped from the words" {
  expect prose.plain_text(prose_in(` \emph{Main}~{\bf Theorem} `)) == "Main Theorem"
}

test "an arrow is part of the text around it, and one that's always a word is spelled out" {
  expect prose_in(`(n\to 0) a\Leftarrow b`) == [:text("(n→0) a⇐b")]
  expect prose.plain_text(prose_in(`a\Rightarrow b`)) == "a implies b"
}
