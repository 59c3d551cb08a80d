import ./helpers { document_of, proved, stated }

const bare = `\begin{lemma} Text. \end{lemma}`

fn names_in(lines: [Str], others: [(Str, Str)] = []) -> Names {
  Names(Catalog(document_of(lines.join("\n"), others).blocks))
}

test "any label that stands for a statement is its name" {
  names = names_in([
    `\section{Results}\label{section}` + bare,
    stated("lemma", "a", `\label{also} \begin{equation}\label{eq:x_{2}}\end{equation}`),
    proved(`\label{in_proof} Text.`),
    `\begin{lemma}[Lemma \ref{a}, restated]\label{again}\end{lemma}`,
  ])

  expect names.statement_called(each("a", "also", `eq:x_{2}`, "again")) == 1
  expect names.statement_called(each("section", "in_proof", "A", " a", "")) is none
}

test "a place names the one statement there that has no label" {
  names = names_in([bare, stated("lemma", "a"), stated("lemma", "b") + bare, bare + bare + bare])
  expect names.statement_called("a.tex:1") == 0 and names.statement_called("a.tex:3") == 3
  expect names.statement_called(each("a.tex:2", "a.tex:4", "a.tex:5", "./a.tex:1")) is none
}

test "a place is spelled as the report prints it" {
  names = names_in(["\\input\{b\u{202e}}"], [("b\u{202e}.tex", bare)])
  expect names.statement_called("b\u{fffd}.tex:1") == 0
}

test "a label comes before a place, and one that's defined twice means the later statement" {
  names = names_in([bare, stated("lemma", "a.tex:1"), stated("lemma", "a"), stated("lemma", "a")])
  expect names.statement_called("a.tex:1") == 1 and names.statement_called("a") == 3
  expect names.statement_called("a.tex:3") is none
}

// a.tex has a lemma with no label on line 1, and then includes the others.
fn short_names_in(others: [(Str, Str)]) -> Names {
  lines = others.map(((name, _)) => "\\input\{{name}}")
  document = document_of(bare + lines.join(""), others, "x/")
  Names(Catalog(document.blocks), place_style.telling_apart(document.files))
}

test "a short place names a statement if no other without a label has it" {
  names = short_names_in([
    ("x/b.tex", [bare, bare, stated("lemma", "k")].join("\n")),
    ("y/b.tex", [bare, "", bare].join("\n")),
  ])

  expect names.statement_called("b.tex:1") is none
  expect names.statement_called("x/b.tex:1") == 1 and names.statement_called("y/b.tex:1") == 4
  expect names.statement_called("b.tex:2") == 2 and names.statement_called("b.tex:3") == 5
}

test "a label comes first, then a place as it's printed, and then a full place" {
  names = short_names_in([("x/a.tex", [bare, bare, stated("lemma", "x/a.tex:2")].join("\n"))])
  expect names.statement_called("x/a.tex:2") == 3
  expect names.statement_called("a.tex:1") == 0 and names.statement_called("x/a.tex:1") == 1
  expect names.statement_called("x/x/a.tex:1") == 1
}

test "a printed place never names a statement in another file" {
  names = short_names_in([("b.tex", bare + bare), ("y/b.tex", [bare, bare].join("\n"))])
  expect names.statement_called(each("b.tex:1", "b.tex:2")) is none
}
