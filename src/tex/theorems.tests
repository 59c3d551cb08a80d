// Kinds of statement, and their headings and titles.
import ../helpers { document_of, problems }
import ./reader { blocks_of }

fn declared_as(declaration: Str) -> List<Text> { blocks_of("{declaration}\\begin\{x}\\end\{x}") }

test "a declared environment takes its role from its heading" {
  declaration = each(
    `\newtheorem{x}[theorem]{Main Conjecture}`,
    `\newtheorem{x}{Main Conjecture}[section]`,
    `\newtheorem*{x}{\name}\def\name{Main Conjecture}`,
    `\spnewtheorem{x}{Main Conjecture}{\bfseries}{\itshape}`,
    `\declaretheorem[style=definition, name={Main Conjecture}]{y, x}`,
  )

  expect declared_as(declaration) == ["0>Main Conjecture/conjecture@1"]
  expect blocks_of(`\newtheorem{prop}{Property}\begin{prop}\end{prop}`)
    == ["0>Property/observation@1"]
  expect declared_as(`\newtheorem*{x}{Proof}`) == ["0>proof@1"]
}

test "an unknown heading needs a proof if it's in the style of a theorem" {
  expect declared_as(`\declaretheorem{x}`) == ["0>X/result@1"]
  expect declared_as(`\theoremstyle{remark}\newtheorem{x}{Aside}`) == ["0>Aside/observation@1"]
}

test "a theorem style ends with its group, and what's declared in it doesn't" {
  group =
    each(`{X}`, `\begingroup X\endgroup`).replace("X", `\theoremstyle{remark}\newtheorem{y}{Aside}`)
  expect declared_as(group + `\newtheorem{x}{Addendum}\begin{y}\end{y}`)
    == ["0>Aside/observation@1", "0>Addendum/result@1"]
}

test "a title may be a list of options" {
  [_, block] =
    document_of(`\begin{lemma}[name={A, B}, label=x]\end{lemma}`).blocks else panic("one")
  expect prose.plain_text(block.title) == "A, B" and prose.labels(block.title)[0].name == "x"
}

test "a boxed theorem has the heading, title and label that it's given" {
  (declaration, use, label) = each(
    (`\newtcbtheorem{x}{Main Conjecture}{}{th}`, `\begin{x}{T}{a}\end{x}`, "th:a"),
    (`\NewTcbTheorem[auto counter]{x}{Main Conjecture}{}{}`, `\begin{x}{T}{a}\end{x}`, "a"),
    (`\newtcbtheorem{x}{Main Conjecture}{label separator=-}{th}`, `\begin{x}{T}{a}\end{x}`, "th-a"),
    (
      `\newtcbtheorem{x}{Main Conjecture}{}{th}`,
      "\\begin\{x}[colback=red]\n\{T}\n\{}\\end\{x}",
      "",
    ),
    (`\newtcbtheorem{x}{Main Conjecture}{}{th}`, `\begin{x}[label=b]{T}{}\end{x}`, "b"),
    (`\newtcbtheorem{x}{Main Conjecture}{}{th}`, `\begin{x*}{T}{\bf a}\end{x*}`, ""),
  )

  source = declaration + use + `$\x{y}$`
  expect blocks_of(source) == ["0>Main Conjecture/conjecture@1"] and problems([source]) == []
  block = document_of(source).blocks[1]
  expect prose.plain_text(block.title) == "T"
  expect prose.labels(block.title).map(found => found.name).join(" ") == label
}

test "a restatable statement of an unknown kind needs a proof" {
  expect blocks_of(`\begin{restatable}{x}{again}\end{restatable}`) == ["0>x/result@1"]
}

test "a drawn derivation is no proof" { expect blocks_of(`\begin{prooftree}\end{prooftree}`) == [] }
