import ./helpers { linked, proved, stated }

fn rulings_on(lines: [Str], decided: [Str]) -> List<Ruling> {
  found = linked(lines)
  judge(decisions.parse("d", decided.join("\n")), Names(found.catalog), found.paper)
}

// Each decision's message if it's stale, or else "applied".
fn outcomes(lines: [Str], decided: [Str]) -> List<Text> {
  rulings_on(lines, decided).map(ruling => match ruling.outcome {
    :applied(_) => "applied"
    :stale(staleness) => staleness.message()
  })
}

const nothing = "it changes nothing"

fn sample() -> List<Text> {
  [
    stated("conjecture", "c") + stated("definition", "d") + stated("lemma", "k", `\cite{x}`),
    stated("lemma", "a", `\label{a2}`),
    stated("lemma", "b") + proved(`\ref{a} \ref{a2} \ref{b} \ref{c}`),
    stated("theorem", "t", `Assume \ref{c}.`) + proved(`\ref{b}`),
  ]
}

test "a decision is stale for the first name that no statement has" {
  word = each("ignore", "link", "declare")
  expect outcomes(sample(), [word + each(` {x} {y} why`, ` {x} {a} why`, ` {a} {x} why`)])
    == ["no statement is called x"]
  expect outcomes(sample(), [each(`credit {x} why`, `accept {x} why`)])
    == ["no statement is called x"]
}

test "an ignore has to have the paper's own count" {
  (decision, outcome) = each(
    (`ignore 2 {b} {a} why`, "applied"),
    (`ignore {b} {a} why`, "expected 1 citation, but found 2"),
    (`ignore 3000 {b} {a} why`, "expected 3,000 citations, but found 2"),
    (`ignore {b} {b} why`, "expected 1 citation, but found 0"),
    (`ignore {t} {c} why`, "expected 1 citation, but found 0"),
    (`ignore {t} {a} why`, "expected 1 citation, but found 0"),
  )

  expect outcomes(sample(), [`link {t} {a} why`, decision]) == ["applied", outcome]
}

test "a link to itself or to what the paper cites changes nothing, even if that's ignored" {
  link = each(`link {a} {a2} why`, `link {t} {b} why`, `link {b} {c} why`)
  expect outcomes(sample(), [`ignore {b} {c} why`, link]) == ["applied", nothing]
}

test "only a missing proof can be credited or accepted" {
  word = each("credit", "accept")
  expect outcomes(sample(), [word + each(` {b} why`, ` {c} why`, ` {d} why`, ` {k} why`)])
    == [nothing]
  expect outcomes(sample(), [`link {a} {k} why`, word + ` {a} why`]) == ["applied", "applied"]
}

test "a repeat is of a decision that applied, by whatever name, and comes before a wrong count" {
  decided = [`ignore {b} {a} x`, `ignore 2 {b} {a} x`, `ignore 5 {b} {a2} x`, `ignore 2 {b} {a} x`]
  expect outcomes(sample(), decided)
    == ["expected 1 citation, but found 2", "applied", "it repeats line 2", "it repeats line 2"]

  (first, second) = each(
    (each(`credit {a} x`, `accept {a} x`), each(`credit {a2} y`, `accept {a} y`)),
    (`link {t} {a} x`, `link {t} {a2} y`),
    (`declare {b} {c} x`, `declare {b} {c} y`),
  )

  expect outcomes(sample(), ["# note", first, second]) == ["applied", "it repeats line 2"]
  expect outcomes(sample(), [`link {a} {k} x`, `link {k} {a} x`]) == ["applied", "applied"]
}

test "a declare is needed only by what would be reported as resting on that conjecture" {
  idle = each(`{t} {c}`, `{a} {c}`, `{c} {c}`, `{b} {a}`, `{c} {b}`)
  expect outcomes(sample(), ["declare {idle} why", "declare {idle} again"]) == [nothing, nothing]
}

test "a declare is judged after every ignore and link that applies, even a later one" {
  (statement, later, expected): (Str, Str, List<Text>) = each(
    (`{b}`, `ignore {b} {c} why`, [nothing, "applied"]),
    (`{b}`, `ignore 2 {b} {c} why`, ["applied", "expected 2 citations, but found 1"]),
    (`{k}`, `link {k} {t} why`, ["applied", "applied"]),
  )

  expect outcomes(sample(), ["declare {statement} " + `{c} why`, later]) == expected
}

test "a decision about a theorem doesn't reach a claim in its proof, nor the other way round" {
  lines = [
    stated("conjecture", "c") + stated("theorem", "t"),
    proved(stated("claim", "inner") + proved(`\ref{c}`)),
  ]

  (name, other) = each((`{t}`, 2), (`{inner}`, 1))
  rulings = rulings_on(lines, [each("declare ", "ignore ") + name + ` {c} why`])
  found = audit.audit(amended(linked(lines).paper, rulings))
  expect found.reliances.map(reliance => Int(reliance.statement)) == [other]
}
