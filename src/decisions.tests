fn line(number: Int) -> Place { Place { file: Frozen.of("d"), line: number } }

test "each kind of decision is read" {
  (written, change, count): (Str, Change<Text>, Int) = each(
    (`ignore {a} {b}`, :ignore("a", "b"), 1),
    (`ignore 12 {a} {b}`, :ignore("a", "b"), 12),
    (`link {a} {b}`, :link("a", "b"), 1),
    (`credit {a}`, :credit("a"), 1),
    (`accept {a}`, :accept("a"), 1),
    (`declare {a} {b}`, :declare("a", "b"), 1),
  )

  spaced = written.replace(" ", each(" ", " \t ", "\u{a0}"))
  expect parse("d", " {spaced}  see # {`{c}`} \t")
    == [Decision { place: line(1), change, count, reason: `see # {c}` }]
}

test "braces in a name nest, and need no spaces beside them" {
  [decision] = parse("d", `link{x_{2}^{{a}}}{é, b}why}`) else panic("there's one line")
  expect decision.change == :link(`x_{2}^{{a}}`, "é, b") and decision.reason == "why}"
}

test "comments and blank lines are skipped, but counted" {
  lines = ["# first", "", " \t", `accept {a} x`, `  # accept {b} x`, `accept {c} x`]
  text = each("", "\u{feff}") + lines.join(each("\n", "\r\n", "\r")) + each("", "\n")
  expect parse("d", text).map(decision => decision.place) == [line(4), line(6)]
  expect parse("d", "") == []
}

test "a file that isn't UTF-8 is read as Latin-1" {
  expect parse("d", concat([`credit {a} Poincar`, [0xe9]]))[0].reason == "Poincaré"
}

test "the first line that has another form is refused" {
  (written, mistake): (Text, Mistake) = each(
    (each("allow ", "Accept ", "accepted ", "ignore2 ", "") + `{a} {b} x`, :bad_word),
    (
      "ignore {each("0", "-1", "+1", "1.0", "two", "1 1", "9".repeat(20))} " + `{a} {b} x`,
      :bad_count,
    ),
    (each("link", "credit", "accept", "declare") + ` 1 {a} {b} x`, :bad_count),
    (
      copy each("accept", "accept a x", `link {a} x`, `ignore 2 {a}`, `declare {a} to {b} x`),
      :no_name,
    ),
    (copy each(`accept {a x`, `accept {a{b} x`, `link {a} {b x`), :unclosed_name),
    (each(`accept {a}`, `link {a} {b}`) + each("", " \t", "\u{a0}"), :no_reason),
  )

  text = [`accept {a} x`, written, "worse"].join("\n")
  expect parse("d", text) fails BadLine { place: line(2), mistake }
}

const scraps: List<Text> = [
  "ignore",
  "accept",
  `{a}`,
  "\{",
  "}",
  " ",
  "2",
  "é",
  "#",
  "\n",
  "\u{a0}",
]

type Scrap = Int where 0 <= it < scraps.size

test "any jumble is refused, or gives decisions that have reasons" (jumble: List<Scrap>) {
  decisions = parse("d", jumble.map(scrap => scraps[scrap]).join("")) catch _ { return }
  expect decisions.all(one => one.count >= 1 and not one.reason.is_blank())
}
