// Formulas that have no dollar signs. One that's made only of commands still prints something.
part of reader

const formula_environments: List<Text> = [
  "math", "displaymath", "equation", "eqnarray", "align", "flalign", "gather", "multline", "dmath",
]

// These print nothing, or just a placeholder or the mark that ends a proof.
const blank_commands = `\ , : ; ! > / quad qquad enspace thinspace space hfil hfill strut par `
  + "mathstrut nonumber notag eqno leqno displaybreak allowbreak displaystyle textstyle "
  + "scriptstyle relax protect ignorespaces global expandafter begingroup endgroup bgroup egroup "
  + "dots ldots cdots vdots Box square blacksquare qedsymbol popQED"

const blanks: Set<Text> = Set.of(blank_commands.words().map(name => copy name))

fn is_formula(environment: Str) -> Bool {
  formula_environments.any(name => name == environment.trim_suffix("*"))
}

// Notes what a command that's otherwise unknown does to a formula.
fn Reader.follow_formula(edit self, edit input: Input, name: Str, place: Place) {
  if name is "[" | "(" or is_formula(name) {
    @is_in_formula = true
  } else if name is "]" | ")" or (name.strip_prefix("end") is some(ended) and is_formula(ended)) {
    @is_in_formula = false
  } else if @is_in_formula {
    // One such as \text prints no more than its argument. A dollar sign is text, but is no word.
    is_blank = input.peek()?.kind is some(:open) or blanks.has(name)
    if not is_blank { prose.add_character(edit @outline.body(), '$') }
  } else if name == "ensuremath" and input.peek()?.kind is some(:open) {
    formula = [Token { kind: :open, place }] + input.argument() + [Token { kind: :close, place }]
    input.put_back(formula + [Token { kind: :command(")"), place }])
    @is_in_formula = true
  }
}
