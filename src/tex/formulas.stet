// Formulas that have no dollar signs. One that's made only of commands still prints something.
import ../place { Place }
import ../prose { Prose }
import ./input { Input }
import ./lexer { Token }

// Knows whether the reader is in such a formula.
pub type Formulas { is_open: Bool = false }

pub fn Formulas.new() -> Formulas { Formulas {} }

// A formula that was left open ends at the next heading, statement or proof.
pub type Event = begin(environment: Str) | end(environment: Str) | opener | closer | new_block

const formula_environments: List<Text> = [
  "math", "displaymath", "equation", "eqnarray", "align", "flalign", "gather", "multline", "dmath",
]

// These print nothing, or just a placeholder or the mark that ends a proof.
const blank_commands = `\ , : ; ! > / quad qquad enspace thinspace space hfil hfill strut par `
  + "mathstrut nonumber notag eqno leqno displaybreak allowbreak displaystyle textstyle "
  + "scriptstyle relax protect ignorespaces global expandafter begingroup endgroup bgroup egroup "
  + "dots ldots cdots vdots Box square blacksquare qedsymbol popQED"

const blanks: Set<Text> = Set.of(blank_commands.words().map(name => copy name))

fn is_formula(environment: Str) -> Bool {
  formula_environments.any(name => name == environment.trim_suffix("*"))
}

pub fn Formulas.follow(edit self, event: Event) {
  @is_open = match event {
    :begin(environment) => @is_open or is_formula(environment)
    :end(environment) => @is_open and not is_formula(environment)
    :opener => true
    :closer | :new_block => false
  }
}

// Reads a command that's otherwise unknown, which may open or close a formula, or be a part of one.
pub fn Formulas.read_command(
  edit self,
  edit body: Prose,
  edit input: Input,
  name: Str,
  place: Place,
) {
  if name is "[" | "(" or is_formula(name) {
    @follow(:opener)
  } else if name is "]" | ")" or (name.strip_prefix("end") is some(ended) and is_formula(ended)) {
    @follow(:closer)
  } else if @is_open {
    // One such as \text prints no more than its argument.
    is_blank = input.peek()?.kind is some(:open) or blanks.has(name)
    if not is_blank { prose.add_formula(edit body) }
  } else if name == "ensuremath" and input.peek()?.kind is some(:open) {
    formula = [Token { kind: :open, place }] + input.argument() + [Token { kind: :close, place }]
    input.put_back(formula + [Token { kind: :command(")"), place }])
    @follow(:opener)
  }
}
