// A macro's definition, and what one call of it turns into.
import ../place { Place }
import ./commands { Syntax }
import ./emptiness
import ./input { Input }
import ./lexer { Origin, Token }

type Parameter = required | optional(fallback: List<Token>) | star

pub type Macro {
  parameters: List<Parameter>,
  pub readonly body: List<Token>,
  pub is_from_class: Bool = false,
  pub is_opening: Bool = false,  // It's the code that takes an environment's arguments.
}

pub fn Macro.constant(take body: List<Token>) -> Macro { Macro { parameters: [], body } }

pub fn read_definition(edit input: Input, syntax: Syntax) -> Macro {
  match syntax {
    :latex => read_latex_definition(edit input)
    :tex => read_tex_definition(edit input)
    :document => read_document_definition(edit input)
  }
}

// Reads what follows the name in \newcommand{\name}[2][default]{body}.
fn read_latex_definition(edit input: Input) -> Macro {
  var parameters = List<Parameter>()
  if input.optional_argument() is some(digits) {
    if lexer.spelling(digits).to_int() is some(count) and 0 <= count <= 9 {
      parameters.grow_to(count, :required)
    }

    if input.optional_argument() is some(fallback) and not parameters.is_empty() {
      parameters[0] = :optional(fallback)
    }
  }

  Macro { parameters, body: input.argument() }
}

// Reads what follows the name in \def\name#1#2{body}. A macro with delimited parameters is taken to
// have none, so a \ref{#1} in it is reported as an undefined label, and isn't silently lost.
fn read_tex_definition(edit input: Input) -> Macro {
  var pattern = List<Token>()
  while input.next_if(token => token.kind is not :open) is some(token) { pattern.push(token) }
  spelled = lexer.spelling(pattern)
  count = if "#1#2#3#4#5#6#7#8#9".starts_with(spelled) { spelled.size / 2 } else { 0 }
  Macro { parameters: List.filled(count, Parameter.required), body: input.argument() }
}

// Reads what follows the name in \NewDocumentCommand{\name}{s O{default} m}{body}. Other kinds of
// parameter are treated as delimited ones are.
fn read_document_definition(edit input: Input) -> Macro {
  var letters = Input.of_tokens(input.argument()), parameters = List<Parameter>()
  while letters.next_nonblank() is some(token) {
    match token.kind {
      :character('m') => parameters.push(:required)
      :character('o') => parameters.push(:optional([]))
      :character('O') => parameters.push(:optional(letters.argument()))
      :character('s') => parameters.push(:star)
      :character('+' | '!') => {}
      else => return Macro.constant(input.argument())
    }
  }

  Macro { parameters, body: input.argument() }
}

pub fn Macro.append(edit self, tokens: [Token]) { @body.extend(tokens) }

// Whether the body is written in LaTeX's private commands, which can't be followed here.
pub fn Macro.uses_internals(self) -> Bool {
  @body.any(token => token.kind is :command(name) and name.has('@'))
}

// Whether the code of a \NewEnviron prints the environment's contents itself.
pub fn Macro.shows_body(self) -> Bool { @body.any(token => token.is_command("BODY")) }

pub fn Macro.required_count(self) -> Int { @parameters.count(parameter => parameter is :required) }

pub fn Macro.requires_argument(self) -> Bool { @required_count() > 0 }

// An argument that a macro doesn't take is left in the text.
fn Macro.shows_argument(self, number: Int) -> Bool {
  number > @parameters.size or any at in 1..@body.size {
    @body[at - 1].is_character('#') and @body[at].is_character(digit(number))
  }
}

fn digit(number: Int) -> Char { Char("0123456789"[number]) }

pub fn Macro.drops_an_argument_of(self, other: Macro) -> Bool {
  any number in 1..=9 { other.shows_argument(number) and not @shows_argument(number) }
}

// Adds any arguments that this macro drops and the other shows.
pub fn Macro.with_arguments_of(self, other: Macro, place: Place) -> Macro {
  var body = copy @body
  for number in 1..=9 {
    if @shows_argument(number) or not other.shows_argument(number) { continue }
    for c in ['#', digit(number)] { body.push(Token { kind: :character(c), place }) }
  }

  Macro { ..self, body }
}

// Reads the call's arguments, and returns the tokens that replace it. Those from the definition are
// placed at the call, since that's where a reader of the paper will look for them.
pub fn Macro.expand(self, edit input: Input, call: Token) -> List<Token> {
  origin = Frozen.of(@origin_at(call))
  var arguments = List<List<Token>>()
  for parameter in @parameters {
    arguments.push(match parameter {
      :required => input.argument()
      :optional(fallback) => input.optional_argument()
        else fallback.map(token => { Token { kind: token.kind, place: call.place, origin } })
      :star => {
        _ = input.skip_character('*')
        []
      }
    })
  }

  // An environment's opening code may print a title, whose words depend on there being one.
  if origin.is_in_opening and not arguments.is_empty() and emptiness.may_have_test(@body) {
    return substitute(emptiness.decide(@body, arguments), arguments, call.place, origin)
  }

  substitute(@body, arguments, call.place, origin)
}

fn Macro.origin_at(self, call: Token) -> Origin {
  name = lexer.spelling([call])
  outer = call.origin
    else return Origin { macros: [name], is_in_class: @is_from_class, is_in_opening: @is_opening }

  Origin {
    macros: outer.macros + [name],
    is_in_class: outer.is_in_class or @is_from_class,
    is_in_opening: outer.is_in_opening or @is_opening,
  }
}

fn substitute(
  code: [Token],
  arguments: [List<Token>],
  place: Place,
  origin: Frozen<Origin>,
) -> List<Token> {
  var expansion = List<Token>(), at = 0
  while at < code.size {
    next = if code[at].is_character('#') { code.get(at + 1)?.kind } else { none }
    if next is some(:character(c)) and c.to_digit(10) is some(n) and 1 <= n <= arguments.size {
      expansion.extend(arguments[n - 1])
      at += 2
    } else {
      expansion.push(Token { kind: code[at].kind, place, origin })
      at += if next is some(:character('#')) { 2 } else { 1 }
    }
  }

  expansion
}
