// Decides the tests by which a definition asks whether one of its arguments is empty. They can only
// be recognized before the arguments are put in.
import ./input { Input }
import ./lexer { Token }

// For each branch that follows a macro's test, whether it's the one for an empty argument.
table branches_of(name: Str) -> List<Bool> {
  "ifthenelse" or "ifstrequal" or "IfStrEq" or "ifstrempty" or "ifblank" => [true, false]
  "ifdefempty" or "IfNoValueTF" or "IfBlankTF" or "@ifempty" or "@ifmtarg" => [true, false]
  "notblank" or "IfValueTF"                => [false, true]
  "IfValueF" or "IfNoValueT" or "IfBlankT" => [true]
  "IfValueT" or "IfNoValueF" or "IfBlankF" or "@ifnotempty" or "@ifnotmtarg" => [false]
  else                                     => []
}

// What \ifthenelse is given to ask whether X is empty.
const questions: List<Text> = [`\equal{X}{}`, `\equal{}{X}`, `\isempty{X}`, `\equal{X}{\empty}`]

// The arguments of one call, by each way in which the definition may write them.
type Arguments = Map<Text, List<Token>>

fn is_test(token: Token) -> Bool {
  token.kind is :command(name) and (name is "ifx" | "if" | "ifcat" or branches_of(name).size > 0)
}

pub fn may_have_test(code: [Token]) -> Bool { code.any(token => is_test(token)) }

// Returns the code with each such test replaced by its outcome.
pub fn decide(code: [Token], given: [List<Token>]) -> List<Token> {
  var arguments: Arguments = Map()
  for at, argument in given {
    for name in ["#{at + 1}", "\\detokenize\{#{at + 1}}"] { arguments[name] = argument }
  }

  var input = Input.of_tokens(code), decided = List<Token>()
  while input.next() is some(token) {
    if token.kind is :command("def" | "edef") { note_copy(edit input, edit arguments) }
    if is_test(token) and token.kind is :command(name) {
      if choose_branch(edit input, name, arguments) { continue }
      if name is "ifx" | "if" | "ifcat" and compare(edit input, arguments) is some(is_equal) {
        decided.push(Token { ..token, kind: :command("if{is_equal}") })
        continue
      }
    }

    decided.push(token)
  }

  decided
}

// After \def\title{#1}, that macro stands for the argument too.
fn note_copy(edit input: Input, edit arguments: Arguments) {
  name = input.next() else return
  body = lexer.spelling(input.peek_arguments(1)).trim_prefix("\{").trim_suffix("}")
  if arguments.get(body) is some(argument) { arguments[lexer.spelling([name])] = copy argument }
  input.put_back([name])
}

fn is_nothing(token: Token) -> Bool {
  token.kind is :space | :command("relax" | "empty" | "@empty")
}

fn is_empty(argument: [Token]) -> Bool { argument.all(token => is_nothing(token)) }

// Leaves just the branch that a macro such as \ifblank takes. If it asks about something else, this
// changes nothing and returns false.
fn choose_branch(edit input: Input, name: Str, arguments: Arguments) -> Bool {
  branches = branches_of(name)
  if branches.is_empty() { return false }
  count = if name is "ifstrequal" | "IfStrEq" { 2 } else { 1 }
  var asked = lexer.spelling(input.peek_arguments(count)).replace(" ", "")
  if asked.is_empty() and input.peek() is some(bare) { asked = "\{{lexer.spelling([bare])}}" }
  plain = asked.replace(`\NOT`, "").replace(`\not`, "")
  forms: List<Text> = match name {
    "ifthenelse" => questions.map(question => "\{{question}}")
    "ifstrequal" | "IfStrEq" => [`{X}{}`, `{}{X}`]
    else => [`{X}`]
  }

  for written, argument in arguments {
    if not forms.any(form => form.replace("X", written) == plain) { continue }
    for _ in 0..count { _ = input.argument() }
    answer = is_empty(argument) == (plain == asked)
    var taken = List<Token>()
    for is_for_empty in branches {
      branch = input.argument()
      if is_for_empty == answer { taken = branch }
    }

    input.put_back(taken)
    return true
  }

  false
}

// The most tokens that \ifx compares here, as in \expandafter\relax\detokenize{#1}\relax.
const longest_comparison = 8

// Reads a comparison such as &#1& or #1\empty, and returns whether the argument is empty. If it's
// about something else, this reads nothing.
fn compare(edit input: Input, arguments: Arguments) -> Bool? {
  var ahead = List<Token>()
  while ahead.size < longest_comparison and input.next() is some(token) { ahead.push(token) }
  start = if ahead.first() is some(first) and first.is_command("expandafter") { 1 } else { 0 }
  found = comparison_at(ahead[start..], arguments)
  input.put_back(ahead[if found is some((size, _)) { start + size } else { 0 }..])
  found?.1
}

// The comparison's size, and whether the argument is empty.
fn comparison_at(code: [Token], arguments: Arguments) -> (Size, Bool)? {
  for start in 0..2 {
    for end in start + 1..code.size {
      argument = arguments.get(lexer.spelling(code[start..end])) else continue
      if start == 1 and code[end].kind == code[0].kind { return (end + 1, is_empty(argument)) }

      (other, size) = if start == 0 { (code[end], end + 1) } else { (code[0], end) }

      // \ifx#1\relax may also ask whether a command is defined.
      is_command = argument is [only] and only.kind is :command(_) and not is_nothing(only)
      if not is_nothing(other) or (is_command and other.is_command("relax")) { return none }
      return (size, is_empty(argument))
    }
  }

  none
}
