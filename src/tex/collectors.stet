// \NewEnviron, whose environments collect their contents and put them in place of \BODY.
part of reader

// \NewEnviron{name}[2][default]{code}[final code]
fn Reader.define_collector(edit self, edit input: Input, definer: Token) {
  name = @spell_argument(edit input)
  var code = macros.read_definition(edit input, :latex)
  code.append(input.optional_argument() else [])
  code.is_from_class = @expander.is_class_code(definer)
  code.is_opening = true
  if only_styles_a_proof(name, code) { return }
  changed = @expander.environment(name).collected(code, @certainty(name)) else return
  @expander.set_environment(name, changed)
}

// Whether it's a statement or a proof by its name, and its code only says how that looks.
fn Reader.is_known_by_name(edit self, name: Str, code: Macro) -> Bool {
  if not code.shows_body() or @form_of(name) is none { return false }
  var seen = Set.of([copy name])
  @chosen_roles.has(name) or not @begins_block(code, edit seen)
}

fn Reader.begins_block(edit self, code: Macro, edit seen: Set<Text>) -> Bool {
  var input = Input.of_tokens(code.body)
  while input.next() is some(token) {
    if not token.is_command("begin") { continue }
    name = lexer.spelling(input.argument())
    if seen.has(name) { continue }
    seen.add(name)
    if @form_of(name) is not none or name.trim_suffix("*") == "restatable" { return true }
    inner = @expander.environment(name).definition else continue
    if @begins_block(inner.opening(), edit seen) { return true }
  }

  false
}

// The contents keep their own places, and the rest is placed at the \begin.
fn Reader.expand_collector(edit self, edit input: Input, name: Str, code: Macro, call: Token) {
  if call.came_from(lexer.spelling([call])) { return }
  printed = code.expand(edit input, call)
  contents =
    input.environment_body(name) else return @report(call.place, :unclosed("\\begin\{{name}}"))
  @enter(name, call.place)
  input.put_back([expander.leaving(name, call.place)])
  for token in reverse printed {
    @expander.insert(
      edit input,
      if token.is_command("BODY") { contents } else { [token] },
      call.place,
    )
  }

  if not code.shows_body() { @collected = contents }
}
