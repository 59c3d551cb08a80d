// \newenvironment, \begin and \end. An environment is either skipped or read as a group, and if
// it's a statement or a proof, it's also a block.
part of reader

fn Reader.define_environment(edit self, edit input: Input, syntax: Syntax, definer: Token) {
  name = @spell_argument(edit input)
  var begin = macros.read_definition(edit input, syntax)
  end = Macro.constant(input.argument())
  begin.is_from_class = @expander.is_class_code(definer)
  begin.is_opening = true
  if only_styles_a_proof(name, begin) { return }

  // What's renewed has been defined before, even if that was in a class that isn't here.
  is_renewed = definer.kind is :command("renewenvironment" | "RenewDocumentEnvironment")
  if is_renewed and @expander.environment(name).visibility is :unsaid { @show(name) }
  @ask_for(name, Visibility.of_opening(begin), definer)

  code = lexer.spelling(begin.body)
  if code.contains(`\begin{enumerate}`) or code.contains(`\begin{itemize}`) { @lists.add(name) }
  definition = Frozen.of(Definition.pair(begin, end))
  @expander.set_environment(name, Environment { ..@expander.environment(name), definition })
}

// A class's code for a proof could only garble its title, unless it takes a subject.
fn only_styles_a_proof(name: Str, begin: Macro) -> Bool {
  begin.is_from_class
    and not begin.requires_argument()
    and (name == "proof" or (is_proof_name(name) and begin.uses_internals()))
}

// The request may come to nothing, as a class's request to hide `proof` always does.
fn Reader.ask_for(edit self, name: Str, wanted: Visibility, definer: Token) {
  if wanted is :printed { return @show(name) }
  if name == "proof" and @expander.is_class_code(definer) { return }
  changed = @expander.environment(name).asked(wanted, @certainty(name)) else return
  @expander.set_environment(name, changed)
}

fn Reader.certainty(edit self, name: Str) -> Certainty {
  if @expander.is_undecided() { :doubtful(is_block: @form_of(name) is not none) } else { :sure }
}

fn Reader.show(edit self, name: Str, is_global: Bool = false) {
  @expander.set_environment(name, @expander.environment(name).made(:printed), is_global)
}

fn Reader.begin(edit self, edit input: Input, name: Str, token: Token) {
  if name == "document" { return @begin_document(token.place) }
  if name == "thebibliography" { @outline.end_sections() }
  environment = @expander.environment(name)

  // Its code runs under a name of its own, so that a recursion in it is cut short as a macro's is.
  call = Token { ..token, kind: :command("begin {name}") }
  if environment.definition?.value is some(:whole(code)) and not @is_known_by_name(name, code) {
    @expand_collector(edit input, name, code, call)
  } else if @expander.skips(name, call.place) {
    @skip_environment(edit input, name, call.place)
  } else {
    @begin_printed(edit input, name, environment, call)
  }
}

fn Reader.skip_environment(edit self, edit input: Input, name: Str, place: Place) {
  if not input.skip_environment(name) { @report(place, :unclosed("\\begin\{{name}}")) }
}

fn Reader.begin_printed(
  edit self,
  edit input: Input,
  name: Str,
  environment: Environment,
  call: Token,
) {
  is_block = @form_of(name) is not none
  @enter(name, call.place, is_sure: is_block or not environment.is_included())
  if name.trim_suffix("*") == "restatable" {
    @begin_restatable(edit input, name, call.place)
  } else if is_block {
    printed = @printed_title(edit input, name, environment.definition, call)
    @open_block(edit input, OpenEnvironment { name, place: call.place, is_bare: false }, printed)
  } else if environment.definition is some(code) {
    @expander.call(edit input, code.opening(), call)
  }
}

fn Reader.enter(edit self, name: Str, place: Place, is_sure: Bool = true) {
  @expander.enter(name, place, is_sure)
  @formulas.follow(:begin(name))
  if outline.names_thanks(name) { @outline.start_thanks(place) }
}

// This comes after an environment's closing code.
fn Reader.leave(edit self, name: Str) {
  @formulas.follow(:end(name))
  if outline.names_thanks(name) { @outline.end_thanks() }
}

fn Reader.end(edit self, edit input: Input, name: Str, token: Token) {
  if name == "document" { return @end_document(edit input, token.place) }
  input.put_back([expander.leaving(name, token.place)])
  if @open_environments.find_last_where(open => open.name == name) is some(depth) {
    @abandon_environments(depth + 1)
    @close_block()
  } else if @form_of(name) is not none {
    @report(token.place, :unopened(name))
  } else if @expander.environment(name).definition?.value is some(:pair(_, end)) {
    @expander.call(edit input, end, Token { ..token, kind: :command("end {name}") })
  }
}
