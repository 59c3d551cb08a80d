// \begin and \end. Only statements and proofs are tracked, and other environments are just text.
part of reader

type OpenEnvironment {
  name: Text,
  place: Place,
  is_bare: Bool,  // It began with \name, and not with \begin{name}.
}

fn Reader.define_environment(edit self, edit input: Input, syntax: Syntax, definer: Token) {
  name = @spell_argument(edit input)
  var begin = macros.read_definition(edit input, syntax)
  end = Macro.constant(input.argument())
  begin.is_from_class = @expander.is_class_code(definer)
  if only_styles_a_proof(name, begin) { return }

  // What's renewed has been defined before, even if that was in a class that isn't here.
  is_renewed = definer.kind is :command("renewenvironment" | "RenewDocumentEnvironment")
  if is_renewed and @expander.environment(name).visibility is :unsaid { @show(name) }
  @ask_for(name, Visibility.of_opening(begin), definer)

  code = lexer.spelling(begin.body)
  if code.contains(`\begin{enumerate}`) or code.contains(`\begin{itemize}`) { @lists.add(name) }
  definition = Frozen.of(Definition.pair(begin, end))
  @expander.set_environment(name, Environment { ..@expander.environment(name), definition })
}

// A class's code for a proof could only garble its title, unless it takes a subject.
fn only_styles_a_proof(name: Str, begin: Macro) -> Bool {
  begin.is_from_class
    and not begin.requires_argument()
    and (name == "proof" or (is_proof_name(name) and begin.uses_internals()))
}

// The request may come to nothing, as a class's request to hide `proof` always does.
fn Reader.ask_for(edit self, name: Str, wanted: Visibility, definer: Token) {
  if wanted is :printed { return @show(name) }
  if name == "proof" and @expander.is_class_code(definer) { return }
  changed = @expander.environment(name).asked(wanted, @certainty(name)) else return
  @expander.set_environment(name, changed)
}

fn Reader.certainty(edit self, name: Str) -> Certainty {
  if @expander.is_undecided() { :doubtful(is_block: @form_of(name) is not none) } else { :sure }
}

fn Reader.show(edit self, name: Str, is_global: Bool = false) {
  @expander.set_environment(name, @expander.environment(name).made(:printed), is_global)
}

fn Reader.begin(edit self, edit input: Input, name: Str, token: Token) {
  place = token.place
  if name == "document" { return @begin_document(place) }
  if name == "thebibliography" { @outline.end_sections() }
  Environment { visibility, definition } = @expander.environment(name)
  call = Token { ..token, kind: :command("begin {name}") }
  if definition?.value is some(:whole(code)) and not @is_known_by_name(name, code) {
    return @expand_collector(edit input, name, code, call)
  }

  if @expander.skips(name, place) {
    if not input.skip_environment(name) { @report(place, :unclosed("\\begin\{{name}}")) }
    return
  }

  // What \includecomment shows may be no group.
  is_block = @form_of(name) is not none
  is_included = visibility is :printed and definition is none and not is_block
  @enter(name, place, is_sure: not is_included)
  if name.trim_suffix("*") == "restatable" { return @begin_restatable(edit input, name, place) }

  if not is_block {
    if definition is some(code) { @expander.call(edit input, code.opening(), call) }
    return
  }

  // A paper's own proof environment prints a title, which may say what it proves.
  printed = if definition is some(code) {
    without_lengths(@prose_of(code.opening().expand(edit input, call))) + [:text(" ")]
  } else if takes_subject(name) {
    @read_subject(edit input, place)
  } else {
    []
  }

  @open_block(edit input, OpenEnvironment { name, place, is_bare: false }, printed)
}

fn Reader.enter(edit self, name: Str, place: Place, is_sure: Bool = true) {
  @expander.enter(name, place, is_sure)
  if is_formula(name) { @is_in_formula = true }
  if outline.names_thanks(name) { @outline.start_thanks(place) }
}

// This comes after an environment's closing code.
fn Reader.leave(edit self, name: Str) {
  if is_formula(name) { @is_in_formula = false }
  if outline.names_thanks(name) { @outline.end_thanks() }
}

// Drops what's left of commands such as \vskip 2pt, which would be taken for a title's first words.
fn without_lengths(take printed: Prose) -> Prose {
  [:text(text), ..] = printed else return printed
  words = text.split_in(ascii_set(" [")).list()
  start = words.find_where(word => not is_length(word)) else words.size
  [:text(words[start..].join(" "))] + printed[1..]
}

fn is_length(word: Str) -> Bool {
  word.trim_chars(ascii_set("0123456789.+-=")) is "" | "pt" | "em" | "ex" | "mm" | "cm" | "in"
    | "plus" | "minus"
}

// A class may define \begin{proofof}{Theorem \ref{a}}, or \begin{proofof}{a}.
fn takes_subject(name: Str) -> Bool {
  name.lower_ascii().trim_suffix("*") is "proofof" | "proof-of" | "proof_of"
}

fn Reader.read_subject(edit self, edit input: Input, place: Place) -> Prose {
  opener = input.next_if(token => token.kind is :open) else return []
  input.put_back([opener])
  tokens = input.argument()
  if not tokens.all(token => token.kind is :character(_)) {
    return [:text("Proof of ")] + @prose_of(tokens)
  }

  [:reference(Label { name: lexer.spelling(tokens), place, is_guess: true })]
}

// thm-restate's \begin{restatable}[title]{environment}{command}
fn Reader.begin_restatable(edit self, edit input: Input, name: Str, place: Place) {
  title = @read_title(edit input)
  environment = @spell_argument(edit input)
  @restatables[@spell_argument(edit input)] = @outline.blocks.size
  (form, heading) = @form_of(environment) else (:statement(:result), [:text(environment)])
  @outline.open(Block { form, place, heading, title })
  @open_environments.push(OpenEnvironment { name, place, is_bare: false })
}

fn Reader.open_block(edit self, edit input: Input, take open: OpenEnvironment, printed: Prose) {
  (form, heading) = @form_of(open.name) else panic("the caller has checked that it's a block")
  title = printed
    + if @declarations.get(open.name)?.box is some(box) {
      @read_box_title(edit input, box, open.place)
    } else {
      @read_title(edit input)
    }

  var block = Block { form, place: open.place, environment: open.name, heading, title }
  if form is :demonstration {
    block.title.append(@take_references("proofname", open.place))
  } else {
    block.heading.append(@take_references("the{open.name}", open.place))
  }

  @is_in_formula = false
  @outline.open(block)
  @open_environments.push(open)
}

// A macro such as \proofname may be set to a reference for the sake of one environment. It's
// forgotten once that environment has used it, so that it can't name the subject of the next.
fn Reader.take_references(edit self, macro: Str, place: Place) -> Prose {
  pieces = @prose_of([Token { kind: :command(macro), place }])
  if prose.references(pieces).is_empty() { return [] }
  @expander.forget(macro)
  [:text(" ")] + pieces
}

fn Reader.end(edit self, edit input: Input, name: Str, token: Token) {
  if name == "document" { return @end_document(edit input, token.place) }
  input.put_back([expander.leaving(name, token.place)])
  if @open_environments.find_last_where(open => open.name == name) is some(depth) {
    @abandon_environments(depth + 1)
    @close_block()
  } else if @form_of(name) is not none {
    @report(token.place, :unopened(name))
  } else if @expander.environment(name).definition?.value is some(:pair(_, end)) {
    @expander.call(edit input, end, Token { ..token, kind: :command("end {name}") })
  }
}

fn Reader.close_block(edit self) {
  _ = @open_environments.pop()
  @outline.close()
}

// LaTeX lets \lemma and \endlemma stand for \begin{lemma} and \end{lemma}, and a restatable
// statement has a command of its own.
fn Reader.read_bare_environment(edit self, edit input: Input, name: Str, place: Place) {
  if name == "proof" or (@declarations.get(name) is some(declared) and declared.box is none) {
    @open_block(edit input, OpenEnvironment { name, place, is_bare: true }, [])
  } else if @restatables.get(name) is some(original) {
    if @outline.blocks.get(original)?.form is not some(:statement(_)) { return }
    @outline.open(Block { form: :repeat(original), place })
    @outline.close()
  } else if name.strip_prefix("end") is some(ended) {
    @end_bare_environment(ended)
  }
}

fn Reader.end_bare_environment(edit self, name: Str) {
  if @open_environments.last() is some(open) and open.is_bare and open.name == name {
    @close_block()
  }
}

// Closes and reports all but the outermost `depth` environments.
fn Reader.abandon_environments(edit self, depth: Size) {
  for open in @open_environments.split_off(depth) {
    opener = if open.is_bare { "\\{open.name}" } else { "\\begin\{{open.name}}" }
    @report(open.place, :unclosed(opener))
    @outline.close()
  }
}
