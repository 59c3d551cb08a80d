// \newtheorem and its relatives, and what kind of block each environment makes.
part of reader

// The heading is kept unexpanded, since it may be a macro that's set just before each use.
type Declaration { heading: List<Token>, is_plain: Bool, box: Boxing? = none }

// A theorem from tcolorbox has its title in braces, and then the end of its label unless it's
// starred.
type Boxing = labeled(prefix: Text) | starred

fn Reader.declare_theorem(edit self, edit input: Input, definer: Token) {
  name = @spell_argument(edit input)
  heading = running_text.main_argument(edit input)
  _ = input.optional_argument()
  if name == "proof" and @expander.is_class_code(definer) { return }
  @show(name, is_global: true)
  @declarations[name] = Declaration { heading, is_plain: @is_style_plain(definer.place) }
}

// thmtools' \declaretheorem[options]{names}[options]
fn Reader.declare_by_options(edit self, edit input: Input, place: Place) {
  var given = input.optional_argument() else []
  names = @spell_argument(edit input)
  if input.optional_argument() is some(later) { given = later }
  style = options.value_of(given, ["style"])
  is_plain = if style is some(tokens) {
    is_plain_style(lexer.spelling(tokens))
  } else {
    @is_style_plain(place)
  }

  for name in names.split(',').map(part => part.trim()) {
    heading = options.value_of(given, ["name", "title", "heading"]) else capitalized(name, place)
    @declarations[name] = Declaration { heading, is_plain }
  }
}

// tcolorbox's \newtcbtheorem[options]{name}{heading}{options}{prefix}
fn Reader.declare_box(edit self, edit input: Input) {
  name = @spell_argument(edit input)
  heading = input.argument()
  given = options.value_of(input.argument(), ["label separator"])
  separator = if given is some(tokens) { lexer.spelling(tokens) } else { ":" }
  var prefix = @expander.spell(input.argument())
  if not prefix.is_empty() { prefix.add(separator) }
  for (environment, box) in [(copy name, Boxing.labeled(prefix)), ("{name}*", Boxing.starred)] {
    @show(environment, is_global: true)
    @declarations[environment] = Declaration { heading, is_plain: true, box }
  }
}

fn capitalized(name: Str, place: Place) -> List<Token> {
  var tokens = List<Token>()
  for c in name.chars {
    tokens.push(Token {
      kind: :character(if tokens.is_empty() { c.upper_ascii() } else { c }),
      place,
    })
  }

  tokens
}

// The style is kept as a macro, so that it ends with its group.
const style_macro = "theorem style"

fn Reader.is_style_plain(edit self, place: Place) -> Bool {
  is_plain_style(@expander.spell([Token { kind: :command(style_macro), place }]))
}

fn is_plain_style(style: Str) -> Bool { style != "definition" and style != "remark" }

// This takes in proofsketch, claimproof and IEEEproof, but not the packages that draw derivations.
fn is_proof_name(name: Str) -> Bool {
  word = name.trim_suffix("*").lower_ascii()
  if word == "prooftree" or word == "logicproof" { return false }
  word.starts_with("proof") or word.ends_with("proof") or word == "pf" or word == "prf"
}

// apxproof adds "rep" to the name of a statement that's repeated in the appendix.
fn noun_of(environment: Str) -> Noun? {
  roles.noun_spelled(environment.trim_suffix("*").trim_suffix("rep").lower_ascii())
}

// Returns the block's form and heading, or none for an environment that's just text.
fn Reader.form_of(edit self, name: Str) -> (Form, Prose)? {
  chosen = @chosen_roles.get(name)
  declaration = @declarations.get(name) else @declarations.get(name.trim_suffix("rep")) else {
    if chosen is none and is_proof_name(name) { return (:demonstration, []) }

    if chosen is none and @is_list_in_statement(name) { return none }

    // The document's class may have declared it.
    noun = noun_of(name)
    role = try (chosen else noun?.role)
    return (:statement(role), [:text(noun?.heading else name)])
  }

  heading = @prose_of(declaration.heading)
  words = words_of(prose.plain_text(heading))
  if chosen is some(role) { return (:statement(role), heading) }
  if words.first() == "proof" or is_proof_name(name) { return (:demonstration, heading) }

  // An unknown kind in the style of a theorem needs a proof, so that it's reported and not missed.
  fallback: Role = if declaration.is_plain { :result } else { :observation }
  (:statement(roles.role_of_heading(words) else noun_of(name)?.role else fallback), heading)
}

// A list such as `properties` is a part of the statement that it's in. Inside another of its name
// it has to be tracked, or its \end would close the outer one.
fn Reader.is_list_in_statement(self, name: Str) -> Bool {
  @lists.has(name)
    and @outline.form() is :statement(_)
    and not @open_environments.any(open => open.name == name)
}

// Reads the title of the block that opens next, which thmtools lets be a list of options.
fn Reader.read_title(edit self, edit input: Input) -> Prose {
  tokens = input.optional_argument() else return []
  var title = @prose_of(options.value_of(tokens, ["name", "note"]) else tokens)
  if options.value_of(tokens, ["label"]) is some(name) {
    title.push(:label(Label { name: @expander.spell(name), place: tokens[0].place }))
  }

  if options.value_of(tokens, ["restate"]) is some(command) {
    @restatables[lexer.spelling(command)] = @outline.blocks.size
  }

  title
}

fn Reader.read_box_title(edit self, edit input: Input, box: Boxing, place: Place) -> Prose {
  given = input.optional_argument() else []
  var title = @prose_of(input.argument())
  if box is :labeled(prefix) {
    marker = @expander.spell(input.argument())
    if not marker.is_empty() { title.push(:label(Label { name: prefix + marker, place })) }
  }

  if options.value_of(given, ["label"]) is some(name) {
    title.push(:label(Label { name: @expander.spell(name), place }))
  }

  title
}
