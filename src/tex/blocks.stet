// Opens and closes the environments that are blocks of the outline: statements and proofs.
part of reader

type OpenEnvironment {
  name: Text,
  place: Place,
  is_bare: Bool,  // It began with \name, and not with \begin{name}.
}

// A paper's own proof environment prints a title, which may say what it proves.
fn Reader.printed_title(
  edit self,
  edit input: Input,
  name: Str,
  definition: Frozen<Definition>?,
  call: Token,
) -> Prose {
  if definition is some(code) {
    return without_lengths(@prose_of(code.opening().expand(edit input, call))) + [:text(" ")]
  }

  if takes_subject(name) { @read_subject(edit input, call.place) } else { [] }
}

// Drops what's left of commands such as \vskip 2pt, which would be taken for a title's first words.
fn without_lengths(take printed: Prose) -> Prose {
  [:text(text), ..] = printed else return printed
  words = text.split_in(ascii_set(" [")).list()
  start = words.find_where(word => not is_length(word)) else words.size
  [:text(words[start..].join(" "))] + printed[1..]
}

fn is_length(word: Str) -> Bool {
  word.trim_chars(ascii_set("0123456789.+-=")) is "" | "pt" | "em" | "ex" | "mm" | "cm" | "in"
    | "plus" | "minus"
}

// A class may define \begin{proofof}{Theorem \ref{a}}, or \begin{proofof}{a}.
fn takes_subject(name: Str) -> Bool {
  name.lower_ascii().trim_suffix("*") is "proofof" | "proof-of" | "proof_of"
}

fn Reader.read_subject(edit self, edit input: Input, place: Place) -> Prose {
  opener = input.next_if(token => token.kind is :open) else return []
  input.put_back([opener])
  tokens = input.argument()
  if not tokens.all(token => token.kind is :character(_)) {
    return [:text("Proof of ")] + @prose_of(tokens)
  }

  [:reference(Label { name: lexer.spelling(tokens), place, is_guess: true })]
}

// thm-restate's \begin{restatable}[title]{environment}{command}
fn Reader.begin_restatable(edit self, edit input: Input, name: Str, place: Place) {
  title = @read_title(edit input)
  environment = @spell_argument(edit input)
  @restatables[@spell_argument(edit input)] = @outline.blocks.size
  (form, heading) = @form_of(environment) else (:statement(:result), [:text(environment)])
  @outline.open(Block { form, place, heading, title })
  @open_environments.push(OpenEnvironment { name, place, is_bare: false })
}

fn Reader.open_block(edit self, edit input: Input, take open: OpenEnvironment, printed: Prose) {
  (form, heading) = @form_of(open.name) else panic("the caller has checked that it's a block")
  title = printed
    + if @declarations.get(open.name)?.box is some(box) {
      @read_box_title(edit input, box, open.place)
    } else {
      @read_title(edit input)
    }

  var block = Block { form, place: open.place, environment: open.name, heading, title }
  if form is :demonstration {
    block.title.append(@take_references("proofname", open.place))
  } else {
    block.heading.append(@take_references("the{open.name}", open.place))
  }

  @formulas.follow(:new_block)
  @outline.open(block)
  @open_environments.push(open)
}

// A macro such as \proofname may be set to a reference for the sake of one environment. It's
// forgotten once that environment has used it, so that it can't name the subject of the next.
fn Reader.take_references(edit self, macro: Str, place: Place) -> Prose {
  pieces = @prose_of([Token { kind: :command(macro), place }])
  if prose.references(pieces).is_empty() { return [] }
  @expander.forget(macro)
  [:text(" ")] + pieces
}

fn Reader.close_block(edit self) {
  _ = @open_environments.pop()
  @outline.close()
}

// LaTeX lets \lemma and \endlemma stand for \begin{lemma} and \end{lemma}, and a restatable
// statement has a command of its own.
fn Reader.read_bare_environment(edit self, edit input: Input, name: Str, place: Place) {
  if name == "proof" or (@declarations.get(name) is some(declared) and declared.box is none) {
    @open_block(edit input, OpenEnvironment { name, place, is_bare: true }, [])
  } else if @restatables.get(name) is some(original) {
    if @outline.blocks.get(original)?.form is not some(:statement(_)) { return }
    @outline.open(Block { form: :repeat(original), place })
    @outline.close()
  } else if name.strip_prefix("end") is some(ended) {
    @end_bare_environment(ended)
  }
}

fn Reader.end_bare_environment(edit self, name: Str) {
  if @open_environments.last() is some(open) and open.is_bare and open.name == name {
    @close_block()
  }
}

// Closes and reports all but the outermost `depth` environments.
fn Reader.abandon_environments(edit self, depth: Size) {
  for open in @open_environments.split_off(depth) {
    opener = if open.is_bare { "\\{open.name}" } else { "\\begin\{{open.name}}" }
    @report(open.place, :unclosed(opener))
    @outline.close()
  }
}
