// Turns tokens into prose. Commands that give the paper its structure are left to the reader.
import ../arrows
import ../prose { Label, Prose }
import ./commands { Command }
import ./expander { Expander }
import ./input { Input }
import ./lexer { Token }
import ./macros { Macro }

pub fn prose_of(edit expander: Expander, tokens: [Token]) -> Prose {
  var input = Input.of_tokens(tokens)
  read_prose(edit expander, edit input)
}

fn read_prose(edit expander: Expander, edit input: Input) -> Prose {
  var pieces: Prose = []
  while expander.next(edit input) is some(token) {
    add_token(edit pieces, edit expander, edit input, token)
  }

  pieces
}

// Adds a token, along with any arguments that it takes from the input.
pub fn add_token(edit pieces: Prose, edit expander: Expander, edit input: Input, token: Token) {
  match token.kind {
    :character('~') | :space => prose.add_character(edit pieces, ' ')
    :character(c) => prose.add_character(edit pieces, c)
    :open | :close => {}
    :command(_) => if commands.command_in_prose(token) is some(command) {
      if expander.fallback_of(token) is some(fallback) {
        add_either(edit pieces, edit expander, edit input, command, fallback, token)
      } else {
        add_command(edit pieces, edit expander, edit input, command, token)
      }
    }
  }
}

// Adds a standard reference, and any others that its fallback would make. If there are some, only
// one of the two meanings is right, so none of the labels has to exist.
fn add_either(
  edit pieces: Prose,
  edit expander: Expander,
  edit input: Input,
  command: Command,
  fallback: Macro,
  token: Token,
) {
  _ = input.skip_character('*')
  count = match command {
    :hyperlink => 0
    :reference_range => 2
    else => max(fallback.required_count(), 1)
  }

  arguments = input.peek_arguments(count)
  if arguments.is_empty() { return expander.call(edit input, fallback, token) }
  var made: Prose = [], aside = Input.of_tokens(arguments)
  add_command(edit made, edit expander, edit input, command, token)
  expander.call(edit aside, fallback, token)
  standard = Set.of(prose.references(made).map(label => label.name))
  others = prose.references(read_prose(edit expander, edit aside)).filter(label => {
    not standard.has(label.name)
      and not label.name.split(',').all(part => part.is_blank() or standard.has(part.trim()))
  })

  for label in others { made.push(:reference(label)) }
  for edit piece in made {
    if edit piece is :reference(label) { label.is_guess = not others.is_empty() }
  }

  pieces.append(made)
}

fn add_command(
  edit pieces: Prose,
  edit expander: Expander,
  edit input: Input,
  command: Command,
  token: Token,
) {
  match command {
    :label => pieces.push(:label(label_of(names(edit expander, edit input), token)))
    :reference => pieces.push(:reference(label_of(names(edit expander, edit input), token)))
    :reference_list => {
      for part in names(edit expander, edit input)
          .split_where(each_token => each_token.is_character(',')) {
        label = label_of(part, token)
        if not label.name.is_empty() { pieces.push(:reference(label)) }
      }
    }
    :reference_range => {
      pieces.push(:reference(label_of(names(edit expander, edit input), token)))
      pieces.push(:text("--"))
      pieces.push(:reference(label_of(names(edit expander, edit input), token)))
    }
    :likely_reference => if input.peek()?.kind is some(:open) {
      tokens = input.argument()
      if tokens.all(part => part.kind is :character(_)) {
        pieces.push(:reference(Label { ..label_of(tokens, token), is_guess: true }))
      } else {
        input.put_back(tokens)
      }
    }
    :hyperlink => if input.optional_argument() is some(tokens) {
      pieces.push(:reference(label_of(expander.expand_all(tokens), token)))
    }
    :citation => {
      pieces.push(:citation)
      skip_citation(edit expander, edit input)
    }
    :arrow(arrow) => arrows.add(edit pieces, arrow)
    :ampersand => prose.add_character(edit pieces, '&')
    :unprinted(count) => for _ in 0..count { _ = main_argument(edit input) }
    :text_or_bookmark => {
      text = input.argument()
      _ = input.argument()
      input.put_back(text)
    }
    :begin | :end => _ = input.argument()
    else => {}
  }
}

// A note is about the other paper, unless it has a reference. Then it's left to be read as text.
fn skip_citation(edit expander: Expander, edit input: Input) {
  _ = input.skip_character('*')
  var notes = List<Token>()
  while input.optional_argument() is some(note) { notes.append(expander.expand_all(note)) }
  _ = input.argument()
  if notes.any(token => commands.is_reference(token)) { input.put_back(notes) }
}

// Reads an argument, after any star and any optional arguments.
pub fn main_argument(edit input: Input) -> List<Token> {
  _ = input.skip_character('*')
  while input.optional_argument() is not none {}
  input.argument()
}

fn names(edit expander: Expander, edit input: Input) -> List<Token> {
  expander.expand_all(main_argument(edit input))
}

// A list of labels may run over several lines, so each is placed where its own name begins.
fn label_of(tokens: [Token], command: Token) -> Label {
  first = tokens.first_where(token => token.kind is not :space) else command
  Label { name: lexer.spelling(tokens), place: first.place }
}
