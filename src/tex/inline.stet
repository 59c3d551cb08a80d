// Turns tokens into prose. Commands that give the paper its structure are left to the reader.
import ../prose { Label, Prose }
import ./commands { Command, command_named }
import ./input { Input }
import ./lexer { Token }

pub fn prose_of(tokens: [Token]) -> Prose {
  var input = Input.of_tokens(tokens), pieces: Prose = []
  while input.next() is some(token) { add_token(edit pieces, edit input, token) }
  pieces
}

// Adds a token, along with any arguments that it takes from the input.
pub fn add_token(edit pieces: Prose, edit input: Input, token: Token) {
  match token.kind {
    :character('~') | :space => prose.add_character(edit pieces, ' ')
    :character(c) => prose.add_character(edit pieces, c)
    :open | :close => {}
    :command(name) => if command_named(name) is some(command) {
      add_command(edit pieces, edit input, command, token)
    }
  }
}

fn add_command(edit pieces: Prose, edit input: Input, command: Command, token: Token) {
  match command {
    :label => pieces.push(:label(label_of(main_argument(edit input), token)))
    :reference => pieces.push(:reference(label_of(main_argument(edit input), token)))
    :reference_list => {
      for part in main_argument(edit input)
          .split_where(each_token => each_token.is_character(',')) {
        label = label_of(part, token)
        if not label.name.is_empty() { pieces.push(:reference(label)) }
      }
    }
    :hyperlink => if input.optional_argument() is some(tokens) {
      pieces.push(:reference(label_of(tokens, token)))
    }
    :citation => {
      _ = main_argument(edit input)
      pieces.push(:citation)
    }
    :implication => pieces.push(:text(" implies "))
    :ampersand => prose.add_character(edit pieces, '&')
    :begin | :end => _ = input.argument()
    else => {}
  }
}

// Reads an argument, after any star and any optional arguments.
pub fn main_argument(edit input: Input) -> List<Token> {
  _ = input.skip_character('*')
  while input.optional_argument() is not none {}
  input.argument()
}

// A list of labels may run over several lines, so each is placed where its own name begins.
fn label_of(tokens: [Token], command: Token) -> Label {
  first = tokens.first_where(token => token.kind is not :space) else command
  Label { name: lexer.spelling(tokens), place: first.place }
}
