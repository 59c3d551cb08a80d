// \catcode, as far as it decides whether % begins a comment. No other character's code is followed.
part of expander

// Reads what follows \catcode or \@makeother. A macro can't turn comments off, since the end of its
// group is often in code that can't be followed.
fn Expander.set_category(edit self, edit input: Input, command: Token) {
  is_percent = if command.is_command("@makeother") or input.skip_character('`') {
    input.next_if(token => token.is_command("%")) is not none
  } else {
    read_number(edit input) == 37
  }

  if not is_percent { return }
  is_ordinary = command.is_command("@makeother") or reads_ordinary_code(edit input)
  if command.origin is none or not is_ordinary { @has_comments = not is_ordinary }
}

// A code that can't be told is taken for the usual one, which a package has saved.
fn reads_ordinary_code(edit input: Input) -> Bool {
  _ = input.skip_character('=')
  input.next_if(token => token.is_command("active")) is not none
    or (read_number(edit input) is some(code) and code != 14)
}

fn read_number(edit input: Input) -> Int? {
  var digits: List<Token> = [try input.next_if(token => is_digit(token))]
  while input.peek() is some(token) and is_digit(token) { digits.push(try input.next()) }
  lexer.spelling(digits).to_int()
}

fn is_digit(token: Token) -> Bool { token.kind is :character('0'..='9') }
