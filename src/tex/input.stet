// A stream of tokens that can be read as a command's arguments, or put back to be read again.
import ../problem { Problem }
import ./lexer { Kind, Lexer, Token }

pub type Input {
  lexer: Lexer,
  is_file: Bool,
  pending: List<Token> = [],  // These come before the lexer's, and the last is the next.
}

pub fn Input.of_file(name: Str, contents: [u8]) -> Input {
  Input { lexer: Lexer(name, contents), is_file: true }
}

pub fn Input.of_tokens(tokens: [Token]) -> Input {
  Input { lexer: Lexer("", []), is_file: false, pending: tokens.reversed() }
}

pub fn Input.next(edit self) -> Token? { @pending.pop() else @lexer.next() }

pub fn Input.peek(edit self) -> Token? {
  token = try @next()
  @pending.push(token)
  token
}

// Skips the body of an environment such as verbatim. Returns false if it has no \end.
pub fn Input.skip_environment(edit self, name: Str) -> Bool {
  while @pending.pop() is some(token) {
    if token.is_command("end") and lexer.spelling(@argument()) == name { return true }
  }

  @lexer.skip_past("\\end\{{name}}")
}

// Skips to just before a \begin{document} that isn't in braces. If there's none, it skips nothing
// and returns false.
pub fn Input.skip_to_document(edit self) -> Bool {
  var tokens = List<Token>(), depth = 0
  while @next() is some(token) {
    if depth == 0
        and token.is_command("begin")
        and lexer.spelling(@peek_arguments(1)) == `{document}` {
      @pending.push(token)
      return true
    }

    if token.kind is :open { depth += 1 }
    if token.kind is :close { depth -= 1 }
    tokens.push(token)
  }

  @put_back(tokens)
  false
}

// Reads up to the \end that matches an environment's \begin. Returns none if there isn't one.
pub fn Input.environment_body(edit self, name: Str) -> List<Token>? {
  var tokens = List<Token>(), depth = 0
  while @next() is some(token) {
    tokens.push(token)
    if token.kind is not :command("begin" | "end") { continue }
    opener = @next_if(next => next.kind is :open) else continue
    named = @rest_of_group(opener, next => next.kind is :close)
    if lexer.spelling(named) == name {
      depth += if token.is_command("end") { -1 } else { 1 }
    }

    if depth < 0 {
      _ = tokens.pop()
      return tokens
    }

    tokens.append([opener] + named + [Token { ..opener, kind: :close }])
  }

  none
}

pub fn Input.set_comments(edit self, has_comments: Bool) { @lexer.has_comments = has_comments }

// Whether the next token comes straight from a file.
pub fn Input.is_at_source(self) -> Bool { @is_file and @pending.is_empty() }

pub fn Input.put_back(edit self, take tokens: List<Token>) {
  tokens.reverse()
  @pending.append(tokens)
}

pub fn Input.next_nonblank(edit self) -> Token? {
  loop {
    token = try @next()
    if token.kind is not :space { return token }
  }
}

// Skips spaces, and then takes the next token if it's the one that's wanted.
pub fn Input.next_if(edit self, is_wanted: fn(Token) -> Bool) -> Token? {
  token = try @next_nonblank()
  if is_wanted(token) { return token }
  @pending.push(token)
  none
}

pub fn Input.skip_character(edit self, wanted: Char) -> Bool {
  @next_if(token => token.is_character(wanted)) is not none
}

// Reads one token, or a group without its braces. It's empty if there's neither.
pub fn Input.argument(edit self) -> List<Token> {
  first = @next_if(token => token.kind is not :close) else return []
  if first.kind is :open { @rest_of_group(first, token => token.kind is :close) } else { [first] }
}

// Reads an argument in square brackets, if one comes next.
pub fn Input.optional_argument(edit self) -> List<Token>? {
  opener = try @next_if(token => token.is_character('['))
  @rest_of_group(opener, token => token.is_character(']'))
}

// The optional arguments that come next and up to `count` in braces, as they're written. They're
// left to be read again.
pub fn Input.peek_arguments(edit self, count: Int) -> List<Token> {
  var tokens = List<Token>(), left = count
  while @next_if(token => token.is_character('[') or (token.kind is :open and left > 0))
      is some(opener) {
    closer: Kind = if opener.kind is :open { :close } else { :character(']') }
    inside = @rest_of_group(opener, token => token.kind == closer)
    tokens.append([opener] + inside + [Token { ..opener, kind: closer }])
    if opener.kind is :open { left -= 1 }
    if left <= 0 { break }
  }

  @put_back(tokens)
  tokens
}

fn Input.rest_of_group(edit self, opener: Token, is_closer: fn(Token) -> Bool) -> List<Token> {
  var tokens = List<Token>(), depth = 0
  while depth >= 0 {
    token = @next() else break
    if depth == 0 and is_closer(token) { return tokens }
    if token.kind is :open { depth += 1 }
    if token.kind is :close { depth -= 1 }
    tokens.push(token)
  }

  fail Problem { place: opener.place, fault: :unclosed(lexer.spelling([opener])) }
}
