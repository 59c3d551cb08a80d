// Splits a source file into tokens as TeX does, and drops its comments.
import ../place { Place }
import ./formats

pub type Kind = command(Text) | character(Char) | open | close | space

pub data Token {
  kind: Kind,
  place: Place,
  origin: Frozen<Origin>? = none,  // It has none if it comes straight from a file.
}

// The expansions that a token came out of, one inside another.
pub data Origin {
  macros: List<Text> = [],
  is_in_class: Bool = false,    // A class defined one of them.
  is_in_opening: Bool = false,  // One of them is an environment's opening code.
}

pub fn Token.came_from(self, macro: Str) -> Bool {
  @origin is some(origin) and origin.macros.has(macro)
}

pub fn Token.is_character(self, wanted: Char) -> Bool { @kind is :character(c) and c == wanted }

pub fn Token.is_command(self, wanted: Str) -> Bool { @kind is :command(name) and name == wanted }

// Writes tokens out again, without their outer spaces.
pub fn spelling(tokens: [Token]) -> Text {
  var text = ""
  for token in tokens {
    match token.kind {
      :command(name) => text.add("\\{name}")
      :character(c) => text.push_char(c)
      :open => text.push('{')
      :close => text.push('}')
      :space => text.push(' ')
    }
  }

  text.trim()
}

// @ is always a letter here, which is harmless where TeX would disagree.
const letters = ascii_set_where(c => c is 'a'..='z' | 'A'..='Z' | '@')

// TeX's three states, which decide what a space or a line break means.
type State = line_start | skipping_spaces | mid_line

pub type Lexer {
  text: Text,
  file: Frozen<Text>,
  at: Size = 0,
  line: Int = 1,
  state: State = :line_start,
  pub has_comments: Bool = true,
}
  // Whatever is skipped, be it a comment, a listing or an address, its lines are counted.
  claim @at <= @text.size and @line == 1 + @text.bytes[..@at].count(byte => byte == '\n')

pub fn Lexer.new(file: Str, contents: [u8]) -> Lexer {
  Lexer { text: formats.decode(contents), file: Frozen.of(file) }
}

// Returns none at the end of the file.
pub fn Lexer.next(edit self) -> Token? {
  claim if result is some(token) {
    token.place.file == @file and any start in old @at..@at {
      token.place.line == 1 + @text.bytes[..start].count(byte => byte == '\n')
    }
  }

  loop {
    line = @line
    kind = @kind_of(try @next_char()) else continue
    return Token { kind, place: Place { file: @file, line } }
  }
}

fn Lexer.next_char(edit self) -> Char? {
  (c, size) = try @text.bytes.decode_char(@at)
  @at += size
  if c == '\n' { @line += 1 }
  c
}

// Reads the rest of the token that begins with `first`. Returns none for what TeX ignores.
fn Lexer.kind_of(edit self, first: Char) -> Kind? {
  before = replace(edit @state, :mid_line)
  match first {
    '\\' => @command()
    '{' => :open
    '}' => :close
    '%' if @has_comments => {
      _ = @skip_past("\n")
      @state = :line_start
      none
    }
    '\n' => {
      @state = :line_start
      match before {
        :line_start => :command("par")
        :skipping_spaces => none
        :mid_line => :space
      }
    }
    ' ' | '\t' => {
      @state = if before is :mid_line { :skipping_spaces } else { before }
      if before is :mid_line { :space } else { none }
    }
    else => :character(first)
  }
}

fn Lexer.command(edit self) -> Kind? {
  end = @text.skip(@at, letters)
  if end == @at {
    symbol = try @next_char()
    return if symbol.is_space() { :space } else { :command("{symbol}") }
  }

  name = copy @text[@at..end]
  @at = end
  if name == "verb" or name == "lstinline" or name == "url" or name == "href" {
    @skip_literal(name)
  } else {
    @state = :skipping_spaces
  }

  :command(name)
}

// Skips the argument of a command such as \verb, in which % and \ mean nothing. It has to end on
// the same line, or else the command is only being named, as in a definition.
fn Lexer.skip_literal(edit self, command: Str) {
  var rest = @text.bytes[@at..]
  if command == "verb" { rest = rest.strip_prefix("*") else rest }
  if command == "lstinline" and rest.starts_with("[") {
    end = rest[1..].find_where(byte => byte is '[' | ']' | '\n') else return
    if rest[1 + end] != ']' { return }
    rest = rest[end + 2..]
  }

  opener = rest.first() else return
  is_address = command == "url" or command == "href"
  if opener >= 128 or opener.is_space() or opener is '}' | '\\' { return }
  if is_address and opener != '{' { return }
  closer = if opener == '{' and command != "verb" { u8('}') } else { opener }

  // Stopping at another opener keeps a long line of unclosed ones from taking quadratic time.
  length =
    rest[1..].find_where(byte => byte == closer or byte == opener or byte == '\n') else return
  if rest[1 + length] == closer { @at = @text.size - rest.size + length + 2 }
}

// Skips raw text up to and including `marker`. If there's none, it skips it all and returns false.
pub fn Lexer.skip_past(edit self, marker: Str) -> Bool {
  found = @text.bytes[@at..].find_bytes(marker)
  end = if found is some(offset) { @at + offset + marker.size } else { @text.size }
  @line += @text.bytes[@at..end].count(byte => byte == '\n')
  @at = end
  found is not none
}
