fn tokens_in(source: [u8]) -> List<Token> {
  var lexer = Lexer.new("a.tex", source), tokens = List<Token>()
  while lexer.next() is some(token) { tokens.push(token) }
  tokens
}

fn respelled(source: [u8]) -> Text { spelling(tokens_in(source)) }

fn lines_of_x(source: Str) -> List<Int> {
  tokens_in(source).filter(token => token.is_character('x')).map(token => token.place.line)
}

test "a comment is dropped with its line break, but an escaped percent sign starts none" {
  expect respelled("a% b\n  c") == "ac"
  expect respelled(`5\% b`) == `5\% b`
  expect respelled(`a\\% b`) == `a\\`
}

test "spaces collapse, and a blank line ends a paragraph" {
  expect respelled("a  \n  b\n \n\\ref \n \{c}") == `a b \par\ref{c}`
}

test "verbatim text and addresses hide what's in them" {
  expect respelled(`\verb|\ref{a}%| b \verb*+%+ c`) == `\verb b \verb c`
  expect respelled(`\url{a%20b} c \href{%}{d}`) == `\url c \href{d}`
  expect respelled("\\verb|a\nb|") == `\verb|a b|`
}

test "lines are counted alike for each kind of line break" {
  source = "x\n% x\n\nx\\\nx".replace("\n", each("\n", "\r\n", "\r"))
  expect lines_of_x(source) == [1, 4, 5]
}

test "a file may be in UTF-8 or in Latin-1" {
  expect respelled("é") == "é" and respelled([0xe9]) == "é"
}

test "any bytes can be read, and lines only go up" (source: List<u8>) {
  expect tokens_in(source).map(token => token.place.line).is_sorted()
}

test "a long line of unclosed addresses is read quickly" {
  expect tokens_in(`\url{`.repeat(200_000)).size == 400_000
}

test "the options of inline code don't hide the reference after it" {
  expect respelled(`\lstinline[language=C]|f| by \ref{a} on [0,1]`).contains(`\ref{a}`)
}

test "inline code hides just itself, whatever is in it and after it" {
  command = each(`\verb`, `\verb*`, `\lstinline`, `\lstinline[style=c]`)
  delimiter = each("|", "!")
  code = each("x", "a[0]", "a % b", `\ref{b}`, `{`)
  rest = each(` \ref{a}`, ` \ref{a} [0,1] |x| n!`)
  name = if command.starts_with(`\verb`) { `\verb` } else { `\lstinline` }
  expect respelled(command + delimiter + code + delimiter + rest) == name + rest
}
