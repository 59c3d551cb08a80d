// Lists of options, such as [name={Zorn, 1935}, label=zorn].
import ./lexer { Token }

// The value of the first option that has one of these keys.
pub fn value_of(options: [Token], keys: [Str]) -> List<Token>? {
  for option in split_at_commas(options) {
    equals = option.find_where(token => token.is_character('=')) else continue
    if keys.has(lexer.spelling(option[..equals])) { return option[equals + 1..] }
  }

  none
}

// Braces hide a comma, and are dropped.
fn split_at_commas(tokens: [Token]) -> List<List<Token>> {
  var parts: List<List<Token>> = [[]], depth = 0
  for token in tokens {
    if token.kind is :close { depth -= 1 }
    if depth == 0 and token.is_character(',') {
      parts.push([])
    } else if depth > 0 or token.kind is not (:open | :close) {
      parts[parts.size - 1].push(token)
    }

    if token.kind is :open { depth += 1 }
  }

  parts
}
