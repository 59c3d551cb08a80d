fn input_of(source: Str) -> Input { Input.of_file("a.tex", source) }

test "an argument is a group or one token" {
  var input = input_of(`{a{b}} \c de}`)
  for expected in [`a{b}`, `\c`, "d", "e", ""] {
    expect lexer.spelling(input.argument()) == expected
  }
}

test "braces hide a bracket from an optional argument" {
  var input = input_of(` [{\cite[2]{a}}] b`)
  expect lexer.spelling(input.optional_argument() else []) == `{\cite[2]{a}}`
  expect input.optional_argument() is none
  expect lexer.spelling(input.argument()) == "b"
}

test "what's put back is read first" {
  var input = input_of(`{{a}b}c`)
  input.put_back(input.argument())
  for expected in ["a", "b", "c"] { expect lexer.spelling(input.argument()) == expected }
}

test "an argument that never ends is a problem" {
  var input = input_of("\{a\n\{b}")
  expect input.argument() fails Problem { fault: :unclosed("\{"), .. }
  var bracketed = input_of("[a} ]")
  expect bracketed.optional_argument() fails Problem { fault: :unclosed("["), .. }
}
