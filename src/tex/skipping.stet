// Tries out an environment's opening code, to see if it's sure to reach \comment or \verbatim.
// visibility.stet says what follows from that.
part of expander

// These packages take \comment over, whatever the paper has made of it.
pub fn Expander.load_package(edit self, file: Str) {
  if file is "comment.sty" | "verbatim.sty" { @set_meaning("comment", :alias("comment")) }
}

// Whether TeX is sure to skip an environment that begins here.
pub fn Expander.skips(edit self, name: Str, place: Place) -> Bool {
  is_note =
    name == "comment" and @meanings.get(name) is some(:macro(note)) and note.requires_argument()
  not is_note and @environment(name).visibility.is_skipped(code => @try_opening(code, place))
}

// Runs the code apart from the open groups and conditionals, and undoes what it sets.
fn Expander.try_opening(edit self, code: Macro, place: Place) -> Bool {
  groups = replace(edit @groups, [])
  branches = replace(edit @branches, [:taken])
  @enter("", place)

  // A copy of the verbatim package may be beside the paper, and its code can't be followed.
  for name in ["comment", "verbatim"] {
    if @meanings.get(name) is some(:macro(macro))
        and lexer.spelling(macro.body).contains("verbatim") {
      @set_meaning(name, :alias(name))
    }
  }

  // If the outer branch has gone, the code holds a conditional that wasn't recognized.
  is_sure = (@reaches_skipper(code) catch _ { false }) and not @branches.is_empty()
  @leave("")
  @groups = groups
  @branches = branches
  is_sure
}

// One that's in braces may be a choice, and one with an argument is a note of some other package.
fn Expander.reaches_skipper(edit self, code: Macro) -> Bool {
  var input = Input.of_tokens(code.body), depth = 0, is_reached = false
  while @next(edit input) is some(token) {
    if token.kind is :open { depth += 1 }
    if token.kind is :close { depth -= 1 }
    if not commands.is_skipper(token) or depth > 0 or @is_undecided() { continue }
    :command(name) = token.kind else continue
    has_argument = input.peek()?.kind is some(:open | :character('['))
    if @environment(name).visibility is :skipped and not has_argument { is_reached = true }
  }

  is_reached
}
