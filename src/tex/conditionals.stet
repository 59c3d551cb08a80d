// \iffalse, \newif and the like. A branch is only skipped if it's sure that TeX would skip it.
part of expander

type Branch = taken | undecided

// What a switch becomes when it's set in a branch that may or may not be taken.
const undecided_switch = "ifundecided"

const tex_conditionals: List<Text> = [
  "if",
  "ifcase",
  "ifcat",
  "ifcsname",
  "ifdefined",
  "ifdim",
  "ifeof",
  "iffalse",
  "ifhmode",
  "ifmmode",
  "ifnum",
  "ifodd",
  "iftrue",
  "ifvmode",
  "ifx",
  undecided_switch,
]

// Whether a command is closed by \fi. Packages declare switches such as \ifpdf, which are, and
// macros such as \ifthenelse, which take braces and aren't.
fn is_conditional(name: Str, edit input: Input) -> Bool {
  if tex_conditionals.has(name) { return true }
  if not name.starts_with("if") or name == "iff" { return false }
  if ["ifdef", "ifundef", "ifcs"].any(prefix => name.starts_with(prefix)) { return false }
  input.peek()?.kind is not some(:open)
}

// Returns false if the command has nothing to do with conditionals.
fn Expander.follow_conditional(edit self, edit input: Input, name: Str, place: Place) -> Bool {
  match name {
    "newif" => @declare_switch(edit input, place)
    "setboolean" | "setbool" | "booltrue" | "boolfalse" => @set_switch(edit input, name, place)
    "fi" => _ = @branches.pop()
    "else" => if @branches.last() is some(:taken) {
      _ = @branches.pop()
      @skip_branch(edit input, name, place)
    }
    "unless" => {
      _ = input.next()
      @branches.push(:undecided)
    }
    else => {
      if not is_conditional(name, edit input) { return enclose_choice(edit input, name, place) }
      match outcome(name, edit input) {
        some(true) => @branches.push(:taken)
        some(false) => @skip_branch(edit input, name, place)
        none => @branches.push(:undecided)
      }
    }
  }

  true
}

// A macro such as \ifthenelse chooses among its arguments, so they're put back inside an undecided
// conditional. Returns false for any other command.
fn enclose_choice(edit input: Input, name: Str, place: Place) -> Bool {
  is_choice = ["if", "If", "@if", "DeclareOption"].any(prefix => name.starts_with(prefix))
  if not is_choice or name == "iff" { return false }
  var enclosed: List<Token> = [Token { kind: :command(undecided_switch), place }]

  // \ifdef may be given a command with no braces around it.
  if name.starts_with("if") and input.next_if(token => token.kind is :command(_)) is some(asked) {
    enclosed.push(asked)
  }

  while input.next_if(token => token.kind is :open) is some(opener) {
    input.put_back([opener])
    enclosed.push(Token { kind: :command(choice_marker), place })
    enclosed.append([opener] + input.argument() + [Token { kind: :close, place }])
  }

  enclosed.push(Token { kind: :command("fi"), place })
  input.put_back(enclosed)
  true
}

// The commands that \ifx, \ifdefined and \ifnum look at are taken, so that they aren't run.
fn outcome(name: Str, edit input: Input) -> Bool? {
  match name {
    "iftrue" => return true
    "iffalse" => return false
    "if" => if input.skip_character('0') and input.peek()?.kind is some(:space) { return false }
    "ifdefined" => _ = input.next()
    "ifnum" => _ = input.next_if(token => token.is_command("catcode"))
    "ifx" => for _ in 0..2 { _ = input.next() }
    else => {}
  }

  none
}

// Skips to the matching \fi, or to an \else, whose branch is then taken.
fn Expander.skip_branch(edit self, edit input: Input, opener: Str, place: Place) {
  ending = @branch_end(edit input) else fail Problem { place, fault: :unclosed("\\{opener}") }
  if ending is :at_else { @branches.push(:taken) }
}

type BranchEnd = at_else | at_fi

// Reads up to the end of the branch that the input is in, without expanding anything.
fn Expander.branch_end(self, edit input: Input) -> BranchEnd? {
  var depth = 0
  while input.next() is some(token) {
    :command(written) = token.kind else continue
    name = match @meanings.get(written) {
      some(:macro(_)) => continue
      some(:alias(command)) => command
      none => written
    }

    if name == "fi" {
      if depth == 0 { return :at_fi }
      depth -= 1
    } else if name == "else" and depth == 0 {
      return :at_else
    } else if is_conditional(name, edit input) {
      depth += 1
    } else if name == "newif"
        or command_named(name) is some(:define(_) | :provide(_) | :copy_meaning) {
      // The name that's being defined isn't a conditional yet.
      _ = input.skip_character('*')
      _ = input.next_if(next => next.kind is :open)
      _ = input.next_if(next => next.kind is :command(defined) and defined.starts_with("if"))
    }
  }

  none
}

// An unknown \if… may have no \fi, and then only seems to be open all the way to the end.
pub fn Expander.is_closed_later(self, input: Input) -> Bool {
  var ahead = copy input
  @branch_end(edit ahead) is not none
}

// \newif\iflong makes \longtrue and \longfalse, which set \iflong.
fn Expander.declare_switch(edit self, edit input: Input, place: Place) {
  name = defined_name(edit input) else return
  may_stay_on = @is_undecided() and @meanings.get(name) is not (none | some(:alias("iffalse")))
  @set_meaning(name, :alias(if may_stay_on { undecided_switch } else { "iffalse" }))
  for value in ["true", "false"] {
    body = ["let", name, "if{value}"].map(command => Token { kind: :command(command), place })
    @define_constant("{name.trim_prefix("if")}{value}", body)
  }
}

// \setboolean{long}{true} and \booltrue{long} are other ways to write \longtrue.
fn Expander.set_switch(edit self, edit input: Input, command: Str, place: Place) {
  is_global = @is_global
  switch = @spell(input.argument())
  value = if command.starts_with("set") {
    @spell(input.argument()).lower_ascii()
  } else {
    copy command.trim_prefix("bool")
  }

  @is_global = is_global
  input.put_back([Token { kind: :command("{switch}{value}"), place }])
}

pub fn Expander.open_conditionals(self) -> Size { @branches.size }

// Whether TeX might skip the text here, going by all but the outermost `depth` conditionals.
pub fn Expander.is_undecided(self, depth: Size = 0) -> Bool {
  @branches.find_last_where(branch => branch is :undecided) is some(at) and at >= depth
}

pub fn Expander.close_conditionals(edit self, depth: Size) { @branches.truncate(depth) }
