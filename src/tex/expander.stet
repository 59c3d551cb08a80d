// Records the paper's macros and expands them, so that what's left is text and known commands.
part conditionals, groups, percent, rivals, skipping

import ../place { Place }
import ../problem { Problem }
import ./commands { Syntax, command_named }
import ./input { Input }
import ./lexer { Token }
import ./macros { Macro }
import ./visibility { Environment }

// A macro can go on for ever without naming itself, as \def\a#1{#1#1}\a\a does. TeX has a like
// limit. This is the most tokens that one stretch of the source may turn into.
const max_expansion = 5_000_000

type Meaning = macro(Frozen<Macro>) | alias(command: Text)

// Where a command's definition is kept. A standard reference command may have a fallback beside its
// meaning, which is a definition that TeX may have skipped.
type Slot = meaning(command: Text) | fallback(command: Text)

fn Slot.command(self) -> Str {
  match self {
    :meaning(command) | :fallback(command) => command
  }
}

// The latest definition that's sure to be made wins, until its group ends.
pub type Expander {
  meanings: Map<Text, Meaning> = Map(),
  fallbacks: Map<Text, Meaning> = Map(),
  environments: Map<Text, Environment> = Map(),
  branches: List<Branch> = [],
  groups: List<Group> = [],
  next_braces: Fate = :undone,  // This goes by the token before them.
  is_global: Bool = false,      // \global has just been read.
  expanded: Size = 0,
  pub is_in_class: Bool = false,     // A class is being read, or a file that it loads.
  pub may_have_ended: Bool = false,  // TeX may have left an open file at an \endinput.
  pub has_comments: Bool = true,     // A % begins a comment.
}

pub fn Expander.new() -> Expander { Expander {} }

// Returns the next token that isn't a macro, a conditional or part of a definition.
pub fn Expander.next(edit self, edit input: Input) -> Token? {
  loop {
    if input.is_at_source() { @expanded = 0 }
    input.set_comments(@has_comments)
    var token = input.next() else {
      @next_braces = :undone
      return none
    }

    if token.kind is not :command(_) {
      @follow_group(token)
      return token
    }

    match @meaning_of(token) {
      some(:macro(macro)) => {
        @call(edit input, macro, token)
        continue
      }
      some(:alias(command)) => token.kind = :command(command)
      none => {}
    }

    if token.kind is :command(name) and @follow_conditional(edit input, name, token.place) {
      continue
    }

    match commands.command_of(token) {
      some(:define(syntax)) => @define(edit input, token, syntax, replaces: true)
      some(:provide(syntax)) => @define(edit input, token, syntax, replaces: false)
      some(:copy_meaning) => @copy_meaning(edit input, token)
      none if token.kind is :command("catcode" | "@makeother") => @set_category(edit input, token)
      else => {
        @follow_group(token)
        return token
      }
    }

    @is_global = false
  }
}

fn Expander.meaning_of(self, token: Token) -> Meaning? {
  :command(name) = token.kind else return none
  @meanings.get(name)
}

fn Expander.meaning_in(self, slot: Slot) -> Meaning? {
  match slot {
    :meaning(command) => @meanings.get(command)
    :fallback(command) => @fallbacks.get(command)
  }
}

// Spells out an argument, such as a label or a file's name, with its macros expanded.
pub fn Expander.spell(edit self, tokens: [Token]) -> Text { lexer.spelling(@expand_all(tokens)) }

pub fn Expander.expand_all(edit self, tokens: [Token]) -> List<Token> {
  var input = Input.of_tokens(tokens), expansion = List<Token>()
  while @next(edit input) is some(token) { expansion.push(token) }
  expansion
}

pub fn Expander.call(edit self, edit input: Input, macro: Macro, token: Token) {
  // Both branches of most conditionals are read, so a recursion would never stop.
  if token.came_from(lexer.spelling([token])) { return }
  expansion = macro.expand(edit input, token)
  @insert(edit input, expansion, token.place)
}

pub fn Expander.insert(edit self, edit input: Input, take expansion: List<Token>, place: Place) {
  @expanded += expansion.size
  if @expanded > max_expansion { fail Problem { place, fault: :endless_macro } }
  input.put_back(expansion)
}

pub fn Expander.is_class_code(self, token: Token) -> Bool {
  @is_in_class or (token.origin is some(origin) and origin.is_in_class)
}

pub fn Expander.define_constant(edit self, name: Str, take body: List<Token>) {
  @set_meaning(name, :macro(Frozen.of(Macro.constant(body))))
}

pub fn Expander.forget(edit self, name: Str) { _ = @meanings.swap_remove(name) }

fn Expander.define(edit self, edit input: Input, definer: Token, syntax: Syntax, replaces: Bool) {
  _ = input.skip_character('*')
  name = defined_name(edit input)
  var macro = macros.read_definition(edit input, syntax)
  macro.is_from_class = @is_class_code(definer)
  defined = name else return
  is_known = command_named(defined) is not none
  if not replaces and (is_known or @meanings.has(defined)) { return }
  if is_known and (commands.is_fixed(defined) or macro.uses_internals()) { return }
  @assign(defined, :macro(Frozen.of(macro)), definer)
}

// \let\new=\old
fn Expander.copy_meaning(edit self, edit input: Input, definer: Token) {
  name = defined_name(edit input) else return
  _ = input.skip_character('=')
  original = defined_name(edit input) else return
  meaning = @meanings.get(original) else :alias(original)
  is_followed = match meaning {
    :macro(macro) => not macro.uses_internals()
    :alias(command) => command_named(command) is not none
  }

  if command_named(name) is not none and (commands.is_fixed(name) or not is_followed) { return }
  is_guess = meaning is :alias("iftrue" | "iffalse") and @is_undecided()
  @assign(name, if is_guess { :alias(undecided_switch) } else { meaning }, definer)
}

fn Expander.assign(edit self, name: Str, take meaning: Meaning, definer: Token) {
  if @is_class_code(definer) and commands.is_structure(name) { return }
  is_global = @is_global or definer.is_command("gdef") or definer.is_command("xdef")
  slot = @slot_for(name)
  if @rival_in(slot, definer) is some(earlier) {
    @fill(slot, meaning_after_branch(earlier, meaning, definer.place), is_global)
  } else {
    @fill(slot, meaning, is_global)
  }
}

// Reads \name, {\name} or \csname name\endcsname. Returns none if it's something else.
fn defined_name(edit input: Input) -> Text? {
  [token] = input.argument().filter(part => part.kind is not :space) else return none
  :command(name) = token.kind else return none
  if name == "expandafter" { return none }
  if name != "csname" { return name }
  var parts = List<Token>()
  while input.next_if(part => not part.is_command("endcsname")) is some(part) { parts.push(part) }
  _ = input.next()
  lexer.spelling(parts)
}
