// Definitions that may or may not be in force. A command keeps one meaning, so one of the two
// rivals is chosen, and it's made to show any arguments that only the other shows.
//
// There are two kinds of doubt, and they lean opposite ways. A definition in a branch that TeX may
// skip is as likely as the one before it, so it wins unless it shows less in any way. An unknown
// command's braces are mostly a group, so a definition in them loses unless it's the only one of
// the two that can lead to a reference.
part of expander

// A standard reference command is never given up for a definition that TeX may skip.
fn Expander.slot_for(self, name: Str) -> Slot {
  is_fallback = commands.is_standard_reference(name)
    and not @meanings.has(name)
    and (@is_undecided() or @may_have_ended)
  if is_fallback { :fallback(name) } else { :meaning(name) }
}

// The definition that a new one may fail to replace. One that a macro makes has none, unless it's a
// fallback, since that's how a theorem's name is set before each use.
fn Expander.rival_in(self, slot: Slot, definer: Token) -> Meaning? {
  is_in_doubt = slot is :fallback(_) or (@is_undecided() and definer.origin is none)
  if is_in_doubt { @meaning_in(slot) } else { none }
}

// What a standard reference command may have been redefined as. It keeps its own meaning too.
pub fn Expander.fallback_of(self, token: Token) -> Macro? {
  :command(name) = token.kind else return none
  (try @fallbacks.get(name)).as_macro(token.place)
}

// What a command means if `later` was defined in a branch that TeX may skip.
fn meaning_after_branch(earlier: Meaning, later: Meaning, place: Place) -> Meaning {
  shows_less = shows_less_than(later.as_macro(place), earlier.as_macro(place))
  (kept, other) = if shows_less { (earlier, later) } else { (later, earlier) }
  kept.with_arguments_of(other, place)
}

fn shows_less_than(macro: Macro, other: Macro) -> Bool {
  Int(content_of(macro)) < Int(content_of(other)) or macro.drops_an_argument_of(other)
}

// What a macro's own body may bring to the checks, from the least to the most.
type Content = skipper | nothing | text | known_command

fn content_of(macro: Macro) -> Content {
  if macro.body.any(token => commands.affects_checks(token)) { return :known_command }
  if macro.body.last() is some(last) and commands.is_skipper(last) { return :skipper }
  is_blank = macro.body.all(token => token.kind is :space | :command("relax" | "empty" | "@empty"))
  if is_blank { :nothing } else { :text }
}

// What a command means if `local` was defined in braces that may be no group. Returns none if it's
// as it was before them.
fn Expander.meaning_after_braces(self, slot: Slot, local: Meaning, place: Place) -> Meaning? {
  outer = @meaning_in(slot)
  present = outer else :alias(slot.command())
  if local is :alias(command) and tex_conditionals.has(command) {
    return if present is :alias(same) and same == command { none } else { :alias(undecided_switch) }
  }

  if @outlasts_braces(slot, local, outer, place) { return local.with_arguments_of(present, place) }

  outer?.with_arguments_of(local, place)
}

// Where the paper had no definition before, its rival is what the command's name stands for.
fn Expander.outlasts_braces(
  self,
  slot: Slot,
  local: Meaning,
  outer: Meaning?,
  place: Place,
) -> Bool {
  if outer is some(rival) {
    return @may_refer(local, place) and not @may_refer(rival, place)
  }

  if slot is :meaning(name) and command_named(name) is not none { return false }
  not commands.looks_like_reference(slot.command()) or @may_refer(local, place)
}

// Unlike `content_of`, this allows for what the macros in a body might lead to.
fn Expander.may_refer(self, meaning: Meaning, place: Place) -> Bool {
  code: [Token] = match meaning {
    :macro(macro) => macro.body
    :alias(command) => [Token { kind: :command(command), place }]
  }

  code.any(token => @meaning_of(token) is not none or commands.affects_checks(token))
}

fn Meaning.with_arguments_of(self, other: Meaning, place: Place) -> Meaning {
  :macro(macro) = self else return self
  :macro(Frozen.of(macro.with_arguments_of(other.as_macro(place), place)))
}

fn Meaning.as_macro(self, place: Place) -> Macro {
  match self {
    :macro(macro) => macro.value
    :alias(command) => Macro.constant([Token { kind: :command(command), place }])
  }
}
