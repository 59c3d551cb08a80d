// Braces, \begingroup and environments, at whose end TeX undoes what was set inside them.
part of expander

type Opener = brace | command | environment(Text)

// What becomes of a definition when its group ends.
type Fate =
  | undone
  | kept     // The braces only hold code for a command to run.
  | unknown  // They're an unknown command's argument, so either may be true.

// The maps hold what each name meant before the group first changed it.
type Group {
  opener: Opener,
  fate: Fate,
  place: Place,
  had_comments: Bool,
  meanings: Map<Slot, Meaning?> = Map(),
  environments: Map<Text, Environment> = Map(),
}

// This comes before each argument of a macro such as \ifthenelse. No source can spell it.
const choice_marker = "one choice"

// This and an environment's name come after its closing code.
const leaving_marker = "leave "

// Notes what a token that's being passed on does to the groups.
inline fn Expander.follow_group(edit self, token: Token) {
  match token.kind {
    :space => return
    :command(name) => return @follow_command(name, token.place)
    :open => @open_group(:brace, replace(edit @next_braces, :undone), token.place)
    :close => {
      may_go_on = @close_group(:brace) is some(:kept | :unknown)
      @next_braces = if may_go_on { :unknown } else { :undone }
    }
    // An argument may follow these, as in \a*{…}, \a[b]{…} and key={…}.
    :character('*' | '[' | ']' | '>' | '=') => @next_braces = :unknown
    :character(_) => @next_braces = :undone
  }

  @is_global = false
}

fn Expander.follow_command(edit self, name: Str, place: Place) {
  @is_global =
    name == "global" or (@is_global and name is "long" | "outer" | "protected" | "expandafter")
  @next_braces = :undone
  match name {
    "bgroup" => @open_group(:brace, :undone, place)
    "egroup" => _ = @close_group(:brace)
    "begingroup" => @open_group(:command, @fate_here(), place)
    "endgroup" => _ = @close_group(:command)
    "par" => {}
    else => if environment_left(name) is some(environment) {
      @leave(environment)
    } else {
      @next_braces = fate_in_argument(name)
    }
  }
}

fn fate_in_argument(command: Str) -> Fate {
  is_hook = command is "AtBeginDocument" | "AtEndOfClass" | "AtEndOfPackage" | "AtEndPreamble"
  if is_hook or command == choice_marker { return :kept }
  if command_named(command) is none { :unknown } else { :undone }
}

// If each branch of a conditional opens a group, it may be the wrong one that's closed.
fn Expander.fate_here(self) -> Fate {
  if @is_undecided() { :unknown } else { :undone }
}

pub fn Expander.enter(edit self, environment: Str, place: Place, is_sure: Bool = true) {
  @open_group(:environment(environment), if is_sure { @fate_here() } else { :unknown }, place)
}

pub fn Expander.leave(edit self, environment: Str) { _ = @close_group(:environment(environment)) }

// The token that leaves an environment when it's read.
pub fn leaving(environment: Str, place: Place) -> Token {
  Token { kind: :command("{leaving_marker}{environment}"), place }
}

pub fn environment_left(command: Str) -> Str? { command.strip_prefix(leaving_marker) }

// What's been defined stays, whatever closes later.
pub fn Expander.forget_groups(edit self) { @groups.clear() }

fn Expander.open_group(edit self, take opener: Opener, fate: Fate, place: Place) {
  @groups.push(Group { opener, fate, place, had_comments: @has_comments })
}

// Closes the last group that began this way, and any that were left open inside it.
fn Expander.close_group(edit self, opener: Opener) -> Fate? {
  depth = try @groups.find_last_where(group => group.opener == opener)
  fate = @groups[depth].fate
  while @groups.size > depth and @groups.pop() is some(group) { @undo(group) }
  fate
}

// What outlasts a group is set again, so that the group around it can undo that.
fn Expander.undo(edit self, group: Group) {
  @has_comments = group.had_comments
  for slot, outer in group.meanings {
    inner = @exchange(slot, outer) else continue
    lasting = match group.fate {
      :undone => continue
      :kept => inner
      :unknown => @meaning_after_braces(slot, inner, group.place) else continue
    }

    @fill(slot, lasting)
  }

  for name, outer in group.environments {
    inner = @environment(name)
    @environments[name] = outer
    lasting = match group.fate {
      :undone => continue
      :kept => inner
      :unknown => outer.after_braces(inner) else continue
    }

    @set_environment(name, lasting)
  }
}

fn Expander.set_meaning(edit self, name: Str, take meaning: Meaning) {
  @fill(:meaning(name), meaning)
}

fn Expander.fill(edit self, slot: Slot, take meaning: Meaning, is_global: Bool = false) {
  outer = @exchange(slot, meaning)
  if is_global {
    for edit group in @groups { _ = group.meanings.swap_remove(slot) }
  } else if edit @groups.last() is some(group) {
    _ = group.meanings.get_or_insert(slot, outer)
  }
}

// Changes a slot with no regard to the groups, and returns what it held.
fn Expander.exchange(edit self, slot: Slot, take meaning: Meaning?) -> Meaning? {
  edit kept = if slot is :fallback(_) { @fallbacks } else { @meanings }
  given = take meaning else return kept.swap_remove(slot.command())
  kept.put(slot.command(), given)
}

pub fn Expander.environment(self, name: Str) -> Environment {
  @environments.get(name) else Environment.standard(name)
}

pub fn Expander.set_environment(
  edit self,
  name: Str,
  take environment: Environment,
  is_global: Bool = false,
) {
  outer = @environment(name)
  if is_global {
    for edit group in @groups { _ = group.environments.swap_remove(name) }
  } else if edit @groups.last() is some(group) {
    _ = group.environments.get_or_insert(name, outer)
  }

  @environments[name] = environment
}
