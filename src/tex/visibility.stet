// Whether an environment's text is printed. It's only skipped if TeX is sure to skip it, so where
// it can't be told which of two things TeX did, the one that shows more is kept.
import ./commands
import ./definitions { Definition }
import ./macros { Macro }

// With `left_to_code`, it's decided at each use. Any of the openings may be the one that TeX runs,
// so the text is only skipped if each is sure to reach \comment or \verbatim.
pub type Visibility =
  | unsaid  // It's printed, but nothing shows that it exists, so any definition may hide it.
  | printed
  | skipped
  | left_to_code(openings: Openings)

type Openings = List<Macro> where it.size > 0

// Whether TeX gets to a command about an environment. A block is a statement or a proof.
pub type Certainty = sure | doubtful(is_block: Bool)

// What a paper has said about an environment, other than that it's a kind of statement.
pub data Environment { visibility: Visibility, definition: Frozen<Definition>? = none }

// Their text is dropped, or printed without being read as LaTeX.
const skipped_environments: List<Text> = [
  "comment", "verbatim", "verbatim*", "Verbatim", "lstlisting", "minted", "filecontents",
  "filecontents*",
]

// What holds until the paper says otherwise.
pub fn Environment.standard(name: Str) -> Environment {
  Environment { visibility: if skipped_environments.has(name) { :skipped } else { :unsaid } }
}

// What \newenvironment asks for with this opening code.
pub fn Visibility.of_opening(code: Macro) -> Visibility {
  if code.body.any(token => commands.is_skipper(token)) { :left_to_code([code]) } else { :printed }
}

// Whether it's only known from \includecomment or the like, and so may be no group.
pub fn Environment.is_included(self) -> Bool { @visibility is :printed and @definition is none }

// A definition from \NewEnviron decides for itself what's shown, so it doesn't outlast a change.
pub fn Environment.made(self, visibility: Visibility) -> Environment {
  is_whole = @definition?.value is some(:whole(_))
  Environment { visibility, definition: if is_whole { none } else { @definition } }
}

// What becomes of an environment when a command asks for `wanted`. Returns none if it's unchanged.
pub fn Environment.asked(self, wanted: Visibility, certainty: Certainty) -> Environment? {
  :doubtful(is_block) = certainty else return @made(wanted)
  match (@visibility, wanted) {
    (_, :printed) | (:skipped, _) => @made(wanted)
    (:left_to_code(rivals), :left_to_code(openings)) => @made(:left_to_code(openings + rivals))
    else => if @may_be_read(is_block) { none } else { @made(wanted) }
  }
}

// The same for \NewEnviron, which asks for the text to be skipped if its code has no \BODY.
pub fn Environment.collected(self, code: Macro, certainty: Certainty) -> Environment? {
  definition = Frozen.of(Definition.whole(code))
  if code.shows_body() { return Environment { visibility: :printed, definition } }
  if certainty is :doubtful(is_block) and @may_be_read(is_block) { return none }
  Environment { visibility: :skipped, definition }
}

// A branch that TeX may skip can't hide such an environment.
fn Environment.may_be_read(self, is_block: Bool) -> Bool {
  is_block or @visibility is :printed | :left_to_code(_)
}

// What becomes of an environment that was made `inner` in braces that may be no group. Returns none
// if it's as it was before them.
pub fn Environment.after_braces(self, inner: Environment) -> Environment? {
  match (@visibility, inner.visibility) {
    (:printed, _) => none
    (_, :printed) => inner
    (:skipped, :left_to_code(_)) => @made(inner.visibility)
    (:left_to_code(rivals), :left_to_code(openings)) => @made(:left_to_code(rivals + openings))
    else => none
  }
}

// `reaches_skipper` says whether some opening code is sure to get to \comment or \verbatim here.
pub fn Visibility.is_skipped(self, reaches_skipper: fn(Macro) -> Bool) -> Bool {
  match self {
    :unsaid | :printed => false
    :skipped => true
    :left_to_code(openings) => openings.all(code => reaches_skipper(code))
  }
}
