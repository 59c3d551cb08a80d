// What a paper has said about an environment, other than that it's a kind of statement.
import ./macros { Macro }

pub type Definition =
  | pair(begin: Macro, end: Macro)  // What \newenvironment says that \begin and \end stand for.
  | whole(Macro)                    // What \NewEnviron says that it all stands for.

// The code that takes the environment's arguments.
pub fn Definition.opening(self) -> read Macro {
  match self {
    :pair(begin, _) => begin
    :whole(code) => code
  }
}

pub type Visibility =
  | unsaid
  | shown
  | hidden(openings: List<Macro>)  // Any of these may be its code, so each has to skip its text.

pub data Environment { visibility: Visibility, definition: Frozen<Definition>? = none }

// Their text is dropped, or printed without being read as LaTeX.
const hidden_environments: List<Text> = [
  "comment", "verbatim", "verbatim*", "Verbatim", "lstlisting", "minted", "filecontents",
  "filecontents*",
]

// What holds until the paper says otherwise.
pub fn Environment.standard(name: Str) -> Environment {
  Environment { visibility: if hidden_environments.has(name) { :hidden([]) } else { :unsaid } }
}

// A definition from \NewEnviron decides for itself what's shown, so it doesn't outlast a change.
pub fn Environment.made(self, visibility: Visibility) -> Environment {
  is_whole = @definition?.value is some(:whole(_))
  Environment { visibility, definition: if is_whole { none } else { @definition } }
}
