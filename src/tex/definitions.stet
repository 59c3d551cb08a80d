// What a paper has said about an environment, other than that it's a kind of statement.
import ./macros { Macro }

// What \newenvironment has said that \begin and \end stand for.
pub data Definition { begin: Macro, end: Macro }

pub type Visibility = unsaid | shown | hidden

pub data Environment { visibility: Visibility, definition: Frozen<Definition>? = none }

// Their text is dropped, or printed without being read as LaTeX.
const hidden_environments: List<Text> = [
  "comment", "verbatim", "verbatim*", "Verbatim", "lstlisting", "minted", "filecontents",
  "filecontents*",
]

// What holds until the paper says otherwise.
pub fn Environment.standard(name: Str) -> Environment {
  Environment { visibility: if hidden_environments.has(name) { :hidden } else { :unsaid } }
}
