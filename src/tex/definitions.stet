// The code that a paper defines an environment with.
import ./macros { Macro }

pub type Definition =
  | pair(begin: Macro, end: Macro)  // What \newenvironment says that \begin and \end stand for.
  | whole(Macro)                    // What \NewEnviron says that it all stands for.

// The code that takes the environment's arguments.
pub fn Definition.opening(self) -> read Macro {
  match self {
    :pair(begin, _) => begin
    :whole(code) => code
  }
}
