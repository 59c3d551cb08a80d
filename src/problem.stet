// What can be wrong with the LaTeX itself, as opposed to the argument that it sets out.
import ./place { Place }

pub type Fault = unclosed(opener: Text) | unopened(environment: Text)

pub data Problem { place: Place, fault: Fault }

pub fn Fault.message(self) -> Text {
  match self {
    :unclosed(opener) => "{opener} is never closed"
    :unopened(environment) => "\\end\{{environment}} has no \\begin"
  }
}
