// What can be wrong with the LaTeX itself, as opposed to the argument that it sets out.
import io
import ./place { Place }
import ./place_style { PlaceStyle }
import ./tex/formats { Format }

pub type Fault =
  | unclosed(opener: Text)
  | unopened(environment: Text)
  | unreadable(file: Text, reason: Text)
  | failed_read(file: Text, error: io.Error)
  | wrong_format(Format)
  | no_paper
  | endless_macro
  | duplicate_label(name: Text, other: Place)
  | undefined_label(name: Text)
  | unattached_proof

pub data Problem { place: Place, fault: Fault }

pub fn Fault.message(self, style: PlaceStyle) -> Text {
  match self {
    :unclosed(opener) => "{opener} is never closed"
    :unopened(environment) => "\\end\{{environment}} has no \\begin"
    :unreadable(file, reason) => "can't include \"{file}\": {reason}"
    // The system's path may be just a folder, so there's no short form of it.
    :failed_read(file, error) if style is :short(_) => "can't include \"{file}\": {error.reason}"
    :failed_read(file, error) => "can't include \"{file}\": {error.unquoted()}"
    :wrong_format(format) => "this file is {format.description}, and not LaTeX in UTF-8 or Latin-1"
    :no_paper => `this isn't a LaTeX paper: it has no \begin{document}, section, statement or proof`
    :endless_macro => "a macro here doesn't stop expanding, so the rest of the paper wasn't read"
    :duplicate_label(name, other) => "the label {name} is also defined at {style.spell(other)}"
    :undefined_label(name) => "a proof refers to the label \"{name}\", which isn't defined"
    :unattached_proof => `can't tell which statement this proves; name it with \ref in the title`
  }
}

// Whether some of the paper was skipped or misread because of this.
pub fn Fault.spoils_reading(self) -> Bool {
  match self {
    :unclosed(_) | :unopened(_) | :endless_macro => true
    :unreadable(_, _) | :failed_read(_, _) | :wrong_format(_) | :no_paper => true
    :duplicate_label(_, _) | :undefined_label(_) | :unattached_proof => false
  }
}
