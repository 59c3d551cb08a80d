// Where the files that a paper includes come from.
import file_details
import io

pub data Source {
  name: Text,      // What reports call it.
  identity: Text,  // This is the same however the file is named.
  contents: List<u8>,
}

pub port Sources {
  // The name is relative to the folder of the paper's main file.
  open(name: Str) within forever -> found(Source) | missing | unreadable(Text)
}

// The files below one folder. A submission comes from a stranger, so neither .. nor a link may lead
// out of it.
pub type Submission {
  root: Path,
  way_down: Text,      // From the root to the main file's folder. It's empty, or ends with a slash.
  shown_folder: Text,  // The main file's folder as the user wrote it, in the same form.
}

pub data OutsideRoot {}

pub fn Submission.new(root: Path, folder: Path) -> Submission {
  real_root = as_prefix(io.real_path(root))
  real_folder = as_prefix(io.real_path(folder))
  way_down = real_folder.strip_prefix(real_root) else fail OutsideRoot {}
  Submission { root, way_down, shown_folder: as_prefix(folder.display()).trim_prefix("./") }
}

fn as_prefix(folder: Str) -> Text { "{folder.trim_suffix("/")}/" }

pub fn read_source(name: Str, path: Path) -> Source {
  contents = io.read(path)
  Source { name, identity: io.real_path(path), contents }
}

const outside = "it's outside the paper's folder (see --root), or permission is denied"

pub Submission is Sources {
  fn open(self, name: Str) -> Sources.open {
    if name.starts_with("/") { return :unreadable(outside) }
    tidy_name = name.split('/').filter(part => part != "" and part != ".").join("/")
    source = {
      path = file_details.resolve_inside(@root, "{@way_down}{tidy_name}", :follow)
      read_source("{@shown_folder}{tidy_name}", path)
    } catch e {
      if e.reason is :missing | :is_folder | :not_folder { return :missing }
      return :unreadable(if e.reason is :denied { outside } else { e.unquoted() })
    }

    :found(source)
  }
}
