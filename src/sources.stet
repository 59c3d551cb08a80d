// Where the files that a paper includes come from.
import file_details
import io
import ./place_style { own_name }

pub data Source {
  name: Text,        // What reports call it.
  local_name: Text,  // Its name as seen from the main file's folder.
  identity: Text,    // This is the same however the file is named.
  contents: List<u8>,
}

pub port Sources {
  // The name is relative to the folder of the paper's main file.
  open(name: Str) within forever -> found(Source) | missing | unreadable(Text) | failed(io.Error)
}

// The files below one folder. A submission comes from a stranger, so neither .. nor a link may lead
// out of it.
pub type Submission {
  root: Path,
  real_root: Text,     // This ends with a slash.
  way_down: Text,      // From the root to the main file's folder. It's empty, or ends with a slash.
  shown_folder: Text,  // The main file's folder as the user wrote it, in the same form.
}

pub data OutsideRoot {}

// The paper has a name such as /dev/stdin, so there's nowhere to look for the files beside it.
pub data NoFolder {}

pub fn Submission.new(root: Path, folder: Path) -> Submission {
  real_root = as_prefix(io.real_path(root))
  real_folder = as_prefix(io.real_path(folder))
  if real_folder is "/dev/" | "/dev/fd/" or real_folder.starts_with("/proc/") { fail NoFolder {} }
  way_down = real_folder.strip_prefix(real_root) else fail OutsideRoot {}
  Submission {
    root,
    real_root,
    way_down,
    shown_folder: as_prefix(folder.display()).trim_prefix("./"),
  }
}

// A file's name as seen from the main file's folder. The file is in `folder`, which may be
// anywhere.
pub fn Submission.local_name(self, file: Str, folder: Path) -> Text {
  @way_to(as_prefix(io.real_path(folder)) + own_name(file))
}

fn Submission.way_to(self, real_path: Str) -> Text {
  here = @real_root + @way_down
  common = here.common_prefix(real_path).cut_last('/').0.size + 1
  "../".repeat(here[common..].count("/")) + real_path[common..]
}

fn as_prefix(folder: Str) -> Text { "{folder.trim_suffix("/")}/" }

pub fn read_source(name: Str, path: Path) -> Source {
  contents = io.read(path)

  // A pipe can be read, but has no real path.
  identity = io.real_path(path) catch io.Error { reason: :missing, .. } { copy name }
  Source { name, local_name: own_name(name), identity, contents }
}

const outside = "it's outside the paper's folder (see --root), or permission is denied"

const absolute = "its name is absolute, and has to be given from the paper's folder"

const across_top =
  "it leads into /dev or /proc, or by a link or .. from one folder of / to another, "
    + "or permission is denied"

// The library resolves no name from /, so there it's done from the folder of / that it leads into.
fn Submission.resolve(self, name: Str) -> Path {
  if @real_root != "/" {
    return file_details.resolve_inside(@root, "{@way_down}{name}", :follow)
  }

  var folders = @way_down.split('/').filter(part => part != ""), rest = name
  while rest.strip_prefix("../") is some(below) {
    _ = folders.pop()
    rest = below
  }

  whole = (folders + [rest]).join("/")
  (top, below) = whole.cut('/')
  start = @root.inside(top) else fail io.error(@root, :is_folder)
  if below is some(way) { file_details.resolve_inside(start, way, :follow) } else { start }
}

pub Submission is Sources {
  fn open(self, name: Str) -> Sources.open {
    if name.starts_with("/") {
      return :unreadable(if name.starts_with(@real_root) { absolute } else { outside })
    }

    tidy_name = name.split('/').filter(part => part != "" and part != ".").join("/")
    source = {
      read_source("{@shown_folder}{tidy_name}", @resolve(tidy_name))
    } catch e {
      if e.reason is :missing | :is_folder | :not_folder { return :missing }
      if e.reason is not :denied { return :failed(e) }
      return :unreadable(if @real_root == "/" { across_top } else { outside })
    }

    // As it's written, parts/../a.tex would seem to be another file than a.tex.
    is_winding = tidy_name.contains("../") and own_name(source.identity) == own_name(tidy_name)
    local_name: Text = if is_winding { @way_to(source.identity) } else { tidy_name }
    :found(Source { ..source, local_name })
  }
}
