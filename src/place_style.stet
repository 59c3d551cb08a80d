// How a report writes its places: in full, or without their folders.
import ./place { Place }

// A short place has its file's own name, or whatever ending of its path is kept for that file.
pub type PlaceStyle = full | short(kept: Map<Text, Text>)

pub fn PlaceStyle.file_name(self, file: Str) -> Text {
  match self {
    :full => file
    :short(kept) => if kept.get(file) is some(ending) { ending } else { own_name(file) }
  }
}

pub fn PlaceStyle.spell(self, place: Place) -> Text {
  "{@file_name(place.file.value)}:{place.line}"
}

// The short style in which none of `exact` can be taken for another of `files`. Where one of them
// shares its own name, the files of that name keep the fewest folders that tell them apart.
pub fn telling_apart(exact: Set<Text>, files: Set<Text>) -> PlaceStyle {
  exact_names = Set.of(exact.map(file => copy own_name(file)))
  shared = shared_endings(files)
  var kept = Map<Text, Text>()
  for file in files {
    if exact_names.has(own_name(file)) {
      kept[file] = endings(file).first_where(ending => not shared.has(ending)) else file
    }
  }

  :short(kept)
}

// The endings that two or more of the files have.
fn shared_endings(files: Set<Text>) -> Set<Text> {
  var seen = Set<Text>(), shared = Set<Text>()
  for file in files {
    own = endings(file)
    shared.extend(own.filter(ending => seen.has(ending)))
    seen.extend(own)
  }

  shared
}

// The file's own name, then that with one more folder at a time, and last its whole path.
fn endings(file: Str) -> List<Text> {
  var found = List<Text>()
  for at in reverse 1..file.size {
    if file[at - 1] == '/' and file[at] != '/' { found.push(file[at..]) }
  }

  found + [file]
}

fn own_name(file: Str) -> Str { file.cut_last('/').1 else file }

expect own_name(each("a.tex", "/a.tex", "2027/rev2/../a.tex")) == "a.tex"
expect endings("/x//é/a.tex") == ["a.tex", "é/a.tex", "x//é/a.tex", "/x//é/a.tex"]
