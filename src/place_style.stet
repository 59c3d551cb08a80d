// How a report writes its places: in full, or without their folders.
import ./place { Place }

// A short place has its file's own name, or whatever ending of its path is kept for that file.
pub type PlaceStyle = full | short(kept: Map<Text, Text>)

pub fn PlaceStyle.file_name(self, file: Str) -> Text {
  claim if self is :full { result == file }

  match self {
    :full => file
    :short(kept) => if kept.get(file) is some(ending) { ending } else { own_name(file) }
  }
}

pub fn PlaceStyle.spell(self, place: Place) -> Text {
  "{@file_name(place.file.value)}:{place.line}"
}

// If this file is one of `files`, no other of them is written as it is.
pub spec fn PlaceStyle.tells_apart(self, file: Text, files: Set<Text>) -> Bool {
  every other in files {
    if files.has(file) and other != file { @file_name(other) != @file_name(file) }
  }
}

// The short style in which none of `exact` can be taken for another of `files`. Where one of them
// shares its own name, the files of that name keep the fewest folders that tell them apart.
pub fn telling_apart(exact: Set<Text>, files: Set<Text>) -> PlaceStyle {
  claim result is :short(_)
  claim every file in exact { result.tells_apart(file, files) }

  var endings_of = Map<Text, List<Text>>(), wanted = Set<Text>()
  for file in files {
    invariant every done in files { _rest.has(done) or endings_of.has(done) }
    invariant every done, own in endings_of {
      own.has(done)
        and own.has(own_name(done))
        and every ending in own { not exact.has(done) or wanted.has(ending) }
    }

    own = endings(file)
    if exact.has(file) { wanted.extend(own) }
    endings_of[file] = own
  }

  shared = shared_endings(endings_of)
  var kept = Map<Text, Text>()
  for file, own in endings_of {
    invariant every done, its in endings_of {
      if kept.get(done) is some(ending) {
        its.has(ending) and (ending == done or not shared.has(ending))
      } else {
        _rest.has(done) or not wanted.has(own_name(done))
      }
    }

    // A path that's the ending of another has no ending to itself, and is kept whole.
    if wanted.has(own_name(file)) {
      kept[file] = own.first_where(ending => not shared.has(ending)) else file
    }
  }

  :short(kept)
}

// The endings that two or more of the files have.
fn shared_endings(endings_of: Map<Text, List<Text>>) -> Set<Text> {
  claim every file, own in endings_of {
    every other, its in endings_of {
      every ending in own {
        if other != file and its.has(ending) { result.has(ending) }
      }
    }
  }

  var owners = Map<Text, Text>(), shared = Set<Text>()
  for file, own in endings_of {
    invariant every done, its in endings_of {
      every ending in its {
        _rest.has(done) or shared.has(ending) or owners.get(ending) == done
      }
    }

    spec (owners_before, shared_before) = (owners, shared)
    for at, ending in own {
      invariant every seen, owner in owners_before { owners.get(seen) == owner }
      invariant every seen in shared_before { shared.has(seen) }
      invariant every seen in own[..at] { shared.has(seen) or owners.get(seen) == file }

      if owners.get_or_insert(ending, file) != file { shared.add(ending) }
    }
  }

  shared
}

// The file's own name, then that with one more folder at a time, up to its whole path.
fn endings(file: Str) -> List<Text> {
  claim result.has(own_name(file)) and result.has(file)

  name = own_name(file)
  var found: List<Text> = [name]
  for at in reverse 1..file.size - name.size {
    if file[at - 1] == '/' and file[at] != '/' { found.push(file[at..]) }
  }

  found.push_unique(file)
  found
}

fn own_name(file: Str) -> Str { file.cut_last('/').1 else file }

expect own_name(each("a.tex", "/a.tex", "2027/rev2/../a.tex")) == "a.tex"
expect endings("/x//é/a.tex") == ["a.tex", "é/a.tex", "x//é/a.tex", "/x//é/a.tex"]
