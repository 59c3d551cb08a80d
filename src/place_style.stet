// How a report writes its places: in full, or without their folders.
import ./place { Place }

// A short place has its file's own name, or whatever ending of its path is kept for that file.
pub type PlaceStyle = full | short(kept: Map<Text, Text>)

pub fn PlaceStyle.file_name(self, file: Str) -> Text {
  claim if self is :full { result == file }

  match self {
    :full => file
    :short(kept) => if kept.get(file) is some(ending) { ending } else { own_name(file) }
  }
}

pub fn PlaceStyle.spell(self, place: Place) -> Text {
  "{@file_name(place.file.value)}:{place.line}"
}

// Each file that a place can be in, and its name as seen from the main file's folder.
pub type Files = Map<Text, Text>

pub spec fn PlaceStyle.tells_apart(self, files: Files) -> Bool {
  every file, local_name in files {
    every other, its_name in files {
      if its_name != local_name { @file_name(other) != @file_name(file) }
    }
  }
}

// The short style in which files that share a name keep the fewest folders that tell them apart.
pub fn telling_apart(files: Files) -> PlaceStyle {
  spec shortest_of = shortest_endings(Set.of(files.values()))
  claim result is :short(_)
  claim result.tells_apart(files)
  claim every file, local_name in files { shortest_of.get(local_name) == result.file_name(file) }

  shortest = shortest_endings(Set.of(files.values()))
  var kept = Map<Text, Text>()
  for file, local_name in files { kept[file] = shortest[local_name] }
  :short(kept)
}

// Moving or renaming the paper's folder changes no short place.
pub proof fn short_places_ignore_the_folder(files: Files, moved: Files) {
  claim if files.values() == moved.values()
      and telling_apart(files) returns before
      and telling_apart(moved) returns after {
    every file, local_name in files {
      every other, its_name in moved {
        if its_name == local_name { after.file_name(other) == before.file_name(file) }
      }
    }
  }
}

// The style in which a file has no folders, unless this one writes another file that way.
pub fn PlaceStyle.bare(self) -> PlaceStyle {
  :short(kept) = self else return self
  written = Set.of(kept.values())
  var needed = copy kept
  needed.retain((file, _) => written.has(own_name(file)))
  :short(needed)
}

// For each file, the shortest ending of its path that no other has.
fn shortest_endings(files: Set<Text>) -> Map<Text, Text> {
  claim every file in files { result.has(file) }
  claim every file, ending in result {
    every other, its in result { other == file or its != ending }
  }

  var endings_of = Map<Text, List<Text>>()
  for file in files {
    invariant every done in files { _rest.has(done) or endings_of.has(done) }
    invariant every done, own in endings_of { own.has(done) }

    endings_of[file] = endings(file)
  }

  shared = shared_endings(endings_of)
  var shortest = Map<Text, Text>()
  for file, own in endings_of {
    invariant every done, _ in endings_of { _rest.has(done) or shortest.has(done) }
    invariant every done, ending in shortest {
      endings_of.get(done) is some(its)
        and its.has(ending)
        and (ending == done or not shared.has(ending))
    }

    // A path that's the ending of another has no ending to itself, and is kept whole.
    shortest[file] = own.first_where(ending => not shared.has(ending)) else file
  }

  shortest
}

// The endings that two or more of the files have.
fn shared_endings(endings_of: Map<Text, List<Text>>) -> Set<Text> {
  claim every file, own in endings_of {
    every other, its in endings_of {
      every ending in own {
        if other != file and its.has(ending) { result.has(ending) }
      }
    }
  }

  var owners = Map<Text, Text>(), shared = Set<Text>()
  for file, own in endings_of {
    invariant every done, its in endings_of {
      every ending in its {
        _rest.has(done) or shared.has(ending) or owners.get(ending) == done
      }
    }

    spec (owners_before, shared_before) = (owners, shared)
    for at, ending in own {
      invariant every seen, owner in owners_before { owners.get(seen) == owner }
      invariant every seen in shared_before { shared.has(seen) }
      invariant every seen in own[..at] { shared.has(seen) or owners.get(seen) == file }

      if owners.get_or_insert(ending, file) != file { shared.add(ending) }
    }
  }

  shared
}

// The file's own name, then that with one more folder at a time, up to its whole path.
fn endings(file: Str) -> List<Text> {
  claim result.has(file)

  name = own_name(file)
  var found: List<Text> = [name]
  for at in reverse 1..file.size - name.size {
    if file[at - 1] == '/' and file[at] != '/' { found.push(file[at..]) }
  }

  found.push_unique(file)
  found
}

pub fn own_name(file: Str) -> Str { file.cut_last('/').1 else file }

expect own_name(each("a.tex", "/a.tex", "2027/rev2/../a.tex")) == "a.tex"
expect endings("/x//é/a.tex") == ["a.tex", "é/a.tex", "x//é/a.tex", "/x//é/a.tex"]
