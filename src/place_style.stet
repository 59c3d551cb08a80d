// How a report writes its places: in full, or without their folders.
import ./place { Place }

pub type PlaceStyle = full | short

pub fn PlaceStyle.file_name(self, file: Str) -> Text {
  match self {
    :full => file
    :short => own_name(file)
  }
}

pub fn PlaceStyle.spell(self, place: Place) -> Text {
  "{@file_name(place.file.value)}:{place.line}"
}

fn own_name(file: Str) -> Str { file.cut_last('/').1 else file }

expect own_name(each("a.tex", "/a.tex", "2027/rev2/../a.tex")) == "a.tex"
