// Recognizes the words that name a kind of statement, be it a usual one or the paper's own.
import unicode
import ./roles
import ./words { words_of }

// The words that a paper's statements are headed with, such as "addendum".
pub type Headings { words: Set<Text> = Set() }

pub fn Headings.new() -> Headings { Headings {} }

// This leaves out short words, such as the last two of "Note on A".
pub fn Headings.add(edit self, heading: Str) {
  @words.extend(words_of(heading).filter(word => word.size > 3))
}

fn Headings.is_kind(self, word: Str) -> Bool {
  [word, word.trim_suffix("s")].any(
    form => @words.has(form) or roles.noun_spelled(form) is not none
  )
}

// Each ending of a plural, and the singular's.
const plural_endings: List<(Text, Text)> = [
  ("s", ""),
  ("ies", "y"),
  ("es", "is"),
  ("ata", "a"),
  ("a", "um"),
]

// Whether a text ends with a word such as "Lemmas" or "Thms.".
pub fn Headings.ends_in_plural(self, text: Str) -> Bool {
  written = text.trim().trim_suffix(".")
  word = words_of(written).last() else return false
  unicode.lower(written).ends_with(word) and plural_endings.any(((plural, singular)) => {
    word.strip_suffix(plural) is some(stem) and @is_kind("{stem}{singular}")
  })
}

// The words of a text that name statements. That's each kind of statement, and the words with
// capitals that lead up to one, as in "Key Lemma" but not in ", Adapting Lemma".
pub fn Headings.naming_words(self, text: Str) -> Set<Text> {
  written = text.words().list()
  var found = Set<Text>(), is_in_name = false
  for at, spelling in reverse written {
    words = words_of(spelling)
    is_participle = spelling.ends_with("ing") and at > 0 and written[at - 1].ends_with(",")
    is_qualifier =
      unicode.lower(spelling) != spelling and not words.has("and") and not is_participle
    is_in_name = (words.last() is some(last) and @is_kind(last)) or (is_in_name and is_qualifier)
    if is_in_name { found.extend(words) }
  }

  found
}
