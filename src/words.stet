// Splits running text into words.
import unicode

// The words are in lower case. A comma and an ampersand count as "and", and other signs are
// dropped.
pub fn words_of(text: Str) -> List<Text> {
  var spaced = ""
  for c in unicode.lower(text).chars {
    if c is ',' | '&' {
      spaced.add(" and ")
    } else {
      spaced.push_char(if c.is_digit() or unicode.is_letter(c) { c } else { ' ' })
    }
  }

  spaced.words().map(word => copy word)
}

// Whether a word could number a part of a statement, as "b", "2" and "iii" do.
pub fn is_item(word: Str) -> Bool {
  word.size == 1 or word.bytes.all(byte => byte is 'i' | 'v' | 'x')
}

// This also takes in "12" and "p2".
pub fn is_number(word: Str) -> Bool { is_item(word) or word.bytes.any(byte => byte.is_digit()) }

expect words_of("Zorn's Lemma, (ii) & Théorème 2.1")
  == ["zorn", "s", "lemma", "and", "ii", "and", "théorème", "2", "1"]
