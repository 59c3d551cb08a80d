// Recognizes a statement that only repeats another, as appendices do before a deferred proof.
import ./outline { Block }
import ./prose { Piece }
import ./roles { Noun }
import ./words { words_of }

const repeating_words: List<Text> = [
  "restated", "restatement", "restating", "repeated", "again", "formal", "informal", "version",
  "of", "and",
]

// Returns, for each block, the original that it repeats, or else the block itself.
pub fn originals(blocks: [Block], labeled_blocks: Map<Text, Size>) -> List<Size> {
  var repeated = List<Size>.filled_by(blocks.size, index => index)
  for index, block in blocks {
    target = match block.form {
      :repeat(original) => original
      :statement(_) => named_original(block, blocks, labeled_blocks) else continue
      :demonstration | :section(_) => continue
    }

    // Two statements may each claim to repeat the other, and this leaves one as the original.
    repeated[index] = follow(repeated, target)
  }

  List<Size>.filled_by(blocks.size, index => follow(repeated, index))
}

fn follow(repeated: [Size], start: Size) -> Size {
  var at = start
  while repeated[at] != at { at = repeated[at] }
  at
}

// A repeat has a heading or a title such as "Theorem \ref{a}, restated". Anything more may make it
// a new result, as in "Corollary of \ref{a}" or "Theorem \ref{a}$'$".
fn named_original(block: Block, blocks: [Block], labeled_blocks: Map<Text, Size>) -> Size? {
  pieces = if prose.references(block.heading).is_empty() { block.title } else { block.heading }
  [name] = Set.of(prose.references(pieces).map(label => label.name)).keys() else return none
  target = try labeled_blocks.get(name)
  at = try pieces.find_last_where(piece => piece is :reference(_))
  kinds = nouns_in(blocks[target].heading)
  original_words = words_in(blocks[target].heading)
  is_repeat = blocks[target].form is :statement(_)
    and not pieces.has(:citation)
    and prose.plain_text(pieces).bytes.all(byte => byte.is_letter() or " .,:()".has(byte))
    and words_in(pieces[..at]).all(word => is_fitting(word, original_words))
    and (not nouns_in(block.heading).is_empty()
      or words_in(block.heading).all(word => is_fitting(word, original_words)))
    and (original_words.has("of")
      or not is_derived(words_in(block.heading) + words_in(pieces[..at])))
    and words_in(pieces[at..]).all(word => repeating_words.has(word))
    and (nouns_in(block.heading) + nouns_in(pieces)).all(noun => kinds.has(noun))
  if is_repeat { target } else { none }
}

// Whether a word could be in the name of a repeat, given the words of the original's heading.
fn is_fitting(word: Text, original_words: [Text]) -> Bool {
  repeating_words.has(word) or original_words.has(word) or roles.noun_spelled(word) is not none
}

// "Corollary of" leads to another result, and "restatement of" to the same one.
fn is_derived(words: [Text]) -> Bool {
  any at in 1..words.size { words[at] == "of" and not repeating_words.has(words[at - 1]) }
}

fn words_in(pieces: [Piece]) -> List<Text> { words_of(prose.plain_text(pieces)) }

fn nouns_in(pieces: [Piece]) -> List<Noun> {
  words_in(pieces).filter_map(word => roles.noun_spelled(word))
}
