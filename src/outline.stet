// A paper as it's written: nested blocks of prose, whose labels aren't resolved yet.
import ./place { Place }
import ./prose { Label, Prose }
import ./roles { Role }
import ./words { words_of }

pub type Form =
  | statement(Role)
  | repeat(block: Size)  // The statement in an earlier block, printed again by a command.
  | demonstration        // A proof environment.
  | section(Section)

// All but the first are acknowledgements.
pub type Section =
  | ordinary(depth: Int)
  | thanks(depth: Int)             // It's headed "Acknowledgements", and lasts as any other does.
  | thanks_environment             // It has no heading, so a heading of any depth ends it.
  | heading_in_thanks(depth: Int)  // That heading takes its place, and ends with the environment.

pub fn Section.depth(self) -> Int? {
  match self {
    :ordinary(depth) | :thanks(depth) | :heading_in_thanks(depth) => depth
    :thanks_environment => none
  }
}

// The depths of \section and \paragraph.
pub const section_depth = 2
pub const paragraph_depth = 5

pub data Block {
  form: Form,
  place: Place,
  environment: Text = "",
  heading: Prose = [],  // What an environment always prints first, such as "Lemma".
  title: Prose = [],    // A section's heading, or what's in brackets after a \begin.
  body: Prose = [],     // This leaves out the blocks that are nested in it.
  parent: Size? = none,
  offset: Size = 0,  // How many pieces of the parent's body come before it.
}

// All of a block's own prose, in the order in which it's printed.
pub fn Block.pieces(self) -> Prose { @heading + @title + @body }

pub fn Block.full_title(self) -> Prose { @heading + [:text(" ")] + @title }

// Whether a block is `outer`, or is nested in it at any depth.
pub spec fn is_inside(blocks: [Block], inner: Int, outer: Int) -> Bool {
  claim if result { 0 <= outer <= inner < blocks.size }
  decreases max(inner, 0)

  if not (0 <= inner < blocks.size) { return false }
  if inner == outer { return true }
  blocks[inner].parent is some(parent) and parent < inner and is_inside(blocks, parent, outer)
}

// A block, its parent, and so on out to the whole paper.
pub fn lineage(blocks: [Block], index: Size) -> List<Size> {
  require index < blocks.size
  claim every outer: Size { result.has(outer) == is_inside(blocks, index, outer) }

  var found: List<Size> = [index], at = index
  while blocks[at].parent is some(parent) {
    invariant at < blocks.size and found.has(at)
    invariant every outer: Size {
      is_inside(blocks, index, outer) == (found.has(outer) or is_inside(blocks, at, outer))
    }

    if parent >= at { panic("a block begins after its parent") }
    found.push(parent)
    at = parent
  }

  found
}

// Every label with the block that it's in, in the order in which they're written.
pub fn labels_in_order(blocks: [Block]) -> List<(Label, Size)> {
  var found = List<(Label, Size)>()
  var open = List<(Size, Size)>()  // Each open block, and how much of its body has been read.
  for next in 0..=blocks.size {
    parent = blocks.get(next)?.parent
    while open.pop() is some((index, start)) {
      end = if parent == index { blocks[next].offset } else { blocks[index].body.size }
      for label in prose.labels(blocks[index].body[start..end]) { found.push((label, index)) }
      if parent == index {
        open.push((index, end))
        break
      }
    }

    block = blocks.get(next) else break
    for label in prose.labels(block.title) { found.push((label, next)) }
    open.push((next, 0))
  }

  found
}

// The blocks are in the order in which they begin. The first stands for the whole paper.
pub type Outline { pub readonly blocks: List<Block>, current: Size = 0 }

pub fn Outline.new(start: Place) -> Outline {
  Outline { blocks: [Block { form: :section(:ordinary(-1)), place: start }] }
}

// The form of the innermost open block.
pub fn Outline.form(self) -> Form { @blocks[@current].form }

// The prose of the innermost open block.
pub fn Outline.body(self) -> edit Prose { @blocks[@current].body }

pub fn Outline.open(edit self, take block: Block) {
  block.parent = @current
  block.offset = @body().size
  @blocks.push(block)
  @current = @blocks.size - 1
}

pub fn Outline.close(edit self) {
  @current = @blocks[@current].parent else panic("only an open block is closed")
}

// Ends the sections that are at least this deep, unless a statement or a proof is open in them.
pub fn Outline.end_sections(edit self, depth: Int = 0) {
  while @form() is :section(open) {
    if open.depth() is some(open_depth) and open_depth < depth { return }
    @close()
  }
}

// In a proof, a heading is just part of the text.
pub fn Outline.start_section(edit self, depth: Int, place: Place, take title: Prose) {
  section: Section = if names_thanks(prose.plain_text(title)) {
    :thanks(depth)
  } else if @form() is :section(:thanks_environment) {
    :heading_in_thanks(depth)
  } else {
    :ordinary(depth)
  }

  @end_sections(depth)
  if @form() is :section(_) {
    @open(Block { form: :section(section), place, title })
  } else {
    @body().append(title)
  }
}

// Whether a heading or an environment's name is that of acknowledgements.
pub fn names_thanks(name: Str) -> Bool {
  words_of(name) is [word]
    and (word == "acks" or word.trim_suffix("s") is "acknowledgement" | "acknowledgment")
}

// In a statement or a proof, such an environment is just part of the text.
pub fn Outline.start_thanks(edit self, place: Place) {
  if @form() is :section(:thanks_environment) { @close() }
  if @form() is :section(_) { @open(Block { form: :section(:thanks_environment), place }) }
}

pub fn Outline.end_thanks(edit self) {
  if @form() is :section(:thanks_environment | :heading_in_thanks(_)) { @close() }
}
