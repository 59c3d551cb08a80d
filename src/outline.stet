// A paper as it's written: nested blocks of prose, whose labels aren't resolved yet.
import ./place { Place }
import ./prose { Label, Prose }
import ./roles { Role }
import ./words { words_of }

pub type Form =
  | statement(Role)
  | repeat(block: Size)  // The statement in an earlier block, printed again by a command.
  | demonstration        // A proof environment.
  | section(depth: Int)

// The depths of \section and \paragraph.
pub const section_depth = 2
pub const paragraph_depth = 5

// An environment of acknowledgements is kept as a section that's deeper than any heading.
const environment_depth = 6

pub data Block {
  form: Form,
  place: Place,
  environment: Text = "",
  heading: Prose = [],  // What an environment always prints first, such as "Lemma".
  title: Prose = [],    // A section's heading, or what's in brackets after a \begin.
  body: Prose = [],     // This leaves out the blocks that are nested in it.
  parent: Size? = none,
  offset: Size = 0,         // How many pieces of the parent's body come before it.
  is_thanks: Bool = false,  // It's a section of acknowledgements.
}

// All of a block's own prose, in the order in which it's printed.
pub fn Block.pieces(self) -> Prose { @heading + @title + @body }

pub fn Block.full_title(self) -> Prose { @heading + [:text(" ")] + @title }

// Whether a block is `outer`, or is nested in it at any depth.
pub spec fn is_inside(blocks: [Block], inner: Int, outer: Int) -> Bool {
  claim if result { 0 <= outer <= inner < blocks.size }
  decreases max(inner, 0)

  if not (0 <= inner < blocks.size) { return false }
  if inner == outer { return true }
  blocks[inner].parent is some(parent) and parent < inner and is_inside(blocks, parent, outer)
}

// A block, its parent, and so on out to the whole paper.
pub fn lineage(blocks: [Block], index: Size) -> List<Size> {
  require index < blocks.size
  claim every outer: Size { result.has(outer) == is_inside(blocks, index, outer) }

  var found: List<Size> = [index], at = index
  while blocks[at].parent is some(parent) {
    invariant at < blocks.size and found.has(at)
    invariant every outer: Size {
      is_inside(blocks, index, outer) == (found.has(outer) or is_inside(blocks, at, outer))
    }

    if parent >= at { panic("a block begins after its parent") }
    found.push(parent)
    at = parent
  }

  found
}

// Every label with the block that it's in, in the order in which they're written.
pub fn labels_in_order(blocks: [Block]) -> List<(Label, Size)> {
  var found = List<(Label, Size)>()
  var open = List<(Size, Size)>()  // Each open block, and how much of its body has been read.
  for next in 0..=blocks.size {
    parent = blocks.get(next)?.parent
    while open.pop() is some((index, start)) {
      end = if parent == index { blocks[next].offset } else { blocks[index].body.size }
      for label in prose.labels(blocks[index].body[start..end]) { found.push((label, index)) }
      if parent == index {
        open.push((index, end))
        break
      }
    }

    block = blocks.get(next) else break
    for label in prose.labels(block.title) { found.push((label, next)) }
    open.push((next, 0))
  }

  found
}

// The blocks are in the order in which they begin. The first stands for the whole paper.
pub type Outline { pub readonly blocks: List<Block>, current: Size = 0 }

pub fn Outline.new(start: Place) -> Outline {
  Outline { blocks: [Block { form: :section(-1), place: start }] }
}

// The form of the innermost open block.
pub fn Outline.form(self) -> Form { @blocks[@current].form }

// The prose of the innermost open block.
pub fn Outline.body(self) -> edit Prose { @blocks[@current].body }

pub fn Outline.open(edit self, take block: Block) {
  block.parent = @current
  block.offset = @body().size
  @blocks.push(block)
  @current = @blocks.size - 1
}

pub fn Outline.close(edit self) {
  @current = @blocks[@current].parent else panic("only an open block is closed")
}

// Ends the sections that are at least this deep, unless a statement or a proof is open in them.
pub fn Outline.end_sections(edit self, depth: Int = 0) {
  while @form() is :section(open_depth) and open_depth >= depth { @close() }
}

// In a proof, a heading is just part of the text.
pub fn Outline.start_section(edit self, depth: Int, place: Place, take title: Prose) {
  is_thanks = depth == environment_depth
    or @form() == :section(environment_depth)
    or names_thanks(prose.plain_text(title))
  @end_sections(depth)
  if @form() is :section(_) {
    @open(Block { form: :section(depth), place, title, is_thanks })
  } else {
    @body().append(title)
  }
}

// Whether a heading or an environment's name is that of acknowledgements.
pub fn names_thanks(name: Str) -> Bool {
  words_of(name) is [word]
    and (word == "acks" or word.trim_suffix("s") is "acknowledgement" | "acknowledgment")
}

pub fn Outline.start_thanks(edit self, place: Place) {
  @start_section(environment_depth, place, [])
}

// Ends the environment and any heading in it, unless that's "Acknowledgements", which goes on.
pub fn Outline.end_thanks(edit self) {
  is_headed = names_thanks(prose.plain_text(@blocks[@current].title))
  if @blocks[@current].is_thanks and not is_headed { @close() }
}
