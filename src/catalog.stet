// Numbers the statements of an outline, and says which statement each label stands for.
import ./credit
import ./outline { Block }
import ./paper { Mention, Statement }
import ./place { Place }
import ./problem { Problem }
import ./prose { Piece }
import ./restatements
import ./titles { Headings }

pub type Catalog {
  pub readonly statements: List<Statement> = [],
  pub readonly problems: List<Problem> = [],
  pub readonly first_blocks: List<Size> = [],  // The block of each statement, not counting repeats.
  pub readonly headings: Headings = Headings(),
  numbers: Map<Size, Size> = Map(),  // The statement of each block that has one.
  labeled_blocks: Map<Text, Size> = Map(),
  named: Map<Text, List<Size>> = Map(),  // The statements with each heading or title.
}

pub fn Catalog.new(blocks: [Block]) -> Catalog {
  var catalog = Catalog {}
  catalog.add_labels(blocks)
  originals = restatements.originals(blocks, catalog.labeled_blocks)
  for index, block in blocks {
    if originals[index] == index { catalog.add_statement(index, block) }
  }

  for index, original in originals {
    if catalog.statement_of(original) is some(number) { catalog.numbers[index] = number }
  }

  for number in 0..catalog.statements.size {
    block = blocks[catalog.first_blocks[number]]
    declared = catalog.mentions(block.title + block.body).map(mention => mention.target)
    catalog.statements[number].declared = declared
  }

  catalog
}

// As in LaTeX, a label that's defined twice means the later place.
fn Catalog.add_labels(edit self, blocks: [Block]) {
  var places = Map<Text, Place>()
  for index, block in blocks {
    for label in prose.labels(block.title + block.body) {
      if places.get(label.name) is some(other) {
        @problems.push(Problem { place: label.place, fault: :duplicate_label(label.name, other) })
      }

      places[label.name] = label.place
      @labeled_blocks[label.name] = index
    }
  }
}

fn Catalog.add_statement(edit self, index: Size, block: Block) {
  :statement(role) = block.form else return
  @numbers[index] = @statements.size
  for name in [prose.plain_text(block.heading), prose.plain_text(block.title)] {
    key = titles.name_key(name)
    if key.is_empty() { continue }
    edit bearers = @named.get_or_insert(key, [])
    if bearers.last() != @statements.size { bearers.push(@statements.size) }
  }

  @headings.add(prose.plain_text(block.heading))
  @first_blocks.push(index)
  @statements.push(Statement {
    heading: prose.plain_text(block.heading),
    label: prose.labels(block.title + block.body).first()?.name,
    role,
    place: block.place,
    is_credited: credit.is_credited(block.heading, block.title, block.body),
  })
}

pub fn Catalog.statement_of(self, block: Size) -> Size? { @numbers.get(block) }

pub fn Catalog.has_label(self, name: Str) -> Bool { @labeled_blocks.has(name) }

// Any label inside a statement stands for it, even that of an equation or an item.
pub fn Catalog.statement_labeled(self, name: Str) -> Size? {
  @statement_of(try @labeled_blocks.get(name))
}

// The statements that go by a name, in order. `key` comes from `titles.name_key`.
pub fn Catalog.statements_named(self, key: Str) -> [Size] { @named.get(key) else [] }

// The references in some prose that lead to statements.
pub fn Catalog.mentions(self, pieces: [Piece]) -> List<Mention> {
  var mentions = List<Mention>()
  for at, piece in pieces {
    :reference(label) = piece else continue
    if pieces[..at] is [.., :reference(first), between] and between.is_dash() {
      for target in @inside_range(first.name, label.name) {
        mentions.push(Mention { target, place: first.place })
      }
    }

    target = @statement_labeled(label.name) else continue
    mentions.push(Mention { target, place: label.place })
  }

  mentions
}

// The statements between two of one kind that are of that kind too. A range of equations has none.
fn Catalog.inside_range(self, first: Str, last: Str) -> List<Size> {
  from = @statement_labeled(first) else return []
  to = @statement_labeled(last) else return []
  heading = @statements[from].heading
  if @statements[from].label != first or @statements[to].label != last { return [] }
  if @statements[to].heading != heading { return [] }
  var inside = List<Size>()
  for number in from + 1..to {
    if @statements[number].heading == heading { inside.push(number) }
  }

  inside
}
