// Numbers the statements of an outline, and says which statement each label stands for.
import ./credit
import ./headings { Headings }
import ./outline { Block }
import ./paper { Mention, Statement }
import ./place { Place }
import ./problem { Problem }
import ./prose { Label, Piece }
import ./restatements
import ./roles
import ./terms { name_key }

pub type Catalog {
  pub readonly statements: List<Statement> = [],
  pub readonly problems: List<Problem> = [],
  pub readonly first_blocks: List<Size> = [],  // The block of each statement, not counting repeats.
  pub readonly headings: Headings = Headings(),
  numbers: Map<Size, Size> = Map(),  // The statement of each block that has one.
  labeled_blocks: Map<Text, Size> = Map(),
  named: Map<Text, List<Size>> = Map(),  // The statements with each heading or title.
}

pub fn Catalog.new(blocks: [Block]) -> Catalog {
  var catalog = Catalog {}
  catalog.add_labels(blocks)
  originals = restatements.originals(blocks, catalog.labeled_blocks)
  for index, block in blocks {
    if originals[index] == index { catalog.add_statement(index, block) }
  }

  for index, original in originals {
    if catalog.statement_of(original) is some(number) { catalog.numbers[index] = number }
  }

  for number in 0..catalog.statements.size {
    block = blocks[catalog.first_blocks[number]]
    declared = catalog.mentions(block.title + block.body).map(mention => mention.target)
    catalog.statements[number].declared = declared
  }

  catalog
}

// As in LaTeX, a label that's defined twice means the later place.
fn Catalog.add_labels(edit self, blocks: [Block]) {
  var places = Map<Text, Place>()
  for (label, index) in outline.labels_in_order(blocks) {
    if places.get(label.name) is some(other) {
      @problems.push(Problem { place: label.place, fault: :duplicate_label(label.name, other) })
    }

    places[label.name] = label.place
    @labeled_blocks[label.name] = index
  }
}

fn Catalog.add_statement(edit self, index: Size, block: Block) {
  :statement(role) = block.form else return
  @numbers[index] = @statements.size
  for name in [prose.plain_text(block.heading), prose.plain_text(block.title)] {
    key = name_key(name)
    if key.is_empty() { continue }
    edit bearers = @named.get_or_insert(key, [])
    if bearers.last() != @statements.size { bearers.push(@statements.size) }
  }

  @headings.add(prose.plain_text(block.heading))
  @first_blocks.push(index)
  @statements.push(Statement {
    heading: prose.plain_text(block.heading),
    label: prose.labels(block.title + block.body).first()?.name,
    role,
    place: block.place,
    is_credited: credit.is_credited(block.heading, block.title, block.body),
  })
}

pub fn Catalog.statement_of(self, block: Size) -> Size? { @numbers.get(block) }

pub fn Catalog.has_label(self, name: Str) -> Bool { @labeled_blocks.has(name) }

// Any label inside a statement stands for it, even that of an equation or an item.
pub fn Catalog.statement_labeled(self, name: Str) -> Size? {
  @statement_of(try @labeled_blocks.get(name))
}

// The statements that go by a name, in order. `key` comes from `name_key`.
pub fn Catalog.statements_named(self, key: Str) -> [Size] { @named.get(key) else [] }

// Whether a name is a statement's heading, or another spelling of its kind such as "Thm".
pub fn Catalog.is_headed(self, number: Size, key: Str) -> Bool {
  heading = name_key(@statements[number].heading)
  key == heading
    or (roles.noun_spelled(key) is some(noun)
      and heading.words().any(word => roles.noun_spelled(word) == noun))
}

// Whether some prose ends with a range: "\ref{a}--\ref{c}", "Lemmas \ref{a} to \ref{c}" or
// "\ref{a}--Lemma \ref{c}". Only its last five pieces matter.
pub fn Catalog.ends_range(self, pieces: [Piece]) -> Bool {
  [.., :reference(first), :text(between), :reference(last)] = pieces else return false
  if between.trim() == "to" {
    var lead = pieces[..pieces.size - 3]

    // A link names its label twice, as in \hyperref[a]{\ref*{a}}.
    if lead.last() is some(:reference(link)) and link.name == first.name {
      lead = lead[..lead.size - 1]
    }

    return lead.last() is some(:text(text)) and @headings.ends_in_plural(text)
  }

  name = prose.after_dash(between) else return false
  name.is_empty()
    or (not name.starts_with("-") and [first, last].all(end => {
      @statement_labeled(end.name) is some(number) and @is_headed(number, name_key(name))
    }))
}

pub spec fn Catalog.stands_for(self, name: Str, target: Int) -> Bool {
  @labeled_blocks.get(name) is some(block)
    and @numbers.get(block) is some(number)
    and number == target
}

// Two statements of one kind, by their own labels, have `target` between them, which is of that
// kind.
pub spec fn Catalog.is_in_range(self, first: Str, last: Str, target: Int) -> Bool {
  @labeled_blocks.get(first) is some(first_block)
    and @labeled_blocks.get(last) is some(last_block)
    and @numbers.get(first_block) is some(from)
    and @numbers.get(last_block) is some(to)
    and from < target < to < @statements.size
    and @statements[from].label == first
    and @statements[to].label == last
    and @statements[to].heading == @statements[from].heading
    and @statements[target].heading == @statements[from].heading
}

// The piece at `at` is a reference to the target, or ends a range that takes the target in.
pub spec fn Catalog.refers_at(self, pieces: [Piece], at: Int, mention: Mention) -> Bool {
  0 <= at < pieces.size
    and pieces[at] is :reference(label)
    and ((label.place == mention.place and @stands_for(label.name, mention.target))
      or (at >= 2
        and pieces[at - 2] is :reference(first)
        and @ends_range(pieces[max(at - 4, 0)..at + 1])
        and first.place == mention.place
        and @is_in_range(first.name, label.name, mention.target)))
}

pub spec fn Catalog.refers(self, pieces: [Piece], mention: Mention) -> Bool {
  opaque
  any at in 0..pieces.size { @refers_at(pieces, at, mention) }
}

// The references in some prose that lead to statements.
pub fn Catalog.mentions(self, pieces: [Piece]) -> List<Mention> {
  claim every mention: Mention { result.has(mention) == @refers(pieces, mention) }

  var mentions = List<Mention>()
  for at, piece in pieces {
    if piece is :reference(_) { mentions.append(@mentions_at(pieces, at)) }
  }

  mentions
}

fn Catalog.mentions_at(self, pieces: [Piece], at: Size) -> List<Mention> {
  require at < pieces.size
  claim every mention: Mention { result.has(mention) == @refers_at(pieces, at, mention) }

  :reference(label) = pieces[at] else return []
  var mentions = List<Mention>()
  if at >= 2
      and pieces[at - 2] is :reference(first)
      and @ends_range(pieces[max(at - 4, 0)..at + 1]) {
    mentions = @inside_range(first, label)
  }

  if @statement_labeled(label.name) is some(target) {
    mentions.push(Mention { target, place: label.place })
  }

  mentions
}

// A range of equations has no statements inside it.
fn Catalog.inside_range(self, first: Label, last: Label) -> List<Mention> {
  claim every mention: Mention {
    result.has(mention)
      == (mention.place == first.place and @is_in_range(first.name, last.name, mention.target))
  }

  from = @statement_labeled(first.name) else return []
  to = @statement_labeled(last.name) else return []
  heading = @statements[from].heading
  if @statements[from].label != first.name or @statements[to].label != last.name { return [] }
  if @statements[to].heading != heading { return [] }
  var inside = List<Mention>()
  for target in from + 1..to {
    invariant every mention: Mention {
      inside.has(mention)
        == (mention.place == first.place
          and mention.target < target
          and @is_in_range(first.name, last.name, mention.target))
    }

    if @statements[target].heading == heading {
      inside.push(Mention { target, place: first.place })
    }
  }

  inside
}
