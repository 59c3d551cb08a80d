// Decides which statements each proof is a proof of.
import ./catalog { Catalog }
import ./outline { Block, section_depth }
import ./titles { Subject }

// A stretch of the paper in which a proof may follow its statement without naming it. That's a
// section, or the inside of a proof or a statement.
type Scope {
  own: List<Size> = [],  // What the block that makes this scope states or proves.
  is_in_proof: Bool = false,
  stated: Set<Size> = Set(),
  last_proved: List<Size> = [],
  waiting: Size? = none,  // The last statement that looks for a proof, until it gets one.
  // A remark, a definition or a conjecture that has come since the last proof.
  aside: Size? = none,
}

// Returns the subjects of each block. They're empty unless it's a proof of something.
pub fn subjects_of_blocks(blocks: [Block], catalog: Catalog) -> List<List<Size>> {
  claim result.size == blocks.size
  claim every index, list in result {
    list.is_empty()
      or blocks[index].form is :demonstration
      or (blocks[index].form is :section(_)
        and titles.section_subject(blocks[index].title, catalog.headings) is not none)
  }

  var scopes = List<Scope>(), inner_scopes = List<Size>(), all_subjects = List<List<Size>>()
  for index, block in blocks {
    parent = block.parent else {
      scopes.push(Scope {})
      inner_scopes.push(0)
      all_subjects.push([])
      continue
    }

    around = inner_scopes[parent]
    var subjects = List<Size>()
    inner: Scope? = match block.form {
      :statement(_) | :repeat(_) => {
        number = catalog.statement_of(index) else panic("the catalog has every statement")
        scopes[around].add_statement(
          number,
          catalog,
          is_repeat: catalog.first_blocks[number] != index,
        )
        Scope { own: [number], is_in_proof: scopes[around].is_in_proof }
      }
      :demonstration => {
        title = block.heading + [:text(" ")] + block.title
        subject = titles.proof_subject(title, block.body, catalog.headings)
        subjects = scopes[around].subjects(subject, catalog)
        scopes[around].add_proof(subjects)
        Scope { is_in_proof: true }
      }
      :section(depth) => {
        if titles.section_subject(block.title, catalog.headings) is some(subject) {
          subjects = scopes[around].subjects(subject, catalog)
        }

        if not subjects.is_empty() { scopes[around].add_proof(subjects) }
        if depth <= section_depth or not subjects.is_empty() {
          Scope { own: subjects }
        } else {
          none
        }
      }
    }

    inner_scopes.push(if inner is none { around } else { scopes.size })
    if inner is some(scope) { scopes.push(scope) }
    all_subjects.push(subjects)
  }

  all_subjects
}

// Whatever its kind, a statement is repeated so that its proof can follow.
fn Scope.add_statement(edit self, number: Size, catalog: Catalog, is_repeat: Bool) {
  @stated.add(number)
  match catalog.statements[number].role {
    :result | :observation => @waiting = number
    :conjecture | :background => if is_repeat { @waiting = number } else { @aside = number }
  }
}

fn Scope.add_proof(edit self, subjects: [Size]) {
  if @waiting is some(number) and subjects.has(number) { @waiting = none }
  @aside = none
  @last_proved = subjects
}

fn Scope.subjects(self, subject: Subject, catalog: Catalog) -> List<Size> {
  match subject {
    :labeled(list) => Set.of(catalog.mentions(list).map(mention => mention.target)).keys()
    :named(key) => if @statement_named(key, catalog) is some(number) { [number] } else { [] }
    :same_again(key) => {
      if @statement_named(key, catalog) is some(number) { return [number] }
      if @waiting is none and not @last_proved.is_empty() { return @last_proved }
      @implied_subjects()
    }
    :unsaid => @implied_subjects()
  }
}

// "The lemma" is the last one in this scope, or else the paper's only one.
fn Scope.statement_named(self, key: Str, catalog: Catalog) -> Size? {
  bearers = catalog.statements_named(key)
  if bearers.last_where(number => @stated.has(number)) is some(number) { return number }
  if bearers.size == 1 and not @is_in_proof { bearers[0] } else { none }
}

// A proof never reaches back past another result, since a wrong guess would hide a missing proof.
fn Scope.implied_subjects(self) -> List<Size> {
  if @waiting is some(number) { return [number] }
  if not @own.is_empty() { return @own }
  if @aside is some(number) { [number] } else { [] }
}
