// Decides which statements each proof is a proof of.
import ./catalog { Catalog }
import ./outline { Block, section_depth }
import ./titles { Subject, Title }

pub type Basis =
  | certain  // It names its subjects, or follows a restatement of one.
  | implied  // Only its place says what it proves.
  | running  // It has no subject of its own, and goes with the running text of its section.

// The subjects are empty unless the block is a proof of something.
pub data Attachment { subjects: List<Size> = [], basis: Basis = :implied }

// A stretch of the paper in which a proof may follow its statement without naming it. That's a
// section, or the inside of a proof or a statement.
type Scope {
  own: List<Size> = [],  // What the block that makes this scope states or proves.
  is_in_proof: Bool = false,
  stated: Set<Size> = Set(),
  last_proved: List<Size> = [],
  is_sketched: Bool = false,  // The last proof was a sketch, and no result has come since.
  waiting: Size? = none,      // The last statement that looks for a proof, until it gets one.
  is_restated: Bool = false,  // The waiting statement is a repeat.
  // A remark, a definition or a conjecture that has come since the last proof.
  aside: Size? = none,
}

pub fn attachments_of_blocks(blocks: [Block], catalog: Catalog) -> List<Attachment> {
  claim result.size == blocks.size
  claim every index, attached in result {
    attached.subjects.is_empty()
      or blocks[index].form is :demonstration
      or (blocks[index].form is :section(_)
        and titles.heads_a_proof(blocks[index].title)
        and Title(blocks[index].full_title(), catalog).section_subject(catalog) is not none)
  }

  // A title never proves its own premise, whether by a label, a name or the proof's place.
  claim every index, attached in result {
    every subject in attached.subjects {
      not Title(blocks[index].full_title(), catalog).premises(catalog).has(subject)
    }
  }

  var scopes = List<Scope>(), inner_scopes = List<Size>(), attachments = List<Attachment>()
  for index, block in blocks {
    parent = block.parent else {
      scopes.push(Scope {})
      inner_scopes.push(0)
      attachments.push(Attachment {})
      continue
    }

    around = inner_scopes[parent]
    var attached = Attachment {}
    inner: Scope? = match block.form {
      :statement(_) | :repeat(_) => {
        number = catalog.statement_of(index) else panic("the catalog has every statement")
        scopes[around].add_statement(
          number,
          catalog,
          is_repeat: catalog.first_blocks[number] != index,
        )
        Scope { own: [number], is_in_proof: scopes[around].is_in_proof }
      }
      :demonstration => {
        written = block.full_title()
        title = Title(written, catalog)
        subject = title.proof_subject(block.body, catalog)
        attached = scopes[around].attachment_of(title, subject, catalog)
        if subject is :unclear and blocks[parent].form is :section(_) { attached.basis = :running }
        scopes[around].add_proof(attached.subjects, titles.is_sketch(block.environment, written))
        Scope { is_in_proof: true }
      }
      :section(section) => {
        if titles.heads_a_proof(block.title) {
          title = Title(block.full_title(), catalog)
          if title.section_subject(catalog) is some(subject) {
            attached = scopes[around].attachment_of(title, subject, catalog)
          }
        }

        if not attached.subjects.is_empty() { scopes[around].add_proof(attached.subjects) }
        is_major = section.depth() is some(depth) and depth <= section_depth
        if is_major or not attached.subjects.is_empty() {
          Scope { own: attached.subjects }
        } else {
          none
        }
      }
    }

    inner_scopes.push(if inner is none { around } else { scopes.size })
    if inner is some(scope) { scopes.push(scope) }
    attachments.push(attached)
  }

  attachments
}

// Whatever its kind, a statement is repeated so that its proof can follow.
fn Scope.add_statement(edit self, number: Size, catalog: Catalog, is_repeat: Bool) {
  @stated.add(number)
  if is_repeat or catalog.statements[number].role is :result | :observation {
    @waiting = number
    @is_restated = is_repeat
    @is_sketched = false
  } else {
    @aside = number
  }
}

fn Scope.add_proof(edit self, subjects: [Size], is_sketch: Bool = false) {
  if @waiting is some(number) and subjects.has(number) { @waiting = none }
  @aside = none
  @last_proved = subjects
  @is_sketched = is_sketch and not subjects.is_empty()
}

fn Scope.attachment_of(self, title: Title, subject: Subject, catalog: Catalog) -> Attachment {
  premises = title.premises(catalog)
  var attached = @attachment(subject, catalog)
  attached.subjects.retain(number => not premises.has(number))
  attached
}

fn Scope.attachment(self, subject: Subject, catalog: Catalog) -> Attachment {
  match subject {
    :labeled(list) => certain(Set.of(catalog.mentions(list).map(mention => mention.target)).keys())
    :named(key) => certain(if @statement_named(key, catalog) is some(one) { [one] } else { [] })
    :same_again(key) => {
      if @statement_named(key, catalog) is some(number) { return certain([number]) }
      if @waiting is none and not @last_proved.is_empty() {
        return Attachment { subjects: @last_proved }
      }

      @implied()
    }
    :unsaid => if @is_sketched { Attachment { subjects: @last_proved } } else { @implied() }
    :unclear => Attachment {}
  }
}

fn certain(take subjects: List<Size>) -> Attachment { Attachment { subjects, basis: :certain } }

// "The lemma" is the last one in this scope, or else the paper's only one.
fn Scope.statement_named(self, key: Str, catalog: Catalog) -> Size? {
  bearers = catalog.statements_named(key)
  if bearers.last_where(number => @stated.has(number)) is some(number) { return number }
  if bearers.size == 1 and not @is_in_proof { bearers[0] } else { none }
}

// A proof never reaches back past another result, since a wrong guess would hide a missing proof.
fn Scope.implied(self) -> Attachment {
  if @waiting is some(number) {
    return Attachment { subjects: [number], basis: if @is_restated { :certain } else { :implied } }
  }

  if not @own.is_empty() { return Attachment { subjects: @own } }
  Attachment { subjects: if @aside is some(number) { [number] } else { [] } }
}
