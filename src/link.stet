// Turns an outline into a paper, by attaching its proofs and resolving their references.
import ./attach { Attachment }
import ./catalog { Catalog }
import ./extents { are_owners, counts_for }
import ./flags { mark }
import ./outline { Block }
import ./paper { Mention, Paper, Proof, Statement }
import ./problem { Problem }
import ./prose { Piece, prints_something }

pub data Linked { paper: Paper, problems: List<Problem>, catalog: Catalog }

// Some text counts for this block as a proof. With none it's a placeholder, or no proof at all.
pub spec fn has_text(blocks: [Block], attachments: [Attachment], owner: Int) -> Bool {
  any index, block in blocks {
    counts_for(blocks, attachments, index, owner) and prints_something(block.body)
  }
}

pub spec fn is_mentioned(
  blocks: [Block],
  catalog: Catalog,
  attachments: [Attachment],
  owner: Int,
  mention: Mention,
) -> Bool {
  any index, block in blocks {
    counts_for(blocks, attachments, index, owner)
      and catalog.refers(block.heading + block.title + block.body, mention)
  }
}

// The proof that begins at `owner` is inside another, which proves this statement.
pub spec fn is_proved_around(
  blocks: [Block],
  attachments: [Attachment],
  owner: Int,
  number: Size,
) -> Bool {
  any outer, attached in attachments {
    outer != owner
      and counts_for(blocks, attachments, owner, outer)
      and attached.subjects.has(number)
  }
}

pub spec fn is_proof_at(
  written: Proof,
  blocks: [Block],
  catalog: Catalog,
  attachments: [Attachment],
  owner: Int,
) -> Bool {
  0 <= owner < blocks.size
    and owner < attachments.size
    and written.place == blocks[owner].place
    and written.subjects == attachments[owner].subjects
    and every number: Size {
      written.outer_subjects.has(number) == is_proved_around(blocks, attachments, owner, number)
    }
    and every mention: Mention {
      written.mentions.has(mention) == is_mentioned(blocks, catalog, attachments, owner, mention)
    }
}

// These are the proofs that have text, and each has just the references that count for it.
pub spec fn are_proofs_of(
  proofs: [Proof],
  blocks: [Block],
  catalog: Catalog,
  attachments: [Attachment],
) -> Bool {
  every written in proofs {
    any owner in 0..blocks.size {
      has_text(blocks, attachments, owner)
        and is_proof_at(written, blocks, catalog, attachments, owner)
    }
  }
    and every owner in 0..blocks.size {
      if has_text(blocks, attachments, owner) {
        any written in proofs { is_proof_at(written, blocks, catalog, attachments, owner) }
      }
    }
}

// No reference in a proof goes missing quietly, for want of a label or of a statement to prove.
pub spec fn reports_loose_ends(
  problems: [Problem],
  blocks: [Block],
  catalog: Catalog,
  attachments: [Attachment],
) -> Bool {
  every index, block in blocks {
    every owner in 0..blocks.size {
      if counts_for(blocks, attachments, index, owner) {
        reports_undefined(problems, block.heading + block.title + block.body, catalog)
      }
    }
  }
    and every index, block in blocks {
      if is_stray(blocks, attachments, index) {
        any problem in problems {
          problem.place == block.place and problem.fault is :unattached_proof
        }
      }
    }
}

spec fn reports_undefined(problems: [Problem], pieces: [Piece], catalog: Catalog) -> Bool {
  every piece in pieces {
    if piece is :reference(label) and not label.is_guess and not catalog.has_label(label.name) {
      any problem in problems {
        problem.place == label.place and problem.fault is :undefined_label(_)
      }
    }
  }
}

// A proof environment that proves nothing, and isn't a part of another.
spec fn is_stray(blocks: [Block], attachments: [Attachment], index: Int) -> Bool {
  0 <= index < blocks.size
    and index < attachments.size
    and blocks[index].form is :demonstration
    and attachments[index].subjects.is_empty()
    and every outer in 0..index { not counts_for(blocks, attachments, index, outer) }
}

pub fn link(blocks: [Block]) -> Linked {
  // Only an editor makes exceptions.
  claim result.paper.ignored.is_empty() and result.paper.links.is_empty()
  claim every statement in result.paper.statements { not statement.is_accepted }

  claim reports_loose_ends(
    result.problems,
    blocks,
    Catalog(blocks),
    attach.attachments_of_blocks(blocks, Catalog(blocks)),
  )
  claim are_proofs_of(
    result.paper.proofs,
    blocks,
    Catalog(blocks),
    attach.attachments_of_blocks(blocks, Catalog(blocks)),
  )

  catalog = Catalog(blocks)
  attachments = attach.attachments_of_blocks(blocks, catalog)
  owners = extents.owners_of_blocks(blocks, attachments)
  paper = Paper {
    statements: with_inherited_assumptions(catalog, blocks, attachments),
    proofs: written_proofs(blocks, catalog, attachments, owners),
  }

  problems = catalog.problems + problems_in(blocks, catalog, attachments, owners)
  Linked { paper, problems, catalog }
}

fn written_proofs(
  blocks: [Block],
  catalog: Catalog,
  attachments: [Attachment],
  owners: [List<Size>],
) -> List<Proof> {
  require attachments.size == blocks.size
  proved require are_owners(owners, blocks, attachments)
  claim are_proofs_of(result, blocks, catalog, attachments)

  mentions = mentions_by_owner(blocks, catalog, owners)
  is_written = text_flags(blocks, owners)
  var proofs = List<Proof>()
  for index, block in blocks {
    invariant every written in proofs {
      any owner in 0..blocks.size {
        has_text(blocks, attachments, owner)
          and is_proof_at(written, blocks, catalog, attachments, owner)
      }
    }

    invariant every owner in 0..index {
      if has_text(blocks, attachments, owner) {
        any written in proofs { is_proof_at(written, blocks, catalog, attachments, owner) }
      }
    }

    if not is_written[index] { continue }
    written = Proof {
      place: block.place,
      subjects: attachments[index].subjects,
      outer_subjects: subjects_around(index, attachments, owners[index]),
      mentions: mentions[index],
    }

    prove every number: Size {
      written.outer_subjects.has(number) == is_proved_around(blocks, attachments, index, number)
    }

    prove every mention: Mention {
      written.mentions.has(mention) == is_mentioned(blocks, catalog, attachments, index, mention)
    }

    proofs.push(written)
  }

  proofs
}

fn subjects_around(index: Size, attachments: [Attachment], owners: [Size]) -> List<Size> {
  claim every number: Size {
    result.has(number) == any outer, attached in attachments {
      outer != index and owners.has(outer) and attached.subjects.has(number)
    }
  }

  var around = List<Size>()
  for outer in owners {
    if outer != index { around.extend(attachments[outer].subjects) }
  }

  around
}

fn mentions_by_owner(
  blocks: [Block],
  catalog: Catalog,
  owners: [List<Size>],
) -> List<List<Mention>> {
  require owners.size == blocks.size
  claim result.size == blocks.size
  claim every owner, list in result {
    every mention: Mention {
      list.has(mention) == any index, block in blocks {
        owners[index].has(owner)
          and catalog.refers(block.heading + block.title + block.body, mention)
      }
    }
  }

  var mentions = List.filled(blocks.size, List<Mention>())
  for index, block in blocks {
    invariant every owner, list in mentions {
      every mention: Mention {
        list.has(mention) == any done in 0..index {
          owners[done].has(owner)
            and catalog.refers(
              blocks[done].heading + blocks[done].title + blocks[done].body,
              mention,
            )
        }
      }
    }

    if owners[index].is_empty() { continue }
    add_to_each(edit mentions, owners[index], catalog.mentions(block.pieces()))
  }

  mentions
}

fn add_to_each(edit lists: [List<Mention>], owners: [Size], found: [Mention]) {
  claim every owner, list in lists {
    every mention: Mention {
      list.has(mention)
        == ((old lists)[owner].has(mention) or (owners.has(owner) and found.has(mention)))
    }
  }

  for owner in owners { lists[owner].extend(found) }
}

fn text_flags(blocks: [Block], owners: [List<Size>]) -> List<Bool> {
  require owners.size == blocks.size
  claim result.size == blocks.size
  claim every owner, flag in result {
    flag == any index, block in blocks { owners[index].has(owner) and prints_something(block.body) }
  }

  var is_written = List.filled(blocks.size, false)
  for index, block in blocks {
    invariant every owner, flag in is_written {
      flag == any done in 0..index {
        owners[done].has(owner) and prints_something(blocks[done].body)
      }
    }

    if not prose.is_blank(block.body) { mark(edit is_written, owners[index]) }
  }

  is_written
}

fn problems_in(
  blocks: [Block],
  catalog: Catalog,
  attachments: [Attachment],
  owners: [List<Size>],
) -> List<Problem> {
  require attachments.size == blocks.size
  proved require are_owners(owners, blocks, attachments)
  claim reports_loose_ends(result, blocks, catalog, attachments)

  var problems = List<Problem>()
  for index, block in blocks {
    invariant every done in 0..index {
      if owners[done].size > 0 {
        reports_undefined(
          problems,
          blocks[done].heading + blocks[done].title + blocks[done].body,
          catalog,
        )
      }
    }

    invariant every done in 0..index {
      if is_stray(blocks, attachments, done) {
        any problem in problems {
          problem.place == blocks[done].place and problem.fault is :unattached_proof
        }
      }
    }

    if owners[index].is_empty() { continue }

    // With no statement of its own, a nested proof is just a part of the one around it.
    if attachments[index].subjects.is_empty() and owners[index].all(owner => owner == index) {
      problems.push(Problem { place: block.place, fault: :unattached_proof })
    }

    problems.append(undefined_labels(block.pieces(), catalog))
  }

  problems
}

fn undefined_labels(pieces: [Piece], catalog: Catalog) -> List<Problem> {
  claim reports_undefined(result, pieces, catalog)

  var problems = List<Problem>()
  for piece in pieces {
    if piece is :reference(label) and not label.is_guess and not catalog.has_label(label.name) {
      problems.push(Problem { place: label.place, fault: :undefined_label(label.name) })
    }
  }

  problems
}

// A claim that's made inside a proof is made under the assumptions of what's being proved.
fn with_inherited_assumptions(
  catalog: Catalog,
  blocks: [Block],
  attachments: [Attachment],
) -> List<Statement> {
  var statements = copy catalog.statements
  for number, index in catalog.first_blocks {
    for outer in outline.lineage(blocks, index) {
      if blocks[outer].form is not :demonstration { continue }
      for subject in attachments[outer].subjects {
        statements[number].declared.extend(catalog.statements[subject].declared)
      }
    }
  }

  statements
}
