// Turns an outline into a paper, by attaching its proofs and resolving their references.
import ./attach
import ./catalog { Catalog }
import ./outline { Block, paragraph_depth }
import ./paper { Paper, Proof, Statement }
import ./problem { Problem }
import ./prose

pub data Linked { paper: Paper, problems: List<Problem> }

pub fn link(blocks: [Block]) -> Linked {
  catalog = Catalog(blocks)
  subjects = attach.subjects_of_blocks(blocks, catalog)
  is_proof = proof_blocks(blocks, subjects)
  var proofs = Map<Size, Proof>(), problems = copy catalog.problems
  for index, block in blocks {
    owners = proofs_holding(blocks, is_proof, index)
    if owners.is_empty() { continue }
    if is_proof[index] {
      outer_subjects = owners[1..].flat_map(outer => subjects[outer])
      proofs[index] = Proof { place: block.place, subjects: subjects[index], outer_subjects }

      // With no statement of its own, a nested proof is just a part of the one around it.
      if subjects[index].is_empty() and owners.size == 1 {
        problems.push(Problem { place: block.place, fault: :unattached_proof })
      }
    }

    pieces = block.heading + block.title + block.body
    for label in prose.references(pieces) {
      if not catalog.has_label(label.name) and not label.is_guess {
        problems.push(Problem { place: label.place, fault: :undefined_label(label.name) })
      }
    }

    mentions = catalog.mentions(pieces)
    for owner in owners { proofs[owner].mentions.extend(mentions) }
  }

  proofs.retain((index, _) => not is_blank(blocks, index))
  statements = with_inherited_assumptions(catalog, blocks, subjects)
  Linked { paper: Paper { statements, proofs: proofs.values() }, problems }
}

// A claim that's made inside a proof is made under the assumptions of what's being proved.
fn with_inherited_assumptions(
  catalog: Catalog,
  blocks: [Block],
  subjects: [List<Size>],
) -> List<Statement> {
  var statements = copy catalog.statements
  for number, index in catalog.first_blocks {
    for outer in outline.lineage(blocks, index) {
      if blocks[outer].form is not :demonstration { continue }
      for subject in subjects[outer] {
        statements[number].declared.extend(catalog.statements[subject].declared)
      }
    }
  }

  statements
}

// Flags each block that's a proof. A section headed "Proof of Theorem \ref{a}" is one, unless it
// only leads up to a proof inside it. A \paragraph isn't, since nothing says where it ends.
fn proof_blocks(blocks: [Block], subjects: [List<Size>]) -> List<Bool> {
  var is_proof = List<Bool>()
  for index, block in blocks {
    is_proof.push(match block.form {
      :demonstration => true
      :section(depth) => depth < paragraph_depth and not subjects[index].is_empty()
      :statement(_) | :repeat(_) => false
    })

    if not is_proof[index] { continue }
    for outer in outline.lineage(blocks, index)[1..] {
      if blocks[outer].form is not :section(_) { continue }
      is_part = block.form is :section(_) and subjects[index] == subjects[outer]
      if not is_part and subjects[index].any(subject => subjects[outer].has(subject)) {
        is_proof[outer] = false
      }
    }
  }

  is_proof
}

// The proofs that a block's text counts for, starting with the innermost. A section's proof is only
// its running text, since the lemmas in it stand on their own.
fn proofs_holding(blocks: [Block], is_proof: [Bool], index: Size) -> List<Size> {
  lineage = outline.lineage(blocks, index)
  if blocks[index].form is :section(_) {
    copy lineage.filter(outer => is_proof[outer]).first_items(1)
  } else {
    lineage.filter(outer => blocks[outer].form is :demonstration)
  }
}

// A proof with nothing in it is a placeholder, and leaves its statement unproved.
fn is_blank(blocks: [Block], index: Size) -> Bool {
  has_child = blocks.get(index + 1)?.parent == index
  not has_child and blocks[index].body.all(piece => match piece {
    :text(text) => text.is_blank()
    :label(_) => true
    :reference(_) | :citation => false
  })
}
