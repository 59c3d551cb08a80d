// Turns an outline into a paper, by attaching its proofs and resolving their references.
import ./attach
import ./catalog { Catalog }
import ./outline { Block }
import ./paper { Paper, Proof }
import ./problem { Problem }
import ./prose

pub data Linked { paper: Paper, problems: List<Problem> }

pub fn link(blocks: [Block]) -> Linked {
  catalog = Catalog(blocks)
  subjects = attach.subjects_of_blocks(blocks, catalog)
  var proofs = Map<Size, Proof>(), problems = copy catalog.problems
  for index, block in blocks {
    around = proofs_around(blocks, index)
    if block.form is :demonstration {
      outer_subjects = around[1..].flat_map(outer => subjects[outer])
      proofs[index] = Proof { place: block.place, subjects: subjects[index], outer_subjects }

      // With no statement of its own, a nested proof is just a part of the one around it.
      if subjects[index].is_empty() and around.size == 1 {
        problems.push(Problem { place: block.place, fault: :unattached_proof })
      }
    }

    if around.is_empty() { continue }
    pieces = block.title + block.body
    for label in prose.references(pieces) {
      if not catalog.has_label(label.name) {
        problems.push(Problem { place: label.place, fault: :undefined_label(label.name) })
      }
    }

    mentions = catalog.mentions(pieces)
    for owner in around { proofs[owner].mentions.extend(mentions) }
  }

  proofs.retain((index, _) => not is_blank(blocks, index))
  Linked { paper: Paper { statements: catalog.statements, proofs: proofs.values() }, problems }
}

// A proof with nothing in it is a placeholder, and leaves its statement unproved.
fn is_blank(blocks: [Block], index: Size) -> Bool {
  has_child = blocks.get(index + 1)?.parent == index
  not has_child and blocks[index].body.all(piece => match piece {
    :text(text) => text.is_blank()
    :label(_) => true
    :reference(_) | :citation => false
  })
}

// The proof environments that a block's text is inside, starting with the innermost.
fn proofs_around(blocks: [Block], index: Size) -> List<Size> {
  var found = List<Size>(), at = index
  loop {
    if blocks[at].form is :demonstration { found.push(at) }
    at = blocks[at].parent else return found
  }
}
