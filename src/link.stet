// Turns an outline into a paper, by attaching its proofs and resolving their references.
import ./attach
import ./catalog { Catalog }
import ./extents
import ./outline { Block }
import ./paper { Mention, Paper, Proof, Statement }
import ./problem { Problem }
import ./prose

pub data Linked { paper: Paper, problems: List<Problem> }

pub fn link(blocks: [Block]) -> Linked {
  catalog = Catalog(blocks)
  subjects = attach.subjects_of_blocks(blocks, catalog)
  owners = extents.owners_of_blocks(blocks, subjects)
  paper = Paper {
    statements: with_inherited_assumptions(catalog, blocks, subjects),
    proofs: written_proofs(blocks, catalog, subjects, owners),
  }

  Linked { paper, problems: catalog.problems + problems_in(blocks, catalog, subjects, owners) }
}

// `owners` lists the proofs that each block's text counts for. A proof with no text is a
// placeholder, and leaves its statement unproved.
fn written_proofs(
  blocks: [Block],
  catalog: Catalog,
  subjects: [List<Size>],
  owners: [List<Size>],
) -> List<Proof> {
  var mentions = List.filled(blocks.size, List<Mention>())
  var has_text = List.filled(blocks.size, false)
  for index, block in blocks {
    if owners[index].is_empty() { continue }
    found = catalog.mentions(block.pieces())
    is_written = not prose.is_blank(block.body)
    for owner in owners[index] {
      mentions[owner].extend(found)
      if is_written { has_text[owner] = true }
    }
  }

  var proofs = List<Proof>()
  for index, block in blocks {
    if not has_text[index] { continue }
    proofs.push(Proof {
      place: block.place,
      subjects: subjects[index],
      outer_subjects: owners[index]
        .filter(outer => outer != index)
        .flat_map(outer => subjects[outer]),
      mentions: mentions[index],
    })
  }

  proofs
}

fn problems_in(
  blocks: [Block],
  catalog: Catalog,
  subjects: [List<Size>],
  owners: [List<Size>],
) -> List<Problem> {
  var problems = List<Problem>()
  for index, block in blocks {
    if owners[index].is_empty() { continue }

    // With no statement of its own, a nested proof is just a part of the one around it.
    if owners[index] == [index] and subjects[index].is_empty() {
      problems.push(Problem { place: block.place, fault: :unattached_proof })
    }

    for label in prose.references(block.pieces()) {
      if not catalog.has_label(label.name) and not label.is_guess {
        problems.push(Problem { place: label.place, fault: :undefined_label(label.name) })
      }
    }
  }

  problems
}

// A claim that's made inside a proof is made under the assumptions of what's being proved.
fn with_inherited_assumptions(
  catalog: Catalog,
  blocks: [Block],
  subjects: [List<Size>],
) -> List<Statement> {
  var statements = copy catalog.statements
  for number, index in catalog.first_blocks {
    for outer in outline.lineage(blocks, index) {
      if blocks[outer].form is not :demonstration { continue }
      for subject in subjects[outer] {
        statements[number].declared.extend(catalog.statements[subject].declared)
      }
    }
  }

  statements
}
