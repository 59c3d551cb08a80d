// Decides which blocks are proofs, and which proofs each block's text counts for. `subjects` lists
// the statements that each block is headed or placed as a proof of.
import ./outline { Block, is_inside, paragraph_depth }

// A \paragraph is no proof, since nothing says where it ends.
spec fn looks_like_proof(blocks: [Block], subjects: [List<Size>], index: Int) -> Bool {
  0 <= index < blocks.size
    and index < subjects.size
    and (blocks[index].form is :demonstration
      or (blocks[index].form is :section(depth)
        and depth < paragraph_depth
        and subjects[index].size > 0))
}

// A section only leads up to a proof of one of its subjects, unless that's a subsection for them
// all.
spec fn displaces(blocks: [Block], subjects: [List<Size>], inner: Int, outer: Int) -> Bool {
  looks_like_proof(blocks, subjects, inner)
    and 0 <= outer < inner
    and is_inside(blocks, inner, outer)
    and blocks[outer].form is :section(_)
    and not (blocks[inner].form is :section(_) and subjects[inner] == subjects[outer])
    and any subject in subjects[inner] { subjects[outer].has(subject) }
}

pub spec fn is_proof(blocks: [Block], subjects: [List<Size>], index: Int) -> Bool {
  looks_like_proof(blocks, subjects, index)
    and every inner in 0..blocks.size { not displaces(blocks, subjects, inner, index) }
}

// A section's running text counts for the nearest proof that it's in. Any other block's counts for
// every proof environment that it's in, so the lemmas in a section stand on their own.
pub spec fn counts_for(blocks: [Block], subjects: [List<Size>], index: Int, owner: Int) -> Bool {
  0 <= owner <= index < blocks.size
    and is_inside(blocks, index, owner)
    and if blocks[index].form is :section(_) {
      is_proof(blocks, subjects, owner) and every nearer in owner + 1..index + 1 {
        not (is_inside(blocks, index, nearer) and is_proof(blocks, subjects, nearer))
      }
    } else {
      blocks[owner].form is :demonstration
    }
}

pub spec fn are_owners(owners: [List<Size>], blocks: [Block], subjects: [List<Size>]) -> Bool {
  owners.size == blocks.size and every index, list in owners {
    every owner: Size {
      list.has(owner) == counts_for(blocks, subjects, index, owner)
    }
  }
}

// Lists the proofs that each block's text counts for.
pub fn owners_of_blocks(blocks: [Block], subjects: [List<Size>]) -> List<List<Size>> {
  require subjects.size == blocks.size
  claim are_owners(result, blocks, subjects)

  flags = proof_flags(blocks, subjects)
  var owners = List<List<Size>>()
  for index in 0..blocks.size {
    invariant owners.size == index

    owners.push(proofs_holding(blocks, flags, index))
  }

  owners
}

fn proof_flags(blocks: [Block], subjects: [List<Size>]) -> List<Bool> {
  require subjects.size == blocks.size
  claim result.size == blocks.size
  claim every index, flag in result { flag == is_proof(blocks, subjects, index) }

  var flags = List<Bool>()
  for index, block in blocks {
    invariant every done, flag in flags {
      flag
        == (looks_like_proof(blocks, subjects, done)
          and every inner in 0..index { not displaces(blocks, subjects, inner, done) })
    }

    flags.push(match block.form {
      :demonstration => true
      :section(depth) => depth < paragraph_depth and not subjects[index].is_empty()
      :statement(_) | :repeat(_) => false
    })

    if flags[index] { clear_displaced(edit flags, blocks, subjects, index) }
  }

  flags
}

fn clear_displaced(edit flags: [Bool], blocks: [Block], subjects: [List<Size>], inner: Size) {
  require inner < flags.size <= blocks.size, subjects.size == blocks.size
  proved require looks_like_proof(blocks, subjects, inner)
  claim every at, flag in flags {
    flag == ((old flags)[at] and not displaces(blocks, subjects, inner, at))
  }

  lineage = outline.lineage(blocks, inner)
  for step, outer in lineage {
    invariant every at, flag in flags {
      flag
        == ((old flags)[at]
          and not (lineage[..step].has(at) and displaces(blocks, subjects, inner, at)))
    }

    if outer == inner or blocks[outer].form is not :section(_) { continue }
    is_part = blocks[inner].form is :section(_) and subjects[inner] == subjects[outer]
    if not is_part and subjects[inner].any(subject => subjects[outer].has(subject)) {
      flags[outer] = false
    }
  }
}

fn proofs_holding(blocks: [Block], flags: [Bool], index: Size) -> List<Size> {
  require index < blocks.size, flags.size == blocks.size
  claim every owner: Size {
    result.has(owner)
      == (owner <= index
        and is_inside(blocks, index, owner)
        and if blocks[index].form is :section(_) {
          flags[owner] and every nearer in owner + 1..index + 1 {
            not (is_inside(blocks, index, nearer) and flags[nearer])
          }
        } else {
          blocks[owner].form is :demonstration
        })
  }

  lineage = outline.lineage(blocks, index)
  if blocks[index].form is not :section(_) {
    return lineage.filter(outer => blocks[outer].form is :demonstration)
  }

  if lineage.filter(outer => flags[outer]).max() is some(nearest) { [nearest] } else { [] }
}
