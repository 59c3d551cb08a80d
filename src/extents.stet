// Decides which blocks are proofs, and which proofs each block's text counts for.
import ./attach { Attachment }
import ./flags { mark }
import ./outline { Block, is_inside, paragraph_depth }
import ./prose { prints_something }

// A \paragraph is no proof, since nothing says where it ends.
spec fn looks_like_proof(blocks: [Block], attachments: [Attachment], index: Int) -> Bool {
  0 <= index < blocks.size
    and index < attachments.size
    and (blocks[index].form is :demonstration
      or (blocks[index].form
          is :section(:ordinary(depth) | :thanks(depth) | :heading_in_thanks(depth))
        and depth < paragraph_depth
        and attachments[index].subjects.size > 0))
}

spec fn holds_text(blocks: [Block], outer: Int) -> Bool {
  any index, block in blocks {
    is_inside(blocks, index, outer) and prints_something(block.body)
  }
}

// A section only leads up to a proof of one of its subjects, unless that's a subsection for them
// all, or may be the proof of something smaller. An empty one shows that the proof is still to
// come.
spec fn displaces(blocks: [Block], attachments: [Attachment], inner: Int, outer: Int) -> Bool {
  looks_like_proof(blocks, attachments, inner)
    and 0 <= outer < inner
    and is_inside(blocks, inner, outer)
    and blocks[outer].form is :section(_)
    and if blocks[inner].form is :section(_) {
      attachments[inner].subjects != attachments[outer].subjects
    } else {
      attachments[inner].basis is :certain or not holds_text(blocks, inner)
    }
    and any subject in attachments[inner].subjects { attachments[outer].subjects.has(subject) }
}

pub spec fn is_proof(blocks: [Block], attachments: [Attachment], index: Int) -> Bool {
  looks_like_proof(blocks, attachments, index)
    and every inner in 0..blocks.size { not displaces(blocks, attachments, inner, index) }
}

spec fn is_running_text(blocks: [Block], attachments: [Attachment], index: Int) -> Bool {
  0 <= index < blocks.size
    and (blocks[index].form is :section(_) or any outer, attached in attachments {
      is_inside(blocks, index, outer) and attached.basis is :running
    })
}

spec fn is_proof_section(blocks: [Block], attachments: [Attachment], index: Int) -> Bool {
  is_proof(blocks, attachments, index) and blocks[index].form is :section(_)
}

spec fn is_thanks(block: Block) -> Bool {
  block.form is :section(:thanks(_) | :thanks_environment | :heading_in_thanks(_))
}

// A block's text counts for every proof environment that it's in. Only running text counts for a
// section, and then for the nearest that's a proof, so the lemmas in a section stand on their own.
// Acknowledgements count for no section around them.
pub spec fn counts_for(blocks: [Block], attachments: [Attachment], index: Int, owner: Int) -> Bool {
  0 <= owner <= index < blocks.size
    and is_inside(blocks, index, owner)
    and (blocks[owner].form is :demonstration
      or (is_running_text(blocks, attachments, index)
        and is_proof_section(blocks, attachments, owner)
        and every nearer in owner + 1..index + 1 {
          not (is_inside(blocks, index, nearer)
            and (is_proof_section(blocks, attachments, nearer) or is_thanks(blocks[nearer])))
        }))
}

pub spec fn are_owners(owners: [List<Size>], blocks: [Block], attachments: [Attachment]) -> Bool {
  owners.size == blocks.size and every index, list in owners {
    every owner: Size {
      list.has(owner) == counts_for(blocks, attachments, index, owner)
    }
  }
}

// Lists the proofs that each block's text counts for.
pub fn owners_of_blocks(blocks: [Block], attachments: [Attachment]) -> List<List<Size>> {
  require attachments.size == blocks.size
  claim are_owners(result, blocks, attachments)

  flags = proof_flags(blocks, attachments)
  var owners = List<List<Size>>()
  for index in 0..blocks.size {
    invariant owners.size == index

    owners.push(proofs_holding(blocks, attachments, flags, index))
  }

  owners
}

fn proof_flags(blocks: [Block], attachments: [Attachment]) -> List<Bool> {
  require attachments.size == blocks.size
  claim result.size == blocks.size
  claim every index, flag in result { flag == is_proof(blocks, attachments, index) }

  is_filled = filled_flags(blocks)
  var flags = List<Bool>()
  for index, block in blocks {
    invariant every done, flag in flags {
      flag
        == (looks_like_proof(blocks, attachments, done)
          and every inner in 0..index { not displaces(blocks, attachments, inner, done) })
    }

    flags.push(match block.form {
      :demonstration => true
      :section(section) => section.depth() is some(depth)
        and depth < paragraph_depth
        and not attachments[index].subjects.is_empty()
      :statement(_) | :repeat(_) => false
    })

    may_displace =
      block.form is :section(_) or attachments[index].basis is :certain or not is_filled[index]
    if flags[index] and may_displace { clear_displaced(edit flags, blocks, attachments, index) }
  }

  flags
}

fn filled_flags(blocks: [Block]) -> List<Bool> {
  claim result.size == blocks.size
  claim every outer, flag in result { flag == holds_text(blocks, outer) }

  var flags = List.filled(blocks.size, false)
  for index, block in blocks {
    invariant every outer, flag in flags {
      flag == any done in 0..index {
        is_inside(blocks, done, outer) and prints_something(blocks[done].body)
      }
    }

    if not prose.is_blank(block.body) { mark(edit flags, outline.lineage(blocks, index)) }
  }

  flags
}

fn clear_displaced(edit flags: [Bool], blocks: [Block], attachments: [Attachment], inner: Size) {
  require inner < flags.size <= blocks.size, attachments.size == blocks.size
  proved require looks_like_proof(blocks, attachments, inner)
  proved require blocks[inner].form is :section(_)
    or attachments[inner].basis is :certain
    or not holds_text(blocks, inner)
  claim every at, flag in flags {
    flag == ((old flags)[at] and not displaces(blocks, attachments, inner, at))
  }

  lineage = outline.lineage(blocks, inner)
  for step, outer in lineage {
    invariant every at, flag in flags {
      flag
        == ((old flags)[at]
          and not (lineage[..step].has(at) and displaces(blocks, attachments, inner, at)))
    }

    if outer == inner or blocks[outer].form is not :section(_) { continue }
    is_part = blocks[inner].form is :section(_)
      and attachments[inner].subjects == attachments[outer].subjects
    if not is_part
        and attachments[inner].subjects.any(subject => attachments[outer].subjects.has(subject)) {
      flags[outer] = false
    }
  }
}

fn proofs_holding(
  blocks: [Block],
  attachments: [Attachment],
  flags: [Bool],
  index: Size,
) -> List<Size> {
  require index < blocks.size, flags.size == blocks.size, attachments.size == blocks.size
  proved require every at, flag in flags { flag == is_proof(blocks, attachments, at) }
  claim every owner: Size {
    result.has(owner) == counts_for(blocks, attachments, index, owner)
  }

  lineage = outline.lineage(blocks, index)
  var owners = lineage.filter(outer => blocks[outer].form is :demonstration)
  is_running =
    blocks[index].form is :section(_) or lineage.any(outer => attachments[outer].basis is :running)
  if not is_running { return owners }
  sections = lineage.filter(outer => flags[outer] and blocks[outer].form is :section(_))
  nearest = sections.max() else return owners
  is_in_thanks = lineage.any(outer => {
    outer > nearest and blocks[outer].form is :section(section) and section is not :ordinary(_)
  })

  if not is_in_thanks { owners.push(nearest) }
  owners
}
