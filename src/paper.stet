// A paper's statements and proofs, with every label resolved. A statement's number is its position
// in the paper's list.
import ./chains { Citation }
import ./place { Place }
import ./roles { Role }

pub data Statement {
  heading: Text,  // What LaTeX prints before its number, such as "Lemma".
  label: Text? = none,
  role: Role,
  place: Place,
  is_credited: Bool = false,  // It's credited to another paper.
  is_accepted: Bool = false,  // An editor says that it needs no written proof.
  declared: List<Size> = [],  // The statements that it openly refers to.
}

// A reference to the statement `target`.
pub data Mention { target: Size, place: Place }

pub data Proof {
  place: Place,
  subjects: List<Size>,             // The statements that it proves.
  outer_subjects: List<Size> = [],  // Those of the proofs that it's nested in.
  mentions: List<Mention> = [],
}

pub data Paper {
  statements: List<Statement>,
  proofs: List<Proof>,
  ignored: Set<(Size, Size)> = Set(),  // An editor says that the first only mentions the second.
  links: List<Citation> = [],          // The citations that an editor has added.
}

// Where each statement's proofs begin.
pub fn Paper.proof_places(self) -> List<List<Place>> {
  var places = List.filled(@statements.size, List<Place>())
  for written in @proofs {
    for subject in written.subjects { places[subject].push(written.place) }
  }

  places
}
