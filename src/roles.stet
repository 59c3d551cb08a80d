// What each kind of statement is expected to come with.

pub type Role =
  | result       // It needs a proof, as a theorem or a lemma does.
  | conjecture   // Whatever rests on it has to say so.
  | observation  // It may have a proof, as a fact or an example may.
  | background   // It seldom has a proof, as with a definition or a remark.
