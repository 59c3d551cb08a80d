import ./helpers { citations, problems, proved, stated, unattached, unproved }

test "a proof belongs to the result before it, past any remark" {
  between = each("", stated("remark", "r"), stated("conjecture", "c"), `\subsection{Idea}`)
  expect unproved([stated("theorem", "a"), stated("lemma", "b"), between, proved("x")]) == ["a"]
}

test "an example or a remark may have a proof of its own" {
  expect unproved([stated("theorem", "a"), stated("example", "e"), proved("x")]) == ["a"]
  expect citations([stated("theorem", "a"), proved("x"), stated("remark", "r"), proved(`\ref{a}`)])
    == ["r>a@4"]
}

test "a proof may be inside its statement" {
  expect unproved([stated("lemma", "a"), stated("lemma", "b", proved("x"))]) == ["a"]
}

test "a proof doesn't reach back past another result or into another section" {
  between = each(stated("lemma", "b") + proved("x"), `\section{Appendix}`)
  lines = [stated("theorem", "a"), between, proved("y")]
  expect unproved(lines) == ["a"] and problems(lines) == ["3: {unattached}"]
}

test "a nested proof with no statement is part of the proof around it" {
  lines = [stated("lemma", "a"), stated("lemma", "b"), proved(proved(`\ref{a}`))]
  expect citations(lines) == ["b>a@3"] and unproved(lines) == ["a"] and problems(lines) == []
}
