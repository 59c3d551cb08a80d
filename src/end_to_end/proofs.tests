// Which statement a proof belongs to, and what counts as its text.
import server/scenarios { run_command }
import ../main { printed, usual_kinds, with_files }

test "a title that only applies a lemma doesn't prove it" with scenarios {
  lines = [
    `\documentclass{amsart}`,
    `\begin{document}`,
    `\begin{lemma}\label{a} It is positive.\end{lemma}`,
    `\begin{theorem}\label{t} It grows.\end{theorem}`,
    `\begin{proof} There is one step.`,
    `\begin{proof}[Application of Lemma~\ref{a}] Add it up.\end{proof}`,
    `\end{proof}`,
    `\begin{proof}[Application of Lemma~\ref{a}] Add it up again.\end{proof}`,
    `\end{document}`,
  ]

  with_files([("a.tex", lines)], () => {
    expect run_command("a.tex") == printed(1, [
      "a.tex:3: missing proof: Lemma a has no proof or credit",
      `a.tex:8: source problem: can't tell which statement this proves; name it with \ref in the title`,
      "2 statements, 3 proofs, 1 citation: 1 missing proof, 1 source problem.",
    ])
  })
}

test "a title that says a conjecture implies a theorem proves only the theorem" with scenarios {
  lines = [
    `\documentclass{amsart}` + usual_kinds,
    "",
    `\begin{document}`,
    `\begin{conjecture}\label{c}X.\end{conjecture}`,
    `\begin{proposition}\label{p}X.\end{proposition}`,
    `\begin{theorem}[Main Theorem]\label{t}X.\end{theorem}`,
    `\begin{proof}[Sketch]See below.\end{proof}`,
    `\begin{theorem}\label{u}X.\end{theorem}`,
    `\begin{proof}[Sketch]See below.\end{proof}`,
    `\begin{proof}[Proof that Conjecture \ref{c} implies the Main Theorem]Easy.\end{proof}`,
    `\begin{proof}[Proof of \cref{p} $\to$ \cref{u}]Easy.\end{proof}`,
    `\end{document}`,
  ]

  with_files([("paper.tex", lines)], () => {
    expect run_command("paper.tex") == printed(1, [
      "paper.tex:6: undeclared conjecture: Theorem t rests on Conjecture c",
      "  paper.tex:10: the proof of Theorem t cites Conjecture c",
      "paper.tex:5: missing proof: Proposition p has no proof or credit",
      "4 statements, 4 proofs, 2 citations: 1 undeclared conjecture, 1 missing proof.",
    ])
  })
}

test "a proof environment that tests for an empty title proves what the title names"
    with scenarios {
  lines = [
    `\documentclass{amsart}` + usual_kinds,
    `\renewenvironment{proof}[1][]{\textit{Proof \ifx\relax#1\relax\else of #1\fi.}}{\qed}`,
    `\newenvironment{pf}[1][]{\textit{Proof\ifthenelse{\equal{#1}{}}{}{ of #1}.}}{\qed}`,
    `\begin{document}`,
    `\begin{theorem}\label{t}X.\end{theorem}\begin{proof}See below.\end{proof}`,
    `\begin{theorem}\label{u}X.\end{theorem}`,
    `\begin{lemma}\label{a}X.\end{lemma}`,
    `\begin{proof}[Theorem \ref{t}]By \ref{a}.\end{proof}`,
    `\begin{lemma}\label{b}X.\end{lemma}\begin{proof}Easy.\end{proof}`,
    `\begin{pf}[Theorem \ref{u}]By \ref{b}.\end{pf}`,
    `\end{document}`,
  ]

  with_files([("paper.tex", lines)], () => {
    expect run_command("paper.tex") == printed(1, [
      "paper.tex:7: missing proof: Lemma a has no proof or credit",
      "4 statements, 4 proofs, 2 citations: 1 missing proof.",
    ])
  })
}

test "a full proof may follow a sketch" with scenarios {
  lines = [
    `\documentclass{amsart}`,
    `\begin{document}`,
    `\begin{lemma}[\cite{w}]\label{a} It is positive.\end{lemma}`,
    `\begin{theorem}\label{t} It grows.\end{theorem}`,
    `\begin{proof}[Proof sketch] Add it up.\end{proof}`,
    `Here are the details.`,
    `\begin{proof} By Lemma~\ref{a}.\end{proof}`,
    `\end{document}`,
  ]

  with_files([("a.tex", lines)], () => {
    expect run_command("a.tex --map") == printed(0, [
      "a.tex:3: Lemma a, credited to another paper",
      "a.tex:4: Theorem t, proved at a.tex:5 and a.tex:7",
      "  a.tex:7: cites Lemma a",
      "",
      "2 statements, 2 proofs, 1 citation: nothing to report.",
    ])
  })
}

test "the proof of an informal claim leaves a proof section its references" with scenarios {
  lines = [
    `\documentclass{amsart}`,
    `\begin{document}`,
    `\begin{conjecture}\label{c} Gaps are small.\end{conjecture}`,
    `\begin{theorem}\label{t} There are many primes.\end{theorem}`,
    `\section{Proof of Theorem~\ref{t}}`,
    `By Conjecture~\ref{c} it is enough to bound the tail.`,
    `\textbf{Claim.} The tail is small.`,
    `\begin{proof} Sum it.\end{proof}`,
    `\end{document}`,
  ]

  with_files([("a.tex", lines)], () => {
    expect run_command("a.tex --map") == printed(1, [
      "a.tex:3: Conjecture c",
      "a.tex:4: Theorem t, proved at a.tex:5 and a.tex:8",
      "  a.tex:6: cites Conjecture c",
      "",
      "a.tex:4: undeclared conjecture: Theorem t rests on Conjecture c",
      "  a.tex:6: the proof of Theorem t cites Conjecture c",
      "2 statements, 2 proofs, 1 citation: 1 undeclared conjecture.",
    ])
  })
}

test "a section's text only leads up to a proof that names its subject" with scenarios {
  lines = [
    `\documentclass{amsart}`,
    `\begin{document}`,
    `\begin{theorem}\label{t} There are many primes.\end{theorem}`,
    `\begin{corollary}\label{k} There are some primes.\end{corollary}`,
    `\begin{proof} By Theorem~\ref{t}.\end{proof}`,
    `\section{Proof of Theorem~\ref{t}}`,
    `We now prove the theorem that gave Corollary~\ref{k}.`,
    `\begin{proof}[Proof of Theorem~\ref{t}] Count them.\end{proof}`,
    `\end{document}`,
  ]

  with_files([("a.tex", lines)], () => {
    expect run_command("a.tex")
      == printed(0, ["2 statements, 2 proofs, 1 citation: nothing to report."])
  })
}

test "an answer gets no credit, and acknowledgements make up no cycle" with scenarios {
  lines = [
    `\documentclass{amsart}` + usual_kinds,
    "",
    `\begin{document}`,
    `\begin{theorem}[Conjecture of \cite{w}]\label{x}X.\end{theorem}`,
    `\begin{theorem}[Question 3 in \cite{w}]\label{y}X.\end{theorem}`,
    `\begin{theorem}[Catalan's conjecture, \cite{m}]\label{z}X.\end{theorem}`,
    `\begin{theorem}\label{t}X.\end{theorem}`,
    `\begin{corollary}\label{k}X.\end{corollary}\begin{proof}By \ref{t}.\end{proof}`,
    `\section{Proof of Theorem \ref{t}}`,
    "Easy.",
    `\paragraph{Acknowledgements} We thank the referee for Corollary \ref{k}.`,
    `\end{document}`,
  ]

  with_files([("paper.tex", lines)], () => {
    expect run_command("paper.tex") == printed(1, [
      "paper.tex:4: missing proof: Theorem x has no proof or credit",
      "paper.tex:5: missing proof: Theorem y has no proof or credit",
      "5 statements, 2 proofs, 1 citation: 2 missing proofs.",
    ])
  })
}

test "a range may be written with to, or with its heading twice" with scenarios {
  lines = [
    `\documentclass{amsart}`,
    `\begin{document}`,
    `\begin{lemma}\label{a} One.\end{lemma}`,
    `\begin{lemma}\label{b} Two.\end{lemma}`,
    `\begin{lemma}\label{c} Three.\end{lemma}`,
    `\begin{proof}[Proof of Lemmas~\ref{a} to~\ref{c}] Count.\end{proof}`,
    `\begin{theorem}\label{t} Four.\end{theorem}`,
    `\begin{proof} By Lemmas~\ref{a} to~\ref{c}.\end{proof}`,
    `\begin{theorem}\label{u} Five.\end{theorem}`,
    `\begin{proof} By Lemma~\ref{a}--Lemma~\ref{c}.\end{proof}`,
    `\begin{theorem}\label{v} Six.\end{theorem}`,
    `\begin{proof} Apply Lemma~\ref{a} to Lemma~\ref{c}.\end{proof}`,
    `\end{document}`,
  ]

  with_files([("a.tex", lines)], () => {
    expect run_command("a.tex --map") == printed(0, [
      "a.tex:3: Lemma a, proved at a.tex:6",
      "a.tex:4: Lemma b, proved at a.tex:6",
      "a.tex:5: Lemma c, proved at a.tex:6",
      "a.tex:7: Theorem t, proved at a.tex:8",
      "  a.tex:8: cites Lemma a",
      "  a.tex:8: cites Lemma b",
      "  a.tex:8: cites Lemma c",
      "a.tex:9: Theorem u, proved at a.tex:10",
      "  a.tex:10: cites Lemma a",
      "  a.tex:10: cites Lemma b",
      "  a.tex:10: cites Lemma c",
      "a.tex:11: Theorem v, proved at a.tex:12",
      "  a.tex:12: cites Lemma a",
      "  a.tex:12: cites Lemma c",
      "",
      "6 statements, 4 proofs, 8 citations: nothing to report.",
    ])
  })
}

test "an arrow after a title's subject leaves it proved, unless nothing follows" with scenarios {
  lines = [
    `\documentclass{amsart}` + usual_kinds,
    "",
    `\begin{document}`,
    `\begin{lemma}\label{a}X.\end{lemma}\begin{proof}Easy.\end{proof}`,
    `\begin{theorem}\label{t}X.\end{theorem}`,
    `\begin{theorem}\label{u}X.\end{theorem}`,
    `\begin{theorem}\label{v}X.\end{theorem}`,
    `\begin{theorem}\label{w}X.\end{theorem}`,
    `\section{Proofs}`,
    `\begin{proof}[Proof of Theorem \ref{t}, (i) $\Rightarrow$ (ii)]Easy.\end{proof}`,
    `\begin{proof}[Proof of Theorem \ref{u} $\Leftarrow$ Lemma \ref{a}]Easy.\end{proof}`,
    `\begin{proof}[Proof of Theorem \ref{v} as $n\to\infty$]Easy.\end{proof}`,
    `\begin{proof}[Proof of Theorem \ref{w} $\Rightarrow$]Easy.\end{proof}`,
    `\end{document}`,
  ]

  with_files([("paper.tex", lines)], () => {
    expect run_command("paper.tex --map") == printed(1, [
      "paper.tex:4: Lemma a, proved at paper.tex:4",
      "paper.tex:5: Theorem t, proved at paper.tex:10",
      "paper.tex:6: Theorem u, proved at paper.tex:11",
      "  paper.tex:11: cites Lemma a",
      "paper.tex:7: Theorem v, proved at paper.tex:12",
      "paper.tex:8: Theorem w",
      "",
      "paper.tex:8: missing proof: Theorem w has no proof or credit",
      `paper.tex:13: source problem: can't tell which statement this proves; name it with \ref in the title`,
      "5 statements, 5 proofs, 1 citation: 1 missing proof, 1 source problem.",
    ])
  })
}

test "a proof goes on after acknowledgements, and a closing mark is no formula" with scenarios {
  lines = [
    `\documentclass{amsart}` + usual_kinds,
    "",
    `\begin{document}`,
    `\begin{conjecture}\label{c}X.\end{conjecture}`,
    `\begin{theorem}\label{t}X.\end{theorem}`,
    `\begin{corollary}\label{k}X.\end{corollary}\begin{proof}By \ref{t}.\end{proof}`,
    `\begin{lemma}\label{a}X.\end{lemma}\begin{proof}\[\qedhere\]\end{proof}`,
    `\begin{lemma}\label{b}X.\end{lemma}\begin{proof}\begin{equation}\alpha\le\beta\end{equation}\end{proof}`,
    `\section{Proof of Theorem \ref{t}}`,
    `\begin{acks}The referee suggested Conjecture \ref{c}.\end{acks}`,
    `Apply Corollary \ref{k}.`,
    `\end{document}`,
  ]

  with_files([("paper.tex", lines)], () => {
    expect run_command("paper.tex") == printed(1, [
      "paper.tex:5: circular argument: Theorem t depends on itself",
      "  paper.tex:11: the proof of Theorem t cites Corollary k",
      "  paper.tex:6: the proof of Corollary k cites Theorem t",
      "paper.tex:7: missing proof: Lemma a has no proof or credit",
      "5 statements, 3 proofs, 2 citations: 1 circular argument, 1 missing proof.",
    ])
  })
}

test "a proof may follow a restatement, or name its subject by a label" with scenarios {
  lines = [
    `\documentclass{amsart}` + usual_kinds,
    `\usepackage{thm-restate}`,
    `\begin{document}`,
    `\begin{restatable}{theorem}{main}\label{t}X.\end{restatable}`,
    `\begin{lemma}\label{a}X.\end{lemma}`,
    `\appendix\section{Proofs}`,
    `\main*`,
    `\begin{proof}By \ref{a}.\end{proof}`,
    `\begin{proofof}{a}Easy.\end{proofof}`,
    `\end{document}`,
  ]

  with_files([("paper.tex", lines)], () => {
    expect run_command("paper.tex --map") == printed(0, [
      "paper.tex:4: Theorem t, proved at paper.tex:8",
      "  paper.tex:8: cites Lemma a",
      "paper.tex:5: Lemma a, proved at paper.tex:9",
      "",
      "2 statements, 2 proofs, 1 citation: nothing to report.",
    ])
  })
}
