// An editor's file of decisions.
import server/scenarios { CommandResult, run_command, write_file }
import ../helpers { proved, stated }
import ../main { printed, with_files }

test "an ignore with an old count hides no new citation" with scenarios {
  lines = [
    `\begin{lemma}\label{a} It holds.\end{lemma}`,
    `\begin{proof} (We use this in Theorem~\ref{t}.)`,
    `The bound now follows from \eqref{eq:t}.\end{proof}`,
    `\begin{theorem}\label{t} \begin{equation}\label{eq:t} x<1\end{equation}\end{theorem}`,
    `\begin{proof} By Lemma~\ref{a}.\end{proof}`,
  ]

  decided = [`ignore {a} {t} a forward remark`]

  with_files([("paper.tex", lines), ("d.txt", decided)], () => {
    expect run_command("paper.tex --decisions d.txt") == printed(1, [
      "paper.tex:1: circular argument: Lemma a depends on itself",
      "  paper.tex:2: the proof of Lemma a cites Theorem t",
      "  paper.tex:5: the proof of Theorem t cites Lemma a",
      "d.txt:1: stale decision: expected 1 citation, but found 2",
      "2 statements, 2 proofs, 3 citations, 0 decisions: 1 circular argument, 1 stale decision.",
    ])
  })
}

test "an ignore counts ranges, and leaves a joint proof's other subject alone" with scenarios {
  lines = [
    `\begin{conjecture}\label{c1} It holds.\end{conjecture}`,
    `\begin{conjecture}\label{c2} \begin{equation}\label{eq:x_{2}} x<1\end{equation}\end{conjecture}`,
    `\begin{conjecture}\label{c3} It holds.\end{conjecture}`,
    `\begin{theorem}\label{t} It holds.\end{theorem}`,
    `\begin{theorem}\label{u} Assume Conjectures~\ref{c1} and~\ref{c3}.\end{theorem}`,
    `\input{proofs}`,
  ]

  proofs = [
    `\begin{proof}[Proof of Theorems~\ref{t} and~\ref{u}]`,
    `For the second we use Conjectures~\ref{c1}--\ref{c3},`,
    `and above all \eqref{eq:x_{2}}.`,
    `\end{proof}`,
  ]

  decided = [
    `ignore {t} {c1} only for the second`,
    `ignore 2 {t} {eq:x_{2}} only for the second`,
    `ignore 1 {t} {c3} only for the second`,
  ]

  with_files([("paper.tex", lines), ("d.txt", decided)], () => {
    write_file("proofs.tex", proofs.join("\n"))
    expect run_command("paper.tex --decisions d.txt") == printed(1, [
      "paper.tex:5: undeclared conjecture: Theorem u rests on Conjecture c2",
      "  proofs.tex:2: the proof of Theorem u cites Conjecture c2",
      "5 statements, 1 proof, 4 citations, 3 decisions: 1 undeclared conjecture.",
    ])
  })
}

test "a link is a step of a chain, and proves nothing" with scenarios {
  lines = [
    `\begin{conjecture}\label{c} It holds.\end{conjecture}`,
    `\begin{lemma}\label{a} It holds.\end{lemma}`,
    `\begin{proof} By Lemma 3.\end{proof}`,
    `\begin{lemma}\label{b} It holds.\end{lemma}`,
    `\begin{proof} By Lemma~\ref{a}.\end{proof}`,
    `\begin{theorem}\label{t} Assume Conjecture~\ref{c}. Then it holds.\end{theorem}`,
    `\begin{proof} By the assumption.\end{proof}`,
    `\begin{corollary}\label{k} It holds.\end{corollary}`,
  ]

  decided = [
    `link {a} {b} typed as Lemma 3`,
    `link {k} {t} a special case`,
    `link {t} {c} the assumption`,
  ]

  with_files([("paper.tex", lines), ("d.txt", decided)], () => {
    expect run_command("paper.tex --decisions d.txt") == printed(1, [
      "paper.tex:2: circular argument: Lemma a depends on itself",
      "  d.txt:1: the editor links Lemma a to Lemma b",
      "  paper.tex:5: the proof of Lemma b cites Lemma a",
      "paper.tex:8: undeclared conjecture: Corollary k rests on Conjecture c",
      "  d.txt:2: the editor links Corollary k to Theorem t",
      "  d.txt:3: the editor links Theorem t to Conjecture c",
      "paper.tex:8: missing proof: Corollary k has no proof or credit",
      "5 statements, 3 proofs, 4 citations, 3 decisions: 1 circular argument, 1 undeclared conjecture, 1 missing proof.",
    ])
  })
}

test "a conjecture that's declared in words is still passed on" with scenarios {
  lines = [
    `\begin{conjecture}\label{rh} It holds.\end{conjecture}`,
    `\begin{theorem}\label{t} Under the Riemann hypothesis it holds.\end{theorem}`,
    `\begin{proof} By Conjecture~\ref{rh}.\end{proof}`,
    `\begin{corollary}\label{k} It holds.\end{corollary}`,
    `\begin{proof} By Theorem~\ref{t}.\end{proof}`,
    `\begin{lemma}\label{a} It holds.\end{lemma}`,
    `\begin{proof} Clear, even without Conjecture~\ref{rh}.\end{proof}`,
    `\begin{lemma}\label{b} Under the Riemann hypothesis it holds.\end{lemma}`,
    `\begin{proof} By Theorem 2.\end{proof}`,
  ]

  decided = [
    `declare {t} {rh} in words`,
    `declare {a} {rh} to be safe`,
    `declare {b} {rh} in words`,
    `ignore {a} {rh} not used`,
    `link {b} {t} typed as Theorem 2`,
  ]

  with_files([("paper.tex", lines), ("d.txt", decided)], () => {
    expect run_command("paper.tex --decisions d.txt") == printed(1, [
      "paper.tex:4: undeclared conjecture: Corollary k rests on Conjecture rh",
      "  paper.tex:5: the proof of Corollary k cites Theorem t",
      "  paper.tex:3: the proof of Theorem t cites Conjecture rh",
      "d.txt:2: stale decision: it changes nothing",
      "5 statements, 4 proofs, 3 citations, 4 decisions: 1 undeclared conjecture, 1 stale decision.",
    ])
  })
}

test "stale decisions follow the source problems, and clear none" with scenarios {
  lines = [
    `\begin{lemma}\label{a} It holds.\end{lemma}`,
    `\begin{theorem}\label{t} It holds.\end{theorem}`,
    `\begin{proof} By Lemma~\ref{a} and Lemma~\ref{old}.\end{proof}`,
  ]

  decided = [
    `accept {a} evident`,
    `credit {a} folklore`,
    `ignore {t} {old} since removed`,
    `accept {t} evident`,
    `link {t} {a} typed as Lemma 1`,
    `link {t} {t} induction`,
    `ignore 2 {a} {t} remarks`,
    `accept {paper.tex:1} evident`,
  ]

  with_files([("paper.tex", lines), ("d.txt", decided)], () => {
    expect run_command("paper.tex --decisions d.txt") == printed(1, [
      `paper.tex:3: source problem: a proof refers to the label "old", which isn't defined`,
      "d.txt:2: stale decision: it repeats line 1",
      "d.txt:3: stale decision: no statement is called old",
      "d.txt:4: stale decision: it changes nothing",
      "d.txt:5: stale decision: it changes nothing",
      "d.txt:6: stale decision: it changes nothing",
      "d.txt:7: stale decision: expected 2 citations, but found 0",
      "d.txt:8: stale decision: no statement is called paper.tex:1",
      "2 statements, 1 proof, 1 citation, 1 decision: 1 source problem, 7 stale decisions.",
    ])
  })
}

test "a stale decision alone makes a paper flawed, and an empty file doesn't" with scenarios {
  with_files([("paper.tex", [stated("fact", "a")]), ("d.txt", [])], () => {
    expect run_command("paper.tex --decisions d.txt")
      == printed(0, ["1 statement, 0 proofs, 0 citations, 0 decisions: nothing to report."])

    write_file("d.txt", "accept \{\u{1b}[2J} evident")
    expect run_command("paper.tex --decisions d.txt") == printed(1, [
      "d.txt:1: stale decision: no statement is called \u{fffd}[2J",
      "1 statement, 0 proofs, 0 citations, 0 decisions: 1 stale decision.",
    ])
  })
}

test "no decision makes up for a part of the paper that wasn't read" with scenarios {
  with_files(
    [
      ("paper.tex", [stated("lemma", "a"), `\input{b}`]),
      ("d.txt", [`accept {a} x`, `accept {b} x`]),
    ],
    () => {
      outcome = run_command("paper.tex --decisions d.txt")
      expect outcome.exit_code == 2
        and outcome.stdout.lines()[1..] == [
          "d.txt:2: stale decision: no statement is called b",
          "1 statement, 0 proofs, 0 citations, 1 decision: 1 source problem, 1 stale decision.",
          "Part of the paper couldn't be read, so these findings may be wrong.",
        ]
    },
  )
}

test "the first bad line of the decisions is named, and there's no report" with scenarios {
  lines = [
    `\begin{lemma}\label{a} It holds.\end{lemma}`,
    `\begin{lemma}\label{b} It holds.\end{lemma}`,
  ]

  decided = [`accept {a} evident`, `accept {b}  `, `allow {b} evident`]

  with_files([("paper.tex", lines), ("d.txt", decided)], () => {
    expect run_command("paper.tex --decisions d.txt" + each("", " --map", " --json"))
      == CommandResult { exit_code: 2, stderr: "proofmap: d.txt:2: a decision needs a reason\n" }
  })
}

test "a file of decisions that can't be read gives no report" with scenarios {
  with_files([("paper.tex", [stated("fact", "a")]), ("d.txt", [])], () => {
    expect run_command("paper.tex --decisions x")
      == CommandResult { exit_code: 2, stderr: "proofmap: \"x\": no such file or folder\n" }
  })
}

test "the decisions may be outside the paper's folder" with scenarios {
  files: [(Str, [Str])] = [
    ("work/paper.tex", [`\begin{lemma}\end{lemma}`]),
    ("desk/d.txt", [`accept {work/paper.tex:1} evident`]),
  ]

  with_files(files, () => {
    expect run_command("work/paper.tex --decisions desk/d.txt")
      == printed(0, ["1 statement, 0 proofs, 0 citations, 1 decision: nothing to report."])
  })
}

test "decisions can make a paper sound, and the map lists them" with scenarios {
  lines = [
    `The next theorem is due to \cite{roth}.`,
    `\begin{theorem}\label{thm:roth} It holds.\end{theorem}`,
    `\begin{lemma}\label{lem:a} It holds.\end{lemma}`,
    `\begin{proof} By Theorem~\ref{thm:roth}. (We use this in Theorem~\ref{thm:main}.)\end{proof}`,
    `\begin{theorem}\label{thm:main} It holds.\end{theorem}`,
    `\begin{proof} By Lemma~\ref{lem:a}.\end{proof}`,
    "Taking $n=1$ gives at once:",
    `\begin{corollary} It holds.\end{corollary}`,
  ]

  decided = [
    "# Second round",
    `ignore {lem:a} {thm:main} a forward remark`,
    "",
    `credit {thm:roth}   see the sentence before  `,
    `link {paper.tex:8} {thm:main} the case n=1`,
    `accept {paper.tex:8} evident`,
  ]

  with_files([("paper.tex", lines), ("d.txt", decided)], () => {
    expect run_command("paper.tex --decisions d.txt --map") == printed(0, [
      "paper.tex:2: Theorem thm:roth, credited to another paper",
      "  d.txt:4: credit: see the sentence before",
      "paper.tex:3: Lemma lem:a, proved at paper.tex:4",
      "  paper.tex:4: cites Theorem thm:roth",
      "  d.txt:2: ignore Theorem thm:main: a forward remark",
      "paper.tex:5: Theorem thm:main, proved at paper.tex:6",
      "  paper.tex:6: cites Lemma lem:a",
      "paper.tex:8: Corollary at paper.tex:8",
      "  d.txt:5: link Theorem thm:main: the case n=1",
      "  d.txt:6: accept: evident",
      "",
      "4 statements, 2 proofs, 3 citations, 4 decisions: nothing to report.",
    ])
  })
}

test "the map lists a declaration, and leaves a stale decision to the findings" with scenarios {
  lines = [stated("conjecture", "c"), stated("lemma", "a") + proved(`\ref{c}`)]
  with_files(
    [
      ("paper.tex", lines),
      ("d.txt", [`accept {a} evident`, `declare {a} {c} in ` + "\u{1b}words"]),
    ],
    () => {
      expect run_command("paper.tex --decisions d.txt --map") == printed(1, [
        "paper.tex:1: Conjecture c",
        "paper.tex:2: Lemma a, proved at paper.tex:2",
        "  paper.tex:2: cites Conjecture c",
        "  d.txt:2: declare Conjecture c: in \u{fffd}words",
        "",
        "d.txt:1: stale decision: it changes nothing",
        "2 statements, 1 proof, 1 citation, 1 decision: 1 stale decision.",
      ])
    },
  )
}

test "the JSON ends with every decision" with scenarios {
  lines = [
    `\begin{lemma}\label{a} It holds.\end{lemma}`,
    `\begin{theorem}\label{t} It holds.\end{theorem}`,
    `\begin{proof} By Lemma 1.\end{proof}`,
  ]

  decided = [`link {t} {a} typed as Lemma 1`, `credit {a} due to Gauss`, `accept {gone} evident`]

  expected = [
    `{"verdict":"flawed","statements":[`,
    `{"id":0,"heading":"Lemma","label":"a","role":"result",`,
    `"at":{"file":"paper.tex","line":1},"is_credited":true,"proofs":[]},`,
    `{"id":1,"heading":"Theorem","label":"t","role":"result",`,
    `"at":{"file":"paper.tex","line":2},"is_credited":false,"proofs":[{"file":"paper.tex","line":3}]}],`,
    `"citations":[{"from":1,"to":0,"at":{"file":"d.txt","line":1}}],`,
    `"cycles":[],"undeclared_conjectures":[],"missing_proofs":[],"source_problems":[],"decisions":[`,
    `{"at":{"file":"d.txt","line":1},"kind":"link","reason":"typed as Lemma 1","statement":1,"target":0},`,
    `{"at":{"file":"d.txt","line":2},"kind":"credit","reason":"due to Gauss","statement":0},`,
    `{"at":{"file":"d.txt","line":3},"kind":"accept","reason":"evident",`,
    `"stale":"no statement is called gone"}]}`,
  ]

  with_files([("paper.tex", lines), ("d.txt", decided)], () => {
    expect run_command("paper.tex --decisions d.txt --json") == printed(1, [expected.join("")])
  })
}

test "the JSON lists no decisions for an empty file, and accepting gives no credit" with scenarios {
  with_files([("paper.tex", [stated("lemma", "a")]), ("d.txt", [])], () => {
    command = "paper.tex --decisions d.txt --json"
    expect run_command(command).stdout.ends_with(`"source_problems":[],"decisions":[]}` + "\n")

    write_file("d.txt", `accept {a} evident`)
    accepted = run_command(command).stdout
    expect accepted.starts_with(`{"verdict":"sound"`) and accepted.contains(`"is_credited":false`)
  })
}
