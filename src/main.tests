// These tests run the real main on a simulated machine, and cover its output and its options. Those
// in end_to_end/ do the same for one subject each, with the helpers from here.
import server/scenarios { CommandResult, run_command, start_command, write_file }
import ./helpers { proved, stated }

const example_paper: [u8] = embed "../example/paper.tex"
const example_appendix: [u8] = embed "../example/appendix.tex"
const example_decisions: [u8] = embed "../example/decisions.txt"

pub const usual_kinds = `\newtheorem{theorem}{Theorem}\newtheorem{lemma}{Lemma}`
  + `\newtheorem{corollary}{Corollary}\newtheorem{conjecture}{Conjecture}`
  + `\newtheorem{proposition}{Proposition}`

// Runs a scene on a machine with these files, each given by its lines.
pub fn with_files(written: [(Str, [Str])], scene: fn()) {
  texts = written.map(((_, lines)) => lines.join("\n"))
  var files = List<(Str, [u8])>()
  for at, (name, _) in written { files.push((name, texts[at].bytes)) }
  scenarios.run(main, autostart: false, files: files, scene)
}

pub fn printed(exit_code: Int, lines: [Str]) -> CommandResult {
  CommandResult { exit_code, stdout: lines.join("\n") + "\n" }
}

test "a sound paper exits with 0" with scenarios {
  with_files([("a.tex", [stated("lemma", "a"), proved(`\ref{a}`)])], () => {
    expect run_command("a.tex")
      == printed(0, ["1 statement, 1 proof, 0 citations: nothing to report."])
  })
}

test "each kind of finding is shown with its chain" with scenarios {
  lines = [
    stated("conjecture", "c"),
    stated("theorem", "a", `Assume \ref{c}.`),
    proved(`\ref{c} \ref{b}`),
    stated("lemma", "b"),
    proved(`\ref{a} \ref{typo}`),
    `\begin{corollary}\end{corollary}`,
  ]

  with_files([("a.tex", lines)], () => {
    expect run_command("a.tex") == printed(1, [
      "a.tex:2: circular argument: Theorem a depends on itself",
      "  a.tex:3: the proof of Theorem a cites Lemma b",
      "  a.tex:5: the proof of Lemma b cites Theorem a",
      "a.tex:4: undeclared conjecture: Lemma b rests on Conjecture c",
      "  a.tex:5: the proof of Lemma b cites Theorem a",
      "  a.tex:3: the proof of Theorem a cites Conjecture c",
      "a.tex:6: missing proof: Corollary at a.tex:6 has no proof or credit",
      `a.tex:5: source problem: a proof refers to the label "typo", which isn't defined`,
      "4 statements, 2 proofs, 3 citations: 1 circular argument, 1 undeclared conjecture, "
        + "1 missing proof, 1 source problem.",
    ])
  })
}

test "a label can't send control codes to the terminal" with scenarios {
  with_files([("a.tex", [stated("lemma", "a\u{1b}[2J")])], () => {
    expect run_command("a.tex").stdout.starts_with("a.tex:1: missing proof: Lemma a\u{fffd}[2J ")
  })
}

test "a reader that goes away ends the tool with 141" with scenarios {
  with_files([("a.tex", [])], () => {
    process = start_command("a.tex")
    process.close_output()
    expect process.wait_for_exit(1m) == 141
  })
}

test "an environment's role can be chosen" with scenarios {
  lines = [stated("guess", "g"), stated("fact", "f"), proved(`\ref{g}`), stated("lemma", "a")]
  with_files([("a.tex", lines)], () => {
    expect run_command("a.tex").stdout.ends_with("0 citations: 1 missing proof.\n")
    expect run_command("a.tex --given lemma").exit_code == 0
    expect run_command("a.tex --result guess").stdout.ends_with("1 citation: 2 missing proofs.\n")
    expect run_command("a.tex --given lemma --conjecture guess").stdout
      .starts_with("a.tex:2: undeclared conjecture: Fact f rests on guess g\n")
  })
}

test "a chosen role overrides the paper's own heading" with scenarios {
  with_files([("a.tex", [`\newtheorem{x}{Lemma}`, stated("x", "a")])], () => {
    expect run_command("a.tex").exit_code == 1
    expect run_command("a.tex --given x").exit_code == 0
  })
}

test "a chosen role overrides what NewEnviron makes, and makes one statement" with scenarios {
  with_files(
    [("a.tex", [`\NewEnviron{x}{\begin{lemma}\BODY\end{lemma}}`, stated("x", "a")])],
    () => {
      expect run_command("a.tex --given x")
        == printed(0, ["1 statement, 0 proofs, 0 citations: nothing to report."])
    },
  )
}

test "each option that chooses a role overrides a theorem's style" with scenarios {
  lines = [
    `\documentclass{amsart}` + usual_kinds,
    `\newtheorem{belief}{Belief}\newtheorem{thanksto}{Dedication}`
      + `\theoremstyle{definition}\newtheorem{criterion}{Criterion}`,
    `\begin{document}`,
    `\begin{belief}\label{b}X.\end{belief}`,
    `\begin{thanksto}\label{d}X.\end{thanksto}`,
    `\begin{criterion}\label{c}X.\end{criterion}`,
    `\begin{theorem}\label{t}X.\end{theorem}\begin{proof}By \ref{b}.\end{proof}`,
    `\end{document}`,
  ]

  with_files([("paper.tex", lines)], () => {
    expect run_command("paper.tex --conjecture belief --given thanksto --result criterion")
      == printed(1, [
        "paper.tex:7: undeclared conjecture: Theorem t rests on Belief b",
        "  paper.tex:7: the proof of Theorem t cites Belief b",
        "paper.tex:6: missing proof: Criterion c has no proof or credit",
        "4 statements, 1 proof, 1 citation: 1 undeclared conjecture, 1 missing proof.",
      ])
  })
}

test "the map lists each statement, its proofs and what they cite" with scenarios {
  lines = [
    stated("lemma", "a", `\cite{x}`),
    stated("definition", "d"),
    stated("theorem", "b"),
    proved(`\ref{a} \ref{d}`),
    `\begin{proof}[Another proof] \ref{a} \end{proof}`,
  ]

  with_files([("a.tex", lines)], () => {
    expect run_command("a.tex --map") == printed(0, [
      "a.tex:1: Lemma a, credited to another paper",
      "a.tex:2: Definition d",
      "a.tex:3: Theorem b, proved at a.tex:4 and a.tex:5",
      "  a.tex:4: cites Lemma a",
      "  a.tex:4: cites Definition d",
      "",
      "3 statements, 2 proofs, 3 citations: nothing to report.",
    ])
  })
}

fn at(line: Int) -> Text { `{"file":"a.tex","line":` + "{line}}" }

test "the JSON has the map and every finding" with scenarios {
  lines = [
    stated("conjecture", "c"),
    proved(`\ref{a}`),
    stated("lemma", "a"),
    proved(`\ref{c} \ref{x}`),
    `\begin{lemma}\end{lemma}`,
  ]

  down = `{"from":0,"to":1,"at":` + at(2) + "}"
  up = `{"from":1,"to":0,"at":` + at(4) + "}"
  expected = [
    `{"verdict":"flawed","statements":[`,
    `{"id":0,"heading":"Conjecture","label":"c","role":"conjecture","at":` + at(1),
    `,"is_credited":false,"proofs":[` + at(2) + "]},",
    `{"id":1,"heading":"Lemma","label":"a","role":"result","at":` + at(3),
    `,"is_credited":false,"proofs":[` + at(4) + "]},",
    `{"id":2,"heading":"Lemma","role":"result","at":`
      + at(5)
      + `,"is_credited":false,"proofs":[]}],`,
    `"citations":[` + "{down},{up}" + `],"cycles":[[` + "{down},{up}]],",
    `"undeclared_conjectures":[{"statement":1,"conjecture":0,"chain":[` + up + "]}],",
    `"missing_proofs":[2],"source_problems":[`,
    `{"message":"a proof refers to the label \"x\", which isn't defined","at":` + at(4) + "}]}",
  ]

  with_files([("a.tex", lines)], () => {
    expect run_command("a.tex --json") == printed(1, [expected.join("")])
  })
}

test "the example paper has one finding of each kind" with scenarios {
  files: List<(Str, [u8])> = [("paper.tex", example_paper), ("appendix.tex", example_appendix)]
  scenarios.run(main, autostart: false, files: files, () => {
    expect run_command("paper.tex") == printed(1, [
      "appendix.tex:2: circular argument: Lemma lem:upper depends on itself",
      "  appendix.tex:6: the proof of Lemma lem:upper cites Lemma lem:lower",
      "  appendix.tex:14: the proof of Lemma lem:lower cites Lemma lem:upper",
      "paper.tex:19: undeclared conjecture: Corollary cor:primes rests on Conjecture conj:gaps",
      "  paper.tex:23: the proof of Corollary cor:primes cites Theorem thm:main",
      "  appendix.tex:18: the proof of Theorem thm:main cites Conjecture conj:gaps",
      "paper.tex:30: missing proof: Lemma lem:tail has no proof or credit",
      "7 statements, 4 proofs, 7 citations: 1 circular argument, 1 undeclared conjecture, "
        + "1 missing proof.",
    ])
  })
}

test "the example's decisions leave nothing to report" with scenarios {
  files: List<(Str, [u8])> = [("paper.tex", example_paper), ("appendix.tex", example_appendix)]
  scenarios.run(main, autostart: false, files: files, () => {
    write_file("d.txt", example_decisions)
    expect run_command("paper.tex --decisions d.txt")
      == printed(0, ["7 statements, 4 proofs, 6 citations, 3 decisions: nothing to report."])
  })
}
