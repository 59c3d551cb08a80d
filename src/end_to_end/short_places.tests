// The option --short.
import server/scenarios { CommandResult, run_command, write_file }
import ../helpers { proved, stated }
import ../main { printed, usual_kinds, with_files }

fn with_filed_paper(scene: fn()) {
  with_files(
    [
      (
        "2027/rev2/paper.tex",
        [
          `\documentclass{amsart}`,
          `\begin{document}`,
          `\input{sections/intro}`,
          `\input{appendix/proofs}`,
          `\end{document}`,
        ],
      ),
      (
        "2027/rev2/sections/intro.tex",
        [
          `\begin{conjecture}\label{c}RH.\end{conjecture}`,
          `\begin{theorem}\label{t}Assume RH.\end{theorem}`,
          `\begin{corollary}Evident.\end{corollary}`,
          `\begin{lemma}\label{lem/a}A bound.\end{lemma}`,
        ],
      ),
      (
        "2027/rev2/appendix/proofs.tex",
        [
          `\begin{proof}[Proof of Theorem \ref{t}]`,
          `By \ref{c}`,
          `and \ref{lem/a}.\end{proof}`,
          `\begin{proof}[Proof of Lemma \ref{lem/a}]`,
          `As needed in \ref{t}.\end{proof}`,
        ],
      ),
    ],
    scene,
  )
}

test "--short leaves the folders out of findings, steps and names" with scenarios {
  with_filed_paper(() => {
    expect run_command("2027/rev2/paper.tex --short") == printed(1, [
      "intro.tex:2: circular argument: Theorem t depends on itself",
      "  proofs.tex:3: the proof of Theorem t cites Lemma lem/a",
      "  proofs.tex:5: the proof of Lemma lem/a cites Theorem t",
      "intro.tex:2: undeclared conjecture: Theorem t rests on Conjecture c",
      "  proofs.tex:2: the proof of Theorem t cites Conjecture c",
      "intro.tex:4: undeclared conjecture: Lemma lem/a rests on Conjecture c",
      "  proofs.tex:5: the proof of Lemma lem/a cites Theorem t",
      "  proofs.tex:2: the proof of Theorem t cites Conjecture c",
      "intro.tex:3: missing proof: Corollary at intro.tex:3 has no proof or credit",
      "4 statements, 2 proofs, 3 citations: 1 circular argument, 2 undeclared conjectures, "
        + "1 missing proof.",
    ])

    whole = run_command("2027/rev2/paper.tex --json").stdout
    expect run_command("2027/rev2/paper.tex --json --short").stdout
      == whole.replace("2027/rev2/sections/", "").replace("2027/rev2/appendix/", "")
  })
}

test "--short keeps the order of source problems, and what the author wrote" with scenarios {
  with_files(
    [
      (
        "2027/rev2/paper.tex",
        [
          `\begin{document}`,
          `\input{appendix/tools}`,
          `\input{sections/intro}`,
          `\input{sections/gone}`,
          `\end{document}`,
        ],
      ),
      (
        "2027/rev2/appendix/tools.tex",
        [`\begin{lemma}\label{a}A bound.\end{lemma}`, `\begin{proof}By \ref{old/b}.\end{proof}`],
      ),
      ("2027/rev2/sections/intro.tex", [`\begin{lemma}[\cite{x}]\label{a}Known.\end{lemma}`]),
    ],
    () => {
      expect run_command("2027/rev2/paper.tex --short") == printed(2, [
        `tools.tex:2: source problem: a proof refers to the label "old/b", which isn't defined`,
        `paper.tex:4: source problem: can't include "sections/gone": no such file`,
        "intro.tex:1: source problem: the label a is also defined at tools.tex:1",
        "2 statements, 1 proof, 0 citations: 3 source problems.",
        "Part of the paper couldn't be read, so these findings may be wrong.",
      ])

      expect run_command("2027/rev2/paper.tex --short --json").stdout
        .contains(`"the label a is also defined at tools.tex:1","at":{"file":"intro.tex","line":1}`)
    },
  )
}

test "--short leaves the folders in messages on standard error" with scenarios {
  with_filed_paper(() => {
    write_file("2027/decisions.txt", `accept {intro.tex:1} evident` + "\n" + `credit {intro.tex:2}`)
    expect run_command("2027/rev2/paper.tex --short --decisions 2027/decisions.txt")
      == CommandResult {
        exit_code: 2,
        stderr: "proofmap: 2027/decisions.txt:2: a decision needs a reason\n",
      }

    expect run_command("2027/x --short")
      == CommandResult { exit_code: 2, stderr: "proofmap: \"2027/x\": no such file or folder\n" }
  })
}

test "--short maps decisions by short places, and keeps their reasons whole" with scenarios {
  decided = [
    `ignore {lem/a} {t} a forward remark`,
    `declare {t} {c} see letters/first.txt:4`,
    `accept {intro.tex:3} evident`,
    `link {intro.tex:3} {t} it follows from it`,
  ]

  with_filed_paper(() => {
    write_file("2027/decisions.txt", decided.join("\n"))
    expect run_command("2027/rev2/paper.tex --short --map --decisions 2027/decisions.txt")
      == printed(1, [
        "intro.tex:1: Conjecture c",
        "intro.tex:2: Theorem t, proved at proofs.tex:1",
        "  proofs.tex:2: cites Conjecture c",
        "  proofs.tex:3: cites Lemma lem/a",
        "  decisions.txt:2: declare Conjecture c: see letters/first.txt:4",
        "intro.tex:3: Corollary at intro.tex:3",
        "  decisions.txt:3: accept: evident",
        "  decisions.txt:4: link Theorem t: it follows from it",
        "intro.tex:4: Lemma lem/a, proved at proofs.tex:4",
        "  decisions.txt:1: ignore Theorem t: a forward remark",
        "",
        "intro.tex:3: undeclared conjecture: Corollary at intro.tex:3 rests on Conjecture c",
        "  decisions.txt:4: the editor links Corollary at intro.tex:3 to Theorem t",
        "  proofs.tex:2: the proof of Theorem t cites Conjecture c",
        "4 statements, 2 proofs, 3 citations, 4 decisions: 1 undeclared conjecture.",
      ])
  })
}

const with_filed_decisions = "2027/rev2/paper.tex --decisions 2027/decisions.txt"

fn with_two_corollaries(decided: [Str], scene: fn()) {
  with_files(
    [
      (
        "2027/rev2/paper.tex",
        [
          `\begin{document}`,
          `\begin{lemma}\label{a}A bound.\end{lemma}`,
          `\begin{proof}Clear.\end{proof}`,
          `\input{sections/intro}`,
          `\end{document}`,
        ],
      ),
      (
        "2027/rev2/sections/intro.tex",
        [`\begin{corollary}Evident.\end{corollary}`, `\begin{corollary}Known.\end{corollary}`],
      ),
      ("2027/decisions.txt", decided),
    ],
    scene,
  )
}

test "a full place is always a name, and a short one only with --short" with scenarios {
  decided = [
    `accept {2027/rev2/sections/intro.tex:1} evident`,
    `accept {intro.tex:1} evident`,
    `credit {2027/rev1/sections/intro.tex:2} Gauss`,
    `credit {intro.tex:2} Gauss`,
  ]

  with_two_corollaries(decided, () => {
    expect run_command("{with_filed_decisions} --short") == printed(1, [
      "decisions.txt:2: stale decision: it repeats line 1",
      "decisions.txt:3: stale decision: no statement is called 2027/rev1/sections/intro.tex:2",
      "3 statements, 1 proof, 0 citations, 2 decisions: 2 stale decisions.",
    ])

    expect run_command(with_filed_decisions) == printed(1, [
      "2027/rev2/sections/intro.tex:2: missing proof: "
        + "Corollary at 2027/rev2/sections/intro.tex:2 has no proof or credit",
      "2027/decisions.txt:2: stale decision: no statement is called intro.tex:1",
      "2027/decisions.txt:3: stale decision: no statement is called 2027/rev1/sections/intro.tex:2",
      "2027/decisions.txt:4: stale decision: no statement is called intro.tex:2",
      "3 statements, 1 proof, 0 citations, 1 decision: 1 missing proof, 3 stale decisions.",
    ])
  })
}

test "--short shortens each file in the JSON" with scenarios {
  decided = [
    `accept {intro.tex:1} evident`,
    `link {intro.tex:1} {a} from the bound`,
    `credit {intro.tex:2} Gauss`,
  ]

  expected = [
    `{"verdict":"sound","statements":[`,
    `{"id":0,"heading":"Lemma","label":"a","role":"result","at":{"file":"paper.tex","line":2},`,
    `"is_credited":false,"proofs":[{"file":"paper.tex","line":3}]},`,
    `{"id":1,"heading":"Corollary","role":"result","at":{"file":"intro.tex","line":1},`,
    `"is_credited":false,"proofs":[]},`,
    `{"id":2,"heading":"Corollary","role":"result","at":{"file":"intro.tex","line":2},`,
    `"is_credited":true,"proofs":[]}],`,
    `"citations":[{"from":1,"to":0,"at":{"file":"decisions.txt","line":2}}],`,
    `"cycles":[],"undeclared_conjectures":[],"missing_proofs":[],"source_problems":[],"decisions":[`,
    `{"at":{"file":"decisions.txt","line":1},"kind":"accept","reason":"evident","statement":1},`,
    `{"at":{"file":"decisions.txt","line":2},"kind":"link","reason":"from the bound",`,
    `"statement":1,"target":0},`,
    `{"at":{"file":"decisions.txt","line":3},"kind":"credit","reason":"Gauss","statement":2}]}`,
  ]

  with_two_corollaries(decided, () => {
    expect run_command("{with_filed_decisions} --json --short") == printed(0, [expected.join("")])
  })
}

test "a place names whatever is there now, in the next revision's folder too" with scenarios {
  with_two_corollaries([`accept {intro.tex:1} evident`], () => {
    write_file("2027/intro.tex", `\begin{theorem}Another result.\end{theorem}`)
    expect run_command("2027/intro.tex --decisions 2027/decisions.txt --short")
      == printed(0, ["1 statement, 0 proofs, 0 citations, 1 decision: nothing to report."])
  })
}

// Two files are called proofs.tex, and their lines have the same kinds of thing.
fn with_namesakes(decided: [Str], scene: fn()) {
  bare = `\begin{corollary}\end{corollary}`
  with_files(
    [
      ("2027/rev2/paper.tex", [`\input{ch1/proofs}\input{ch2/proofs}`, stated("conjecture", "c")]),
      ("2027/rev2/ch1/proofs.tex", [stated("lemma", "a") + proved(`\ref{b}`), bare]),
      ("2027/rev2/ch2/proofs.tex", [stated("lemma", "b") + proved(`\ref{a}`), bare]),
      ("2027/decisions.txt", decided),
    ],
    scene,
  )
}

test "--short gives the exact file of each step, even if two files have one name" with scenarios {
  with_namesakes([`accept {proofs.tex:2} which?`, `accept {ch2/proofs.tex:2} evident`], () => {
    expect run_command("{with_filed_decisions} --short") == printed(1, [
      "ch1/proofs.tex:1: circular argument: Lemma a depends on itself",
      "  ch1/proofs.tex:1: the proof of Lemma a cites Lemma b",
      "  ch2/proofs.tex:1: the proof of Lemma b cites Lemma a",
      "ch1/proofs.tex:2: missing proof: Corollary at ch1/proofs.tex:2 has no proof or credit",
      "decisions.txt:1: stale decision: no statement is called proofs.tex:2",
      "5 statements, 2 proofs, 2 citations, 1 decision: 1 circular argument, 1 missing proof, "
        + "1 stale decision.",
    ])

    expect run_command("{with_filed_decisions} --short --json").stdout.contains(
      `"cycles":[[{"from":0,"to":2,"at":{"file":"ch1/proofs.tex","line":1}},`
        + `{"from":2,"to":0,"at":{"file":"ch2/proofs.tex","line":1}}]]`
    )
  })
}

test "files with one name keep their folders even with no step in them" with scenarios {
  with_namesakes([`ignore {a} {b} a remark`, `accept {ch2/proofs.tex:2} evident`], () => {
    expect run_command("{with_filed_decisions} --short") == printed(1, [
      "ch1/proofs.tex:2: missing proof: Corollary at ch1/proofs.tex:2 has no proof or credit",
      "5 statements, 2 proofs, 1 citation, 2 decisions: 1 missing proof.",
    ])
  })
}

test "--short tells two files of one name apart, and a decision can copy either place"
    with scenarios {
  files: [(Str, [Str])] = [
    (
      "rev2/paper.tex",
      [
        `\documentclass{amsart}` + usual_kinds,
        "",
        `\begin{document}`,
        `\input{proofs}`,
        `\input{ch2/proofs}`,
        `\end{document}`,
      ],
    ),
    (
      "rev2/proofs.tex",
      [
        `\begin{corollary}A.\end{corollary}`,
        `\begin{lemma}\label{a}X.\end{lemma}\begin{proof}Easy.\end{proof}`,
      ],
    ),
    (
      "rev2/ch2/proofs.tex",
      [
        `\begin{corollary}B.\end{corollary}`,
        `\begin{lemma}\label{a}X.\end{lemma}\begin{proof}Easy.\end{proof}`,
      ],
    ),
    ("d.txt", [`accept {proofs.tex:1} evident`]),
  ]

  with_files(files, () => {
    expect run_command("rev2/paper.tex --short --decisions d.txt") == printed(1, [
      "ch2/proofs.tex:1: missing proof: Corollary at ch2/proofs.tex:1 has no proof or credit",
      "ch2/proofs.tex:2: source problem: the label a is also defined at proofs.tex:2",
      "4 statements, 2 proofs, 0 citations, 1 decision: 1 missing proof, 1 source problem.",
    ])
  })
}

test "a step is told apart from a file with only text in it, and from the decisions"
    with scenarios {
  with_files(
    [
      (
        "2027/rev2/paper.tex",
        [
          `\input{notes/paper}\input{notes/decisions.txt}`,
          stated("conjecture", "c"),
          stated("lemma", "a", `Assume \ref{c}.`) + proved(`\ref{c}`),
          stated("lemma", "b") + proved("By Lemma 2."),
        ],
      ),
      ("2027/rev2/notes/paper.tex", ["Text."]),
      ("2027/rev2/notes/decisions.txt", ["Text."]),
      ("2027/decisions.txt", [`link {b} {a} typed as Lemma 2`]),
    ],
    () => {
      expect run_command("{with_filed_decisions} --short") == printed(1, [
        "paper.tex:4: undeclared conjecture: Lemma b rests on Conjecture c",
        "  ../decisions.txt:1: the editor links Lemma b to Lemma a",
        "  paper.tex:3: the proof of Lemma a cites Conjecture c",
        "3 statements, 2 proofs, 2 citations, 1 decision: 1 undeclared conjecture.",
      ])
    },
  )
}

type Part = x | y

type Folders = List<Part> where it.size <= 2

type Layout = List<(Folders, Part)> where it.size <= 5

// Writes a paper whose files each have an unproved lemma on line 1, and returns how many they are.
fn write_layout(folder: Str, layout: Layout) -> Int {
  var names = Set.of([copy "x.tex"])
  for (folders, name) in layout {
    names.add((folders + [name]).map(part => copy part.name).join("/") + ".tex")
  }

  lemma = `\begin{lemma}\end{lemma}`
  for name in names { write_file(folder + name, lemma) }
  inputs = names.keys()[1..].map(name => "\\input\{{name}}")
  write_file(folder + "x.tex", lemma + inputs.join(""))
  names.size
}

test "short places differ, name their own statements, and don't depend on the paper's folder" (
  layout: Layout,
) with scenarios {
  with_files([], () => {
    count = write_layout("", layout)
    findings = run_command("x.tex --short").stdout.lines()[..count].map(line => copy line)
    places = findings.map(line => copy line.cut_text(": ").0)
    expect Set.of(places).size == count

    // A folder called x makes some full places look like the short places of other files.
    for folder in ["2027/rev2/", "x/"] {
      _ = write_layout(folder, layout)
      for at, place in places {
        write_file("d.txt", "accept \{{place}} evident")
        left = run_command("./{folder}x.tex --short --decisions d.txt").stdout.lines()
        expect left[..left.size - 1].join("\n") == (findings[..at] + findings[at + 1..]).join("\n")
      }
    }
  })
}

test "a decision's file is told apart from an included file of its name" with scenarios {
  lines = [
    `\documentclass{amsart}` + usual_kinds,
    "",
    `\begin{document}`,
    `\begin{lemma}\label{a}X.\end{lemma}\begin{proof}Easy.\end{proof}`,
    `\input{notes.txt}`,
    `\end{document}`,
  ]

  notes = [`\begin{lemma}\label{b}X.\end{lemma}\begin{proof}By \ref{a}.\end{proof}`]
  decided = [`link {a} {b} typed as a number`]
  with_files([("rev2/paper.tex", lines), ("rev2/notes.txt", notes), ("notes.txt", decided)], () => {
    expect run_command("rev2/paper.tex --short --decisions notes.txt") == printed(1, [
      "paper.tex:4: circular argument: Lemma a depends on itself",
      "  ../notes.txt:1: the editor links Lemma a to Lemma b",
      "  notes.txt:1: the proof of Lemma b cites Lemma a",
      "2 statements, 2 proofs, 2 citations, 1 decision: 1 circular argument.",
    ])
  })
}

test "a file of decisions is told apart even if it has none in it" with scenarios {
  with_files(
    [("rev2/a.tex", [`\input{x/d.txt}`]), ("rev2/x/d.txt", [stated("lemma", "a")])],
    () => {
      write_file("d.txt", "")
      expect run_command("rev2/a.tex --short").stdout.starts_with("d.txt:1: missing proof")
      expect run_command("rev2/a.tex --short --decisions d.txt").stdout
        .starts_with("x/d.txt:1: missing proof")
    },
  )
}
