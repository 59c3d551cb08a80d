// Finding a paper's files, and noticing those that can't be read or aren't LaTeX.
import server/scenarios { CommandResult, run_command }
import ../helpers { proved, stated }
import ../main { printed, with_files }

test "a chain gives the file of each step, as a path from where the user is" with scenarios {
  files = [
    ("work/paper/main.tex", `\input{parts/intro} \input{../appendix}`.bytes),
    (
      "work/paper/parts/intro.tex",
      "{stated("lemma", "a")}\n{stated("lemma", "b")}\n{proved(`\ref{a}`)}".bytes,
    ),
    ("work/appendix.tex", `\begin{proof}[Proof of \ref{a}] \ref{b} \end{proof}`.bytes),
  ]

  scenarios.run(main.main, autostart: false, files: files, () => {
    expect run_command("work/paper/main.tex --root work") == printed(1, [
      "work/paper/parts/intro.tex:1: circular argument: Lemma a depends on itself",
      "  work/paper/../appendix.tex:1: the proof of Lemma a cites Lemma b",
      "  work/paper/parts/intro.tex:3: the proof of Lemma b cites Lemma a",
      "2 statements, 2 proofs, 2 citations: 1 circular argument.",
    ])

    confined = run_command("work/paper/main.tex")
    expect confined.exit_code == 2 and confined.stdout.contains("outside the paper's folder")
    expect run_command("work/appendix.tex --root work/paper").stderr.contains("isn't inside --root")
  })
}

test "a paper that can't be read in full exits with 2" with scenarios {
  with_files([("a.tex", [stated("lemma", "a"), `\begin{proof} x`])], () => {
    expect run_command("a.tex") == printed(2, [
      `a.tex:2: source problem: \begin{proof} is never closed`,
      "1 statement, 1 proof, 0 citations: 1 source problem.",
      "Part of the paper couldn't be read, so these findings may be wrong.",
    ])
    expect run_command("x")
      == CommandResult { exit_code: 2, stderr: "proofmap: \"x\": no such file or folder\n" }
    expect run_command("").exit_code == 2
  })
}

test "a paper may end with \\enddocument" with scenarios {
  with_files(
    [("a.tex", [`\begin{document}`, stated("lemma", "a"), proved("Easy."), `\enddocument`])],
    () => {
      expect run_command("a.tex")
        == printed(0, ["1 statement, 1 proof, 0 citations: nothing to report."])
    },
  )
}

fn in_utf16(ascii: Str, is_big_endian: Bool) -> List<u8> {
  ascii.bytes.flat_map(byte => if is_big_endian {
    concat([[0], [byte]])
  } else {
    concat([[byte], [0]])
  })
}

test "a PDF, an archive or a file in UTF-16 is never sound, given or included" with scenarios {
  lemma = stated("lemma", "a")
  (contents, format): (List<u8>, Str) = each(
    (copy "%PDF-1.4\n1 0 obj\n<< /Type /Catalog >>\nendobj\n".bytes, "a PDF"),
    (concat([[0x1f, 0x8b, 8, 0], lemma]), "binary, or in UTF-16"),
    (concat([[0xff, 0xfe], in_utf16(lemma, false)]), "in UTF-16 or UTF-32"),
    (concat([[0xfe, 0xff], in_utf16(lemma, true)]), "in UTF-16 or UTF-32"),
    (in_utf16(lemma, false), "binary, or in UTF-16"),
  )

  files: List<(Str, [u8])> = [("a.tex", `\input{b}`.bytes), ("b.tex", contents)]
  scenarios.run(main.main, autostart: false, files: files, () => {
    for paper in ["a.tex", "b.tex"] {
      expect run_command(paper) == printed(2, [
        "b.tex:1: source problem: this file is {format}, and not LaTeX in UTF-8 or Latin-1",
        "0 statements, 0 proofs, 0 citations: 1 source problem.",
        "Part of the paper couldn't be read, so these findings may be wrong.",
      ])
    }
  })
}

test "a paper that only wraps a PDF is never sound" with scenarios {
  with_files([("a.tex", [`\begin{document}\includepdf[pages=-]{b.pdf}\end{document}`])], () => {
    expect run_command("a.tex") == printed(2, [
      `a.tex:1: source problem: can't include "b.pdf": a PDF's pages can't be checked`,
      "0 statements, 0 proofs, 0 citations: 1 source problem.",
      "Part of the paper couldn't be read, so these findings may be wrong.",
    ])
  })
}

test "a file with no sign of a paper in it is never sound" with scenarios {
  text = each("", "<p>Lemma 1.</p>", `{\rtf1\ansi Lemma 1.}`, `\newtheorem{lemma}{Lemma}`)
  with_files([("a.tex", [text])], () => {
    expect run_command("a.tex") == printed(2, [
      `a.tex:1: source problem: this isn't a LaTeX paper: it has no \begin{document}, section, `
        + "statement or proof",
      "0 statements, 0 proofs, 0 citations: 1 source problem.",
      "Part of the paper couldn't be read, so these findings may be wrong.",
    ])
  })
}

test "a paper that states no results is sound" with scenarios {
  with_files(
    [("a.tex", [each(`\begin{document} A survey. \end{document}`, `\section{A survey}`)])],
    () => {
      expect run_command("a.tex")
        == printed(0, ["0 statements, 0 proofs, 0 citations: nothing to report."])
    },
  )
}

test "a byte-order mark, Latin-1 or a comment about PDF is no obstacle" with scenarios {
  start: List<u8> =
    each(concat([[0xef, 0xbb, 0xbf]]), concat([[0xe9]]), concat(["%PDF-friendly\n"]))
  contents = concat([start, stated("lemma", "a"), proved("Clear.")])
  scenarios.run(main.main, autostart: false, files: [("a.tex", contents[..])], () => {
    expect run_command("a.tex")
      == printed(0, ["1 statement, 1 proof, 0 citations: nothing to report."])
  })
}
