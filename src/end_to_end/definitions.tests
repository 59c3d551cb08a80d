// A paper's macros, switches, environments and class.
import server/scenarios { run_command, write_file }
import ../helpers { proved, stated }
import ../main { printed, usual_kinds, with_files }

test "a local setting hides no later reference" with scenarios {
  lines = [
    `\documentclass{amsart}`,
    `\newif\iffull\fulltrue`,
    `\newcommand{\lem}[1]{Lemma~\ref{#1}}`,
    `\begin{document}`,
    `{\fullfalse A short summary.}`,
    `\begin{lemma}\label{a} One.\end{lemma}`,
    `\begin{proof} \iffull By \lem{b}.\fi`,
    `\renewcommand{\lem}[1]{x} That is all.\end{proof}`,
    `\begin{lemma}\label{b} Two.\end{lemma}`,
    `\begin{proof} By \lem{a}.\end{proof}`,
    `\end{document}`,
  ]

  with_files([("a.tex", lines)], () => {
    expect run_command("a.tex") == printed(1, [
      "a.tex:6: circular argument: Lemma a depends on itself",
      "  a.tex:7: the proof of Lemma a cites Lemma b",
      "  a.tex:10: the proof of Lemma b cites Lemma a",
      "2 statements, 2 proofs, 2 citations: 1 circular argument.",
    ])
  })
}

test "a fallback for a standard reference command hides no cycle" with scenarios {
  lines = [
    `\documentclass{amsart}` + usual_kinds,
    `\usepackage{hyperref,cleveref}`,
    `\ifdefined\hyperref\else\newcommand{\hyperref}[2][]{#2}\fi`,
    `\makeatletter\@ifpackageloaded{cleveref}{}{\newcommand{\cref}[1]{\ref{#1}}}\makeatother`,
    `\begin{document}`,
    `\begin{lemma}\label{a}A.\end{lemma}\begin{proof}Easy. By \hyperref[b]{the next lemma}.\end{proof}`,
    `\begin{lemma}\label{b}B.\end{lemma}\begin{proof}By \ref{a}.\end{proof}`,
    `\begin{theorem}\label{t}X.\end{theorem}\begin{proof}By \cref{a,b}.\end{proof}`,
    `\end{document}`,
  ]

  with_files([("paper.tex", lines)], () => {
    expect run_command("paper.tex") == printed(1, [
      "paper.tex:6: circular argument: Lemma a depends on itself",
      "  paper.tex:6: the proof of Lemma a cites Lemma b",
      "  paper.tex:7: the proof of Lemma b cites Lemma a",
      "3 statements, 3 proofs, 4 citations: 1 circular argument.",
    ])
  })
}

test "the preamble of a figure or a subfile hides no later cycle" with scenarios {
  files: [(Str, [Str])] = [
    (
      "paper.tex",
      [
        `\documentclass{amsart}` + usual_kinds,
        `\usepackage{standalone,subfiles}\input{macros}\fulltrue`,
        `\begin{document}`,
        `\input{fig}`,
        `\subfile{intro}`,
        `\begin{lemma}\label{a}A.\end{lemma}\begin{proof}Easy. \iffull By \ref{b}.\fi\end{proof}`,
        `\begin{lemma}\label{b}B.\end{lemma}\begin{proof}By \lem{a}.\end{proof}`,
        `\end{document}`,
      ],
    ),
    ("macros.tex", [`\newif\iffull`, `\newcommand{\lem}[1]{Lemma~\ref{#1}}`]),
    (
      "fig.tex",
      [
        `\documentclass{standalone}`,
        `\input{macros}`,
        `\begin{document}`,
        "A figure.",
        `\end{document}`,
      ],
    ),
    (
      "intro.tex",
      [
        `\documentclass[paper]{subfiles}`,
        `\renewcommand{\lem}[1]{a lemma}`,
        `\begin{document}`,
        "An introduction.",
        `\end{document}`,
      ],
    ),
  ]

  with_files(files, () => {
    expect run_command("paper.tex") == printed(1, [
      "paper.tex:6: circular argument: Lemma a depends on itself",
      "  paper.tex:6: the proof of Lemma a cites Lemma b",
      "  paper.tex:7: the proof of Lemma b cites Lemma a",
      "2 statements, 2 proofs, 2 citations: 1 circular argument.",
    ])
  })
}

test "a passage is read if its switch has it printed, and skipped if not" with scenarios {
  lines = [
    `\documentclass{amsart}` + usual_kinds,
    `\usepackage{verbatim}\newif\iffull\fulltrue\newif\ifdraft\draftfalse`,
    `\newenvironment{full}{\iffull\else\expandafter\comment\fi}{\iffull\else\expandafter\endcomment\fi}`,
    `\newenvironment{draft}{\ifdraft\else\expandafter\comment\fi}{\ifdraft\else\expandafter\endcomment\fi}`,
    `\begin{document}`,
    `\begin{lemma}\label{a}A.\end{lemma}\begin{proof}Easy. \begin{full}By \ref{b}.\end{full}\end{proof}`,
    `\begin{lemma}\label{b}B.\end{lemma}\begin{proof}By \ref{a}.\end{proof}`,
    `\begin{full}`,
    `\begin{lemma}\label{c}X.\end{lemma}`,
    `\end{full}`,
    `\begin{draft}`,
    `\begin{lemma}\label{d}X.\end{lemma}`,
    `\end{draft}`,
    `\end{document}`,
  ]

  with_files([("paper.tex", lines)], () => {
    expect run_command("paper.tex") == printed(1, [
      "paper.tex:6: circular argument: Lemma a depends on itself",
      "  paper.tex:6: the proof of Lemma a cites Lemma b",
      "  paper.tex:7: the proof of Lemma b cites Lemma a",
      "paper.tex:9: missing proof: Lemma c has no proof or credit",
      "3 statements, 2 proofs, 2 citations: 1 circular argument, 1 missing proof.",
    ])
  })
}

test "boxed theorems and environments from NewEnviron are read" with scenarios {
  lines = [
    `\documentclass{amsart}`,
    `\newtcbtheorem[number within=section]{boxed}{Theorem}{colback=white}{th}`,
    `\NewEnviron{keyfact}{\begin{lemma}\BODY\end{lemma}}`,
    `\NewEnviron{details}{\begin{proof}\BODY\end{proof}}`,
    `\begin{document}`,
    `\begin{boxed}{Growth}{a} It grows.\end{boxed}`,
    `\begin{keyfact}\label{b} It is positive.\end{keyfact}`,
    `\begin{details} This is short.`,
    `It follows from Theorem~\ref{th:a}.`,
    `\end{details}`,
    `\begin{boxed}{Wiles \cite{w}}{f} There is no solution.\end{boxed}`,
    `\end{document}`,
  ]

  with_files([("a.tex", lines)], () => {
    expect run_command("a.tex --map") == printed(1, [
      "a.tex:6: Theorem th:a",
      "a.tex:7: Lemma b, proved at a.tex:8",
      "  a.tex:9: cites Theorem th:a",
      "a.tex:11: Theorem th:f, credited to another paper",
      "",
      "a.tex:6: missing proof: Theorem th:a has no proof or credit",
      "3 statements, 1 proof, 1 citation: 1 missing proof.",
    ])
  })
}

test "a journal's class beside the paper is read" with scenarios {
  lines = [
    `\documentclass[final]{jrnl}`,
    `\begin{document}`,
    `\begin{mainres}\label{a} The upper bound holds.\end{mainres}`,
    `\begin{mainres}\label{b} The lower bound holds.\end{mainres}`,
    `\begin{proof} By \thm{a}.\end{proof}`,
    `\section{Proof of \thm{a}}`,
    `By \thm{b}.`,
    `\end{document}`,
  ]

  class = [
    `\ProvidesClass{jrnl}`,
    `\LoadClass{article}`,
    `\def\section{\@startsection{section}{1}{\z@}{1ex}{1ex}{\bfseries}}`,
    `\newenvironment{proof}[1][Proof]{\par\textit{#1.}}{\par}`,
    `\newtheorem{mainres}{Theorem}`,
    `\newcommand{\thm}[1]{Theorem~\ref{#1}}`,
  ]

  with_files([("a.tex", lines)], () => {
    write_file("jrnl.cls", class.join("\n"))
    expect run_command("a.tex") == printed(1, [
      "a.tex:3: circular argument: Theorem a depends on itself",
      "  a.tex:7: the proof of Theorem a cites Theorem b",
      "  a.tex:5: the proof of Theorem b cites Theorem a",
      "2 statements, 2 proofs, 2 citations: 1 circular argument.",
    ])
  })
}

test "a class may make the percent sign an ordinary character for a while" with scenarios {
  with_files(
    [("a.tex", [`\documentclass{journal}`, stated("lemma", "a"), proved("Easy.")])],
    () => {
      write_file("journal.cls", "\{\\catcode`\\%=12 \\gdef\\pct\{%}}\n")
      expect run_command("a.tex")
        == printed(0, ["1 statement, 1 proof, 0 citations: nothing to report."])
    },
  )
}

test "a formula of commands is a proof, with a class that defines % and a bare end" with scenarios {
  files: [(Str, [Str])] = [
    (
      "paper.tex",
      [
        `\documentclass{journal}` + usual_kinds,
        "",
        `\begin{document}`,
        `\begin{lemma}\label{a}X.\end{lemma}\begin{proof}\begin{align}\alpha\le\beta\end{align}\end{proof}`,
        `\begin{theorem}\label{t}X.\end{theorem}\begin{proof}By \lem{a}.\end{proof}`,
        `\enddocument`,
      ],
    ),
    (
      "journal.cls",
      [
        "\{\\catcode`\\%=12 \\gdef\\pct\{%}}",
        `\newcommand{\lem}[1]{Lemma~\ref{#1}}`,
        `% \renewcommand{\lem}[1]{a lemma}`,
      ],
    ),
  ]

  with_files(files, () => {
    expect run_command("paper.tex")
      == printed(0, ["2 statements, 2 proofs, 1 citation: nothing to report."])
  })
}

test "an environment is skipped only while TeX is sure to skip it" with scenarios {
  lines = [
    `\documentclass{amsart}` + usual_kinds,
    `\usepackage{verbatim,etoolbox,environ,version}\newtoggle{full}`
      + `\excludeversion{old}\NewEnviron{gone}{}`
      + `\newenvironment{maybe}{\iftoggle{full}{}{\comment}}{\iftoggle{full}{}{\endcomment}}`,
    `\begin{document}`,
    `\begin{old}`,
    `\begin{lemma}\label{a}X.\end{lemma}`,
    `\end{old}`,
    `\begin{gone}`,
    `\begin{lemma}\label{b}X.\end{lemma}`,
    `\end{gone}`,
    `\begin{maybe}`,
    `\begin{lemma}\label{c}X.\end{lemma}`,
    `\end{maybe}`,
    `\includeversion{old}`,
    `\begin{old}`,
    `\begin{lemma}\label{d}X.\end{lemma}`,
    `\end{old}`,
    `\end{document}`,
  ]

  with_files([("paper.tex", lines)], () => {
    expect run_command("paper.tex") == printed(1, [
      "paper.tex:11: missing proof: Lemma c has no proof or credit",
      "paper.tex:15: missing proof: Lemma d has no proof or credit",
      "2 statements, 0 proofs, 0 citations: 2 missing proofs.",
    ])
  })
}

test "a definition that may or may not be made hides no reference" with scenarios {
  lines = [
    `\documentclass{amsart}` + usual_kinds,
    `\newcommand{\full}[1]{#1}\ifdefined\short\renewcommand{\full}[1]{}\fi`
      + `\ifdefined\cref\else\newcommand{\cref}[1]{Corollary \ref{cor:#1}}\fi`
      + `\newcommand{\lem}[1]{a lemma}\AtBeginDocument{\renewcommand{\lem}[1]{Lemma \ref{#1}}}`,
    `\begin{document}`,
    `\begin{lemma}\label{a}X.\end{lemma}\begin{proof}Easy.\end{proof}`,
    `\begin{lemma}\label{b}X.\end{lemma}\begin{proof}Easy.\end{proof}`,
    `\begin{corollary}\label{cor:c}X.\end{corollary}\begin{proof}Easy.\end{proof}`,
    `\begin{theorem}\label{t}X.\end{theorem}\begin{proof}`,
    `\full{By \ref{a}.}`,
    `By \lem{b}.`,
    `By \cref{c}.`,
    `\end{proof}`,
    `\end{document}`,
  ]

  with_files([("paper.tex", lines)], () => {
    expect run_command("paper.tex --map") == printed(0, [
      "paper.tex:4: Lemma a, proved at paper.tex:4",
      "paper.tex:5: Lemma b, proved at paper.tex:5",
      "paper.tex:6: Corollary cor:c, proved at paper.tex:6",
      "paper.tex:7: Theorem t, proved at paper.tex:7",
      "  paper.tex:8: cites Lemma a",
      "  paper.tex:9: cites Lemma b",
      "  paper.tex:10: cites Corollary cor:c",
      "",
      "4 statements, 4 proofs, 3 citations: nothing to report.",
    ])
  })
}

test "an included preamble is read under subpreambles, even from another folder" with scenarios {
  lines = [
    `\documentclass{amsart}` + usual_kinds,
    `\usepackage[subpreambles=true]{standalone}\usepackage{import}`,
    `\begin{document}`,
    `\begin{lemma}\label{a}X.\end{lemma}\begin{proof}By \ref{b}.\end{proof}`,
    `\subimport{../common/}{part}`,
    `\end{document}`,
  ]

  included = [
    `\documentclass{standalone}`,
    `\newcommand{\lem}[1]{Lemma \ref{#1}}`,
    `\begin{document}`,
    `\begin{lemma}\label{b}X.\end{lemma}\begin{proof}By \lem{a}.\end{proof}`,
    `\end{document}`,
  ]

  with_files([("job/paper/paper.tex", lines), ("job/common/part.tex", included)], () => {
    expect run_command("job/paper/paper.tex --root job") == printed(1, [
      "job/paper/paper.tex:4: circular argument: Lemma a depends on itself",
      "  job/paper/paper.tex:4: the proof of Lemma a cites Lemma b",
      "  job/paper/../common/part.tex:4: the proof of Lemma b cites Lemma a",
      "2 statements, 2 proofs, 2 citations: 1 circular argument.",
    ])
  })
}
