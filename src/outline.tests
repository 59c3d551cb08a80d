// Acknowledgements, and the section that they're in.
import ./helpers { citations, problems, proved, stated, titled_proof, unproved }

// Each way to write acknowledgements that hold this text.
fn thanks(text: Str) -> Text {
  name = each("acknowledgements", "Acknowledgement", "Acknowledgments", "acknowledgment", "acks")
  each(
    each(`\subsection*`, `\subsubsection`, `\paragraph`) + each(`{NAME}TEXT`, `{\bf NAME.}TEXT`),
    `\subsection{NAME}TEXT\paragraph{Funding}TEXT`,
    each(
      "",
      `\newenvironment{NAME}{\small\textbf{Thanks.}}{\par}`,
      `\newenvironment{NAME}{\paragraph{Thanks}}{}`,
      `\NewEnviron{NAME}{\emph{Thanks. \BODY}}`,
    ) + `\begin{NAME}TEXT\end{NAME}`,
  )
    .replace("NAME", name)
    .replace("TEXT", text)
}

test "a proof section cites the same with acknowledgements as without, and is as empty" {
  statements = stated("lemma", "a") + stated("lemma", "b") + stated("theorem", "t")
  (before, after) = each(
    ("", ""),
    (`By \ref{a}.`, ""),
    ("", `\subsection{The last step} By \ref{a}.`),
    ("", `\subparagraph{Next}` + titled_proof(`of \ref{a}`, `\ref{t}`)),
  )

  [plain, thanked] = ["", thanks(` For \ref{b} and \ref{x}.`)[..]].map(text => {
    [statements, `\section{Proof of \ref{t}}` + before + text + after]
  }) else panic("there are two")

  expect citations(thanked) == citations(plain) and unproved(thanked) == unproved(plain)
  expect problems(thanked) == []
}

test "what isn't acknowledgements stays a part of the proof" {
  text = each(
    `\section{Proof of \ref{t}}` + each(`\begin{acks}x\end{acks}`, `\paragraph{Acks are sent}`),
    `\section{Acknowledgements} x \subsection{Proof of \ref{t}}`,
  )

  statements = stated("lemma", "a") + stated("theorem", "t")
  expect citations([statements, text + ` By \ref{a}.`]) == ["t>a@2"]
  expect citations([statements, proved(`\begin{acks}\ref{a}\end{acks}`)]) == ["t>a@2"]
}

test "a heading in the environment ends with it, unless that heading says acknowledgements" {
  (heading, cited): (Str, List<Text>) = each(("Funding", ["t>a@2"]), ("Acknowledgements", []))
  text = `\section{Proof of \ref{t}}\begin{acks}\paragraph{NAME} \ref{b}\end{acks} By \ref{a}.`
  statements = stated("lemma", "a") + stated("lemma", "b") + stated("theorem", "t")
  expect citations([statements, text.replace("NAME", heading)]) == cited
}
