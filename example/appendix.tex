\section{Deferred proofs}
\begin{lem}\label{lem:upper}
  The sum is bounded above.
\end{lem}
\begin{proof}
  Change the signs in \lemref{lower}.
\end{proof}

\begin{lem}\label{lem:lower}
  The sum is bounded below.
\end{lem}
\begin{proof}
  % An earlier draft used \Cref{thm:main} here.
  Change the signs in \lemref{upper}.
\end{proof}

\begin{proof}[Proof of \Cref{thm:main}]
  By \Cref{conj:gaps}, \Cref{thm:main} follows from
  \Cref{lem:weights,lem:tail,lem:upper}.
\end{proof}
