\documentclass{amsart}
\usepackage{cleveref}
\newtheorem{thm}{Theorem}[section]
\newtheorem{lem}[thm]{Lemma}
\newtheorem{cor}[thm]{Corollary}
\newtheorem{conj}[thm]{Conjecture}
\newcommand{\lemref}[1]{Lemma~\ref{lem:#1}}

\begin{document}
\section{Results}
\begin{conj}\label{conj:gaps}
  Every gap is small.
\end{conj}

\begin{thm}\label{thm:main}
  Assume \Cref{conj:gaps}. Then every sieve converges.
\end{thm}

\begin{cor}\label{cor:primes}
  The prime sieve converges.
\end{cor}
\begin{proof}
  This is a special case of \Cref{thm:main}.
\end{proof}

\begin{lem}[{\cite[Lemma 3]{selberg}}]\label{lem:weights}
  The weights are positive.
\end{lem}

\begin{lem}\label{lem:tail}
  The tail is negligible.
\end{lem}

\appendix
\input{appendix}
\end{document}
