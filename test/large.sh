#!/bin/sh
# Checks a book of 20,000 lemmas in 100 files, about 12 MB, in which each proof cites the lemma
# before it. The first proof cites the last lemma, so there's one cycle through them all.
set -eu

awk 'BEGIN {
  filler = "Let $x \\in \\R$ be given, and choose $\\varepsilon > 0$ so small that $|f(x)| < 1$.\n"
  print "\\newcommand{\\R}{\\mathbb{R}}\\newcommand{\\lemref}[1]{Lemma~\\ref{l#1}}" > "book.tex"
  for (n = 0; n < 20000; n++) {
    file = "part" int(n / 200) ".tex"
    if (n % 200 == 0) print "\\section{Part}\\input{" file "}" > "book.tex"
    print "\\begin{lemma}\\label{l" n "}\n" filler "\\end{lemma}" > file
    print "\\begin{proof}\n" filler filler filler filler filler > file
    print "By \\lemref{" (n + 19999) % 20000 "}.\\end{proof}" > file
    if (n % 200 == 199) close(file)
  }
}'

code=0
"$PROGRAM" book.tex > out || code=$?
test "$code" = 1
test "$(sed -n 2p out)" = '  part0.tex:11: the proof of Lemma l0 cites Lemma l19999'
test "$(sed -n 3p out)" = '  part99.tex:2200: the proof of Lemma l19999 cites Lemma l19998'
test "$(tail -n 1 out)" = '20,000 statements, 20,000 proofs, 20,000 citations: 1 circular argument.'
test "$(wc -l < out)" -eq 20002

# An editor breaks the cycle and links its end to a conjecture, which every lemma then has to declare.
# The chains of all those lemmas would have 200 million steps, so they mustn't be built.
printf '%s\n' '\begin{conjecture}\label{c}\end{conjecture}' >> book.tex
awk 'BEGIN {
  for (n = 0; n < 20000; n++) print "declare {l" n "} {c} in words"
  for (n = 2; n < 20000; n++) print "link {l" n "} {l" n - 2 "} typed as a number"
  print "ignore {l0} {l19999} a forward remark"
  print "link {l0} {c} the assumption"
}' > decisions.txt

"$PROGRAM" book.tex --decisions decisions.txt --map > out
test "$(tail -n 1 out)" = \
  '20,001 statements, 20,000 proofs, 39,998 citations, 40,000 decisions: nothing to report.'
test "$(grep -c '^  decisions.txt:' out)" -eq 40000

# With --short, in a folder, and with every part called part.tex. The cycle goes through them all, so
# each keeps its own folder.
for n in $(seq 0 99); do
  mkdir -p "2027/rev2/ch$n"
  mv "part$n.tex" "2027/rev2/ch$n/part.tex"
done
sed 's|{part\([0-9]*\).tex}|{ch\1/part}|' book.tex > 2027/rev2/book.tex

code=0
"$PROGRAM" 2027/rev2/book.tex --short > out || code=$?
test "$code" = 1
test "$(sed -n 3p out)" = '  ch99/part.tex:2200: the proof of Lemma l19999 cites Lemma l19998'
test "$(wc -l < out)" -eq 20002

# The decisions leave no chain, and the parts still keep their folders.
"$PROGRAM" 2027/rev2/book.tex --short --decisions ./decisions.txt --map > out
test "$(grep -c '^  decisions.txt:' out)" -eq 40000
test "$(grep -c '^ch[0-9]*/part.tex:' out)" -eq 20000
test "$(grep -c rev2 out)" -eq 0
