#!/bin/sh
# Tests the output and exit codes of the built program, $PROGRAM. It runs in an empty folder.
set -eu

# Runs a command, saves what it prints in the files out and err, and checks its exit code.
expect_exit() {
  expected_code=$1
  shift
  code=0
  "$@" > out 2> err || code=$?
  if [ "$code" != "$expected_code" ]; then
    echo "$*: expected exit code $expected_code, but got $code: $(cat err)"
    exit 1
  fi
}

expect_text() {
  grep -qF -- "$2" "$1" || { echo "expected '$2' in $1, but got: $(cat "$1")"; exit 1; }
}

printf '%s\n' '\begin{lemma}\label{a}\end{lemma}' > in.tex
expect_exit 1 "$PROGRAM" in.tex
expect_text out 'in.tex:1: missing proof: Lemma a'

expect_exit 2 "$PROGRAM" missing
expect_text err 'no such file or folder'

printf '\377\376\\\000b\000' > wide.tex
expect_exit 2 "$PROGRAM" wide.tex --json
expect_text out '"verdict":"incomplete"'

# A paper that comes with no folder is refused, since its class and its other files would be missed.
for command in \
  'cat in.tex | "$PROGRAM" /dev/stdin' \
  'cat in.tex | "$PROGRAM" /dev/fd/0 --root .' \
  '"$PROGRAM" /dev/stdin < in.tex'
do
  expect_exit 2 sh -c "$command"
  expect_text err 'a pipe'
done

# A pipe that has a name in a folder is read.
ln -s /dev/stdin piped.tex
expect_exit 1 sh -c 'cat in.tex | "$PROGRAM" piped.tex'
expect_text out 'piped.tex:1: missing proof: Lemma a'

printf '%s\n' '\input{in}' > outer.tex
expect_exit 1 "$PROGRAM" outer.tex --root /
expect_text out 'in.tex:1: missing proof: Lemma a'

# Even then, no device is read.
printf '\\input{%sdev/zero}\n' "$(pwd -P | sed 's|/[^/]*|../|g')" > device.tex
expect_exit 2 "$PROGRAM" device.tex --root /
expect_text out 'into /dev or /proc'

# The system's reason for a failed read has a path in it, which --short leaves out.
mkdir -p 2027/rev2/parts
ln -s loop.tex 2027/rev2/parts/loop.tex
printf '%s\n' '\input{parts/loop}' > 2027/rev2/paper.tex
expect_exit 2 "$PROGRAM" 2027/rev2/paper.tex
expect_text out 'include "parts/loop": 2027/rev2: the path or the operation is invalid'
expect_exit 2 "$PROGRAM" 2027/rev2/paper.tex --short
expect_text out 'include "parts/loop": the path or the operation is invalid'

# Decisions may come from a pipe, unlike the paper, but not from a folder.
expect_exit 0 sh -c 'echo "accept {a} evident" | "$PROGRAM" in.tex --decisions /dev/stdin'
expect_text out '1 decision: nothing to report'
expect_exit 2 "$PROGRAM" in.tex --decisions .
test ! -s out

# A bad line is named as FILE:LINE, with no quotes in between.
printf '\n%s\n' 'accept {a}' > 'round 2.txt'
expect_exit 2 "$PROGRAM" in.tex --decisions 'round 2.txt'
expect_text err 'round 2.txt:2: '

# A report that was lost mustn't look like a verdict.
if [ -w /dev/full ]; then
  expect_exit 3 sh -c '"$PROGRAM" in.tex > /dev/full'
  expect_text err 'the output is incomplete'
fi

expect_exit 0 "$PROGRAM" --help
expect_text out usage
