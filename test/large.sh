#!/bin/sh
# Runs each command on notes far longer, deeper and wider than a host would type.
set -eu

# Each run takes well under a second, unless its work grows faster than the notes.
whatif() { timeout 20 "$PROGRAM" "$@"; }

# The arguments are a file, how many steps its recap has, and the options that choose that recap.
try_recap() {
  file=$1
  steps=$2
  shift 2
  whatif recap "$file" "$@" > recap
  whatif check recap > out
  grep -q "^OK: $steps steps" out
}

# The arguments are a file, how many steps it has, and how many of them its answer needs.
try_commands() {
  whatif check "$1" > out
  grep -q "^OK: $2 steps" out
  whatif grid "$1" > out
  grep -q '^After line .*: answer' out
  try_recap "$1" "$3"
}

# The arguments are a file, the line of its mistake, and how the message begins.
try_refusal() {
  code=0
  whatif check "$1" 2> err || code=$?
  [ "$code" = 1 ]
  grep -q "^$1:$2: $3" err
}

# A chain of 100,000 deductions, with an abandoned guess after each.
awk 'BEGIN {
  print "grid\n . .\ns0: r1c1 != 0"
  for (i = 1; i < 100000; i++)
    printf "s%d: r1c1 != %d from s%d\ng%d: guess r1c2 = 1\n abandon\n", i, i, i - 1, i
  print "answer from s99999"
}' > long

# 2,000 nested guesses, each ruled out by way of the one inside it.
awk 'BEGIN {
  print "grid\n . ."
  for (i = 0; i < 2000; i++) { print pad "g" i ": guess r1c1 = " i; pad = pad " " }
  print pad "contradiction from g1999"
  for (i = 1999; i > 0; i--) print substr(pad, 1, i) "contradiction from not g" i
  print "answer from not g0"
}' > deep

# A 300x300 grid, filled a cell at a time.
awk 'BEGIN {
  print "grid"
  for (c = 1; c <= 300; c++) row = row " ."
  for (r = 1; r <= 300; r++) print row
  for (r = 1; r <= 300; r++) for (c = 1; c <= 300; c++) printf "%d.%d: r%dc%d = x\n", r, c, r, c
  print "answer"
}' > wide

try_commands long 299,999 100,001
try_commands deep 4,001 4,001
try_commands wide 90,001 90,001

# The same grid, with only its first row filled.
{ head -n 601 wide; echo answer; } > unfilled
whatif check unfilled > out
grep -q ' It leaves 89,700 cells empty\.$' out

# 100,000 citations from inside 4,000 open guesses.
awk 'BEGIN {
  print "grid\n . ."
  for (i = 0; i < 4000; i++) { print pad "g" i ": guess r1c1 = " i; pad = pad " " }
  printf "%sa: r1c2 = 1 from g0", pad
  for (i = 1; i < 100000; i++) printf ", g3999"
  print ""
}' > open

whatif grid open > out
grep -q '^r1 *! *\[1\]$' out

try_recap long 50,001 --at s50000
try_recap long 100,000 --cell r1c1
try_recap deep 2,001 --line 2003
try_recap open 4,000 --cell r1c1

# The wide grid, filled inside a lucky guess, and then with a clash in its last cell.
{ head -n 301 wide; echo 'g: guess r300c300 != y'; tail -n +302 wide | sed 's/^/ /'; } > lucky
try_commands lucky 90,002 90,002
try_recap lucky 2 --cell r300c300

sed 's/!= y/= y/' lucky > clashing
try_refusal clashing 90303 'the marks in r300c300 clash'

# 300,000 deductions, each of which cites all those above it but the first.
awk 'BEGIN {
  print "grid\n . .\ns0: r1c1 != 0\ns1: r1c1 != 1"
  for (i = 2; i < 300000; i++) printf "s%d: r1c1 != %d from s1 to s%d\n", i, i, i - 1
  print "answer from s299999 to s299999"
}' > ranges

try_commands ranges 300,001 300,000
try_recap ranges 150,000 --at s150000

# 150,000 guesses of two marks, each ruled out, and then an answer that has the last of them.
awk 'BEGIN {
  print "grid\n 1 ."
  for (i = 0; i < 150000; i++)
    printf "g%d: guess r1c1 != 2, r1c2 = %d\n contradiction from g%d\n", i, i, i
  print "answer r1c2 = x from not g0"
}' > pairs

try_commands pairs 300,001 3

sed 's/= x/= 149999/' pairs > ruled_out
try_refusal ruled_out 300003 'guess g149999 was ruled out'
