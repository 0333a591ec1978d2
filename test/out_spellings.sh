#!/bin/sh
# However --out is spelled, and whatever is there, a run does what it would with the plain name. If
# it can't use the folder, it exits with 3 and names the path.
set -eu
example=$(cd "$(dirname "$0")/../example" && pwd)

# Prints the exit code and all that's there afterward.
outcome() (
  cd "$(mktemp -d "$PWD/case.XXXXXX")"
  eval "$1"
  code=0
  "$PROGRAM" sort "$example/sheet.csv" "$example/reads.fastq" --out "$2" > printed 2> ../said || code=$?
  echo $code
  ls -RF
  cat printed
)

while read -r expected setup; do
  outcome "$setup" run > plain
  test "$(head -n 1 plain)" = "$expected"
  for start in "" ./ .//./; do
    for end in "" / /. /./ //. /./.; do
      echo "--out ${start}run$end, after: $setup"
      outcome "$setup" "${start}run$end" | cmp - plain
      if [ "$expected" = 0 ]; then test ! -s said; else grep -q '^barsort: [./]*run[/:]' said; fi
    done
  done
done << 'END'
0 true
0 mkdir run
0 mkdir other; ln -s other run
0 mkdir -p run/sorted.unfinished/a; touch run/sorted.unfinished/a/left
0 mkdir run other; touch other/kept; ln -s ../other run/sorted.unfinished
3 mkdir -p run/sorted; touch run/sorted/kept
3 mkdir run other; ln -s ../other run/sorted
3 mkdir run; ln -s ../nowhere run/sorted
3 touch run
3 ln -s nowhere run
3 ln -s run run
3 mkdir run; exec 4< run; flock 4
END
