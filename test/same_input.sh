#!/bin/sh
# One file or pipe is refused as its own mates, however it's named.
set -eu
example=$(cd "$(dirname "$0")/../example" && pwd)
cp "$example/reads.fastq" reads
ln reads hard_link
ln -s reads soft_link
mkfifo fifo

refused() {
  echo "$1 and $2"
  code=0
  timeout 60 "$PROGRAM" sort "$example/sheet.csv" "$1" --mates "$2" --out run 2> printed || code=$?
  test $code = 2
  grep -q 'are the same input$' printed
  test ! -e run
}

refused reads hard_link
refused soft_link "$PWD/reads"
refused fifo ./fifo
refused - reads < reads
refused reads - <> reads
refused - fifo <> fifo
cat reads | refused - /dev/stdin
cat reads | refused /dev/fd/0 -
