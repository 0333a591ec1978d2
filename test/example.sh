#!/bin/sh
# Runs the built program on the README's example.
set -eu
example=$(dirname "$0")/../example

"$PROGRAM" check "$example/sheet.csv" | grep -q '^All the samples can share a run'

"$PROGRAM" sort "$example/sheet.csv" "$example/reads.fastq" --out run > printed
cmp printed run/sorted/report.txt
grep -q 'soy .* barcode2 may be AGACTTGA (reverse complement)' printed
sort "$example/reads.fastq" > lines_in
sort run/sorted/*.fastq | cmp - lines_in

# Taking the report's advice gives soy its reads.
sed s/TCAAGTCT/AGACTTGA/ "$example/sheet.csv" > mended.csv
"$PROGRAM" sort mended.csv "$example/reads.fastq" --out mended > printed
test "$(grep -c '^@read' mended/sorted/soy.fastq)" = 10
if grep backward printed; then exit 1; fi
