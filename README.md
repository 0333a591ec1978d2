# barsort

Sorts sequencing reads into samples by their two barcodes, and checks beforehand which samples can
safely share a run.

    stet release -o out/barsort
    out/barsort check example/sheet.csv
    out/barsort sort example/sheet.csv example/reads.fastq --out tmp/run

The sheet is CSV, with the columns `sample`, `barcode1` and `barcode2`. The reads are FASTQ, plain or
gzipped, from a file or from `-`. Each header ends with the read's two tags, as in
`@read1 1:N:0:ATCACGTT+AGGCTATA`.

**check** compares all the barcodes, and says how many misread letters each column can tolerate. If
some samples can't be told apart with one misread letter in each tag (or `--mismatches N`), it names
them, and suggests how to split the samples into runs.

**sort** allows the most misread letters that's safe, or `--mismatches N`. It refuses samples that
clash, unless you add `--force`. In `DIR/sorted` it writes a FASTQ file for each sample,
`undecided.fastq` and `report.txt`, which it also prints. Reads keep their order, so for paired ends,
sort each file into its own folder, and the mates stay in step. The example's report includes:

    Probably entered backward
      soy  10  33.33%  barcode2 may be AGACTTGA (reverse complement)

    Swapped barcode pairs (1 of 1)
      ATCACGTT+GCCTCTAT  2  6.67%  rice + maize

    Frequent unknown tags
      GACCTAGG+AGACTTGA  10  33.33%  soy + (unknown)
      GGGGGGGG+GGGGGGGG   1   3.33%  (unknown) + (unknown)

The exit code is 1 if samples clash, 2 for a bad option or input, and 3 if the output can't be written.

## Speed
Vector code compares 128 tags at a time with the whole barcode list. Against 384 barcodes of ten
letters, a tag takes 37 ns with AVX-512 and 64 ns with AVX2, where the plain rule takes 2,500 ns. On
four cores, 10 million reads (3.7 GB) from 384 samples take 7 s, against 5 s to copy and sync the
file. 60 million take 49 s. Both use about 110 MB of memory.

## What's proved
- The plain rule for one tag gives it a barcode exactly when that barcode is within the tolerance
  and nearer than every other, so never on a tie. An unreadable letter matches no barcode.
- The safe tolerance is the largest at which no two barcodes of a column are within twice that many
  letters, and most of a tag has to be right. By the plain rule, a tag with no more misread letters
  than that finds its own barcode.
- Once its tags are matched, a read is given to a sample exactly when it has both of that sample's
  barcodes and no other sample has both. Two valid barcodes that no sample has together are a swap.
- Each record of a chunk is copied, whole and in order, to the one pile that its verdict names.
- If two samples don't clash, no read is within the tolerance of both. A sheet is found to have no
  clashes only if it has none, and no run in the suggested split has any.

## What's only tested
- **That the vector code agrees with the plain rule.** It's the vector code that sorts the reads.
- Whole runs, from parsing to the files and the counts. They're compared with a separate plain
  version on generated inputs, and with another in Python on 400,000 reads from 1,536 samples.
- Reading the sheet, the wording of the reports, the counts of unknown tags, and finding backward
  barcodes.
- That the results are whole or absent after a kill, a power cut or a disk fault, that earlier
  results are kept, and that two runs into one folder don't mix.
