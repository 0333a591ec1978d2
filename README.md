# barsort

Sorts sequencing reads into samples by their two barcodes, and checks beforehand which samples can
safely share a run.

    stet release -o out/barsort
    out/barsort check example/sheet.csv
    out/barsort sort example/sheet.csv example/reads.fastq --out tmp/run

The sheet is CSV, with the columns `sample`, `barcode1` and `barcode2`. The reads are FASTQ, plain or
gzipped, from a file or from `-`. Each header ends with the read's two tags, as in
`@read1 1:N:0:ATCACGTT+AGGCTATA`.

**check** compares all the barcodes, and says how many misread letters each column can tolerate. If
some samples can't be told apart with one misread letter in each tag (or `--mismatches N`), it names
them, and suggests how to split the samples into runs.

**sort** allows the most misread letters that's safe, or `--mismatches N`. It refuses samples that
clash, unless you add `--force`. In `DIR/sorted` it writes a FASTQ file for each sample,
`undecided.fastq` and `report.txt`, which it also prints. Reads keep their order, so for paired ends,
sort each file into its own folder, and the mates stay in step. The example's report includes:

    Probably entered backward
      soy  10  33.33%  barcode2 may be AGACTTGA (reverse complement)

    Swapped barcode pairs (1 of 1)
      ATCACGTT+GCCTCTAT  2  6.67%  rice + maize

    Frequent unknown tags
      GACCTAGG+AGACTTGA  10  33.33%  soy + (unknown)
      GGGGGGGG+GGGGGGGG   1   3.33%  (unknown) + (unknown)

The exit code is 1 if samples clash, 2 for a bad option or input, and 3 if the output can't be written.

## Speed
On four cores, a lane of 10 million reads (3.7 GB) from 384 samples takes about as long as the disk
needs to write and sync that much, which was 2.3 to 2.5 s. `bench/make_lane.py` writes such a lane.

| The lane | Time | Memory |
|-|-|-|
| plain | 2.5 s | 49 MB |
| gzipped, with binned qualities (0.9 GB) | 2.7 s | 59 MB |
| gzipped, with the full range of qualities (1.4 GB) | 3.2 s | 59 MB |

- Vector code compares 512 tags at a time with the whole barcode list. Against 384 barcodes of ten
  letters, a tag takes about 25 ns, where the plain rule takes 2,500 ns.
- Ordinary gzip files are unpacked on all the cores, even from a pipe. Each core guesses where a
  block starts, and its work is only used if reading in order arrives at that very bit.
- The files are written 64 KB at a time, and synced while the sort goes on. Holding a block for
  each sample takes 25 MB of the memory.

## What's proved
- The plain rule for one tag gives it a barcode exactly when that barcode is within the tolerance
  and nearer than every other, so never on a tie. An unreadable letter matches no barcode.
- The safe tolerance is the largest at which no two barcodes of a column are within twice that many
  letters, and most of a tag has to be right. By the plain rule, a tag with no more misread letters
  than that finds its own barcode.
- Once its tags are matched, a read is given to a sample exactly when it has both of that sample's
  barcodes and no other sample has both. Two valid barcodes that no sample has together are a swap.
- Each record of a chunk is copied, whole and in order, to the one pile that its verdict names.
  Putting a pile's blocks in the right places in its file is only tested.
- If two samples don't clash, no read is within the tolerance of both. A sheet is found to have no
  clashes only if it has none, and no run in the suggested split has any.

## What's only tested
- **That the vector code agrees with the plain rule.** It's the vector code that sorts the reads.
- That the vector parser agrees with the plain one.
- Unpacking gzip. It's compared with the standard library's on whole and damaged data, and tried on
  13 kinds of file that zlib makes. Every member's checksum and size are checked on every run.
- Whole runs, from parsing to the files and the counts. They're compared with a separate plain
  version on generated inputs, and with another in Python on 400,000 reads from 1,536 samples.
  A small run is also simulated with faults, and with the cores in different orders.
- Reading the sheet, the wording of the reports, the counts of unknown tags, and finding backward
  barcodes.
- That the results are whole or absent after a kill, a power cut or a disk fault, that earlier
  results are kept, and that two runs into one folder don't mix.
