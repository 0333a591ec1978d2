# barsort

Sorts sequencing reads into samples by their two barcodes, and checks beforehand which samples can
safely share a run.

    stet release -o out/barsort
    out/barsort check example/sheet.csv
    out/barsort sort example/sheet.csv example/reads.fastq --out tmp/run

The sheet is CSV, with the columns `sample`, `barcode1` and `barcode2`. The reads are FASTQ, plain or
gzipped, from a file or from `-`. Each header ends with the read's two tags, as in
`@read1 1:N:0:ATCACGTT+AGGCTATA`.

**check** compares all the barcodes, and says how many misread letters each column can tolerate. If
some samples can't be told apart with one misread letter in each tag (or `--mismatches N`), it names
them, and suggests how to split the samples into runs.

"Safe" only covers the listed samples. If the lane holds others too, the more misread letters you
allow, the more of their reads can reach yours.

**sort** allows one misread letter in each column where that's safe, and else none, unless you give
`--mismatches N`. It refuses samples that clash, unless you add `--force`. In `DIR/sorted` it writes
a FASTQ file for each sample, `undecided.fastq` and `report.txt`, which it also prints. Reads keep
their order. The example's report includes:

    Probably entered backward
      soy  10  33.33%  barcode2 may be AGACTTGA (reverse complement)

    Swapped barcode pairs (1 of 1)
      ATCACGTT+GCCTCTAT  2  6.67%  rice + maize

    Frequent unknown tags
      GACCTAGG+AGACTTGA  10  33.33%  soy + (unknown)
      GGGGGGGG+GGGGGGGG   1   3.33%  (unknown) + (unknown)

Any input may be a link, or be in a linked folder, wherever that leads. sort only writes and removes
under `DIR`. `DIR/sorted.unfinished` is its own working folder, so anything that's saved there, even
another run's results, is a leftover that the next run removes.

The report warns if a column's two closest barcodes are only one or two letters apart. Both commands
warn of swaps that can't be seen: with samples A+X, B+Y and A+Y, a swap between the first two is a
read of the third.

**Paired ends.** `--mates FILE` gives read 2 of each pair. Each sample, and `undecided`, then gets
`NAME_R1.fastq` and `NAME_R2.fastq`, and the report counts pairs. The nth reads of the two files must
have the same name, which is the header up to its first space or tab, less a final `/1` or `/2`. The
tags come from read 1's header, and if read 2's has tags too, they must be the same, again less a
final `/1` or `/2`. If not, or if one file has fewer reads, the files are out of step, and sort names
the first such pair.

**Tags inside reads.** `--tag1 READ:POSITION` and `--tag2 READ:POSITION` say where the tags start,
counting from 1, and tags in headers are then ignored. They're cut out of a sample's reads, along with
their qualities. Undecided reads stay whole, including those that are too short for the tags.

    out/barsort sort sheet.csv r1.fq.gz --mates r2.fq.gz --tag1 2:151 --tag2 2:161 --out run

**One good tag.** If one tag fails on the instrument, `--rescue barcode1` or `--rescue barcode2` names
the column to trust. A read whose other tag is unknown or empty then goes to a sample if its tag in
that column matches, within the usual tolerance, a barcode that only that sample has there. It's that
sample's read like any other, and the report's `rescued` row says how many there were. Swaps, ties,
and reads with no tags or too short for them stay undecided. "Probably entered backward" is just what
it would be without the option, so it still warns of a sample whose reads another got by rescue.

Warning: if the lane holds an unlisted sample with the same barcode in that column, `--rescue` takes
its reads too.

The exit code is 1 if samples clash, 2 for a bad option or input, and 3 if the output can't be written.
If there are no reads, or none has tags, or the files are out of step, sort exits with 2 and saves
nothing, even with `--force`.

## Limits
- Input that ends early, but between reads, can't be noticed. For gzip, that's only so if it also
  ends between members.
- Nothing notices if read 1 and read 2 are given the wrong way around.
- `--rescue` takes a swap whose other tag is misread beyond the tolerance, since that tag is then
  unknown. If the other column's tolerance is 0, one `N` is enough.
- A backward entry goes unnoticed if its true pair is another sample's, or is merely within the
  tolerance of it. That sample gets the reads of both, and only those that miss it count as backward.
- Past 100,000 different tags among the undecided and rescued reads, the counts in "Probably entered
  backward" may be low, by up to one for each 100,000 such reads. That can hide a very small sample.
- If one program writes both pipes, it may get 4 MB of plain reads or 1 MB of gzip data ahead in one,
  however slowly it writes. Beyond that, it and sort may wait for each other.

## Speed
On four cores, a lane of 10 million reads (3.7 GB) from 384 samples takes about as long as the disk
needs to write and sync that much, which was 2.3 to 2.5 s. `bench/make_lane.py` writes such a lane.

| The lane | Time | Memory |
|-|-|-|
| plain | 2.5 s | 53 MB |
| gzipped, with binned qualities (0.9 GB) | 2.7 s | 63 MB |
| gzipped, with the full range of qualities (1.4 GB) | 3.2 s | 63 MB |

A lane that's nearly all rescued takes 5 to 20% longer, since those reads' tags are counted too.

A paired lane takes about as long as its two files would separately, and 80 to 110 MB. The files are
cut into chunks at the same read, so neither piles up if the other's reads are longer.

- Vector code compares 512 tags at a time with the whole barcode list. Against 384 barcodes of ten
  letters, a tag takes about 25 ns, where the plain rule takes 2,500 ns.
- Ordinary gzip files are unpacked on all the cores, even from a pipe. Each core guesses where a
  block starts, and its work is only used if reading in order arrives at that very bit.
- The files are written 64 KB at a time, and synced while the sort goes on. Holding a block for
  each sample takes 25 MB of the memory.

## What's proved
`src/rules.stet` says what a read is and where it belongs. The proofs are of the code that a run uses.
A column's *tolerance* is how many misread letters it allows. Two samples *clash* if they have the
same pair of barcodes, or if their barcodes in one column differ, but by no more than twice that.

**Where a read goes**
- A read is judged by its own two tags, each with its own column and tolerance. They're the letters at
  the given positions, or else whatever follows the last colon of read 1's header, split at the `+`.
- A tag matches a barcode exactly when it's within the tolerance of it, and nearer to it than to any
  other. An unreadable or missing letter counts as misread, and extra letters at the end are ignored.
  The vector code gives the same matches as the plain rule.
- Short of a rescue, a read goes to a sample exactly when it matches both of that sample's barcodes
  and no other sample has both.
- A read is a swap exactly when it matches two barcodes that no sample has together, with or without
  `--rescue`.
- A read is rescued exactly when `--rescue` was given, its tag in that column matches a barcode that
  only its sample has there, and its other tag is within the tolerance of no barcode.
- A read that reaches a sample without `--rescue` reaches the same one with it.
- Even with `--force`, a sample never gets a read that fits another sample just as well. For a rescued
  read, that's judged in the chosen column alone.
- If no samples clash, a read with no more misread letters than the tolerance reaches its own sample.
- If a read with one sample's first barcode and another's second could land in a third, the sheet
  gets a warning. That both commands print it, and its numbers, are only tested.

**The tolerance**
- The safe tolerance is the largest at which no two barcodes of a column are within twice that many
  letters, and most of a tag has to be right. A tag with no more misread letters than that finds its
  own barcode.
- sort judges reads by the sheet that it loaded, and by `--mismatches` or else one misread letter in
  each column where that's safe, and none elsewhere. Without `--force`, it only sorts if no samples
  clash.
- Unless you ask for more, no read reaches a sample with more than one misread letter in either tag.
  With `--rescue`, that holds for the tag in the chosen column.
- If two samples don't clash, no read is within the tolerance of both. Unless it stops with an error,
  check exits with 0 exactly when no samples clash. No run in the suggested split has a clash.

**Every read, once.** sort cuts its input into *chunks*, which the cores work on side by side.
- Cutting keeps every byte that it's given, once and in order, and adds a last newline if that's
  missing.
- A chunk is only accepted if it's whole reads of four lines, and then nothing but blanks. The vector
  parser finds the same reads, tags and errors as the plain one.
- The chunks' results are passed on once each, in the input's order.
- Each sample, and the undecided pile, is given just its own reads, in order. They're written in
  pieces that leave no gap and don't overlap, and a step only succeeds once its pieces are written.
- The counts for each sample, each swapped pair and each kind of undecided read match how the reads
  were judged, and add up to the number of reads or pairs. The count of rescued reads is right too,
  and each is counted and saved as its sample's.
- A sample's read loses just the letters and the qualities at the tags' positions. An undecided read,
  or one whose tags are in its header, loses nothing.

**Mates**
- A chunk of pairs is only accepted if it has as many reads from each file, and the nth of each have
  the same name. Without `--tag1` and `--tag2`, two headers that both have tags have the same ones,
  apart from one final `/1` or `/2`.
- Two mates always go to the same sample, or are both undecided. So the nth reads of its two files
  are mates.

**Ending a run**
- Gzipped input only counts as ended if its last member is complete, and every byte that was unpacked
  is in a member that matched its checksum and its size. That holds however the cores shared the work.
- The results only get the name `sorted` after the sort has succeeded and the folder has been synced.
  They never get it if no read has tags.

**Where the proofs stop.** They cover each step, but not all that joins the steps. Apart from the
checks below, it's only tested:
- that the input is read to its end, and all of it reaches the chunks
- that the next core gets the chunk, the result or the failure that the last one handed in
- that each output file has the right name, including `_R1` or `_R2`.

The proofs don't say that a run ends, or that good input is accepted. They trust the standard library,
including its CRC-32, and the disk.

## What's checked on every run
A run stops, and saves nothing, unless each chunk starts where the one before it ended, no chunk has
two results, and each file's last chunk has been sorted. So it can't succeed without the gzip checks
above, or with mates left over. It also stops if the size or the time of either file has changed.

## What's only tested
- That gzip data is cut into segments and unpacked rightly. The checksums can't notice the loss of a
  whole member. It's compared with the standard library's on whole and damaged data, and tried on
  13 kinds of file that zlib makes.
- Whole runs, from parsing to the files and the counts. They're compared with a separate plain
  version on generated inputs, and with another in Python on 400,000 reads from 1,536 samples, both
  with and without `--rescue`. A small run is also simulated with faults, and with the cores in
  different orders.
- Whole paired runs, with tags in headers or inside reads, against a plain version and with faults.
  That files which are in step are accepted, and which pair and file a message names.
- Reading `READ:POSITION` and `COLUMN`, refusing wrong options or one input given twice, and reading
  two pipes that one program writes, with any pauses and up to the limit on getting ahead.
- That samples which are said to clash really do. The proofs would allow a check that's too strict.
- Whether a read that's neither a sample's nor a swap is counted as tied or as unknown.
- Which damage the plain parser refuses, and that the first in the input is the one reported. That
  a read of 64 MB is sorted, and that one which never ends is refused.
- That one read with tags is enough for a run, and that a run with none prints no report, exits
  with 2 and removes its unfinished files.
- The warning of close barcodes, and that a sheet with no unseen swaps gets no warning of them.
- Reading the sheet, printing the right numbers and names in the reports, the counts of each unknown
  tag, and that rescued reads aren't among those.
- Finding backward barcodes. It's compared with a plain count of the reads that fit each flip, and
  with and without `--rescue`.
- That the results are whole or absent after a kill, a power cut or a disk fault, that earlier
  results and the inputs are kept, and that two runs into one folder don't mix.
- That linked inputs are sorted, unless they or their links are in `sorted.unfinished`, and that
  `--out` means the same however it's spelled.
