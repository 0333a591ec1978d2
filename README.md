# barsort

barsort sorts sequencing reads into their samples, and checks beforehand which samples can safely
share a run.

A sequencer reads hundreds of samples mixed together, and the reads that it gives for one such mix are
a *lane*. Each sample is marked with two short DNA *barcodes*. Each read has two *tags*, which are
those barcodes as the machine read them, sometimes with a wrong or unreadable letter. barsort compares
the tags with the barcodes, and puts every read in one sample's file or in the *undecided* pile.

## An example
Build the program from this folder. That takes a few minutes, since it runs the proofs and the tests.

    stet release -o out/barsort

The samples are listed in a *sheet*, which is a CSV file with the columns `sample`, `barcode1` and
`barcode2`. First check that they can be told apart:

    out/barsort check example/sheet.csv

It prints:

    4 samples
    barcode1: 4 different, safe with up to 2 misread letters
      closest: CGATGTAC (maize) and TTAGGCCA (wheat), 6 letters apart
    barcode2: 4 different, safe with up to 2 misread letters
      closest: GCCTCTAT (maize) and TCAAGTCT (soy), 5 letters apart

    All the samples can share a run, with 1 misread letter in each tag.

Then sort the reads. They're FASTQ, plain or gzipped, and come from a file or from `-` for standard
input. Each header ends with the read's two tags, as in `@read1 1:N:0:ATCACGTT+AGGCTATA`.

    out/barsort sort example/sheet.csv example/reads.fastq --out tmp/run

`tmp/run/sorted` now has a FASTQ file for each sample and `undecided.fastq`, with the reads in their
original order. It also has `report.txt`, which sort prints too:

    Misread letters allowed: 1 in barcode1, 1 in barcode2

    Reads                  30  100.00%
      in a sample          17   56.67%
      undecided            13   43.33%
        swapped             2    6.67%
        tied                0    0.00%
        unknown tag        11   36.67%
        no tags in header   0    0.00%

    Probably entered backward
      soy  10  33.33%  barcode2 may be AGACTTGA (reverse complement)

    Swapped barcode pairs (1 of 1)
      ATCACGTT+GCCTCTAT  2  6.67%  rice + maize

    Frequent unknown tags
      GACCTAGG+AGACTTGA  10  33.33%  soy + (unknown)
      GGGGGGGG+GGGGGGGG   1   3.33%  (unknown) + (unknown)

    Samples
      rice   8  26.67%
      maize  5  16.67%
      wheat  4  13.33%
      soy    0   0.00%

Soy got no reads because its second barcode was entered backward, and the report says how to mend it.

## How reads are judged
Each tag is compared with the barcodes in its own column of the sheet. A column's *tolerance* is how
many misread letters it allows. A tag *matches* the barcode that's nearest to it, if that's within the
tolerance, and a read goes to the sample whose two barcodes it matches. Otherwise it's undecided:

- It's a *swap* if it matches two barcodes that no sample has together.
- It's a *tie* if a tag's two nearest barcodes are equally near and within the tolerance, or if two
  samples have both of the barcodes that it matches.
- It has an *unknown* tag if one is within the tolerance of no barcode.
- It may have no tags at all.

A tolerance is *safe* if no tag can be within it of two barcodes. Two samples *clash* if they have the
same two barcodes, or if their barcodes in one column differ, but by no more than twice the tolerance.

**check** gives each column's largest safe tolerance. If some samples clash with one misread letter in
each tag (or `--mismatches N`), it names them, and suggests how to split the samples into runs.

**sort** allows one misread letter in each column where that's safe, and else none, unless you give
`--mismatches N`. It refuses samples that clash, unless you add `--force`.

"Safe" only covers the listed samples. If the lane holds others too, the more misread letters you
allow, the more of their reads can reach yours.

The report warns if a column's two closest barcodes are only one or two letters apart. Both commands
warn of swaps that can't be seen: with samples A+X, B+Y and A+Y, a swap between the first two is a
read of the third.

## Other kinds of lane
**Paired ends.** A fragment that's read from both ends gives a *pair* of reads, or *mates*, in two
files. Give read 1's file as the reads, and read 2's as `--mates FILE`.

Each sample, and `undecided`, then gets `NAME_R1.fastq` and `NAME_R2.fastq`, and the report counts
pairs. The nth reads of the two files must have the same name, which is the header up to its first
space or tab, less a final `/1` or `/2`. The tags come from read 1's header, and if read 2's has
tags too, they must be the same, again less a final `/1` or `/2`. If not, or if one file has fewer
reads, the files are out of step, and sort names the first such pair.

**Tags inside reads.** `--tag1 READ:POSITION` and `--tag2 READ:POSITION` say where the tags start,
counting from 1, and tags in headers are then ignored. They're cut out of a sample's reads, along with
their qualities. Undecided reads stay whole, including those that are too short for the tags. If
read 2 has two tags of ten letters after its first 150, give `--tag1 2:151 --tag2 2:161`.

**One good tag.** If one tag fails on the instrument, `--rescue barcode1` or `--rescue barcode2` names
the column to trust. A read whose other tag is unknown or empty then goes to a sample if its tag in
that column matches, within the usual tolerance, a barcode that only that sample has there. It's that
sample's read like any other, and the report's `rescued` row says how many there were. Swaps, ties,
and reads with no tags or too short for them stay undecided. "Probably entered backward" is just what
it would be without the option, so it still warns of a sample whose reads another got by rescue.

Warning: if the lane holds an unlisted sample with the same barcode in that column, `--rescue` takes
its reads too.

## The output folder and exit codes
With `--out DIR`, sort only writes and removes under `DIR`, and refuses to start if `DIR/sorted`
exists. `DIR/sorted.unfinished` is its own working folder, which a killed run leaves behind. Anything
that's saved there, even another run's results, is a leftover that the next run removes.

Any input may be a link, or be in a linked folder, wherever that leads. But if an input is in the
working folder, or is named through a link that is, sort refuses to start.

The exit code is 1 if samples clash, 2 for a bad option or input, and 3 if the output can't be written.
If there are no reads, or none has tags, or the files are out of step, sort exits with 2 and saves
nothing, even with `--force`.

## Limits
- Input that ends early, but between reads, can't be noticed. For gzip, that's only so if it also
  ends between members.
- Nothing notices if read 1 and read 2 are given the wrong way around.
- `--rescue` takes a swap whose other tag is misread beyond the tolerance, since that tag is then
  unknown. If the other column's tolerance is 0, one `N` is enough.
- A backward entry goes unnoticed if its true pair is another sample's, or is merely within the
  tolerance of it. That sample gets the reads of both, and only those that miss it count as backward.
- Past 100,000 different tags among the undecided and rescued reads, the counts in "Probably entered
  backward" may be low, by up to one for each 100,000 such reads. That can hide a very small sample.
- Reads and mates may both come from pipes. If one program writes both, it may get 4 MB of plain reads
  or 1 MB of gzip data ahead in one, however slowly it writes. Beyond that read-ahead, it and sort may
  wait for each other.

## Speed
On four cores, a lane of 10 million reads (3.7 GB) from 384 samples takes about as long as the disk
needs to write and sync that much, which was 2.3 to 2.5 s. `bench/make_lane.py` writes such a lane.

| The lane | Time | Memory |
|-|-|-|
| plain | 2.5 s | 53 MB |
| gzipped, with binned qualities (0.9 GB) | 2.7 s | 63 MB |
| gzipped, with the full range of qualities (1.4 GB) | 3.2 s | 63 MB |

A lane that's nearly all rescued takes 5 to 20% longer, since those reads' tags are counted too.

A paired lane takes about as long as its two files would separately, and 80 to 110 MB. The files are
cut into chunks at the same read, so neither piles up if the other's reads are longer.

- Vector code compares 512 tags at a time with the whole barcode list. Against 384 barcodes of ten
  letters, a tag takes about 25 ns, where the plain rule takes 2,500 ns.
- Ordinary gzip files are unpacked on all the cores, even from a pipe. Each core guesses where a
  block starts, and its work is only used if reading in order arrives at that very bit.
- The files are written 64 KB at a time, and synced while the sort goes on. Holding a block for
  each sample takes 25 MB of the memory.

## What's proved
`src/rules.stet` says what a read is and where it belongs. The proofs are of the code that a run uses.

**Where a read goes**
- A read is judged by its own two tags, each with its own column and tolerance. They're the letters at
  the given positions, or else whatever follows the last colon of read 1's header, split at the `+`.
- A tag matches a barcode exactly when it's within the tolerance of it, and nearer to it than to any
  other. An unreadable or missing letter counts as misread, and extra letters at the end are ignored.
  The vector code gives the same matches as the plain rule.
- Short of a rescue, a read goes to a sample exactly when it matches both of that sample's barcodes
  and no other sample has both.
- A read is a swap exactly when it matches two barcodes that no sample has together, with or without
  `--rescue`.
- A read is rescued exactly when `--rescue` was given, its tag in that column matches a barcode that
  only its sample has there, and its other tag is within the tolerance of no barcode.
- A read that reaches a sample without `--rescue` reaches the same one with it.
- Even with `--force`, a sample never gets a read that fits another sample just as well. For a rescued
  read, that's judged in the chosen column alone.
- If no samples clash, a read with no more misread letters than the tolerance reaches its own sample.
- If a read with one sample's first barcode and another's second could land in a third, the sheet
  gets a warning.

**The tolerance**
- The safe tolerance is the largest at which no two barcodes of a column are within twice that many
  letters, and most of a tag has to be right. A tag with no more misread letters than that finds its
  own barcode.
- sort judges reads by the sheet that it loaded, and by `--mismatches` or else one misread letter in
  each column where that's safe, and none elsewhere. Without `--force`, it only sorts if no samples
  clash.
- Unless you ask for more, no read reaches a sample with more than one misread letter in either tag.
  With `--rescue`, that holds for the tag in the chosen column.
- If two samples don't clash, no read is within the tolerance of both. Unless it stops with an error,
  check exits with 0 exactly when no samples clash. No run in the suggested split has a clash.

**Every read, once.** sort cuts its input into *chunks*, which the cores work on side by side.
- Cutting keeps every byte that it's given, once and in order, and adds a last newline if that's
  missing.
- A chunk is only accepted if it's whole reads of four lines, and then nothing but blanks. The vector
  parser finds the same reads, tags and errors as the plain one.
- The chunks' results are passed on once each, in the input's order.
- Each sample, and the undecided pile, is given just its own reads, in order. They're written in
  pieces that leave no gap and don't overlap, and a step only succeeds once its pieces are written.
- The counts for each sample, each swapped pair and each kind of undecided read match how the reads
  were judged, and add up to the number of reads or pairs. The count of rescued reads is right too,
  and each is counted and saved as its sample's.
- A sample's read loses just the letters and the qualities at the tags' positions. An undecided read,
  or one whose tags are in its header, loses nothing.

**Mates**
- A chunk of pairs is only accepted if it has as many reads from each file, and the nth of each have
  the same name. Without `--tag1` and `--tag2`, two headers that both have tags have the same ones,
  apart from one final `/1` or `/2`.
- Two mates always go to the same sample, or are both undecided. So the nth reads of its two files
  are mates.

**Ending a run**
- Gzipped input only counts as ended if its last member is complete, and every byte that was unpacked
  is in a member that matched its checksum and its size. That holds however the cores shared the work.
- The results only get the name `sorted` after the sort has succeeded and the folder has been synced.
  They never get it if no read has tags.

The proofs don't say that a run ends, or that good input is accepted. They trust the standard library,
including its CRC-32, and the disk.

## What's checked on every run
A run stops, and saves nothing, unless each chunk starts where the one before it ended, no chunk has
two results, and each file's last chunk has been sorted. So it can't succeed without the gzip checks
above, or with mates left over. It also stops if the size or the time of either file has changed.

## What's only tested
**Whole runs.** The proofs cover each step, but not all that joins the steps. Only tests show that:
- The input is read to its end, and all of it reaches the chunks.
- The next core gets the chunk, the result or the failure that the last one handed in.
- Each output file has the right name, including `_R1` or `_R2`.

For that, single and paired runs are compared with a separate plain version on generated inputs, with
tags in headers or inside pairs. Another version, in Python, checks 400,000 reads from 1,536 samples.
Both try `--rescue` too. Small runs are also simulated with faults, and with the cores in different
orders.

**The input**
- Gzip data is cut into segments and unpacked rightly. The checksums can't notice the loss of a whole
  member. Unpacking is compared with the standard library's on whole and damaged data, and tried on
  13 kinds of file that zlib makes.
- The sheet and the options are read rightly. Wrong options, and one input given twice, are refused.
- The plain parser refuses each kind of damage, and the first in the input is the one reported. A read
  of 64 MB is sorted, and one that never ends is refused.
- Files that are in step are accepted, and a message names the right pair and file.
- Two pipes that one program writes are read, with any pauses and up to the limit on getting ahead.
- One read with tags is enough for a run. A run with none prints no report, exits with 2 and removes
  its unfinished files.

**The reports**
- Samples that are said to clash really do. The proofs would allow a check that's too strict.
- A read that's neither a sample's nor a swap is rightly counted as tied or as unknown.
- Close barcodes get their warning. Both commands print the warning of unseen swaps, with the right
  numbers, and only for a sheet that has such swaps.
- The reports print the right numbers and names. Each unknown tag is counted rightly, and rescued
  reads aren't among those.
- Backward barcodes are found. The search is compared with a plain count of the reads that fit each
  backward spelling, and with and without `--rescue`.

**The output folder**
- The results are whole or absent after a kill, a power cut or a disk fault. Earlier results and the
  inputs are kept, and two runs into one folder don't mix.
- Linked inputs are sorted, unless they or their links are in `sorted.unfinished`, and `--out` means
  the same however it's spelled.

## Working on the code
`src/main.stet` has the commands. `src/pipeline.stet` takes a lane through feeding, cutting, judging
(`batch.stet`) and dealing, and `src/schedule.stet` says how the cores share those steps. A module's
tests are beside it, those of whole commands are in `src/end_to_end`, and the scripts in `test` run the
built program. NOTES.md has the rules that must always hold. A change has to pass these:

    stet prove --thorough
    stet test --thorough --scripts
