# Reviews

## 2027-01-07, of ffd3d38
Two bugs: a hang, and a backward barcode that isn't reported. No read went where the rules don't
put it. Unless a case says otherwise, it uses this `sheet.csv`:

    sample,barcode1,barcode2
    rice,ATCACGTT,AGGCTATA
    maize,CGATGTAC,GCCTCTAT

### Bugs
**1. sort hangs if one slow program writes two gzipped pipes.** This `write.py` writes 5,000 pairs,
a read and then its mate, in about 5 s:

    import gzip, random, time
    random.seed(1)
    def read(n, size):
        letters, qualities = ("".join(random.choices(s, k=size)) for s in ("ACGT", "FFFF:,"))
        return f"@r{n} :ATCACGTT+AGGCTATA\n{letters}\n+\n{qualities}\n"
    with gzip.open("p1", "wt") as r1, gzip.open("p2", "wt") as r2:
        for n in range(5000):
            r1.write(read(n, 8))
            r2.write(read(n, 300))
            if n % 100 == 0: time.sleep(0.05)

Run it on four cores:

    mkfifo p1 p2
    python3 write.py &
    timeout 60 barsort sort sheet.csv p1 --mates p2 --out run

- *Right:* rice gets 5,000 pairs. NOTES.md says that sort reads ahead by about 1 MB of gzip data, and
  README.md that the writer has to get "megabytes ahead". The whole streams are 45 KB and 846 KB.
- *Seen:* in 5 runs of 5, both programs sat idle, with no message, until the timeout. The same reads
  are sorted from gzipped files, from plain pipes, and from a quick writer (level 1, no sleep).
- Reads of equal length hang too. Write 30 gzip members of 100 reads (172 KB in all) to `p1`, and then
  to `p2`. With 50 ms between members it hangs about 160 KB in, and with no pauses it succeeds.

**2. Many unknown tags hide a small sample's backward barcode.** The input is 25 reads tagged
`ATCACGTT+TATAGCCT`, and then 2 million with random tags.
- *Right:* rice is "Probably entered backward", since NOTES.md asks for 10 matching reads and more
  than the sample got, which was 1. With only 50,000 random reads, it is.
- *Seen:* the report has no such section. With 100 such reads it has one, but counts 81. The caveat
  on low counts is only given for "Frequent unknown tags". This is minor, since it takes a sample
  with about one read, or fewer, for each 100,000 unknown ones.

### For the owner to decide
Each of these was run. All but the last two follow from README.md or NOTES.md.
1. **`--rescue` can give a listed sample's reads to another, and drop the warning.** Enter maize as
   `AACGTGAT,ATAGAGGC`, both backward, so that its true barcode1 is rice's. Its 100 reads,
   `ATCACGTT+GCCTCTAT`, are undecided, and it's reported as backward. With `--rescue barcode1`, rice
   gets them all, and nothing is called backward. Should rescued reads count toward that report?
2. **A swap with a misread tag is rescued.** With `--rescue barcode1`, `ATCACGTT+GCCTCTAT` is a swap,
   but `ATCACGTT+GCCTCTNN` goes to rice. If barcode2's tolerance is 0, one `N` is enough.
3. **A better read can miss a rescue that a worse one gets.** Give maize `AGGCTATC`, and use
   `--force --mismatches 1 --rescue barcode1`: `ATCACGTT+NNNNNNNN` is rescued, but `ATCACGTT+AGGCTATN`
   is tied. And without `--force`, if a third sample's barcode2 is `GGGGGGGA`, rice's dark reads
   (`ATCACGTT+GGGGGGGG`) are all swaps. The ticket says that the other tag doesn't matter.
4. **Piping in a killed run's files deletes them.** With two files of 100,000 reads,
   `cat run/sorted.unfinished/*.fq | barsort sort sheet.csv - --out run` removes both, sorts the
   first, and exits with 0. Only cat complains.
5. **Wrong input that exits with 0:** a pipe that ends early between reads; read 1's file through two
   pipes, or with a copy as its mates; and a lane whose headers all end in `:+/1`. So does a backward
   entry whose true pair is another sample's, with no warning from either command.
6. **A later field of a header is taken for the tags.** With two molecular tags after rice's, as in
   `@r 1:N:0:ATCACGTT+AGGCTATA RX:Z:CGATGTAC+GCCTCTAT`, the read goes to maize.
7. **An output file that's removed during a run isn't missed.** After
   `rm run/sorted.unfinished/rice.fastq`, sort exits with 0 and reports 100,000 reads for rice, but
   `sorted` has no file for it.

### Tried, with nothing found
- About 5,100 random runs against a separate Python model, comparing every file, the counts and the
  unknown tags. They mixed `--rescue`, mates, tags inside reads, ties, barcodes of 1 to 254 letters,
  CRLF, empty reads, missing mates, blank lines, many kinds of gzip, pausing pipes and 1 to 8 cores.
- Sizes: 4.5 GB in one gzip member, a read of 64 MB, and 9,216 samples with 64 open files. A gzipped
  read can be a byte over 64 MB and still be sorted, which does no harm.
- A gzip file cut, and damaged, at every byte. Input that's replaced, cut or added to during a run.
  Pipes that open late or pause for 200 s, a socket, links, a failed write, a kill and a rerun, and
  two runs at once.
- Sheets with a byte-order mark, quotes, Chinese names and names like `..`, and the options' limits.

## 2027-01-08, of 4a7d26e
This looked where the review above didn't, and uses its `sheet.csv`. The code is the same, so that
review's bugs are still open. There are three more: good input that's refused, and two minor ones.
None loses or misplaces a read.

### Bugs
**1. An input that's a link is refused if it's anywhere under `--out`.** Reads are often linked into
a job's folder, as they're too large to copy. With any good reads in `store/lane.fq`:

    cd job
    ln -s ../store/lane.fq .
    barsort sort sheet.csv lane.fq --out .

- *Right:* the reads are sorted into `./sorted`. The user named the file and can read it, and neither
  README.md nor NOTES.md rules it out. It works with `--out run`, or with `- < lane.fq`.
- *Seen:* sort exits with 2 and says `lane.fq: access is denied`, after a line that tells the user to
  edit `package.stet`. The release build does the same.
- So it goes for a linked sheet, for linked mates, and for a linked folder, as in
  `project/data/lane.fq --out project`. A link whose target is under `--out` too is accepted.

**2. "Probably entered backward" breaks its rule if a flip is one letter from another sample's
barcode** (minor). Rice's barcode2, reverse-complemented, is `TATAGCCT`. Give maize `TATAGCCA` for
its barcode2, which check accepts. In both cases the third letter of that tag is unreadable.
- *A backward sample is missed.* Give maize rice's barcode1 too, and sort 500 reads tagged
  `ATCACGTT+TANAGCCT`. All are undecided, one letter from rice's flip and two from maize, and rice
  gets none. So by NOTES.md rice is reported, with 500. The report has no such section.
- *A sample is reported though no read fits.* With maize's own barcode1, sort 1,000 reads tagged
  `CGATGTAC+TANAGCCA` and 20 tagged `ATCACGTT+TANAGCCA`. Those 20 are two letters from rice's flip,
  and the tolerance is 1, so nothing should be reported. The report says
  `rice  20  1.96%  barcode2 may be TATAGCCT`.
- It's rare by chance. In 5,000 random plates, 5 samples were reported with too few fitting reads.

**3. `--out run/.` is refused** (minor), whether or not `run` exists.
- *Right:* it's the same folder as `run`. `.`, `run/`, `run/./x` and `run/..` all work.
- *Seen:* sort exits with 3, and its message names no path or option: `(an invalid path, such as one
  with a name that's empty, . or .., or contains a slash): the path or the operation is invalid`.
- `--out new/../run` exits with 3 too if `new` doesn't exist, and speaks of `package.stet`.

### For the owner to decide
Each of these was run.
1. **A backward entry's reads go to another sample even if its true pair is only near that one's.**
   README.md's limit speaks of the same pair. With maize as `ATCACGTT,TATAGCCA`, it gets all of a
   backward rice's reads, `ATCACGTT+TATAGCCT`. Neither command warns. Should check compare flips?
2. **The suggested mend can be one that no read has.** Give maize the barcode2 `ATATCGGT`, and 1,000
   reads. With 15 reads of `ATCACGTT+TATAGCCT` and 20 swaps, `ATCACGTT+ATATCGGT`, rice is told to
   try `ATATCGGA`. Its other flip, which the 15 match exactly, isn't offered.
3. **Read 1 and read 2 can be given the wrong way around.** `r2.fq --mates r1.fq` exits with 0, and
   `rice_R1.fastq` holds the reads whose headers say `2:N:0`.
4. **A repeated option replaces the earlier one without a word.** `--rescue barcode1 --rescue barcode2`
   is accepted, and so are two `--mates` or two `--out`.
5. **A plate's unused wells get its sheet refused.** With a `well` column, the row `A3,,,` gives "the
   sample has no name", though other columns and empty rows are ignored.
6. **Ditto marks drop a sample.** If two rows running have a bare `"` in a notes column, the second
   is part of the first's note. That's valid CSV, and only check's count of samples shows it.
7. **Text after the tags is ignored in single reads, but compared in mates.** With headers that end
   in `AGGCTATA length=4` and `AGGCTATA length=3`, the files are "out of step".
8. **Finished results inside `sorted.unfinished` are removed.** After `--out run/sorted.unfinished`,
   a run with `--out run` deletes those results, and exits with 0. Rule 7 keeps earlier results.
9. **A very large sheet takes minutes.** check takes 1 s on 96 × 96 barcodes, 16 s on 192 × 192, and
   was stopped at 150 s on 384 × 384. SPEC.md only asks for hundreds of samples.

### Tried, with nothing found
- 1,500 random sheets against a Python model of what's printed: check's tolerances, clashes, split
  and warning, and the report's table of swaps with its names and percentages.
- 160 gzip files from a random encoder that writes what zlib never does: 15-bit codes, one code or
  none, the longest distances, and empty blocks. A million reads as BGZF, from Go's packer at three
  levels, and as one member each, all gave the same files as plain input.
- Gzipped reads of up to 4 million letters, with mates of one letter. 36,864 samples with `--rescue`.
- Six signals during a run, including a stop and a resume. Non-blocking standard input, pipes that
  are opened in either order, and a sheet from a pipe.
- A closed or full standard output, a limit of 20 open files, a umask, paths that aren't UTF-8,
  `--out` through a link, and each way to spell an option.
