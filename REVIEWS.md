# Reviews

## 2027-01-07, of ffd3d38
Two bugs: a hang, and a backward barcode that isn't reported. No read went where the rules don't
put it. Unless a case says otherwise, it uses this `sheet.csv`:

    sample,barcode1,barcode2
    rice,ATCACGTT,AGGCTATA
    maize,CGATGTAC,GCCTCTAT

### Bugs
**1. sort hangs if one slow program writes two gzipped pipes.** This `write.py` writes 5,000 pairs,
a read and then its mate, in about 5 s:

    import gzip, random, time
    random.seed(1)
    def read(n, size):
        letters, qualities = ("".join(random.choices(s, k=size)) for s in ("ACGT", "FFFF:,"))
        return f"@r{n} :ATCACGTT+AGGCTATA\n{letters}\n+\n{qualities}\n"
    with gzip.open("p1", "wt") as r1, gzip.open("p2", "wt") as r2:
        for n in range(5000):
            r1.write(read(n, 8))
            r2.write(read(n, 300))
            if n % 100 == 0: time.sleep(0.05)

Run it on four cores:

    mkfifo p1 p2
    python3 write.py &
    timeout 60 barsort sort sheet.csv p1 --mates p2 --out run

- *Right:* rice gets 5,000 pairs. NOTES.md says that sort reads ahead by about 1 MB of gzip data, and
  README.md that the writer has to get "megabytes ahead". The whole streams are 45 KB and 846 KB.
- *Seen:* in 5 runs of 5, both programs sat idle, with no message, until the timeout. The same reads
  are sorted from gzipped files, from plain pipes, and from a quick writer (level 1, no sleep).
- Reads of equal length hang too. Write 30 gzip members of 100 reads (172 KB in all) to `p1`, and then
  to `p2`. With 50 ms between members it hangs about 160 KB in, and with no pauses it succeeds.

**2. Many unknown tags hide a small sample's backward barcode.** The input is 25 reads tagged
`ATCACGTT+TATAGCCT`, and then 2 million with random tags.
- *Right:* rice is "Probably entered backward", since NOTES.md asks for 10 matching reads and more
  than the sample got, which was 1. With only 50,000 random reads, it is.
- *Seen:* the report has no such section. With 100 such reads it has one, but counts 81. The caveat
  on low counts is only given for "Frequent unknown tags". This is minor, since it takes a sample
  with about one read, or fewer, for each 100,000 unknown ones.

### For the owner to decide
Each of these was run. All but the last two follow from README.md or NOTES.md.
1. **`--rescue` can give a listed sample's reads to another, and drop the warning.** Enter maize as
   `AACGTGAT,ATAGAGGC`, both backward, so that its true barcode1 is rice's. Its 100 reads,
   `ATCACGTT+GCCTCTAT`, are undecided, and it's reported as backward. With `--rescue barcode1`, rice
   gets them all, and nothing is called backward. Should rescued reads count toward that report?
2. **A swap with a misread tag is rescued.** With `--rescue barcode1`, `ATCACGTT+GCCTCTAT` is a swap,
   but `ATCACGTT+GCCTCTNN` goes to rice. If barcode2's tolerance is 0, one `N` is enough.
3. **A better read can miss a rescue that a worse one gets.** Give maize `AGGCTATC`, and use
   `--force --mismatches 1 --rescue barcode1`: `ATCACGTT+NNNNNNNN` is rescued, but `ATCACGTT+AGGCTATN`
   is tied. And without `--force`, if a third sample's barcode2 is `GGGGGGGA`, rice's dark reads
   (`ATCACGTT+GGGGGGGG`) are all swaps. The ticket says that the other tag doesn't matter.
4. **Piping in a killed run's files deletes them.** With two files of 100,000 reads,
   `cat run/sorted.unfinished/*.fq | barsort sort sheet.csv - --out run` removes both, sorts the
   first, and exits with 0. Only cat complains.
5. **Wrong input that exits with 0:** a pipe that ends early between reads; read 1's file through two
   pipes, or with a copy as its mates; and a lane whose headers all end in `:+/1`. So does a backward
   entry whose true pair is another sample's, with no warning from either command.
6. **A later field of a header is taken for the tags.** With two molecular tags after rice's, as in
   `@r 1:N:0:ATCACGTT+AGGCTATA RX:Z:CGATGTAC+GCCTCTAT`, the read goes to maize.
7. **An output file that's removed during a run isn't missed.** After
   `rm run/sorted.unfinished/rice.fastq`, sort exits with 0 and reports 100,000 reads for rice, but
   `sorted` has no file for it.

### Tried, with nothing found
- About 5,100 random runs against a separate Python model, comparing every file, the counts and the
  unknown tags. They mixed `--rescue`, mates, tags inside reads, ties, barcodes of 1 to 254 letters,
  CRLF, empty reads, missing mates, blank lines, many kinds of gzip, pausing pipes and 1 to 8 cores.
- Sizes: 4.5 GB in one gzip member, a read of 64 MB, and 9,216 samples with 64 open files. A gzipped
  read can be a byte over 64 MB and still be sorted, which does no harm.
- A gzip file cut, and damaged, at every byte. Input that's replaced, cut or added to during a run.
  Pipes that open late or pause for 200 s, a socket, links, a failed write, a kill and a rerun, and
  two runs at once.
- Sheets with a byte-order mark, quotes, Chinese names and names like `..`, and the options' limits.
