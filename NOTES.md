# Notes

## Rules that must always hold
1. Every read lands in exactly one sample or the undecided pile, in its order, just where a plain
   version would put it. The report's counts match where the reads went, and add up to their number.
2. A tie is never assigned to a sample.
3. Two valid barcodes that belong to different samples are counted as a swap, and the read goes to
   neither sample. If a swap between two listed samples could land in a third, I'm warned.
4. If I'm told that some number of misread letters is safe, then a tag with no more than that many
   is always matched to its own barcode. Samples that I'm told can share a run can be told apart.
5. An unreadable letter never counts in favor of a barcode.
6. Unless I ask for more, no read reaches a sample with more than one misread letter in either tag.
   `--rescue` asks for more only in the column that it doesn't name.
7. A rescued read's tag in the chosen column matches its sample's barcode, and no other sample has
   that barcode there. A read that reaches a sample without `--rescue` reaches the same one with it.
8. "Probably entered backward" is the same with and without `--rescue`, and counts only reads that
   fit the flip.
9. Two mates always land in the same sample, or both in undecided, at the same place in its two
   files.
10. A sample's read loses only its tags' letters and their qualities, and an undecided read loses
    nothing.
11. A run that fails or is killed never leaves reads that look complete. It fails if no read has tags,
    if its files are out of step, or if a gzip member doesn't match its checksum and its size.
12. However its paths are spelled or linked, no run overwrites earlier results or removes a file that
    it was given. Results inside `sorted.unfinished` count as leftovers, and not as earlier results.
13. Two pipes from one program are sorted to their ends, whatever its pauses and the size of its
    writes, if it stays within the read-ahead that README.md states.

## Other rules
These are the rules that neither SPEC.md nor README.md gives.

### The sheet
- A barcode has 1 to 254 of A, C, G and T, in either case. All the barcodes of a column have one
  length, but the two columns may differ.
- The sheet is UTF-8. Its columns may be in any order, and other columns and empty rows are ignored.
- Sample names become file names. They can't have a slash, a backslash or a control character, be
  `undecided`, or differ from one another only by ASCII case. One that's too long for the disk
  passes check, and stops sort as it starts.

### The reads
- A FASTQ record has exactly four lines, and may take up to 64 MB. A damaged one stops the run. Blank
  lines at the end are ignored, but between records they're damage.
- A gzip file may have several members, and zeros or blanks after the last. Anything else there stops
  the run.
- A header has tags if there's a `+` after its last colon, and that's not all there is, so one that
  ends in `:+/1` has tags. Unknown and unreadable tags still count as tags.
- Mates' names and tags are compared byte for byte, so case counts there. If only read 2's header
  has tags, the pair has none.
- Of a damaged read and a pair that's out of step, the earlier is reported. Within one pair, damage
  comes first. It also comes before "no reads" or "no tags".
- Two inputs are the same if they're one file or one pipe. Two pipes that carry one file aren't.

### Judging
- In a tag, case is ignored, and anything but A, C, G or T is unreadable. The report shows a tag cut
  or padded to its barcodes' length, with `N` for each unreadable or missing letter.
- A read with one tied tag and one unknown tag is counted as unknown, but is never rescued.
- `--mismatches` has to be less than half of each column's length, even with `--force`.
- With `--force`, the nearest barcode wins, whatever letters are unreadable. With barcodes `AAAAA`
  and `ATTTA` and `--mismatches 2`, `ATTAA` goes to the second, but `ANNAA` to the first. That
  goes for a rescue too: if the nearest barcode is shared, the read stays undecided.

### Running and saving
- sort uses up to eight cores, or fewer if `STET_CORES` says so, but two pipes take at least two
  threads. With more than about 30 output files, syncing them syncs the whole file system, including
  what others wrote.
- In keeping inputs that are in `sorted.unfinished`, sort can't tell where a pipe's reads come from,
  or which links the shell followed for `<`. Other links in there are removed, but not what they
  lead to.
- A sample with no reads gets an empty file.
- If only printing the report fails, sort exits with 3, and the results are whole.

### The reports
- check lists the first 50 clashes. Its split may not have the fewest runs.
- sort warns of close barcodes whatever the options. The barcodes and the names are those of check's
  "closest" line.
- The warning of unseen swaps counts the samples each of whose barcodes is also used, in the same
  column, by a sample whose other barcode differs. check prints it directly after its lines on
  barcode2.
- In sort's report, warnings come directly under the first line, in the order barcode1, barcode2,
  swaps. No warning changes an exit code or where a read goes.
- The report lists the 20 most frequent swaps, and the 20 most frequent unknown or tied tags. If it
  has met too many different ones to count those tags exactly, it says how low a count may be.
- README.md's limit on different tags applies separately to that list, to the swaps that may fit a
  flip, and to the unknown, tied and rescued reads that may.
- A *flip* reverses or reverse-complements one or both of a sample's barcodes, and has to change
  something. An undecided or rescued read, swapped or not, fits it if its own two tags are within the
  tolerance of the flipped barcodes. One read may fit several flips.
- A sample is reported as backward if at least 10 reads fit a flip, and more than the sample got
  without rescue. Swaps and misread tags can fit by chance, so if it takes those to get there, the
  reads also have to reach 1% of an average sample's share.
