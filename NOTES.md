# Notes

## Rules that must always hold
1. Every read lands in exactly one sample or the undecided pile, in its order, just where a plain
   version would put it.
2. A tie is never assigned to a sample.
3. Two valid barcodes that belong to different samples are counted as a swap, and the read goes to
   neither sample.
4. If I'm told that some number of misread letters is safe, then a tag with no more than that many
   is always matched to its own barcode.
5. An unreadable letter never counts in favor of a barcode.
6. Samples that I'm told can share a run can be told apart.
7. A run that fails or is killed never leaves reads that look complete. However its paths are
   spelled or linked, no run overwrites earlier results or removes a file that it was given. Results
   inside `sorted.unfinished` count as leftovers, and not as earlier results.
8. The report's counts match where the reads went, and add up to the number of reads.
9. A run on gzipped reads only succeeds if every member matched its checksum and its size.
10. If a swap between two listed samples could land in a third, I'm warned.
11. Unless I ask for more, no read reaches a sample with more than one misread letter in either tag.
    `--rescue` asks for more only in the column that it doesn't name.
12. A run in which no read has tags never leaves results.
13. Two mates always land in the same sample, or both in undecided, at the same place in its two
    files.
14. Files that are out of step never leave results.
15. A sample's read loses only its tags' letters and their qualities, and an undecided read loses
    nothing.
16. A rescued read's tag in the chosen column matches its sample's barcode, and no other sample has
    that barcode there.
17. A read that reaches a sample without `--rescue` reaches the same one with it.
18. "Probably entered backward" is the same with and without `--rescue`, and counts only reads that
    fit the flip.
19. Two pipes from one program are sorted to their ends, however slowly it writes, if it stays within
    the stated read-ahead.

## Other rules
- A barcode has 1 to 254 of A, C, G and T, in either case. The limit lets a distance fit in a byte.
  All the barcodes of a column have one length, but the two columns may differ.
- The sheet is UTF-8. Its columns may be in any order, and other columns and empty rows are ignored.
- Sample names become file names. They can't have a slash, a backslash or a control character, be
  `undecided`, or differ from one another only by ASCII case. One that's too long for the disk
  passes check, and stops sort as it starts.
- Each tag is judged in its own column, since a swap can only be seen that way. So two samples whose
  first barcodes are nearly the same clash, however far apart their second ones are. Sharing a
  barcode exactly is no clash.
- A header has tags if there's a `+` after its last colon, and that's not all there is. One read with
  tags, even unknown or unreadable ones, is enough for a run to go on. Damage is reported before "no
  reads" or "no tags".
- Mates' names and tags are compared byte for byte, so case counts there. If only read 2's header
  has tags, the pair has none. With `--tag1` and `--tag2`, only the names are compared.
- One final `/1` or `/2` is left out of each mate's tags only to compare them. So a header that ends
  in `:+/1` has tags.
- Of a damaged read and a pair that's out of step, the earlier is reported. Within one pair, damage
  comes first.
- One program may write both pipes. sort reads ahead by at least 4 MB of plain reads, or 1 MB of
  gzip data, whatever the writer's pauses and the size of its writes. If the writer holds back more
  than that many reads' mates, each may wait for the other.
- Two inputs are the same if they're one file or one pipe. Two pipes that carry one file aren't.
- In a tag, case is ignored, and anything but A, C, G or T is unreadable and counts as misread. A tag
  that's too long is cut to its barcodes' length, and one that's too short is padded as unreadable.
- A tag with a tolerated misreading is a valid barcode, so it can be half of a swap.
- Swaps, ties, reads with no tags, and unknown tags that aren't rescued all go to the undecided pile.
  A read with one tied tag and one unknown tag is counted as unknown. Neither it, nor a swap or a
  tie, is ever rescued.
- `--mismatches` has to be less than half of each column's length, even with `--force`.
- With `--force`, the nearest barcode wins, whatever letters are unreadable. With barcodes `AAAAA`
  and `ATTTA` and `--mismatches 2`, `ATTAA` goes to the second, but `ANNAA` to the first. That
  goes for a rescue too: if the nearest barcode is shared, the read stays undecided.
- Two samples with the same pair of barcodes always clash. With `--force`, their reads are ties.
- A FASTQ record has exactly four lines. A damaged one stops the run, and nothing is saved. A missing
  last newline is added, and blank lines at the end are ignored. Between records they're damage.
- A record may take up to 64 MB, so that damaged input with no newlines can't use up the memory.
- A gzip file may have several members, and zeros or blanks after the last. Anything else there, or
  a wrong checksum, stops the run.
- If the size or the time of a file of reads changes during a run, it stops and saves nothing.
- sort uses up to eight cores, or fewer if `STET_CORES` says so, but two pipes take at least two
  threads. It syncs its output as it goes, and with more than about 30 files that syncs the whole
  file system, including what others wrote.
- sort refuses to start if `DIR/sorted` exists. It works in `DIR/sorted.unfinished`, which a killed
  run leaves behind and the next run removes. If an input is in there, or is named through a link
  that is, it refuses to start. It can't tell where a pipe's reads come from, or which links the
  shell followed for `<`. Other links in there are removed, but not what they lead to.
- A sample with no reads gets an empty file.
- If only printing the report fails, sort exits with 3, and the results are whole.
- check lists the first 50 clashes. Its split is safe, but may not have the fewest runs.
- Whatever the options, sort's report warns if a column's two closest barcodes are one or two
  letters apart. The pair and the names are those of check's "closest" line.
- The warning of unseen swaps counts the samples each of whose barcodes is also used, in the same
  column, by a sample with a different pair. check prints it directly after its lines on barcode2.
- In sort's report, warnings come directly under the first line, in the order barcode1, barcode2,
  swaps. No warning changes an exit code or where a read goes.
- The report lists the 20 most frequent swaps, and the 20 most frequent unknown or tied tags. Past
  100,000 different unknown tags their counts may be a little low, and the report says by how much.
- A flip reverses or reverse-complements one or both of a sample's barcodes, and has to change the
  pair. An undecided or rescued read, swapped or not, fits it if its own two tags are within the
  tolerance of the flipped pair. One read may fit several flips.
- A sample is reported as backward if at least 10 reads fit a flip, and more than the sample got
  without rescue. Swaps and misread tags can fit by chance, so if it takes those to get there, the
  reads also have to reach 1% of an average sample's share.
- Those counts may be low past 100,000 different tags. Swaps have 100,000 of their own, and unknown,
  tied and rescued reads share the other.
