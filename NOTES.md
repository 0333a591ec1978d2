# Notes

## Open questions
SPEC.md is a brief, so these were decided without the owner.

- **Where are a read's tags?** They're taken from the end of its FASTQ header, as in
  `@name 1:N:0:ACGTACGT+TTGACCAA`. Tags in separate index files, or inside the read, aren't supported.
- **May the two tags be judged together?** No. Each is matched against its own column of barcodes,
  since a swap can only be seen that way. So two samples whose first barcodes are nearly the same
  clash, however far apart their second ones are. Sharing a barcode exactly is fine.
- **What does "entered backward" mean?** Both reversed and reverse-complemented are looked for.
- **Can barcodes of different lengths be mixed?** Not within a column. The two columns may differ.

## Rules that must always hold
1. Every read lands in exactly one sample or the undecided pile, unchanged and in its order, just
   where a plain version would put it.
2. A tie is never assigned to a sample.
3. Two valid barcodes that belong to different samples are counted as a swap, and the read goes to
   neither sample.
4. If I'm told that some number of misread letters is safe, then a tag with no more than that many
   is always matched to its own barcode.
5. An unreadable letter never counts in favor of a barcode.
6. Samples that I'm told can share a run can be told apart.
7. A run that fails or is killed never leaves reads that look complete, and no run overwrites
   earlier results.
