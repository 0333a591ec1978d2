# barsort

Sorts sequencing reads into samples by their two barcodes. SPEC.md has the brief.
