@read1 1:N:0:GACCTAGG+AGACTTGA
GATGCATCGTGTCTCTTAAATCGC
+
FFFFFFFFFFFFFFFFFFFFFFFF
@read2 1:N:0:GACCTAGG+AGACTTGA
GCCGGTGTTTGATTTGGATGCATT
+
FFFFFFFFFFFFFFFFFFFFFFFF
@read3 1:N:0:CGATGTAC+GCCTCTAT
ATCACTTAGAGCTTGTCAGAACGA
+
FFFFFFFFFFFFFFFFFFFFFFFF
@read4 1:N:0:TTAGGCCA+CTTCGCCT
ATCTTCCGGGGGTGCGACTGGACG
+
FFFFFFFFFFFFFFFFFFFFFFFF
@read5 1:N:0:CGATGTAC+GCCTCTAT
AGGAGCGCGGAAGTCCGCCCCGCC
+
FFFFFFFFFFFFFFFFFFFFFFFF
@read6 1:N:0:ATCACGTT+AGGCTATA
TAGGCATAACGACCTCTACGTCAA
+
FFFFFFFFFFFFFFFFFFFFFFFF
@read7 1:N:0:ATCACGTT+AGGCTATA
GATTACTGTCACTCCCCCTAATTT
+
FFFFFFFFFFFFFFFFFFFFFFFF
@read8 1:N:0:GACCTAGG+AGACTTGA
CTTAGTGGCCAAGCTATGTTTGAG
+
FFFFFFFFFFFFFFFFFFFFFFFF
@read9 1:N:0:ATCNCGTT+AGGCTATA
ACGGCTGCCTCTCAGTATTTTAGT
+
FFFFFFFFFFFFFFFFFFFFFFFF
@read10 1:N:0:CGATGTAC+GCCTCTAT
ACCGCCTAAAAATTAGCCCGGCAC
+
FFFFFFFFFFFFFFFFFFFFFFFF
@read11 1:N:0:TTAGGCCA+CTTCGCCT
AGGCAACGTCTGCCCGCGCAGGAC
+
FFFFFFFFFFFFFFFFFFFFFFFF
@read12 1:N:0:TTAGGCCA+CTTCGCCT
CTTCTTCCATGTTGGGAGAATAAA
+
FFFFFFFFFFFFFFFFFFFFFFFF
@read13 1:N:0:ATCACGTT+GCCTCTAT
TAATATGTTGTATGGAGTACGTAA
+
FFFFFFFFFFFFFFFFFFFFFFFF
@read14 1:N:0:GACCTAGG+AGACTTGA
AGTCCCCCAGTCGAGTGGCGTAAG
+
FFFFFFFFFFFFFFFFFFFFFFFF
@read15 1:N:0:ATCACGTT+AGGCTATA
TGCGACAGCAGTCGCTGCAACCAC
+
FFFFFFFFFFFFFFFFFFFFFFFF
@read16 1:N:0:GGGGGGGG+GGGGGGGG
CTATCGCTTGCGTCGTCAAGGTTA
+
FFFFFFFFFFFFFFFFFFFFFFFF
@read17 1:N:0:CGATGTAC+GCCTCTAT
ACAGTTCTCCGAATCCGGACCCAG
+
FFFFFFFFFFFFFFFFFFFFFFFF
@read18 1:N:0:GACCTAGG+AGACTTGA
TCGACGATTATCTTCGGTCTTGGA
+
FFFFFFFFFFFFFFFFFFFFFFFF
@read19 1:N:0:ATCACGTT+AGGCTATA
CCGGGAGGATGATACGGGGCCAAG
+
FFFFFFFFFFFFFFFFFFFFFFFF
@read20 1:N:0:GACCTAGG+AGACTTGA
TGGCCCTAGATCCCGTCTACAATG
+
FFFFFFFFFFFFFFFFFFFFFFFF
@read21 1:N:0:ATCACGTT+AGGCTATA
AACGTGGACAGGACTATTTCGGGT
+
FFFFFFFFFFFFFFFFFFFFFFFF
@read22 1:N:0:ATCACGTT+GCCTCTAT
GCTCGGATGCGCAGAGGCGTTATG
+
FFFFFFFFFFFFFFFFFFFFFFFF
@read23 1:N:0:GACCTAGG+AGACTTGA
ACAAGTCTGATGTGGCTTTCTCAA
+
FFFFFFFFFFFFFFFFFFFFFFFF
@read24 1:N:0:TTAGGCCA+CTTCGCCT
AAACGGCGCCTCATGCCGGAAATA
+
FFFFFFFFFFFFFFFFFFFFFFFF
@read25 1:N:0:GACCTAGG+AGACTTGA
CAAACAAAACAACCGACCATAACA
+
FFFFFFFFFFFFFFFFFFFFFFFF
@read26 1:N:0:CGATGTAC+GCCTCTAT
GCAAGCTCTCACTGCAGTGAAAAA
+
FFFFFFFFFFFFFFFFFFFFFFFF
@read27 1:N:0:ATCACGTT+AGGCTATA
AGTATCTTTACGTACTACCGTAGG
+
FFFFFFFFFFFFFFFFFFFFFFFF
@read28 1:N:0:GACCTAGG+AGACTTGA
TGTCCATCCAGGGCCAGACTGAAT
+
FFFFFFFFFFFFFFFFFFFFFFFF
@read29 1:N:0:GACCTAGG+AGACTTGA
GTTCTGCCACTAGAAGAAAGGAAT
+
FFFFFFFFFFFFFFFFFFFFFFFF
@read30 1:N:0:ATCACGTA+AGGCTCTA
AGCTGTGAAATAATATACATGGTT
+
FFFFFFFFFFFFFFFFFFFFFFFF
