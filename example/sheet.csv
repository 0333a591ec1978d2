sample,barcode1,barcode2
rice,ATCACGTT,AGGCTATA
maize,CGATGTAC,GCCTCTAT
wheat,TTAGGCCA,CTTCGCCT
soy,GACCTAGG,TCAAGTCT
