#!/usr/bin/env python3
"""Writes a sheet and a lane of reads to time barsort on.

    make_lane.py DIR [READS] [binned|full]

There are 384 samples of uneven shares. About 6% of the tags have a misread or unreadable letter, 1%
of the reads are swaps, 4% have unknown tags, and two samples have a barcode entered backward. Recent
machines write four `binned` quality scores, and older ones the `full` range, which packs less well.
"""
import itertools
import random
import sys

folder = sys.argv[1]
read_count = int(sys.argv[2]) if len(sys.argv) > 2 else 10_000_000
scores = sys.argv[3] if len(sys.argv) > 3 else "binned"
rng = random.Random(1)

BASES = b"ACGT" * 64
SCORES = {
    "binned": b"F" * 232 + b":" * 14 + b"," * 9 + b"#",
    "full": b"J" * 110 + b"I" * 40 + b"F" * 36 + b"A" * 16 + bytes(range(40, 67)) * 2,
}[scores]


def letters(count, table=BASES):
    return rng.randbytes(count).translate(table)


def barcodes(count):
    chosen = []
    while len(chosen) < count:
        new = letters(10)
        if all(sum(a != b for a, b in zip(new, old)) >= 3 for old in chosen):
            chosen.append(new)
    return chosen


def misread(tag):
    if rng.random() >= 0.06:
        return tag
    at = rng.randrange(len(tag))
    return tag[:at] + bytes([rng.choice(b"ACGTN".replace(tag[at : at + 1], b""))]) + tag[at + 1 :]


real = list(zip(barcodes(384), barcodes(384)))
entered = list(real)
entered[7] = (real[7][0], real[7][1][::-1].translate(bytes.maketrans(b"ACGT", b"TGCA")))
entered[200] = (real[200][0][::-1], real[200][1])
with open(f"{folder}/sheet.csv", "wb") as sheet:
    sheet.write(b"sample,barcode1,barcode2\n")
    sheet.writelines(b"plant%d,%s,%s\n" % (at, *pair) for at, pair in enumerate(entered))

shares = list(itertools.accumulate(rng.lognormvariate(0, 0.7) for _ in real))
with open(f"{folder}/reads.fastq", "wb") as reads:
    for number in range(read_count):
        (first, second), (_, other) = rng.choices(real, cum_weights=shares, k=2)
        luck = rng.random()
        if luck < 0.01:
            first, second = b"GGGGGGGGGG", b"AGATCTCGGT"
        elif luck < 0.04:
            first, second = letters(10), letters(10)
        else:
            first, second = misread(first), misread(other if luck < 0.05 else second)

        place = (1101 + number // 100_000, rng.randrange(1000, 33_000), 1000 + number % 100_000 // 3)
        header = b"@A00123:456:HXYZ2DSX5:1:%d:%d:%d 1:N:0:%s+%s" % (*place, first, second)
        reads.write(b"%s\n%s\n+\n%s\n" % (header, letters(150), letters(150, SCORES)))
