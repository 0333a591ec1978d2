#!/usr/bin/env python3
"""Sorts one set of reads, packed by zlib in many ways, and expects what the plain file gives.

There are enough reads for many segments, so all the cores read ahead from their guesses.
"""
import os
import pathlib
import random
import subprocess
import zlib

rng = random.Random(1)
pairs = [(b"AAAA", b"CCCC"), (b"GGGG", b"TTTT"), (b"AAAA", b"TTTT"), (b"ACGT", b"NNNN")]
pathlib.Path("sheet.csv").write_text("sample,barcode1,barcode2\na,AAAA,CCCC\nb,GGGG,TTTT\n")


def record(number, size):
    letters = rng.randbytes(size).translate(b"ACGT" * 64)
    scores = rng.randbytes(size).translate(b"F" * 236 + b":," * 10)
    return b"@read%d 1:N:0:%s+%s\n%s\n+\n%s\n" % (number, *rng.choice(pairs), letters, scores)


# One read is longer than a chunk, and some pack down to almost nothing.
records = [record(number, 900_000 if number == 7000 else 150) for number in range(25_000)]
reads = b"".join(records) + records[0] * 20_000


def pack(data, level=6, window=15, memory=8, strategy=0, flush_every=None):
    packer = zlib.compressobj(level, zlib.DEFLATED, 16 + window, memory, strategy)
    step = flush_every or len(data) or 1
    pieces = [data[at : at + step] for at in range(0, len(data), step)]
    packed = [packer.compress(piece) + packer.flush(zlib.Z_SYNC_FLUSH) for piece in pieces]
    return b"".join(packed) + packer.flush()


def members(size):
    return b"".join(pack(reads[at : at + size], 2) for at in range(0, len(reads), size)) + pack(b"")


def sort(name, data):
    pathlib.Path(f"{name}.in").write_bytes(data)
    command = [os.environ["PROGRAM"], "sort", "sheet.csv", f"{name}.in", "--out", name]
    done = subprocess.run(command, capture_output=True, text=True)
    files = {path.name: path.read_bytes() for path in pathlib.Path(name).glob("*/*")}
    return done.returncode, done.stderr, files


expected = sort("plain", reads)
assert expected[:2] == (0, "")
assert sum(len(data) for name, data in expected[2].items() if name != "report.txt") == len(reads)

usual = pack(reads)
for name, packed in {
    "usual": usual,
    "quick": pack(reads, 1),
    "stored": pack(reads, 0),
    "long_blocks": pack(reads, 4, memory=9),
    "short_blocks": pack(reads, 4, memory=1),
    "small_window": pack(reads, window=10),
    "fixed_codes": pack(reads, 3, strategy=zlib.Z_FIXED),
    "no_copies": pack(reads, strategy=zlib.Z_HUFFMAN_ONLY),
    "runs": pack(reads, strategy=zlib.Z_RLE),
    "flushed": pack(reads, 3, flush_every=300),
    "like_pigz": pack(reads, 3, flush_every=128 << 10),
    "like_bgzip": members(65_280),
    "tiny_members": members(1000),
}.items():
    assert sort(name, packed) == expected, name

# Damage in a segment that was read ahead is still found, and leaves no results.
for name, packed, message in [
    ("cut", usual[: len(usual) * 3 // 4], "the gzip data is truncated"),
    ("checksum", usual[:-8] + bytes(4) + usual[-4:], "the gzip data doesn't match its checksum"),
    ("extra", usual + b"x", "there are extra bytes after the end of the gzip data"),
]:
    assert sort(name, packed) == (2, f"barsort: {name}.in: {message}\n", {}), name

for trial in range(10):
    damaged = bytearray(usual)
    damaged[rng.randrange(100, len(usual) - 100)] ^= 1 << rng.randrange(8)
    code, _, files = sort(f"flipped{trial}", damaged)
    assert (code, files) == (2, {}), trial
