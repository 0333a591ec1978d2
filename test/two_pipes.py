#!/usr/bin/env python3
"""Writes both files of a lane into pipes from one thread, which blocks if either isn't being read."""
import os
import pathlib
import random
import signal
import subprocess
import zlib

signal.alarm(300)
rng = random.Random(1)
pathlib.Path("sheet.csv").write_text("sample,barcode1,barcode2\na,AAAA,CCCC\n")
os.mkfifo("r1")
os.mkfifo("r2")


def records(count, size):
    letters = [rng.randbytes(size).translate(b"ACGT" * 64) for _ in range(count)]
    return [b"@r%d :AAAA+CCCC\n%s\n+\n%s\n" % (n, each, each) for n, each in enumerate(letters)]


def pieces(reads, step, is_gzipped):
    plain = [b"".join(reads[at : at + step]) for at in range(0, len(reads), step)]
    packer = zlib.compressobj(1, zlib.DEFLATED, 31)
    return [*map(packer.compress, plain), packer.flush()] if is_gzipped else [*plain, b""]


def sort(out, firsts, seconds, cores="4"):
    command = [os.environ["PROGRAM"], "sort", "sheet.csv", "r1", "--mates", "r2", "--out", out]
    options = {"stdout": subprocess.DEVNULL, "stderr": subprocess.PIPE, "text": True}
    with subprocess.Popen(command, env={**os.environ, "STET_CORES": cores}, **options) as run:
        with open("r2", "wb") as mates, open("r1", "wb") as reads:
            for first, second in zip(firsts, seconds, strict=True):
                reads.write(first)
                mates.write(second)
        message = run.communicate()[1]
        return run.returncode, message


lanes = {
    "by_pairs": (records(30_000, 150), records(30_000, 170), 1),
    "by_batches": (records(30_000, 150), records(30_000, 150), 3000),
    "uneven": (records(3000, 10), records(3000, 5000), 1),
}
for name, (reads, mates, step) in lanes.items():
    # A packer would hold back all of the uneven lane's short reads.
    for packed in [(0, 0), (0, 1)] + [(1, 0), (1, 1)] * (name != "uneven"):
        given = pieces(reads, step, packed[0]), pieces(mates, step, packed[1])
        for cores in "14":
            out = f"{name}{packed[0]}{packed[1]}_{cores}"
            print(out, flush=True)
            assert sort(out, *given, cores) == (0, "")
            assert pathlib.Path(f"{out}/sorted/a_R1.fastq").read_bytes() == b"".join(reads)
            assert pathlib.Path(f"{out}/sorted/a_R2.fastq").read_bytes() == b"".join(mates)

# All of these short reads pack into less than a segment, which can't wait for 20 MB of mates.
reads, mates = records(2000, 10), records(2000, 5000)
packer = zlib.compressobj(1, zlib.DEFLATED, 31)
flushed = [packer.compress(read) + packer.flush(zlib.Z_SYNC_FLUSH) for read in reads]
assert sort("flushed", [*flushed, packer.flush()], [*mates, b""]) == (0, "")
assert pathlib.Path("flushed/sorted/a_R1.fastq").read_bytes() == b"".join(reads)

[read] = records(1, 4)
member = b"".join(pieces([read], 1, True))
assert sort("cut", [read], [member[:-1]]) == (2, "barsort: r2: the gzip data is truncated\n")
ended = "barsort: the files are out of step at pair 1: r1 has ended\n"
assert sort("empty", [b""], [member]) == (2, ended)
