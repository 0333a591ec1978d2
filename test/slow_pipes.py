#!/usr/bin/env python3
"""Writes both files of a lane into pipes from one thread, which pauses between its writes."""
import gzip
import os
import pathlib
import random
import subprocess
import tempfile
import time

pathlib.Path("sheet.csv").write_text("sample,barcode1,barcode2\nrice,ATCACGTT,AGGCTATA\n")


def records(rng, count, size):
    letters = [rng.randbytes(size).translate(b"ACGT" * 64) for _ in range(count)]
    scores = [rng.randbytes(size).translate(b"FFFF:,:F" * 32) for _ in range(count)]
    return [b"@r%d :ATCACGTT+AGGCTATA\n%s\n+\n%s\n" % (n, letters[n], scores[n]) for n in range(count)]


def sort(files, write, cores):
    """Has `write` fill the two pipes. If it and sort wait for each other, sort is stopped."""
    folder = pathlib.Path(tempfile.mkdtemp(dir="."))
    pipes = [folder / "r1", folder / "r2"]
    for pipe in pipes:
        os.mkfifo(pipe)
    command = ["timeout", "60", os.environ["PROGRAM"], "sort", "sheet.csv", pipes[0]]
    command += ["--mates", pipes[1], "--out", folder]
    with subprocess.Popen(command, env={**os.environ, "STET_CORES": cores}, stdout=subprocess.DEVNULL) as run:
        with open(pipes[0], "wb") as first, open(pipes[1], "wb") as second:
            write(first, second)
        assert run.wait() == 0
    for end, reads in zip(["R1", "R2"], files):
        assert (folder / f"sorted/rice_{end}.fastq").read_bytes() == b"".join(reads)


# The packer holds back nearly all of the short reads, whose mates pack into about 850 KB.
def short_reads_and_long_mates():
    rng = random.Random(1)
    files = records(rng, 5000, 8), records(rng, 5000, 300)

    def write(first, second):
        with gzip.open(first, "wb") as reads, gzip.open(second, "wb") as mates:
            for number, (read, mate) in enumerate(zip(*files)):
                reads.write(read)
                mates.write(mate)
                if number % 100 == 0:
                    time.sleep(0.05)

    sort(files, write, "4")


short_reads_and_long_mates()
