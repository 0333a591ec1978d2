#!/usr/bin/env python3
"""Gives the built program the longest read that it takes, and input in which a read never ends."""
import gzip
import os
import pathlib
import subprocess

MB = 1 << 20
GOOD = b"@r 1:N:0:AAAA+CCCC\nACGT\n+\nIIII\n"
pathlib.Path("sheet.csv").write_text("sample,barcode1,barcode2\na,AAAA,CCCC\n")


def sort(out, pieces, *options):
    """Returns the exit code, the message, and whether all the pieces were taken."""
    command = [os.environ["PROGRAM"], "sort", "sheet.csv", "-", "--out", out, *options]
    pipes = {"stdin": subprocess.PIPE, "stdout": subprocess.DEVNULL, "stderr": subprocess.PIPE}
    with subprocess.Popen(command, bufsize=0, **pipes) as run:
        took_all = True
        try:
            for piece in pieces:
                run.stdin.write(piece)
        except BrokenPipeError:
            took_all = False
        message = run.communicate()[1].decode()
        return run.returncode, message, took_all


TOO_LONG = "barsort: -: line 5: this read doesn't end within 64 MB\n"

# A download that was interrupted may end in gigabytes of zeros. They mustn't all be held.
outcome = sort("zeros", [GOOD, b"@r"] + [bytes(MB)] * 256)
assert outcome == (2, TOO_LONG, False), outcome
outcome = sort("packed", [gzip.compress(GOOD + b"@r" + bytes(65 * MB), 1)])
assert outcome[:2] == (2, TOO_LONG), outcome

header = b"@r 1:N:0:AAAA+CCCC\n"
letters = b"A" * ((64 * MB - len(header) - 5) // 2)
longest = b"%s%s\n+r\n%s\n" % (header, letters, letters)
assert len(longest) == 64 * MB
reads = GOOD + longest + GOOD
for out, data in [("longest", reads), ("longest_packed", gzip.compress(reads, 1))]:
    assert sort(out, [data]) == (0, "", True), out
    assert pathlib.Path(f"{out}/sorted/a.fastq").read_bytes() == reads, out

outcome = sort("longer", [reads.replace(b"+r", b"+rr")])
assert outcome[:2] == (2, TOO_LONG), outcome

# Each file's longest read faces a short mate, and has many short reads after it.
short = b"@r\nAAAACCCCG\n+\nIIIIIIIIF\n" * 100_000
tagged = longest.replace(b"\nAAAAAAAA", b"\nAAAACCCC", 1)
pathlib.Path("mates").write_bytes(short + tagged + short)
paired = ["--mates", "mates", "--tag1", "2:1", "--tag2", "2:5"]
assert sort("paired", [longest, short, short], *paired) == (0, "", True)
assert pathlib.Path("paired/sorted/a_R1.fastq").read_bytes() == longest + short + short
short_cut = b"@r\nG\n+\nF\n" * 100_000
longest_cut = b"%s%s\n+r\n%s\n" % (header, letters[8:], letters[8:])
assert pathlib.Path("paired/sorted/a_R2.fastq").read_bytes() == short_cut + longest_cut + short_cut

pathlib.Path("mates").write_bytes(reads.replace(b"+r", b"+rr"))
outcome = sort("longer_mate", [GOOD * 3], "--mates", "mates")
assert outcome[:2] == (2, TOO_LONG.replace("-:", "mates:")), outcome
