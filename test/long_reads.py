#!/usr/bin/env python3
"""Gives the built program input in which a read never ends."""
import os
import pathlib
import subprocess

MB = 1 << 20
GOOD = b"@r 1:N:0:AAAA+CCCC\nACGT\n+\nIIII\n"
pathlib.Path("sheet.csv").write_text("sample,barcode1,barcode2\na,AAAA,CCCC\n")


def sort(out, pieces):
    """Returns the exit code, the message, and whether all the pieces were taken."""
    command = [os.environ["PROGRAM"], "sort", "sheet.csv", "-", "--out", out]
    pipes = {"stdin": subprocess.PIPE, "stdout": subprocess.DEVNULL, "stderr": subprocess.PIPE}
    with subprocess.Popen(command, bufsize=0, **pipes) as run:
        took_all = True
        try:
            for piece in pieces:
                run.stdin.write(piece)
        except BrokenPipeError:
            took_all = False
        message = run.communicate()[1].decode()
        return run.returncode, message, took_all


TOO_LONG = "barsort: -: line 5: this read doesn't end within 64 MB\n"

# A download that was interrupted may end in gigabytes of zeros. They mustn't all be held.
outcome = sort("zeros", [GOOD, b"@r"] + [bytes(MB)] * 256)
assert outcome == (2, TOO_LONG, False), outcome
