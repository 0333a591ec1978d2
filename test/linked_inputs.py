#!/usr/bin/env python3
"""Sorts inputs that are named through links. Only the built program is held to package.stet."""
import os
import pathlib
import subprocess
import tempfile

CONTENTS = {
    "sheet": "sample,barcode1,barcode2\nrice,ATCACGTT,AGGCTATA\n",
    "reads": "@r 1:N:0:ATCACGTT+AGGCTATA\nACGT\n+\nIIII\n",
    "mates": "@r 2:N:0:ATCACGTT+AGGCTATA\nTTGG\n+\nFFFF\n",
}


def new_job():
    """Returns a folder that has an empty `job`, and the inputs in `store`."""
    top = pathlib.Path(tempfile.mkdtemp(dir=".")).resolve()
    (top / "job").mkdir()
    (top / "store").mkdir()
    for name, text in CONTENTS.items():
        (top / "store" / name).write_text(text)
    return top


def sort(top, names, out):
    command = [os.environ["PROGRAM"], "sort", names["sheet"], names["reads"], "--mates", names["mates"]]
    done = subprocess.run([*command, "--out", out], cwd=top / "job", capture_output=True)
    return done.returncode, os.fsdecode(done.stderr)


def is_sorted(folder):
    saved = [(folder / f"sorted/rice_{end}.fastq").read_text() for end in ["R1", "R2"]]
    return saved == [CONTENTS["reads"], CONTENTS["mates"]]


for linked in CONTENTS:
    for link, target, name in [("in", f"../store/{linked}", "in"), ("data", "../store", f"data/{linked}")]:
        top = new_job()
        (top / "job" / link).symlink_to(target)
        names = {each: f"../store/{each}" for each in CONTENTS} | {linked: name}
        outcome = sort(top, names, ".")
        assert outcome == (0, "") and is_sorted(top / "job"), (names, outcome)
