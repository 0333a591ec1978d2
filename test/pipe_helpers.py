"""What two_pipes.py and slow_pipes.py share: rice's reads, and a sort of them from two pipes."""
import os
import pathlib
import subprocess
import tempfile

SHEET = "sample,barcode1,barcode2\nrice,ATCACGTT,AGGCTATA\n"


def records(rng, count, size):
    letters = [rng.randbytes(size).translate(b"ACGT" * 64) for _ in range(count)]
    scores = [rng.randbytes(size).translate(b"FFFF:,:F" * 32) for _ in range(count)]
    return [b"@r%d :ATCACGTT+AGGCTATA\n%s\n+\n%s\n" % (n, letters[n], scores[n]) for n in range(count)]


def sort(write, cores="4", opening=("r1", "r2")):
    """Has `write` fill the pipes r1 and r2. If it and sort wait for each other, sort is stopped.

    Returns the exit code, the error message and rice's two files, if they were saved.
    """
    with tempfile.TemporaryDirectory(dir=".") as name:
        folder = pathlib.Path(name)
        (folder / "sheet.csv").write_text(SHEET)
        for pipe in opening:
            os.mkfifo(folder / pipe)
        command = ["timeout", "60", os.environ["PROGRAM"], "sort", "sheet.csv", "r1", "--mates", "r2", "--out", "."]
        options = {"stdout": subprocess.DEVNULL, "stderr": subprocess.PIPE, "text": True}
        with subprocess.Popen(command, cwd=folder, env={**os.environ, "STET_CORES": cores}, **options) as run:
            with open(folder / opening[0], "wb") as earlier, open(folder / opening[1], "wb") as later:
                pipes = dict(zip(opening, [earlier, later]))
                write(pipes["r1"], pipes["r2"])
            message = run.communicate()[1]
        return run.returncode, message, [file.read_bytes() for file in sorted(folder.glob("sorted/rice_R[12].fastq"))]


def check_sorted(outcome, reads, mates):
    code, message, saved = outcome
    assert (code, message) == (0, ""), (code, message)
    assert saved == [b"".join(reads), b"".join(mates)]
