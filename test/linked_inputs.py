#!/usr/bin/env python3
"""Sorts inputs that are named through links. Only the built program is held to package.stet."""
import os
import pathlib
import random
import re
import subprocess
import tempfile

CONTENTS = {
    "sheet": "sample,barcode1,barcode2\nrice,ATCACGTT,AGGCTATA\n",
    "reads": "@r 1:N:0:ATCACGTT+AGGCTATA\nACGT\n+\nIIII\n",
    "mates": "@r 2:N:0:ATCACGTT+AGGCTATA\nTTGG\n+\nFFFF\n",
}


def new_job():
    """Returns a folder that has an empty `job`, and the inputs in `store`."""
    top = pathlib.Path(tempfile.mkdtemp(dir=".")).resolve()
    (top / "job").mkdir()
    (top / "store").mkdir()
    for name, text in CONTENTS.items():
        (top / "store" / name).write_text(text)
    return top


def sort(top, names, out):
    command = [os.environ["PROGRAM"], "sort", names["sheet"], names["reads"], "--mates", names["mates"]]
    piped = CONTENTS["reads"].encode()
    done = subprocess.run([*command, "--out", out], cwd=top / "job", capture_output=True, input=piped)
    return done.returncode, os.fsdecode(done.stderr)


def is_sorted(folder):
    saved = [(folder / f"sorted/rice_{end}.fastq").read_text() for end in ["R1", "R2"]]
    return saved == [CONTENTS["reads"], CONTENTS["mates"]]


for linked in CONTENTS:
    for link, target, name in [("in", f"../store/{linked}", "in"), ("data", "../store", f"data/{linked}")]:
        top = new_job()
        (top / "job" / link).symlink_to(target)
        names = {each: f"../store/{each}" for each in CONTENTS} | {linked: name}
        outcome = sort(top, names, ".")
        assert outcome == (0, "") and is_sorted(top / "job"), (names, outcome)


def snapshot(top):
    """Every file, link and folder, with what it holds."""
    found = {}
    for folder, folders, files in os.walk(top):
        for path in [pathlib.Path(folder, name) for name in folders + files]:
            found[path] = os.readlink(path) if path.is_symlink() else path.is_file() and path.read_text()
    return found


def spelled(rng, path, start):
    """One of the ways to name a path from the folder `start`."""
    name = rng.choice([str(path), os.path.relpath(path, start), f"../{start.name}/{os.path.relpath(path, start)}"])
    return name.replace("/", rng.choice(["/", "/", "/./", "//"]))


def any_layout(seed):
    """One input is somewhere, and is named through up to three links, each to a file or to a folder."""
    rng = random.Random(seed)
    top = new_job()
    out = top / rng.choice(["job", "job/run"])
    unfinished = out / "sorted.unfinished"
    places = [top / "store", top / "job", out, out / "data", out / os.fsdecode(b"\xff"), unfinished, unfinished / "a"]
    for place in places:
        place.mkdir(parents=True, exist_ok=True)

    linked = rng.choice(list(CONTENTS))
    real = rng.choice(places[:3] + places) / "input"
    real.write_text(CONTENTS[linked])
    head, tail, needed = real, "", [real]
    for number in range(rng.randrange(4)):
        if rng.random() < 0.4:
            head, tail = head.parent, f"/{head.name}{tail}"
        link = rng.choice(places) / f"link{number}"
        link.symlink_to(spelled(rng, head, link.parent))
        head = link
        needed.append(link)

    # These are only leftovers, since the input isn't named through them.
    (unfinished / "to_input").symlink_to(real)
    (unfinished / "to_store").symlink_to(top / "store")

    names = {each: f"../store/{each}" for each in CONTENTS} | {linked: spelled(rng, head, top / "job") + tail}
    before = snapshot(top)
    outcome = sort(top, names, spelled(rng, out, top / "job") + rng.choice(["", "/", "/."]))
    after = snapshot(top)
    case = (seed, names[linked], outcome)
    assert (top / "job" / names[linked]).read_text() == CONTENTS[linked], case
    if any(path.is_relative_to(unfinished) for path in needed):
        assert outcome[0] == 2 and after == before, case
        assert re.fullmatch("barsort: .* is an input, and sort would remove it. Move it first\n", outcome[1]), case
    else:
        assert outcome == (0, "") and is_sorted(out), case
        others = {path: held for path, held in after.items() if not path.is_relative_to(out / "sorted")}
        assert others == {path: held for path, held in before.items() if not path.is_relative_to(unfinished)}, case


for seed in range(300):
    any_layout(seed)

# If sorted.unfinished is itself a link, only that is removed, and not if an input is named through it.
for name, code in [("sorted.unfinished/reads", 2), ("../store/reads", 0)]:
    top = new_job()
    (top / "job/sorted.unfinished").symlink_to("../store")
    before = snapshot(top / "store")
    assert sort(top, {each: f"../store/{each}" for each in CONTENTS} | {"reads": name}, ".")[0] == code
    assert (top / "job" / name).exists() and snapshot(top / "store") == before

# A descriptor's name goes through links of the system's own, and may go on through a leftover one.
for name, code in [("/dev/stdin", 0), ("/dev/fd/0", 0), ("/proc/self/cwd/sorted.unfinished/link", 2)]:
    top = new_job()
    (top / "job/sorted.unfinished").mkdir()
    (top / "job/sorted.unfinished/link").symlink_to(top / "store/reads")
    outcome = sort(top, {each: f"../store/{each}" for each in CONTENTS} | {"reads": name}, ".")
    assert outcome[0] == code and (top / "job/sorted.unfinished/link").exists() == (code == 2), (name, outcome)
