#!/usr/bin/env python3
"""Sorts 400,000 reads among 1,536 samples with the built program, and checks every file.

That's hundreds of chunks on all the cores, with the real vector instructions, and with more
samples than the program may have open files.
"""
import collections
import functools
import gzip
import os
import random
import resource
import subprocess

READS = 400_000
BACKWARD = 7  # This sample's second barcode is entered as its reverse complement.
rng = random.Random(1)


def letters(count, alphabet="ACGT"):
    return "".join(rng.choices(alphabet, k=count))


def barcodes(count, length):
    chosen = []
    while len(chosen) < count:
        new = letters(length)
        if all(sum(a != b for a, b in zip(new, old)) >= 3 for old in chosen):
            chosen.append(new)
    return chosen


def misread(tag):
    while rng.random() < 0.1:
        at = rng.randrange(len(tag))
        tag = tag[:at] + letters(1, "ACGTN") + tag[at + 1 :]
    return tag


def within_one_letter(column):
    """Maps every tag with at most one misread letter to its barcode."""
    near = {}
    for code in set(column):
        for at in range(len(code)):
            for letter in "ACGTN":
                assert near.setdefault(code[:at] + letter + code[at + 1 :], code) == code
    return near


# Each barcode is shared by four samples.
firsts, seconds = barcodes(384, 10), barcodes(384, 11)
real = [(firsts[i // 4], seconds[(i // 4 + 5 * (i % 4)) % 384]) for i in range(1536)]
entered = list(real)
flipped = real[BACKWARD][1][::-1].translate(str.maketrans("ACGT", "TGCA"))
entered[BACKWARD] = (real[BACKWARD][0], flipped)
owners = {pair: f"plant{i}" for i, pair in enumerate(entered)}


def write_sheet():
    with open("sheet.csv", "w") as sheet:
        sheet.write("sample,barcode1,barcode2\n")
        sheet.writelines(f"{name},{first},{second}\n" for (first, second), name in owners.items())


write_sheet()
near_first = within_one_letter(pair[0] for pair in entered)
near_second = within_one_letter(pair[1] for pair in entered)
bodies = [f"{letters(150)}\n+\n{letters(150, '@+F:')}\n" for _ in range(100)]
records, piles, swaps = [], collections.defaultdict(list), 0
for number in range(READS):
    first, second = rng.choice(real)
    luck = rng.random()
    if luck < 0.02:
        second = rng.choice(seconds)
    elif luck < 0.03:
        first, second = "G" * 10, "G" * 11
    elif luck < 0.33:  # There are enough of these to overflow the tally of unknown tags.
        first, second = letters(10), letters(11)

    first, second = misread(first), misread(second)
    record = f"@read{number} 1:N:0:{first}+{second}\n{rng.choice(bodies)}"
    pair = (near_first.get(first), near_second.get(second))
    swaps += None not in pair and pair not in owners
    piles[owners.get(pair, "undecided")].append(record)
    records.append(record)

reads = "".join(records).encode()
with open("reads.fastq", "wb") as file:
    file.write(reads)


def sort(source, out, *flags, **options):
    few_files = functools.partial(resource.setrlimit, resource.RLIMIT_NOFILE, (256, 256))
    command = [os.environ["PROGRAM"], "sort", "sheet.csv", source, "--out", out, *flags]
    done = subprocess.run(command, stdout=subprocess.PIPE, preexec_fn=few_files, check=True, **options)
    assert len(os.listdir(f"{out}/sorted")) == len(owners) + 2
    for name in [*owners.values(), "undecided"]:
        with open(f"{out}/sorted/{name}.fastq") as file:
            assert file.read() == "".join(piles[name]), name
    return done.stdout.decode()


report = sort("reads.fastq", "from_file")
sections = {part.split()[0]: part.splitlines() for part in report.split("\n\n")}
[warning] = sections["Misread"][1:]  # Only the backward sample has a barcode of its own.
assert warning.startswith("Warning: swaps can reach 1,535 of 1,536 samples unseen"), report
assert sections["Reads"][0].split()[1] == f"{READS:,}", report
assert sections["Reads"][3].split()[:2] == ["swapped", f"{swaps:,}"], report
assert sections["Frequent"][0].endswith("(a count may be up to 1 too low)"), report
assert sections["Frequent"][1].split()[0] == "GGGGGGGGGG+GGGGGGGGGGG", report
[suspect] = sections["Probably"][1:]
assert suspect.split()[0] == f"plant{BACKWARD}" and real[BACKWARD][1] in suspect, report

# A gzipped pipe and one core give the same files and the same report.
one_core = {**os.environ, "STET_CORES": "1"}
assert sort("-", "from_pipe", input=gzip.compress(reads, 1), env=one_core) == report

# Rescuing needs barcodes that aren't shared. Of these samples, half have their own first one.
owners = {pair: name for i, (pair, name) in enumerate(owners.items()) if i % 4 == 0 or i % 12 == 1}
piles, rescued = collections.defaultdict(list), 0
write_sheet()
users = collections.Counter(first for first, _ in owners)
sole_users = {first: name for (first, _), name in owners.items() if users[first] == 1}
near_first = within_one_letter(pair[0] for pair in owners)
near_second = within_one_letter(pair[1] for pair in owners)
for record in records:
    first, second = record.split("\n")[0].split(":")[-1].split("+")
    pair = (near_first.get(first), near_second.get(second))
    is_rescued = pair[0] in sole_users and pair[1] is None
    rescued += is_rescued
    piles[sole_users[pair[0]] if is_rescued else owners.get(pair, "undecided")].append(record)

report = sort("reads.fastq", "rescuing", "--rescue", "barcode1")
rows = report.split("\n\n")[1].splitlines()
assert rescued > 1000 and rows[2].split()[:2] == ["rescued", f"{rescued:,}"], report
