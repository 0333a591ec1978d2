#!/usr/bin/env python3
"""Writes both files of a lane into pipes from one program, which pauses between its writes."""
import concurrent.futures
import gzip
import random
import time
import zlib

from pipe_helpers import check_sorted, records, sort


# The packer holds back nearly all of the short reads, whose mates pack into about 850 KB.
def short_reads_and_long_mates():
    rng = random.Random(1)
    files = records(rng, 5000, 8), records(rng, 5000, 300)

    def write(first, second):
        with gzip.open(first, "wb") as reads, gzip.open(second, "wb") as mates:
            for number, (read, mate) in enumerate(zip(*files)):
                reads.write(read)
                mates.write(mate)
                if number % 100 == 0:
                    time.sleep(0.05)

    check_sorted(sort(write), *files)


def pack(rng, reads):
    """Returns plain text, one gzip member, or many."""
    way = rng.choice(["plain", "stored", "member", "member", "members"])
    if way == "plain":
        return b"".join(reads)
    if way == "members":
        return b"".join(gzip.compress(b"".join(reads[at : at + 50]), 1) for at in range(0, len(reads), 50))
    return gzip.compress(b"".join(reads), zlib.Z_NO_COMPRESSION if way == "stored" else 1)


def dribble(rng, pipe, data):
    """Writes pieces of any size from one byte up, with pauses on either side of what ends a segment."""
    smallest = rng.choice([0, 8, 14])
    at = 0
    while at < len(data):
        size = int(2 ** rng.uniform(smallest, 18))
        pipe.write(data[at : at + size])
        pipe.flush()
        time.sleep(rng.choice([0, 0.005, 0.03, 0.05]))
        at += size


def any_writer(seed):
    """Gets the whole of the stated read-ahead ahead in one pipe, before it starts on the other."""
    rng = random.Random(seed)
    files = [records(rng, 12_000, 200) for _ in "12"]
    streams = [pack(rng, reads) for reads in files]
    leader = rng.randrange(2)
    lead = 1_000_000 if streams[leader].startswith(b"\x1f") else 4_000_000
    assert len(streams[leader]) > lead + 200_000

    def write(*pipes):
        dribble(rng, pipes[leader], streams[leader][:lead])
        with concurrent.futures.ThreadPoolExecutor() as other:
            other.submit(finish, pipes[leader], streams[leader][lead:])
            finish(pipes[1 - leader], streams[1 - leader])

    check_sorted(sort(write, rng.choice("1248")), *files)


def finish(pipe, rest):
    with pipe:
        pipe.write(rest)


with concurrent.futures.ThreadPoolExecutor(13) as pool:
    runs = {f"writer {seed}": pool.submit(any_writer, seed) for seed in range(12)}
    runs["short reads"] = pool.submit(short_reads_and_long_mates)
failures = {name: run.exception() for name, run in runs.items() if run.exception()}
assert not failures, failures
