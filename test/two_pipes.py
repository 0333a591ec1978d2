#!/usr/bin/env python3
"""Writes both files of a lane into pipes from one thread, which blocks if either isn't being read."""
import random
import signal
import zlib

from pipe_helpers import check_sorted, records, sort

signal.alarm(300)
rng = random.Random(1)


def pieces(reads, step, is_gzipped):
    plain = [b"".join(reads[at : at + step]) for at in range(0, len(reads), step)]
    packer = zlib.compressobj(1, zlib.DEFLATED, 31)
    return [*map(packer.compress, plain), packer.flush()] if is_gzipped else [*plain, b""]


def in_turns(firsts, seconds, cores="4"):
    """Writes a piece to each pipe in turn, having opened the mates' first."""

    def write(reads, mates):
        for first, second in zip(firsts, seconds, strict=True):
            reads.write(first)
            mates.write(second)

    return sort(write, cores, opening=("r2", "r1"))


lanes = {
    "by_pairs": (records(rng, 30_000, 150), records(rng, 30_000, 170), 1),
    "by_batches": (records(rng, 30_000, 150), records(rng, 30_000, 150), 3000),
    "uneven": (records(rng, 3000, 10), records(rng, 3000, 5000), 1),
}
for name, (reads, mates, step) in lanes.items():
    # A packer would hold back all of the uneven lane's short reads.
    for packed in [(0, 0), (0, 1)] + [(1, 0), (1, 1)] * (name != "uneven"):
        given = pieces(reads, step, packed[0]), pieces(mates, step, packed[1])
        for cores in "14":
            print(name, packed, cores, flush=True)
            check_sorted(in_turns(*given, cores), reads, mates)

# All of these short reads pack into less than a segment, which can't wait for 20 MB of mates.
reads, mates = records(rng, 2000, 10), records(rng, 2000, 5000)
packer = zlib.compressobj(1, zlib.DEFLATED, 31)
flushed = [packer.compress(read) + packer.flush(zlib.Z_SYNC_FLUSH) for read in reads]
check_sorted(in_turns([*flushed, packer.flush()], [*mates, b""]), reads, mates)

[read] = records(rng, 1, 4)
member = b"".join(pieces([read], 1, True))
assert in_turns([read], [member[:-1]]) == (2, "barsort: r2: the gzip data is truncated\n", [])
ended = "barsort: the files are out of step at pair 1: r1 has ended\n"
assert in_turns([b""], [member]) == (2, ended, [])
