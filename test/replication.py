#!/usr/bin/env python3
"""Checks that the same seed and options still give the same sheets, byte for byte.

A footer that's already printed has to make its sheet again, so don't update a digest to pass.
"""
import hashlib
from pathlib import Path

import program

# Each run's options, and the start of the SHA-256 of its files' names and contents.
RUNS = [
    ("--seed 7 --trials 2 --hints", "5596451414d59577"),
    ("--seed 63 --first 2 --trials 1 --socks 5 --grade routine", "8523b979e3c1b4ce"),
    ("--seed 63 --first 2 --trials 1 --socks 5 --grade awkward", "4e1ab78a830c820e"),
    ("--seed 1 --first 6 --trials 2 --stitched 8 --hints", "1564b8bf3bf7f9e7"),
    ("--seed 1 --first 12 --trials 1 --hints", "b354058de061869e"),
    (f"--seed {2**64 - 1} --first 999 --trials 1 --grade routine --socks 8", "7ef139ba7c55c1ac"),
]


def digest_of(folder):
    digest = hashlib.sha256()
    for path in sorted(folder.iterdir()):
        digest.update(path.name.encode() + path.read_bytes())
    return digest.hexdigest()[:16]


def main():
    for at, (options, expected) in enumerate(RUNS):
        folder = Path(f"run-{at}")
        program.run(folder, options)
        assert digest_of(folder) == expected, f"the sheets of {options} have changed"


main()
