"""Runs the built program, $PROGRAM, for the scripts that check its pages."""
import collections
import os
import subprocess

# `recipe` is the options as the program printed them.
Run = collections.namedtuple("Run", "folder recipe")


def make(seed, plate_count, printed_each, *more):
    """Saves a puzzle in a folder of its own."""
    options = f"--seed {seed} --plates {plate_count} --shards {printed_each}".split() + list(more)
    folder = "puzzle" + "".join(options)
    print(*options, flush=True)
    said = subprocess.check_output([os.environ["PROGRAM"], folder, *options], text=True)
    return Run(folder, said.splitlines()[0].removeprefix("Made with "))
