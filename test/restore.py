#!/usr/bin/env python3
"""Runs the built program, and checks the rules in NOTES.md against the SVG files alone."""
import sys

sys.dont_write_bytecode = True
import measuring
import program
from measuring import can_be_laid_together, fit_at_rim


def check(seed, plate_count, printed_each, *more):
    """Returns the puzzle's code."""
    puzzle = measuring.read_puzzle(program.make(seed, plate_count, printed_each, *more))
    measuring.check_plates(puzzle, plate_count, printed_each)
    measuring.check_none_match(measuring.real_cracks(puzzle))
    return puzzle.code


assert can_be_laid_together((0, 40), (0, 17j, 2.99 + 20j, 23j, 40j))
assert not can_be_laid_together((0, 40), (0, 17j, 3.02 + 20j, 23j, 40j))
assert fit_at_rim((85, 65 + 1.49j), (30j, 85j))
assert not fit_at_rim((85, 65 + 1.51j), (30j, 85j))

codes = [
    check(1, 2, 3),
    check(152, 2, 3),  # One of its plates once had no fork.
    check(642, 2, 3, "--one-glaze"),  # Its fish was once on the missing shard.
    check(2, 3, 9),
    check(1, 3, 9),  # Two cracks of one plate once matched at the rim.
    check(34, 3, 9),  # So did two cracks of different plates.
    check(295, 3, 9),  # Its gap once cut a shard off.
    check(3, 8, 3, "--paper", "letter"),
    check(4, 4, 14, "--one-glaze"),
    check(3, 3, 9, "--paper", "letter"),  # Two of its cracks were once within 1.43 mm.
    check(5, 8, 16, "--paper", "letter"),  # This is the largest puzzle.
]
assert len(set(codes)) == len(codes), "two puzzles have the same code"
