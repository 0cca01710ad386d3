#!/usr/bin/env python3
"""Runs the built program, and looks at puzzles without finds as a browser draws them."""
import sys

sys.dont_write_bytecode = True
import browser
from looking import PAPERS, check_longest_footer, check_puzzle

browser.skip_without_chromium()
check_puzzle(1, 8, 4, "a4")  # This has every glaze and every picture.
check_puzzle(2, 2, 16, "letter", "--one-glaze")
for paper in PAPERS:
    check_longest_footer(paper)
