#!/usr/bin/env python3
"""Decides a year of 120 full lists in each kind of text that's costly to compare.

It takes minutes, so the gate leaves it out. After `stet build`, run:

    PROGRAM=tmp/main URL=http://127.0.0.1:8080 kit/bin/with-database slow/alphabets.py
"""
import pathlib
import sys

sys.path.append(str(pathlib.Path(__file__).resolve().parent.parent / "test"))
from helpers.prize import add_houses, serving
from helpers.workloads import run_year_in_letter

# A Hangul syllable, a letter with three accents, a word in one square, and the longest ligature.
LETTERS = "\ud7a3\u1f82\u3316\ufdfa"

with serving():
    houses = add_houses(120)
    for year, letter in enumerate(LETTERS, 2021):
        run_year_in_letter(year, houses, letter)
