#!/usr/bin/env python3
"""Decides a year of forty full lists in U+FDFA, which is compared as 18 characters."""
from helpers.prize import add_houses, serving
from helpers.workloads import run_year_in_letter

with serving():
    run_year_in_letter(2021, add_houses(40), "\ufdfa")
