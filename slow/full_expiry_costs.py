#!/usr/bin/env python3
"""Runs test/expiry_costs.py at full size, which takes a minute or two.

Run it by hand, after `stet build`.
"""
import os
import pathlib
import sys
import tempfile

sys.path.append(str(pathlib.Path(__file__).resolve().parent.parent / "test"))
import expiry_costs

with tempfile.TemporaryDirectory() as folder:
    os.chdir(folder)
    expiry_costs.main(drawn_stores=8, mentions=100_000, followers=1_000_000)
