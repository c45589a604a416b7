#!/usr/bin/env python3
"""Overlaps two checkpoints that each take longer than a request may wait for memory.

Run it in an empty folder, with the built server's path in PROGRAM and a free port in PORT.
"""
import pathlib
import sys

sys.dont_write_bytecode = True
sys.path.insert(0, str(pathlib.Path(__file__).resolve().parents[1] / "test"))
from slow_disk import two_checkpoints_overlap

two_checkpoints_overlap(sync_seconds=20)
