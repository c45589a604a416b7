#!/usr/bin/env python3
"""Runs the built server with room for few connections. Everyone still has to get in."""
import sys

sys.dont_write_bytecode = True
from support.harness import join, refusal, server

OPTIONS = "--parameters 1 --staleness 0 --learning-rate 1"


def worker_names(count):
    return [f"worker-{number}" for number in range(count)]


def too_many_workers_are_refused():
    assert "connections" in (refusal(worker_names(100), OPTIONS, files=128) or "it started")


too_many_workers_are_refused()
