#!/usr/bin/env python3
"""Fills the built server's memory with releases, and has a manager withdraw the one in force,
which has been extended."""
import json
from pathlib import Path

from filling import withdraw_when_full
from harness import longest_codes

if __name__ == "__main__":
    sample = json.loads((Path(__file__).parent.parent / "sample-table.json").read_text())
    withdraw_when_full("64M", sample, ["deira"] + longest_codes(100))
