#!/usr/bin/env python3
"""Withdraws the largest release from a full store, with the least memory that README.md asks for.

From an empty folder, with the built server's path in PROGRAM:

    PORT=8095 URL=http://127.0.0.1:8095 full_store_largest.py
"""
import sys
from pathlib import Path

sys.path.insert(0, str(Path(__file__).parent.parent / "test"))
from filling import withdraw_when_full
from harness import largest_table, longest_codes

withdraw_when_full("512M", largest_table(0), longest_codes())
