#!/usr/bin/env python3
"""Has the built server check 100 stored copies while a new archive arrives."""
import os, sys

sys.dont_write_bytecode = True
sys.path.insert(0, os.path.join(os.path.dirname(os.path.abspath(__file__)), "support"))
from checks import expect_new_archive_on_time

expect_new_archive_on_time(copies=100, size=100_000_000)
