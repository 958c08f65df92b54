#!/usr/bin/env python3
"""Has the built server check 40 GB of stored copies while a new archive arrives.

It takes four minutes. After `stet release`, run it with BIN=out PORT=7000.
"""
import os, sys

sys.dont_write_bytecode = True
sys.path.insert(0, os.path.join(os.path.dirname(os.path.abspath(__file__)), "../test/support"))
from checks import expect_new_archive_on_time
from scene import fresh_folder

for copies, size in [(100, 400_000_000), (400, 100_000_000)]:
    with fresh_folder():
        expect_new_archive_on_time(copies, size)
