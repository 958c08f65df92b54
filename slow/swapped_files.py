#!/usr/bin/env python3
"""Swaps another file in for a partial one of 1 GB, while the built server is checking it.

It takes two minutes. After `stet release`, run it with BIN=out PORT=7000.
"""
import os, re, sys, time

sys.dont_write_bytecode = True
sys.path.insert(0, os.path.join(os.path.dirname(os.path.abspath(__file__)), "../test/support"))
from programs import is_stored, start_sender, start_server, status, stop_server, write_archive
from scene import fresh_folder

for size in [4, 1_000_000_000]:
    with fresh_folder():
        write_archive("restored", size)
        server = start_server(125_000_000)
        sender = start_sender("big", 1_000_000_000, "1h")
        while not re.search(r"^big .* 100% ", status(), re.MULTILINE):
            time.sleep(0.01)
        os.rename("restored", "data/partial/big")
        if sender.wait(300) != 0:
            assert sender.poll() == 1 and not os.path.exists("data/archives/big")
            assert start_sender("big", 1_000_000_000, "1h").wait(300) == 0
        assert is_stored("big")
        stop_server(server)
