#!/usr/bin/env python3
"""Sends a batch of 70 kB files with the built programs, beside payments at 97% of the line.

It takes three minutes. After `stet release`, run it with BIN=out PORT=7000.
"""
import os, statistics, sys, time

sys.dont_write_bytecode = True
sys.path.insert(0, os.path.join(os.path.dirname(os.path.abspath(__file__)), "../test/support"))
from programs import start_sender
from relay import RELAY_PORT
from scene import fresh_scene

with fresh_scene() as scene:
    end, waits, sender = time.monotonic() + 150, [], None
    while time.monotonic() < end:
        if not sender or sender.poll() == 0:
            sender = start_sender(f"file-{len(waits)}", 70_000, "1h", port=RELAY_PORT)
        waits.append((time.monotonic(), scene.run(0.01, payments=0.97).wait))
    wait = statistics.median(wait for at, wait in waits if at > end - 30)
    print(f"median wait {wait * 1000:.1f} ms")
    assert wait < 0.025 and sender.poll() in [None, 0]
    sender.kill()
