#!/usr/bin/env python3
"""Runs a crowd of built senders through a relay that plays a 10 Mbit/s line with payments on it.

It takes seven minutes. After `stet release`, run it with BIN=out PORT=7000.
"""
import os, sys, time

sys.dont_write_bytecode = True
sys.path.insert(0, os.path.join(os.path.dirname(os.path.abspath(__file__)), "../test/support"))
from programs import status
from scene import fresh_scene

for count in [256, 128]:
    with fresh_scene() as scene:
        scene.send_crowd(count, 2, "6h")
        scene.run(30)
        scene.run(15, payments=0.9)
        surge = scene.run(30, payments=0.9)
        print(f"{count} senders: median wait {surge.wait * 1000:.1f} ms")
        print(f"replies {surge.replies:.1%} of the line")
        assert surge.wait < 0.025 and surge.replies <= 0.1
        assert status().count("\narchive-") == count

        scene.run(30)
        pieces = scene.run(30).pieces
        print(f"afterward: pieces {pieces / 0.9:.0%} of the spare line")
        assert pieces >= 0.7 * 0.9

with fresh_scene() as scene:
    scene.send_crowd(255, 2, "6h")
    scene.run(30)
    scene.send("urgent", 5, "2m")
    began = time.monotonic()
    exit_code = scene.exit_code("urgent", within=120)
    print(f"the urgent archive had {began + 120 - time.monotonic():.0f} s to spare")
    assert exit_code == 0 and "stored on time" in status()
