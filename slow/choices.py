#!/usr/bin/env python3
"""Runs the built programs on a 10 Mbit/s line that's too short for all their archives.

It takes eleven minutes. After `stet release`, run it with BIN=out PORT=7000.
"""
import os, sys

sys.dont_write_bytecode = True
sys.path.insert(0, os.path.join(os.path.dirname(os.path.abspath(__file__)), "../test/support"))
from programs import command
from scene import cell, fresh_scene

with fresh_scene() as scene:
    scene.send("already-late", 100, "1s")
    scene.send("ledger", 36, "65s")
    assert scene.outcome("ledger") == "stored on time" and cell("already-late", "SAVED") != "0%"

for choice, saved, lost in [
    (None, "cards", "loans"),
    ("rank loans high", "loans", "cards"),
    ("rank cards low", "loans", "cards"),
]:
    with fresh_scene() as scene:
        scene.send("cards", 34, "65s")
        scene.send("loans", 38, "65s")
        scene.run(1.8)
        assert choice is None or command(choice) == "done\n"
        assert scene.outcome(saved) == "stored on time" and scene.outcome(lost) == "stored late"

with fresh_scene() as scene:
    for i in range(255):
        scene.send(f"archive-{i}", 2, "1s")
        scene.run(0.005)
    scene.run(30)
    scene.send("ledger", 15, "60s")
    assert scene.outcome("ledger") == "stored on time"
    scene.line.run(15, payments=0.9)
    wait, _, _ = scene.line.run(30, payments=0.9)
    print(f"median wait {wait * 1000:.1f} ms")
    assert wait < 0.025

with fresh_scene() as scene:
    scene.send("audit", 100, "1h")
    scene.run(15)
    assert command("pause audit") == "done\n"
    scene.run(1)
    _, pieces, _ = scene.run(30)
    assert pieces == 0 and cell("audit", "OUTLOOK") == "paused"
    yielded = cell("audit", "YIELDED")
    scene.line.run(5, payments=1.1)
    scene.run(3)
    assert cell("audit", "YIELDED") == yielded
    assert command("resume audit") == "done\n" and cell("audit", "OUTLOOK") == "starting"
    assert scene.outcome("audit") == "stored on time"
