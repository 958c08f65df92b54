#!/usr/bin/env python3
"""Runs the built programs on a 10 Mbit/s line that's too short for all their archives.

It takes eleven minutes. After `stet release`, run it with BIN=out PORT=7000.
"""
import os, sys, time

sys.dont_write_bytecode = True
sys.path.insert(0, os.path.join(os.path.dirname(os.path.abspath(__file__)), "../test/support"))
from programs import cell, command
from scene import fresh_scene


def final_outlook(scene, name):
    began = time.monotonic()
    scene.exit_code(name, within=180)
    outlook = cell(name, "OUTLOOK")
    print(f"{name}: {outlook}, after {time.monotonic() - began:.0f} s more", flush=True)
    return outlook


with fresh_scene() as scene:
    scene.send("already-late", 100, "1s")
    scene.send("ledger", 36, "65s")
    assert final_outlook(scene, "ledger") == "stored on time"
    assert cell("already-late", "SAVED") != "0%"

for choice, saved, lost in [
    (None, "cards", "loans"),
    ("rank loans high", "loans", "cards"),
    ("rank cards low", "loans", "cards"),
]:
    with fresh_scene() as scene:
        scene.send("cards", 34, "65s")
        scene.send("loans", 38, "65s")
        scene.run(1.8)
        assert choice is None or command(choice) == "done\n"
        assert final_outlook(scene, saved) == "stored on time"
        assert final_outlook(scene, lost) == "stored late"

with fresh_scene() as scene:
    scene.send_crowd(255, 2, "1s")
    scene.run(30)
    scene.send("ledger", 15, "60s")
    assert final_outlook(scene, "ledger") == "stored on time"
    scene.run(15, payments=0.9)
    wait = scene.run(30, payments=0.9).wait
    print(f"median wait {wait * 1000:.1f} ms")
    assert wait < 0.025

with fresh_scene() as scene:
    scene.send("audit", 100, "1h")
    scene.run(15)
    assert command("pause audit") == "done\n"
    scene.run(1)
    assert scene.run(30).pieces == 0 and cell("audit", "OUTLOOK") == "paused"
    yielded = cell("audit", "YIELDED")
    scene.run(5, payments=1.1)
    scene.run(3)
    assert cell("audit", "YIELDED") == yielded
    assert command("resume audit") == "done\n" and cell("audit", "OUTLOOK") == "starting"
    assert final_outlook(scene, "audit") == "stored on time"
