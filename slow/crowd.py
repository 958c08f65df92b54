#!/usr/bin/env python3
"""Runs a crowd of built senders through a relay that plays a 10 Mbit/s line with payments on it.

It takes seven minutes. After `stet release`, run it with BIN=out PORT=7000.
"""
import os, shutil, sys, tempfile, time

sys.dont_write_bytecode = True
sys.path.insert(0, os.path.join(os.path.dirname(os.path.abspath(__file__)), "../test/support"))
from programs import PORT, start_sender, start_server, status, stop_server
from relay import CAPACITY, Line


def surge(line, count):
    line.run(15, payments=0.9)
    wait, _, replies = line.run(30, payments=0.9)
    print(f"{count} senders: median wait {wait * 1000:.1f} ms, replies {replies:.1%} of the line")
    assert wait < 0.025 and replies <= 0.1
    assert status().count("\narchive-") == count

    line.run(30, payments=0.1)
    _, pieces, _ = line.run(30, payments=0.1)
    print(f"afterward: pieces {pieces / 0.9:.0%} of the spare line")
    assert pieces >= 0.7 * 0.9


def urgent(line, _count):
    sender = start_sender("urgent", 5_000_000, within="2m", port=PORT + 2)
    deadline = time.monotonic() + 120
    while sender.poll() is None and time.monotonic() < deadline:
        line.run(1, payments=0.1)
    print(f"the urgent archive had {deadline - time.monotonic():.0f} s to spare")
    assert sender.poll() == 0 and "stored on time" in status()


os.environ["BIN"] = os.path.abspath(os.environ["BIN"])
os.environ["PROGRAM"] = os.path.join(os.environ["BIN"], "main")
with tempfile.TemporaryDirectory() as folder:
    os.chdir(folder)
    for scene, count in [(surge, 256), (surge, 128), (urgent, 255)]:
        server, line, senders = start_server(CAPACITY), Line(), []
        for i in range(count):
            senders.append(start_sender(f"archive-{i}", 2_000_000, within="6h", port=PORT + 2))
            line.run(0.005, payments=0.1)
        line.run(30, payments=0.1)
        scene(line, count)
        for sender in senders:
            sender.kill()
        stop_server(server)
        line.near.close()
        shutil.rmtree("data")
