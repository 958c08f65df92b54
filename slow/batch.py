#!/usr/bin/env python3
"""Sends batches of archives with the built programs, on a 10 Mbit/s line.

It takes three minutes. After `stet release`, run it with BIN=out PORT=7000.
"""
import os, re, sys, time

sys.dont_write_bytecode = True
sys.path.insert(0, os.path.join(os.path.dirname(os.path.abspath(__file__)), "../test/support"))
from programs import cell, command, is_stored, start_server, status, stop_server, write_archive
from relay import CAPACITY
from scene import fresh_scene


def rate(text):
    number, unit = re.match(r"([\d.]+) (\w+)/s", text).groups()
    return float(number) * {"B": 1, "kB": 1e3, "MB": 1e6}[unit]


def total():
    allowance = rate(status().split("allowance: ")[1])
    print(f"  total {allowance / 1000:.0f} kB/s", flush=True)
    return allowance


def store(scene, name, megabytes):
    scene.send(name, megabytes, "1h")
    assert scene.exit_code(name, within=60) == 0 and is_stored(name)


def start_second(scene, after):
    """Returns once the server has heard its sender, which reads the whole file first."""
    scene.run(after)
    scene.send("second", 100, "1h")
    while not re.search(r"^second .*B/s", status(), re.MULTILINE):
        scene.run(0.01)


with fresh_scene() as scene:
    began = time.monotonic()
    for i in range(10):
        store(scene, f"file-{i}", 1)
    print(f"ten files took {time.monotonic() - began:.1f} s")
    assert time.monotonic() - began < 35

with fresh_scene() as scene:
    store(scene, "first", 3)
    start_second(scene, after=3)
    for seconds in [0.5, 2]:
        scene.run(seconds)
        assert total() >= 700_000 and rate(cell("second", "SHARE")) >= 700_000

for is_restarted in [False, True]:
    with fresh_scene() as scene:
        store(scene, "first", 3)
        if is_restarted:
            stop_server(scene.server)
            scene.server = start_server(CAPACITY)
        start_second(scene, after=0.01 if is_restarted else 12)
        while rate(cell("second", "SHARE")) == 0:
            scene.run(0.01)
        scene.run(0.5)
        assert total() < 100_000

with fresh_scene() as scene:
    scene.send("first", 100, "1h")
    scene.run(8)
    scene.senders["first"].kill()
    start_second(scene, after=3)
    scene.run(0.5)
    assert total() < 100_000

with fresh_scene() as scene:
    store(scene, "first", 3)
    stored_at = time.monotonic()
    store(scene, "empty", 0)
    store(scene, "first", 3)
    start_second(scene, after=stored_at + 5 - time.monotonic())
    scene.run(0.5)
    assert total() >= 700_000

with fresh_scene() as scene:
    start_second(scene, after=0.01)
    scene.senders["second"].kill()
    scene.run(6)
    assert command("pause second") == "done\n"
    store(scene, "first", 3)
    start_second(scene, after=3)
    scene.run(0.5)
    assert total() < 100_000 and cell("second", "SHARE") == "0 B/s"

with fresh_scene() as scene:
    write_archive("second", 100_000_000)  # The relay stops meanwhile, which `long` would feel.
    scene.send("long", 100, "1h")
    store(scene, "first", 1)
    scene.run(3)
    before = total()
    start_second(scene, after=0.01)
    scene.run(0.15)
    assert total() >= before

# As many senders as there may be take up the total at once, on a line that has filled up meanwhile.
with fresh_scene() as scene:
    store(scene, "first", 3)
    scene.send_crowd(256, 1, "1h", payments=0.9)
    scene.run(15, payments=0.9)
    wait = scene.run(15, payments=0.9).wait
    print(f"median wait {wait * 1000:.1f} ms")
    assert wait < 0.025
