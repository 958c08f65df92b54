#!/usr/bin/env python3
"""Restarts the built server while other contents are waiting for a live archive's name.

It takes 16 minutes. After `stet release`, run it with BIN=out PORT=7000.
"""
import os, random, sys

sys.dont_write_bytecode = True
sys.path.insert(0, os.path.join(os.path.dirname(os.path.abspath(__file__)), "../test/support"))
from programs import cell, is_stored, start_server, stop_server
from relay import CAPACITY
from scene import fresh_scene

for is_killed in [True] + 20 * [False]:
    with fresh_scene() as scene:
        scene.send("a", 30, "1h")
        scene.run(3)
        os.mkdir("other")
        scene.send("other/a", 0.3, "1h")
        scene.run(random.uniform(6, 8))
        stop_server(scene.server)
        if is_killed:
            scene.senders["a"].kill()
        scene.server = start_server(CAPACITY)
        if is_killed:
            scene.run(4)
            assert cell("a", "SIZE") == "30.0 MB"
            assert scene.exit_code("other/a", within=16) == 0 and is_stored("other/a")
        else:
            assert scene.exit_code("a", within=120) == 0 and is_stored("a")
            assert scene.exit_code("other/a", within=10) == 1
