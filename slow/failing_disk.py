#!/usr/bin/env python3
"""Reads the report while strace makes the built server's syncs or writes fail.

It takes five minutes. After `stet release`, run it with BIN=out PORT=7000.
"""
import os, sys

sys.dont_write_bytecode = True
sys.path.insert(0, os.path.join(os.path.dirname(os.path.abspath(__file__)), "../test/support"))
from programs import is_stored, start, status
from scene import fresh_scene

for fault in ["fsync,fdatasync:error=EIO", "fdatasync:error=EIO", "pwrite64:error=ENOSPC"]:
    with fresh_scene() as scene:
        scene.send("a", 30, "1h")
        scene.run(12)
        calls = fault.split(":")[0]
        strace = start(
            "strace", "-qq", "-f", "-o", os.devnull, f"--trace={calls}", f"--inject={fault}",
            "-p", str(scene.server.pid),
        )
        scene.run(6)
        for _ in range(100):
            report = status()
            assert report.startswith("line: the disk is failing or full\n"), report
            assert "1 in trouble" in report and "WILL MISS (disk)" in report, report
            scene.run(0.3)
        strace.terminate()
        scene.run(15)
        assert "disk" not in status(), status()
        assert scene.exit_code("a", within=120) == 0 and is_stored("a")
