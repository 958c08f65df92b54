#!/usr/bin/env python3
"""Runs the built programs at full size through swapped files, restarts, a batch of small files, a
failing disk and many checks.

It takes 25 minutes, and needs strace. After `stet release`, run it with BIN=out PORT=7000. To run
just some of its parts, name them.
"""
import os, random, re, statistics, sys, time

sys.dont_write_bytecode = True
sys.path.insert(0, os.path.join(os.path.dirname(os.path.abspath(__file__)), "../test/support"))
from checks import expect_new_archive_on_time
from programs import (
    cell, is_stored, start, start_sender, start_server, status, stop_server, write_archive,
)
from relay import CAPACITY, RELAY_PORT
from scene import fresh_folder, fresh_scene


def swapped_files():
    for size in [4, 1_000_000_000]:
        with fresh_folder():
            write_archive("restored", size)
            server = start_server(125_000_000)
            sender = start_sender("big", 1_000_000_000, "1h")
            while not re.search(r"^big .* 100% ", status(), re.MULTILINE):
                time.sleep(0.01)
            os.rename("restored", "data/partial/big")
            if sender.wait(300) != 0:
                assert sender.poll() == 1 and not os.path.exists("data/archives/big")
                assert start_sender("big", 1_000_000_000, "1h").wait(300) == 0
            assert is_stored("big")
            stop_server(server)


def restarts():
    for is_killed in [True] + 20 * [False]:
        with fresh_scene() as scene:
            scene.send("a", 30, "1h")
            scene.run(3)
            os.mkdir("other")
            scene.send("other/a", 0.3, "1h")
            scene.run(random.uniform(6, 8))
            stop_server(scene.server)
            if is_killed:
                scene.senders["a"].kill()
            scene.server = start_server(CAPACITY)
            if is_killed:
                scene.run(4)
                assert cell("a", "SIZE") == "30.0 MB"
                assert scene.exit_code("other/a", within=16) == 0 and is_stored("other/a")
            else:
                assert scene.exit_code("a", within=120) == 0 and is_stored("a")
                assert scene.exit_code("other/a", within=10) == 1


def small_files():
    with fresh_scene() as scene:
        end, waits, sender = time.monotonic() + 150, [], None
        while time.monotonic() < end:
            if not sender or sender.poll() == 0:
                sender = start_sender(f"file-{len(waits)}", 70_000, "1h", port=RELAY_PORT)
            waits.append((time.monotonic(), scene.run(0.01, payments=0.97).wait))
        wait = statistics.median(wait for at, wait in waits if at > end - 30)
        print(f"median wait {wait * 1000:.1f} ms")
        assert wait < 0.025 and sender.poll() in [None, 0]
        sender.kill()


def failing_disk():
    for fault in ["fsync,fdatasync:error=EIO", "fdatasync:error=EIO", "pwrite64:error=ENOSPC"]:
        with fresh_scene() as scene:
            scene.send("a", 30, "1h")
            scene.run(12)
            calls = fault.split(":")[0]
            strace = start(
                "strace", "-qq", "-f", "-o", os.devnull, f"--trace={calls}", f"--inject={fault}",
                "-p", str(scene.server.pid),
            )
            scene.run(6)
            for _ in range(100):
                report = status()
                assert report.startswith("line: the disk is failing or full\n"), report
                assert "1 in trouble" in report and "WILL MISS (disk)" in report, report
                scene.run(0.3)
            strace.terminate()
            scene.run(15)
            assert "disk" not in status(), status()
            assert scene.exit_code("a", within=120) == 0 and is_stored("a")


def many_checks():
    for copies, size in [(100, 400_000_000), (400, 100_000_000)]:
        with fresh_folder():
            expect_new_archive_on_time(copies, size)


for part in [swapped_files, restarts, small_files, failing_disk, many_checks]:
    if part.__name__ in sys.argv or len(sys.argv) == 1:
        part()
        print(f"{part.__name__}: passed", flush=True)
