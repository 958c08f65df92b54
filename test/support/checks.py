"""Sends stored archives again all at once, and a new one beside them, on loopback."""
import os, re, time

from programs import is_stored, start_sender, start_server, status, stop_server

LINE_RATE = 12_500_000


def has_read_its_file(sender, size):
    with open(f"/proc/{sender.pid}/io") as counts:
        return int(counts.readline().split()[1]) >= size


def expect_new_archive_on_time(copies, size):
    # The files are sparse, and the server adopts them, so storing them takes no room or line.
    names = [f"old-{i}" for i in range(copies)]
    os.makedirs("data/archives")
    for name in names:
        for path in [name, f"data/archives/{name}"]:
            with open(path, "wb") as file:
                file.truncate(size)
    server = start_server(LINE_RATE)
    for sender in [start_sender(name, size, "1h") for name in names]:
        assert sender.wait(600) == 0
    stop_server(server)

    senders = [start_sender(name, size, "1h") for name in names]
    while not all(has_read_its_file(sender, size) for sender in senders):
        time.sleep(0.1)
    server = start_server(LINE_RATE)
    began = time.monotonic()
    time.sleep(3)
    assert start_sender("new", 30_000_000, "30s").wait(600) == 0
    row = next(line for line in status().splitlines() if line.startswith("new "))
    print(f"after {time.monotonic() - began:.0f} s: {row}", flush=True)
    assert re.search(r"stored on time .* [012]s  -$", row)
    assert is_stored("new")

    assert all(sender.wait(600) == 0 for sender in senders)
    print(f"after {time.monotonic() - began:.0f} s: all {copies} are checked", flush=True)
    stop_server(server)
