#!/usr/bin/env python3
"""Runs a crowd of built senders through a relay that plays a 10 Mbit/s line with payments on it.

It takes seven minutes. After `stet release`, run it with BIN=out PORT=7000.
"""
import collections, os, selectors, shutil, socket, statistics, sys, tempfile, time

sys.dont_write_bytecode = True
sys.path.insert(0, os.path.join(os.path.dirname(os.path.abspath(__file__)), "../test/support"))
from programs import PORT, start_sender, start_server, status, stop_server

CAPACITY = 1_250_000  # Bytes a second.
BUFFER = 0.25  # Seconds.


class Line:
    def __init__(self):
        self.near = socket.socket(type=socket.SOCK_DGRAM)
        self.near.bind(("127.0.0.1", PORT + 2))
        self.far = {}  # A socket for each sender's address.
        self.selector = selectors.DefaultSelector()
        self.selector.register(self.near, selectors.EVENT_READ)
        self.in_transit = collections.deque()
        self.queued = 0

    def far_end(self, sender):
        if sender not in self.far:
            self.far[sender] = socket.socket(type=socket.SOCK_DGRAM)
            self.far[sender].connect(("127.0.0.1", PORT))
            self.selector.register(self.far[sender], selectors.EVENT_READ, sender)
        return self.far[sender]

    def run(self, seconds, payments):
        """Returns a payment's median wait, and the parts of the line that pieces and replies had."""
        waits, pieces, replies = [], 0, 0
        began = last = time.monotonic()
        while last < began + seconds:
            ready = self.selector.select(0.001)
            now = time.monotonic()
            self.queued = max(self.queued - (now - last) * CAPACITY * (1 - payments), 0)
            last = now
            waits.append(self.queued / CAPACITY)
            for key, _ in ready:
                datagram, source = key.fileobj.recvfrom(2000)
                cost = len(datagram) + 48
                if key.data:
                    replies += cost
                    self.near.sendto(datagram, key.data)
                elif self.queued < BUFFER * CAPACITY:
                    self.queued += cost
                    pieces += cost if datagram[0] == 2 else 0
                    due = now + self.queued / CAPACITY + 0.01
                    self.in_transit.append((due, self.far_end(source), datagram))
            while self.in_transit and self.in_transit[0][0] <= now:
                _, far, datagram = self.in_transit.popleft()
                far.send(datagram)
        return statistics.median(waits), pieces / CAPACITY / seconds, replies / CAPACITY / seconds


def surge(line, count):
    line.run(15, payments=0.9)
    wait, _, replies = line.run(30, payments=0.9)
    print(f"{count} senders: median wait {wait * 1000:.1f} ms, replies {replies:.1%} of the line")
    assert wait < 0.025 and replies <= 0.1
    assert status().count("\narchive-") == count

    line.run(30, payments=0.1)
    _, pieces, _ = line.run(30, payments=0.1)
    print(f"afterward: pieces {pieces / 0.9:.0%} of the spare line")
    assert pieces >= 0.7 * 0.9


def urgent(line, _count):
    sender = start_sender("urgent", 5_000_000, within="2m", port=PORT + 2)
    deadline = time.monotonic() + 120
    while sender.poll() is None and time.monotonic() < deadline:
        line.run(1, payments=0.1)
    print(f"the urgent archive had {deadline - time.monotonic():.0f} s to spare")
    assert sender.poll() == 0 and "stored on time" in status()


os.environ["BIN"] = os.path.abspath(os.environ["BIN"])
os.environ["PROGRAM"] = os.path.join(os.environ["BIN"], "main")
with tempfile.TemporaryDirectory() as folder:
    os.chdir(folder)
    for scene, count in [(surge, 256), (surge, 128), (urgent, 255)]:
        server, line, senders = start_server(CAPACITY), Line(), []
        for i in range(count):
            senders.append(start_sender(f"archive-{i}", 2_000_000, within="6h", port=PORT + 2))
            line.run(0.005, payments=0.1)
        line.run(30, payments=0.1)
        scene(line, count)
        for sender in senders:
            sender.kill()
        stop_server(server)
        line.near.close()
        shutil.rmtree("data")
