#!/usr/bin/env python3
"""Runs the built programs through a relay that plays a 4 Mbit/s line with payments on it."""
import collections, filecmp, os, select, socket, statistics, sys, time

sys.dont_write_bytecode = True
sys.path.insert(0, os.path.join(os.path.dirname(os.path.abspath(__file__)), "support"))
from programs import PORT, start_sender, start_server, status, stop_server

CAPACITY = 500_000  # Bytes a second.


class Line:
    def __init__(self, port):
        self.near, self.far = (socket.socket(type=socket.SOCK_DGRAM) for _ in range(2))
        self.near.bind(("127.0.0.1", port))
        self.far.connect(("127.0.0.1", PORT))
        self.in_transit = collections.deque()
        self.queued = 0
        self.sender = None

    def run(self, seconds, payments):
        """Returns a payment's median wait in seconds, and the part of the line the archive had."""
        waits, carried = [], 0
        began = last = time.monotonic()
        while last < began + seconds:
            ready, _, _ = select.select([self.near, self.far], [], [], 0.001)
            now = time.monotonic()
            self.queued = max(self.queued - (now - last) * CAPACITY * (1 - payments), 0)
            last = now
            waits.append(self.queued / CAPACITY)
            if self.near in ready:
                datagram, self.sender = self.near.recvfrom(2000)
                self.queued += len(datagram) + 48
                carried += len(datagram) + 48
                self.in_transit.append((now + self.queued / CAPACITY + 0.005, datagram))
            if self.far in ready:
                self.near.sendto(self.far.recv(2000), self.sender)
            while self.in_transit and self.in_transit[0][0] <= now:
                self.far.send(self.in_transit.popleft()[1])
        wait, part = statistics.median(waits), carried / CAPACITY / seconds
        print(f"payments {payments:.0%}: archive {part:.0%}, median wait {wait * 1000:.1f} ms")
        return wait, part


server = start_server(CAPACITY)
line = Line(PORT + 2)
sender = start_sender("ledger", 9_000_000, within="1s", port=PORT + 2)  # It's late from the start.

line.run(10, payments=0.1)
wait, part = line.run(5, payments=0.1)
assert wait < 0.025 and part > 0.3

line.run(2, payments=0.85)
wait, part = line.run(6, payments=0.85)
assert wait < 0.025 and part < 0.17
report = status()
assert "MISSED" in report, report

line.run(8, payments=0.1)
wait, part = line.run(3, payments=0.1)
assert wait < 0.025 and part > 0.3

deadline = time.monotonic() + 120
while sender.poll() is None and time.monotonic() < deadline:
    line.run(2, payments=0)
assert sender.poll() == 0 and filecmp.cmp("ledger", "data/archives/ledger", shallow=False)
stop_server(server)
