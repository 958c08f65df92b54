#!/usr/bin/env python3
"""Runs the built programs through a relay that plays a 4 Mbit/s line with payments on it."""
import math, os, sys

sys.dont_write_bytecode = True
sys.path.insert(0, os.path.join(os.path.dirname(os.path.abspath(__file__)), "support"))
from programs import is_stored, start_sender, start_server, status, stop_server
from relay import RELAY_PORT, Line

CAPACITY = 500_000  # Bytes a second.


def measure(seconds, payments):
    """Returns a payment's median wait in seconds, and the part of the line the archive had."""
    outcome = line.run(seconds, payments)
    wait, part = outcome.wait, outcome.sent
    print(f"payments {payments:.0%}: archive {part:.0%}, median wait {wait * 1000:.1f} ms")
    return wait, part


server = start_server(CAPACITY)
line = Line(CAPACITY, buffer=math.inf, route=0.005)
sender = start_sender("ledger", 9_000_000, within="1s", port=RELAY_PORT)  # It starts late.

line.run(10, payments=0.1)
wait, part = measure(5, payments=0.1)
assert wait < 0.025 and part > 0.3

line.run(2, payments=0.85)
wait, part = measure(6, payments=0.85)
assert wait < 0.025 and part < 0.17
report = status()
assert "MISSED" in report, report

line.run(8, payments=0.1)
wait, part = measure(3, payments=0.1)
assert wait < 0.025 and part > 0.3

assert line.run_until_exit(sender, within=120, payments=0) == 0 and is_stored("ledger")
stop_server(server)
