#!/usr/bin/env python3
"""Takes the built server to its limits: the most senders, the fullest catalog, the largest offer."""
import hmac, itertools, os, socket, struct, sys, time

sys.dont_write_bytecode = True
sys.path.insert(0, os.path.join(os.path.dirname(os.path.abspath(__file__)), "support"))
from programs import KEY, PORT, command, is_stored, start_sender, start_server, status, stop_server

GRANT, VERDICT = 4, 5
CORRUPT, BUSY, STALE = 2, 3, 6


# This is written from PROTOCOL.md, and shares nothing with the programs.
def signed(message):
    return message + hmac.digest(KEY.encode(), message, "sha256")


def offer(transfer, challenge, name, size):
    fields = struct.pack(">BQ16sQQ", 1, transfer, challenge, size, 3_600_000)
    return signed(fields + bytes(32) + name.encode())


def ask(transfer, *datagrams):
    """Repeats the datagrams until that transfer gets a reply, and returns its kind and fields."""
    for _ in range(60):
        for datagram in datagrams:
            client.send(datagram)
        try:
            while True:
                reply = client.recv(2000)
                assert reply == signed(reply[:-32])
                if reply[1:9] == struct.pack(">Q", transfer):
                    return reply[0], reply[9:-32]
        except socket.timeout:
            pass
    raise AssertionError("no reply")


def fresh_challenge():
    transfer = next(transfers)
    kind, fields = ask(transfer, offer(transfer, bytes(16), "any", 0))
    assert (kind, fields[0]) == (VERDICT, STALE)
    return fields[1:]


transfers = itertools.count(2)
server = start_server(125_000_000)
client = socket.socket(type=socket.SOCK_DGRAM)
client.connect(("127.0.0.1", PORT))
client.settimeout(0.5)

# More senders than the server takes at once, one large archive, and some noise.
sizes = {"large": 100_000_000, **{f"small-{i}": 100_000 for i in range(270)}}
senders = [start_sender(name, size, within="10m") for name, size in sizes.items()]
for size in range(0, 9000, 7):
    client.send(os.urandom(size))
for name, sender in zip(sizes, senders):
    assert sender.wait(300) == 0
    assert is_stored(name)

# The largest archive is asked for in full.
largest, fields, challenge = 1 << 44, b"", fresh_challenge()
for sequence in range(100):
    probe = signed(struct.pack(">BQQQ", 3, 1, sequence, time.monotonic_ns() // 1000))
    kind, fields = ask(1, offer(1, challenge, "largest", largest), probe)
    assert kind == GRANT
    if fields[18:]:
        break
assert fields[16:] == struct.pack(">HQQ", 100, 0, -(-largest // 1152))

# An empty archive with a wrong digest stays unfinished, so these fill the catalog.
names = {f"{i:0200}" for i in range(9_999)}
while names:
    challenge = fresh_challenge()
    offered = {next(transfers): name for name in itertools.islice(names, 50)}
    for transfer, name in offered.items():
        client.send(offer(transfer, challenge, name, 0))
    while offered:
        try:
            reply = client.recv(2000)
        except socket.timeout:
            break
        name = offered.pop(int.from_bytes(reply[1:9], "big"), None)
        if name and reply[9] != BUSY:
            assert (reply[0], reply[9]) == (VERDICT, CORRUPT)
            names.remove(name)
transfer = next(transfers)
kind, fields = ask(transfer, offer(transfer, fresh_challenge(), "one-too-many", 0))
assert (kind, fields[0]) == (VERDICT, BUSY)

# The commands work on a full catalog, for the largest archive and the longest name.
for name in ["largest", f"{0:0200}"]:
    for words in [f"rank {name} high", f"retarget {name} 3650d", f"pause {name}"]:
        assert command(words) == "done\n"
assert command("resume largest") == "done\n"

report = status()
assert report.count("  high\n") == 2 and report.count("(paused)") == 1
assert "10000 unfinished" in report and len(report.splitlines()) == 7 + 10_000 + 20, report[:500]
stop_server(server)
