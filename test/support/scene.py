"""A fresh server behind the relay, with its senders, for the scripts in slow/."""
import contextlib, os, re, tempfile, time

from programs import PORT, start_sender, start_server, status, stop_server
from relay import CAPACITY, Line


class Scene:
    def __init__(self):
        self.server, self.line, self.senders = start_server(CAPACITY), Line(), {}

    def send(self, name, megabytes, within):
        self.senders[name] = start_sender(name, megabytes * 1_000_000, within, port=PORT + 2)

    def run(self, seconds):
        return self.line.run(seconds, payments=0.1)

    def outcome(self, name):
        began = time.monotonic()
        while self.senders[name].poll() is None and time.monotonic() < began + 180:
            self.run(0.5)
        outlook = cell(name, "OUTLOOK")
        print(f"{name}: {outlook}, after {time.monotonic() - began:.0f} s more", flush=True)
        return outlook


@contextlib.contextmanager
def fresh_scene():
    with tempfile.TemporaryDirectory() as folder:
        os.chdir(folder)
        scene = Scene()
        yield scene
        for sender in scene.senders.values():
            sender.kill()
        stop_server(scene.server)
        scene.line.near.close()


def cell(name, column):
    headings, *rows = (re.split("  +", line) for line in status().splitlines()[6:])
    return next(row for row in rows if row[0] == name)[headings.index(column)]


os.environ["BIN"] = os.path.abspath(os.environ["BIN"])
os.environ["PROGRAM"] = os.path.join(os.environ["BIN"], "main")
