"""A fresh server behind the relay, with its senders, for the scripts in slow/."""
import contextlib, os, tempfile

from programs import start_sender, start_server, stop_server
from relay import CAPACITY, RELAY_PORT, Line


class Scene:
    def __init__(self):
        self.server, self.line, self.senders = start_server(CAPACITY), Line(), {}

    def send(self, path, megabytes, within):
        self.senders[path] = start_sender(path, round(megabytes * 1e6), within, port=RELAY_PORT)

    def send_crowd(self, count, megabytes, within, **conditions):
        for i in range(count):
            self.send(f"archive-{i}", megabytes, within)
            self.run(0.005, **conditions)

    def run(self, seconds, **conditions):
        return self.line.run(seconds, **conditions)

    def exit_code(self, path, within):
        return self.line.run_until_exit(self.senders[path], within)


@contextlib.contextmanager
def fresh_folder():
    with tempfile.TemporaryDirectory() as folder:
        os.chdir(folder)
        yield


@contextlib.contextmanager
def fresh_scene():
    with fresh_folder():
        scene = Scene()
        yield scene
        for sender in scene.senders.values():
            sender.kill()
        stop_server(scene.server)
        scene.line.close()
