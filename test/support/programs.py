"""Starts the built programs for the scripts, and makes sure that they stop."""
import atexit, fcntl, filecmp, os, re, socket, subprocess

PORT = int(os.environ["PORT"])  # The senders' port. The next one is the operators'.
BIN = os.path.abspath(os.environ["BIN"])  # A script may move to another folder.
SERVER = os.path.abspath(os.environ.get("PROGRAM", f"{BIN}/main"))
KEY = "the-key-of-both-sites"
TOKEN = "an-operators-own-token"

# The scripts take turns, since one's load on this machine would look like queueing to the other.
turn = open(__file__)
fcntl.flock(turn, fcntl.LOCK_EX)


def start(*command, **options):
    env = {**os.environ, "ARCHIVE_KEY": KEY, "OPERATORS": f"olga:{TOKEN}"}
    process = subprocess.Popen(command, env=env, **options)
    atexit.register(process.kill)
    return process


def start_server(line_rate):
    server = start(
        SERVER, "--data=data", f"--line-rate={line_rate}",
        f"--listen=127.0.0.1:{PORT}", f"--status=127.0.0.1:{PORT + 1}",
        stdout=subprocess.PIPE, stderr=open("server.log", "w"),
    )
    assert server.stdout.readline().startswith(b"receiving on"), open("server.log").read()
    return server


def stop_server(server):
    server.terminate()
    assert server.wait(20) == 0, open("server.log").read()


def write_archive(name, size):
    """A name that was sent before has the same contents again."""
    if not os.path.exists(name):
        with open(name, "wb") as file:
            file.write(os.urandom(size))


def start_sender(name, size, within, port=PORT):
    write_archive(name, size)
    return start(
        f"{BIN}/send", name, f"--to=127.0.0.1:{port}",
        f"--within={within}", "--patience=1m", stdout=subprocess.DEVNULL,
    )


def is_stored(path):
    return filecmp.cmp(path, f"data/archives/{os.path.basename(path)}", shallow=False)


def command(words):
    with socket.create_connection(("127.0.0.1", PORT + 1), timeout=30) as connection:
        connection.sendall(f"{words} {TOKEN}\n".encode())
        return connection.makefile().read()


def status():
    return command("status")


def cell(name, column):
    headings, *rows = (re.split("  +", line) for line in status().splitlines()[6:])
    return next(row for row in rows if row[0] == name)[headings.index(column)]
