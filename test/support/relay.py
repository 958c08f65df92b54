"""A relay for any number of senders, which plays a line with payments on it."""
import collections, selectors, socket, statistics, time

from programs import PORT

RELAY_PORT = PORT + 2
CAPACITY = 1_250_000  # Bytes a second, so 10 Mbit/s.
USUAL_PAYMENTS = 0.1  # As a part of the line.

# `wait` is a payment's median wait in seconds. The others are parts of the line: `sent` for all the
# senders' datagrams, `pieces` for just their pieces, and `replies` for the way back.
Outcome = collections.namedtuple("Outcome", "wait sent pieces replies")


class Line:
    def __init__(self, capacity=CAPACITY, buffer=0.25, route=0.01):
        """`buffer` is the longest queue, and `route` the time after the queue, both in seconds."""
        self.capacity, self.buffer, self.route = capacity, buffer, route
        self.near = socket.socket(type=socket.SOCK_DGRAM)
        self.near.bind(("127.0.0.1", RELAY_PORT))
        self.far = {}  # A socket for each sender's address.
        self.selector = selectors.DefaultSelector()
        self.selector.register(self.near, selectors.EVENT_READ)
        self.in_transit = collections.deque()
        self.queued = 0

    def close(self):
        self.near.close()

    def far_end(self, sender):
        if sender not in self.far:
            self.far[sender] = socket.socket(type=socket.SOCK_DGRAM)
            self.far[sender].connect(("127.0.0.1", PORT))
            self.selector.register(self.far[sender], selectors.EVENT_READ, sender)
        return self.far[sender]

    def run(self, seconds, payments=USUAL_PAYMENTS):
        """Nothing passes between one run and the next."""
        waits, sent, pieces, replies = [], 0, 0, 0
        began = last = time.monotonic()
        while last < began + seconds:
            ready = self.selector.select(0.001)
            now = time.monotonic()
            self.queued = max(self.queued - (now - last) * self.capacity * (1 - payments), 0)
            last = now
            waits.append(self.queued / self.capacity)
            for key, _ in ready:
                datagram, source = key.fileobj.recvfrom(2000)
                cost = len(datagram) + 48
                if key.data:
                    replies += cost
                    self.near.sendto(datagram, key.data)
                elif self.queued < self.buffer * self.capacity:
                    self.queued += cost
                    sent += cost
                    pieces += cost if datagram[0] == 2 else 0
                    due = now + self.queued / self.capacity + self.route
                    self.in_transit.append((due, self.far_end(source), datagram))
            while self.in_transit and self.in_transit[0][0] <= now:
                _, far, datagram = self.in_transit.popleft()
                far.send(datagram)
        whole = self.capacity * seconds
        return Outcome(statistics.median(waits), sent / whole, pieces / whole, replies / whole)

    def run_until_exit(self, sender, within, payments=USUAL_PAYMENTS):
        """Returns the sender's exit code, or None if it's still running after `within` seconds."""
        deadline = time.monotonic() + within
        while sender.poll() is None and time.monotonic() < deadline:
            self.run(0.01, payments)
        return sender.poll()
