"""A relay for any number of senders, which plays a 10 Mbit/s line with payments on it."""
import collections, selectors, socket, statistics, time

from programs import PORT

CAPACITY = 1_250_000  # Bytes a second.
BUFFER = 0.25  # Seconds.


class Line:
    def __init__(self):
        self.near = socket.socket(type=socket.SOCK_DGRAM)
        self.near.bind(("127.0.0.1", PORT + 2))
        self.far = {}  # A socket for each sender's address.
        self.selector = selectors.DefaultSelector()
        self.selector.register(self.near, selectors.EVENT_READ)
        self.in_transit = collections.deque()
        self.queued = 0

    def far_end(self, sender):
        if sender not in self.far:
            self.far[sender] = socket.socket(type=socket.SOCK_DGRAM)
            self.far[sender].connect(("127.0.0.1", PORT))
            self.selector.register(self.far[sender], selectors.EVENT_READ, sender)
        return self.far[sender]

    def run(self, seconds, payments):
        """Returns a payment's median wait, and the parts of the line that pieces and replies had."""
        waits, pieces, replies = [], 0, 0
        began = last = time.monotonic()
        while last < began + seconds:
            ready = self.selector.select(0.001)
            now = time.monotonic()
            self.queued = max(self.queued - (now - last) * CAPACITY * (1 - payments), 0)
            last = now
            waits.append(self.queued / CAPACITY)
            for key, _ in ready:
                datagram, source = key.fileobj.recvfrom(2000)
                cost = len(datagram) + 48
                if key.data:
                    replies += cost
                    self.near.sendto(datagram, key.data)
                elif self.queued < BUFFER * CAPACITY:
                    self.queued += cost
                    pieces += cost if datagram[0] == 2 else 0
                    due = now + self.queued / CAPACITY + 0.01
                    self.in_transit.append((due, self.far_end(source), datagram))
            while self.in_transit and self.in_transit[0][0] <= now:
                _, far, datagram = self.in_transit.popleft()
                far.send(datagram)
        return statistics.median(waits), pieces / CAPACITY / seconds, replies / CAPACITY / seconds
