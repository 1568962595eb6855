#!/usr/bin/env python3
"""Whole passages in real time, over paths with a set speed and delay. All of them take about an hour.

    PROGRAM=tmp/main python3 slow/connections.py [CASE ...]
"""
import collections
import contextlib
import pathlib
import random
import socket
import sys
import time

sys.dont_write_bytecode = True
sys.path.insert(0, str(pathlib.Path(__file__).parent.parent / "test"))
from harness import Guest, Track, run_until, server, wait


class Home(Guest):
    """A device at the end of a path that keeps datagrams in order, and whose queue holds five seconds."""

    def __init__(self, name, port, megabits=30, round_trip=0.02, wander=lambda now: 0):
        super().__init__(name, port)
        self.socket.setsockopt(socket.SOL_SOCKET, socket.SO_RCVBUF, 1 << 22)
        self.megabits, self.delay, self.wander = megabits, round_trip / 2, wander
        self.busy_until, self.inbound, self.outbound = 0, collections.deque(), collections.deque()

    def receive(self):
        data, now = self.socket.recv(2000), time.monotonic()
        if self.busy_until < now + 5:
            self.busy_until = max(self.busy_until, now) + (len(data) + 28) * 8 / (self.megabits * 1e6)
            self.inbound.append((self.busy_until + self.delay + self.wander(now), data))

    def send(self, *datagram):
        self.outbound.append((time.monotonic() + self.delay, datagram))

    def keep(self, number, samples):
        super().keep(number, len(samples))

    def tick(self):
        while self.inbound and self.inbound[0][0] <= time.monotonic():
            self.take_in(self.inbound.popleft()[1])
        while self.outbound and self.outbound[0][0] <= time.monotonic():
            super().send(*self.outbound.popleft()[1])
        super().tick()


def recording(name, seconds, channels=2, rate=44100):
    return Track(name, random.Random(name).randbytes(2 * channels * rate) * seconds, channels, rate)


@contextlib.contextmanager
def rehearsal(dance, dancers=2, uplink=50, warm=recording("warm", 4), **paths):
    """Yields Cleo, the dancers and Vic if she has a path, once they're connected."""
    roles = {"cleo": "choreographer", "ann": "dancer", **{f"dancer {n}": "dancer" for n in range(1, dancers)}}
    if "vic" in paths:
        roles["vic"] = "viewer"
    with server(roles, [warm, dance], ["--uplink", str(uplink)]) as port:
        homes = [Home(name, port, **paths.get(name, {})) for name in roles]
        run_until(homes, lambda: all("offset" in (home.cue or {}) for home in homes))
        yield homes


def call(track, eights):
    return {"do": "play", "track": track, "from": {"eight": 1}, "to": {"eight": eights}}


def play_through(homes, track, eights, watch=lambda: None):
    """Returns how many seconds the call waited."""
    cleo, called = homes[0], time.monotonic()
    for home in homes:
        home.heard.clear()
    cleo.command(call(track, eights))
    run_until(homes, lambda: watch() or cleo.play(), seconds=200)
    waited = cleo.real_time_of(0) / 1e6 - called
    run_until(homes, lambda: watch() or not any(home.play() for home in homes), seconds=4 * eights + 10)
    print(f"  {track} waited {waited:.1f} s, and they came in at {[entrance(home, eights) for home in homes]}", flush=True)
    return waited


def entrance(home, eights):
    """Returns the second from which it heard all of the rest, having heard nothing before."""
    rate = home.cue["track"]["rate"]
    if len(home.heard) == 1 and home.heard[0][1] >= (4 * eights - 0.2) * rate:  # Its clock may be that far off.
        return home.heard[0][0] / rate


def soon_in():
    for uplink in (20, 50):
        with rehearsal(recording("dance", 240), 6, uplink) as homes:
            assert play_through(homes, "dance", 60) <= 5
            assert entrance(homes[0], 60) <= 12 and all(entrance(home, 60) == 0 for home in homes[1:])


def narrow():
    with rehearsal(recording("dance", 60), 6, 11) as homes:
        assert play_through(homes, "dance", 15) <= 19 and all(entrance(home, 15) == 0 for home in homes[1:])
    with rehearsal(recording("dance", 60), 6, 20, ann={"megabits": 1}) as homes:
        assert 45 <= play_through(homes, "dance", 15) <= 52 and all(entrance(home, 15) == 0 for home in homes)


def called_again():
    for warm, round_trip, longest in [((32, 1), 0.02, 22), ((4, 2), 0.2, 30), ((4, 2), 0.6, 30)]:
        path = {"megabits": 1, "round_trip": round_trip}
        with rehearsal(recording("dance", 32), warm=recording("warm", *warm), ann=path) as homes:
            wait(homes, 12)
            homes[0].command(call("dance", 8))
            wait(homes, 10)
            play_through(homes, "warm", warm[0] // 4)
            wait(homes, 1)
            assert 14 <= play_through(homes, "dance", 8) <= longest
            assert all(entrance(home, 8) == 0 for home in homes[1:])


def wandering():
    luck = random.Random(1)
    for wander in (lambda now: now % 4 / 4 * 0.3, lambda now: luck.uniform(0, 0.3)):
        with rehearsal(recording("dance", 180), ann={"megabits": 20, "wander": wander}) as homes:
            assert play_through(homes, "dance", 45) <= 8 and all(entrance(home, 45) == 0 for home in homes[1:])


def deep_queue():
    def watch():
        row = homes[0].rows.get("ann", {})
        assert row.get("status") != "silent" and row.get("round_trip_ms", 0) <= 1000

    with rehearsal(recording("dance", 32), ann={"megabits": 1}) as homes:
        assert 24 <= play_through(homes, "dance", 8, watch) <= 30 and entrance(homes[1], 8) == 0


def mono():
    for channels, rate in [(1, 44100), (2, 22050)]:
        with rehearsal(recording("dance", 240, channels, rate), 7, 10) as homes:
            assert play_through(homes, "dance", 60) <= 6 and all(entrance(home, 60) == 0 for home in homes[1:])


def half_an_hour():
    def watch():
        if homes[0].play() and homes[0].position() > 60 * 44100 and not homes[-1].heard:
            assert homes[0].rows["vic"]["status"] == "rejoining"

    with rehearsal(recording("dance", 1800), vic={"megabits": 1}) as homes:
        play_through(homes, "dance", 450, watch)
        assert entrance(homes[-1], 450) in range(0, 16 * 60, 4)


cases = {case.__name__: case for case in (soon_in, narrow, called_again, wandering, deep_queue, mono, half_an_hour)}
for name in sys.argv[1:] or cases:
    print(name, flush=True)
    cases[name]()
