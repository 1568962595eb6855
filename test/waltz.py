"""A loop of a 32-second waltz, which outages.py and takeovers.py each interrupt."""
import random

from harness import Guest, Track, run_until

SECOND, EIGHT, PIECES = 44_100, 176_400, 5513
WALTZ = Track("waltz", random.Random(1).randbytes(32 * SECOND * 4))
LOOP = {"do": "play", "track": "waltz", "from": {"eight": 1}, "to": {"eight": 8}, "loops": True}


class Watched(Guest):
    """Remembers what it sends and what it's told to play, and checks each entry that it's given."""

    def __init__(self, name, port, room=PIECES):
        super().__init__(name, port)
        self.room, self.sent, self.plays = room, [], []

    def send(self, *datagram):
        self.sent.append(datagram)
        super().send(*datagram)

    def keep(self, number, samples):
        if number < self.room:
            super().keep(number, samples)

    def follow(self, cue):
        super().follow(cue)
        play = self.play()
        if play != (self.plays[-1] if self.plays else {}):
            self.plays.append(play)
            if "enter" in play:
                opening = range(play["enter"], play["enter"] + 4 * SECOND)
                assert all(self.frame_at(at) // 256 in self.pieces for at in [*opening[::100], opening[-1]])


def stocked(port, names, model=Watched):
    devices = [model(name, port) for name in names]
    run_until(devices, lambda: all(len(device.pieces) == PIECES for device in devices))
    return devices


def mid_loop(devices):
    cleo = devices[0]
    cleo.command(LOOP)
    run_until(devices, lambda: cleo.play() and cleo.position() >= 4.5 * SECOND)
    return devices
