"""A sample device, written from PROTOCOL.md alone. It works out what it would play, but makes no sound.

Call `receive` whenever its socket has a datagram, and `tick` every few milliseconds.
"""
import hmac
import json
import math
import os
import socket
import struct
import time
import zlib

HELLO, WELCOME, REQUEST, NOTICE, PIECE = 1, 2, 3, 4, 5
MAX_RUNS = 40  # This many always fit in a datagram.


def real_time():
    return time.monotonic_ns() // 1000


def runs_of(pieces):
    runs = []
    for number in sorted(pieces):
        if runs and runs[-1][1] == number:
            runs[-1][1] += 1
        else:
            runs.append([number, number + 1])
    return runs


class Device:
    abilities = {"speeds": True}

    def __init__(self, name, key, address):
        self.name, self.key = name, key.encode()
        self.socket = socket.socket(socket.AF_INET, socket.SOCK_DGRAM)
        self.socket.connect(address)
        self.socket.setblocking(False)
        self.instance, self.cue = os.urandom(16).hex(), None
        self.tracks, self.pieces, self.unconfirmed, self.rows = {}, {}, set(), {}
        self.commands, self.action, self.next_retry = 0, None, 0
        self.heard = []  # For each entry, the positions that it played from and up to.
        self.stretch, self.has_run_out = None, False
        self.start_again()

    def clock(self):
        """Returns the time in microseconds, which needn't have the server's zero."""
        return real_time()

    def sign(self, data):
        return hmac.digest(self.key, data, "sha256")[:16]

    def send(self, kind, session, body):
        data = bytes([kind]) + session + bytes([len(self.name)]) + self.name.encode() + body
        self.socket.send(data + self.sign(data))

    def request(self, **fields):
        self.send(REQUEST, self.session, json.dumps(fields).encode())

    def command(self, action):
        self.commands += 1
        self.action = action

    def start_again(self):
        """Leaves the session, and plays on from its last cue until the next one's first."""
        self.nonce, self.session, self.has_joined = os.urandom(8), None, False
        self.waiting_since = real_time()

    def join(self):
        play, fields = self.play(), {}
        if "enter" in play and not self.has_run_out:
            opening = self.frame_at(play["enter"]) // 256
            runs = [run for run in runs_of(self.pieces) if run[0] * 256 < play["to"] and run[1] * 256 > play["from"]]
            runs.sort(key=lambda run: run[1] <= opening)
            fields["playing"] = {"number": play["number"], "enter": play["enter"], "runs": runs[:MAX_RUNS]}
        self.request(type="join", instance=self.instance, **self.abilities, **fields)

    def tick(self):
        """Plays, confirms new pieces, and repeats whatever hasn't been answered."""
        self.listen()
        if real_time() - self.waiting_since >= 3_000_000:
            self.start_again()
        if self.has_joined and self.unconfirmed:
            runs, self.unconfirmed = runs_of(self.unconfirmed), set()
            for at in range(0, len(runs), MAX_RUNS):
                self.request(type="have", track=self.cue["track"]["id"], runs=runs[at:at + MAX_RUNS])
        if real_time() < self.next_retry:
            return
        self.next_retry = real_time() + 100_000
        if not self.session:
            self.send(HELLO, self.nonce, bytes(8))
        elif not self.has_joined:
            self.join()
        elif self.action and self.cue.get("answer", {}).get("number") != self.commands:
            self.request(type="command", number=self.commands, action=self.action)
        else:
            self.action = None

    def receive(self):
        self.take_in(self.socket.recv(2000))

    def take_in(self, data):
        received = self.clock()
        assert len(data) <= 1200 and data[-16:] == self.sign(data[:-16])
        self.hear(data[0], data[1:9], data[10 + data[9]:-16], received)

    def hear(self, kind, session, body, received):
        if kind == WELCOME and session == self.nonce and not self.session:
            self.session, self.waiting_since = body, real_time()
        elif kind == PIECE and session == self.session and self.has_joined:
            number, checksum = struct.unpack(">II", body[16:24])
            assert body[:16].decode() == self.cue["track"]["id"] and zlib.crc32(body[24:]) == checksum
            self.keep(number, body[24:])
        elif kind == NOTICE and session == self.session:
            notice = json.loads(body)
            if notice["type"] == "board":
                self.rows.update((row["name"], row) for row in notice["rows"])
            elif not self.has_joined or notice["stamp"] > self.cue["stamp"]:
                if self.disputes(notice):
                    return self.start_again()
                self.follow(notice)
                if self.is_replaced():
                    self.action, self.unconfirmed = None, set()
                    return
                replied = self.clock()
                self.request(type="echo", stamp=notice["stamp"], received=received, replied=replied)

    def disputes(self, cue):
        """The cue takes away its entry, though it has the next four seconds."""
        play = dict(self.play())
        if not self.has_joined or self.has_run_out or play.pop("enter", None) is None or cue.get("play") != play:
            return False
        start = self.position()
        ahead = range(start, min(self.four_seconds_after(start), play.get("stop", math.inf)))
        return all(self.frame_at(at) // 256 in self.pieces for at in ahead)

    def keep(self, number, samples):
        self.pieces[number] = samples
        self.unconfirmed.add(number)

    def follow(self, cue):
        if not self.has_joined or cue["track"] != self.cue["track"]:
            self.pieces = self.tracks.setdefault(cue["track"]["id"], {})
            self.unconfirmed = set(self.pieces)
        before = self.play()
        self.cue, self.has_joined, self.waiting_since = cue, True, real_time()
        if any(self.play().get(field) != before.get(field) for field in ("number", "enter")):
            self.stretch, self.has_run_out = None, False

    def is_replaced(self):
        return self.cue.get("replaced", False)

    def play(self):
        return (self.cue or {}).get("play", {})

    def speeds(self):
        """Returns each speed that plays, after the position and the time from `zero` at which it begins."""
        play = self.play()
        length, build = play["to"] - play["from"], play.get("build")
        top, began, speed = 0, 0, play.get("speed", 100)
        found = [(top, began, speed)]
        while build and speed < build["to"]:
            top += length
            began += length * 100_000_000 // (self.cue["track"]["rate"] * speed)
            speed = min(speed + build["by"], build["to"])
            found.append((top, began, speed))
        return found

    def position_after(self, elapsed):
        top, began, speed = max(each for each in self.speeds() if each[1] <= max(elapsed, 0))
        return top + (elapsed - began) * self.cue["track"]["rate"] * speed // 100_000_000

    def time_to(self, position):
        top, began, speed = max(each for each in self.speeds() if each[0] <= max(position, 0))
        return began + (position - top) * 100_000_000 // (self.cue["track"]["rate"] * speed)

    def four_seconds_after(self, position):
        return self.position_after(self.time_to(position) + 4_000_000)

    def position(self):
        return self.position_after(self.clock() - self.cue["offset"] - self.play()["zero"])

    def frame_at(self, position):
        play = self.play()
        return play["from"] + position % (play["to"] - play["from"])

    def listen(self):
        """Goes through the frames that have come due, and notes in `heard` those that it would play."""
        play = self.play()
        if "enter" not in play or self.has_run_out:
            return
        due = min(self.position(), play.get("stop", math.inf))
        if not self.stretch:
            self.stretch = [max(due, play["enter"])] * 2
            self.heard.append(self.stretch)
        while self.stretch[1] < due:
            frame = self.frame_at(self.stretch[1])
            if frame // 256 not in self.pieces:
                self.has_run_out = True
                return
            self.stretch[1] += min(256 - frame % 256, play["to"] - frame, due - self.stretch[1])
