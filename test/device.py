"""A device written from PROTOCOL.md alone, and what the scripts need to run it against the server."""
import contextlib
import hmac
import json
import os
import random
import selectors
import socket
import struct
import subprocess
import tempfile
import time
import wave
import zlib

HELLO, WELCOME, REQUEST, NOTICE, PIECE = 1, 2, 3, 4, 5
PORT = int(os.environ["PORT"])


def key_of(name):
    return f"the secret key of {name}"


def real_time():
    return time.monotonic_ns() // 1000


class Device:
    def __init__(self, name, loss=0.0):
        self.name, self.loss = name, loss
        self.luck = random.Random(name)
        self.skew = self.luck.randrange(10**12)  # Each device's clock has its own zero.
        self.socket = socket.socket(socket.AF_INET, socket.SOCK_DGRAM)
        self.socket.connect(("127.0.0.1", PORT))
        self.socket.setblocking(False)
        self.nonce, self.session, self.cue = os.urandom(8), None, None
        self.pieces, self.unconfirmed, self.rows = {}, set(), {}
        self.commands, self.action, self.next_retry = 0, None, 0

    def sign(self, data):
        return hmac.digest(key_of(self.name).encode(), data, "sha256")[:16]

    def send(self, kind, session, body):
        data = bytes([kind]) + session + bytes([len(self.name)]) + self.name.encode() + body
        if self.luck.random() >= self.loss:
            self.socket.send(data + self.sign(data))

    def request(self, **fields):
        self.send(REQUEST, self.session, json.dumps(fields).encode())

    def command(self, action):
        self.commands += 1
        self.action = action

    def tick(self):
        """Confirms new pieces, and repeats whatever hasn't been answered."""
        while self.unconfirmed:
            batch = [self.unconfirmed.pop() for _ in range(min(len(self.unconfirmed), 40))]
            self.request(type="have", track=self.cue["track"]["id"], runs=[[n, n + 1] for n in batch])
        if real_time() < self.next_retry:
            return
        self.next_retry = real_time() + 100_000
        if not self.session:
            self.send(HELLO, self.nonce, bytes(8))
        elif not self.cue:
            self.request(type="join")
        elif self.action and self.cue.get("answer", {}).get("number") != self.commands:
            self.request(type="command", number=self.commands, action=self.action)

    def receive(self):
        data = self.socket.recv(2000)
        received = real_time() + self.skew
        assert len(data) <= 1200 and data[-16:] == self.sign(data[:-16])
        kind, session, body = data[0], data[1:9], data[10 + data[9]:-16]
        if self.luck.random() < self.loss:
            return
        if kind == WELCOME and session == self.nonce:
            self.session = self.session or body
        elif kind == PIECE and session == self.session and self.cue:
            number, checksum = struct.unpack(">II", body[16:24])
            assert body[:16].decode() == self.cue["track"]["id"] and zlib.crc32(body[24:]) == checksum
            self.pieces[number] = body[24:]
            self.unconfirmed.add(number)
        elif kind == NOTICE and session == self.session:
            notice = json.loads(body)
            if notice["type"] == "board":
                self.rows.update((row["name"], row) for row in notice["rows"])
            elif not self.cue or notice["stamp"] > self.cue["stamp"]:
                self.cue = notice
                replied = real_time() + self.skew
                self.request(type="echo", stamp=notice["stamp"], received=received, replied=replied)

    def play(self):
        return (self.cue or {}).get("play", {})

    def real_time_of(self, position):
        """Returns when this device would play a position, on the machine's own clock."""
        elapsed = position * 1_000_000 // self.cue["track"]["rate"]
        return self.play()["zero"] + elapsed + self.cue["offset"] - self.skew

    def samples(self, start, end):
        size = 2 * self.cue["track"]["channels"]
        pieces = b"".join(self.pieces[n] for n in range(start // 256, (end + 255) // 256))
        return pieces[start % 256 * size:][:(end - start) * size]


def run_until(devices, is_done, seconds=40):
    deadline = time.monotonic() + seconds
    with selectors.DefaultSelector() as selector:
        for device in devices:
            selector.register(device.socket, selectors.EVENT_READ, device)
        while not is_done():
            assert time.monotonic() < deadline, "it didn't happen in time"
            for key, _ in selector.select(0.005):
                with contextlib.suppress(BlockingIOError):
                    for _ in range(64):
                        key.data.receive()
            for device in devices:
                device.tick()


@contextlib.contextmanager
def server(roles, track, samples, options=()):
    """Runs the server on one stereo track at 44.1 kHz, and checks that it stops cleanly."""
    with tempfile.TemporaryDirectory() as folder:
        people = [{"name": name, "role": role, "key": key_of(name)} for name, role in roles.items()]
        with open(f"{folder}/people.json", "w") as file:
            json.dump({"people": people}, file)
        with open(f"{folder}/tracks.json", "w") as file:
            json.dump({"tracks": [{**track, "file": "music.wav"}]}, file)
        with wave.open(f"{folder}/music.wav", "wb") as file:
            file.setparams((2, 2, 44100, 0, "NONE", ""))
            file.writeframes(samples)

        command = [os.environ["PROGRAM"], "--listen", f"127.0.0.1:{PORT}", "--folder", folder, *options]
        process = subprocess.Popen(command, stdout=subprocess.PIPE)
        try:
            assert process.stdout.readline().startswith(b"listening on")
            yield process
            process.terminate()
            assert process.wait(10) == 0
        finally:
            process.kill()
