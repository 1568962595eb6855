"""What the scripts need to run devices against the built server, whose path is in PROGRAM."""
import contextlib
import json
import os
import random
import selectors
import subprocess
import tempfile
import time
import typing
import wave

from device import Device, real_time


def key_of(name):
    return f"the secret key of {name}"


class Guest(Device):
    """A device whose clock has its own zero, and that loses a share of its datagrams each way."""

    def __init__(self, name, port, loss=0.0):
        super().__init__(name, key_of(name), ("127.0.0.1", port))
        self.loss, self.luck = loss, random.Random(name)
        self.skew = self.luck.randrange(10**12)

    def clock(self):
        return real_time() + self.skew

    def send(self, *datagram):
        if self.luck.random() >= self.loss:
            super().send(*datagram)

    def hear(self, *datagram):
        if self.luck.random() >= self.loss:
            super().hear(*datagram)

    def real_time_of(self, position):
        """Returns when this device would play a position, on the machine's own clock."""
        return self.play()["zero"] + self.time_to(position) + self.cue["offset"] - self.skew

    def samples(self, start, end):
        size = 2 * self.cue["track"]["channels"]
        pieces = b"".join(self.pieces[n] for n in range(start // 256, (end + 255) // 256))
        return pieces[start % 256 * size:][:(end - start) * size]


def run_until(devices, is_done, seconds=40):
    deadline = time.monotonic() + seconds
    with selectors.DefaultSelector() as selector:
        for device in devices:
            selector.register(device.socket, selectors.EVENT_READ, device)
        while not is_done():
            assert time.monotonic() < deadline, "it didn't happen in time"
            for key, _ in selector.select(0.005):
                with contextlib.suppress(BlockingIOError):
                    for _ in range(64):
                        key.data.receive()
            for device in devices:
                device.tick()


def wait(devices, seconds):
    end = real_time() + seconds * 1_000_000
    run_until(devices, lambda: real_time() >= end, seconds + 10)


def cut_off(devices, dropped, seconds):
    for device in dropped:
        device.loss = 1
    wait(devices, seconds)
    for device in dropped:
        device.loss = 0


class Track(typing.NamedTuple):
    name: str
    samples: bytes
    channels: int = 2
    rate: int = 44100
    tempo: dict = {"bpm": 120}  # Its other fields in tracks.json.


@contextlib.contextmanager
def server(roles, tracks, options=(), port=0):
    """Runs the server, on any free port unless one is given. Yields the port, and checks that it stops cleanly."""
    with tempfile.TemporaryDirectory() as folder:
        people = [{"name": name, "role": role, "key": key_of(name)} for name, role in roles.items()]
        with open(f"{folder}/people.json", "w") as file:
            json.dump({"people": people}, file)
        entries = [{"name": track.name, "file": f"{track.name}.wav", **track.tempo} for track in tracks]
        with open(f"{folder}/tracks.json", "w") as file:
            json.dump({"tracks": entries}, file)
        for track in tracks:
            with wave.open(f"{folder}/{track.name}.wav", "wb") as file:
                file.setparams((track.channels, 2, track.rate, 0, "NONE", ""))
                file.writeframes(track.samples)

        command = [os.environ["PROGRAM"], "--listen", f"127.0.0.1:{port}", "--folder", folder, *options]
        process = subprocess.Popen(command, stdout=subprocess.PIPE)
        try:
            line = process.stdout.readline()
            assert line.startswith(b"listening on")
            bound = int(line.rpartition(b":")[2])
            assert port in (0, bound)
            yield bound
            process.terminate()
            assert process.wait(10) == 0
        finally:
            process.kill()
