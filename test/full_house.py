#!/usr/bin/env python3
"""The most people that can be invited, an hour-long track, and a viewer who sends rubbish."""
import itertools
import json
import random
import statistics
import time

from device import REQUEST
from harness import Guest, Track, run_until, server

dancers = [f"dancer {n}" for n in range(98)]
roles = {"cleo": "choreographer", "vic": "viewer", **{name: "dancer" for name in dancers}}
samples = random.Random(1).randbytes(44100 * 4) * 3600
luck = random.Random(2)


def send_rubbish():
    huge = luck.choice([0, 1, 2**23, 2**53, 2**63 - 1, -1])
    request = luck.choice([
        {"type": "echo", "stamp": luck.choice([huge, vic.cue["stamp"] + 1]), "received": huge, "replied": huge},
        {"type": "have", "track": vic.cue["track"]["id"], "runs": [[luck.randrange(700_000), huge]] * 20},
        {"type": "command", "number": huge, "action": {"do": "pause"}},
    ])
    vic.send(REQUEST, vic.session, json.dumps(request).encode())
    vic.send(REQUEST, vic.session, b"[" * luck.randrange(1100))
    vic.socket.send(luck.randbytes(luck.randrange(2000)))


def has_started():
    send_rubbish()
    return all(device.play() for device in devices if device is not vic)


with server(roles, [Track("suite", samples)], ["--uplink", "300"]) as port:
    devices = [Guest(name, port) for name in roles]
    cleo, vic = devices[:2]
    began = time.monotonic()
    cleo.command({"do": "play", "track": "suite", "from": {"eight": 900}, "to": {"eight": 900}})
    run_until(devices, lambda: vic.cue)
    run_until(devices, has_started, seconds=50)
    print(f"98 dancers had a start after {time.monotonic() - began:.1f} s")

    for device in devices[2:]:
        assert device.play()["enter"] == 0
        assert device.samples(899 * 176_400, 900 * 176_400) == samples[-176_400 * 4:]
    run_until(devices, lambda: len(cleo.rows) == 100)

# The uplink can't feed all of these viewers, so at each cue the server looks through the whole hour
# for a phrase that each could rejoin at.
roles = {"cleo": "choreographer", "ann": "dancer", **{f"viewer {n}": "viewer" for n in range(98)}}
with server(roles, [Track("suite", samples)]) as port:
    devices = [Guest(name, port) for name in roles]
    cleo, ann = devices[:2]
    cleo.command({"do": "play", "track": "suite", "from": {"eight": 1}, "to": {"eight": 900}, "loops": True})
    run_until(devices, lambda: ann.play().get("enter") == 0)

    stamps = set()
    run_until(devices, lambda: stamps.add(ann.cue["stamp"]) or len(stamps) > 60)
    gaps = [later - earlier for earlier, later in itertools.pairwise(sorted(stamps))]
    print(f"Beside 98 struggling viewers, a dancer's cues come every {statistics.median(gaps) / 1000} ms")
    assert statistics.median(gaps) < 200_000 and ann.play()["enter"] == 0

    # They all come back from an outage at once.
    playing = ann.play()
    for device in devices:
        device.loss = 1
    run_until(devices, lambda: not any(device.has_joined for device in devices))
    for device in devices:
        device.loss = 0
    began = time.monotonic()
    run_until(devices, lambda: all(device.has_joined for device in devices))
    print(f"100 devices were back after {time.monotonic() - began:.1f} s")
    assert ann.play() == playing and not ann.has_run_out
