#!/usr/bin/env python3
"""A short rehearsal with the built server, on real sockets and a real clock. It listens on PORT, if that's set."""
import os
import random

from device import real_time
from harness import Guest, Track, run_until, server

roles = {"cleo": "choreographer", "ann": "dancer", "bo": "dancer", "vic": "viewer"}
tempo = {"first_count": 4410, "bpm": 120, "changes": [{"eight": 3, "bpm": 150}]}
samples = random.Random(1).randbytes(60 * 44100 * 4)

# The second eight has counts of 22,050 frames, and the third has counts of 17,640.
start = 4410 + 8 * 22050
end = start + 8 * 22050 + 8 * 17640


def holding_up():
    return [name for name, row in cleo.rows.items() if row["holding_up"]]


def spread_ms(devices, position):
    times = [device.real_time_of(position) for device in devices]
    return (max(times) - min(times)) / 1000


with server(roles, [Track("waltz", samples, tempo=tempo)], port=int(os.environ.get("PORT", 0))) as port:
    cleo, ann, vic = Guest("cleo", port), Guest("ann", port), Guest("vic", port, loss=0.7)
    print("Cleo calls eights 2 to 3, on a loop. Vic, a viewer, loses 70% of all datagrams.")
    cleo.command({"do": "play", "track": "waltz", "from": {"eight": 2}, "to": {"eight": 3}, "loops": True})
    run_until([cleo, ann, vic], lambda: holding_up() == ["bo"])
    assert not ann.play()
    print(f"Her board says that Bo is holding things up, and is {cleo.rows['bo']['status']}.")

    bo = Guest("bo", port, loss=0.05)
    everyone, company = [cleo, ann, bo, vic], [cleo, ann, bo]
    run_until(everyone, lambda: all(device.play().get("enter") == 0 for device in company))
    for device in company:
        assert (device.play()["from"], device.play()["to"]) == (start, end)
        assert device.samples(start, start + 4 * 44100) == samples[start * 4:][:4 * 44100 * 4]
    assert spread_ms(company, 0) < 20
    print(f"Bo joins. Frames {start} to {end} start within {spread_ms(company, 0):.2f} ms on three clocks.")

    run_until(everyone, lambda: real_time() > ann.real_time_of(end - start + 44100))
    for device in company:
        assert device.play()["enter"] == 0 and device.samples(start, end) == samples[start * 4:end * 4]
    cleo.command({"do": "pause"})
    run_until(everyone, lambda: all("stop" in device.play() for device in company))
    [stop] = {device.play()["stop"] for device in company}
    print(f"She pauses in the second lap, and they all stop at frame {start + stop % (end - start)}.")

    cleo.command({"do": "resume"})
    run_until(everyone, lambda: all(device.play().get("number") == 2 for device in company))
    assert all(device.play()["enter"] == 0 for device in company)
    print("She resumes, and they go again from the top of that eight.")
