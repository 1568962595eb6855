#!/usr/bin/env python3
"""A build with the built server, beside a viewer whose device can't change speed."""
import random

from harness import Guest, Track, run_until, server

roles = {"cleo": "choreographer", "ann": "dancer", "vic": "viewer"}
samples = random.Random(1).randbytes(8 * 44100 * 4)
LAP = 44_100  # Two counts take a second at full speed.
BUILD = {"by": 30, "to": 100}


class FullSpeedOnly(Guest):
    abilities = {}


with server(roles, [Track("waltz", samples)]) as port:
    everyone = cleo, ann, vic = Guest("cleo", port), Guest("ann", port), FullSpeedOnly("vic", port)
    cleo.command({"do": "play", "track": "waltz", "from": {"eight": 1}, "to": {"eight": 1, "count": 2},
                  "loops": True, "speed": 50, "build": BUILD})
    run_until(everyone, lambda: ann.play() and ann.position() > 3.5 * LAP)
    assert ann.play() == cleo.play() and (ann.play()["speed"], ann.play()["build"]) == (50, BUILD)
    assert [ann.time_to(lap * LAP) for lap in range(4)] == [0, 2_000_000, 3_250_000, 4_250_000]
    assert abs(ann.real_time_of(3 * LAP) - cleo.real_time_of(3 * LAP)) < 20_000
    [(entered, reached)] = ann.heard
    assert entered == 0 and reached > 3 * LAP
    assert not vic.heard and cleo.rows["vic"]["status"] == "full_speed_only"
    print("Two counts build from 50 to 100, and Vic's device stays silent.")

    cleo.command({"do": "pause"})
    run_until(everyone, lambda: not cleo.play())
    cleo.command({"do": "resume"})
    run_until(everyone, lambda: all(device.play().get("number") == 2 for device in everyone))
    assert vic.play() == ann.play() and vic.play()["enter"] == 0 and not {"speed", "build"} & set(vic.play())
    print("She pauses and resumes, at full speed now, and Vic comes in.")

    cleo.command({"do": "pause"})
    run_until(everyone, lambda: not cleo.play())
    cleo.command({"do": "resume", "speed": 120})
    run_until(everyone, lambda: all(device.play().get("number") == 3 for device in everyone))
    assert ann.play() == {**vic.play(), "enter": 0} and ann.play()["speed"] == 120 and "enter" not in vic.play()
    print("She resumes at 120, without him.")
