#!/usr/bin/env python3
"""A hurried call of an hour-long track, for 99 dancers whom the uplink can't keep up with."""
import random

from device import real_time
from harness import Guest, Track, run_until, server

OPENING = 4 * 44_100
CALL = {"do": "play", "track": "suite", "from": {"eight": 1}, "to": {"eight": 900}}
roles = {"cleo": "choreographer", **{f"dancer {n}": "dancer" for n in range(99)}}
samples = random.Random(1).randbytes(44100 * 4) * 3600


def are_all_too_slow():
    rows = [cleo.rows.get(dancer.name, {}) for dancer in dancers]
    return all(row.get("status") == "too_slow" and row["holding_up"] for row in rows)


def hurry(action, number):
    called = real_time()
    cleo.command({**action, "hurry": True})
    run_until(everyone, lambda: all(device.play().get("number") == number for device in everyone))
    play = dancers[0].play()
    assert set(play) == {"number", "from", "to", "loops", "zero", "enter", "stop"}
    top = play["enter"]
    for dancer in dancers:
        assert dancer.play() == play and dancer.samples(top, top + OPENING) == samples[top * 4:(top + OPENING) * 4]
    print(f"A hurried {action['do']} starts after {(cleo.real_time_of(top) - called) / 1e6:.1f} s")
    return top


with server(roles, [Track("suite", samples)], ["--uplink", "80"]) as port:
    everyone = cleo, *dancers = [Guest(name, port) for name in roles]
    cleo.command(CALL)
    run_until(everyone, are_all_too_slow)
    assert hurry(CALL, 1) == 0

    # They all run out, and the music that then waits to start again isn't hurried.
    run_until(everyone, lambda: not cleo.play())
    run_until(everyone, are_all_too_slow)
    assert not cleo.play()
    cleo.command({"do": "pause"})
    run_until(everyone, lambda: not cleo.action)
    assert hurry({"do": "resume"}, 2) % OPENING == 0
