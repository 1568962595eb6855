#!/usr/bin/env python3
"""However many runs a confirmation has, it costs the server about one pass over an hour-long track."""
import itertools
import json
import random
import time

from device import HELLO, REQUEST, WELCOME
from harness import Guest, Track, run_until, server

PIECES = 620_157
roles = {"cleo": "choreographer", "vic": "viewer"}
luck = random.Random(1)


def cost_of(port, held, runs):
    """Returns how long these runs keep the server busy, from a viewer who has confirmed `held`."""
    vic = Guest("vic", port)
    run_until([vic], lambda: vic.cue)
    have = {"type": "have", "track": vic.cue["track"]["id"]}
    vic.request(**have, runs=held)
    body = json.dumps({**have, "runs": runs}, separators=(",", ":")).encode()
    assert len(body) <= 1171
    vic.socket.settimeout(10)

    # The quickest try is the one that the machine's other work disturbed least.
    tries = []
    for _ in range(15):
        began = time.monotonic()
        for _ in range(20):
            vic.send(REQUEST, vic.session, body)
        vic.send(HELLO, vic.nonce, bytes(8))
        while vic.socket.recv(2000)[0] != WELCOME:
            pass
        tries.append((time.monotonic() - began) / 20)
    return min(tries)


def check(port, held, runs):
    """Compares them with as many runs that need just one pass."""
    one_pass = cost_of(port, [[0, PIECES]], [[0, 999]] * len(runs))
    cost = cost_of(port, held, runs)
    assert cost < 5 * one_pass, f"{cost / one_pass:.0f} times as long for {runs} after {held}"


with server(roles, [Track("suite", bytes(3600 * 44100 * 4))]) as port:
    check(port, [[200, PIECES]], [[200, end] for end in range(1, 111)])

    # Runs may overlap, repeat, or be empty or backward, and start or end on either side of a gap.
    regions = [0, 300, 600]
    for held_from, start, end, order in itertools.product(regions, regions, regions, [list, sorted]):
        starts, ends = (order(low + luck.randrange(300) for _ in range(110)) for low in (start, end))
        check(port, [[held_from, PIECES]], list(zip(starts, ends)))
