#!/usr/bin/env python3
"""One person's devices, running at once. The cases run side by side, each with its own server.

The argument is how many seconds Ann's laptop and phone first run together, which is 6 if you don't say.
"""
import multiprocessing
import sys

from harness import cut_off, run_until, server, wait
from waltz import PIECES, WALTZ, Watched, mid_loop, stocked

TOGETHER = int(sys.argv[1]) if sys.argv[1:] else 6


class Older(Watched):
    """Has never heard of `replaced`, so it answers such a cue, confirms its pieces and gives commands."""

    def is_replaced(self):
        return False


def looping(port, model):
    return mid_loop(stocked(port, ["cleo", "ann"], model))


def is_silenced(device):
    return device.cue.get("replaced") is True and device.plays[1:] == [{}]


def moved_to_phone(port, model):
    everyone = cleo, laptop, phone = [*looping(port, model), model("ann", port)]
    run_until(everyone, lambda: phone.has_joined, seconds=3)
    session = phone.session
    run_until(everyone, lambda: is_silenced(laptop), seconds=5)
    wait(everyone, TOGETHER - 3)
    run_until(everyone, lambda: len(phone.pieces) == PIECES and "enter" in phone.play())
    assert is_silenced(laptop) and phone.session == session and cleo.play()["number"] == 2
    assert "replaced" not in phone.cue
    return everyone


def phone_drops_out(port, model):
    everyone = _, laptop, phone = moved_to_phone(port, model)
    plays = list(phone.plays)
    cut_off(everyone, [phone], 25)
    run_until(everyone, lambda: phone.has_joined)
    assert is_silenced(laptop) and phone.plays == plays and len(phone.heard) == 1 and not phone.has_run_out


def phone_is_switched_off(port, model):
    cleo, laptop, _ = moved_to_phone(port, model)
    wait([cleo, laptop], 30)
    assert is_silenced(laptop)
    run_until([cleo, laptop], lambda: "replaced" not in laptop.cue, seconds=10)
    assert "offset" not in laptop.cue and "enter" not in laptop.play()
    run_until([cleo, laptop], lambda: "enter" in laptop.play())


def cleo_has_three(port, model):
    everyone = looping(port, model)
    for _ in range(2):
        everyone.append(model("cleo", port))
        wait(everyone, 5)
    laptop, ann, phone, tablet = everyone
    for device in [laptop, phone]:
        device.rows.clear()
        device.command({"do": "pause"})
    wait(everyone, 7)
    assert len(ann.plays) == 1 and tablet.rows and not laptop.rows and not phone.rows
    tablet.command({"do": "pause"})
    run_until(everyone, lambda: not ann.play(), seconds=4)


def run(case, model):
    with server({"cleo": "choreographer", "ann": "dancer"}, [WALTZ]) as port:
        case(port, model)
    print(case.__name__, model.__name__, flush=True)


cases = [(case, model) for case in [phone_drops_out, phone_is_switched_off, cleo_has_three] for model in [Watched, Older]]

if __name__ == "__main__":
    with multiprocessing.Pool(len(cases)) as pool:
        pool.starmap(run, cases)
