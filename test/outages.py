#!/usr/bin/env python3
"""Connections that go dead and come back. The cases run side by side, each with its own server."""
import multiprocessing

from harness import Guest, cut_off, run_until, server, wait
from waltz import EIGHT, LOOP, PIECES, SECOND, WALTZ, Watched, mid_loop, stocked

roles = {"cleo": "choreographer", "ann": "dancer", "bo": "dancer"}


def check_unbroken(devices):
    """They were all told one and the same thing, and have played every frame of it, in step."""
    for device in devices:
        assert device.plays == [devices[0].play()] and "stop" not in device.play(), device.plays
        position = device.position()
        device.listen()
        [(first, last)] = device.heard
        assert first == 0 and last >= position
    times = [device.real_time_of(0) for device in devices]
    assert max(times) - min(times) < 20_000


def plays_through(port, names, seconds):
    everyone = mid_loop(stocked(port, roles))
    cut_off(everyone, [device for device in everyone if device.name in names], seconds)
    wait(everyone, 10)
    assert all(device.has_joined for device in everyone)
    check_unbroken(everyone)


def moves_and_is_replayed(port):
    everyone = _, ann, _ = mid_loop(stocked(port, roles))
    cut_off(everyone, [ann], 5)
    replayer = Guest("ann", port)
    replayer.socket, ann.socket = ann.socket, replayer.socket
    run_until(everyone, lambda: ann.has_joined)
    session = ann.session
    for datagram in list(ann.sent):
        replayer.send(*datagram)
        wait(everyone, 0.001)
    wait(everyone, 5)
    assert ann.session == session
    check_unbroken(everyone)


def misses_a_pause(port):
    everyone = cleo, ann, _ = mid_loop(stocked(port, roles))
    cut_off(everyone, [ann], 1)
    cleo.command({"do": "pause"})
    cut_off(everyone, [ann], 5)
    run_until(everyone, lambda: ann.has_joined)
    assert not ann.play()
    cleo.command({"do": "resume"})
    run_until(everyone, lambda: all(device.play() and device.position() > EIGHT + SECOND for device in everyone))
    for device in everyone:
        assert device.play() == cleo.play() and device.play()["enter"] == EIGHT
        assert device.heard[-1][0] == EIGHT < device.heard[-1][1]


def runs_out(port):
    cleo, bo = stocked(port, ["cleo", "bo"])
    ann = Watched("ann", port, room=2 * EIGHT // 256 + 1)
    everyone = mid_loop([cleo, ann, bo])
    cut_off(everyone, [ann], 6)
    assert ann.heard == [[0, ann.room * 256]]
    ann.room = PIECES
    run_until(everyone, lambda: ann.play().get("enter"))
    enter = ann.play()["enter"]
    assert enter % EIGHT == 0 and enter >= 3 * EIGHT
    run_until(everyone, lambda: ann.heard[-1][1] > enter + SECOND)
    assert ann.heard[-1][0] == enter
    check_unbroken([cleo, bo])


def loses_confirmations(port, seconds):
    class Unheard(Watched):
        """Has every piece, but its confirmations of the passage's last are lost."""

        def keep(self, number, samples):
            super().keep(number, samples)
            self.unconfirmed.discard(2 * EIGHT // 256)

    everyone = cleo, ann, bo = [*stocked(port, ["cleo"]), Unheard("ann", port), Unheard("bo", port)]
    cleo.command({**LOOP, "to": {"eight": 2}})
    run_until(everyone, lambda: cleo.play() and cleo.position() >= 6 * SECOND)
    cut_off(everyone, [ann, bo], seconds)
    wait(everyone, 5)
    check_unbroken(everyone)


def is_replaced(port):
    cleo, old, bo = stocked(port, roles)
    ann = Watched("ann", port, room=0)
    ann.socket, ann.skew = old.socket, old.skew + 3_600_000_000
    everyone = [cleo, ann, bo]
    run_until(everyone, lambda: ann.has_joined)
    assert "offset" not in ann.cue
    cleo.command(LOOP)
    run_until(everyone, lambda: cleo.rows["ann"]["holding_up"])
    wait(everyone, 2)
    assert not bo.plays and cleo.rows["ann"]["percent"] == 0
    ann.room = PIECES
    run_until(everyone, lambda: ann.play() and ann.position() > SECOND)
    check_unbroken(everyone)


def run(case, *arguments):
    with server(roles, [WALTZ]) as port:
        case(port, *arguments)
    print(case.__name__, *arguments, flush=True)


cases = [
    (plays_through, ["ann"], 3.5),
    (plays_through, ["ann"], 25),
    (plays_through, ["ann", "bo"], 3.5),
    (plays_through, ["cleo", "ann", "bo"], 10),
    (moves_and_is_replayed,),
    (misses_a_pause,),
    (runs_out,),
    (loses_confirmations, 2),
    (loses_confirmations, 10),
    (is_replaced,),
]

if __name__ == "__main__":
    with multiprocessing.Pool(len(cases)) as pool:
        pool.starmap(run, cases)
