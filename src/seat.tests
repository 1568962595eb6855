import random
import ./actions { adding, play }
import ./audio { Piece }
import ./board { row_of }
import ./connection { Link, dead }
import ./messages { Echo }
import ./pace { Build, Pace }
import ./player { entrances, is_in_step, is_top_of_eight }
import ./samples { track_of }
import ./studio { ann, bo, cd_pieces, cleo, duet, studio_of, studio_with, vic }

const modest = Link { pieces_per_second: 45 }

test "a dancer who runs out sits out, and rejoins in step at the top of an eight" {
  var studio = studio_with([cleo, ann])
  studio.join(bo, modest)
  studio.command(play("waltz", 1, 12, loops: each(true, false)))
  studio.run_until(20s, it => it.player(bo).heard.size == 200)
  studio.connection(bo).link = Link { pieces_per_second: 4 }
  studio.run(15s)
  expect studio.player(bo).cue?.play is some(play) and play.enter is none
  studio.connection(bo).link = modest
  studio.run(35s)

  expect entrances(studio.player(ann)).size == 1
  expect entrances(studio.player(bo))[..] is [_, again] and is_top_of_eight(again)
  expect is_in_step(studio.player(bo), studio.player(ann), 384_000)
}

test "a viewer who arrives late comes in at the next eight that there's time for" {
  var studio = studio_with([cleo, ann, bo])
  studio.command(play("waltz", 1, 8))
  studio.run_until(20s, it => it.player(ann).heard.size == 500)
  studio.join(vic)
  studio.run(10s)
  expect entrances(studio.player(vic))[..] is [first] and 64_000 <= first <= 64_080
}

test "a path that's slower than the music skips ahead to where it can keep up" {
  var studio = studio_with([cleo, ann, bo])
  studio.join(vic, Link { pieces_per_second: 20 })
  studio.command(play("waltz", 1, 12))
  studio.run(55s)
  expect entrances(studio.player(vic))[..] is [first] and is_top_of_eight(first)
  expect studio.player(vic).heard.size >= 2000 and studio.player(vic).starved == 0
  expect is_in_step(studio.player(vic), studio.player(ann), 384_000)
}

test "a slow path rejoins slow music at an earlier eight than fast, and keeps up with each" {
  entries = [50, 100, 120].map(speed => {
    var studio = studio_with([cleo, ann, bo])
    studio.join(vic, Link { pieces_per_second: 20 })
    studio.command(adding("\"speed\": {speed}", play("waltz", 1, 16)))
    studio.run(135s)
    viewer = studio.player(vic)
    [first] = entrances(viewer)[..] else panic("he comes in once")
    expect viewer.starved == 0 and is_in_step(viewer, studio.player(ann), 512_000)
    expect viewer.heard.last() is some((_, last)) and last >= 512_000 - 80 * speed / 100
    first / 32_000
  })

  expect entries[0] < entries[1] < entries[2]
}

test "a slow path joins a loop on a later lap, and stays" {
  var studio = studio_with([cleo, ann, bo])
  studio.join(vic, Link { pieces_per_second: 10 })
  studio.command(play("waltz", 3, 4, loops: true))
  studio.run(60s)
  expect entrances(studio.player(vic))[..] is [first] and is_top_of_eight(first)
  expect studio.player(vic).heard.size >= 3000 and studio.player(vic).starved == 0
}

test "when every dancer has run out, the music waits and starts again from that eight" {
  var studio = studio_with([cleo])
  for dancer in [ann, bo] { studio.join(dancer, modest) }
  studio.command(play("waltz", 1, 12))
  studio.run_until(20s, it => it.player(ann).heard.size == 200)
  for dancer in [ann, bo] { studio.connection(dancer).link = dead }
  studio.run(15s)
  expect studio.player(cleo).cue?.play is none
  last = studio.player(ann).heard.last()?.1 else panic("she heard something")

  for dancer in [ann, bo] { studio.connection(dancer).link = modest }
  studio.run(15s)
  expect entrances(studio.player(ann))[..] is [_, again]
    and is_top_of_eight(again)
    and last - 40_000 < again <= last
  expect entrances(studio.player(bo)) == entrances(studio.player(ann))
}

test "the music stops when the only dancer runs out, though she was sent all of another track" {
  var studio = duet()
  studio.run_until(20s, it => [cleo, ann].all(member => it.player(member).pieces.size == cd_pieces))
  studio.connection(ann).link = Link { pieces_per_second: 283 }  // 2.5 megabits a second
  studio.command(play("tango", 1, 8))
  studio.run_until(20s, it => it.player(ann).heard.size == 100)
  studio.cut_off([ann], 12s)
  (ran_out, frame) = studio.player(ann).heard.last() else panic("she heard something")
  expect studio.player(ann).starved == 1 and 6 * 44_100 < frame < 10 * 44_100
  expect studio.player(cleo).heard.last() is some((stopped, _)) and (stopped - ran_out).abs() <= 2s
  expect studio.player(cleo).cue?.play is none

  studio.run(10s)
  for member in [cleo, ann] { expect entrances(studio.player(member)).size == 2 }
}

test "a device that goes quiet with all of the passage isn't made to sit out" {
  var studio = studio_with([cleo, ann, bo])
  studio.command(play("tango", 1, 2, loops: true))
  studio.run(5s)
  studio.connection(bo).link = dead
  studio.run(10s)
  studio.connection(bo).link = Link {}
  studio.run(5s)
  expect entrances(studio.player(bo)).size == 1
}

test "a returning device keeps an entry only at a phrase, and with no piece missing since" {
  passage = Passage.of([track_of("tango", 10)], 0, 0, 15, true) else panic("it has two eights")
  playback = Playback.announce(1, Call { passage, opens: 0 }, [], 0s) else panic("nobody waits")
  var device = Device(Holdings(0, 313), 0s)
  device.confirm([(0, 200), (201, 250)])  // Piece 200 plays 6.4 seconds in.
  (enter, elapsed, is_kept) = each(
    (0, 5.9s, true),
    (0, 6s, false),
    (0, 6.5s, false),
    (256, 5s, false),
    (32_000, 1s, false),
    (1 << 47, 5s, false),
  )
  seat = seat_on_return(device, playback, enter, playback.zero + elapsed)
  expect seat == if is_kept { Seat.seated(1, enter) } else { :out }
}

test "a device sits out half a second, on the clock, before a piece that it lacks" {
  recorded = Passage.of([track_of("tango", 10)], 0, 0, 15, true) else panic("it has two eights")
  (pace, due) = each(
    (Pace { speed: 50 }, 12.8s),
    (Pace { speed: 120 }, 5.333s),
    (Pace { speed: 50, build: Build { by: 30, to: 100 } }, 16s + 8s),
  )
  call = Call { passage: recorded.at_pace(pace), opens: 0 }
  playback = Playback.announce(1, call, [], 0s) else panic("nobody waits")
  var device = Device(Holdings(0, 313), 0s)
  device.confirm([(0, 200), (201, 250)])
  device.changes_speed = true
  device.seat = :seated(1, 0)
  expect next_seat(device, true, playback, playback.zero + due - 501ms) == device.seat
  expect next_seat(device, true, playback, playback.zero + due - 499ms) == :out
}

// The paths and the uplink are to this music as 1 and 50 megabits are to a CD's. So the company
// takes all of the uplink for the first three minutes.
test "a slow viewer is rejoining for a quarter of an hour, and then hears the rest" {
  set_time_limit(120s)
  var studio = studio_of([track_of("intro", 1), track_of("suite", 1800)], 9)
  for member in [cleo, ann, bo] { studio.join(member) }
  studio.join(vic, Link { pieces_per_second: 21 })
  _ = studio.start(play("suite", 1, 450))
  studio.run(1m)
  studio.run_until(15m, it => {
    expect row_of(it, vic).status == :rejoining
    not it.player(vic).heard.is_empty()
  })

  studio.play_out()
  viewer = studio.player(vic)
  expect entrances(viewer)[..] is [first] and is_top_of_eight(first)
  expect viewer.heard.last() is some((_, last)) and last >= 450 * 32_000 - 80
  expect is_in_step(viewer, studio.player(ann), 450 * 32_000)
}

// It has none of a track of this many pieces, and its path has been measured at about this speed.
fn measured_device(piece_count: Piece, speed: Int, now: Duration) -> Device {
  var device = Device(Holdings(0, piece_count + 1000), 0s)
  for stamp in 0..3 {
    device.hear_echo(Echo { stamp: now.micros() - 3 + stamp, received: 0, replied: 0 }, now)
  }

  for sent in 0..3 * speed {
    (piece, time) = (piece_count + sent, 1s * sent / speed)
    device.note_sent(piece, sent, time)
    device.settle(time)
    device.confirm([(piece, piece + 1)])
  }

  device
}

// It draws its own cases, so that the hour-long track is made just once.
test "a device aims for the first phrase that it could keep up from, however far off that is" {
  set_time_limit(120s)
  tracks = [track_of("suite", 3600, channels: 1)]
  var luck = random.new(1)
  for _ in 0..200 {
    (eights, path_speed) = (1 + luck.below(900), 1 + luck.below(40))
    (speed, loops) = (50 + luck.below(71), luck.below(2) == 0)
    passage = Passage.of(tracks, 0, 0, 8 * eights - 1, loops) else panic("it has 900 eights")
    call = Call { passage: passage.at_pace(Pace { speed }), opens: 0 }
    playback = Playback.announce(1, call, [], 5s) else panic("nobody waits")
    var device = measured_device(900 * 125, path_speed, 5s)
    device.changes_speed = true
    var phrase = 0
    while passage.reaches(phrase) and not can_sustain(device, playback, phrase, 5s) {
      phrase += 32_000
    }

    expect next_seat(device, false, playback, 5s)
      == if passage.reaches(phrase) { Seat.aiming(1, phrase) } else { :out }
  }
}
