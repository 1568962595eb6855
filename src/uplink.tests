import ./actions { play }
import ./audio { Channels, SampleRate }
import ./connection { Link, dead, megabits }
import ./messages { Have }
import ./roster { Name }
import ./samples { track_of }
import ./studio { Studio, ann, bo, cleo, company_for, first_dancers, studio_of, vic }

const waltz_pieces = 2000

test "a device is sent each piece once, on a clear path" {
  var studio = Studio()
  studio.join(ann)
  studio.run(10s)
  expect studio.player(ann).pieces.size == waltz_pieces
  expect studio.player(ann).pieces_received() == waltz_pieces
}

test "the whole track gets through a path that loses a tenth each way" {
  var studio = Studio()
  studio.join(ann, Link { delay: 60ms, percent_lost: 10 }, seed: each(u64(1), 2, 3))
  studio.run(20s)
  expect studio.player(ann).pieces.size == waltz_pieces
}

test "a slow path is kept nearly full" {
  var studio = Studio()
  studio.join(ann, Link { pieces_per_second: 50 })
  studio.run(20s)
  expect studio.player(ann).pieces.size >= 950
}

test "pieces that a device already has aren't sent, unless they're of another track" {
  var studio = Studio()
  studio.join(ann)
  (track, sent) = each((track_of("waltz", 64), 500), (track_of("waltz", 65), waltz_pieces))
  studio.server.receive(ann, :have(Have { track: track.id, runs: [(0, 1500)] }), studio.now)
  studio.run(10s)
  expect studio.player(ann).pieces_received() == sent
}

test "dancers share a narrow uplink evenly, and a viewer gets what's left" {
  var studio = Studio(capacity: 3)
  for member in [vic, ann, bo] { studio.join(member) }
  studio.run(10s)
  expect 1400 <= studio.player(ann).pieces.size <= 1500
  expect (studio.player(ann).pieces.size - studio.player(bo).pieces.size).abs() <= 1
  expect studio.player(vic).pieces.is_empty()
  studio.run(15s)
  expect studio.player(vic).pieces.size == waltz_pieces
}

// Returns when the first and the last of these pieces reached a member.
fn arrivals(studio: Studio, member: Size, is_counted: fn(Piece) -> Bool) -> (Duration, Duration) {
  times = studio.player(member).received.filter_map(((time, payload)) => {
    if payload is :piece(parcel) and is_counted(parcel.piece) { time } else { none }
  })

  [first, .., last] = times[..] else panic("they were sent those pieces")
  (first, last)
}

fn is_in_second_eight(piece: Piece) -> Bool { 125 <= piece < 250 }

test "an uplink with no room for a ration finishes each tier before it starts on the next" {
  var studio = Studio(capacity: 1)
  for member in [vic, cleo, ann] { studio.join(member) }
  studio.command(play("tango", 2, 2))
  studio.run(12s)
  turns = [
    arrivals(studio, ann, is_in_second_eight),
    arrivals(studio, cleo, is_in_second_eight),
    arrivals(studio, each(ann, cleo), piece => not is_in_second_eight(piece)),
    arrivals(studio, vic, is_in_second_eight),
    arrivals(studio, vic, piece => not is_in_second_eight(piece)),
  ]
  for i in 1..turns.size { expect turns[i - 1].1 < turns[i].0 }
}

test "delivery carries on after an outage" {
  var studio = Studio()
  studio.join(ann)
  studio.run(1s)
  studio.connection(ann).link = dead
  studio.run(10s)
  studio.connection(ann).link = Link {}
  studio.run(10s)
  expect studio.player(ann).pieces.size == waltz_pieces
}

test "a path that's full for a minute doesn't skew the device's clock" {
  var studio = Studio()
  studio.join(ann, Link { pieces_per_second: 20 })
  for _ in 0..60 {
    studio.run(1s)
    offset = studio.player(ann).cue?.offset else panic("her clock is set")
    expect (1us * offset - studio.player(ann).clock_offset).abs() < 1ms
  }
}

test "seven dancers start as soon on a mono track as on a stereo one with as many bytes" {
  set_time_limit(120s)
  (rate, channels) = each((u32(44_100), u16(1)), (22_050, 2))
  var studio = company_for(track_of("dance", 240, rate, channels), dancers: 7, capacity: 10)
  expect studio.start(play("dance", 1, 60)) <= 6s
  studio.play_out()
  for dancer in first_dancers(7) { expect studio.heard_all(dancer, 240s) }
  expect studio.busiest_second() <= 10_000_000
}

type FewMegabits = Int where 1 <= it <= 12

test "a full uplink carries four fifths to all of its megabits, whatever the tracks" (
  capacity: FewMegabits,
  formats: [(SampleRate, Channels); 2],
) {
  set_time_limit(120s)
  names: List<Name> = ["waltz", "tango"]
  tracks = List.filled_by(2, at => {
    (rate, channels) = formats[at]
    track_of(names[at], 1 + 100_000 * capacity / rate, u32(rate), u16(channels))
  })

  var studio = studio_of(tracks, capacity)
  for member in [cleo, ann, bo] { studio.join(member, megabits(30)) }
  for name in names {
    studio.command(play(name, 1, 1))
    studio.run(2.5s)
    expect 8 * studio.music_sent.last_items(100).sum() >= 800_000 * capacity
  }

  expect studio.busiest_second() <= 1_000_000 * capacity
}
