import ./actions { Practice, excuse, paced, pause, play, resume }
import ./connection { Link }
import ./player { entrances }
import ./studio { Studio, ann, bo, cleo, duet, studio_with, vic }

test "a start waits for a dancer who is absent, and then for her opening" {
  var studio = studio_with([cleo, ann])
  studio.command(play("waltz", 2, 3))
  studio.run(10s)
  expect studio.player(ann).cue?.play is none

  studio.join(bo, Link { pieces_per_second: 50 })
  studio.run_until(10s, it => it.player(ann).cue?.play is not none)
  expect every piece in 125..250 { studio.player(bo).has(piece) }
  expect studio.player(ann).cue?.play?.from == 32_000
  expect studio.player(ann).cue?.play?.to == 96_000
}

test "everyone hears each frame at the same moment, whatever their clocks and paths" {
  var studio = studio_with([cleo, ann])
  studio.join(bo, Link { delay: 150ms })
  studio.command(play("tango", 1, 2))
  studio.run(15s)
  heard = studio.player(ann).heard
  expect heard.size == 800 and heard[0].1 < 80 and heard[799].1 >= 64_000 - 80
  expect studio.player(bo).heard == heard and studio.player(cleo).heard == heard
  expect studio.player(ann).cue?.play is none
}

test "a device that takes 200 ms to answer each cue plays in step with one that answers at once" {
  var studio = duet()
  studio.player(ann).time_to_answer = 200ms
  studio.command(play("waltz", 1, 8))
  studio.run_until(10s, it => it.player(cleo).heard.size == 50)
  first_frames = [cleo, ann].map(member => {
    (time, frame) = studio.player(member).heard[0]
    time - 1s * frame / 44_100
  })

  expect (first_frames[0] - first_frames[1]).abs() <= 5ms
}

test "a dancer whose path is slower than the music gets a head start, and never runs out" {
  var studio = studio_with([cleo, ann])
  studio.join(bo, Link { pieces_per_second: 20 })
  studio.command(play("waltz", 1, 6))
  studio.run(50s)
  [(began, first), .., (ended, last)] = studio.player(bo).heard[..] else panic("he heard it")
  expect first < 80 and last >= 192_000 - 80 and studio.player(bo).starved == 0
  expect studio.player(bo).heard.size == (ended - began) / 10ms + 1
  expect studio.player(bo).pieces.size < 1000  // so the wait wasn't for the whole track
  expect began < 25s                           // and the passage alone takes 37.5 s to send
}

// Neither dancer runs out, or is told to sit out.
fn expect_sustained(links: [Link], capacity: Megabits) {
  var studio = Studio(capacity)
  studio.join(cleo)
  for at, dancer in [ann, bo] { studio.join(dancer, links[at]) }
  studio.command(play("waltz", 1, 4))
  studio.run_until(90s, it => it.player(cleo).cue?.play is not none)
  studio.run(22s)
  for dancer in [ann, bo] {
    player = studio.player(dancer)
    expect entrances(player).size == 1 and player.starved == 0 and player.last_sent?.play is none
    for (_, payload) in player.received {
      if payload is :notice(:cue(cue)) and cue.play is some(playing) { expect playing.enter == 0 }
    }
  }
}

test "dancers on steady paths at a third of the music's speed hear all of a passage" {
  expect_sustained([Link { pieces_per_second: 10, delay: 1ms }; 2], 1)
  far = [Link { pieces_per_second: 10, delay: 296ms }, Link { pieces_per_second: 16, delay: 299ms }]
  expect_sustained(far, 1)
}

type SteadySpeed = Int where 10 <= it <= 60
type DelayMs = Int where 0 <= it <= 300

test "a start can be sustained on any steady paths" (
  paths: [(SteadySpeed, DelayMs); 2],
  is_uplink_narrow: Bool,
) {
  set_time_limit(120s)
  links = paths.map(((pieces_per_second, ms)) => Link { pieces_per_second, delay: 1ms * ms })
  expect_sustained(links, if is_uplink_narrow { 1 } else { 50 })
}

test "a build that's resumed late in a lap can be sustained on any steady path" (
  path: (SteadySpeed, DelayMs),
  practice: Practice,
) {
  set_time_limit(120s)
  var studio = studio_with([cleo, ann, bo])
  studio.command(paced(practice, play("waltz", 1, 4, loops: true)))
  studio.run_until(40s, it => it.player(cleo).heard.last() is some((_, frame)) and frame > 96_000)
  studio.command(pause)
  studio.run(1s)
  studio.join(ann, Link { pieces_per_second: path.0, delay: 1ms * path.1 })
  studio.command(resume)
  studio.run_until(90s, it => it.player(ann).cue?.play is not none)
  studio.run(40s)
  player = studio.player(ann)
  expect entrances(player).size == 1 and player.starved == 0 and player.cue?.play?.enter == 96_000
}

test "a loop keeps its boundaries and its pace" {
  var studio = studio_with([cleo, ann, bo])
  studio.command(play("waltz", 2, 2, loops: true))
  studio.run(60s)
  heard = studio.player(bo).heard
  expect heard.size > 5000
  for (time, frame) in heard {
    expect frame == 32_000 + (heard[0].1 - 32_000 + (time - heard[0].0).ms() * 8) % 32_000
  }
}

test "only the choreographer's commands are followed" {
  var studio = studio_with([cleo, ann, bo, vic])
  member = each(ann, vic)
  studio.command(play("waltz", 1, 1), from: member)
  studio.run(5s)
  expect studio.player(member).cue?.answer?.refusal == :not_allowed
  expect studio.player(ann).heard.is_empty()
}

test "a command that makes no sense is refused with a reason" {
  var studio = studio_with([cleo])
  (action, refusal) = each(
    (play("polka", 1, 1), Refusal.no_such_track),
    (play("waltz", 1, 17), Refusal.no_such_counts),
    (play("waltz", 0, 1), Refusal.invalid),
    (play("waltz", 1, 1).replace("loops", "loop"), Refusal.invalid),
    (resume, Refusal.nothing_paused),
    (excuse("zed"), Refusal.no_such_person),
    (`{"do": "dance"}`, Refusal.invalid),
  )
  studio.command(action)
  studio.run(1s)
  expect studio.player(cleo).cue?.answer == Answer { number: 1, refusal }
}

test "a command that's repeated or overtaken is followed once" {
  var studio = studio_with([cleo, ann, bo])
  studio.command(play("tango", 1, 1), number: 2)
  studio.run(8s)
  studio.command(play("tango", 1, 1), number: each(1, 2))
  studio.run(8s)
  expect studio.player(ann).heard.size == 400
  expect studio.player(cleo).cue?.answer == Answer { number: 2, refusal: none }
}

test "a pause stops everyone together, and they resume from the top of that eight" {
  var studio = studio_with([cleo, ann])
  studio.join(bo, Link { delay: 150ms })
  studio.run(10s)  // Once the track is delivered, no queue adds to the round trips.
  studio.command(play("waltz", 1, 3, loops: true))
  studio.run_until(30s, it => it.player(ann).heard.size == 1700)  // 5 s into the second lap
  studio.command(pause)
  studio.run(10s)
  expect studio.player(ann).heard.size == 1700 + 69  // 400 ms and Bo's round trip
  expect studio.player(bo).heard == studio.player(ann).heard

  studio.command(resume)
  studio.run(15s)
  heard = studio.player(ann).heard
  expect 32_000 <= heard[1769].1 < 32_080 and heard[1769 + 800].1 < 80
  expect studio.player(bo).heard == heard
}

test "a pause before the first note plays nothing, until it's resumed" {
  var studio = studio_with([cleo, ann, bo])
  studio.command(play("tango", 2, 2))
  if each(true, false) {
    studio.run_until(5s, it => it.player(ann).cue?.play is not none)
  }

  studio.command(pause)
  studio.command(pause)
  studio.run(10s)
  expect studio.player(ann).heard.is_empty()

  studio.command(resume)
  studio.run(10s)
  expect studio.player(ann).heard.size == 400
}

test "a new call stops the music for everyone, even for another track" {
  var studio = studio_with([cleo, ann, bo])
  studio.run(10s)
  studio.command(play("waltz", 9, 12, loops: true))
  studio.run_until(5s, it => it.player(ann).heard.size == 100)
  studio.command(play("tango", 1, 1))
  studio.run(10s)
  heard = studio.player(ann).heard
  expect studio.player(ann).cue?.track.name == "tango" and studio.player(ann).starved == 0
  expect heard.count(((_, frame)) => frame >= 256_000) == 100 + 43 and heard.size == 143 + 400
  expect studio.player(bo).heard == heard
}

test "going back to a track doesn't send it again" {
  var studio = studio_with([cleo, ann, bo])
  for track in ["waltz", "tango", "waltz"] {
    studio.command(play(track, 1, 1))
    studio.run(8s)
  }

  // A window's worth may leave before the device's list of what it has arrives.
  expect studio.player(ann).heard.size == 1200
  expect studio.player(ann).pieces_received() <= 2000 + 313 + 256
}
