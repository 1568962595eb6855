// Rehearsals at other speeds than the recording's, and builds up to it.
import json
import ./actions { adding, excuse, pause, play, resume }
import ./board { holding_up, row_of }
import ./connection { Link }
import ./messages { Notice }
import ./pace { Build }
import ./player { entrances, is_in_step }
import ./samples { cd_eight }
import ./studio {
  Studio, ann, bo, cd_pieces, cleo, duet, everyone, stocked, studio_with, told, vic,
}

const building = `"speed": 50, "build": {"by": 30, "to": 100}`

fn cue_text(studio: Studio) -> Text {
  json.encode(Notice.cue(studio.player(cleo).cue else panic("she has had a cue")))
}

// These helpers' times are from the `zero` of what's playing, which needn't be on a tick.
fn zero_of(studio: Studio) -> Duration { 1us * told(studio, cleo).zero }

fn run_to(edit studio: Studio, time: Duration) {
  studio.run(zero_of(studio).round_up(10ms) + time - studio.now)
}

fn position_of(studio: Studio, member: Size, time: Duration) -> Int? {
  studio.player(member).position(zero_of(studio) + time)
}

// Returns when a member came in or went back to the top, to within a tick.
fn lap_times(studio: Studio, member: Size) -> List<Duration> {
  var times = List<Duration>(), last = Int.max_value()
  for (time, frame) in studio.player(member).heard {
    if frame < replace(edit last, frame) { times.push((time - zero_of(studio)).round_down(10ms)) }
  }

  times
}

test "a loop at 80 has the same frames and pieces, and a restarted device rejoins it at an eight" {
  var studio = stocked()
  studio.command(adding(`"speed": 80`, play("waltz", 3, 4, loops: true)))
  cue = studio.await_start(1)
  expect cue.from == 352_800 and cue.to == 705_600 and cue.speed == 80 and cue.build is none
  run_to(edit studio, 25s)
  for member in everyone {
    player = studio.player(member)
    expect told(studio, member) == cue and player.pieces_received() == cd_pieces
    expect lap_times(studio, member) == [0s, 10s, 20s]
    expect position_of(studio, member, 25s) == 882_000
    expect position_of(studio, member, 10_000s) == 1000 * 352_800
    expect player.heard.last() is some((_, frame)) and 529_200 <= frame <= 529_200 + 352
  }

  studio.join(bo)
  run_to(edit studio, 35s)
  expect told(studio, bo).enter == 6 * cd_eight and lap_times(studio, bo) == [30s]
  expect studio.player(bo).heard.size == 501

  // His clock's offset is still being measured, on a path that's full of pieces.
  expect is_in_step(studio.player(bo), studio.player(ann), 2 * cd_eight)
}

test "one cue takes a dancer through a whole build, even in an outage" {
  var studio = stocked()
  studio.command(adding(building, play("waltz", 1, 1, loops: true)))
  cue = studio.await_start(1)
  expect cue_text(studio).contains(`"speed":50,"build":{"by":30,"to":100}`)
  run_to(edit studio, 5s)
  studio.cut_off([ann], 20s)
  run_to(edit studio, 28s)
  expect studio.player(ann).handshake is :done
  for member in everyone {
    expect told(studio, member) == cue and studio.player(member).heard == studio.player(cleo).heard
  }

  expect lap_times(studio, ann) == [0s, 8s, 13s, 17s, 21s, 25s]
  expect entrances(studio.player(ann)).size == 1 and position_of(studio, ann, 10.5s) == 264_600
}

test "a cue leaves out a speed of 100, even in a build" {
  var studio = studio_with([cleo, ann, bo])
  (fields, expected) = each(
    (`"speed": 100`, `"loops":true,"zero"`),
    (`"build": {"by": 50, "to": 101}`, `"loops":true,"build":{"by":50,"to":101},"zero"`),
  )
  studio.command(adding(fields, play("tango", 1, 1, loops: true)))
  _ = studio.await_start(1)
  expect cue_text(studio).contains(expected)
}

test "a speed or a build that isn't allowed is refused, and the loop plays on" {
  var studio = studio_with([cleo, ann, bo])
  looping = play("tango", 1, 2, loops: true)
  studio.command(looping)
  cue = studio.await_start(1)
  speeds = ["49", "121", "75.5", "80.0", "null", `"80"`, "-80", "99999999999999999999"]
  builds = [
    `{"by": 0, "to": 100}`,
    `{"by": 51, "to": 100}`,
    `{"by": 1.5, "to": 100}`,
    `{"by": 10, "to": 80}`,
    `{"by": 10, "to": 79}`,
    `{"by": 10, "to": 121}`,
    `{"by": 10}`,
    `{"to": 100}`,
    `{"by": 10, "to": 100, "every": 2}`,
    "null",
  ]

  var actions = speeds.map(speed => adding("\"speed\": {speed}", looping))
  for build in builds {
    actions.push(adding("\"speed\": 80, \"build\": {build}", looping))
  }

  for action in [play("tango", 1, 2), pause] {
    actions.push(adding(`"speed": 80, "build": {"by": 10, "to": 100}`, action))
  }

  for action in actions {
    studio.command(action)
    studio.run(200ms)
    expect studio.player(cleo).cue?.answer?.refusal == :invalid and told(studio, ann) == cue
  }
}

// Returns how long after the call the music began, having checked that Ann heard all of it.
fn wait_on_a_slow_path(speed: Int) -> Duration {
  var studio = duet()
  studio.run_until(20s, it => it.player(ann).pieces.size == cd_pieces)
  studio.connection(ann).link = Link { pieces_per_second: 136 }  // 1.2 megabits a second
  studio.run(1s)
  called = studio.now
  studio.command(adding("\"speed\": {speed}", play("tango", 1, 8)))
  cue = studio.await_start(1)
  expect cue.stop == 1_411_200
  studio.run_until(80s, it => it.player(ann).cue?.play is none and it.now > 1us * cue.zero)
  expect entrances(studio.player(ann)).size == 1 and studio.player(ann).starved == 0
  expect studio.player(ann).heard.size == (3200 * 100).ceil_div(speed)
  1us * cue.zero - called
}

test "a slow path waits less for slow music, and longer for fast, and keeps up with both" {
  set_time_limit(120s)
  (slow, full, fast) = (wait_on_a_slow_path(50), wait_on_a_slow_path(100), wait_on_a_slow_path(120))
  expect slow <= 8s and slow < full < fast
}

test "a start needs just the pieces of its first four seconds on the clock" {
  (speed, withheld, is_in_opening) =
    each((120, 826, true), (120, 827, false), (50, 344, true), (50, 345, false))

  var studio = duet()
  studio.player(ann).never_gets = withheld
  studio.command(adding("\"speed\": {speed}", play("tango", 1, 8)))
  studio.run_until(20s, it => {
    it.player(ann).pieces.size == cd_pieces - 1 or it.player(ann).cue?.play is not none
  })

  studio.run(1s)
  expect (studio.player(cleo).cue?.play is none) == is_in_opening
  expect (row_of(studio, ann).status is :lacks_opening) == is_in_opening
}

test "the board's wait for a rejoin is by the clock" {
  var studio = studio_with([cleo, ann, bo])
  studio.command(adding(building, play("tango", 1, 1, loops: true)))
  _ = studio.await_start(1)
  run_to(edit studio, 8s)
  studio.join(vic)
  run_to(edit studio, 10s)

  // The board is up to half a second old.
  expect row_of(studio, vic).wait_ms is some(ms) and 3000 < ms <= 3500
  run_to(edit studio, 14s)
  expect lap_times(studio, vic) == [13s]
}

test "devices that can't change speed stay silent at 80, and enter with the rest at 100" {
  var studio = stocked(older: [bo, vic])
  looping = play("waltz", 1, 2, loops: true)
  studio.command(adding(`"speed": 80`, looping))
  studio.run(5s)
  expect studio.player(cleo).cue?.play is none and holding_up(studio) == ["bo"]
  for member in [bo, vic] { expect row_of(studio, member).status == :full_speed_only }

  studio.command(excuse("bo"))
  _ = studio.await_start(1)
  run_to(edit studio, 12s)
  for member in [cleo, ann] { expect lap_times(studio, member) == [0s, 10s] }
  for member in [bo, vic] {
    expect studio.player(member).heard.is_empty()
    expect row_of(studio, member).status == :full_speed_only
  }

  studio.command(adding(`"speed": 100`, looping))
  cue = studio.await_start(2)
  expect cue.speed is none and cue.build is none and cue.enter == 0
  run_to(edit studio, 1s)
  for member in everyone { expect told(studio, member) == cue }
  for member in [bo, vic] { expect lap_times(studio, member) == [0s] }
}

test "the music stops when the only dancer moves to an older device, and starts again at 80" {
  var studio = stocked()
  studio.command(excuse("bo"))
  studio.command(adding(`"speed": 80`, play("waltz", 1, 2, loops: true)))
  _ = studio.await_start(1)
  run_to(edit studio, 7s)
  studio.join(ann, speeds: none)
  studio.run_until(20s, it => it.player(ann).pieces.size == cd_pieces)
  studio.run(5s)
  expect studio.player(ann).received.all(((_, payload)) => {
    not (payload is :notice(:cue(cue)) and cue.play?.enter is not none)
  })

  expect studio.player(cleo).cue?.play is none
  expect row_of(studio, ann).status == :full_speed_only and holding_up(studio) == ["ann"]

  studio.join(ann)
  cue = studio.await_start(2)
  studio.run(1s)
  expect cue.speed == 80 and cue.enter == cd_eight and told(studio, ann) == cue
}

test "a device that can't change speed is out of a build, even in its laps at 100" {
  var studio = studio_with([cleo, ann, bo])
  studio.join(vic, speeds: each(none, some(false)))
  fields = each(building, `"build": {"by": 10, "to": 120}`)
  studio.command(adding(fields, play("tango", 1, 1, loops: true)))
  studio.run(30s)
  expect entrances(studio.player(ann)).size == 1 and studio.player(vic).heard.is_empty()
}

test "the board says first that an older device is setting its clock, or is silent" {
  var studio = studio_with([cleo, ann])
  if each(true, false) { studio.join(bo) }
  studio.command(adding(building, play("tango", 1, 1, loops: true)))
  studio.run(5s)
  studio.join(vic, Link { delay: 500ms }, speeds: none)
  studio.run(800ms)
  expect row_of(studio, vic).status == :setting_clock
  studio.run(2s)
  expect row_of(studio, vic).status == :full_speed_only
  studio.cut_off([vic], 4s)
  expect row_of(studio, vic).status == :silent
}

test "a device that comes back is taken at its latest word about speeds" {
  var studio = studio_with([cleo, ann, bo])
  studio.command(adding(building, play("tango", 1, 1, loops: true)))
  studio.run(5s)
  studio.player(ann).speeds = none
  studio.cut_off([ann], 4s)
  studio.run(1.5s)  // for her hello, her join, an echo and the next board
  expect told(studio, ann).enter is none and row_of(studio, ann).status == :full_speed_only

  studio.player(ann).speeds = true
  studio.cut_off([ann], 4s)
  studio.run(1s)
  expect told(studio, ann).enter is some(enter) and enter > 0
}

// Its laps begin at 0, 16 and 26 seconds, and it's paused at 22, in the second eight at 80.
fn paused_in_a_build() -> Studio {
  var studio = stocked()
  studio.command(adding(building, play("waltz", 1, 2, loops: true)))
  _ = studio.await_start(1)
  run_to(edit studio, 22s)
  expect lap_times(studio, ann) == [0s, 16s]
  called = studio.now
  studio.command(pause)
  studio.run(2s)
  last = studio.player(cleo).heard.last() else panic("she heard it")
  expect 400ms <= last.0 - called <= 500ms
  for member in everyone { expect studio.player(member).heard.last() == last }
  studio
}

test "a build resumes at the speed of the phrase that was cut off, and builds on" {
  var studio = paused_in_a_build()
  studio.player(ann).heard.clear()
  studio.command(resume)
  cue = studio.await_start(2)
  expect cue.speed == 80 and cue.build == Build { by: 30, to: 100 } and cue.enter == cd_eight
  run_to(edit studio, 12s)
  expect lap_times(studio, ann) == [5s, 10s]
  expect position_of(studio, ann, 11s) == 2 * cd_eight + 44_100
  for member in everyone { expect told(studio, member) == cue }

  studio.command(pause)
  studio.command(resume)
  again = studio.await_start(3)
  expect again.speed is none and again.build is none and again.enter == 0
}

test "a resume with a speed plays at that, and stops building, through later pauses too" {
  var studio = paused_in_a_build()
  speed = each(60, 80, 100)
  studio.command(adding("\"speed\": {speed}", resume))
  for number in [2, 3] {
    cue = studio.await_start(number)
    expect (cue.speed else 100) == speed and cue.build is none and cue.enter == cd_eight
    studio.command(pause)
    studio.command(resume)
  }
}

test "a resume with a speed that isn't allowed, or with a build, leaves the call paused" {
  var studio = paused_in_a_build()
  for fields in [`"speed": 121`, `"speed": 49`, `"speed": 75.5`, `"speed": null`, building] {
    studio.command(adding(fields, resume))
    studio.run(200ms)
    expect studio.player(cleo).cue?.answer?.refusal == :invalid
    expect studio.player(cleo).cue?.play is none
  }

  studio.command(resume)
  expect studio.await_start(2).speed == 80
}

test "a pause near the end of a lap resumes at the speed of the lap that it fell in" {
  var studio = studio_with([cleo, ann, bo])
  studio.command(adding(building, play("tango", 1, 2, loops: true)))
  _ = studio.await_start(1)
  (called, speed, enter) = each((15.5s, 50, 32_000), (15.6s, 80, 0))
  run_to(edit studio, called)
  studio.command(pause)
  studio.command(resume)
  cue = studio.await_start(2)
  expect cue.speed == speed and cue.enter == enter
}

test "a build that every dancer drops out of starts again from the speed that it had reached" {
  var studio = studio_with([cleo, ann, bo])
  studio.command(adding(building, play("tango", 1, 2, loops: true)))
  _ = studio.await_start(1)
  run_to(edit studio, 22s)
  for dancer in [ann, bo] { studio.join(dancer) }
  cue = studio.await_start(2)
  expect cue.speed == 80 and cue.build == Build { by: 30, to: 100 } and cue.enter == 32_000
}
