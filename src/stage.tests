import ./actions { excuse, pause, play, resume }
import ./connection { Link }
import ./messages { Echo }
import ./player { entrances }
import ./studio { ann, bo, cleo, studio_with }

test "a pause in a passage's last moments holds, though every dancer then drops out" {
  var studio = studio_with([cleo, ann, bo])
  studio.command(play("tango", 1, 1))
  studio.run_until(10s, it => it.player(cleo).heard.size == 370)  // of 400
  studio.command(pause)
  for dancer in [ann, bo] { studio.join(dancer) }
  studio.run(10s)
  expect studio.player(cleo).heard.size == 400

  studio.command(resume)
  studio.run(10s)
  expect studio.player(cleo).heard.size == 800
}

test "a second pause that falls sooner than the first keeps the call that's held" {
  var studio = studio_with([cleo, ann])
  studio.join(bo, Link { delay: 300ms })
  studio.command(play("waltz", 1, 2, loops: true))
  studio.run_until(20s, it => it.player(cleo).heard.size == 100)
  for action in [play("waltz", 5, 5), pause, excuse("bo"), pause, resume] {
    studio.command(action)
    studio.run(100ms)
  }

  studio.run_until(10s, it => it.player(cleo).cue?.play?.number == 2)
  expect studio.player(cleo).cue?.play?.from == 128_000
}

test "dancers who have the music, but missed its start, don't stop it by coming back" {
  var studio = studio_with([cleo, ann, bo])
  studio.run(5s)
  studio.cut_off([ann, bo], 1s)
  studio.command(play("waltz", 1, 2, loops: each(true, false)))
  studio.cut_off([ann, bo], 1s * each(3..10))
  studio.run(10s)
  expect entrances(studio.player(cleo)).size == 1 and studio.player(cleo).heard.size >= 800
}

test "a dancer who comes back with no phrase left sits out, and is in for the next call" {
  var studio = studio_with([cleo, ann, bo])
  studio.run(5s)
  studio.cut_off([ann], 1s)
  studio.command(play("waltz", 1, 2))
  studio.cut_off([ann], 6s)
  studio.run(1s)
  expect studio.player(ann).cue?.play is some(it) and it.enter is none

  studio.command(play("waltz", 1, 1))
  studio.run(10s)
  expect studio.player(ann).heard.size == 400
}

test "a lost echo that's replayed long afterward hardly puts off a pause" {
  var studio = studio_with([cleo, ann, bo])
  studio.command(play("tango", 1, 2, loops: true))
  studio.run(5s)
  studio.cut_off([ann], 100ms)
  stamp = studio.player(ann).last_sent?.stamp else panic("she's sent cues")
  studio.cut_off([ann], 25s)
  clock = stamp + studio.player(ann).clock_offset.micros() + 20_000
  studio.server.receive(ann, :echo(Echo { stamp, received: clock, replied: clock }), studio.now)

  called = studio.now
  studio.command(pause)
  studio.run(10s)
  expect studio.player(bo).heard.last() is some((time, _)) and time - called <= 1.2s
}

test "a lost echo that's replayed long afterward doesn't start the music without its dancer" {
  var studio = studio_with([cleo, ann, bo])
  studio.run(5s)
  studio.cut_off([ann], 100ms)
  stamp = studio.player(ann).last_sent?.stamp else panic("she's sent cues")
  studio.cut_off([ann], 10s)
  studio.command(play("waltz", 1, 2))
  clock = stamp + studio.player(ann).clock_offset.micros() + 20_000
  studio.server.receive(ann, :echo(Echo { stamp, received: clock, replied: clock }), studio.now)
  studio.cut_off([ann], 5s)
  expect studio.player(bo).heard.is_empty()

  studio.run(12s)
  expect studio.player(ann).heard.size == 800
}
