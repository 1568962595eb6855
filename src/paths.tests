// A dancer hears all that her path can carry, whatever was called before.
import ./studio { Link, Studio, ann, bo, cleo, megabits, play, studio_of, track_of }

const cd = 44_100

// Calls the dance, changes to the warm-up while that's still waiting, and then calls it again.
// Returns how long the last call waited, having checked that both dancers heard all of it.
fn call_again(edit studio: Studio, first_wait: Duration, warm_eights: Int) -> Duration {
  studio.command(play("dance", 1, 8))
  studio.run(first_wait)
  expect studio.player(cleo).cue?.play is none
  _ = studio.start(play("warm", 1, warm_eights))
  studio.play_out()
  studio.run(1s)
  wait = studio.start(play("dance", 1, 8))
  studio.play_out()
  for dancer in [ann, bo] { expect studio.heard_all(dancer, 32s) }
  wait
}

test "a head start suits a slow dancer after a mono track" {
  var studio = studio_of([track_of("warm", 32, cd, 1), track_of("dance", 32, cd)], 50)
  for member in [cleo, bo] { studio.join(member, megabits(30)) }
  studio.join(ann, megabits(1))
  studio.run(500ms)
  expect 14s <= call_again(edit studio, 10s, 8) <= 22s
}

test "a head start suits a far, slow dancer who has part of the track from an earlier call" {
  set_time_limit(120s)
  var studio = studio_of([track_of("warm", 4, cd), track_of("dance", 32, cd)], 50)
  studio.join(cleo, megabits(30))
  studio.join(bo, megabits(3))
  studio.join(ann, Link { ..megabits(1), delay: each(100ms, 300ms), queue: each(500ms, 5s) })
  studio.run_until(20s, it => it.player(ann).pieces.size == 690)
  for tenths in 100..110 {
    var attempt = copy studio
    expect call_again(edit attempt, 100ms * tenths, 1) <= 30s
  }
}
