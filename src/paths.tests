// A dancer hears all that her path can carry, whatever was called before and however its delay
// wanders.
import ./actions { hurried, play }
import ./connection { Link, Wander, megabits }
import ./samples { cd_rate, track_of }
import ./studio { Studio, ann, bo, cleo, company_for, studio_of }

// Calls the dance, changes to the warm-up while that's still waiting, and then calls it again.
// Returns how long the last call waited, having checked that both dancers heard all of it.
fn call_again(edit studio: Studio, first_wait: Duration, warm_eights: Int) -> Duration {
  studio.command(play("dance", 1, 8))
  studio.run(first_wait)
  expect studio.player(cleo).cue?.play is none
  _ = studio.start(play("warm", 1, warm_eights))
  studio.play_out()
  studio.run(1s)
  wait = studio.start(play("dance", 1, 8))
  studio.play_out()
  for dancer in [ann, bo] { expect studio.heard_all(dancer, 32s) }
  wait
}

test "a head start suits a slow dancer after a mono track" {
  var studio = studio_of([track_of("warm", 32, cd_rate, 1), track_of("dance", 32, cd_rate)], 50)
  for member in [cleo, bo] { studio.join(member, megabits(30)) }
  studio.join(ann, megabits(1))
  studio.run(500ms)
  expect 14s <= call_again(edit studio, 10s, 8) <= 22s
}

test "a head start suits a far, slow dancer who has part of the track from an earlier call" {
  set_time_limit(120s)
  var studio = studio_of([track_of("warm", 4, cd_rate), track_of("dance", 32, cd_rate)], 50)
  studio.join(cleo, megabits(30))
  studio.join(bo, megabits(3))
  studio.join(ann, Link { ..megabits(1), delay: each(100ms, 300ms), queue: each(500ms, 5s) })
  studio.run_until(20s, it => it.player(ann).pieces.size == 690)
  for tenths in 100..110 {
    var attempt = copy studio
    expect call_again(edit attempt, 100ms * tenths, 1) <= 30s
  }
}

type SlowSpeed = Int where 40 <= it <= 250
type DelayMs = Int where 0 <= it <= 400

data SteadyPath { speed: SlowSpeed, delay: DelayMs, has_deep_queue: Bool, confirms_late: Bool }

fn SteadyPath.connect(self, edit studio: Studio, member: Size) {
  queue = if @has_deep_queue { 5s } else { 500ms }
  studio.join(member, Link { pieces_per_second: @speed, delay: 1ms * @delay, queue })
  studio.player(member).confirms_late = @confirms_late
}

table Tune | eights: Size | channels: u16 {
  warm     | 3            | 1
  bow      | 1            | 2
  dance    | 8            | 2
}

type Tenths = Int where 0 <= it <= 150

data EarlierCall { tune: Tune, hurry: Bool, tenths: Tenths }
type EarlierCalls = List<EarlierCall> where it.size <= 4

test "dancers on any steady paths hear all of a plain call, whatever was called before" (
  paths: [SteadyPath; 2],
  earlier: EarlierCalls,
  is_uplink_narrow: Bool,
) {
  set_time_limit(120s)
  tracks = Tune.all.map(tune => track_of(tune.name, 4 * tune.eights, cd_rate, tune.channels))
  var studio = studio_of(tracks, if is_uplink_narrow { 2 } else { 50 })
  studio.join(cleo)
  for at, dancer in [ann, bo] { paths[at].connect(edit studio, dancer) }
  for call in [EarlierCall { tune: :dance, hurry: false, tenths: 100 }] + earlier {
    studio.command(hurried(play(call.tune.name, 1, call.tune.eights), call.hurry))
    studio.run(100ms * call.tenths)
  }

  _ = studio.start(play("dance", 1, 8))
  studio.play_out()
  for dancer in [ann, bo] { expect studio.heard_all(dancer, 32s) }
}

// Ann joins on this path, and the whole track is called as soon as her clock is set.
fn call_with_ann_on(edit studio: Studio, link: Link, eights: Int, seed: u64 = 0) -> Duration {
  studio.join(ann, link, seed)
  studio.run_until(5s, it => it.player(ann).cue?.offset is not none)
  studio.start(play("dance", 1, eights))
}

test "a fast path whose delay wanders starts promptly, and carries it all" {
  set_time_limit(120s)
  var studio = company_for(track_of("dance", 180, cd_rate), dancers: 2)
  wander = each(Wander.rising(300ms, 4s), :random(300ms))
  expect call_with_ann_on(edit studio, Link { ..megabits(20), wander }, 45) <= 8s
  studio.play_out()
  for dancer in [ann, bo] { expect studio.heard_all(dancer, 180s) }
}

// The longest round trip that the board has shown for Ann, who was never shown as silent.
fn longest_round_trip(studio: Studio) -> Duration {
  var longest = 0s
  for (_, payload) in studio.player(cleo).received {
    :notice(:board(page)) = payload else continue
    expect page.rows[ann].status is not :silent
    longest = max(longest, 1ms * (page.rows[ann].round_trip_ms else continue))
  }

  longest
}

test "a slow path with a deep queue isn't flooded" {
  var studio = company_for(track_of("dance", 32, cd_rate), dancers: 2)
  expect 26s <= call_with_ann_on(edit studio, Link { ..megabits(1), queue: 5s }, 8) <= 28s
  studio.play_out()
  expect studio.heard_all(ann, 32s) and longest_round_trip(studio) <= 500ms
}

type FastSpeed = Int where 5 <= it <= 30
type WanderMs = Int where 0 <= it <= 300
type PeriodMs = Int where 200 <= it <= 20_000
type Shape = rising | falling | random

data Wandering { shape: Shape, most: WanderMs, period: PeriodMs }

fn Wandering.wander(self) -> Wander {
  match @shape {
    :rising => :rising(1ms * @most, 1ms * @period)
    :falling => :falling(1ms * @most, 1ms * @period)
    :random => :random(1ms * @most)
  }
}

test "a fast path that wanders by up to 300 ms serves about as well as one that's always late" (
  speed: FastSpeed,
  wandering: Wandering,
  joins_after: Tenths,
  seed: u64,
) {
  set_time_limit(120s)
  var studio = company_for(track_of("dance", 60, cd_rate), dancers: 2)
  studio.run(100ms * joins_after)
  var steady = copy studio
  usual = call_with_ann_on(edit steady, Link { ..megabits(speed), delay: 160ms }, 15)
  link = Link { ..megabits(speed), wander: wandering.wander() }
  expect call_with_ann_on(edit studio, link, 15, seed) <= usual + 4s
  studio.play_out()
  expect studio.heard_all(ann, 60s)
}

test "a slow path isn't flooded, and carries it all, however its delay wanders" (
  speed: SlowSpeed,
  wandering: Wandering,
  seed: u64,
) {
  set_time_limit(120s)
  var studio = company_for(track_of("dance", 32, cd_rate), dancers: 2)
  link = Link { delay: 10ms, pieces_per_second: speed, queue: 5s, wander: wandering.wander() }
  _ = call_with_ann_on(edit studio, link, 8, seed)
  studio.play_out()
  expect studio.heard_all(ann, 32s) and longest_round_trip(studio) <= 1s + 1ms * wandering.most
}

test "a path that begins to wander in the middle of a passage still carries it all" {
  set_time_limit(120s)
  var studio = company_for(track_of("dance", 180, cd_rate), dancers: 2)
  _ = call_with_ann_on(edit studio, megabits(3), 45)
  studio.run(2s)
  studio.connection(ann).link.wander = each(Wander.rising(300ms, 4s), :random(300ms))
  studio.play_out()
  expect studio.heard_all(ann, 180s)
}

test "steady paths whose queues are slow to shorten aren't taken to wander" {
  var studio = company_for(track_of("dance", 32, cd_rate), dancers: 2, capacity: 2)
  for dancer in [ann, bo] {
    studio.join(dancer, Link { pieces_per_second: 78, delay: 78ms })
  }

  _ = studio.start(play("dance", 1, 8))
  studio.play_out()
  for dancer in [ann, bo] { expect studio.heard_all(dancer, 32s) }
}

test "wander isn't forgotten while a slow path is kept full for minutes" {
  var studio = company_for(track_of("dance", 32, cd_rate), dancers: 2)
  link = Link { delay: 10ms, pieces_per_second: 40, queue: 5s, wander: :rising(259ms, 7386ms) }
  _ = call_with_ann_on(edit studio, link, 8)
  studio.play_out()
  expect studio.heard_all(ann, 32s)
}
