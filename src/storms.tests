// Generated rehearsals, in which paths come and go while the choreographer keeps calling.
import ./actions { Practice, adding, hurried, paced, pause, play, resume }
import ./connection { Link, dead }
import ./pace { Percent }
import ./studio { Studio, ann, bo, cleo, studio_with, vic }

type Weather = clear | far | narrow | lossy | down

fn Weather.link(self) -> Link {
  match self {
    :clear => Link {}
    :far => Link { delay: 300ms }
    :narrow => Link { pieces_per_second: 25 }
    :lossy => Link { delay: 50ms, percent_lost: 25 }
    :down => dead
  }
}

type Who = Int where ann <= it <= vic
type Eight = Int where 1 <= it <= 3
type Track = waltz | tango

type Event =
  | call(Track, Eight, Eight, loops: Bool, practice: Practice?, hurry: Bool)
  | pause
  | resume(hurry: Bool)
  | resume_at(Percent, hurry: Bool)
  | weather(Who, Weather)
  | restart(Who, Weather)
  | lull

type Events = List<Event> where it.size <= 10

fn Event.apply(self, edit studio: Studio, seed: u64) {
  match self {
    :call(track, a, b, loops, practice, hurry) =>
      studio.command(hurried(paced(practice, play(track.name, min(a, b), max(a, b), loops)), hurry))
    :pause => studio.command(pause)
    :resume(hurry) => studio.command(hurried(resume, hurry))
    :resume_at(speed, hurry) => studio.command(hurried(adding("\"speed\": {speed}", resume), hurry))
    :weather(who, weather) => studio.connection(who).link = weather.link()
    :restart(who, weather) => studio.join(who, weather.link(), seed)
    :lull => {}
  }
}

// Plays the events two seconds apart, and calls `watch` after each tick.
fn weather_out(edit studio: Studio, events: [Event], seed: u64, watch: fn(Studio)) {
  for event in events {
    event.apply(edit studio, seed)
    for _ in 0..200 {
      studio.run(10ms)
      watch(studio)
    }
  }
}

test "nothing is announced until both dancers really have its opening" (
  events: Events,
  seed: u64,
  practice: Practice?,
) {
  set_time_limit(120s)
  var studio = studio_with([cleo, ann, bo, vic]), announced = 0
  studio.command(paced(practice, play("waltz", 2, 3, loops: true)))
  weather_out(edit studio, events + [:lull], seed, it => {
    number = it.player(cleo).last_sent?.play?.number else return
    if replace(edit announced, number) == number { return }
    for dancer in [ann, bo] {
      cue = it.player(dancer).last_sent else panic("each dancer is sent cues")
      playback = cue.play else panic("each dancer is sent each start")
      enter = playback.enter else panic("each dancer is in from the start")
      length = playback.to - playback.from
      var position = enter, nanos = 0
      while nanos < 4_000_000_000 and position < (playback.stop else Int.max_value()) {
        piece = (playback.from + position % length) / 256
        expect it.player(dancer).pieces.has((cue.track.id, piece))
        var speed = playback.speed else 100
        if playback.build is some(build) {
          speed = min(speed + position / length * build.by, build.to)
        }

        position += 100
        nanos += (12_500_000 * 100).ceil_div(speed)
      }
    }
  })
}

test "whatever happens to the viewer, the dancers get the same datagrams at the same times" (
  events: Events,
  seed: u64,
  is_uplink_narrow: Bool,
) {
  set_time_limit(120s)
  var alone = Studio(capacity: if is_uplink_narrow { 1 } else { 50 })
  for member in [cleo, ann, bo] { alone.join(member) }
  alone.command(play("tango", 1, 2, loops: true))
  var watched = copy alone
  watched.join(vic, Link { delay: 400ms, pieces_per_second: 10, percent_lost: 30 }, seed)

  is_about_vic = events.map(event => event is :weather(who, _) | :restart(who, _) and who == vic)
  without_vic =
    List.filled_by(events.size, i => if is_about_vic[i] { Event.lull } else { events[i] })
  weather_out(edit alone, without_vic + [:lull], seed, _ => {})
  weather_out(edit watched, events + [:lull], seed, _ => {})
  for dancer in [ann, bo] {
    expect watched.player(dancer).received == alone.player(dancer).received
  }
}

test "once the weather clears, everyone ends up playing in step" (
  events: Events,
  seed: u64,
  practice: Practice?,
) {
  set_time_limit(120s)
  var studio = studio_with([cleo, ann, bo, vic])
  weather_out(edit studio, events, seed, _ => {})
  for who in [ann, bo, vic] { studio.connection(who).link = Link {} }
  studio.command(paced(practice, play("tango", 1, 2, loops: true)))
  studio.run(20s)

  (time, frame) = studio.player(cleo).heard.last() else panic("the music is playing")
  expect time == studio.now
  for who in [ann, bo, vic] {
    expect studio.player(who).heard.last() is some((then, theirs))
      and then == time
      and (theirs - frame + 8).floor_mod(64_000) <= 16
  }
}
