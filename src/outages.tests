// Rehearsals in which a connection goes dead, and comes back.
import ./actions { excuse, pause, play, resume }
import ./connection { Link, dead }
import ./messages { Answer, Join, Playing }
import ./player { entrances, is_in_step, is_top_of_eight }
import ./studio { Studio, ann, bo, cleo, studio_with }

const only_ann: List<Size> = [ann]
const dancers: List<Size> = [ann, bo]
const company: List<Size> = [cleo, ann, bo]

// Everyone has confirmed the whole track, and is 4.5 seconds into a loop.
fn mid_loop() -> Studio {
  var studio = studio_with(company)
  studio.run(5s)
  studio.command(play("waltz", 1, 8, loops: true))
  studio.run_until(10s, it => it.player(ann).heard.size == 450)
  studio
}

// They're still playing the first call, in step with Bo, and have had no gap since its top.
fn expect_unbroken(studio: Studio, member: Size) {
  player = studio.player(member)
  cue = player.cue?.play else panic("the music has stopped")
  expect cue.number == 1 and cue.enter == 0 and cue.stop is none
  expect entrances(player)[..] is [first] and first <= 80
  expect player.heard.last()?.0 == studio.now
  expect is_in_step(player, studio.player(bo), cue.to - cue.from)
}

test "everyone plays straight through an outage, when nobody lacks a piece" {
  var studio = mid_loop()
  (members, length) = each(
    (only_ann, 2.5s),
    (only_ann, 3.5s),
    (only_ann, 25s),
    (dancers, 3.5s),
    (company, 10s),
    (company, 29.99s),
  )
  studio.cut_off(members, length)
  studio.run(10s)
  for member in company { expect_unbroken(studio, member) }
}

type OutageMs = Int where 0 <= it < 30_000
type Route = near | far

fn Route.link(self) -> Link {
  if self is :far { Link { delay: 300ms } } else { Link {} }
}

// Each of the company either stays connected, or drops and comes back by this route.
data Outage { routes: [Route?; 3], ms: OutageMs }
type Outages = List<Outage> where it.size <= 3

test "no outages of under 30 seconds cost anyone a frame of music that they have" (
  outages: Outages,
) {
  set_time_limit(120s)
  var studio = mid_loop()
  for outage in outages {
    var dropped = List<Size>()
    for member in company {
      studio.connection(member).link = (outage.routes[member] else continue).link()
      dropped.push(member)
    }

    studio.cut_off(dropped, 1ms * outage.ms)
    studio.run(2s)
  }

  studio.run(2s)
  for member in company { expect_unbroken(studio, member) }
}

// Any faster, and the whole passage could be confirmed before its start is announced.
type ModestSpeed = Int where 20 <= it <= 45
type LastPiece = Int where 246 <= it <= 249

test "dancers who have the music keep it, though the outage took their last confirmations" (
  ms: OutageMs,
  is_only_ann: Bool,
  pieces_per_second: ModestSpeed,
  first_unconfirmed: LastPiece,
) {
  set_time_limit(120s)
  members = if is_only_ann { only_ann } else { dancers }
  var studio = studio_with(company)
  for member in members { studio.connection(member).link = Link { pieces_per_second } }
  studio.command(play("tango", 1, 2, loops: true))
  for piece in first_unconfirmed..250 {
    studio.run_until(20s, it => it.player(ann).has(piece))
    for member in members { studio.connection(member).outbound.clear() }
  }

  studio.cut_off(members, 1ms * ms)
  studio.run(5s)
  for member in company { expect_unbroken(studio, member) }
}

test "the music doesn't stop when an outage takes the only dancer's last confirmation" {
  var studio = studio_with([cleo, bo])
  studio.join(ann, Link { pieces_per_second: 45 })
  studio.command(excuse("bo"))
  studio.command(play("tango", 1, 2, loops: true))
  studio.run_until(10s, it => it.player(ann).has(249))
  studio.connection(ann).outbound.clear()
  studio.cut_off(only_ann, 10s)
  studio.run(5s)
  for member in company { expect_unbroken(studio, member) }
}

test "dancers whose last pieces were sent, but never came, start again together once they're back" {
  var studio = studio_with([cleo])
  has_instance = each(true, false)
  for member in dancers {
    studio.join(member, Link { pieces_per_second: 20 }, has_instance: has_instance)
  }

  studio.command(play("tango", 1, 2, loops: true))
  studio.run_until(20s, it => it.player(ann).has(247))
  for member in dancers { studio.connection(member).inbound.clear() }
  studio.cut_off(dancers, 6s)
  expect studio.player(ann).starved == 1 and studio.player(cleo).cue?.play?.number == 1
  studio.run(8s)
  for member in company {
    expect entrances(studio.player(member))[..] is [_, again] and is_top_of_eight(again)
    expect studio.player(member).heard.last() == studio.player(cleo).heard.last()
  }
}

test "a dancer who missed a pause is silent from her first cue, and resumes with the rest" {
  var studio = mid_loop()
  studio.cut_off(only_ann, 1s)
  studio.command(pause)
  studio.cut_off(only_ann, 5s)
  stamp = studio.player(ann).cue?.stamp
  studio.run_until(1s, it => it.player(ann).cue?.stamp != stamp)
  expect studio.player(ann).cue?.play is none

  for member in company { studio.player(member).heard.clear() }
  studio.command(resume)
  studio.run(5s)
  expect entrances(studio.player(bo))[..] is [first] and 32_000 <= first <= 32_080
  for member in company {
    expect studio.player(member).cue?.play?.enter == 32_000
    expect studio.player(member).heard == studio.player(bo).heard
  }
}

test "dancers who missed a new call come into it at the top of an eight" {
  var studio = mid_loop()
  members = each(only_ann, dancers)

  // A call that comes before they count as silent can start without them.
  studio.cut_off(members, each(1s, 3s))
  studio.command(play(each("waltz", "tango"), 1, 2, loops: true))
  studio.cut_off(members, 6s)
  studio.run_until(1s, it => it.player(ann).cue?.play?.number != 1)
  studio.player(ann).heard.clear()
  studio.run(8s)
  for member in company { expect studio.player(member).cue?.play?.number == 2 }
  expect entrances(studio.player(ann))[..] is [first] and is_top_of_eight(first)
  expect is_in_step(studio.player(ann), studio.player(cleo), 64_000)
}

test "a dancer whose entry was hidden by a short outage comes in at once, in step" {
  var studio = studio_with(company)
  studio.run(5s)
  studio.command(play("waltz", 1, 8))
  studio.cut_off(only_ann, each(1.5s, 2.7s))
  back = studio.now
  studio.run(5s)
  expect studio.player(bo).heard[0].0 < back and studio.player(ann).heard[0].0 <= back + 120ms
  expect entrances(studio.player(ann))[..] is [first] and not is_top_of_eight(first)
  expect is_in_step(studio.player(ann), studio.player(bo), 256_000)
}

test "a dancer who ran out in an outage rejoins at an eight whose opening she has" {
  var studio = studio_with([cleo, bo])
  studio.join(ann, Link { pieces_per_second: 45 })
  studio.command(play("waltz", 1, 8, loops: true))
  studio.run_until(10s, it => it.player(ann).has(249))  // which ends the first eight seconds
  studio.connection(ann).link = dead
  studio.run_until(15s, it => it.player(bo).heard.size == 1050)
  studio.connection(ann).link = Link {}
  studio.run_until(10s, it => it.player(ann).cue?.play?.enter is some(enter) and enter != 0)

  enter = studio.player(ann).cue?.play?.enter else panic("she has just been given one")
  expect enter % 32_000 == 0 and enter >= 96_000
  expect every piece in enter / 256..enter / 256 + 125 { studio.player(ann).has(piece) }
  studio.run(10s)
  expect entrances(studio.player(ann))[..] is [_, again] and enter <= again <= enter + 80
  for member in [cleo, bo] { expect_unbroken(studio, member) }
}

test "a dancer who ran out, and has only the ending, doesn't sit out until the ending" {
  var studio = studio_with([cleo, bo])
  studio.join(ann, Link { pieces_per_second: 45 })
  studio.command(play("waltz", 16, 16))
  studio.run(4s)
  studio.command(play("waltz", 1, 16))
  studio.run(8s)
  studio.cut_off(only_ann, 10s)  // which ends in the fourth eight
  studio.connection(ann).link = Link {}
  studio.player(ann).heard.clear()
  studio.run(10s)
  expect entrances(studio.player(ann))[..] is [again] and is_top_of_eight(again) and again < 192_000
}

test "a replacement is credited with neither the pieces nor the clock of the old device" {
  var studio = studio_with([cleo, bo])
  studio.join(ann, has_instance: each(true, false))
  studio.run(5s)
  studio.join(ann, Link { pieces_per_second: 45 }, has_instance: each(true, false))
  studio.player(ann).clock_offset += 1h
  studio.command(play("waltz", 1, 8, loops: true))
  studio.run_until(10s, it => it.player(bo).last_sent?.play is not none)
  expect every piece in 0..125 { studio.player(ann).has(piece) }
  studio.run(10s)
  for member in company { expect_unbroken(studio, member) }
}

test "what a device was playing before the server restarted gives it no entry" {
  var studio = mid_loop()
  studio.join(ann, dead)
  playing = Playing { number: 1, enter: 0, runs: [(0, 2000)] }
  for _ in 0..2 {
    studio.server.connect(ann, Join { instance: "from before", playing }, studio.now)
    studio.run(200ms)
    expect studio.player(ann).last_sent?.play is some(it) and it.enter is none
  }
}

test "a device that gives no instance starts afresh in each session, and rejoins at an eight" {
  var studio = studio_with([cleo, bo])
  studio.join(ann, has_instance: false)
  studio.command(play("tango", 1, 2, loops: true))
  studio.run(5s)
  studio.cut_off(only_ann, 3.5s)
  studio.run(10s)
  expect entrances(studio.player(ann))[..] is [_, again] and is_top_of_eight(again)
}

test "a command that's repeated after an outage is followed once" {
  var studio = mid_loop()
  studio.cut_off([cleo], 5s)
  studio.run(1s)
  expect studio.player(cleo).cue?.answer == Answer { number: 1, refusal: none }
  studio.command(play("waltz", 1, 8, loops: true), number: 1)
  studio.run(5s)
  for member in company { expect_unbroken(studio, member) }
}

test "a device that never comes back is forgotten" {
  var studio = Studio()
  (has_instance, kept_for) = each((true, 35s), (false, 30s))
  studio.join(ann, has_instance: has_instance)
  studio.run(1s)
  studio.cut_off(only_ann, kept_for - 200ms)
  expect not studio.server.is_empty()
  studio.cut_off(only_ann, 400ms)
  expect studio.server.is_empty()
}
