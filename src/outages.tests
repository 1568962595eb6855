// Rehearsals in which a connection goes dead, and comes back.
import ./studio { Link, Studio, ann, bo, cleo, entrances, is_in_step, play, studio_with }

const only_ann: List<Size> = [ann]
const dancers: List<Size> = [ann, bo]
const company: List<Size> = [cleo, ann, bo]

// Everyone has confirmed the whole track, and is 4.5 seconds into a loop.
fn mid_loop() -> Studio {
  var studio = studio_with(company)
  studio.run(5s)
  studio.command(play("waltz", 1, 8, loops: true))
  studio.run_until(10s, it => it.player(ann).heard.size == 450)
  studio
}

// They're still playing the first call, in step with Bo, and have had no gap since its top.
fn expect_unbroken(studio: Studio, member: Size) {
  player = studio.player(member)
  cue = player.cue?.play else panic("the music has stopped")
  expect cue.number == 1 and cue.enter == 0 and cue.stop is none
  expect entrances(player)[..] is [first] and first <= 80
  expect player.heard.last()?.0 == studio.now
  expect is_in_step(player, studio.player(bo), cue.to - cue.from)
}

test "everyone plays straight through an outage, when nobody lacks a piece" {
  var studio = mid_loop()
  (members, length) = each(
    (only_ann, 2.5s),
    (only_ann, 3.5s),
    (only_ann, 25s),
    (dancers, 3.5s),
    (company, 10s),
    (company, 29.99s),
  )
  studio.cut_off(members, length)
  studio.run(10s)
  for member in company { expect_unbroken(studio, member) }
}

type OutageMs = Int where 0 <= it < 30_000
type Route = near | far

fn Route.link(self) -> Link {
  if self is :far { Link { delay: 300ms } } else { Link {} }
}

// Each of the company either stays connected, or drops and comes back by this route.
data Outage { routes: [Route?; 3], ms: OutageMs }
type Outages = List<Outage> where it.size <= 3

test "no outages of under 30 seconds cost anyone a frame of music that they have" (
  outages: Outages,
) {
  set_time_limit(120s)
  var studio = mid_loop()
  for outage in outages {
    var dropped = List<Size>()
    for member in company {
      studio.player(member).link = (outage.routes[member] else continue).link()
      dropped.push(member)
    }

    studio.cut_off(dropped, 1ms * outage.ms)
    studio.run(2s)
  }

  studio.run(2s)
  for member in company { expect_unbroken(studio, member) }
}

test "a dancer who has the music keeps it, though the outage took her last confirmations" (
  ms: OutageMs,
) {
  set_time_limit(120s)
  var studio = studio_with([cleo, bo])
  studio.join(ann, Link { pieces_per_second: 45 })
  studio.command(play("tango", 1, 2, loops: true))
  studio.run_until(10s, it => it.player(ann).has(249))
  studio.cut_off(only_ann, 1ms * ms)
  studio.run(5s)
  for member in company { expect_unbroken(studio, member) }
}
