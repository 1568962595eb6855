// Those who aren't waited for hear what the uplink can carry, at no cost to those who are.
import ./actions { adding, excuse, play }
import ./connection { Link, megabits }
import ./pace { Percent }
import ./player { entrances }
import ./samples { cd_eight, cd_rate, cd_tick, track_of }
import ./studio { Studio, ann, cleo, company_for, first_dancers }

// They came in by the top of eight 4, and stayed to the end.
fn expect_soon_in(studio: Studio, member: Size, eights: Int) {
  player = studio.player(member)
  expect entrances(player)[..] is [first] and first <= 3 * cd_eight + 2 * cd_tick
  expect player.heard.last() is some((_, last)) and last >= eights * cd_eight - 2 * cd_tick
}

test "the choreographer and an excused dancer soon hear a long new passage" {
  set_time_limit(120s)
  var studio = company_for(track_of("dance", 240, cd_rate), dancers: 6, capacity: each(20, 50))
  is_ann_excused = each(false, true)
  if is_ann_excused { studio.command(excuse("ann")) }
  expect studio.start(play("dance", 1, 60)) <= 5s
  studio.play_out()
  for member in [cleo] + first_dancers(6) {
    if member == cleo or (member == ann and is_ann_excused) {
      expect_soon_in(studio, member, 60)
    } else {
      expect studio.heard_all(member, 240s)
    }
  }
}

test "an uplink that can't carry everyone carries those who are required" {
  var studio = company_for(track_of("dance", 60, cd_rate), dancers: 6, capacity: 11)
  expect studio.start(play("dance", 1, 15)) <= 19s
  studio.play_out()
  for dancer in first_dancers(6) { expect studio.heard_all(dancer, 60s) }
}

test "while a slow dancer gets her head start, the choreographer gets the music too" {
  var studio = company_for(track_of("dance", 60, cd_rate), dancers: 6, capacity: 20)
  studio.join(ann, megabits(1))
  studio.run(500ms)
  expect 47s <= studio.start(play("dance", 1, 15)) <= 49s
  studio.play_out()
  for member in [cleo] + first_dancers(6) { expect studio.heard_all(member, 60s) }
}

type Required = Int where 1 <= it <= 4
type Excused = Int where 0 <= it <= 3
type AnySpeed = Int where 100 <= it <= 400
type DelayMs = Int where 0 <= it <= 300

// Ann is required, and may have a slower path than the rest.
data Cast { required: Required, excused: Excused, anns_path: (AnySpeed, DelayMs)? }

fn Cast.waited_for(self) -> List<Size> { first_dancers(@required) }

// Bo is always invited, so he's here if Ann alone is required.
fn Cast.others(self) -> List<Size> {
  [cleo] + first_dancers(max(@required + @excused, 2))[@required..]
}

fn Cast.size(self) -> Size { @required + @others().size }

fn Cast.gather(self, capacity: Int) -> Studio {
  var studio = company_for(track_of("dance", 60, cd_rate), @size() - 1, capacity)
  if @anns_path is some((pieces_per_second, ms)) {
    studio.join(ann, Link { pieces_per_second, delay: 1ms * ms })
  }

  for member in @others()[1..] { studio.command(excuse(studio.names[member])) }
  studio.run(1s)
  studio
}

type SpareMegabits = Int where 0 <= it <= 20

test "the whole company is soon in, if the uplink has room for each with some to spare" (
  cast: Cast,
  spare: SpareMegabits,
  speed: Percent,
) {
  set_time_limit(120s)
  var studio = cast.gather((3 * cast.size() * speed).ceil_div(100) + spare)
  _ = studio.start(adding("\"speed\": {speed}", play("dance", 1, 15)))
  studio.play_out()
  for dancer in cast.waited_for() { expect studio.heard_all(dancer, 60s * 100 / speed) }
  for member in cast.others() { expect_soon_in(studio, member, 15) }
}

type FewMegabits = Int where 2 <= it <= 14

test "however narrow the uplink, the others cost a required dancer no music, and no wait" (
  cast: Cast,
  capacity: FewMegabits,
  speed: Percent,
) {
  set_time_limit(120s)
  call = adding("\"speed\": {speed}", play("dance", 1, 15))
  var studio = cast.gather(capacity)

  // Here the others have the track already, so they take none of the uplink.
  var unshared = copy studio
  id = track_of("dance", 60, cd_rate).id
  for member in cast.others() {
    for piece in 0..(15 * cd_eight).ceil_div(256) {
      unshared.player(member).pieces.add((id, piece))
    }
  }

  // On a slow path, a piece that's a tick early or late can move a head start by seconds, either
  // way.
  wait = studio.start(call)
  if cast.anns_path is none { expect wait <= unshared.start(call) + 100ms }
  studio.play_out()
  for dancer in cast.waited_for() { expect studio.heard_all(dancer, 60s * 100 / speed) }
}

test "a slow dancer who is excused keeps her place, while the rest are still being sent theirs" {
  set_time_limit(120s)
  var studio = company_for(track_of("dance", 240, cd_rate), dancers: 6, capacity: 15)
  studio.join(ann, megabits(1))
  studio.command(excuse("ann"))
  _ = studio.start(play("dance", 1, 60))
  studio.play_out()
  expect_soon_in(studio, cleo, 60)
  player = studio.player(ann)
  expect entrances(player)[..] is [first] and first <= 30 * cd_eight
  expect player.heard.last() is some((_, last)) and last >= 60 * cd_eight - 2 * cd_tick
}
