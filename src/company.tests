// Those who aren't waited for hear what the uplink can carry, at no cost to those who are.
import ./studio {
  Studio, ann, cleo, company_for, entrances, first_dancers, megabits, play, track_of,
}

const cd = 44_100
const eight = 4 * cd
const tick = cd / 100

// They came in by the top of eight 4, and stayed to the end.
fn expect_soon_in(studio: Studio, member: Size, eights: Int) {
  player = studio.player(member)
  expect entrances(player)[..] is [first] and first <= 3 * eight + 2 * tick
  expect player.heard.last() is some((_, last)) and last >= eights * eight - 2 * tick
}

test "the choreographer and an excused dancer soon hear a long new passage" {
  set_time_limit(120s)
  var studio = company_for(track_of("dance", 240, cd), dancers: 6, capacity: each(20, 50))
  is_ann_excused = each(false, true)
  if is_ann_excused { studio.command(`{"do": "excuse", "name": "ann"}`) }
  expect studio.start(play("dance", 1, 60)) <= 5s
  studio.play_out()
  for member in [cleo] + first_dancers(6) {
    if member == cleo or (member == ann and is_ann_excused) {
      expect_soon_in(studio, member, 60)
    } else {
      expect studio.heard_all(member, 240s)
    }
  }
}

test "an uplink that can't carry everyone carries those who are required" {
  var studio = company_for(track_of("dance", 60, cd), dancers: 6, capacity: 11)
  expect studio.start(play("dance", 1, 15)) <= 19s
  studio.play_out()
  for dancer in first_dancers(6) { expect studio.heard_all(dancer, 60s) }
}

test "while a slow dancer gets her head start, the choreographer gets the music too" {
  var studio = company_for(track_of("dance", 60, cd), dancers: 6, capacity: 20)
  studio.join(ann, megabits(1))
  studio.run(500ms)
  expect 47s <= studio.start(play("dance", 1, 15)) <= 49s
  studio.play_out()
  for member in [cleo] + first_dancers(6) { expect studio.heard_all(member, 60s) }
}
