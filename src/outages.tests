// Rehearsals in which a connection goes dead, and comes back.
import ./studio { Studio, ann, bo, cleo, entrances, is_in_step, play, studio_with }

const only_ann: List<Size> = [ann]
const dancers: List<Size> = [ann, bo]
const company: List<Size> = [cleo, ann, bo]

// The frames in eights 1 to 8.
const lap = 256_000

// Everyone has confirmed the whole track, and is 4.5 seconds into a loop.
fn mid_loop() -> Studio {
  var studio = studio_with(company)
  studio.run(5s)
  studio.command(play("waltz", 1, 8, loops: true))
  studio.run_until(10s, it => it.player(ann).heard.size == 450)
  studio
}

// They're still playing the first call, in step with Bo, and have had no gap since its top.
fn expect_unbroken(studio: Studio, member: Size) {
  player = studio.player(member)
  expect entrances(player)[..] is [first] and first <= 80
  expect player.heard.last()?.0 == studio.now and is_in_step(player, studio.player(bo), lap)
  expect player.cue?.play is some(it) and it.number == 1 and it.enter == 0 and it.stop is none
}

test "everyone plays straight through an outage, when nobody lacks a piece" {
  var studio = mid_loop()
  (members, length) = each(
    (only_ann, 2.5s),
    (only_ann, 3.5s),
    (only_ann, 25s),
    (dancers, 3.5s),
    (company, 10s),
    (company, 29.99s),
  )
  studio.cut_off(members, length)
  studio.run(10s)
  for member in company { expect_unbroken(studio, member) }
}
