// Which joins the door lets in.
import fake_net
import ./actions { adding, play }
import ./homes { Homes }
import ./main { while_serving }

with fake_net

const cleo = 0
const ann = 1

// Cleo has called a passage at 80, and Ann's joins give this JSON for `speeds`.
fn joining_with(speeds: Str) -> Homes {
  var homes = Homes {}
  for name in ["cleo", "ann"] { _ = homes.start(name) }
  homes.devices[ann].speeds = speeds
  homes.run(2s)
  homes.devices[cleo].command(1, adding(`"speed": 80`, play("waltz", 1, 1)))
  homes.run(2s)
  homes
}

test "a join whose `speeds` isn't true, false or null is ignored" {
  while_serving(() => {
    homes = joining_with(each(`"yes"`, "1"))
    expect homes.devices[ann].cue is none and homes.devices[cleo].rows[ann].status == :absent
  })
}

test "a join whose `speeds` is null gets in, and is taken to play only at full speed" {
  while_serving(() => {
    homes = joining_with("null")
    expect homes.devices[ann].cue is not none
    expect homes.devices[cleo].rows[ann].status == :full_speed_only
  })
}
