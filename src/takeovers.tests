// Rehearsals in which one person has several devices running.
import fake_net
import ./homes { Homes, Model }
import ./main { while_serving }
import ./studio { play }

with fake_net

const cleo = 0
const laptop = 1

// Cleo's device and Ann's laptop have the whole track, and are looping it.
fn mid_loop(model: Model = :newer) -> Homes {
  var homes = Homes {}
  for name in ["cleo", "ann"] { _ = homes.start(name, model) }
  homes.run(2s)
  homes.devices[cleo].command(1, play("waltz", 1, 1, loops: true))
  homes.run(3s)
  for device in homes.devices { expect device.cue?.play?.enter == 0 }
  homes
}

test "a dancer's phone stays, and the laptop that she left running is told why it's silent" {
  while_serving(() => {
    var homes = mid_loop(each(Model.newer, :older))
    had = homes.devices[laptop].given
    phone = homes.start("ann")
    homes.run(5s)
    soon_after = homes.devices[laptop]
    homes.run(55s)
    expect homes.devices[phone].given.sessions.size == 1
    expect homes.devices[phone].cue?.play?.enter == 0 and homes.devices[cleo].cue?.play?.number == 2
    for it in [soon_after, homes.devices[laptop]] {
      expect it.is_replaced and it.cue?.play is none
      expect it.given == had and it.plays == soon_after.plays
    }
  })
}
