// Rehearsals in which one person has several devices running.
import fake_net
import ./homes { Homes, Model }
import ./main { while_serving }
import ./studio { pause, play }

with fake_net

const cleo = 0
const laptop = 1

// Cleo's device and Ann's laptop have the whole track, and are looping it.
fn mid_loop(model: Model = :newer) -> Homes {
  var homes = Homes {}
  for name in ["cleo", "ann"] { _ = homes.start(name, model) }
  homes.run(2s)
  homes.devices[cleo].command(1, play("waltz", 1, 1, loops: true))
  homes.run(3s)
  for device in homes.devices { expect device.cue?.play?.enter == 0 }
  homes
}

test "a dancer's phone stays, and the laptop that she left running is told why it's silent" {
  while_serving(() => {
    var homes = mid_loop(each(Model.newer, :older))
    had = homes.devices[laptop].given
    phone = homes.start("ann")
    homes.run(5s)
    soon_after = homes.devices[laptop]
    homes.run(55s)
    expect homes.devices[phone].given.sessions.size == 1
    expect homes.devices[phone].cue?.play?.enter == 0 and homes.devices[cleo].cue?.play?.number == 2
    for it in [soon_after, homes.devices[laptop]] {
      expect it.is_replaced and it.cue?.play is none
      expect it.given == had and it.plays == soon_after.plays
    }
  })
}

type Seconds = Int where 0 <= it < 30

// The first three befall the device that's in. A replay is of any that has been started.
type Event = start(Model) | outage(Seconds) | switch_off | replay(u8)
type Events = List<Event> where it.size <= 8

// Her devices that are running, and haven't been told that they were replaced.
fn contenders(homes: Homes) -> List<Size> {
  var found = List<Size>()
  for at, it in homes.devices {
    if it.name == "cleo" and not it.is_cut_off and not it.is_replaced { found.push(at) }
  }

  found
}

// Returns which of Cleo's devices should be in afterward.
fn Event.apply(self, edit homes: Homes, current: Size) -> Size {
  match self {
    :start(model) => {
      // Left running, one that can't be recognized would take over again.
      if homes.devices[current].model is :no_instance { homes.devices[current].is_cut_off = true }
      started = homes.start("cleo", model)
      homes.run(1s)
      expect homes.devices[started].given.sessions.size == 1
      return started
    }
    :outage(seconds) => homes.cut_off(current, 1s * seconds)
    :switch_off => {
      homes.devices[current].is_cut_off = true
      homes.run(29s)
      expect contenders(homes).is_empty()
      homes.run(11s)
      if homes.devices.all(it => it.name != "cleo" or it.is_cut_off) { return homes.start("cleo") }
      return contenders(homes).first() else panic("she's locked out")
    }
    :replay(which) => {
      at = Int(which) % homes.devices.size
      homes.replay(at, homes.devices[at])
    }
  }

  current
}

test "whatever befalls a person's devices, just the right one is in, and the rest do nothing" (
  events: Events,
) {
  set_time_limit(120s)
  while_serving(() => {
    var homes = mid_loop(), current: Size = cleo
    for round, event in events {
      had = homes.devices.map(it => it.given)
      previous = current
      current = event.apply(edit homes, previous)
      homes.run(4s)
      settled = homes.devices[current].given
      for at, edit device in homes.devices {
        if at != current { device.command(2 + round, pause) }
      }

      homes.run(4s)
      expect contenders(homes) == [current]
      expect homes.devices[current].given.sessions == settled.sessions
      expect homes.devices[current].given.boards > settled.boards
      for at, given in had {
        if at != current and at != previous { expect homes.devices[at].given == given }
      }

      for it in homes.devices { expect not it.is_replaced or it.cue?.play is none }
      expect homes.devices[laptop].plays.size == 1
    }
  })
}
