// Rehearsals in which one person has several devices running.
import fake_net
import ./actions { pause, play }
import ./homes { Client, Homes, Model }
import ./main { while_serving }

with fake_net

const cleo = 0
const laptop = 1
const phone = 2

// Cleo's device and Ann's laptop have the whole track, and are looping it.
fn mid_loop(model: Model = :newer) -> Homes {
  var homes = Homes {}
  for name in ["cleo", "ann"] { _ = homes.start(name, model) }
  homes.run(2s)
  homes.devices[cleo].command(1, play("waltz", 1, 1, loops: true))
  homes.run(3s)
  for device in homes.devices { expect device.cue?.play?.enter == 0 }
  homes
}

// Ann starts her phone, and leaves the laptop running for a minute.
fn moved_to_phone(model: Model) -> Homes {
  var homes = mid_loop(model)
  had = homes.devices[laptop].given
  expect homes.start("ann", model) == phone
  homes.run(5s)
  soon_after = homes.devices[laptop]
  homes.run(55s)
  expect homes.devices[phone].given.sessions.size == 1
  expect homes.devices[phone].cue?.play?.enter == 0 and homes.devices[cleo].cue?.play?.number == 2
  for it in [soon_after, homes.devices[laptop]] {
    expect is_silenced(it) and it.given == had and it.plays == soon_after.plays
  }

  homes
}

fn is_silenced(device: Client) -> Bool { device.is_replaced and device.cue?.play is none }

// Cleo's devices that are running, and haven't been told that they were replaced.
fn contenders(homes: Homes) -> List<Size> {
  var found = List<Size>()
  for at, it in homes.devices {
    if it.name == "cleo" and not it.is_cut_off and not it.is_replaced { found.push(at) }
  }

  found
}

test "a dancer's phone stays, and the laptop that she left running is told why it's silent" {
  while_serving(() => { _ = moved_to_phone(each(Model.newer, :older)) })
}

test "the laptop stays out through the phone's outage, and the phone plays straight through" {
  while_serving(() => {
    var homes = moved_to_phone(each(Model.newer, :older))
    before = homes.devices
    homes.cut_off(phone, 25s)
    homes.run(5s)
    expect is_silenced(homes.devices[laptop])
      and homes.devices[laptop].given == before[laptop].given
    expect homes.devices[phone].has_joined
    for at, device in homes.devices { expect device.plays == before[at].plays }
  })
}

test "once the phone is forgotten, the laptop gets in and starts from nothing" {
  while_serving(() => {
    var homes = moved_to_phone(each(Model.newer, :older))
    homes.run(1s * each(0..3))
    had = homes.devices[laptop].given
    homes.cut_off(phone, 34s)
    expect is_silenced(homes.devices[laptop]) and homes.devices[laptop].given == had
    for _ in 0..120 {
      homes.cut_off(phone, 50ms)
      it = homes.devices[laptop]
      expect it.cue?.play?.enter is none or it.given.pieces >= had.pieces + 125
    }

    expect not homes.devices[laptop].is_replaced
    homes.cut_off(phone, 3s)
    expect homes.devices[laptop].cue?.play?.enter is not none
  })
}

test "a restarted laptop is in at once, and no replay from before its restart silences it" {
  while_serving(() => {
    var homes = moved_to_phone(each(Model.newer, :older))
    recorded = homes.restart(laptop)
    homes.run(1s)
    expect homes.devices[laptop].given.sessions.size == 1
    homes.run(3s)
    before = homes.devices
    expect is_silenced(before[phone]) and before[laptop].cue?.play?.enter is not none

    homes.replay(laptop, recorded)
    homes.run(5s)
    for at, device in homes.devices {
      expect device.plays == before[at].plays and device.given.sessions == before[at].given.sessions
    }
  })
}

test "only the last of a choreographer's three devices gets the board, or can pause" {
  while_serving(() => {
    model = each(Model.newer, :older)
    var homes = mid_loop(model)
    second = homes.start("cleo", model)
    homes.run(5s)
    tablet = homes.start("cleo", model)
    homes.run(1s)
    before = homes.devices

    // They send it in the sessions that they lost, and then with each new ticket.
    for _ in 0..200 {
      for at in [cleo, second] { homes.devices[at].command(2, pause) }
      homes.run(50ms)
    }

    for at in [cleo, second] { expect homes.devices[at].given == before[at].given }
    expect homes.devices[tablet].given.sessions.size == 1
    expect homes.devices[tablet].given.boards > before[tablet].given.boards
    expect homes.devices[laptop].plays.size == 1
    homes.devices[tablet].command(1, pause)
    homes.run(1s)
    expect homes.devices[laptop].cue?.play is none
  })
}

test "eight replaced devices stay out, and just one gets in when the ninth is forgotten" {
  while_serving(() => {
    var homes = mid_loop(), last: Size = cleo
    for _ in 0..8 {
      last = homes.start("cleo", :older)
      homes.run(1s)
    }

    homes.run(10s)
    expect contenders(homes) == [last]
    expect homes.devices.all(it => it.given.sessions.size == 1)
    homes.devices[last].is_cut_off = true
    homes.run(50s)
    expect contenders(homes).size == 1
    expect homes.devices.sum(it => it.given.sessions.size) == homes.devices.size + 1
  })
}

test "the device that was started last stays, though either was forgotten in an outage" {
  while_serving(() => {
    var homes = mid_loop()
    is_first_forgotten = each(true, false)
    if is_first_forgotten { homes.cut_off(cleo, 40s) }
    second = homes.start("cleo")
    homes.cut_off(cleo, 1s)
    if not is_first_forgotten { homes.cut_off(second, 45s) }
    homes.run(10s)
    expect contenders(homes) == [second]
  })
}

test "a device with no instance takes over whenever it joins" {
  while_serving(() => {
    var homes = mid_loop(:no_instance)
    second = homes.start("cleo")
    homes.run(15s)
    expect contenders(homes) == [cleo] and homes.devices[second].given.sessions.size == 1
  })
}

type Seconds = Int where 0 <= it < 30

// The first three befall the device that's in. A replay is of any that has been started.
type Event = start(Model) | outage(Seconds) | switch_off | replay(u8)
type Events = List<Event> where it.size <= 8

// Returns which of Cleo's devices should be in afterward.
fn Event.apply(self, edit homes: Homes, current: Size) -> Size {
  match self {
    :start(model) => {
      // Left running, one that can't be recognized would take over again.
      if homes.devices[current].model is :no_instance { homes.devices[current].is_cut_off = true }
      started = homes.start("cleo", model)
      homes.run(1s)
      expect homes.devices[started].given.sessions.size == 1
      return started
    }
    :outage(seconds) => homes.cut_off(current, 1s * seconds)
    :switch_off => {
      homes.devices[current].is_cut_off = true
      homes.run(29s)
      expect contenders(homes).is_empty()
      homes.run(11s)
      if homes.devices.all(it => it.name != "cleo" or it.is_cut_off) { return homes.start("cleo") }
      return contenders(homes).first() else panic("she's locked out")
    }
    :replay(which) => {
      at = Int(which) % homes.devices.size
      homes.replay(at, homes.devices[at])
    }
  }

  current
}

test "whatever befalls a person's devices, just the right one is in, and the rest do nothing" (
  events: Events,
) {
  set_time_limit(120s)
  while_serving(() => {
    var homes = mid_loop(), current: Size = cleo
    for round, event in events {
      had = homes.devices.map(it => it.given)
      previous = current
      current = event.apply(edit homes, previous)
      homes.run(4s)
      settled = homes.devices[current].given
      for at, edit device in homes.devices {
        if at != current { device.command(2 + round, pause) }
      }

      homes.run(4s)
      expect contenders(homes) == [current]
      expect homes.devices[current].given.sessions == settled.sessions
      expect homes.devices[current].given.boards > settled.boards
      for at, given in had {
        if at != current and at != previous { expect homes.devices[at].given == given }
      }

      for it in homes.devices { expect not it.is_replaced or it.cue?.play is none }
      expect homes.devices[laptop].plays.size == 1
    }
  })
}
