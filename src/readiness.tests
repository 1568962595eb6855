import ./audio { Piece }
import ./holdings { Holdings }
import ./messages { Echo }
import ./roster { Person, Role }
import ./samples { track_of }

// Its opening is pieces 0 to 124, and it ends with piece 249.
fn two_eights() -> Passage {
  Passage.of([track_of("tango", 10)], 0, 0, 15, false) else panic("the track has those counts")
}

fn device_with(pieces: Piece, round_trip: Duration = 0s) -> Device {
  var device = Device(Holdings(0, 313), 0s)
  for stamp in 0..3 {
    device.hear_echo(Echo { stamp, received: 0, replied: 0 }, 1us * stamp + round_trip)
  }

  device.confirm([(0, pieces)])
  device
}

fn member_with(role: Role, take device: Device?) -> Member {
  var member = Member(Person { name: "someone", role, key: "a key that isn't used" })
  member.device = device
  member
}

test "each reason for not being ready is told apart" {
  expect readiness_of(none, two_eights(), 0, 1s) == :absent
  expect readiness_of(device_with(250), two_eights(), 0, 3s) == :silent
  expect readiness_of(Device(Holdings(0, 313), 0s), two_eights(), 0, 1s) == :setting_clock
  expect readiness_of(device_with(124), two_eights(), 0, 1s) == :lacks_opening(none)
  expect readiness_of(device_with(125), two_eights(), 0, 1s) == :too_slow(none)
  expect readiness_of(device_with(250), two_eights(), 0, 1s) == :ready(1s)
}

test "the start leaves time for the farthest dancer to hear of it" {
  members = [
    member_with(:dancer, device_with(250, round_trip: 300ms)),
    member_with(:dancer, device_with(250, round_trip: 50ms)),
    member_with(:viewer, device_with(250, round_trip: 900ms)),
  ]
  expect common_start(members, Call { passage: two_eights(), opens: 0 }, 1s) == 1.6s
}

test "only a dancer who isn't ready holds up the start" {
  role = each(Role.all)
  members = [
    member_with(:dancer, device_with(250)),
    member_with(role, each(none, some(device_with(0)))),
  ]
  expect (common_start(members, Call { passage: two_eights(), opens: 0 }, 1s) is none)
    == (role is :dancer)
}
