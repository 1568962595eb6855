// The state of a rehearsal. It takes requests and the time, and returns what to send.
import ./device { Device }
import ./holdings { Holdings }
import ./member { Member }
import ./messages { Cue, Notice, Parcel, Request }
import ./roster { Person }
import ./track { Track }
import ./uplink { Megabits, Uplink }

// How often `tick` should be called.
pub const tick_interval = 10ms

const cue_interval = 100ms

// Members are named by their positions in the roster.
pub type Rehearsal {
  tracks: List<Track>,
  members: List<Member>,
  uplink: Uplink,
  next_cue: Duration = 0s,
} where tracks.size > 0

pub type Payload = notice(Notice) | piece(Parcel)
pub data Outgoing { member: Size, payload: Payload }

pub fn Rehearsal.new(people: [Person], take tracks: List<Track>, capacity: Megabits) -> Rehearsal {
  Rehearsal { tracks, members: people.map(person => Member(person)), uplink: Uplink(capacity) }
}

// Starts afresh with this member, whose new device may have nothing that the last one had.
pub fn Rehearsal.connect(edit self, member: Size, now: Duration) {
  @members[member].device = Device(Holdings(0, @tracks[0].audio.piece_count()), now)
}

pub fn Rehearsal.is_empty(self) -> Bool { @members.all(member => member.device is none) }

pub fn Rehearsal.receive(edit self, member: Size, request: Request, now: Duration) {
  edit device = @members[member].device else return
  match request {
    :join => {}
    :echo(echo) => device.hear_echo(echo, now)
    :have(have) => if have.track == @tracks[device.holdings.track].id { device.confirm(have.runs) }
  }
}

pub fn Rehearsal.tick(edit self, now: Duration) -> List<Outgoing> {
  for edit member in @members {
    edit device = member.device else continue
    device.settle(now)
    if device.clock.is_gone(now) { member.device = none }
  }

  var outgoing = List<Outgoing>()
  if now >= @next_cue {
    @next_cue = now + cue_interval
    outgoing.append(@cues(now))
  }

  track = @tracks[0]
  for delivery in @uplink.share(edit @members, track.whole(), now) {
    outgoing.push(Outgoing {
      member: delivery.member,
      payload: :piece(track.parcel(delivery.piece)),
    })
  }

  outgoing
}

fn Rehearsal.cues(self, now: Duration) -> List<Outgoing> {
  var cues = List<Outgoing>()
  for at, member in @members {
    device = member.device else continue
    offset = device.clock.estimate()?.offset.micros()
    cue = Cue { stamp: now.micros(), offset, track: @tracks[0].format() }
    cues.push(Outgoing { member: at, payload: :notice(:cue(cue)) })
  }

  cues
}
