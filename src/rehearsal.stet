// The state of a rehearsal. It takes requests and the time, and returns what to send.
import ./device { Device }
import ./messages { Cue, Notice, Request, TrackFormat }
import ./roster { Name, Person, Role }
import ./track { Track }

// How often `tick` should be called.
pub const tick_interval = 10ms

const cue_interval = 100ms

type Member { name: Name, role: Role, device: Device? = none }

// Members are named by their positions in the roster.
pub type Rehearsal { tracks: List<Track>, members: List<Member>, next_cue: Duration = 0s }
  where tracks.size > 0

pub data Outgoing { member: Size, notice: Notice }

pub fn Rehearsal.new(people: [Person], take tracks: List<Track>) -> Rehearsal {
  members = people.map(person => Member { name: person.name, role: person.role })
  Rehearsal { tracks, members }
}

// Starts afresh with this member, whose new device may have nothing that the last one had.
pub fn Rehearsal.connect(edit self, member: Size, now: Duration) {
  @members[member].device = Device(now)
}

pub fn Rehearsal.is_empty(self) -> Bool { @members.all(member => member.device is none) }

pub fn Rehearsal.receive(edit self, member: Size, request: Request, now: Duration) {
  edit device = @members[member].device else return
  match request {
    :join => {}
    :echo(echo) => device.hear_echo(echo, now)
  }
}

pub fn Rehearsal.tick(edit self, now: Duration) -> List<Outgoing> {
  if now < @next_cue { return [] }
  @next_cue = now + cue_interval
  for edit member in @members {
    if member.device is some(device) and device.is_gone(now) { member.device = none }
  }

  @cues(now)
}

fn Rehearsal.cues(self, now: Duration) -> List<Outgoing> {
  var cues = List<Outgoing>()
  for at, member in @members {
    device = member.device else continue
    offset = device.clock.estimate()?.offset.micros()
    cue = Cue { stamp: now.micros(), offset, track: format_of(@tracks[0]) }
    cues.push(Outgoing { member: at, notice: :cue(cue) })
  }

  cues
}

fn format_of(track: Track) -> TrackFormat {
  TrackFormat {
    id: track.id,
    name: track.name,
    rate: track.audio.rate,
    channels: track.audio.channels,
    frames: track.audio.frames,
  }
}
