// The state of a rehearsal. It takes requests and the time, and returns what to send.
part rehearsal_joins, rehearsal_requests, rehearsal_ticks, rehearsal_rules

import json
import ./board
import ./clock_sync { DeviceClock }
import ./commands { Action, Refusal }
import ./device { Device }
import ./forecast { has_all_of }
import ./holdings { Holdings }
import ./member { Member }
import ./messages { Answer, Command, Cue, Echo, Join, Notice, Parcel, PlayCue, Playing, Request }
import ./passage { Position }
import ./playback { Call, Playback }
import ./readiness { has_confirmed_opening }
import ./roster { Person, Role }
import ./seat { Seat, can_open, is_soon, is_uptime, may_enter, next_seat, seat_on_return }
import ./stage { Stage, are_all_out }
import ./track { Track }
import ./uplink { Demand, Megabits, Uplink }

// How often `tick` should be called.
pub const tick_interval = 10ms

// Members are named by their positions in the roster.
pub type Rehearsal {
  tracks: List<Track>,
  members: List<Member>,
  uplink: Uplink,
  stage: Stage = Stage(),
  next_cue: Duration = 0s,
  next_board: Duration = 0s,
} where tracks.size > 0
  claim every member in @members {
    if member.device is some(device) { is_current(device, @stage) }
  }

pub type Payload = notice(Notice) | piece(Parcel)
pub data Outgoing { member: Size, payload: Payload }

pub fn Rehearsal.new(people: [Person], take tracks: List<Track>, capacity: Megabits) -> Rehearsal {
  require tracks.size > 0
  claim result.uplink.capacity == capacity

  Rehearsal { tracks, members: people.map(person => Member(person)), uplink: Uplink(capacity) }
}

// A rehearsal never learns anyone's key, so no cue, refusal or board can give one away.
pub proof fn keys_are_left_at_the_door(
  people: [Person],
  others: [Person],
  tracks: List<Track>,
  capacity: Megabits,
) {
  require tracks.size > 0, people.size == others.size
  require every at, person in people {
    person.name == others[at].name and person.role == others[at].role
  }

  claim identical(Rehearsal(people, tracks, capacity), Rehearsal(others, tracks, capacity))
}

fn Rehearsal.member(self, at: Size) -> edit Member {
  @members.get(at) else panic("the door lets in only those on the roster")
}

// The track that devices are being sent, and that their holdings are of.
fn Rehearsal.track(self) -> read Track { track_at(@tracks, @stage.track) }

fn track_at(tracks: [Track], at: Size) -> read Track {
  tracks.get(at) else panic("a passage is of one of the tracks")
}

fn Rehearsal.no_holdings(self) -> Holdings { Holdings(@stage.track, @track().audio.piece_count()) }

pub fn Rehearsal.is_empty(self) -> Bool { @members.all(member => member.device is none) }
