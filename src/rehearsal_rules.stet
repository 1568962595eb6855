// The terms that the claims about a rehearsal use.
part of rehearsal

// The member's device, if this join is from it.
spec fn Rehearsal.returning(self, member: Int, join: Join) -> Device? {
  device = try @members.get(member)?.device
  if join.instance is not none and join.instance == device.instance { device } else { none }
}

// What a returning device says that it's playing, if that's this server's current playback.
spec fn believed(join: Join, device: Device, stage: Stage) -> Playing? {
  is_current =
    device.clock.estimate() is not none and join.playing?.number == stage.playback?.number
  if is_current { join.playing } else { none }
}

// It's for a member who is connected, and is just what that member should be sent.
spec fn is_right(
  outgoing: Outgoing,
  members: [Member],
  stage: Stage,
  tracks: [Track],
  now: Duration,
) -> Bool {
  member = members.get(outgoing.member) else return false
  device = member.device else return false
  track = tracks.get(stage.track) else return false
  match outgoing.payload {
    :notice(:cue(cue)) => cue.stamp == now.micros()
      and cue.offset == device.clock.estimate()?.offset.micros()
      and cue.answer == device.answer
      and track.is_described_by(cue.track)
      and tells_of(cue.play, stage.playback, device.seat)
    :notice(:board(_)) => member.role is :choreographer
    :piece(parcel) => track.is_source_of(parcel) and device.holdings.lacks(parcel.piece)
  }
}

// The passage, start and stop are the playback's, and so are everyone's. The entry is the seat's.
spec fn tells_of(play: PlayCue?, current: Playback?, seat: Seat) -> Bool {
  playback = current else return play is none
  play is some(cue)
    and cue.number == playback.number
    and cue.from == playback.call.passage.from
    and cue.to == playback.call.passage.to
    and cue.loops == playback.call.passage.loops
    and cue.zero == playback.zero.micros()
    and cue.stop == playback.stop?.position
    and if seat is :seated(number, enter) and number == playback.number {
      cue.enter == enter
    } else {
      cue.enter is none
    }
}

spec fn cues_everyone(sent: [Outgoing], members: [Member]) -> Bool {
  every at, member in members {
    member.device is none or any outgoing in sent {
      outgoing.member == at and outgoing.payload is :notice(:cue(_))
    }
  }
}
