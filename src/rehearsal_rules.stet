// The terms that the claims about a rehearsal use.
part of rehearsal

// Its pieces are of the track that's being rehearsed.
spec fn is_current(device: Device, stage: Stage) -> Bool {
  device.holdings.track == stage.track and has_valid_seat(device, stage)
}

// Its seat can't pass for one in a later playback, and it's out of any that it can't follow.
spec fn has_valid_seat(device: Device, stage: Stage) -> Bool {
  device.seat.is_before(stage.next_number)
    and if stage.playback is some(playback) and device.seat.may_be_in(playback) {
      device.can_follow(playback.call.passage.pace)
    }
}

// The member's device, if this join is from it.
spec fn Rehearsal.returning(self, member: Int, join: Join) -> Device? {
  device = try @members.get(member)?.device
  if join.instance is not none and join.instance == device.instance { device } else { none }
}

// What a returning device says that it's playing, if that's this server's current playback.
spec fn believed(join: Join, device: Device, stage: Stage) -> Playing? {
  is_ours = device.clock.estimate() is not none and join.playing?.number == stage.playback?.number
  if is_ours { join.playing } else { none }
}

spec fn is_stale(request: Request, device: Device) -> Bool {
  match request {
    :join(_) => true
    :echo(echo) => echo.stamp <= device.clock.last_sent.micros()
    :have(_) => false
    :command(command) => device.answer is some(last) and command.number <= last.number
  }
}

// With this offset, neither the echo nor its cue arrived before it was sent.
spec fn fits(offset: Duration, echo: Echo, arrived: Duration) -> Bool {
  1us * echo.replied - arrived <= offset <= 1us * echo.received - 1us * echo.stamp
}

spec fn has_followed(
  command: Command,
  before: Stage,
  after: Stage,
  tracks: [Track],
  now: Duration,
) -> Bool {
  action = action_of(command) else return false
  match action {
    :play(play) => after.plan is :waiting(call)
      and play.asks_for(call, tracks)
      and after.is_silent_by(now + 3.4s)
    :pause => after.is_held(now) and after.is_silent_by(now + 3.4s)
    :resume(resume) => before.plan is :paused(held)
      and after.plan is :waiting(call)
      and call.resumes(held, resume.speed)
      and call.is_hurried == resume.hurry
    :wait_for(_) | :excuse(_) => after == before
  }
}

spec fn is_required_after(command: Command, members: [Member], at: Int) -> Bool {
  match action_of(command) {
    some(:wait_for(who)) if members.find_where(member => member.name == who.name) == at => true
    some(:excuse(who)) if members.find_where(member => member.name == who.name) == at => false
    else => members.get(at)?.is_required == true
  }
}

// It's for a member who is connected, and is just what that member should be sent.
spec fn is_right(
  outgoing: Outgoing,
  members: [Member],
  stage: Stage,
  tracks: [Track],
  now: Duration,
) -> Bool {
  member = members.get(outgoing.member) else return false
  device = member.device else return false
  track = tracks.get(stage.track) else return false
  match outgoing.payload {
    :notice(:cue(cue)) => cue.stamp == now.micros()
      and cue.offset == device.clock.estimate()?.offset.micros()
      and cue.answer == device.answer
      and cue.replaced is none
      and track.is_described_by(cue.track)
      and tells_of(cue.play, stage.playback, device.seat)
    :notice(:board(_)) => member.role is :choreographer
    :piece(parcel) => track.is_source_of(parcel) and device.holdings.lacks(parcel.piece)
  }
}

spec fn music_bytes(outgoing: Outgoing) -> Int {
  if outgoing.payload is :piece(parcel) { parcel.samples.size } else { 0 }
}

// All but the entry is the playback's, and so is everyone's. The entry is the seat's.
spec fn tells_of(play: PlayCue?, current: Playback?, seat: Seat) -> Bool {
  playback = current else return play is none
  play is some(cue)
    and cue.number == playback.number
    and cue.from == playback.call.passage.from
    and cue.to == playback.call.passage.to
    and cue.loops == playback.call.passage.loops
    and (cue.speed else 100) == playback.call.passage.pace.speed
    and cue.speed != 100
    and cue.build == playback.call.passage.pace.build
    and cue.zero == playback.zero.micros()
    and cue.stop == playback.stop?.position
    and if seat is :seated(number, enter) and number == playback.number {
      cue.enter == enter
    } else {
      cue.enter is none
    }
}

spec fn cues_everyone(sent: [Outgoing], members: [Member]) -> Bool {
  every at, member in members {
    member.device is none or any outgoing in sent {
      outgoing.member == at and outgoing.payload is :notice(:cue(_))
    }
  }
}

// How the stage may change with no command. `members` are as they are afterward.
spec fn may_become(before: Stage, after: Stage, members: [Member], now: Duration) -> Bool {
  // Music that's playing is left alone, unless every required dancer is out.
  if before.playback is some(playback) and not playback.is_over(now) {
    if before.plan is not :nothing or not are_all_out(members, playback) { return after == before }
    return after.playback is some(stopping)
      and stopping.number == playback.number
      and stopping.call == playback.call
      and stopping.zero == playback.zero
      and stopping.stop is not none
      and after.plan is :waiting(call)
      and playback.is_resumed_by(call, now)
  }

  // Only a call that was waiting starts. Every required dancer has confirmed its opening, and is in
  // from its first frame.
  started = after.playback else return after.plan == before.plan
  Call { passage, opens, .. } = started.call
  before.plan == :waiting(started.call)
    and (every member in members {
      if member.is_required { has_confirmed_opening(member, passage, opens) }
    })
    and if is_uptime(now) {
      after.plan is :nothing and every member in members {
        if member.is_required { member.device?.seat == :seated(started.number, opens) }
      }
    }
}

spec fn is_all_set(member: Member, call: Call, now: Duration) -> Bool {
  member.device is some(device)
    and is_remembered(device, now)
    and not device.clock.is_silent(now)
    and device.clock.estimate() is not none
    and device.can_follow(call.passage.pace)
    and (has_all_of(device.holdings, call.passage)
      or (call.is_hurried and has_confirmed_opening(member, call.passage, call.opens)))
}

spec fn can_play_on(member: Member, playback: Playback, now: Duration) -> Bool {
  member.device is some(device)
    and device.seat.is_in(playback)
    and has_all_of(device.holdings, playback.call.passage)
    and now - device.last_contact <= 30s
}

spec fn is_remembered(device: Device, now: Duration) -> Bool {
  now - device.last_contact <= if device.instance is none { 30s } else { 35s }
}

// A device is forgotten when its time is up, and no sooner.
spec fn carries_on(
  member: Member,
  before: Member,
  stage: Stage,
  tracks: [Track],
  now: Duration,
) -> Bool {
  if before.device is some(was) and is_remembered(was, now) {
    return follows(member, before, stage, tracks)
  }

  member.device is none
    and member.role == before.role
    and member.is_required == before.is_required
    and member.succession == before.succession
}

// They're the same member with the same device, which has been brought up to date with the stage.
spec fn follows(member: Member, before: Member, stage: Stage, tracks: [Track]) -> Bool {
  if member.role != before.role or member.is_required != before.is_required { return false }
  if member.succession != before.succession { return false }
  was = before.device else return member.device is none
  member.device is some(it)
    and it.instance == was.instance
    and it.changes_speed == was.changes_speed
    and it.last_contact == was.last_contact
    and it.clock == was.clock
    and it.answer == was.answer
    and is_current(it, stage)
    and keeps_pieces(it, was, stage, tracks)
    and is_fairly_seated(it, was, stage)
}

spec fn opens_if_ready(member: Member, before: Member, stage: Stage, now: Duration) -> Bool {
  if before.device is some(was)
      and stage.playback is some(playback)
      and can_open(was, before.is_required, playback, now) {
    member.device?.seat == :seated(playback.number, playback.call.opens)
  }
}

// It keeps all of its pieces, unless the track has changed, when it's credited with none.
spec fn keeps_pieces(it: Device, was: Device, stage: Stage, tracks: [Track]) -> Bool {
  if was.holdings.track == stage.track { return identical(it.holdings, was.holdings) }
  tracks.get(stage.track) is some(track)
    and every frame in 0..track.audio.frames { not it.holdings.has_frame(frame) }
}

// It keeps its seat if it has the music, and gets a new entry only where it may enter.
spec fn is_fairly_seated(it: Device, was: Device, stage: Stage) -> Bool {
  playback = stage.playback else return true
  passage = playback.call.passage
  if was.seat.is_in(playback) and has_all_of(was.holdings, passage) { return it.seat == was.seat }
  enter = it.seat.entry_in(playback) else return true
  enter == was.seat.entry_in(playback) or may_enter(it.holdings, passage, enter)
}
