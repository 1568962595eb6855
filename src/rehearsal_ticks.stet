// How a rehearsal moves on with the time, and the cues, boards and pieces that it sends.
part of rehearsal

const cue_interval = 100ms
const board_interval = 500ms

pub fn Rehearsal.tick(edit self, now: Duration) -> List<Outgoing> {
  claim every outgoing in result { is_right(outgoing, @members, @stage, @tracks, now) }

  // A hundred ticks like this one would carry no more music than `--uplink` allows in a second.
  claim @uplink.capacity == old @uplink.capacity
  claim 100 * 8 * result.sum(outgoing => music_bytes(outgoing)) <= 1_000_000 * @uplink.capacity

  // A device that can't change speed is never told to enter a `play` that has a speed or a build.
  claim every outgoing in result {
    if outgoing.payload is :notice(:cue(cue))
        and cue.play is some(play)
        and play.enter is not none
        and (play.speed is not none or play.build is not none) {
      @members.get(outgoing.member)?.device?.changes_speed == true
    }
  }

  // Every device is sent a cue, ten times a second.
  claim if now >= old @next_cue {
    @next_cue == now + 100ms and cues_everyone(result, @members)
  } else {
    @next_cue == old @next_cue
  }

  claim if now >= old @next_cue {
    may_become(old @stage, @stage, @members, now)
  } else {
    @stage == old @stage
  }

  // Nobody else delays dancers who are answering and have the passage, or just its opening if it's
  // hurried. It starts at the next cue, with a count-in that only their own round trips lengthen.
  claim if now >= old @next_cue
      and (old @stage).is_silent_by(now)
      and old @stage.plan is :waiting(call)
      and every member in old @members { not member.is_required or is_all_set(member, call, now) } {
    @stage.starts_after(call, 1s, now) or any member in old @members {
      member.is_required
        and member.device is some(device)
        and @stage.starts_after(call, 1s + device.clock.round_trip * 2, now)
    }
  }

  // The music goes on as long as one required dancer is in, has it, and has been heard from in the
  // last 30 seconds.
  claim if old @stage.playback is some(playback)
      and not playback.is_over(now)
      and any member in old @members { member.is_required and can_play_on(member, playback, now) } {
    @stage == old @stage
  }

  claim @members.size == old @members.size and every at, member in @members {
    carries_on(member, (old @members)[at], @stage, @tracks, now)
  }

  @settle(now)
  var outgoing = List<Outgoing>()
  if now >= @next_cue {
    @next_cue = now + cue_interval
    @review(now)
    outgoing.append(@cues(now))
    if now >= @next_board {
      @next_board = now + board_interval
      outgoing.append(@boards(now))
    }
  }

  outgoing.append(@pieces(now))
  outgoing
}

fn Rehearsal.settle(edit self, now: Duration) {
  claim @members.size == old @members.size and every at, member in @members {
    before = (old @members)[at]
    if before.device is some(was) and is_remembered(was, now) {
      member.differs_only_in_flow(before)
    } else {
      member.device is none
        and member.role == before.role
        and member.is_required == before.is_required
        and member.succession == before.succession
    }
  }

  for edit member in @members {
    edit device = member.device else continue
    device.settle(now)
    if device.is_gone(now) { member.device = none }
  }
}

fn Rehearsal.review(edit self, now: Duration) {
  claim may_become(old @stage, @stage, @members, now)
  claim @stage.starts_on_time(old @stage, old @members, now)
  claim @members.size == old @members.size
    and every at, member in @members { follows(member, (old @members)[at], @stage, @tracks) }

  @stage.review(@members, now)
  all_follow_stage(edit @members, @stage, @tracks, now)
  @stage.hold_if_deserted(@members, now)
}

fn all_follow_stage(edit members: [Member], stage: Stage, tracks: [Track], now: Duration) {
  proved require every member in members {
    if member.device is some(device) { has_valid_seat(device, stage) }
  }

  // Everyone who was waited for gets a seat here, so a new playback isn't taken to be deserted.
  claim every at, member in members {
    follows(member, (old members)[at], stage, tracks)
      and opens_if_ready(member, (old members)[at], stage, now)
  }

  for edit member in members { follow_stage(edit member, stage, tracks, now) }
}

fn follow_stage(edit member: Member, stage: Stage, tracks: [Track], now: Duration) {
  proved require if member.device is some(device) { has_valid_seat(device, stage) }
  claim follows(member, old member, stage, tracks)
  claim opens_if_ready(member, old member, stage, now)

  // What was sent of one track doesn't count as sent of another, where it could hide running out.
  claim if old member.device is some(was) and member.device is some(it) {
    every piece: Int {
      it.flow.has_sent(piece) == (was.flow.has_sent(piece) and was.holdings.track == stage.track)
    }
  }

  edit device = member.device else return
  if device.holdings.track != stage.track {
    last = track_at(tracks, device.holdings.track).audio
    next = track_at(tracks, stage.track).audio
    device.change_track(Holdings(stage.track, next.piece_count()), last.channels, next.channels)
  }

  if stage.playback is some(playback) {
    device.seat = next_seat(device, member.is_required, playback, now)
  }
}

fn Rehearsal.cues(self, now: Duration) -> List<Outgoing> {
  claim every outgoing in result { is_right(outgoing, @members, @stage, @tracks, now) }
  claim every outgoing in result { outgoing.payload is :notice(_) }
  claim cues_everyone(result, @members)

  var cues = List<Outgoing>()
  for at, member in @members {
    device = member.device else continue
    cue = Cue {
      stamp: now.micros(),
      offset: device.clock.estimate()?.offset.micros(),
      track: @track().format(),
      play: @stage.playback.map(playback => playback.cue(device.seat.entry_in(playback))),
      answer: device.answer,
    }

    cues.push(Outgoing { member: at, payload: :notice(:cue(cue)) })
  }

  cues
}

fn Rehearsal.boards(self, now: Duration) -> List<Outgoing> {
  claim every outgoing in result { is_right(outgoing, @members, @stage, @tracks, now) }
  claim every outgoing in result { outgoing.payload is :notice(_) }

  pages = board.pages(@stage, @members, @track(), now)
  var boards = List<Outgoing>()
  for at, member in @members {
    if member.role is not :choreographer or member.device is none { continue }
    for page in pages {
      boards.push(Outgoing { member: at, payload: :notice(:board(page)) })
    }
  }

  boards
}

fn Rehearsal.pieces(edit self, now: Duration) -> List<Outgoing> {
  claim every outgoing in result { is_right(outgoing, @members, @stage, @tracks, now) }
  claim @members.size == old @members.size
    and every at, member in @members { member.differs_only_in_flow((old @members)[at]) }

  claim @uplink.capacity == old @uplink.capacity
  claim result.sum(outgoing => music_bytes(outgoing)) <= 1024 * @uplink.capacity by {
    prove if @track().audio.channels == 1 {
      every outgoing in result { music_bytes(outgoing) <= 512 }
    }

    prove every outgoing in result { music_bytes(outgoing) <= 1024 }
  }

  (whole_track, channels) = (@track().whole(), @track().audio.channels)
  demand = Demand { stage: @stage, whole_track, channels, now }
  @uplink.share(edit @members, demand).map(delivery => {
    Outgoing { member: delivery.member, payload: :piece(@track().parcel(delivery.piece)) }
  })
}
