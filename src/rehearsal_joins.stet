// Which devices get into a rehearsal, and what one that comes back still has.
part of rehearsal

// A device that has been replaced is kept out for as long as another of the member's is remembered.
pub fn Rehearsal.keeps_out(self, member: Size, join: Join) -> Bool {
  // Nobody is locked out. Her current device gets in, as does any that isn't on record as replaced,
  // and any at all if she has none. No other does.
  claim @members.get(member) is some(her)
    and (not result)
      == (her.device is none
        or join.instance == her.device?.instance
        or every other in her.succession.replaced { join.instance != other })

  Member { device, succession, .. } = @member(member)
  device is some(it) and it.instance != join.instance and succession.was_replaced(join.instance)
}

// The answer to a join that's kept out. It's a cue with no `play`, so that it silences even a
// device that has never heard of `replaced`.
pub fn Rehearsal.dismissal(self, now: Duration) -> Payload {
  claim result is :notice(:cue(cue)) and cue.replaced == true and cue.play is none

  (stamp, track) = (now.micros(), @track().format())
  :notice(:cue(Cue { stamp, offset: none, track, play: none, answer: none, replaced: true }))
}

// Begins a session. The device that the member had carries on, and any other starts from nothing.
pub fn Rehearsal.connect(edit self, member: Size, join: Join, now: Duration) {
  // It changes neither what plays nor anything about anyone else.
  claim @stage == old @stage
    and @members.size == old @members.size
    and every at in 0..@members.size { at == member or identical(@members[at], (old @members)[at]) }

  claim @members[member].role == (old @members)[member].role
    and @members[member].is_required == (old @members)[member].is_required

  // Another device is credited with no clock, no seat and none of the track.
  claim if join.instance is none or join.instance != (old @members)[member].device?.instance {
    @members[member].device is some(it)
      and it.clock == DeviceClock(now)
      and it.seat is :out
      and every frame in 0..@track().whole().to { not it.holdings.has_frame(frame) }
  }

  // The same device keeps its clock, its last command and its pieces. It gains those that it lists
  // only if they're for what's playing now.
  claim if (old self).returning(member, join) is some(was) {
    @members[member].device is some(it)
      and it.clock == was.clock
      and it.answer == was.answer
      and it.holdings.adds_to(was.holdings, believed(join, was, @stage)?.runs else [])
  }

  // If it has played on, has the passage and can follow its pace, it keeps its entry.
  claim if (old self).returning(member, join) is some(was)
      and believed(join, was, @stage) is some(playing)
      and @stage.playback is some(current)
      and current.call.passage.is_phrase_start(playing.enter)
      and @members[member].device is some(it)
      and it.can_follow(current.call.passage.pace)
      and has_all_of(it.holdings, current.call.passage) {
    it.seat.entry_in(current) == playing.enter
  }

  // Any entry is at a phrase whose opening it has, and is either the one that it gave or soon.
  claim if @stage.playback is some(current)
      and @members[member].device is some(it)
      and it.clock.estimate() is not none
      and it.seat.entry_in(current) is some(enter) {
    may_enter(it.holdings, current.call.passage, enter)
      and (join.playing?.enter == enter or is_soon(enter, it, current, now))
  }

  // If it was in and has the passage, it's still in though it missed the start, unless it now says
  // that it can't change speed.
  claim if (old self).returning(member, join) is some(was)
      and believed(join, was, @stage) is none
      and @stage.playback is some(current)
      and was.seat.is_in(current)
      and has_all_of(was.holdings, current.call.passage) {
    @members[member].device is some(it)
      and it.seat.is_in(current) == it.can_follow(current.call.passage.pace)
  }

  claim @members[member].device is some(it)
    and it.instance == join.instance
    and it.changes_speed == (join.speeds == true)
    and it.last_contact == now

  // Only another device's getting in puts one on record as replaced.
  claim if (old self).returning(member, join) is none {
    was = (old @members)[member]
    @members[member].succession.follows(was.succession, join.instance, was.device?.instance)
  } else {
    @members[member].succession == (old @members)[member].succession
  }

  playback = @stage.playback
  if join.instance is not none
      and edit @member(member).device is some(device)
      and device.instance == join.instance {
    device.open_session(join, now)
    if playback is some(current) { welcome_back(edit device, join.playing, current, now) }
  } else {
    var device = Device(@no_holdings(), now, join.instance)
    device.open_session(join, now)
    @member(member).change_device(device)
  }
}

// `playing` is what the device says that it has been playing meanwhile.
fn welcome_back(edit device: Device, playing: Playing?, playback: Playback, now: Duration) {
  claim device.clock == old device.clock and device.answer == old device.answer

  // Until its clock is set, its `number` may be from before the server restarted.
  is_believed = device.clock.estimate() is not none
  var followed: Position? = none
  if is_believed
      and playing is some(Playing { number, enter, runs })
      and number == playback.number {
    device.confirm(runs)
    followed = enter
  }

  if not device.can_follow(playback.call.passage.pace) {
    device.seat = :out
  } else if is_believed {
    device.seat = seat_on_return(device, playback, followed, now)
  }
}
