// The terms that the claims about the ration use.
part of ration

// A member's device takes pieces, and has yet to confirm some that it will play. This is the frames
// that it would get in a tick at this percentage of the music's fastest pace, or all that it has
// room for if that's more and it's pressed or lacks some of the next eight seconds.
spec fn need(member: Member, percent: Int, is_pressed: Bool, stage: Stage, now: Duration) -> Int {
  device = member.device else return 0
  (passage, next) = stage.up_next(device.seat, now) else return 0
  if not device.takes_pieces(now)
      or has_confirmed(device.holdings, passage, next, passage.length()) {
    return 0
  }

  speed = max(passage.pace.speed, passage.pace.build?.to else 0)
  paced = (passage.rate * speed * percent).ceil_div(1_000_000)
  is_short = is_pressed or not can_play_for(device.holdings, passage, next, 8s)
  if is_short { max(paced, 256 * device.flow.room()) } else { paced }
}

spec fn least_reserved(member: Member, stage: Stage, now: Duration) -> Int {
  if member.is_required { need(member, 105, false, stage, now) } else { 0 }
}

spec fn most_reserved(member: Member, stage: Stage, now: Duration) -> Int {
  is_waited_for = member.is_required and stage.plan is not :nothing
  if is_waited_for {
    need(member, 150, true, stage, now)
  } else {
    least_reserved(member, stage, now)
  }
}

spec fn least_wanted(member: Member, stage: Stage, now: Duration) -> Int {
  if member.is_required or member.role is :viewer {
    0
  } else {
    need(member, 150, false, stage, now)
  }
}
