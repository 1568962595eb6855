// How much of the uplink those who aren't required may have ahead of those who are.
//
// This goes by how fast the music plays, and not by the forecast, since a measured speed depends on
// the share that was given. So a required dancer is never held below the music's own pace, and one
// whose path is slower than that isn't held back at all.
part ration_rules

import ./audio { frames_per_piece }
import ./device { Device }
import ./forecast { can_play_for, has_confirmed, has_stretch }
import ./member { Member }
import ./stage { Stage }

// A device that hasn't confirmed this much of what it will play next is due all that it can take.
// So is one that's being waited for, until it has been measured as fast enough.
const lead = 8s

// Any other is due a percentage of the music's pace. The first is a required dancer's once the
// start is announced, and allows for ticks that come late. The second is enough for the forecast.
const to_keep_up = 105
const to_get_in = 150

// Returns how many of a tick's pieces may go to the rest of the company first.
pub fn ration(members: [Member], stage: Stage, limit: Size, now: Duration) -> Size {
  claim result <= limit

  // It leaves enough to send each required dancer the music faster than it plays, and all that she
  // can take if she's about to need it.
  claim result == 0
    or 256 * (limit - result) >= members.sum(each => least_reserved(each, stage, now))

  // It has as much for the rest of the company, or else all that those who are required can spare.
  claim 256 * result >= members.sum(each => least_wanted(each, stage, now))
    or 256 * (limit - result - 1) < members.sum(each => most_reserved(each, stage, now))

  var wanted = 0, reserved = 0
  for at, member in members {
    invariant wanted == members[..at].sum(each => least_wanted(each, stage, now))

    if not member.is_required and member.role is not :viewer {
      wanted += frames_due(member, stage, now)
    }
  }

  if wanted == 0 { return 0 }
  for at, member in members {
    invariant reserved >= members[..at].sum(each => least_reserved(each, stage, now))
    invariant reserved <= members[..at].sum(each => most_reserved(each, stage, now))

    if member.is_required { reserved += frames_due(member, stage, now) }
  }

  spare = limit - reserved.ceil_div(frames_per_piece)
  max(min(wanted.ceil_div(frames_per_piece), spare), 0)
}

// Returns how many frames should be set aside for a member in a tick of 10 ms.
fn frames_due(member: Member, stage: Stage, now: Duration) -> Int {
  claim 0 <= result <= 32 * 256
  claim if member.is_required {
    least_reserved(member, stage, now) <= result <= most_reserved(member, stage, now)
  } else {
    member.role is :viewer or result == least_wanted(member, stage, now)
  }

  device = member.device else return 0
  (passage, next) = stage.up_next(device.seat, now) else return 0
  Device { holdings, flow, .. } = device
  if not device.takes_pieces(now) or has_stretch(holdings, passage, next, passage.length()) {
    return 0
  }

  is_waited_for = member.is_required and stage.plan is not :nothing
  share = if member.is_required and not is_waited_for { to_keep_up } else { to_get_in }
  steady = (passage.rate * passage.pace.top_speed() * share).ceil_div(100 * 100 * 100)
  may_hold_up = is_waited_for and flow.speed < steady * 100 / frames_per_piece
  if may_hold_up or not has_stretch(holdings, passage, next, passage.frames_in(next, lead)) {
    max(steady, flow.room() * frames_per_piece)
  } else {
    steady
  }
}
