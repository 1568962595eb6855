// The ration is how much of the uplink the rest of the company may have ahead of those who are
// required.
//
// This goes by how fast the music plays, and not by the forecast, since a measured speed depends on
// the share that was given. So a required dancer is never held below the music's own pace, and one
// whose path is slower than that isn't held back at all.
part ration_rules

import ./audio { frames_per_piece }
import ./device { Device }
import ./forecast { can_play_for, has_confirmed, has_stretch }
import ./member { Member }
import ./passage { Passage, Position }
import ./stage { Stage }

// A device that hasn't confirmed this much of what it will play next is due all that it can take.
// So is one that's being waited for, until it has been measured as fast enough.
const lead = 8s

// Any other is due a percentage of the music's fastest pace.
table Margin | percent: Int {
  to_keep_up | 105  // a required dancer's once the start is announced, which allows for late ticks
  to_get_in  | 150  // anyone else's, which is enough for the forecast
}

const percent_scale = 100
const ticks_per_second = 100

// Returns how many of a tick's pieces may go to the rest of the company first.
pub fn ration_of(members: [Member], stage: Stage, limit: Size, now: Duration) -> Size {
  claim result <= limit

  // It leaves enough to send each required dancer the music faster than it plays, and all that she
  // can take if she's about to need it.
  claim result == 0
    or 256 * (limit - result) >= members.sum(each => least_reserved(each, stage, now))

  // It has as much for the rest of the company, or else all that those who are required can spare.
  claim 256 * result >= members.sum(each => least_wanted(each, stage, now))
    or 256 * (limit - result - 1) < members.sum(each => most_reserved(each, stage, now))

  var wanted = 0, reserved = 0
  for at, member in members {
    invariant wanted == members[..at].sum(each => least_wanted(each, stage, now))

    if not member.is_required and member.role is not :viewer {
      wanted += frames_wanted(member, stage, now)
    }
  }

  if wanted == 0 { return 0 }
  for at, member in members {
    invariant reserved >= members[..at].sum(each => least_reserved(each, stage, now))
    invariant reserved <= members[..at].sum(each => most_reserved(each, stage, now))

    if member.is_required { reserved += frames_reserved(member, stage, now) }
  }

  spare = limit - reserved.ceil_div(frames_per_piece)
  max(min(wanted.ceil_div(frames_per_piece), spare), 0)
}

// Returns how many frames of a tick should go to someone in the rest of the company.
fn frames_wanted(member: Member, stage: Stage, now: Duration) -> Int {
  claim 0 <= result <= 32 * 256
  claim member.is_required or member.role is :viewer or result == least_wanted(member, stage, now)

  backlog = Backlog.of(member, stage, now) else return 0
  backlog.frames_due(:to_get_in)
}

// Returns how many frames of a tick should be set aside for someone who is required.
fn frames_reserved(member: Member, stage: Stage, now: Duration) -> Int {
  claim 0 <= result <= 32 * 256
  claim if member.is_required {
    least_reserved(member, stage, now) <= result <= most_reserved(member, stage, now)
  }

  backlog = Backlog.of(member, stage, now) else return 0
  if stage.plan is :nothing { return backlog.frames_due(:to_keep_up) }

  // A call is waiting for her, or will be when it's resumed.
  if backlog.is_path_slower_than(:to_get_in) {
    backlog.all_it_can_take(:to_get_in)
  } else {
    backlog.frames_due(:to_get_in)
  }
}

// A device that takes pieces, and has yet to confirm some of what it will play from `next` on. Its
// methods count the frames of one tick.
type Backlog { device: read Device, passage: read Passage, next: Position }

fn Backlog.of(member: Member, stage: Stage, now: Duration) -> Backlog? {
  device = try member.device
  (passage, next) = try stage.up_next(device.seat, now)
  if not device.takes_pieces(now) or has_stretch(device.holdings, passage, next, passage.length()) {
    return none
  }

  Backlog { device, passage, next }
}

fn Backlog.frames_due(self, margin: Margin) -> Int {
  has_lead = has_stretch(@device.holdings, @passage, @next, @passage.frames_in(@next, lead))
  if has_lead { @at_pace(margin) } else { @all_it_can_take(margin) }
}

fn Backlog.at_pace(self, margin: Margin) -> Int {
  // The speed and the margin are both percentages, and the rate is for a whole second.
  scaled = @passage.rate * @passage.pace.top_speed() * margin.percent
  scaled.ceil_div(percent_scale * percent_scale * ticks_per_second)
}

fn Backlog.all_it_can_take(self, margin: Margin) -> Int {
  max(@at_pace(margin), @device.flow.room() * frames_per_piece)
}

fn Backlog.is_path_slower_than(self, margin: Margin) -> Bool {
  @device.flow.speed < @at_pace(margin) * ticks_per_second / frames_per_piece
}
