// Where in a playback each device comes in. One that's about to run out of music sits out, and
// comes back at the first phrase that it can keep up from.
import ./audio { Frame }
import ./device { Device }
import ./forecast {
  can_play_for, has_all_of, has_opening, has_stretch, head_start, longest_head_start,
}
import ./holdings { Holdings }
import ./passage { Passage, Position, position }
import ./playback { Call, Playback }
import ./readiness { max_head_start, short_notice, wait_for }

// A device sits out unless it has confirmed this much of what's about to play.
const reserve = 500ms

// A device that's aiming is sent the music from that phrase on, but hasn't been told to enter yet.
// One that's too late has the music, but an outage kept its entry from it until no phrase was left.
// One that's in doubt has been told to sit out, but may have the music, and hasn't answered yet.
// `playback` is the number of the one that the seat is in.
pub type Seat =
  | out
  | aiming(playback: Int, phrase: Position)
  | seated(playback: Int, enter: Position)
  | too_late(playback: Int)
  | in_doubt(playback: Int, since: Duration)

pub fn Seat.entry_in(self, playback: Playback) -> Position? {
  if self is :seated(number, enter) and number == playback.number { enter } else { none }
}

// It hasn't dropped out.
pub fn Seat.is_in(self, playback: Playback) -> Bool {
  self is :seated(number, _) | :too_late(number) and number == playback.number
}

// It isn't known to have dropped out, so the music goes on for it.
pub fn Seat.may_be_in(self, playback: Playback) -> Bool {
  @is_in(playback) or (self is :in_doubt(number, _) and number == playback.number)
}

// It isn't in the playback with this number, or in a later one.
pub spec fn Seat.is_before(self, later: Int) -> Bool {
  :aiming(number, _) | :seated(number, _) | :too_late(number) | :in_doubt(number, _) =
    self else return true
  number < later
}

// Returns the first position that the device is expected to play from now on.
pub fn Seat.next_position(self, playback: Playback, now: Duration) -> Position? {
  :aiming(number, at) | :seated(number, at) = self else return none
  if number == playback.number { max(at, playback.position_at(now)) } else { none }
}

// A phrase starts here, and its first four seconds are confirmed.
pub spec fn may_enter(holdings: Holdings, passage: Passage, enter: Int) -> Bool {
  passage.is_phrase_start(enter) and can_play_for(holdings, passage, enter, 4s)
}

// An entry is never brought forward, so a distant one could keep a device out of music that it
// gets meanwhile. This one is at the start, within five seconds, or at the first phrase that
// there's time to tell it of.
pub spec fn is_soon(enter: Int, device: Device, playback: Playback, now: Duration) -> Bool {
  enter == playback.call.opens
    or playback.time_of(enter) - now <= 5s
    or playback.next_phrase(now + 400ms + device.clock.round_trip) == enter
}

// The server has run for no more than 10,000 years. Far beyond that, sums of times are clamped.
pub spec fn is_uptime(now: Duration) -> Bool { 0s <= now <= 24h * 365 * 10_000 }

// The playback is new to the device, and has waited long enough for it. Only those who are required
// are hurried.
pub spec fn can_open(device: Device, is_required: Bool, playback: Playback, now: Duration) -> Bool {
  call = Call { ..playback.call, is_hurried: playback.call.is_hurried and is_required }
  device.seat.is_before(playback.number)
    and wait_for(device, call, now) is some(wait)
    and is_uptime(now)
    and now + wait <= playback.time_of(playback.call.opens)
    and playback.plays_anything()
}

spec fn has_half_second(holdings: Holdings, playback: Playback, enter: Int, now: Duration) -> Bool {
  can_play_for(holdings, playback.call.passage, max(enter, playback.position_at(now)), 500ms)
}

// Each piece of the next half second has been confirmed, or at least sent.
fn may_have_reserve(device: Device, playback: Playback, now: Duration) -> Bool {
  claim result == may_have_half_second(device, playback, now)

  passage = playback.call.passage
  start = playback.position_at(now)
  [head, tail] = passage.spans(start, passage.frames_in(start, reserve))

  // The spans ask for nothing extra, since each of their frames plays in the half second.
  prove every frame: Frame {
    if may_have_half_second(device, playback, now) and (head.has(frame) or tail.has(frame)) {
      device.may_have_frame(frame)
    }
  }

  device.may_have(head) and device.may_have(tail)
}

spec fn may_have_half_second(device: Device, playback: Playback, now: Duration) -> Bool {
  (passage, start) = (playback.call.passage, playback.position_at(now))
  every at: Size {
    if passage.comes_within(at, start, 500ms) and passage.reaches(at) {
      device.may_have_frame(passage.frame_at(at))
    }
  }
}

// Returns the seat that a device should have from now on.
pub fn next_seat(device: Device, is_required: Bool, playback: Playback, now: Duration) -> Seat {
  // One that can't follow the pace is out, whatever it has. The other rules are for those that can.
  spec can_follow = device.can_follow(playback.call.passage.pace)
  claim can_follow or result is :out

  // Whoever is newly told to enter has the opening from there, at the top of a phrase that's soon.
  claim if result.entry_in(playback) is some(enter) and device.seat.entry_in(playback) != enter {
    may_enter(device.holdings, playback.call.passage, enter)
      and is_soon(enter, device, playback, now)
  }

  // The forecast says that they can keep up, unless they're required and it's a hurried start.
  claim if result.entry_in(playback) is some(enter) and device.seat.entry_in(playback) != enter {
    (is_required and playback.call.is_hurried and enter == playback.call.opens)
      or can_sustain(device, playback, enter, now)
  }

  // Whoever is in and has the music stays in, however long they've been silent.
  claim if can_follow
      and device.seat.is_in(playback)
      and has_all_of(device.holdings, playback.call.passage) {
    result == device.seat
  }

  claim if can_open(device, is_required, playback, now) {
    result == :seated(playback.number, playback.call.opens)
  }

  // A device sits out just when it hasn't confirmed the next half second.
  claim if can_follow and device.seat.entry_in(playback) is some(enter) {
    result
      == if has_half_second(device.holdings, playback, enter, now) {
        device.seat
      } else if may_have_half_second(device, playback, now) {
        :in_doubt(playback.number, now)
      } else {
        :out
      }
  }

  // It then counts as out just when it has answered a cue that says so, or can't have the music.
  claim if can_follow and device.seat is :in_doubt(number, since) and number == playback.number {
    is_out = device.clock.last_sent >= since or not may_have_half_second(device, playback, now)
    result == if is_out { Seat.out } else { device.seat }
  }

  if not device.can_follow(playback.call.passage.pace) { return :out }
  match device.seat {
    :too_late(number) if number == playback.number => device.seat
    :seated(number, enter) if number == playback.number => keep_seat(device, enter, playback, now)
    :in_doubt(number, since) if number == playback.number =>
      resolve_doubt(device, since, playback, now)
    else => find_seat(device, is_required, playback, now)
  }
}

// A device that has an entry keeps it for as long as it has confirmed its reserve.
fn keep_seat(device: Device, enter: Position, playback: Playback, now: Duration) -> Seat {
  passage = playback.call.passage
  next = max(enter, playback.position_at(now))
  if has_stretch(device.holdings, passage, next, passage.frames_in(next, reserve)) {
    device.seat
  } else if may_have_reserve(device, playback, now) {
    :in_doubt(playback.number, now)
  } else {
    :out
  }
}

// `since` is when the device was first told to sit out.
fn resolve_doubt(device: Device, since: Duration, playback: Playback, now: Duration) -> Seat {
  has_answered = device.clock.last_sent >= since
  if has_answered or not may_have_reserve(device, playback, now) { :out } else { device.seat }
}

// Looks for a phrase for a device that isn't in this playback.
fn find_seat(device: Device, is_required: Bool, playback: Playback, now: Duration) -> Seat {
  if device.clock.is_silent(now) or device.clock.estimate() is none { return :out }
  if is_required and can_hurry_in(device, playback, now) {
    return :seated(playback.number, playback.call.opens)
  }

  phrase = first_sustainable_phrase(device, playback, now) else return :out
  is_near = phrase == playback.call.opens or playback.time_of(phrase) - now <= max_head_start
  if is_near and has_opening(device.holdings, playback.call.passage, phrase) {
    :seated(playback.number, phrase)
  } else {
    :aiming(playback.number, phrase)
  }
}

// A hurried start needs only the opening and time to hear of it, however soon the device runs out.
fn can_hurry_in(device: Device, playback: Playback, now: Duration) -> Bool {
  Call { passage, opens, is_hurried } = playback.call
  is_hurried
    and soonest_phrase(device, playback, now) == opens
    and has_opening(device.holdings, passage, opens)
}

// Returns the seat of a device that's back from an outage. The one that it had is no guide, since
// only the device knows which cues reached it and whether it ran out. `followed` is the `enter`
// that it's still playing to.
pub fn seat_on_return(
  device: Device,
  playback: Playback,
  followed: Position?,
  now: Duration,
) -> Seat {
  claim if result.entry_in(playback) is some(enter) {
    may_enter(device.holdings, playback.call.passage, enter)
      and (followed == enter or is_soon(enter, device, playback, now))
  }

  // Whoever has played on and has the music keeps their place.
  claim if followed is some(enter)
      and playback.call.passage.is_phrase_start(enter)
      and has_all_of(device.holdings, playback.call.passage) {
    result.entry_in(playback) == enter
  }

  // Whoever was in and has the music is still in, even if no cue told them so.
  claim if followed is none
      and device.seat.is_in(playback)
      and has_all_of(device.holdings, playback.call.passage) {
    result.is_in(playback)
  }

  passage = playback.call.passage
  enter = followed else phrase_in_hand(device, playback, now) else {
    has_rest = has_stretch(device.holdings, passage, playback.position_at(now), passage.length())
    return if device.seat.is_in(playback) and has_rest { :too_late(playback.number) } else { :out }
  }

  // It may have come to a missing piece while its join was on the way.
  next = max(enter, playback.position_at(now))
  stretch = min(next - enter + passage.frames_in(next, reserve), passage.length())
  can_enter = passage.starts_phrase(enter)
    and has_opening(device.holdings, passage, enter)
    and has_stretch(device.holdings, passage, enter, stretch)
  if can_enter { :seated(playback.number, enter) } else { :out }
}

// A returning device's path hasn't been measured, so it's too early to tell which later phrase it
// could keep up from.
fn phrase_in_hand(device: Device, playback: Playback, now: Duration) -> Position? {
  phrase = try soonest_phrase(device, playback, now)
  if can_sustain(device, playback, phrase, now) { phrase } else { none }
}

fn soonest_phrase(device: Device, playback: Playback, now: Duration) -> Position? {
  playback.next_phrase(now + short_notice + device.clock.round_trip)
}

// A later phrase leaves more time and needs no more music, so this bisects. But its opening is due
// all at once, so the search can miss a phrase that would do, until that's the soonest.
fn first_sustainable_phrase(device: Device, playback: Playback, now: Duration) -> Position? {
  claim if result is some(phrase) { playback.call.passage.is_phrase_start(phrase) }
  claim if result is some(phrase) { can_sustain(device, playback, phrase, now) }
  claim if can_open(device, false, playback, now) { result == playback.call.opens }

  passage = playback.call.passage
  var low = try soonest_phrase(device, playback, now)
  if can_sustain(device, playback, low, now) { return low }

  // Even a loop needn't be searched beyond the lap after the device could have all of it.
  has_it_all = now + (longest_head_start(device.holdings, device.flow.speed, passage) else 0s)
  var high: Int = max(low, playback.position_at(has_it_all)) + passage.length()
  var found: Position? = none
  if playback.stop is some(stop) { high = min(high, stop.position - 1) }
  while low <= high {
    phrase = passage.phrase_around(position(low + (high - low) / 2))
    if can_sustain(device, playback, phrase, now) {
      found = phrase
      high = phrase - 1
    } else {
      low = passage.phrase_from(position(phrase + 1)) else break
    }
  }

  found
}

fn can_sustain(device: Device, playback: Playback, phrase: Position, now: Duration) -> Bool {
  head_start(device.holdings, device.flow.speed, playback.call.passage, phrase) is some(needed)
    and needed <= playback.time_of(phrase) - now
}
