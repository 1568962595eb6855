// What's playing, and what the choreographer wants next.
import ./commands { Refusal }
import ./holdings { Span, any_touches }
import ./member { Member }
import ./pace { Pace, Percent }
import ./passage { Passage, Position }
import ./playback { Call, Playback }
import ./readiness { common_start, differ_only_in_viewers, has_confirmed_opening, time_to_tell }
import ./seat { Seat }
import ./audio

pub type Plan = nothing | waiting(Call) | paused(Call)

// `track` is the one that devices are being sent.
pub type Stage {
  pub readonly track: Size = 0,
  pub readonly playback: Playback? = none,
  pub readonly plan: Plan = :nothing,
  pub readonly next_number: Int = 1,
}
  claim if @playback is some(playback) {
    playback.call.passage.track == @track and playback.number < @next_number
  }

  // No hurry outlasts a pause.
  claim if @plan is :paused(call) { not call.is_hurried }

  // Only a review starts anything.
  claim every method except [review] {
    @playback?.call == old @playback?.call and @playback?.zero == old @playback?.zero
  }

pub fn Stage.new() -> Stage { Stage {} }

// Nothing more will start until the choreographer says so.
pub spec fn Stage.is_held(self, now: Duration) -> Bool {
  @plan is :paused(_) or (@plan is :nothing and @is_silent_by(now))
}

pub spec fn Stage.is_silent_by(self, time: Duration) -> Bool {
  playback = @playback else return true
  playback.stop is some(stop) and stop.time <= time
}

// If a call was waiting in silence, it has started just when those who are required allow.
pub spec fn Stage.starts_on_time(self, before: Stage, members: [Member], now: Duration) -> Bool {
  if before.is_silent_by(now) and before.plan is :waiting(call) {
    match common_start(members, call, now) {
      some(wait) => @starts_after(call, wait, now)
      none => @playback is none
    }
  }
}

pub spec fn Stage.starts_after(self, call: Call, wait: Duration, now: Duration) -> Bool {
  @playback is some(playback)
    and playback.call == call
    and playback.zero == now + wait - call.passage.time_to(call.opens)
}

// Someone is required, and each of them is known to have dropped out of this playback.
pub spec fn are_all_out(members: [Member], playback: Playback) -> Bool {
  (any member in members { member.is_required }) and every member in members {
    if member.is_required and member.device is some(device) { not device.seat.may_be_in(playback) }
  }
}

pub fn Stage.play(edit self, take call: Call, members: [Member], now: Duration) {
  claim @plan == :waiting(call) and @is_silent_by(now + time_to_tell(members))

  _ = @stop_music(members, now)
  @plan = :waiting(call)
}

pub fn Stage.pause(edit self, members: [Member], now: Duration) {
  claim @is_held(now) and @is_silent_by(now + time_to_tell(members))
  claim if old @plan is :waiting(call) | :paused(call) {
    @plan == :paused(Call { ..call, is_hurried: false })
  }

  claim if old @plan is :nothing
      and old @playback is some(playback)
      and not playback.is_over(now + time_to_tell(members)) {
    @plan is :paused(call) and playback.is_resumed_by(call, now + time_to_tell(members))
  }

  // A passage that will end before the pause falls is held too, or it could start again by itself.
  interrupted = @stop_music(members, now) else @playback?.resumption(now)
  var held = if @plan is :waiting(call) | :paused(call) { call } else { interrupted else return }
  held.is_hurried = false
  @plan = :paused(held)
}

pub fn Stage.resume(edit self, speed: Percent?, is_hurried: Bool) fails Refusal {
  claim if old @plan is :paused(call) {
    succeeds
      and @plan is :waiting(next)
      and next.resumes(call, speed)
      and next.is_hurried == is_hurried
  } else {
    fails and self == old self
  }

  :paused(call) = @plan else fail :nothing_paused
  pace = if speed is some(it) { Pace { speed: it } } else { call.passage.pace }
  @plan = :waiting(Call { ..call, passage: call.passage.at_pace(pace), is_hurried })
}

// Stops everyone together, as soon as those who are required can all have heard. Returns the call
// that would pick it up again.
fn Stage.stop_music(edit self, members: [Member], now: Duration) -> Call? {
  claim @playback?.stop == old @playback?.stop
    or @playback?.stop?.time == now + time_to_tell(members)

  edit playback = @playback else return none
  time = now + time_to_tell(members)
  interrupted = playback.resumption(time)
  playback.stop_by(time)
  interrupted
}

// There's no point in playing on once every required dancer has dropped out. So this stops the
// music, to start again from the same phrase when they're ready.
pub fn Stage.hold_if_deserted(edit self, members: [Member], now: Duration) {
  claim if (old self).is_held(now) { self == old self }
  claim if old @playback is some(playback)
      and not playback.is_over(now)
      and old @plan is :nothing
      and are_all_out(members, playback) {
    @is_silent_by(now + time_to_tell(members))
      and @plan is :waiting(call)
      and playback.is_resumed_by(call, now)
  } else {
    self == old self
  }

  playback = @playback else return
  if @plan is not :nothing or not is_deserted(playback, members) { return }
  @play(playback.resumption(now) else return, members, now)
}

fn is_deserted(playback: Playback, members: [Member]) -> Bool {
  members.any(member => member.is_required)
    and not members.any(
      member => member.is_required and member.device?.seat.may_be_in(playback) == true
    )
}

// Whatever state the viewers' devices are in, the music is held, or not, in just the same way.
//
// Nothing calls this: it's here for its claim. It can't be a `proof fn`, as its sibling
// viewers_never_move_the_start is, because a claim can't call a method that edits the stage.
pub fn viewers_never_stop_the_music(
  stage: Stage,
  members: [Member],
  others: [Member],
  now: Duration,
) -> Bool {
  claim if differ_only_in_viewers(members, others) { result }

  var ours = copy stage, theirs = copy stage
  ours.hold_if_deserted(members, now)
  theirs.hold_if_deserted(others, now)
  ours == theirs
}

// Clears a playback that has ended, and announces the next unless someone required holds it up.
pub fn Stage.review(edit self, members: [Member], now: Duration) {
  // A playback is left as it was, or else it's the call that was waiting and everyone required has
  // confirmed its opening.
  claim if @playback is some(playback) and @playback != old @playback {
    old @plan == :waiting(playback.call) and every member in members {
      if member.is_required {
        has_confirmed_opening(member, playback.call.passage, playback.call.opens)
      }
    }
  }

  // No two playbacks have the same number.
  claim @next_number >= old @next_number
  claim if @playback is some(playback) and (old self).is_silent_by(now) {
    playback.number == old @next_number
  }

  // A call doesn't wait any longer than it has to.
  claim @starts_on_time(old self, members, now)

  // It neither ends a pause nor cuts the music short.
  claim if (old self).is_held(now) { @is_held(now) and @plan == old @plan }
  claim if not (old self).is_silent_by(now) { self == old self }

  if @playback is some(playback) and not playback.is_over(now) { return }
  @playback = none
  :waiting(call) | :paused(call) = @plan else return
  @track = call.passage.track
  if @plan is :paused(_) { return }
  @playback = Playback.announce(@next_number, call, members, now) else return
  @next_number += 1
  @plan = :nothing
}

// A device in this seat has yet to play some of this piece, in the passage at hand.
pub spec fn Stage.needs(self, seat: Seat, piece: Int, now: Duration) -> Bool {
  if @plan is :waiting(call) | :paused(call) and call.passage.track == @track {
    return call.passage.will_play(piece, call.opens)
  }

  playback = @playback else return false
  playback.call.passage.will_play(
    piece,
    seat.next_position(playback, now) else playback.position_at(now),
  )
}

// Returns the frames that a device needs for the passage at hand, with the most urgent first.
pub fn Stage.needed(self, seat: Seat, now: Duration) -> List<Span> {
  claim every piece: audio.Piece { any_touches(result, piece) == @needs(seat, piece, now) }

  (passage, next) = @up_next(seat, now) else return []
  passage.lap_from(next)
}

// Returns the passage at hand, and the first position of it that a device in this seat could play.
pub fn Stage.up_next(self, seat: Seat, now: Duration) -> (read Passage, Position)? {
  if @plan is :waiting(call) | :paused(call) and call.passage.track == @track {
    return (call.passage, call.opens)
  }

  playback = try @playback
  (playback.call.passage, seat.next_position(playback, now) else playback.position_at(now))
}

// A dancer who was hurried in can run out so late that the forecast, which is cautious, finds her
// no phrase. She can't catch what's playing, but may still get the last phrase in time. So this
// returns its frames, to be sent ahead of the others that she needs.
pub fn Stage.last_chance(self, seat: Seat, now: Duration) -> List<Span> {
  claim every piece: audio.Piece {
    if any_touches(result, piece) { @needs(seat, piece, now) }
  }

  claim result.is_empty() or @playback?.call.is_hurried == true

  playback = @playback else return []
  if not playback.call.is_hurried or seat is not :out or @plan is not :nothing { return [] }
  playback.call.passage.lap_from(playback.last_phrase_after(now) else return [])
}
