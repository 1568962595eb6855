// Who is ready for a passage, and when everyone can start it.
import ./device { Device }
import ./forecast { can_play_for, has_all_of, has_opening, head_start }
import ./member { Member }
import ./passage { Passage, Position }
import ./playback { Call }

// The least warning of a start, which lets its cue be sent about ten times.
pub const count_in = 1s

// The least warning of any other change, which lets its cue be sent about four times.
pub const short_notice = 400ms

// A speed is only a guess about the future, so nothing is announced on a longer head start.
pub const max_head_start = 5s

// `wait` is the soonest that they could start. `head_start` is none if nothing is getting through.
pub type Readiness =
  | ready(wait: Duration)
  | absent
  | silent
  | setting_clock
  | full_speed_only
  | lacks_opening(head_start: Duration?)
  | too_slow(head_start: Duration?)

pub spec fn has_confirmed_opening(member: Member, passage: Passage, start: Int) -> Bool {
  member.device is some(device) and can_play_for(device.holdings, passage, start, 4s)
}

pub fn readiness_of(
  device: Device?,
  passage: Passage,
  start: Position,
  now: Duration,
) -> Readiness {
  claim never panics
  claim terminates

  claim if result is :ready(wait) {
    device is some(it)
      and it.can_follow(passage.pace)
      and can_play_for(it.holdings, passage, start, 4s)
      and head_start(it.holdings, it.flow.speed, passage, start) is some(needed)
      and needed <= 5s
      and wait == max(needed, 1s + it.clock.round_trip * 2)
  }

  // A device that's answering, has the whole passage and can play it at its pace never holds
  // anything up.
  claim if device is some(it)
      and not it.clock.is_silent(now)
      and it.clock.estimate() is not none
      and it.can_follow(passage.pace)
      and has_all_of(it.holdings, passage) {
    result is :ready(_)
  }

  present = device else return :absent
  Device { clock, holdings, flow, .. } = present
  if clock.is_silent(now) { return :silent }
  if clock.estimate() is none { return :setting_clock }
  if not present.can_follow(passage.pace) { return :full_speed_only }
  needed = head_start(holdings, flow.speed, passage, start)
  if not has_opening(holdings, passage, start) { return :lacks_opening(needed) }
  if needed is some(wait) and wait <= max_head_start {
    :ready(max(wait, count_in_for(present)))
  } else {
    :too_slow(needed)
  }
}

fn count_in_for(device: Device) -> Duration { count_in + device.clock.round_trip * 2 }

// Returns how long a call waits for a required member's device, or none if that holds it up. Even a
// hurried call waits for the opening.
pub fn wait_for(device: Device?, call: Call, now: Duration) -> Duration? {
  // A call that isn't hurried waits until the device is ready, and gives it all of its head start.
  claim if not call.is_hurried {
    match readiness_of(device, call.passage, call.opens, now) {
      :ready(wait) => result == wait
      else => result is none
    }
  }

  // A connection's speed has no part in a hurried one.
  claim if call.is_hurried {
    if device is some(it)
        and not it.clock.is_silent(now)
        and it.clock.estimate() is not none
        and it.can_follow(call.passage.pace)
        and can_play_for(it.holdings, call.passage, call.opens, 4s) {
      result == 1s + it.clock.round_trip * 2
    } else {
      result is none
    }
  }

  match readiness_of(device, call.passage, call.opens, now) {
    :ready(_) | :too_slow(_) if call.is_hurried => count_in_for(try device)
    :ready(wait) => wait
    else => none
  }
}

// Returns how long from now everyone can start, or none if a required member holds it up.
pub fn common_start(members: [Member], call: Call, now: Duration) -> Duration? {
  claim if result is some(wait) { count_in <= wait <= 7s }

  // Nobody who is required is left behind.
  claim if result is some(wait) {
    every member in members {
      if member.is_required {
        has_confirmed_opening(member, call.passage, call.opens)
          and wait_for(member.device, call, now) is some(theirs)
          and theirs <= wait
      }
    }
  }

  // Only someone who is required holds up the start, or makes it later than the count-in.
  claim if result is some(wait) {
    wait == count_in or any member in members {
      member.is_required and wait_for(member.device, call, now) == wait
    }
  } else {
    any member in members {
      member.is_required and wait_for(member.device, call, now) is none
    }
  }

  var longest = count_in
  for member in members {
    if not member.is_required { continue }
    longest = max(longest, try wait_for(member.device, call, now))
  }

  longest
}

// Whenever a call could start, the same call could start as soon if it were hurried.
pub proof fn hurrying_never_delays_a_start(members: [Member], call: Call, now: Duration) {
  claim if common_start(members, call, now) is some(wait) {
    common_start(members, Call { ..call, is_hurried: true }, now) is some(hurried)
      and hurried <= wait
  }
}

pub spec fn differ_only_in_viewers(members: [Member], others: [Member]) -> Bool {
  members.size == others.size and every i in 0..members.size {
    identical(members[i], others[i]) or (members[i].role is :viewer and others[i].role is :viewer)
  }
}

// Whatever state the viewers' devices are in, the start is the same.
pub proof fn viewers_never_move_the_start(
  members: [Member],
  others: [Member],
  call: Call,
  now: Duration,
) {
  require differ_only_in_viewers(members, others)

  claim common_start(members, call, now) == common_start(others, call, now)
}

// Returns how long it takes for a change to reach every required member's device.
pub fn time_to_tell(members: [Member]) -> Duration {
  claim short_notice <= result <= 3.4s
  claim every member in members {
    if member.is_required and member.device is some(device) {
      result >= short_notice + device.clock.round_trip
    }
  }

  claim result == short_notice or any member in members {
    member.is_required
      and member.device is some(device)
      and result == short_notice + device.clock.round_trip
  }

  var longest = short_notice
  for member in members {
    if member.is_required and member.device is some(device) {
      longest = max(longest, short_notice + device.clock.round_trip)
    }
  }

  longest
}
