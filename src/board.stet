// What the choreographer sees: how everyone is doing, and who is holding things up.
import ./device { Device }
import ./member { Member }
import ./passage { Passage, Position }
import ./playback { Call, Playback }
import ./readiness { readiness_of, wait_for }
import ./stage { Stage }
import ./track { Track }

// This many rows always fit in a datagram.
const rows_per_page = 4

pub type Activity = idle | waiting | paused | playing

pub type Status =
  | absent
  | silent
  | setting_clock
  | connected
  | full_speed_only
  | lacks_opening
  | too_slow
  | ready
  | playing
  | rejoining
  | sitting_out

pub data Row {
  name: Text,
  required: Bool,
  status: Status,
  holding_up: Bool = false,
  percent: Int? = none,
  wait_ms: Int? = none,
  eight: Int? = none,
  round_trip_ms: Int? = none,
  clock_error_ms: Int? = none,
}

pub data Page { stamp: Int, activity: Activity, page: Int, pages: Int, rows: List<Row> }

// `track` is the stage's.
pub fn pages(stage: Stage, members: [Member], track: Track, now: Duration) -> List<Page> {
  (activity, rows) = match (stage.playback, stage.plan) {
    (some(playback), _) =>
      (Activity.playing, members.map(each => playing_row(each, playback, track, now)))
    (none, :waiting(call)) => (Activity.waiting, members.map(each => waiting_row(each, call, now)))
    (none, :paused(call)) => (Activity.paused, members.map(each => waiting_row(each, call, now)))
    (none, :nothing) => (Activity.idle, members.map(each => connection_row(each, now)))
  }

  groups = rows.chunks(rows_per_page).list()
  List.filled_by(groups.size, at => {
    Page { stamp: now.micros(), activity, page: at + 1, pages: groups.size, rows: copy groups[at] }
  })
}

fn connection_row(member: Member, now: Duration) -> Row {
  var row = Row { name: member.name, required: member.is_required, status: :absent }
  clock = member.device?.clock else return row
  row.status = if clock.is_silent(now) { :silent } else { :setting_clock }
  estimate = clock.estimate() else return row
  if row.status is not :silent { row.status = :connected }
  row.round_trip_ms = clock.round_trip.ms()
  row.clock_error_ms = estimate.error.round_up(1ms).ms()
  row
}

fn waiting_row(member: Member, call: Call, now: Duration) -> Row {
  // It points at just those whom the start is waiting for.
  claim result.name == member.name
  claim result.holding_up == (member.is_required and wait_for(member.device, call, now) is none)
  claim if result.status is :full_speed_only { result.wait_ms is none and result.eight is none }

  var row = connection_row(member, now)
  row.percent = member.device.map(device => percent_held(device, call.passage))
  match readiness_of(member.device, call.passage, call.opens, now) {
    :absent | :silent | :setting_clock => {}
    :full_speed_only => row.status = :full_speed_only
    :ready(_) => row.status = :ready
    :lacks_opening(head_start) => {
      row.status = :lacks_opening
      row.wait_ms = head_start?.ms()
    }
    :too_slow(head_start) => {
      row.status = :too_slow
      row.wait_ms = head_start?.ms()
    }
  }

  row.holding_up = member.is_required and wait_for(member.device, call, now) is none
  row
}

fn playing_row(member: Member, playback: Playback, track: Track, now: Duration) -> Row {
  // It shows as playing just those who are answering, and have been told to enter by this point.
  claim (result.status is :playing)
    == (connection_row(member, now).status is :connected
      and member.device?.can_follow(playback.call.passage.pace) == true
      and member.device?.seat.entry_in(playback) is some(enter)
      and enter <= playback.position_at(now))
  claim if result.status is :full_speed_only { result.wait_ms is none and result.eight is none }

  var row = connection_row(member, now)
  device = member.device else return row
  passage = playback.call.passage
  row.percent = percent_held(device, passage)
  if row.status is not :connected { return row }
  if not device.can_follow(passage.pace) { return Row { ..row, status: :full_speed_only } }

  expected = device.seat.next_position(playback, now) else provisional_entry(device, playback, now)
  next = expected else return Row { ..row, status: :sitting_out }
  if device.seat.is_in(playback) and next == playback.position_at(now) {
    return Row { ..row, status: :playing }
  }

  Row {
    ..row,
    status: :rejoining,
    wait_ms: (playback.time_of(next) - now).ms(),
    eight: track.grid.eight_at(passage.frame_at(next)),
  }
}

// A device that's waiting its turn for the uplink can't be measured yet, so it isn't written off.
// Until then it's shown at the last phrase, which has no effect on what it's sent.
fn provisional_entry(device: Device, playback: Playback, now: Duration) -> Position? {
  if device.flow.is_crowded_out { playback.last_phrase_after(now) } else { none }
}

fn percent_held(device: Device, passage: Passage) -> Int {
  device.holdings.percent_of(passage.span())
}
