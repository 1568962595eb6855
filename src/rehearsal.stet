// The state of a rehearsal. It takes requests and the time, and returns what to send.
part rehearsal_rules

import json
import ./board
import ./clock_sync { DeviceClock }
import ./commands { Action, Refusal }
import ./device { Device }
import ./forecast { has_all_of }
import ./holdings { Holdings }
import ./member { Member }
import ./messages { Answer, Command, Cue, Echo, Join, Notice, Parcel, PlayCue, Playing, Request }
import ./passage { Position }
import ./playback { Call, Playback }
import ./readiness { has_confirmed_opening }
import ./roster { Person, Role }
import ./seat { Seat, can_open, is_soon, is_uptime, may_enter, next_seat, seat_on_return }
import ./stage { Stage, are_all_out }
import ./track { Track }
import ./uplink { Demand, Megabits, Uplink }

// How often `tick` should be called.
pub const tick_interval = 10ms

const cue_interval = 100ms
const board_interval = 500ms

// Members are named by their positions in the roster.
pub type Rehearsal {
  tracks: List<Track>,
  members: List<Member>,
  uplink: Uplink,
  stage: Stage = Stage(),
  next_cue: Duration = 0s,
  next_board: Duration = 0s,
} where tracks.size > 0
  claim every member in @members {
    if member.device is some(device) { is_current(device, @stage) }
  }

pub type Payload = notice(Notice) | piece(Parcel)
pub data Outgoing { member: Size, payload: Payload }

pub fn Rehearsal.new(people: [Person], take tracks: List<Track>, capacity: Megabits) -> Rehearsal {
  require tracks.size > 0
  claim result.uplink.capacity == capacity

  Rehearsal { tracks, members: people.map(person => Member(person)), uplink: Uplink(capacity) }
}

// A rehearsal never learns anyone's key, so no cue, refusal or board can give one away.
pub proof fn keys_are_left_at_the_door(
  people: [Person],
  others: [Person],
  tracks: List<Track>,
  capacity: Megabits,
) {
  require tracks.size > 0, people.size == others.size
  require every at, person in people {
    person.name == others[at].name and person.role == others[at].role
  }

  claim identical(Rehearsal(people, tracks, capacity), Rehearsal(others, tracks, capacity))
}

fn Rehearsal.member(self, at: Size) -> edit Member {
  @members.get(at) else panic("the door lets in only those on the roster")
}

// The track that devices are being sent, and that their holdings are of.
fn Rehearsal.track(self) -> read Track { track_at(@tracks, @stage.track) }

fn track_at(tracks: [Track], at: Size) -> read Track {
  tracks.get(at) else panic("a passage is of one of the tracks")
}

fn Rehearsal.no_holdings(self) -> Holdings { Holdings(@stage.track, @track().audio.piece_count()) }

// A device that has been replaced is kept out for as long as another of the member's is remembered.
pub fn Rehearsal.keeps_out(self, member: Size, join: Join) -> Bool {
  // Nobody is locked out. Her current device gets in, as does any that isn't on record as replaced,
  // and any at all if she has none. No other does.
  claim @members.get(member) is some(her)
    and (not result)
      == (her.device is none
        or join.instance == her.device?.instance
        or every other in her.succession.replaced { join.instance != other })

  Member { device, succession, .. } = @member(member)
  device is some(it) and it.instance != join.instance and succession.was_replaced(join.instance)
}

// The answer to a join that's kept out. It's a cue with no `play`, so that it silences even a
// device that has never heard of `replaced`.
pub fn Rehearsal.dismissal(self, now: Duration) -> Payload {
  claim result is :notice(:cue(cue)) and cue.replaced == true and cue.play is none

  (stamp, track) = (now.micros(), @track().format())
  :notice(:cue(Cue { stamp, offset: none, track, play: none, answer: none, replaced: true }))
}

// Begins a session. The device that the member had carries on, and any other starts from nothing.
pub fn Rehearsal.connect(edit self, member: Size, join: Join, now: Duration) {
  // It changes neither what plays nor anything about anyone else.
  claim @stage == old @stage
    and @members.size == old @members.size
    and every at in 0..@members.size { at == member or identical(@members[at], (old @members)[at]) }

  claim @members[member].role == (old @members)[member].role
    and @members[member].is_required == (old @members)[member].is_required

  // Another device is credited with no clock, no seat and none of the track.
  claim if join.instance is none or join.instance != (old @members)[member].device?.instance {
    @members[member].device is some(it)
      and it.clock == DeviceClock(now)
      and it.seat is :out
      and every frame in 0..@track().whole().to { not it.holdings.has_frame(frame) }
  }

  // The same device keeps its clock, its last command and its pieces. It gains those that it lists
  // only if they're for what's playing now.
  claim if (old self).returning(member, join) is some(was) {
    @members[member].device is some(it)
      and it.clock == was.clock
      and it.answer == was.answer
      and it.holdings.adds_to(was.holdings, believed(join, was, @stage)?.runs else [])
  }

  // If it has played on, has the passage and can follow its pace, it keeps its entry.
  claim if (old self).returning(member, join) is some(was)
      and believed(join, was, @stage) is some(playing)
      and @stage.playback is some(current)
      and current.call.passage.is_phrase_start(playing.enter)
      and @members[member].device is some(it)
      and it.can_follow(current.call.passage.pace)
      and has_all_of(it.holdings, current.call.passage) {
    it.seat.entry_in(current) == playing.enter
  }

  // Any entry is at a phrase whose opening it has, and is either the one that it gave or soon.
  claim if @stage.playback is some(current)
      and @members[member].device is some(it)
      and it.clock.estimate() is not none
      and it.seat.entry_in(current) is some(enter) {
    may_enter(it.holdings, current.call.passage, enter)
      and (join.playing?.enter == enter or is_soon(enter, it, current, now))
  }

  // If it was in and has the passage, it's still in though it missed the start, unless it now says
  // that it can't change speed.
  claim if (old self).returning(member, join) is some(was)
      and believed(join, was, @stage) is none
      and @stage.playback is some(current)
      and was.seat.is_in(current)
      and has_all_of(was.holdings, current.call.passage) {
    @members[member].device is some(it)
      and it.seat.is_in(current) == it.can_follow(current.call.passage.pace)
  }

  claim @members[member].device is some(it)
    and it.instance == join.instance
    and it.changes_speed == (join.speeds == true)
    and it.last_contact == now

  // Only another device's getting in puts one on record as replaced.
  claim if (old self).returning(member, join) is none {
    was = (old @members)[member]
    @members[member].succession.follows(was.succession, join.instance, was.device?.instance)
  } else {
    @members[member].succession == (old @members)[member].succession
  }

  playback = @stage.playback
  if join.instance is not none
      and edit @member(member).device is some(device)
      and device.instance == join.instance {
    welcome_back(edit device, join, playback, now)
  } else {
    var device = Device(@no_holdings(), now, join.instance)
    device.changes_speed = join.speeds == true
    @member(member).change_device(device)
  }
}

fn welcome_back(edit device: Device, join: Join, current: Playback?, now: Duration) {
  claim device.clock == old device.clock and device.answer == old device.answer

  device.reconnect(now)
  device.changes_speed = join.speeds == true
  playback = current else return
  can_follow = device.can_follow(playback.call.passage.pace)
  if not can_follow { device.seat = :out }

  // Until it has echoed, its `number` may be from before the server restarted.
  if device.clock.estimate() is none { return }
  var followed: Position? = none
  if join.playing is some(Playing { number, enter, runs }) and number == playback.number {
    device.confirm(runs)
    followed = enter
  }

  if can_follow {
    device.seat = seat_on_return(device, playback, followed, now)
  }
}

pub fn Rehearsal.is_empty(self) -> Bool { @members.all(member => member.device is none) }

pub fn Rehearsal.receive(edit self, member: Size, request: Request, now: Duration) {
  // Only a choreographer changes what plays, or who is waited for.
  claim if (old @members).get(member)?.role != :choreographer {
    @stage == old @stage and @members.size == old @members.size and every at in 0..@members.size {
      @members[at].is_required == (old @members)[at].is_required
    }
  }

  // Who is required changes just as a new command says, unless its answer refuses it.
  claim @members.size == old @members.size and every at, was in old @members {
    @members[at].is_required
      == if request is :command(command)
          and (old @members).get(member)?.device is some(sender)
          and not is_stale(request, sender)
          and @members[member].device?.answer?.refusal is none {
            is_required_after(command, old @members, at)
          } else {
            was.is_required
          }
  }

  // No request touches anyone else's device, or anyone's seat.
  claim @members.size == old @members.size and every at in 0..@members.size {
    (was, it) = ((old @members)[at].device, @members[at].device)
    if at == member {
      it?.seat == was?.seat
        and it?.instance == was?.instance
        and it?.changes_speed == was?.changes_speed
    } else {
      identical(it, was)
    }
  }

  claim @members.size == old @members.size
    and every at, was in old @members { @members[at].succession == was.succession }

  // Its sender gains just the pieces that it lists, and only if they're of the track that it names.
  claim if (old @members).get(member)?.device is some(was) {
    @members[member].device is some(it)
      and if request is :have(have) and have.track == @tracks.get(was.holdings.track)?.id {
        it.holdings.adds_to(was.holdings, have.runs)
      } else {
        identical(it.holdings, was.holdings)
      }
  }

  // A join, an echo or a command that's heard again, or after a later one, changes nothing.
  claim if (old @members).get(member)?.device is some(was) and is_stale(request, was) {
    identical(self, old self)
  }

  // Only an answer to a cue of the last three seconds shows that a device is there, or how far off.
  claim if (old @members).get(member)?.device is some(was)
      and @members[member].device?.clock != was.clock {
    request is :echo(echo) and now - 1us * echo.stamp <= 3s
  }

  // An echo that's believed rules out just the offsets that don't fit its times.
  claim if request is :echo(echo)
      and (old @members).get(member)?.device is some(was)
      and @members[member].device is some(it)
      and it.clock != was.clock {
    every offset: Duration {
      if fits(offset, echo, now) {
        it.clock.allows(offset, now) or not was.clock.allows(offset, now)
      } else {
        not it.clock.allows(offset, now)
      }
    }
  }

  // A new command is answered, and is followed unless the answer refuses it.
  claim if (old @members).get(member)?.device is some(was)
      and request is :command(command)
      and not is_stale(request, was) {
    @members[member].device?.answer is some(answer)
      and answer.number == command.number
      and if answer.refusal is none {
        has_followed(command, old @stage, @stage, @tracks, now)
      } else {
        @stage == old @stage
      }
  }

  claim if request is not :command(_) { @stage == old @stage }

  // Each echo that's believed starts the time again for which a device is remembered.
  claim if (old @members).get(member)?.device is some(was) and @members[member].device is some(it) {
    it.last_contact == if it.clock == was.clock { was.last_contact } else { now }
  }

  if request is :have(have) and have.track != @track().id { return }
  edit device = @member(member).device else return
  match request {
    :join(_) => {}
    :echo(echo) => device.hear_echo(echo, now)
    :have(have) => device.confirm(have.runs)
    :command(command) => if device.is_new(command) { @answer(member, command, now) }
  }
}

fn Rehearsal.answer(edit self, member: Size, command: Command, now: Duration) {
  var refusal: Refusal? = none
  @obey(@member(member).role, command, now) catch reason { refusal = reason }
  if edit @member(member).device is some(device) {
    device.answer = Answer { number: command.number, refusal }
  }
}

fn Rehearsal.obey(edit self, role: Role, command: Command, now: Duration) fails Refusal {
  claim if succeeds {
    has_followed(command, old @stage, @stage, @tracks, now)
  } else {
    @stage == old @stage
  }

  claim @members.size == old @members.size and every at, was in old @members {
    @members[at].is_required
      == if succeeds { is_required_after(command, old @members, at) } else { was.is_required }
  }

  // Her pause is never refused, and nor is a call of counts that the track has.
  claim if role is :choreographer and action_of(command) is some(action) {
    if action is :pause or (action is :play(play) and play.call(@tracks) returns _) { succeeds }
  }

  if role is not :choreographer { fail :not_allowed }
  match action_of(command) else fail :invalid {
    :play(play) => @stage.play(play.call(@tracks), @members, now)
    :pause => @stage.pause(@members, now)
    :resume(resume) => @stage.resume(resume.speed, resume.hurry)
    :wait_for(who) => @set_required(who.name, true)
    :excuse(who) => @set_required(who.name, false)
  }
}

fn action_of(command: Command) -> Action? {
  json.decode_strict<Action>(command.action.text()) catch _ { return none }
}

fn Rehearsal.set_required(edit self, name: Str, is_required: Bool) fails Refusal {
  edit member = @members.first_where(member => member.name == name) else fail :no_such_person
  member.set_required(is_required)
}

pub fn Rehearsal.tick(edit self, now: Duration) -> List<Outgoing> {
  claim every outgoing in result { is_right(outgoing, @members, @stage, @tracks, now) }

  // A hundred ticks like this one would carry no more music than `--uplink` allows in a second.
  claim @uplink.capacity == old @uplink.capacity
  claim 100 * 8 * result.sum(outgoing => music_bytes(outgoing)) <= 1_000_000 * @uplink.capacity

  // A device that can't change speed is never told to enter a `play` that has a speed or a build.
  claim every outgoing in result {
    if outgoing.payload is :notice(:cue(cue))
        and cue.play is some(play)
        and play.enter is not none
        and (play.speed is not none or play.build is not none) {
      @members.get(outgoing.member)?.device?.changes_speed == true
    }
  }

  // Every device is sent a cue, ten times a second.
  claim if now >= old @next_cue {
    @next_cue == now + 100ms and cues_everyone(result, @members)
  } else {
    @next_cue == old @next_cue
  }

  claim if now >= old @next_cue {
    may_become(old @stage, @stage, @members, now)
  } else {
    @stage == old @stage
  }

  // Nobody else delays dancers who are answering and have the passage, or just its opening if it's
  // hurried. It starts at the next cue, with a count-in that only their own round trips lengthen.
  claim if now >= old @next_cue
      and (old @stage).is_silent_by(now)
      and old @stage.plan is :waiting(call)
      and every member in old @members { not member.is_required or is_all_set(member, call, now) } {
    @stage.starts_after(call, 1s, now) or any member in old @members {
      member.is_required
        and member.device is some(device)
        and @stage.starts_after(call, 1s + device.clock.round_trip * 2, now)
    }
  }

  // The music goes on as long as one required dancer is in, has it, and has been heard from in the
  // last 30 seconds.
  claim if old @stage.playback is some(playback)
      and not playback.is_over(now)
      and any member in old @members { member.is_required and can_play_on(member, playback, now) } {
    @stage == old @stage
  }

  claim @members.size == old @members.size and every at, member in @members {
    carries_on(member, (old @members)[at], @stage, @tracks, now)
  }

  @settle(now)
  var outgoing = List<Outgoing>()
  if now >= @next_cue {
    @next_cue = now + cue_interval
    @review(now)
    outgoing.append(@cues(now))
    if now >= @next_board {
      @next_board = now + board_interval
      outgoing.append(@boards(now))
    }
  }

  outgoing.append(@pieces(now))
  outgoing
}

fn Rehearsal.settle(edit self, now: Duration) {
  claim @members.size == old @members.size and every at, member in @members {
    before = (old @members)[at]
    if before.device is some(was) and is_remembered(was, now) {
      member.differs_only_in_flow(before)
    } else {
      member.device is none
        and member.role == before.role
        and member.is_required == before.is_required
        and member.succession == before.succession
    }
  }

  for edit member in @members {
    edit device = member.device else continue
    device.settle(now)
    if device.is_gone(now) { member.device = none }
  }
}

fn Rehearsal.review(edit self, now: Duration) {
  claim may_become(old @stage, @stage, @members, now)
  claim @stage.starts_on_time(old @stage, old @members, now)
  claim @members.size == old @members.size
    and every at, member in @members { follows(member, (old @members)[at], @stage, @tracks) }

  @stage.review(@members, now)
  all_follow_stage(edit @members, @stage, @tracks, now)
  @stage.hold_if_deserted(@members, now)
}

fn all_follow_stage(edit members: [Member], stage: Stage, tracks: [Track], now: Duration) {
  proved require every member in members {
    if member.device is some(device) { has_valid_seat(device, stage) }
  }

  // Everyone who was waited for gets a seat here, so a new playback isn't taken to be deserted.
  claim every at, member in members {
    follows(member, (old members)[at], stage, tracks)
      and opens_if_ready(member, (old members)[at], stage, now)
  }

  for edit member in members { follow_stage(edit member, stage, tracks, now) }
}

fn follow_stage(edit member: Member, stage: Stage, tracks: [Track], now: Duration) {
  proved require if member.device is some(device) { has_valid_seat(device, stage) }
  claim follows(member, old member, stage, tracks)
  claim opens_if_ready(member, old member, stage, now)

  // What was sent of one track doesn't count as sent of another, where it could hide running out.
  claim if old member.device is some(was) and member.device is some(it) {
    every piece: Int {
      it.flow.has_sent(piece) == (was.flow.has_sent(piece) and was.holdings.track == stage.track)
    }
  }

  edit device = member.device else return
  if device.holdings.track != stage.track {
    last = track_at(tracks, device.holdings.track).audio
    next = track_at(tracks, stage.track).audio
    device.change_track(Holdings(stage.track, next.piece_count()), last.channels, next.channels)
  }

  if stage.playback is some(playback) {
    device.seat = next_seat(device, member.is_required, playback, now)
  }
}

fn Rehearsal.cues(self, now: Duration) -> List<Outgoing> {
  claim every outgoing in result { is_right(outgoing, @members, @stage, @tracks, now) }
  claim every outgoing in result { outgoing.payload is :notice(_) }
  claim cues_everyone(result, @members)

  var cues = List<Outgoing>()
  for at, member in @members {
    device = member.device else continue
    cue = Cue {
      stamp: now.micros(),
      offset: device.clock.estimate()?.offset.micros(),
      track: @track().format(),
      play: @stage.playback.map(playback => playback.cue(device.seat.entry_in(playback))),
      answer: device.answer,
    }

    cues.push(Outgoing { member: at, payload: :notice(:cue(cue)) })
  }

  cues
}

fn Rehearsal.boards(self, now: Duration) -> List<Outgoing> {
  claim every outgoing in result { is_right(outgoing, @members, @stage, @tracks, now) }
  claim every outgoing in result { outgoing.payload is :notice(_) }

  pages = board.pages(@stage, @members, @track(), now)
  var boards = List<Outgoing>()
  for at, member in @members {
    if member.role is not :choreographer or member.device is none { continue }
    for page in pages {
      boards.push(Outgoing { member: at, payload: :notice(:board(page)) })
    }
  }

  boards
}

fn Rehearsal.pieces(edit self, now: Duration) -> List<Outgoing> {
  claim every outgoing in result { is_right(outgoing, @members, @stage, @tracks, now) }
  claim @members.size == old @members.size
    and every at, member in @members { member.differs_only_in_flow((old @members)[at]) }

  claim @uplink.capacity == old @uplink.capacity
  claim result.sum(outgoing => music_bytes(outgoing)) <= 1024 * @uplink.capacity by {
    prove if @track().audio.channels == 1 {
      every outgoing in result { music_bytes(outgoing) <= 512 }
    }

    prove every outgoing in result { music_bytes(outgoing) <= 1024 }
  }

  (whole_track, channels) = (@track().whole(), @track().audio.channels)
  demand = Demand { stage: @stage, whole_track, channels, now }
  @uplink.share(edit @members, demand).map(delivery => {
    Outgoing { member: delivery.member, payload: :piece(@track().parcel(delivery.piece)) }
  })
}
