// What a device's echoes, confirmations and commands do to a rehearsal.
part of rehearsal

pub fn Rehearsal.receive(edit self, member: Size, request: Request, now: Duration) {
  // Only a choreographer changes what plays, or who is waited for.
  claim if (old @members).get(member)?.role != :choreographer {
    @stage == old @stage and @members.size == old @members.size and every at in 0..@members.size {
      @members[at].is_required == (old @members)[at].is_required
    }
  }

  // Who is required changes just as a new command says, unless its answer refuses it.
  claim @members.size == old @members.size and every at, was in old @members {
    @members[at].is_required
      == if request is :command(command)
          and (old @members).get(member)?.device is some(sender)
          and not is_stale(request, sender)
          and @members[member].device?.answer?.refusal is none {
            is_required_after(command, old @members, at)
          } else {
            was.is_required
          }
  }

  // No request touches anyone else's device, or anyone's seat.
  claim @members.size == old @members.size and every at in 0..@members.size {
    (was, it) = ((old @members)[at].device, @members[at].device)
    if at == member {
      it?.seat == was?.seat
        and it?.instance == was?.instance
        and it?.changes_speed == was?.changes_speed
    } else {
      identical(it, was)
    }
  }

  claim @members.size == old @members.size
    and every at, was in old @members { @members[at].succession == was.succession }

  // Its sender gains just the pieces that it lists, and only if they're of the track that it names.
  claim if (old @members).get(member)?.device is some(was) {
    @members[member].device is some(it)
      and if request is :have(have) and have.track == @tracks.get(was.holdings.track)?.id {
        it.holdings.adds_to(was.holdings, have.runs)
      } else {
        identical(it.holdings, was.holdings)
      }
  }

  // A join, an echo or a command that's heard again, or after a later one, changes nothing.
  claim if (old @members).get(member)?.device is some(was) and is_stale(request, was) {
    identical(self, old self)
  }

  // Only an answer to a cue of the last three seconds shows that a device is there, or how far off.
  claim if (old @members).get(member)?.device is some(was)
      and @members[member].device?.clock != was.clock {
    request is :echo(echo) and now - 1us * echo.stamp <= 3s
  }

  // An echo that's believed rules out just the offsets that don't fit its times.
  claim if request is :echo(echo)
      and (old @members).get(member)?.device is some(was)
      and @members[member].device is some(it)
      and it.clock != was.clock {
    every offset: Duration {
      if fits(offset, echo, now) {
        it.clock.allows(offset, now) or not was.clock.allows(offset, now)
      } else {
        not it.clock.allows(offset, now)
      }
    }
  }

  // A new command is answered, and is followed unless the answer refuses it.
  claim if (old @members).get(member)?.device is some(was)
      and request is :command(command)
      and not is_stale(request, was) {
    @members[member].device?.answer is some(answer)
      and answer.number == command.number
      and if answer.refusal is none {
        has_followed(command, old @stage, @stage, @tracks, now)
      } else {
        @stage == old @stage
      }
  }

  claim if request is not :command(_) { @stage == old @stage }

  // Each echo that's believed starts the time again for which a device is remembered.
  claim if (old @members).get(member)?.device is some(was) and @members[member].device is some(it) {
    it.last_contact == if it.clock == was.clock { was.last_contact } else { now }
  }

  if request is :have(have) and have.track != @track().id { return }
  edit device = @member(member).device else return
  match request {
    :join(_) => {}
    :echo(echo) => device.hear_echo(echo, now)
    :have(have) => device.confirm(have.runs)
    :command(command) => if device.is_new(command) { @answer(member, command, now) }
  }
}

fn Rehearsal.answer(edit self, member: Size, command: Command, now: Duration) {
  var refusal: Refusal? = none
  @obey(@member(member).role, command, now) catch reason { refusal = reason }
  if edit @member(member).device is some(device) {
    device.answer = Answer { number: command.number, refusal }
  }
}

fn Rehearsal.obey(edit self, role: Role, command: Command, now: Duration) fails Refusal {
  claim if succeeds {
    has_followed(command, old @stage, @stage, @tracks, now)
  } else {
    @stage == old @stage
  }

  claim @members.size == old @members.size and every at, was in old @members {
    @members[at].is_required
      == if succeeds { is_required_after(command, old @members, at) } else { was.is_required }
  }

  // Her pause is never refused, and nor is a call of counts that the track has.
  claim if role is :choreographer and action_of(command) is some(action) {
    if action is :pause or (action is :play(play) and play.call(@tracks) returns _) { succeeds }
  }

  if role is not :choreographer { fail :not_allowed }
  match action_of(command) else fail :invalid {
    :play(play) => @stage.play(play.call(@tracks), @members, now)
    :pause => @stage.pause(@members, now)
    :resume(resume) => @stage.resume(resume.speed, resume.hurry)
    :wait_for(who) => @set_required(who.name, true)
    :excuse(who) => @set_required(who.name, false)
  }
}

fn action_of(command: Command) -> Action? {
  json.decode_strict<Action>(command.action.text()) catch _ { return none }
}

fn Rehearsal.set_required(edit self, name: Str, is_required: Bool) fails Refusal {
  edit member = @members.first_where(member => member.name == name) else fail :no_such_person
  member.set_required(is_required)
}
