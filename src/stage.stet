// What's playing, and what the choreographer wants next.
import ./holdings { Span }
import ./member { Member }
import ./playback { Call, Playback }

pub type Plan = nothing | waiting(Call)

// `track` is the one that devices are being sent.
pub type Stage {
  pub readonly track: Size = 0,
  pub readonly playback: Playback? = none,
  pub readonly plan: Plan = :nothing,
  playbacks: Int = 0,
}

pub fn Stage.new() -> Stage { Stage {} }

pub fn Stage.play(edit self, take call: Call) { @plan = :waiting(call) }

// Clears a playback that has ended, and announces the next if everyone required is ready for it.
pub fn Stage.review(edit self, members: [Member], now: Duration) {
  if @playback is some(playback) and not playback.is_over(now) { return }
  @playback = none
  :waiting(call) = @plan else return
  @track = call.passage.track
  @playback = Playback.announce(@playbacks + 1, call, members, now) else return
  @playbacks += 1
  @plan = :nothing
}

// Returns the frames that a device needs for the passage at hand, with the most urgent first.
pub fn Stage.needed(self, now: Duration) -> List<Span> {
  if @plan is :waiting(call) and call.passage.track == @track {
    return call.passage.lap_from(call.opens)
  }

  playback = @playback else return []
  playback.call.passage.lap_from(playback.position_at(now))
}
