// Tells a path's own delay, which may wander, from that of a queue of our pieces.
//
// The two look alike while pieces are being sent. So wander is learned only from cues that had the
// path to themselves, and a steady path's queue is never taken for it.

const max_queue_delay = 100ms

// No more than this is allowed for, since a slow path's queue can grow by as much.
const max_wander = 300ms

// Wander that isn't seen again fades over about this many such cues.
const cues_remembered = 512

// A probe leaves the path alone for a round trip, so that it empties, and then for this long.
const probe_time = 500ms

pub type PathDelay {
  pub readonly least: Duration? = none,  // the round trip with no queue and no wander
  longest_alone: Duration = 0s,          // the longest of a cue that had the path to itself
  last_piece: Duration = 0s,
  // the latest time for which the path is known to have been empty, which may not have ended
  empty_from: Duration = 0s,
  empty_until: Duration? = none,
  pub readonly probe_ends: Duration = 0s,
}

pub fn PathDelay.new() -> PathDelay { PathDelay {} }

pub fn PathDelay.note_piece(edit self, now: Duration) {
  @last_piece = now
  @empty_until = @empty_until else now
}

// `sent` is when the cue was.
pub fn PathDelay.note_round_trip(edit self, sent: Duration, trip: Duration, now: Duration) {
  least = min(trip, @least else trip)
  @least = least
  if @empty_from <= sent <= (@empty_until else now) {
    @longest_alone = max(trip, @longest_alone - (@longest_alone - least) / cues_remembered)
  }

  // A piece that's given up for lost may still be in the queue, but not once a later cue is out.
  if @empty_until is not none and sent > @last_piece {
    @empty_from = now
    @empty_until = none
  }
}

// A few cues seldom show all of it, so this is three times what they show.
pub fn PathDelay.wander(self) -> Duration {
  least = @least else return 0s
  min(max(@longest_alone - least, 0s) * 3, max_wander)
}

pub fn PathDelay.shows_queue(self, trip: Duration) -> Bool {
  @least is some(least) and trip > least + @wander() + max_queue_delay
}

// It has wandered enough to notice, and no probe has looked for more.
pub fn PathDelay.may_wander_more(self) -> Bool {
  @probe_ends == 0s and max_wander / 10 < @wander() < max_wander
}

// Lets a few cues have the path to themselves, if wander could account for this round trip.
pub fn PathDelay.probe(edit self, trip: Duration, now: Duration) {
  if @least is some(least) and trip <= least + max_wander + max_queue_delay {
    @probe_ends = now + trip + probe_time
  }
}

pub fn PathDelay.change_route(edit self, trip: Duration?) { @least = trip }
