// What the choreographer can ask for.
import json { Json }
import ./pace { Build, Pace, Percent, full_speed }
import ./passage { Passage }
import ./playback { Call }
import ./tempo { CountInEight, Eight, count_index, counts_per_eight }
import ./track { Track }

pub type Action = play(Play) | pause | resume(Resume) | wait_for(Who) | excuse(Who)

pub Action is Json {
  tag = :member("do")
  wait_for as "require"
}

// Without a count, the whole of the eight is included.
pub data Place { eight: Eight, count: CountInEight? }

pub data Play {
  track: Text,
  from: Place,
  to: Place,
  loops: Bool = false,
  speed: Percent = full_speed,
  build: Build? = none,
  hurry: Bool = false,
} where if build is some(it) { loops and speed < it.to } else { true }

pub Play is Json { null_is_none = false }

// Without a speed, the call goes on at the pace that it had.
pub data Resume { speed: Percent?, hurry: Bool = false }

pub Resume is Json { null_is_none = false }

pub data Who { name: Text }

pub type Refusal =
  | not_allowed
  | invalid
  | no_such_track
  | no_such_counts
  | nothing_paused
  | no_such_person
  | is_viewer

// How many of the track's counts come before the call's first.
spec fn Play.counts_before(self) -> Int { 8 * (@from.eight - 1) + (@from.count else 1) - 1 }

// How many of the track's counts have gone by when the call ends.
spec fn Play.counts_through(self, track: Track) -> Int {
  count = @to.count else return min(8 * @to.eight, track.grid.counts())
  8 * (@to.eight - 1) + count
}

// The call isn't backward, and the track has each eight and count that it names.
spec fn Play.fits(self, track: Track) -> Bool {
  max(@counts_before(), 8 * (@to.eight - 1)) < @counts_through(track) <= track.grid.counts()
}

pub spec fn Play.asks_for(self, call: Call, tracks: [Track]) -> Bool {
  tracks.get(call.passage.track) is some(track)
    and track.name == @track
    and @fits(track)
    and call.passage.from == track.grid.edges[@counts_before()]
    and call.passage.to == track.grid.edges[@counts_through(track)]
    and call.passage.rate == track.audio.rate
    and call.passage.loops == @loops
    and call.passage.pace.speed == @speed
    and call.passage.pace.build == @build
    and call.opens == 0
    and call.is_hurried == @hurry
}

pub fn Play.call(self, tracks: [Track]) -> Call fails Refusal {
  claim if succeeds { @asks_for(result, tracks) }
  claim match tracks.first_where(track => track.name == @track) {
    some(track) => if @fits(track) { succeeds } else { fails :no_such_counts }
    none => fails :no_such_track
  }

  track = tracks.find_where(track => track.name == @track) else fail :no_such_track
  first = count_index(@from.eight, @from.count else 1)
  var last = count_index(@to.eight, @to.count else counts_per_eight)

  // A track's last eight may not have all of its counts.
  final_count = tracks[track].grid.counts() - 1
  if @to.count is none and count_index(@to.eight, 1) <= final_count < last { last = final_count }

  passage = Passage.of(tracks, track, first, last, @loops) else fail :no_such_counts
  pace = Pace { speed: @speed, build: @build }
  Call { passage: passage.at_pace(pace), opens: 0, is_hurried: @hurry }
}
