// What the choreographer can ask for.
import json { Json }
import ./passage { Passage }
import ./playback { Call }
import ./tempo { CountInEight, Eight, count_index, counts_per_eight }
import ./track { Track }

pub type Action = play(Play) | pause | resume | wait_for(Who) | excuse(Who)

pub Action is Json {
  tag = :member("do")
  wait_for as "require"
}

// Without a count, the whole of the eight is included.
pub data Place { eight: Eight, count: CountInEight? }

pub data Play { track: Text, from: Place, to: Place, loops: Bool = false }

pub data Who { name: Text }

pub type Refusal =
  | not_allowed
  | invalid
  | no_such_track
  | no_such_counts
  | nothing_paused
  | no_such_person
  | is_viewer

pub fn Play.call(self, tracks: [Track]) -> Call fails Refusal {
  track = tracks.find_where(track => track.name == @track) else fail :no_such_track
  first = count_index(@from.eight, @from.count else 1)
  var last = count_index(@to.eight, @to.count else counts_per_eight)

  // A track's last eight may not have all of its counts.
  final_count = tracks[track].grid.counts() - 1
  if @to.count is none and count_index(@to.eight, 1) <= final_count < last { last = final_count }

  passage = Passage.of(tracks, track, first, last, @loops) else fail :no_such_counts
  Call { passage, opens: 0 }
}
