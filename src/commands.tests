import ./samples { track_of }

// The tango has two eights and four counts, of 4,000 frames each.
fn frames_of(from: Str, to: Str, track: Str = "tango") -> (Int, Int) {
  text = "\{\"do\": \"play\", \"track\": \"{track}\", \"from\": {from}, \"to\": {to}}"
  :play(play) = json.decode_strict<Action>(text) else panic("that's a call to play")
  passage = play.call([track_of("waltz", 1), track_of("tango", 10)]).passage
  (passage.from, passage.to)
}

test "a call includes both of its ends" {
  expect frames_of(`{"eight": 1}`, `{"eight": 1}`) == (0, 32_000)
  expect frames_of(`{"eight": 1, "count": 5}`, `{"eight": 2, "count": 4}`) == (16_000, 48_000)
  expect frames_of(`{"eight": 2, "count": 3}`, `{"eight": 2, "count": 3}`) == (40_000, 44_000)
}

test "a short last eight can be called, but not the counts that it lacks" {
  expect frames_of(`{"eight": 3}`, `{"eight": 3}`) == (64_000, 80_000)
  expect frames_of(`{"eight": 3}`, `{"eight": 3, "count": 5}`) fails :no_such_counts
  expect frames_of(`{"eight": 3, "count": 5}`, `{"eight": 3}`) fails :no_such_counts
  expect frames_of(`{"eight": 1}`, `{"eight": 4}`) fails :no_such_counts
}

test "a call that's backward, or for another track, is refused" {
  expect frames_of(`{"eight": 2}`, `{"eight": 1}`) fails :no_such_counts
  expect frames_of(`{"eight": 1}`, `{"eight": 1}`, track: "polka") fails :no_such_track
}
