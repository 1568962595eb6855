fn edges_of(map: TempoMap, rate: SampleRate, frames: Frame) -> List<Frame> {
  Grid.of(map, rate, frames)?.edges else []
}

fn steady(bpm: Bpm, first_count: Frame = 0) -> TempoMap {
  TempoMap { first_count, bpm, changes: Map() }
}

test count_index {
  1, 1 => 0
  1, 8 => 7
  3, 5 => 20
}

test "counts begin after the lead-in, and the last may be short" {
  expect edges_of(steady(120, first_count: 100), 8000, 9000) == [100, 4100, 8100, 9000]
  expect edges_of(steady(120), 8000, 8000) == [0, 4000, 8000]
  expect Grid.of(steady(120, first_count: 9000), 8000, 9000) is none
}

test "a tempo change takes effect from its count, in whatever order it's listed" {
  var map = steady(120)
  map.changes[3] = 240
  map.changes[1] = 60
  expect edges_of(map, 8000, 24_000) == [0, 4000, 12_000, 20_000, 22_000, 24_000]
}

// A count lasts 20,671.875 frames, so rounding each one would be 1,250 frames out by the end.
test "rounding doesn't build up" {
  edges = edges_of(steady(128), 44_100, 300_000_000)
  expect edges[1] == 20_672 and edges[10_000] == 206_718_750
}

test "each count is at the frame nearest its time in seconds" (
  rate: SampleRate,
  tempos: List<Bpm>,
) {
  var map = steady(100, first_count: 33)
  for i, bpm in tempos { map.changes[3 * i] = bpm }
  edges = edges_of(map, rate, 100 * rate)

  var seconds = 0.0
  for count, frame in edges[..edges.size - 1] {
    expect (F64(frame - 33) - seconds * F64(rate)).abs() <= 0.501
    bpm = tempos.get(count / 3) else tempos.last() else 100
    seconds += 60_000.0 / F64(bpm.units)
  }
}
