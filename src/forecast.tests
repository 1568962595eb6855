import ./audio { Piece }
import ./pace { Build, Pace, Percent, Rise }
import ./samples { track_of }

// This lasts 16 seconds, and has pieces 125 to 624.
fn four_eights(loops: Bool) -> Passage {
  Passage.of([track_of("waltz", 24)], 0, 8, 39, loops) else panic("the track has those counts")
}

fn holding(runs: [(Piece, Piece)]) -> Holdings {
  var holdings = Holdings(0, 750)
  for (from, to) in runs { holdings.confirm(from, to) }
  holdings
}

test "the opening is exactly four seconds, of the right track" {
  expect has_opening(holding([(125, 250)]), four_eights(false), 0)
  expect not has_opening(holding([(125, 249)]), four_eights(false), 0)
  expect not has_opening(holding([(126, 250)]), four_eights(false), 0)
  expect not has_opening(Holdings(1, 0), four_eights(false), 0)
}

test "an opening near the end goes on at the top only in a loop" {
  expect has_opening(holding([(600, 625)]), four_eights(false), 121_600)
  expect not has_opening(holding([(600, 625), (125, 224)]), four_eights(true), 121_600)
  expect has_opening(holding([(600, 625), (125, 225)]), four_eights(true), 121_600)
}

test "the opening is four seconds on the clock, at any speed and into a faster lap" {
  (speed, end) = each((50, 188), (120, 275))
  steady = four_eights(false).at_pace(Pace { speed })
  expect has_opening(holding([(125, end)]), steady, 0)
  expect not has_opening(holding([(125, end - 1)]), steady, 0)

  // This has 1.6 seconds at 50, and then 2.4 at 100.
  building = four_eights(true).at_pace(Pace { speed: 50, build: Build { by: 50, to: 100 } })
  expect has_opening(holding([(600, 625), (125, 200)]), building, 121_600)
  expect not has_opening(holding([(600, 625), (125, 199)]), building, 121_600)
}

test "a device that has everything, or is faster than the music, needs no head start" {
  expect head_start(holding([(125, 625)]), 0, four_eights(true), 0) == 0s
  expect head_start(holding([(125, 250)]), 40, four_eights(true), 0) == 0s
  expect head_start(holding([(125, 624)]), 0, four_eights(true), 0) is none
}

// At 80% of 10 a second, the 375 pieces take 46.875 s, and the last batch plays 15.264 s in.
test "a slow device needs the time that it would fall behind by" {
  expect head_start(holding([(125, 250)]), 10, four_eights(false), 0) == 46.875s + 1s - 15.264s
}

test "a slow device needs less of a head start for slow music, and more for fast" {
  (speed, last_batch) = each((50, 30.528s), (120, 12.72s))
  passage = four_eights(false).at_pace(Pace { speed })
  expect head_start(holding([(125, 282)]), 10, passage, 0) == 42.875s + 1s - last_batch
}

type SomePiece = Int where 0 <= it <= 750
type SomeSpeed = Int where 1 <= it <= 100
type SomeCount = Int where 0 <= it < 32

test "after its head start, a device gets every piece a second before it plays" (
  runs: List<(SomePiece, SomePiece)>,
  speed: SomeSpeed,
  count: SomeCount,
  loops: Bool,
) {
  holdings = holding(runs.map(((from, to)) => (Piece(from), Piece(to))))
  wait = head_start(holdings, speed, four_eights(loops), 4000 * count) else panic("it has a speed")
  var fetched = Set<Int>()
  for played in 0..(if loops { 128_000 } else { 128_000 - 4000 * count }) by 32 {
    piece = (32_000 + (4000 * count + played) % 128_000) / 256
    if holdings.lacks(piece) and fetched.add(piece) {
      expect 1s * fetched.size / speed + 1s <= wait + 1s * played / 8000
    }
  }
}

test "from any lap of any build, a head start gets every piece there a second before it plays" (
  runs: List<(SomePiece, SomePiece)>,
  pieces_per_second: SomeSpeed,
  count: u8,
  speeds: (Percent, Percent),
  by: Rise,
) {
  (speed, to) = (min(speeds.0, speeds.1), max(speeds.0, speeds.1))
  build = if to > speed { some(Build { by, to }) } else { none }
  passage = four_eights(true).at_pace(Pace { speed, build })
  holdings = holding(runs.map(((from, end)) => (Piece(from), Piece(end))))
  start = 4000 * Int(count)
  wait = head_start(holdings, pieces_per_second, passage, start) else panic("it has a speed")
  var fetched = Set<Int>(), nanos = 0
  for at in start..start + 128_000 by 32 {
    piece = (32_000 + at % 128_000) / 256
    if holdings.lacks(piece) and fetched.add(piece) {
      expect 1s * fetched.size / pieces_per_second + 1s <= wait + 1us * (nanos / 1000)
    }

    nanos += 4_000_000 * 100 / min(speed + at / 128_000 * by, to)
  }
}

// The 2,000 pieces take 125 s at 80% of 20 a second, and the last of them plays 64 s in.
test "on a long passage, the head start is never too short, and at most a sixteenth too long" {
  whole = Passage.of([track_of("waltz", 64)], 0, 0, 127, false) else panic("it has those counts")
  exact = 125s + 1s - 64s
  expect head_start(Holdings(0, 2000), 20, whole, 0) is some(wait) and exact <= wait <= exact + 4s
}
