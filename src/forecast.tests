import ./audio { Piece }
import ./studio { track_of }

// This lasts 16 seconds, and has pieces 125 to 624.
fn four_eights(loops: Bool) -> Passage {
  Passage.of([track_of("waltz", 24)], 0, 8, 39, loops) else panic("the track has those counts")
}

fn holding(runs: [(Piece, Piece)]) -> Holdings {
  var holdings = Holdings(0, 750)
  for (from, to) in runs { holdings.confirm(from, to) }
  holdings
}

test "the opening is exactly four seconds, of the right track" {
  expect has_opening(holding([(125, 250)]), four_eights(false), 0)
  expect not has_opening(holding([(125, 249)]), four_eights(false), 0)
  expect not has_opening(holding([(126, 250)]), four_eights(false), 0)
  expect not has_opening(Holdings(1, 0), four_eights(false), 0)
}

test "an opening near the end goes on at the top only in a loop" {
  expect has_opening(holding([(600, 625)]), four_eights(false), 121_600)
  expect not has_opening(holding([(600, 625), (125, 224)]), four_eights(true), 121_600)
  expect has_opening(holding([(600, 625), (125, 225)]), four_eights(true), 121_600)
}

test "a device that has everything, or is faster than the music, needs no head start" {
  expect head_start(holding([(125, 625)]), 0, four_eights(true), 0) == 0s
  expect head_start(holding([(125, 250)]), 40, four_eights(true), 0) == 0s
  expect head_start(holding([(125, 624)]), 0, four_eights(true), 0) is none
}

// At 80% of 10 a second, the 375 pieces take 46.875 s, and the last batch plays 15.264 s in.
test "a slow device needs the time that it would fall behind by" {
  expect head_start(holding([(125, 250)]), 10, four_eights(false), 0) == 46.875s + 1s - 15.264s
}

type SomePiece = Int where 0 <= it <= 750
type SomeSpeed = Int where 1 <= it <= 100
type SomeCount = Int where 0 <= it < 32

test "after its head start, a device gets every piece a second before it plays" (
  runs: List<(SomePiece, SomePiece)>,
  speed: SomeSpeed,
  count: SomeCount,
  loops: Bool,
) {
  holdings = holding(runs.map(((from, to)) => (Piece(from), Piece(to))))
  wait = head_start(holdings, speed, four_eights(loops), 4000 * count) else panic("it has a speed")
  var fetched = Set<Int>()
  for played in 0..(if loops { 128_000 } else { 128_000 - 4000 * count }) by 32 {
    piece = (32_000 + (4000 * count + played) % 128_000) / 256
    if holdings.lacks(piece) and fetched.add(piece) {
      expect 1s * fetched.size / speed + 1s <= wait + 1s * played / 8000
    }
  }
}

// The 2,000 pieces take 125 s at 80% of 20 a second, and the last of them plays 64 s in.
test "on a long passage, the head start is never too short, and at most a sixteenth too long" {
  whole = Passage.of([track_of("waltz", 64)], 0, 0, 127, false) else panic("it has those counts")
  exact = 125s + 1s - 64s
  expect head_start(Holdings(0, 2000), 20, whole, 0) is some(wait) and exact <= wait <= exact + 4s
}
