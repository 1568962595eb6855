type FewPieces = Int where 0 <= it <= 200
type FewFrames = Int where 0 <= it <= 150 * 256

test "holdings agree with a plain list" (
  runs: List<(FewPieces, FewPieces)>,
  a: FewFrames,
  b: FewFrames,
) {
  var holdings = Holdings(0, 150), model = List.filled(200, false)
  for (from, to) in runs {
    holdings.confirm(from, to)
    for piece in from..to { model[piece] = true }
  }

  span = Span { from: min(a, b), to: max(a, b) }
  var first: Int? = none
  for frame in reverse span.from..span.to {
    if not model[frame / 256] { first = frame / 256 }
  }

  expect holdings.first_missing(span) == first
  expect holdings.covers(span) == (first is none)
}

test "one frame of a piece is enough to need it" {
  var holdings = Holdings(0, 3)
  holdings.confirm(1, 2)
  expect holdings.covers(Span { from: 256, to: 512 })
  expect not holdings.covers(Span { from: 255, to: 512 })
  expect not holdings.covers(Span { from: 256, to: 513 })
}
