type FewPieces = Int where 0 <= it <= 40

test "a device holds just the pieces in its runs, in whatever order they come" (
  messages: List<List<(FewPieces, FewPieces)>>,
) {
  var device = Device(Holdings(0, 30), 0s), confirmed = Set<Int>()
  for runs in messages {
    device.confirm(runs.map(((from, to)) => (Piece(from), Piece(to))))
    for (from, to) in runs {
      for piece in from..to { confirmed.add(piece) }
    }

    for piece in 0..30 { expect device.holdings.lacks(piece) != confirmed.has(piece) }
  }
}
