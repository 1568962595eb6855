const everything = Span { from: 0, to: 25_600_000 }

type Sender { flow: Flow = Flow(), holdings: Holdings = Holdings(0, 100_000), now: Duration = 0s }

// Lets 50 ms pass, and returns the pieces that are sent then.
fn Sender.tick(edit self, wanted: [Span] = [everything]) -> List<Piece> {
  @now += 50ms
  @flow.settle(@holdings, 40ms, @now)
  pieces = @flow.offer(@holdings, wanted, @now)
  for piece in pieces { @flow.note_sent(piece, @now) }
  pieces
}

fn Sender.run(edit self, ticks: Int, round_trip: Duration, arrives: fn(Piece) -> Bool) {
  for _ in 0..ticks {
    @flow.note_round_trip(@now - round_trip, round_trip, @now)
    for piece in @tick() {
      if arrives(piece) { @holdings.confirm(piece, piece + 1) }
    }
  }
}

test "only missing pieces are sent, in the order wanted, and each once" {
  var sender = Sender {}
  sender.holdings.confirm(3, 4)
  wanted = [Span { from: 512, to: 1025 }, Span { from: 0, to: 1500 }]
  expect sender.tick(wanted) == [2, 4, 0, 1, 5]
  expect sender.tick(wanted).is_empty()
}

test "a piece that isn't confirmed in time is sent again, before later ones" {
  var sender = Sender {}
  expect sender.tick().size == 16
  sender.holdings.confirm(1, 16)
  expect sender.tick() == List.filled_by(15, i => Piece(16 + i))
  expect sender.tick().is_empty() and sender.tick().is_empty()
  expect sender.tick() == [0]
}

test "a clear path opens the window, and its speed is measured" {
  var sender = Sender {}
  sender.run(100, 40ms, _ => true)
  expect sender.flow.speed == 32 * 20
}

test "time with nothing to send doesn't lower the speed" {
  var sender = Sender {}
  sender.run(100, 40ms, _ => true)
  for _ in 0..100 { _ = sender.tick([]) }
  expect sender.flow.speed == 32 * 20
}

test "a dead path closes the window" {
  var sender = Sender {}
  sender.run(100, 40ms, _ => true)
  sender.run(100, 40ms, _ => false)
  expect sender.flow.window == 4 and sender.flow.speed == 0
}

test "a queue closes the window, and it opens again if the delay is the route's own" {
  var sender = Sender {}
  sender.run(100, 40ms, _ => true)
  sender.run(30, 200ms, _ => true)
  expect sender.flow.window < 16
  sender.run(200, 200ms, _ => true)
  expect sender.flow.window >= 32
}
