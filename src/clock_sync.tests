fn exchange(sent: Duration, offset: Duration, out: Duration, back: Duration) -> Exchange {
  received = sent + out + offset
  Exchange { sent, received, replied: received + 2ms, returned: sent + out + 2ms + back }
}

fn settled_clock(offset: Duration) -> DeviceClock {
  var clock = DeviceClock(0s)
  for i in 0..3 { _ = clock.record(exchange(100ms * i, offset, 10ms, 10ms)) }
  clock
}

test "there's no estimate until the third exchange" {
  var clock = DeviceClock(0s)
  for i in 0..3 {
    expect clock.estimate() is none
    expect clock.record(exchange(100ms * i, 1h, 10ms, 10ms)) == 20ms
  }

  expect clock.estimate() == Estimate { offset: 1h, error: 10ms }
}

test "a minute of queueing in one direction hardly moves the estimate" {
  var clock = settled_clock(-5s)
  for i in 3..600 { _ = clock.record(exchange(100ms * i, -5s, 400ms, 10ms)) }
  expect clock.estimate() is some(estimate) and (estimate.offset + 5s).abs() < 4ms
}

test "a clock that jumps is followed at once" {
  var clock = settled_clock(0s)
  _ = clock.record(exchange(1s, 30s, 10ms, 10ms))
  expect clock.estimate()?.offset == 30s
}

test "a repeated, late or impossible exchange is ignored" {
  var clock = settled_clock(0s)
  ignored = each(
    exchange(200ms, 9s, 10ms, 10ms),
    exchange(100ms, 9s, 10ms, 10ms),
    exchange(1s, 0s, -20ms, 10ms),
    Exchange { sent: 1s, received: 2s, replied: 1s, returned: 2s },
  )
  expect clock.record(ignored) is none
  expect clock == settled_clock(0s)
}

type PartsPerMillion = Int where -90 <= it <= 90

test "the true offset stays within the error, as the clock drifts" (
  start: i32,
  drift: PartsPerMillion,
  delays: List<(u16, u16)>,
) {
  var clock = DeviceClock(0s)
  for i, (out, back) in delays {
    offset = 1ms * start + 1us * (drift * i)
    _ = clock.record(exchange(1s * i, offset, 1us * out, 1us * back))
    if clock.estimate() is some(estimate) {
      expect (estimate.offset - offset).abs() <= estimate.error
    }
  }
}
