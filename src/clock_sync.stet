// Estimates how far a device's clock is from the server's.
//
// Here and elsewhere, a time is a Duration since its clock's zero, and the offset is what has to be
// added to the server's time to get the device's.

// Two clocks are taken to drift apart by at most 100 parts in a million.
const drift_divisor = 10_000

// The first exchange on a new path is often slow in one direction only.
const min_exchanges = 3

// A device that hasn't answered for this long is sent nothing but cues.
const silent_after = 2s

// No device could join over a slower path. So an echo that takes longer was held up, replayed or
// made up, and doesn't show that the device is still there.
const max_round_trip = 3s

// A message from the server and the device's reply. The middle two times are on the device's clock.
pub data Exchange { sent: Duration, received: Duration, replied: Duration, returned: Duration }

// The offset is somewhere in this range.
pub data Bounds { low: Duration, high: Duration }

// Neither message can have arrived before it was sent.
fn Exchange.bounds(self) -> Bounds {
  claim every offset: Duration {
    if @received - @sent >= offset and @replied - @returned <= offset { result.has(offset) }
  }

  Bounds { low: @replied - @returned, high: @received - @sent }
}

spec fn Exchange.is_possible(self) -> Bool {
  @received <= @replied and @replied - @returned <= @received - @sent
}

spec fn Bounds.has(self, offset: Duration) -> Bool { @low <= offset <= @high }

fn Bounds.widened(self, by: Duration) -> Bounds { Bounds { low: @low - by, high: @high + by } }

// If the two have nothing in common then the device's clock has jumped, so the newer is believed.
fn Bounds.narrowed(self, newer: Bounds) -> Bounds {
  claim every offset: Duration {
    if @has(offset) and newer.has(offset) { result.has(offset) }
  }

  claim newer.low <= result.low and result.high <= newer.high

  common = Bounds { low: max(@low, newer.low), high: min(@high, newer.high) }
  if common.low <= common.high { common } else { newer }
}

// A slow exchange has wide bounds and so changes little, which keeps a full queue on the way to
// the device from skewing the estimate.
pub type DeviceClock {
  bounds: Bounds? = none,
  exchanges: Int = 0,
  pub readonly last_sent: Duration = -1us,
  last_heard: Duration,
  pub readonly round_trip: Duration = 0s,  // a moving average
}
  claim 0s <= @round_trip <= 3s

pub spec fn DeviceClock.allows(self, offset: Duration, now: Duration) -> Bool {
  drift = (now - @last_heard) / 10_000
  if @bounds is some(known) { known.low - drift <= offset <= known.high + drift }
}

pub fn DeviceClock.new(now: Duration) -> DeviceClock { DeviceClock { last_heard: now } }

// Returns how long the exchange spent on the network. Returns none, and ignores it, if it's
// impossible, too slow, or no newer than one that has been recorded.
pub fn DeviceClock.record(edit self, exchange: Exchange) -> Duration? {
  claim (result is not none)
    == (exchange.sent > old @last_sent
      and exchange.returned - exchange.sent <= 3s
      and exchange.is_possible())
  claim if result is none { self == old self } else { @last_sent == exchange.sent }

  // The device then counts as answering for just two seconds.
  claim every now: Duration {
    if result is not none { @is_silent(now) == (now - exchange.returned > 2s) }
  }

  // An offset that fits this exchange, and has drifted no faster than is allowed for since the
  // last, is still within the bounds.
  claim every offset: Duration {
    if result is not none
        and exchange.bounds().has(offset)
        and (old self).allows(offset, exchange.returned) {
      @bounds is some(bounds) and bounds.has(offset)
    }
  }

  if exchange.returned - exchange.sent > max_round_trip { return none }
  measured = exchange.bounds()
  round_trip = measured.high - measured.low
  if exchange.sent <= @last_sent or exchange.replied < exchange.received or round_trip < 0s {
    return none
  }

  if @bounds is some(known) {
    @bounds = known.widened((exchange.returned - @last_heard) / drift_divisor).narrowed(measured)
    @round_trip += (round_trip - @round_trip) / 4
  } else {
    @bounds = measured
    @round_trip = round_trip
  }

  @exchanges += 1
  @last_sent = exchange.sent
  @last_heard = exchange.returned
  round_trip
}

pub data Estimate { offset: Duration, error: Duration }

// Returns none until there have been enough exchanges.
pub fn DeviceClock.estimate(self) -> Estimate? {
  claim if result is some(estimate)
      and @bounds is some(bounds)
      and bounds.high - bounds.low < forever {
    every offset: Duration {
      if bounds.has(offset) { (offset - estimate.offset).abs() <= estimate.error }
    }
  }

  if @exchanges < min_exchanges { return none }
  Bounds { low, high } = try @bounds
  offset = low + (high - low) / 2
  Estimate { offset, error: high - offset }
}

pub fn DeviceClock.is_silent(self, now: Duration) -> Bool { now - @last_heard > silent_after }
