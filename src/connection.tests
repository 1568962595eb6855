// A simulated path between the server and one device.
import random
import ./messages { Request }
import ./rehearsal { Payload }

// An extra delay on the way to a device, which keeps datagrams in order. One that's rising or
// falling begins again after each period, and a random one is drawn for each datagram.
pub type Wander =
  | steady
  | rising(most: Duration, period: Duration)
  | falling(most: Duration, period: Duration)
  | random(most: Duration)

// A path from the server. Its speed is in stereo pieces, of which the music takes 31.25 a second.
pub data Link {
  delay: Duration = 20ms,
  pieces_per_second: Int = 1000,
  percent_lost: Int = 0,
  queue: Duration = 500ms,
  wander: Wander = :steady,
}

// The bytes that go with a piece's samples, counting those of UDP and IP.
const overhead = 81

// A path with a round trip of 20 ms.
pub fn megabits(speed: Int) -> Link { Link { delay: 10ms, pieces_per_second: 113 * speed } }

pub const dead = Link { percent_lost: 100 }

// What's on its way over a link, in each direction, with when it's due.
pub data Connection {
  link: Link,
  luck: random.Rng,
  busy_until: Duration = 0s,
  inbound: Deque<(Duration, Payload)> = Deque(),
  outbound: Deque<(Duration, Int, Request)> = Deque(),  // each with its session
}

// Draws whether the next datagram is lost.
pub fn Connection.loses_one(edit self) -> Bool { @luck.below(100) < @link.percent_lost }

pub fn Connection.send_to_device(edit self, take payload: Payload, now: Duration) {
  if @loses_one() or @busy_until > now + @link.queue { return }
  @busy_until = max(@busy_until, now)
  if payload is :piece(parcel) {
    @busy_until += 1s * (parcel.samples.size + overhead) / (1024 + overhead)
      / @link.pieces_per_second
  }

  due = @busy_until + @link.delay + @extra_delay(now)
  @inbound.push_back((max(due, @inbound.last()?.0 else due), payload))
}

fn Connection.extra_delay(edit self, now: Duration) -> Duration {
  match @link.wander {
    :steady => 0s
    :rising(most, period) => most * (now.ms() % period.ms()) / period.ms()
    :falling(most, period) => most - most * (now.ms() % period.ms()) / period.ms()
    :random(most) => 1ms * @luck.below(most.ms() + 1)
  }
}

pub fn Connection.send_to_server(edit self, session: Int, take request: Request, now: Duration) {
  if not @loses_one() { @outbound.push_back((now + @link.delay, session, request)) }
}

// Returns the next that has reached the device by now, and when it did.
pub fn Connection.next_for_device(edit self, now: Duration) -> (Duration, Payload)? {
  if (try @inbound.first()).0 <= now { @inbound.pop_front() } else { none }
}

// Returns the next that has reached the server by now, and its session.
pub fn Connection.next_for_server(edit self, now: Duration) -> (Int, Request)? {
  if (try @outbound.first()).0 > now { return none }
  (_, session, request) = try @outbound.pop_front()
  (session, request)
}
