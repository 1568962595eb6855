import codec

const key: Key = "ann's secret key"

fn hello() -> Envelope {
  Envelope { kind: :hello, session: 7, name: "ann", body: [0, 0] }
}

test "an envelope opens to what was sealed" (envelope: Envelope) {
  expect open(envelope.seal(key), _ => key) == envelope
}

// The signature was worked out with Python's hmac module.
test "the bytes are laid out as PROTOCOL.md says" {
  expect codec.hex(hello().seal(key))
    == "01000000000000000703616e6e000097531666ecdfa0d9831f91d14bd39348"
}

test "a datagram that's changed or cut short anywhere doesn't open" {
  var datagram = hello().seal(key)
  at = each(0..datagram.size)
  expect open(datagram[..at], _ => key) is none
  datagram[at] ^= 1
  expect open(datagram, _ => key) is none
}

test "a datagram doesn't open under another key, or for a stranger" {
  expect open(hello().seal(key), _ => "another secret key") is none
  expect open(hello().seal(key), _ => none) is none
}
