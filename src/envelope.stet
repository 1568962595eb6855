// The layout that every datagram has, and its signature (PROTOCOL.md).
import cursor
import sha256
import ./roster { Key, Name }

// This fits in one packet on any path that IPv6 allows.
pub const max_datagram_size = 1200

const signature_size = 16

pub table Kind | code: u8 {
  hello        | 1
  welcome      | 2
  request      | 3
  notice       | 4
  piece        | 5
}

pub data Envelope { kind: Kind, session: u64, name: Name, body: List<u8> }

// It ends with the first half of the HMAC of the rest.
pub spec fn is_signed(datagram: [u8], key: Key) -> Bool {
  end = datagram.size - 16
  end >= 0 and datagram[end..] == sha256.hmac_bytes(key, datagram[..end])[..16]
}

pub fn Envelope.seal(self, key: Key) -> List<u8> {
  claim is_signed(result, key)

  // The key goes into nothing but the signature.
  claim result[..result.size - 16]
    == [@kind.code] + big_endian_bytes(@session, 8) + [u8(@name.size)] + @name.bytes + @body

  var datagram: List<u8> = [@kind.code]
  datagram.put_be64(@session)
  datagram.push(u8(@name.size))
  datagram.extend(@name)
  datagram.extend(@body)
  signature = sha256.hmac_bytes(key, datagram)
  datagram.extend(signature[..signature_size])
  datagram
}

// Returns none unless the datagram is signed with the key of the person that it names.
pub fn open(datagram: [u8], key_of: fn(Name) -> Key?) -> Envelope? {
  if datagram.size < signature_size { return none }
  signed = datagram[..datagram.size - signature_size]
  envelope = try (parse(signed) catch _ { none })
  expected = sha256.hmac_bytes(try key_of(envelope.name), signed)
  is_genuine = sha256.constant_time_eq(expected[..signature_size], datagram[signed.size..])
  if is_genuine { envelope } else { none }
}

fn parse(signed: [u8]) -> Envelope? {
  var fields = cursor.new(signed)
  code = fields.u8()
  session = fields.be64()
  name_size = fields.u8()
  name = try Name.of(try fields.bytes(name_size).utf8())
  kind = try Kind.all.first_where(kind => kind.code == code)
  Envelope { kind, session, name, body: copy fields.rest }
}
