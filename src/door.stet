// Decides whose datagrams are let in.
import net
import sha256
import ./envelope { Envelope }
import ./roster { Person }

const ticket_size = 8

pub type Door { people: List<Person>, secret: List<u8> }

// The secret has to be new at each start, so that no ticket outlives the process.
pub fn Door.new(people: [Person], secret: [u8]) -> Door {
  Door { people: copy people, secret: copy secret }
}

// Returns the reply to a datagram, if it gets one.
pub fn Door.receive(self, datagram: [u8], sender: net.Peer) -> List<u8>? {
  opened = try envelope.open(datagram, name => @people.first_where(each => each.name == name)?.key)
  person = try @people.first_where(each => each.name == opened.name)

  // The sender's address may be forged, so a welcome is no larger than the hello that it answers.
  if opened.kind is not :hello or opened.body.size != ticket_size { return none }
  ticket = (try @ticket(person, sender)).be_bytes()
  Envelope { ..opened, kind: :welcome, body: copy ticket[..] }.seal(person.key)
}

// A ticket is worked out and not stored, so a hello that someone replays changes nothing.
fn Door.ticket(self, person: Person, address: net.Peer) -> u64? {
  sha256.hmac_bytes(@secret, "{try address.endpoint()} {person.name}").be64(0)
}
