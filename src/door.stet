// Decides whose datagrams are let in, and where each member's datagrams go.
import json
import net
import sha256
import ./envelope { Envelope, Kind, is_signed }
import ./messages { Join, Request }
import ./rehearsal { Outgoing, Payload, Rehearsal }
import ./roster { Person }

const ticket_size = 8

// A ticket ends with a seal of this many bits. The rest is a tag that comes from the hello, so
// that two devices at one address don't share a session.
const seal_bits = 40

// A ticket is good for the period that it's made in and the next, so that a join which was lost
// can't be replayed later.
const ticket_period = 5s

type Session { id: u64, address: net.Peer }

// Counting a person's sessions makes each ticket good for just one of them.
type Guest { person: Person, session: Session? = none, sessions_opened: Int = 0 }

pub type Door { guests: List<Guest>, secret: List<u8> }

pub data Datagram { to: net.Peer, bytes: List<u8> }

pub type Arrival =
  | hello(welcome: Datagram)
  | joined(member: Size, join: Join)  // which has opened a session
  | kept_out(dismissal: Datagram)
  | request(member: Size, request: Request)

// The secret has to be new at each start, so that no ticket outlives the process.
pub fn Door.new(people: [Person], secret: [u8]) -> Door {
  Door { guests: people.map(person => Guest { person }), secret: copy secret }
}

// Returns none for a datagram that should be ignored.
pub fn Door.admit(
  edit self,
  datagram: [u8],
  sender: net.Peer,
  state: Rehearsal,
  now: Duration,
) -> Arrival? {
  // A request is let in only under its member's own key, and in their one session. That's either
  // the one that they had, or one that they have a ticket for, which is then used up.
  claim if result is some(:request(member, _) | :joined(member, _)) {
    opens_session = result is some(:joined(_, _))
    (was, guest) = ((old @guests)[member], @guests[member])
    is_signed(datagram, guest.person.key)
      and datagram[0] == 3
      and guest.session is some(session)
      and session.id == datagram.be64(1)
      and session.address == sender
      and opens_session == (was.session != session)
      and if opens_session {
        was.has_ticket_for(@secret, session, now)
          and guest.sessions_opened == was.sessions_opened + 1
      }
  }

  // Nothing else changes anyone's session.
  claim @guests.size == old @guests.size and every at, was in old @guests {
    if result is some(:joined(member, _)) and member == at {
      @guests[at].person == was.person
    } else {
      @guests[at] == was
    }
  }

  // A join with a ticket gets in, unless its device is kept out. Only then is anyone dismissed, and
  // that's in the join's own session, which isn't the member's.
  claim if (old self).join_with_ticket(datagram, sender, now) is some((member, join)) {
    person = @guests[member].person
    if state.keeps_out(member, join) {
      result is some(:kept_out(reply))
        and reply.to == sender
        and reply.bytes.be64(1) == datagram.be64(1)
        and is_signed(reply.bytes, person.key)
        and carries(reply.bytes, person.name, state.dismissal(now))
    } else {
      result == :joined(member, join)
    }
  } else {
    result is not some(:joined(_, _) | :kept_out(_))
  }

  // Only someone who is invited gets a welcome, and it's no larger than their hello.
  claim if result is some(:hello(welcome)) {
    welcome.to == sender
      and welcome.bytes.size <= datagram.size
      and any guest in @guests { is_signed(datagram, guest.person.key) }
  }

  opened = try envelope.open(datagram, name => @guests[try @find(name)].person.key)
  member = try @find(opened.name)
  edit guest = @guests[member]
  match opened.kind {
    :hello => :hello(try guest.welcome(@secret, opened, sender, now))
    :request => {
      request = try json.try_decode<Request>(try opened.body.utf8())
      session = Session { id: opened.session, address: sender }
      if guest.session == session { return :request(member, request) }

      // Only a join says which device it's from. Anything else may be from one that's kept out.
      :join(join) = request else return none
      if not guest.has_ticket_for(@secret, session, now) { return none }
      if state.keeps_out(member, join) {
        return :kept_out(session.datagram(guest.person, state.dismissal(now)))
      }

      guest.session = session
      guest.sessions_opened += 1
      :joined(member, join)
    }
    :welcome | :notice | :piece => none
  }
}

// The member and their join, if that's what this is, and it has a ticket for a new session.
spec fn Door.join_with_ticket(
  self,
  datagram: [u8],
  sender: net.Peer,
  now: Duration,
) -> (Size, Join)? {
  opened = try envelope.open(datagram, name => @guests[try @find(name)].person.key)
  member = try @find(opened.name)
  (guest, session) = (@guests[member], Session { id: opened.session, address: sender })
  if opened.kind is not :request or guest.session == session { return none }
  :join(join) = try json.try_decode<Request>(try opened.body.utf8()) else return none
  if guest.has_ticket_for(@secret, session, now) { (member, join) } else { none }
}

// Besides its session and its signature, the datagram has just the name and the payload.
spec fn carries(datagram: [u8], name: Str, payload: Payload) -> Bool {
  body = datagram.slice(10 + name.size, datagram.size - 16) else return false
  datagram[9] == name.size and appears_at(datagram, name, 10) and match payload {
    :notice(notice) => datagram[0] == 4 and body == json.encode(notice).bytes
    :piece(parcel) => datagram[0] == 5 and parcel.is_laid_out_in(body)
  }
}

pub fn Door.address(self, outgoing: Outgoing) -> Datagram {
  claim @guests.get(outgoing.member) is some(guest)
    and guest.session is some(session)
    and result.to == session.address
    and result.bytes.be64(1) == session.id
    and is_signed(result.bytes, guest.person.key)
    and carries(result.bytes, guest.person.name, outgoing.payload)

  guest = @guests.get(outgoing.member) else panic("members are guests")
  session = guest.session else panic("only a member with a session is sent anything")
  session.datagram(guest.person, outgoing.payload)
}

fn Session.datagram(self, person: Person, payload: Payload) -> Datagram {
  (kind, body) = match payload {
    :notice(notice) => (Kind.notice, json.encode(notice).into_bytes())
    :piece(parcel) => (Kind.piece, parcel.bytes())
  }

  sealed = Envelope { kind, session: @id, name: person.name, body }.seal(person.key)
  Datagram { to: @address, bytes: sealed }
}

fn Door.find(self, name: Str) -> Size? { @guests.find_where(guest => guest.person.name == name) }

// The sender's address may be forged, so a welcome is no larger than the hello that it answers.
fn Guest.welcome(
  self,
  secret: [u8],
  hello: Envelope,
  sender: net.Peer,
  now: Duration,
) -> Datagram? {
  if hello.body.size != ticket_size { return none }
  tag = tag_of(try sha256.hmac_bytes(secret, hello.session.be_bytes()).be64(0))
  ticket = (try @ticket(secret, sender, tag, now)).be_bytes()
  welcome = Envelope { ..hello, kind: :welcome, body: copy ticket[..] }
  Datagram { to: sender, bytes: welcome.seal(@person.key) }
}

fn Guest.has_ticket_for(self, secret: [u8], session: Session, now: Duration) -> Bool {
  [now, now - ticket_period].any(
    made => @ticket(secret, session.address, tag_of(session.id), made) == session.id
  )
}

fn tag_of(bits: u64) -> u64 { (bits >> seal_bits) << seal_bits }

// A ticket is worked out and not stored, so a hello that someone replays changes nothing.
fn Guest.ticket(self, secret: [u8], address: net.Peer, tag: u64, made: Duration) -> u64? {
  period = made / ticket_period
  terms = "{tag} {period} {@sessions_opened} {try address.endpoint()} {@person.name}"
  tag | ((try sha256.hmac_bytes(secret, terms).be64(0)) >> (64 - seal_bits))
}
