// Shares the server's own connection among the devices.
import ./audio { Piece }
import ./holdings { Span }
import ./member { Member }
import ./stage { Stage }

// A piece in each tick of 10 ms takes 0.88 Mbit/s, and the rest is left for cues.
pub type Megabits = Int where 1 <= it <= 100_000

pub data Delivery { member: Size, piece: Piece }

// Each tier gets only what those before it leave. The company is everyone but the viewers, and
// stocking up is sending the rest of the track, for passages that may be called later.
type Tier = required | company | stocking_up | viewers

fn Tier.wanted(self, member: Member, stage: Stage, whole_track: Span, now: Duration) -> List<Span> {
  if (self is :viewers) != (member.role is :viewer) { return [] }
  seat = member.device?.seat else return []
  match self {
    :required => if member.is_required { stage.needed(seat, now) } else { [] }
    :company => if member.is_required { [] } else { stage.needed(seat, now) }
    :stocking_up => [whole_track]
    :viewers => stage.needed(seat, now) + [whole_track]
  }
}

data Offer { member: Size, pieces: List<Piece>, last_served: Int }

// Room that's unused in one tick isn't saved for the next, so what the viewers take is never
// missed by the dancers.
pub type Uplink { pieces_per_tick: Megabits, pieces_sent: Int = 0 }

pub fn Uplink.new(capacity: Megabits) -> Uplink { Uplink { pieces_per_tick: capacity } }

// Chooses the pieces to send in this tick, and records that they're on their way.
pub fn Uplink.share(
  edit self,
  edit members: [Member],
  stage: Stage,
  whole_track: Span,
  now: Duration,
) -> List<Delivery> {
  var deliveries = List<Delivery>()
  for tier in Tier.all {
    var offers = List<Offer>()
    for at, edit member in members {
      wanted = tier.wanted(member, stage, whole_track, now)
      edit device = member.device else continue
      pieces = device.offer(wanted, now)
      if not pieces.is_empty() {
        offers.push(Offer { member: at, pieces, last_served: device.last_served })
      }
    }

    for delivery in in_turns(offers).first_items(max(@pieces_per_tick - deliveries.size, 0)) {
      edit member = members.get(delivery.member) else panic("only a member makes an offer")
      edit device = member.device else panic("only a device makes an offer")
      @pieces_sent += 1
      device.note_sent(delivery.piece, @pieces_sent, now)
      deliveries.push(delivery)
    }
  }

  deliveries
}

// Takes one piece from each offer in turn, starting with whoever has waited longest.
fn in_turns(offers: [Offer]) -> List<Delivery> {
  queue = offers.sorted_by(offer => offer.last_served)
  var deliveries = List<Delivery>()
  for turn in 0..(queue.map(offer => offer.pieces.size).max() else 0) {
    for offer in queue {
      if offer.pieces.get(turn) is some(piece) {
        deliveries.push(Delivery { member: offer.member, piece })
      }
    }
  }

  deliveries
}
