// Shares the server's own connection among the devices.
part uplink_rules

import ./audio { Channels, Piece }
import ./holdings { Span }
import ./member { Member }
import ./ration { ration_of }
import ./stage { Stage }

// A megabit a second is one stereo piece, or two mono ones, in each tick of 10 ms. That's 0.82 of
// music, and the rest is left for headers and cues.
pub type Megabits = Int where 1 <= it <= 100_000

pub data Delivery { member: Size, piece: Piece }

// What decides which pieces are wanted in a tick.
pub data Demand { stage: read Stage, whole_track: Span, channels: Channels, now: Duration }

// The company is everyone but the viewers. The passage goes to those of them who are required, and
// then to the rest. Stocking up is sending them all the rest of the track, for later calls.
//
// Each tier gets only what those before it leave, except that the rest of the company has a ration
// ahead of them all.
type Tier = required | rest_of_company | stocking_up | viewers

fn Tier.wanted(self, member: Member, demand: Demand) -> List<Span> {
  Demand { stage, whole_track, now, .. } = demand
  if (self is :viewers) != (member.role is :viewer) { return [] }
  seat = member.device?.seat else return []
  match self {
    :required => if member.is_required {
      stage.last_chance(seat, now) + stage.needed(seat, now)
    } else {
      []
    }
    :rest_of_company => if member.is_required { [] } else { stage.needed(seat, now) }
    :stocking_up => [whole_track]
    :viewers => stage.needed(seat, now) + [whole_track]
  }
}

data Offer { member: Size, pieces: List<Piece>, last_served: Int }

// Room that's unused in one tick isn't saved for the next, so what the viewers take is never
// missed by the dancers.
pub type Uplink { pub readonly capacity: Megabits, pieces_sent: Int = 0 }

pub fn Uplink.new(capacity: Megabits) -> Uplink { Uplink { capacity } }

fn Uplink.pieces_per_tick(self, channels: Channels) -> Size { @capacity * 2 / channels }

// Chooses the pieces to send in this tick, and records that they're on their way.
pub fn Uplink.share(edit self, edit members: [Member], demand: Demand) -> List<Delivery> {
  spec full = (old self).pieces_per_tick(demand.channels)
  claim result.size <= full and were_sent(members, old members, result)
  claim Tier.viewers.covers(result, old members, demand)

  // A tier goes short only if it, those before it and the ration have filled the uplink.
  spec ration = ration_of(old members, demand.stage, full, demand.now)
  claim every tier: Tier {
    tier.is_served(result, old members, demand)
      or (result.size == full and tier.covers_all_but(ration, result, old members, demand))
  }

  // No viewer is sent a piece while anyone else could have taken one more.
  claim if any delivery in result { members[delivery.member].role is :viewer } {
    every at, member in old members {
      member.role is :viewer or count_for(result, at) >= room_of(member) or every piece: Piece {
        if demand.whole_track.touches(piece) and awaits(member, piece, demand.now) {
          result.has(Delivery { member: at, piece })
        }
      }
    }
  }

  limit = @pieces_per_tick(demand.channels)
  var deliveries = @serve_ration(limit, edit members, demand)
  for done, tier in Tier.all {
    invariant were_sent(members, old members, deliveries)
    invariant every later: Tier {
      later.rank() < done - 1 or later.covers_all_but(ration, deliveries, old members, demand)
    }

    invariant Tier.viewers.covers(deliveries, old members, demand)
    invariant every earlier: Tier {
      earlier.rank() >= done
        or earlier.is_served(deliveries, old members, demand)
        or (deliveries.size == limit
          and earlier.covers_all_but(ration, deliveries, old members, demand))
    }

    spec so_far = deliveries
    spec between = members
    more = @serve(tier, limit - deliveries.size, edit members, demand)
    proof serving_adds_up(tier, so_far, more, old members, between, demand)
    deliveries.append(more)
  }

  deliveries
}

fn Uplink.serve_ration(
  edit self,
  limit: Size,
  edit members: [Member],
  demand: Demand,
) -> List<Delivery> {
  ration = ration_of(members, demand.stage, limit, demand.now)
  if ration > 0 { @serve(:rest_of_company, ration, edit members, demand) } else { [] }
}

// `room` is how many pieces the tiers before this one have left.
fn Uplink.serve(
  edit self,
  tier: Tier,
  room: Size,
  edit members: [Member],
  demand: Demand,
) -> List<Delivery> {
  claim result.size <= room and were_sent(members, old members, result)
  claim tier.covers(result, old members, demand)
  claim result.size == room or tier.is_served(result, old members, demand)

  var deliveries = in_turns(tier.offers(edit members, demand))
  deliveries.truncate(room)
  @record(deliveries, edit members, demand.now)
  deliveries
}

fn Tier.offers(self, edit members: [Member], demand: Demand) -> List<Offer> {
  claim were_sent(members, old members, [])
  claim every offer in result {
    (old members).get(offer.member) is some(member)
      and every piece in offer.pieces { @is_owed(piece, member, demand) }
  }

  claim every at, member in old members {
    @is_enough([], member, demand) or any offer in result {
      offer.member == at and @is_enough(offer.pieces, member, demand)
    }
  }

  var offers = List<Offer>()
  for at, edit member in members {
    if @offer(edit member, at, demand) is some(offer) { offers.push(offer) }
  }

  offers
}

fn Tier.offer(self, edit member: Member, at: Size, demand: Demand) -> Offer? {
  claim was_sent(member, old member, at, [])
  claim @is_enough(result?.pieces else [], old member, demand)
  claim if result is some(offer) {
    offer.member == at and every piece in offer.pieces { @is_owed(piece, old member, demand) }
  }

  wanted = @wanted(member, demand)
  edit device = member.device else return none
  pieces = device.offer(wanted, demand.now)
  if pieces.is_empty() {
    none
  } else {
    Offer { member: at, pieces, last_served: device.last_served }
  }
}

fn Uplink.record(edit self, deliveries: [Delivery], edit members: [Member], now: Duration) {
  claim were_sent(members, old members, deliveries)

  for done, delivery in deliveries {
    invariant were_sent(members, old members, deliveries[..done])

    edit member = members.get(delivery.member) else panic("only a member makes an offer")
    edit device = member.device else panic("only a device makes an offer")
    @pieces_sent += 1
    device.note_sent(delivery.piece, @pieces_sent, now)
  }
}

// Takes one piece from each offer in turn, starting with whoever has waited longest.
fn in_turns(offers: [Offer]) -> List<Delivery> {
  claim every delivery in result {
    any offer in offers {
      offer.member == delivery.member and offer.pieces.has(delivery.piece)
    }
  }

  claim every offer in offers { has_taken(result, offer, offer.pieces.size) }

  queue = offers.sorted_by(offer => offer.last_served)
  var deliveries = List<Delivery>()
  for turn in 0..(queue.map(offer => offer.pieces.size).max() else 0) {
    for at, offer in queue {
      invariant every other in queue { has_taken(deliveries, other, turn) }
      invariant every other in queue[..at] { has_taken(deliveries, other, turn + 1) }

      if offer.pieces.get(turn) is some(piece) {
        deliveries.push(Delivery { member: offer.member, piece })
      }
    }
  }

  deliveries
}
