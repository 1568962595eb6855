// The terms that the claims about sharing the uplink use.
part of uplink

// Their device takes pieces now, and this one is neither confirmed nor on its way.
spec fn awaits(member: Member, piece: Piece, now: Duration) -> Bool {
  member.device is some(device)
    and device.takes_pieces(now)
    and device.holdings.lacks(piece)
    and not device.flow.carries(piece)
}

// The tier that a piece is in for this member, or none if they shouldn't be sent it.
spec fn tier_of(piece: Piece, member: Member, demand: Demand) -> Tier? {
  Demand { stage, whole_track, now, .. } = demand
  is_needed = stage.needs(try member.device?.seat, piece, now)
  if not awaits(member, piece, now) or not (is_needed or whole_track.touches(piece)) { return none }
  if member.role is :viewer { return :viewers }
  if not is_needed { return :stocking_up }
  if member.is_required { :required } else { :rest_of_company }
}

// The piece is in this tier, or in one before it.
spec fn Tier.is_owed(self, piece: Piece, member: Member, demand: Demand) -> Bool {
  tier_of(piece, member, demand) is some(tier) and tier.rank() <= @rank()
}

// This doesn't come from the order of Tier's cases, since the code does.
spec fn Tier.rank(self) -> Int {
  match self {
    :required => 0
    :rest_of_company => 1
    :stocking_up => 2
    :viewers => 3
  }
}

spec fn Tier.covers(self, deliveries: [Delivery], members: [Member], demand: Demand) -> Bool {
  every delivery in deliveries {
    members.get(delivery.member) is some(member) and @is_owed(delivery.piece, member, demand)
  }
}

// The first `ration` deliveries may be of the passage, for anyone in the company.
spec fn Tier.covers_all_but(
  self,
  ration: Int,
  deliveries: [Delivery],
  members: [Member],
  demand: Demand,
) -> Bool {
  every at, delivery in deliveries {
    members.get(delivery.member) is some(member)
      and (@is_owed(delivery.piece, member, demand)
        or (at < ration and Tier.rest_of_company.is_owed(delivery.piece, member, demand)))
  }
}

spec fn room_of(member: Member) -> Int { member.device?.flow.room() else 0 }

spec fn count_for(deliveries: [Delivery], member: Int) -> Int {
  deliveries.count(delivery => delivery.member == member)
}

// These are all of the member's pieces in this tier, or as many as their path has room for.
spec fn Tier.is_enough(self, pieces: [Piece], member: Member, demand: Demand) -> Bool {
  pieces.size >= room_of(member) or every piece: Piece {
    if tier_of(piece, member, demand) == self { pieces.has(piece) }
  }
}

// Each member is sent all of their pieces in this tier, or as many as their path has room for.
spec fn Tier.is_served(self, deliveries: [Delivery], members: [Member], demand: Demand) -> Bool {
  every at, member in members {
    count_for(deliveries, at) >= room_of(member) or every piece: Piece {
      if tier_of(piece, member, demand) == self { deliveries.has(Delivery { member: at, piece }) }
    }
  }
}

// The deliveries have what the offer gives in this many turns.
spec fn has_taken(deliveries: [Delivery], offer: Offer, turns: Int) -> Bool {
  taken = min(turns, offer.pieces.size)
  count_for(deliveries, offer.member) >= taken and every turn in 0..taken {
    deliveries.has(Delivery { member: offer.member, piece: offer.pieces[turn] })
  }
}

// All that has changed is that the member's own deliveries are on their way.
spec fn was_sent(member: Member, before: Member, at: Size, deliveries: [Delivery]) -> Bool {
  member.differs_only_in_flow(before)
    and if member.device is some(it) and before.device is some(was) {
      it.flow.delay.probe_ends == was.flow.delay.probe_ends
        and it.flow.room() + count_for(deliveries, at) >= was.flow.room()
        and every piece: Piece {
          it.flow.carries(piece)
            == (was.flow.carries(piece) or deliveries.has(Delivery { member: at, piece }))
        }
    }
}

spec fn were_sent(members: [Member], before: [Member], deliveries: [Delivery]) -> Bool {
  members.size == before.size
    and every at, member in members { was_sent(member, before[at], at, deliveries) }
}

// More deliveries undo no tier's service, and one that they serve from then on is served in all.
proof fn serving_adds_up(
  tier: Tier,
  first: [Delivery],
  more: [Delivery],
  before: [Member],
  between: [Member],
  demand: Demand,
) {
  require were_sent(between, before, first)

  claim if tier.is_served(more, between, demand) { tier.is_served(first + more, before, demand) }
  claim every other: Tier {
    if other.is_served(first, before, demand) { other.is_served(first + more, before, demand) }
  }
}
