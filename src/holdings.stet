// Which pieces of one track a device has confirmed.
import bitset { BitSet }
import ./audio { Frame, Piece, frames_per_piece }

// The frames from `from` up to but not including `to`.
pub data Span { from: Frame, to: Frame } where from <= to

pub const every_frame = Span { from: 0, to: 1 << 31 }

pub spec fn Span.has(self, frame: Int) -> Bool { @from <= frame < @to }

// One of the piece's frames is in the span.
pub spec fn Span.touches(self, piece: Int) -> Bool {
  max(@from, piece * frames_per_piece) < min(@to, (piece + 1) * frames_per_piece)
}

pub spec fn any_touches(spans: [Span], piece: Int) -> Bool {
  any span in spans { span.touches(piece) }
}

// `track` is a position in the list of tracks.
pub type Holdings { pub readonly track: Size, missing: BitSet }

pub spec fn Holdings.has_frame(self, frame: Int) -> Bool {
  not @missing.has(frame / frames_per_piece)
}

// These are the earlier holdings, with the pieces in the runs and no others.
pub spec fn Holdings.adds_to(self, earlier: Holdings, runs: [(Piece, Piece)]) -> Bool {
  @track == earlier.track and every piece: Int {
    @lacks(piece) == (earlier.lacks(piece) and not any (from, to) in runs { from <= piece < to })
  }
}

pub fn Holdings.new(track: Size, piece_count: Piece) -> Holdings {
  claim result.track == track
  claim every frame in 0..piece_count * frames_per_piece { not result.has_frame(frame) }

  Holdings { track, missing: BitSet().complement(piece_count) }
}

// Records that the device has the pieces from `from` up to but not including `to`.
pub fn Holdings.confirm(edit self, from: Piece, to: Piece) {
  claim every piece: Int {
    @lacks(piece) == ((old self).lacks(piece) and not from <= piece < to)
  }

  var next: Int = from
  while @missing.first_from(next) is some(found) and found < to {
    invariant from <= next and (next == from or next <= to)
    invariant every piece: Int {
      @lacks(piece) == ((old self).lacks(piece) and not from <= piece < next)
    }

    @missing.remove(found)
    next = found + 1
  }
}

pub fn Holdings.lacks(self, piece: Int) -> Bool { @missing.has(piece) }

// Returns the first piece that has a frame of the span and isn't confirmed, looking from `from` on.
pub fn Holdings.first_missing(self, span: Span, from: Size = 0) -> Piece? {
  claim if result is some(piece) {
    frame = max(span.from, piece * frames_per_piece)
    span.has(frame) and not @has_frame(frame)
  }

  if span.from == span.to { return none }
  piece = try @missing.first_from(max(from, span.from / frames_per_piece))
  if piece < span.to.ceil_div(frames_per_piece) { piece } else { none }
}

// Counts the span's missing pieces from `from` up to but not including `to`.
pub fn Holdings.count_missing(self, span: Span, from: Size, to: Size) -> Int {
  @missing.count_in(from, min(to, span.to.ceil_div(frames_per_piece)))
}

// This is rounded down, so it's 100 only if nothing is missing.
pub fn Holdings.percent_of(self, span: Span) -> Int {
  require span.from < span.to

  first = span.from / frames_per_piece
  end = span.to.ceil_div(frames_per_piece)
  100 * (end - first - @missing.count_in(first, end)) / (end - first)
}

pub fn Holdings.covers(self, span: Span) -> Bool {
  claim result == every frame in span.from..span.to { @has_frame(frame) }

  @first_missing(span) is none
}
