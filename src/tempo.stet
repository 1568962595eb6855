// Turns counts of eight into frames, through a map of tempo changes.
import ./audio { Frame, SampleRate }

pub const counts_per_eight = 8

pub type Thousandths = Decimal(3)
pub type Bpm = Thousandths where 20 <= it <= 400  // counts per minute

// People number both of these from 1. No track has this many eights.
pub type Eight = Int where 1 <= it <= 1_000_000
pub type CountInEight = Int where 1 <= it <= counts_per_eight

// Returns how many counts come before this one in its track.
pub fn count_index(eight: Eight, count: CountInEight) -> Size {
  claim result / 8 + 1 == eight and result % 8 + 1 == count

  (eight - 1) * counts_per_eight + count - 1
}

// `changes` has the new tempo at each count index where it changes.
pub data TempoMap { first_count: Frame, bpm: Bpm, changes: Map<Size, Bpm> }

// Counts are added up in these tiny parts of a frame, and only the total is rounded, so that the
// rounding doesn't build up over a long track.
const parts_per_frame = 1 << 28

fn parts_per_count(rate: SampleRate, bpm: Bpm) -> Int {
  claim parts_per_frame <= result <= 1 << 48

  60_000 * rate * parts_per_frame / bpm.units
}

// The frame at which each count of a track starts, and then the track's end. So the last count may
// be cut short.
pub type Grid { pub readonly edges: List<Frame> }
  claim @edges.size >= 2
  claim every i in 0..@edges.size {
    every j in 0..i { @edges[j] < @edges[i] }
  }

// Returns none if the track ends before its first count.
pub fn Grid.of(map: TempoMap, rate: SampleRate, frames: Frame) -> Grid? {
  claim (result is none) == (map.first_count >= frames)
  claim if result is some(grid) {
    grid.edges.last() == frames
      and nearest_frame(start_of(map, rate, grid.counts())) >= frames
      and every i in 0..grid.counts() { grid.edges[i] == nearest_frame(start_of(map, rate, i)) }
  }

  if map.first_count >= frames { return none }
  var edges = List<Frame>(), parts = map.first_count * parts_per_frame, bpm = map.bpm
  loop {
    invariant parts == start_of(map, rate, edges.size) and bpm == tempo_of(map, edges.size - 1)
    invariant every i in 0..edges.size { edges[i] < nearest_frame(parts) and edges[i] < frames }

    frame = (parts + parts_per_frame / 2) / parts_per_frame
    if frame >= frames { break }
    bpm = map.changes.get(edges.size) else bpm
    edges.push(frame)
    parts += parts_per_count(rate, bpm)
  }

  edges.push(frames)
  Grid { edges }
}

pub fn Grid.counts(self) -> Int { @edges.size - 1 }

// A count of one falls on this frame.
pub spec fn Grid.starts_an_eight(self, frame: Int) -> Bool {
  any count in 0..@counts() { count % 8 == 0 and @edges[count] == frame }
}

// Returns the number of the eight that a frame is in, which is 0 during the lead-in.
pub fn Grid.eight_at(self, frame: Frame) -> Int {
  @edges.partition_point(edge => edge <= frame).ceil_div(counts_per_eight)
}

// A count has the tempo of the latest change at or before it.
spec fn tempo_of(map: TempoMap, count: Int) -> Bpm {
  if count < 0 { map.bpm } else { map.changes.get(count) else tempo_of(map, count - 1) }
}

// A count starts when the one before it has lasted a minute divided by its tempo.
spec fn start_of(map: TempoMap, rate: Int, count: Int) -> Int {
  if count <= 0 { return map.first_count * parts_per_frame }
  minute = 60 * rate * parts_per_frame
  start_of(map, rate, count - 1) + minute * 1000 / tempo_of(map, count - 1).units
}

spec fn nearest_frame(parts: Int) -> Int { (2 * parts + parts_per_frame) / (2 * parts_per_frame) }
