// Reads the rehearsal's folder.
import io
import json { Json }
import settings
import server/config
import ./audio { Frame }
import ./roster { Name, Person, Roster }
import ./tempo { Bpm, CountInEight, Eight, TempoMap, count_index }
import ./track { Track }

data TempoChange { eight: Eight, count: CountInEight = 1, bpm: Bpm }

data TrackEntry {
  name: Name,
  file: Text,
  first_count: Frame = 0,
  bpm: Bpm,
  changes: List<TempoChange> = [],
}

data TrackList is Json { tracks: List<TrackEntry> }
  where tracks.size > 0, "has no tracks",
    Set.of(tracks.map(track => track.name)).size == tracks.size, "two tracks have the same name"

pub data Setup { people: List<Person>, tracks: List<Track> } where tracks.size > 0

pub fn load(folder: Path) -> Setup {
  people = settings.json_file<Roster>("{folder}/people.json").people
  entries = settings.json_file<TrackList>("{folder}/tracks.json").tracks
  Setup { people, tracks: entries.map(entry => load_track(folder, entry)) }
}

fn load_track(folder: Path, entry: TrackEntry) -> Track {
  path = folder.inside(entry.file) else refuse(entry, "its file has to be inside the folder")
  file = io.read(path) catch e { refuse(entry, "{e}") }
  recording = audio.read_wav(file) catch problem { refuse(entry, problem.message) }
  map = tempo_map(entry)
  track = Track.of(entry.name, recording, map) else refuse(entry, "it ends before its first count")
  if map.changes.any((count, _) => count >= track.grid.counts()) {
    refuse(entry, "a tempo change is past its end")
  }

  track
}

fn tempo_map(entry: TrackEntry) -> TempoMap {
  changes = Map.of(entry.changes, change => (count_index(change.eight, change.count), change.bpm))
  if changes.size < entry.changes.size { refuse(entry, "two tempo changes are on the same count") }
  TempoMap { first_count: entry.first_count, bpm: entry.bpm, changes }
}

fn refuse(entry: TrackEntry, reason: LogLine) -> never {
  fail config.exit_error(2, "track {entry.name}: {reason}")
}
