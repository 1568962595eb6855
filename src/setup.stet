// Reads the rehearsal's folder.
import io
import json { Json }
import settings
import server/config
import ./audio
import ./roster { Name, Person, Roster }
import ./track { Track }

data TrackEntry { name: Name, file: Text }

data TrackList is Json { tracks: List<TrackEntry> }
  where tracks.size > 0, "has no tracks",
    Set.of(tracks.map(track => track.name)).size == tracks.size, "two tracks have the same name"

pub data Setup { people: List<Person>, tracks: List<Track> }

pub fn load(folder: Path) -> Setup {
  people = settings.json_file<Roster>("{folder}/people.json").people
  entries = settings.json_file<TrackList>("{folder}/tracks.json").tracks
  Setup { people, tracks: entries.map(entry => load_track(folder, entry)) }
}

fn load_track(folder: Path, entry: TrackEntry) -> Track {
  path = folder.inside(entry.file) else refuse(entry, "its file has to be inside the folder")
  file = io.read(path) catch e { refuse(entry, "{e}") }
  recording = audio.read_wav(file) catch problem { refuse(entry, problem.message) }
  Track(entry.name, recording)
}

fn refuse(entry: TrackEntry, reason: LogLine) -> never {
  fail config.exit_error(2, "track {entry.name}: {reason}")
}
