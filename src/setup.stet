// Reads the rehearsal's folder.
import settings
import ./roster { Person, Roster }

pub data Setup { people: List<Person> }

pub fn load(folder: Path) -> Setup {
  Setup { people: settings.json_file<Roster>("{folder}/people.json").people }
}
