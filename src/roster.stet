// The people who are invited to a rehearsal.
import json { Json }

pub const max_name_size = 32
pub const max_people = 100

pub type Name = Text
  where 1 <= it.size <= max_name_size, "must have 1 to 32 bytes",
    it.bytes.all(byte => byte >= ' '), "can't have control characters"

// The secret that a person's device shares with the server.
pub type Key = Text where it.size >= 16, "must have at least 16 bytes"

pub type Role = choreographer | dancer | viewer

pub data Person { name: Name, role: Role, key: Key }

pub data Roster { people: List<Person> }
  where people.size <= max_people, "can't have more than 100 people",
    people.any(person => person.role is :choreographer), "has no choreographer",
    Set.of(people.map(person => person.name)).size == people.size, "two people have the same name",
    Set.of(people.map(person => person.key)).size == people.size, "two people have the same key"

pub Roster is Json
