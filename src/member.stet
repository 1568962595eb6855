// Someone who is invited, and their device if it's connected.
import ./device { Device }
import ./roster { Name, Person, Role }

pub data Member { name: Name, role: Role, device: Device? = none }

pub fn Member.new(person: Person) -> Member { Member { name: person.name, role: person.role } }
