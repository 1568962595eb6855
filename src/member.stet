// Someone who is invited, and their device if it's connected.
import ./commands { Refusal }
import ./device { Device }
import ./roster { Name, Person, Role }
import ./succession { Succession }

// A start waits for each member who is required.
pub type Member {
  pub readonly name: Name,
  pub readonly role: Role,
  pub readonly is_required: Bool,
  pub device: Device? = none,
  pub readonly succession: Succession = Succession(),
}
  claim not (@is_required and @role is :viewer)

pub fn Member.new(person: Person) -> Member {
  claim result.role == person.role and result.is_required == (person.role is :dancer)

  Member { name: person.name, role: person.role, is_required: person.role is :dancer }
}

// Nothing about them has changed, except for the record of what's on its way to their device.
pub spec fn Member.differs_only_in_flow(self, before: Member) -> Bool {
  if @succession != before.succession { return false }
  @role == before.role and @is_required == before.is_required and match (@device, before.device) {
    (some(it), some(was)) => it.instance == was.instance
      and it.changes_speed == was.changes_speed
      and it.last_contact == was.last_contact
      and it.clock == was.clock
      and identical(it.holdings, was.holdings)
      and it.seat == was.seat
      and it.answer == was.answer
    (none, none) => true
    else => false
  }
}

pub fn Member.change_device(edit self, take device: Device) {
  @succession.record(device.instance, @device?.instance)
  @device = device
}

pub fn Member.set_required(edit self, is_required: Bool) fails Refusal {
  if is_required and @role is :viewer { fail :is_viewer }
  @is_required = is_required
}
