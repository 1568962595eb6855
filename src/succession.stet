// Which of one person's devices have been replaced. A device is known by its instance.

const max_replaced = 8

// `newest` is the device that she started last, which may have been forgotten since.
pub type Succession {
  pub readonly newest: Text? = none,
  pub readonly replaced: List<Text> = [],  // with the latest first
}

pub fn Succession.new() -> Succession { Succession {} }

pub fn Succession.was_replaced(self, instance: Text?) -> Bool {
  instance is some(it) and @replaced.has(it)
}

// A device that gets in replaces the one that was in. If it's freshly started, it also replaces
// the newest before it, so that one can't come back from a long outage and take over.
pub spec fn Succession.follows(self, before: Succession, entrant: Text?, ousted: Text?) -> Bool {
  is_fresh = entrant != before.newest and not before.was_replaced(entrant)
  outdated = if is_fresh { before.newest } else { none }
  @newest == (if is_fresh { entrant } else { before.newest })
    and (ousted is none or @was_replaced(ousted))
    and (outdated is none or @was_replaced(outdated))
    and every it in @replaced { before.replaced.has(it) or it == ousted or it == outdated }
}

pub fn Succession.record(edit self, entrant: Text?, ousted: Text?) {
  claim @follows(old self, entrant, ousted)

  if entrant != @newest and not @was_replaced(entrant) {
    @note_replaced(@newest)
    @newest = entrant
  }

  @note_replaced(ousted)
}

fn Succession.note_replaced(edit self, instance: Text?) {
  // It goes first, and no other falls back by more than one place, or is dropped before it's ninth.
  claim if instance is none { @replaced == old @replaced } else { @replaced.first() == instance }
  claim every at, other in old @replaced {
    at >= 7 or other == instance or @replaced.get(at) == other or @replaced.get(at + 1) == other
  }

  it = instance else return
  if @replaced.find(it) is some(at) { _ = @replaced.remove(at) }
  @replaced.insert(0, it)
  @replaced.truncate(max_replaced)
}
