// Which of one person's devices have been replaced. A device is known by its instance.

const max_replaced = 8

// `newest` is the device that she started last, which may have been forgotten since.
pub type Succession {
  pub readonly newest: Text? = none,
  pub readonly replaced: List<Text> = [],  // with the latest first
}

pub fn Succession.new() -> Succession { Succession {} }

pub fn Succession.was_replaced(self, instance: Text?) -> Bool {
  instance is some(it) and @replaced.has(it)
}

spec fn Succession.has_in_latest(self, count: Int, instance: Text?) -> Bool {
  instance is none or any at, it in @replaced { at < count and it == instance }
}

// A device that gets in replaces the one that was in. If it's freshly started, it also replaces
// the newest before it, so that one can't come back from a long outage and take over. Those
// go first on the record, and no other is dropped until it's ninth.
pub spec fn Succession.follows(self, before: Succession, entrant: Text?, ousted: Text?) -> Bool {
  is_fresh = entrant != before.newest and not before.was_replaced(entrant)
  outdated = if is_fresh { before.newest } else { none }
  additions = (if ousted is none { 0 } else { 1 })
    + (if outdated is none or outdated == ousted { 0 } else { 1 })
  @newest == (if is_fresh { entrant } else { before.newest })
    and @has_in_latest(1, ousted)
    and @has_in_latest(additions, outdated)
    and (every at, it in before.replaced {
      at + additions >= 8 or @has_in_latest(at + additions + 1, it)
    })
    and every it in @replaced { before.replaced.has(it) or it == ousted or it == outdated }
}

pub fn Succession.record(edit self, entrant: Text?, ousted: Text?) {
  claim @follows(old self, entrant, ousted)

  if entrant != @newest and not @was_replaced(entrant) {
    @note_replaced(@newest)
    @newest = entrant
  }

  @note_replaced(ousted)
}

fn Succession.note_replaced(edit self, instance: Text?) {
  it = instance else return
  if @replaced.find(it) is some(at) { _ = @replaced.remove(at) }
  @replaced.insert(0, it)
  @replaced.truncate(max_replaced)
}
