// A draft's changes to the contacts. They're like those to any other window, except that a drop has
// a deadline, since bytes that count as delivered can't be taken back (rule 12).
import ./changes { Changes }
import ./plan { Plan }
import ./refusal { Refusal }
import ./spans { Span }
import ./units { ByteRate, Name, Second }

pub type ContactChanges {
  pub readonly changes: Changes<ByteRate> = Changes.new(),

  // For each committed contact that was dropped, the time from which that's too late to commit.
  drop_deadlines: Map<Name, Int> = Map(),
}

pub fn ContactChanges.new() -> ContactChanges { ContactChanges {} }

// A new contact under a dropped one's name leaves that drop's deadline in force.
pub fn ContactChanges.put(edit self, committed: Plan, contact: Span<ByteRate>) {
  @changes.put(committed.contacts, contact)
}

// The drop has to be committed before the contact begins, or before it ends if it's under way
// already. This doesn't ask whether any picture needs it.
pub fn ContactChanges.drop(edit self, committed: Plan, name: Name, now: Second) {
  opens = max(now, committed.opening.at)
  shown = @changes.get(committed.contacts, name) else fail Refusal.missing(name)
  if shown.end <= opens { fail Refusal.missing(name) }
  @changes.remove(committed.contacts, name)

  // If the draft has only taken back a contact that it added, a colleague's of that name stays.
  if @changes.get(committed.contacts, name) is not none { return }
  dropped = committed.contacts.first_where(it => it.name == name) else return
  if dropped.end <= opens { return }

  deadline = if opens <= dropped.start { dropped.start + 1 } else { dropped.end }
  @drop_deadlines[name] = min(deadline, @drop_deadlines.get(name) else deadline)
}

pub fn ContactChanges.undo(edit self, name: Name) {
  @changes.undo(name)
  @drop_deadlines.swap_remove(name)
}

// By this time, it's too late to commit the drop of this contact.
pub spec fn ContactChanges.is_too_late(self, contact: Name, time: Int) -> Bool {
  @drop_deadlines.get(contact) is some(deadline) and deadline <= time
}

pub fn ContactChanges.check_drops_are_in_time(self, opens: Second) {
  claim if succeeds {
    every name: Name { not @is_too_late(name, opens) }
  }

  for name, deadline in @drop_deadlines {
    if deadline <= opens { fail Refusal.past(name) }
  }
}
