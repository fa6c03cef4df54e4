// A draft's changes to one of the plan's lists. They're kept apart from the list, so that they can
// be laid over whatever has been committed since.
import ./refusal { Refusal }
import ./spans { Span }
import ./units { Name, Second }

// The most spans of one kind in a plan. That's nearly two years of sunlight in a low orbit.
pub const max_spans = 10_000

// `before` is what was committed under this name when the draft first touched it.
data Change<T> { before: Span<T>?, after: Span<T>? }

pub type Changes<T> { by_name: Map<Name, Change<T>> = Map() }

pub fn Changes.new<T>() -> Changes<T> { Changes {} }

// Returns what the draft has under this name.
pub fn Changes.get<T: Copy>(self, committed: [Span<T>], name: Name) -> Span<T>? {
  if @by_name.get(name) is some(change) { return change.after }
  try committed.first_where(span => span.name == name)
}

// Adds a span, or replaces the one that has its name.
pub fn Changes.put<T: Copy + Owned>(edit self, committed: [Span<T>], span: Span<T>) {
  @set(committed, span.name, span)
}

pub fn Changes.remove<T: Copy + Owned>(edit self, committed: [Span<T>], name: Name) {
  if @get(committed, name) is none { fail Refusal.missing(name) }
  @set(committed, name, none)
}

// Forgets what the draft has done to this name.
pub fn Changes.undo<T>(edit self, name: Name) {
  if @by_name.swap_remove(name) is none { fail Refusal.missing(name) }
}

fn Changes.set<T: Copy + Owned>(edit self, committed: [Span<T>], name: Name, after: Span<T>?) {
  if edit @by_name.get(name) is some(change) {
    change.after = after
    if change.before is none and after is none { @by_name.swap_remove(name) }
    return
  }

  // There's room to remove a full list and load another.
  if @by_name.size >= 2 * max_spans { fail Refusal.full }
  before = @get(committed, name)
  @by_name[name] = Change { before, after }
}

// Returns the list with these changes made, in order of time. Fails if one of them would overwrite
// something that the draft's owner hasn't seen. Spans that end by `over_by` don't count.
pub fn Changes.laid_over<T: Copy + Equal>(
  self,
  committed: [Span<T>],
  over_by: Second = 0,
) -> List<Span<T>> {
  var list = List<Span<T>>(), replaced = Map<Name, Span<T>>()
  for span in committed {
    if @by_name.has(span.name) { replaced[span.name] = span } else { list.push(span) }
  }

  for name, change in @by_name {
    if unless_over(replaced.get(name), over_by) != unless_over(change.before, over_by) {
      fail Refusal.conflict(name)
    }

    if unless_over(change.after, over_by) is some(span) { list.push(span) }
  }

  if list.size > max_spans { fail Refusal.full }
  list.sort_by_int(span => span.start)
  list
}

fn unless_over<T: Copy>(span: Span<T>?, over_by: Second) -> Span<T>? {
  if span is some(it) and it.end > over_by { it } else { none }
}
