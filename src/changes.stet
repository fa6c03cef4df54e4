// A draft's changes to one of the plan's lists. They're kept apart from the list, so that they can
// be laid over whatever has been committed since.
import ./refusal { Refusal }
import ./spans { Span, have_own_names }
import ./units { Name, Second }

// The most spans of one kind in a plan. That's nearly two years of sunlight in a low orbit.
pub const max_spans = 10_000

// `before` is what was committed under this name when the draft first touched it.
data Change<T> { before: Span<T>?, after: Span<T>? }

pub type Changes<T> { by_name: Map<Name, Change<T>> = Map() }
  claim every name, change in @by_name {
    if change.after is some(span) { span.name == name }
  }
  claim every name, change in @by_name {
    if change.before is some(span) { span.name == name }
  }

pub fn Changes.new<T>() -> Changes<T> { Changes {} }

// ## What the changes mean

pub spec fn Changes.touches<T>(self, name: Name) -> Bool { @by_name.has(name) }

pub spec fn Changes.saw<T: Copy + Equal>(self, span: Span<T>) -> Bool {
  @by_name.get(span.name) is some(change) and change.before == span
}

pub spec fn Changes.wants<T: Copy + Equal>(self, span: Span<T>) -> Bool {
  @by_name.get(span.name) is some(change) and change.after == span
}

pub spec fn Changes.wanted<T: Copy>(self, name: Name) -> Span<T>? { (try @by_name.get(name)).after }

pub spec fn Changes.agree_on<T: Copy + Equal>(self, others: Changes<T>, name: Name) -> Bool {
  @by_name.get(name) == others.by_name.get(name)
}

// Under the names that they don't touch, nothing is lost, altered or added.
pub spec fn Changes.keep_the_rest<T: Copy + Equal>(
  self,
  before: [Span<T>],
  after: [Span<T>],
  over_by: Int,
) -> Bool {
  every span: Span<T> {
    if not @touches(span.name) and span.end > over_by { after.has(span) == before.has(span) }
  }
}

// Under the names that they touch, the list has just what was asked for.
pub spec fn Changes.are_made_in<T: Copy + Equal>(self, after: [Span<T>], over_by: Int) -> Bool {
  every span: Span<T> {
    if @touches(span.name) { after.has(span) == (@wants(span) and span.end > over_by) }
  }
}

// Under the names that they touch, the list still has just what the draft first saw.
pub spec fn Changes.have_seen<T: Copy + Equal>(self, before: [Span<T>], over_by: Int) -> Bool {
  every span: Span<T> {
    if @touches(span.name) and span.end > over_by { before.has(span) == @saw(span) }
  }
}

// ## Editing

// Returns what the draft has under this name.
pub fn Changes.get<T: Copy>(self, committed: [Span<T>], name: Name) -> Span<T>? {
  if @by_name.get(name) is some(change) { return change.after }
  try committed.first_where(span => span.name == name)
}

// Returns what was committed under this name when the draft first touched it.
pub fn Changes.first_seen<T: Copy>(self, name: Name) -> Span<T>? { (try @by_name.get(name)).before }

// Adds a span, or replaces the one that has its name.
pub fn Changes.put<T: Copy + Equal + Owned>(edit self, committed: [Span<T>], span: Span<T>) {
  @set(committed, span.name, span)
}

pub fn Changes.remove<T: Copy + Equal + Owned>(edit self, committed: [Span<T>], name: Name) {
  if @get(committed, name) is none { fail Refusal.missing(name) }
  @set(committed, name, none)
}

// Forgets what the draft has done to this name.
pub fn Changes.undo<T>(edit self, name: Name) {
  if @by_name.swap_remove(name) is none { fail Refusal.missing(name) }
}

fn Changes.set<T: Copy + Equal + Owned>(
  edit self,
  committed: [Span<T>],
  name: Name,
  after: Span<T>?,
) {
  proved require if after is some(span) { span.name == name }

  claim every other: Name {
    other == name or @by_name.get(other) == (old @by_name).get(other)
  }

  claim if succeeds and after is some(span) { @wants(span) }

  // A second edit doesn't count as having seen what was committed since the first.
  claim if succeeds and @by_name.get(name) is some(made) {
    made.after == after and match (old @by_name).get(name) {
      some(earlier) => made.before == earlier.before
      none => made.before == committed.first_where(span => span.name == name)
    }
  }

  if edit @by_name.get(name) is some(change) {
    change.after = after
    if change.before is none and after is none { @by_name.swap_remove(name) }
    return
  }

  // There's room to remove a full list and load another.
  if @by_name.size >= 2 * max_spans { fail Refusal.full }
  before = @get(committed, name)
  @by_name[name] = Change { before, after }
}

// ## Committing

// Returns the list with these changes made, in order of time. Fails if one of them would overwrite
// something that the draft's owner hasn't seen. Spans that end by `over_by` don't count.
pub fn Changes.laid_over<T: Copy + Equal>(
  self,
  committed: [Span<T>],
  over_by: Second = 0,
) -> List<Span<T>> {
  claim if succeeds { @keep_the_rest(committed, result, over_by) }
  claim if succeeds { @are_made_in(result, over_by) }
  claim if succeeds and have_own_names(committed) { @have_seen(committed, over_by) }
  claim if succeeds and have_own_names(committed) { have_own_names(result) }

  // A conflict is only reported if there is one.
  claim if have_own_names(committed) and @have_seen(committed, over_by) { succeeds or fails :full }

  var list = List<Span<T>>(), replaced = Map<Name, Span<T>>()
  for at, span in committed {
    invariant every kept in list { not @touches(kept.name) and committed.has(kept) }
    invariant every i in 0..at {
      if @touches(committed[i].name) {
        replaced.has(committed[i].name)
      } else {
        list.has(committed[i])
      }
    }

    invariant every name, found in replaced { found.name == name and committed.has(found) }

    if @by_name.has(span.name) { replaced[span.name] = span } else { list.push(span) }
  }

  for name, change in @by_name {
    invariant every span in list {
      if @touches(span.name) { @wants(span) and span.end > over_by } else { committed.has(span) }
    }

    invariant every span in committed { @touches(span.name) or list.has(span) }
    invariant every done, made in @by_name {
      if not _rest.has(done) and made.after is some(span) and span.end > over_by { list.has(span) }
    }

    invariant every done, made in @by_name {
      _rest.has(done)
        or unless_over(replaced.get(done), over_by) == unless_over(made.before, over_by)
    }

    if unless_over(replaced.get(name), over_by) != unless_over(change.before, over_by) {
      prove if change.before is some(span) { @touches(span.name) and @saw(span) }
      prove if replaced.get(name) is some(span) { @touches(span.name) and committed.has(span) }
      fail Refusal.conflict(name)
    }

    if unless_over(change.after, over_by) is some(span) { list.push(span) }
  }

  if list.size > max_spans { fail Refusal.full }
  list.sort_by_int(span => span.start)
  list
}

fn unless_over<T: Copy>(span: Span<T>?, over_by: Second) -> Span<T>? {
  if span is some(it) and it.end > over_by { it } else { none }
}
