fn span(name: Name, start: u8) -> Span<Int> { Span { name, start, end: Int(start) + 1, what: 0 } }

test "changes are laid over what others have committed since, in order of time" {
  committed = [span("a", 1), span("b", 2)]
  var changes = Changes<Int>.new()
  changes.put(committed, span("a", 9))
  changes.put(committed, span("c", 3))
  changes.remove(committed, "b")
  expect changes.remove(committed, "b") fails :missing("b")
  expect changes.laid_over([span("a", 1), span("b", 2), span("d", 5)])
    == [span("c", 3), span("d", 5), span("a", 9)]
}

test "a name that someone else has added, changed or removed is a conflict until it's undone" {
  versions: List<List<Span<Int>>> = [[], [span("a", 1)], [span("a", 2)]]
  seen = versions[each(0..3)]
  latest = versions[each(0..3)]
  var changes = Changes<Int>.new()
  changes.put(seen, span("a", 7))
  if seen == latest {
    expect changes.laid_over(latest) == [span("a", 7)]
  } else {
    expect changes.laid_over(latest) fails :conflict("a")
  }

  changes.undo("a")
  expect changes.laid_over(latest) == latest
}

test "removing what the draft added leaves someone else's span of that name alone" {
  var changes = Changes<Int>.new()
  changes.put([], span("a", 1))
  changes.remove([span("a", 2)], "a")
  expect changes.laid_over([span("a", 2)]) == [span("a", 2)]
}

test "neither a list nor a draft grows without limit" {
  var changes = Changes<Int>.new()
  for i in 0..max_spans { changes.put([], span("{i}", 1)) }
  expect changes.laid_over([]).size == max_spans
  expect changes.laid_over([span("a", 1)]) fails :full

  for i in max_spans..2 * max_spans { changes.put([], span("{i}", 1)) }
  expect changes.put([], span("a", 1)) fails :full
}

test "a span that's over is left out, and isn't a conflict" {
  var changes = Changes<Int>.new()
  changes.put([span("a", 1)], span("a", 5))
  changes.put([], span("b", 1))
  expect changes.laid_over([], over_by: 2) == [span("a", 5)]
}
