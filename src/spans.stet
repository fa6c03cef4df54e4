// Everything on the timeline is a span: a named stretch of time, and what happens in it.
import ./units { Name, Second }

// A span includes its start and not its end, so two can meet without overlapping.
pub data Span<T> { name: Name, start: Second, end: Second, what: T } where start < end

// Returns the position of the first span that starts before the one ahead of it has ended.
pub fn find_overlap<T>(spans: [Span<T>]) -> Size? {
  for i in 1..spans.size {
    if spans[i].start < spans[i - 1].end { return i }
  }

  none
}
