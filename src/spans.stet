// Everything on the timeline is a span: a named stretch of time, and what happens in it.
import ./physics { are_apart, happening }
import ./units { Name, Second }

// A span includes its start and not its end, so two can meet without overlapping.
pub data Span<T> { name: Name, start: Second, end: Second, what: T } where start < end

pub spec fn have_own_names<T: Equal>(spans: [Span<T>]) -> Bool {
  every a in spans {
    every b in spans {
      if a.name == b.name { a == b }
    }
  }
}

// Returns the position of the first span that starts before the one ahead of it has ended.
pub fn find_overlap<T>(spans: [Span<T>]) -> Size? {
  claim (result is none) == are_apart(spans)

  for i in 1..spans.size {
    if spans[i].start < spans[i - 1].end { return i }
  }

  none
}

// Returns what's happening at a time, and when that next changes, or `limit` if that's sooner. The
// spans have to be in order and apart.
pub fn steady<T: Copy>(spans: [Span<T>], time: Second, limit: Second) -> (T?, Second) {
  claim if time < limit { time < result.1 <= limit }
  claim if are_apart(spans) {
    every t in time..result.1 { happening(spans, t) == result.0 }
  }

  next = spans.get(spans.partition_point(span => span.end <= time)) else return (none, limit)
  if time < next.start { (none, min(next.start, limit)) } else { (next.what, min(next.end, limit)) }
}
