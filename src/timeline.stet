// A cursor over a plan's timeline. It keeps the plan as it was when the cursor was opened, so its
// pages agree with each other whatever is edited or committed meanwhile.
import ./physics { arrives_at }
import ./plan { Level, Picture, Plan, sale_of }
import ./projection { Forecast }
import ./spans { Span }
import ./units { Second, time_text }

// Events at the same time are listed in this order, so what ends comes before what begins.
table EventKind | word: Str {
  now           | "now"
  picture_end   | "picture-end"
  arrival       | "arrival"
  contact_end   | "contact-end"
  sun_end       | "sun-end"
  sun           | "sun"
  contact       | "contact"
  target        | "target"
  turn          | "turn"
  picture       | "picture"
  horizon       | "horizon"
}

// `index` is a position in the plan's list of that kind of thing.
data Event { at: Second, kind: EventKind, index: Size = 0 }

pub type Cursor { plan: Plan, forecast: Forecast, events: List<Event>, fetched: Size }
  claim @forecast.is_of(@plan)
  claim lists_arrivals(@plan, @events, @plan.pictures.size)

// Each arrival is at the second when its last byte lands, and the first `count` pictures have one.
spec fn lists_arrivals(plan: Plan, events: [Event], count: Int) -> Bool {
  every event in events {
    if event.kind is :arrival { arrives_at(plan, event.index, event.at) }
  }
    and every i in 0..count {
      any event in events { event.kind is :arrival and event.index == i }
    }
}

// Starts at the first event that's no earlier than `from`. Fails if the plan has a fault.
pub fn Cursor.open(take plan: Plan, from: Second) -> Cursor {
  claim if succeeds { result.plan == old plan }

  forecast = projection.check(plan)
  events = list_events(plan, forecast)
  fetched = events.partition_point(event => event.at < from)
  Cursor { plan, forecast, events, fetched }
}

pub fn Cursor.remaining(self) -> Int { @events.size - @fetched }

// Returns the next rows, up to `count` of them.
pub fn Cursor.fetch(edit self, count: Size) -> List<Text> {
  rows = @events[@fetched..].first_items(count).map(event => @row(event))
  @fetched += rows.size
  rows
}

fn list_events(plan: Plan, forecast: Forecast) -> List<Event> {
  claim if forecast.is_of(plan) { lists_arrivals(plan, result, plan.pictures.size) }

  // What's already under way is listed at the opening.
  opens = plan.opening.at
  var events: List<Event> = [
    Event { at: opens, kind: :now },
    Event { at: plan.horizon(), kind: :horizon },
  ]
  for index, window in plan.sunlight {
    events.push(Event { at: max(window.start, opens), kind: :sun, index })
    events.push(Event { at: window.end, kind: :sun_end, index })
  }

  for index, window in plan.contacts {
    events.push(Event { at: max(window.start, opens), kind: :contact, index })
    events.push(Event { at: window.end, kind: :contact_end, index })
  }

  for index, window in plan.views {
    events.push(Event { at: max(window.start, opens), kind: :target, index })
  }

  for index, picture in plan.pictures {
    invariant if forecast.is_of(plan) { lists_arrivals(plan, events, index) }

    turns_at = max(plan.turn_start(index), opens)
    if turns_at < picture.start { events.push(Event { at: turns_at, kind: :turn, index }) }
    events.push(Event { at: max(picture.start, opens), kind: :picture, index })
    if picture.end > opens {
      events.push(Event { at: picture.end, kind: :picture_end, index })
    }

    events.push(Event { at: forecast.arrival(index), kind: :arrival, index })
  }

  events.sort_by(event => (event.at, Int(event.kind)))
  events
}

fn Cursor.row(self, event: Event) -> Text {
  claim result.starts_with("{time_text(event.at)} {event.kind.word} {@subject(event)}")

  row = "{time_text(event.at)} {event.kind.word} {@subject(event)}"

  // A target can be in view after the horizon, where the levels aren't known.
  if event.at > @plan.horizon() { return row }
  "{row} {level_text(@level_at(event.at))}"
}

fn Cursor.level_at(self, at: Second) -> Level {
  claim result.at == at and physics.is_true_level(@plan, result)

  projection.advance(@plan, @forecast.stop_by(at), at).level
}

// Returns the name of what an event is about, and any details of it.
fn Cursor.subject(self, event: Event) -> Text {
  claim if event.kind is :arrival { result == @plan.pictures[event.index].name }
  claim if event.kind is :picture {
    any time: Second {
      arrives_at(@plan, event.index, time)
        and result.ends_with("arrives={time_text(time)}{quote_text(@plan.pictures[event.index])}")
    }
  }

  i = event.index
  match event.kind {
    :now | :horizon => "-"
    :sun => "{span_text(@plan.sunlight[i])} watts={@plan.sunlight[i].what}"
    :sun_end => @plan.sunlight[i].name
    :contact => "{span_text(@plan.contacts[i])} rate={@plan.contacts[i].what}"
    :contact_end => @plan.contacts[i].name
    :target => {
      view = @plan.views[i]
      "{span_text(view)} target={view.what.target} roll={view.what.roll}"
    }
    :turn => "{@plan.pictures[i].name} roll={@plan.pictures[i].what.aim.roll}"
    :picture => {
      picture = @plan.pictures[i].what
      "{span_text(@plan.pictures[i])} target={picture.aim.target} seller={picture.seller} "
        + "bytes={picture.bytes} due={time_text(picture.due)} "
        + "arrives={time_text(@forecast.arrival(i))}{quote_text(@plan.pictures[i])}"
    }
    :picture_end | :arrival => @plan.pictures[i].name
  }
}

// Shows a seller which customers were told of another start.
fn quote_text(picture: Span<Picture>) -> Text {
  quoted = sale_of(picture).quoted
  if picture.start == quoted { "" } else { " quoted={time_text(quoted)}" }
}

fn span_text<T>(span: Span<T>) -> Text {
  "{span.name} from={time_text(span.start)} to={time_text(span.end)}"
}

fn level_text(level: Level) -> Text {
  Level { charge, captured, delivered, aboard, .. } = level
  "charge={charge} captured={captured} delivered={delivered} aboard={aboard}"
}
