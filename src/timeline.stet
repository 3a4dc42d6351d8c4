// Lists that are indexed by the minute, so that they line up wherever each one begins. Minutes are
// counted from the start of a shift, and are negative before it.

// The minutes from `start` up to `end`.
pub data Span { start: Int, end: Int }

// It has this many more minutes on each side.
pub fn Span.widened(self, minutes: Size) -> Span {
  Span { start: @start - minutes, end: @end + minutes }
}

// An item for each minute from `start` on.
pub data Timeline<T> { start: Int, items: List<T> }

pub fn over<T>(span: Span, item_at: fn(Int) -> T) -> Timeline<T> {
  items = List.filled_by(span.end - span.start, i => item_at(span.start + i))
  Timeline { start: span.start, items }
}

pub fn Timeline.at(self, minute: Int) -> read T { @items[minute - @start] }

pub fn Timeline.get(self, minute: Int) -> read T? { @items.get(minute - @start) }

pub fn Timeline.during(self, span: Span) -> [T] { @items[span.start - @start..span.end - @start] }
