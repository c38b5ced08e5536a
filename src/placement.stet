// Whether the spans of one layer, on one text, follow that layer's rules. Every write asks, so each
// test takes time in proportion to the size of the text plus the number of spans.
import ./spans { Span }

// One layer's spans on a text of `size` characters, and what's asked of them.
pub data Sheet {
  size: Size,
  spans: List<Span>,
  may_overlap: Bool = true,
  containers: List<Span>? = none,  // If the layer nests in another, these are that one's spans.
  to_cover: List<Size> = [],       // The characters that must be in a span.
}

// Each has a span that's at fault. A gap's is a run of characters that should be covered.
pub type Breach = past_end | not_nested(Span) | overlaps(Span) | leaves_gap(Span)

pub fn Sheet.breach(self) -> Breach? {
  claim (result is none) == @is_sound()

  if @spans.any(span => span.end > @size) { return :past_end }
  if @containers is some(containers) and first_outside(@spans, containers, @size) is some(span) {
    return :not_nested(span)
  }

  if not @may_overlap and first_overlap(@spans, @size) is some(span) { return :overlaps(span) }
  :leaves_gap(try first_run(uncovered(@to_cover, @spans, @size)))
}

fn first_run(positions: [Size]) -> Span? {
  claim (result is none) == positions.is_empty()

  start = try positions.first()
  var size: Size = 1
  while positions.get(size) == start + size { size += 1 }
  Span { start, end: start + size }
}

pub spec fn Sheet.is_sound(self) -> Bool {
  ends_by(@spans, @size)
    and (if @containers is some(containers) { nests(@spans, containers) })
    and (@may_overlap or are_apart(@spans))
    and every at in @to_cover { at < @size and covers(@spans, at) }
}

pub spec fn ends_by(spans: [Span], size: Int) -> Bool {
  every span in spans { span.end <= size }
}

pub spec fn covers(spans: [Span], at: Int) -> Bool {
  any span in spans { span.start <= at < span.end }
}

pub spec fn nests(spans: [Span], containers: [Span]) -> Bool {
  every span in spans {
    any outer in containers { outer.start <= span.start and span.end <= outer.end }
  }
}

pub spec fn are_apart(spans: [Span]) -> Bool {
  every later in 0..spans.size {
    every earlier in 0..later {
      spans[earlier].end <= spans[later].start or spans[later].end <= spans[earlier].start
    }
  }
}

// Returns those of `positions` that aren't in any span.
pub fn uncovered(positions: [Size], spans: [Span], size: Size) -> List<Size> {
  claim every at in result { positions.has(at) and not (at < size and covers(spans, at)) }
  claim every at in positions { result.has(at) or (at < size and covers(spans, at)) }

  farthest = reach(spans, size)
  positions.filter(at => at >= size or farthest[at] <= at)
}

fn first_outside(spans: [Span], containers: [Span], size: Size) -> Span? {
  proved require ends_by(spans, size)
  claim (result is none) == nests(spans, containers)

  farthest = reach(containers, size)
  spans.first_where(span => span.end > farthest[span.start])
}

// Returns, for each character, the farthest end of any span that starts at or before it.
fn reach(spans: [Span], size: Size) -> List<Size> {
  claim result.size == size
  claim every at in 0..size { is_farthest(result[at], spans, 0, at) }

  var farthest = List.filled(size, Size(0))
  for done, span in spans {
    invariant every at in 0..size { is_farthest(farthest[at], spans[..done], at, at) }

    if span.start < size { farthest[span.start] = max(farthest[span.start], span.end) }
  }

  var so_far: Size = 0
  for next in 0..size {
    // The first pass looked only at the spans that start at each character. This one adds in
    // those that start earlier.
    invariant every at in 0..next { is_farthest(farthest[at], spans, 0, at) }

    so_far = max(so_far, farthest[next])
    farthest[next] = so_far
  }

  farthest
}

// Whether `end` is the farthest end of the spans that start from `first` to `last`, or 0 for none.
spec fn is_farthest(end: Int, spans: [Span], first: Int, last: Int) -> Bool {
  (every span in spans {
    if first <= span.start <= last { span.end <= end }
  }) and (end == 0 or any span in spans { first <= span.start <= last and span.end == end })
}

// Returns the first span that overlaps an earlier one.
fn first_overlap(spans: [Span], size: Size) -> Span? {
  proved require ends_by(spans, size)
  claim (result is none) == are_apart(spans)

  var is_taken = List.filled(size, false)
  for done, span in spans {
    invariant every at in 0..size { is_taken[at] == covers(spans[..done], at) }

    if is_taken[span.start..span.end].has(true) { return span }
    is_taken[span.start..span.end].fill(true)
  }

  none
}
