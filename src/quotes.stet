// Where a request puts a note, which it says by positions or by quoting the text's words.
import error
import unicode
import ./spans { Span }
import ./verse { Verse }

pub type Quote = Text where not it.is_empty(), "can't be empty"
pub type Occurrence = Int where it >= 1, "must be at least 1"

pub data Target { start: Int?, end: Int?, quote: Quote?, occurrence: Occurrence? }
  where quote is none or (start is none and end is none),
    "can't have a quote and also start or end",
    quote is not none or (start is not none and end is not none),
    "needs a quote, or both start and end",
    quote is not none or occurrence is none, "can't have an occurrence without a quote"

pub fn Target.positions(self) -> (Int, Int)? { (try @start, try @end) }

// What came of looking for a target. `count` is how often the text has its quote.
pub type Lookup = at(start: Int, end: Int) | ambiguous(count: Size) | not_found(count: Size)

// Returns `start` and `end`, or refuses the request. Those that were sent aren't checked here.
pub fn Lookup.positions(self) -> (Int, Int) {
  claim if self is :at(start, end) { succeeds and result == (start, end) } else { fails }

  match self {
    :at(start, end) => (start, end)
    :ambiguous(count) => fail error.conflict(
      "the quote occurs {count} times, so say which occurrence",
      code: "ambiguous_quote",
    )
    :not_found(0) => fail error.conflict("the text doesn't have the quote", code: "quote_not_found")
    :not_found(count) =>
      fail error.conflict("the quote's last occurrence is number {count}", code: "quote_not_found")
  }
}

// Looks for each target.
pub fn locate(targets: [Target], verse: Verse) -> List<Lookup> {
  claim result.size == targets.size
  claim every i in 0..targets.size { targets[i].has_lookup(verse, result[i]) }

  // A quote may occur 100,000 times, so it's looked for once for all the targets that have it.
  // Until then they're not found.
  var lookups = List<Lookup>(), by_quote = Map<Quote, List<Size>>()
  for i, target in targets {
    invariant lookups.size == i
    invariant every j in 0..i {
      if targets[j].quote is some(quote) {
        by_quote.get(quote) is some(quoting) and quoting.has(j)
      } else {
        targets[j].has_lookup(verse, lookups[j])
      }
    }

    invariant every quote, quoting in by_quote {
      every j in quoting { j < i and targets[j].quote == quote }
    }

    if target.quote is some(quote) { by_quote.get_or_insert(quote, []).push(i) }
    lookups.push(
      if target.positions() is some((start, end)) { :at(start, end) } else { :not_found(0) }
    )
  }

  if by_quote.is_empty() { return lookups }
  text = Decomposed(verse)
  for quote, quoting in by_quote {
    invariant lookups.size == targets.size
    invariant every j in 0..targets.size {
      (targets[j].quote is some(other) and _rest.has(other))
        or targets[j].has_lookup(verse, lookups[j])
    }

    spans = text.occurrences(quote)
    prove are_occurrences(spans, verse, quote)
    spec earlier = lookups
    for done, i in quoting {
      invariant every j in 0..targets.size { targets[j].quote == quote or lookups[j] == earlier[j] }
      invariant every j in quoting[..done] { targets[j].has_lookup(verse, lookups[j]) }

      lookups[i] = choose(spans, targets[i].occurrence)
    }
  }

  lookups
}

// Rule 12. Positions are passed on as they were sent.
spec fn Target.has_lookup(self, verse: Verse, lookup: Lookup) -> Bool {
  quote = @quote else return lookup is :at(start, end) and @start == start and @end == end
  any spans: List<Span> {
    are_occurrences(spans, verse, quote) and is_choice(lookup, spans, @occurrence)
  }
}

spec fn has_quote(verse: Verse, span: Span, quote: Str) -> Bool {
  span.end <= verse.length() and verse.decomposed(span.start, span.end) == unicode.nfd(quote).bytes
}

// Whether these are all of the spans that have the quote, in the order that they begin.
spec fn are_occurrences(spans: [Span], verse: Verse, quote: Str) -> Bool {
  (every span in spans { has_quote(verse, span, quote) })
    and (every span: Span {
      if has_quote(verse, span, quote) { spans.has(span) }
    })
    and every i in 1..spans.size { spans[i - 1].start < spans[i].start }
}

spec fn is_choice(lookup: Lookup, spans: [Span], occurrence: Occurrence?) -> Bool {
  number = occurrence else 1
  match lookup {
    :at(start, end) => (occurrence is not none or spans.size == 1)
      and number <= spans.size
      and spans[number - 1].start == start
      and spans[number - 1].end == end
    :ambiguous(count) => occurrence is none and count == spans.size and count > 1
    :not_found(count) => count == spans.size and count < number
  }
}

// The harm that must never happen: a note on other words, or on one of several that nobody chose.
pub proof fn is_never_guessed(target: Target, verse: Verse, span: Span, other: Span) {
  require target.has_lookup(verse, :at(span.start, span.end))
  claim if target.quote is some(quote) {
    has_quote(verse, span, quote)
      and (target.occurrence is not none or other == span or not has_quote(verse, other, quote))
  }
}

fn choose(spans: [Span], occurrence: Occurrence?) -> Lookup {
  claim is_choice(result, spans, occurrence)

  if occurrence is none and spans.size > 1 { return :ambiguous(spans.size) }
  span = spans.get((occurrence else 1) - 1) else return :not_found(spans.size)
  :at(span.start, span.end)
}

// A text in NFD, in which equivalent words have the same bytes. A quote isn't divided into
// characters, since where those end can depend on what's around them. `edges` has an item for each
// offset in `bytes` and for their end, which is its position in the text if it's between
// characters.
type Decomposed { bytes: List<u8>, edges: List<Size?>, verse: ProofOnly<Verse> }
  claim is_decomposed(@bytes, @edges, @verse, @verse.length())

spec fn offset_of(verse: Verse, position: Int) -> Int { verse.decomposed(0, position).size }

// Whether it has the verse's first `count` characters.
spec fn is_decomposed(bytes: [u8], edges: [Size?], verse: Verse, count: Int) -> Bool {
  bytes == verse.decomposed(0, count)
    and edges.size == bytes.size + 1
    and (every at in 0..=count {
      edges.get(offset_of(verse, at)) is some(some(edge)) and edge == at
    })
    and every offset in 0..edges.size {
      if edges[offset] is some(at) { at <= count and offset_of(verse, at) == offset }
    }
}

fn Decomposed.new(verse: Verse) -> Decomposed {
  claim identical(result.verse, verse)

  var bytes = List<u8>(), edges: List<Size?> = [0]
  for at in 0..verse.size() {
    invariant is_decomposed(bytes, edges, verse, at)

    character = unicode.nfd(verse.character(at))
    if character.is_empty() { panic("every character has a code point") }
    bytes.extend(character)
    edges.grow_by(character.size - 1, none)
    edges.push(at + 1)
  }

  Decomposed { bytes, edges, verse: proof_only(verse) }
}

// Returns each span that has just the quote, in order. They may overlap.
fn Decomposed.occurrences(self, quote: Quote) -> List<Span> {
  spec verse = @verse
  claim are_occurrences(result, verse, quote)

  wanted = unicode.nfd(quote)
  offsets = offsets_of(wanted, @bytes)
  proof offsets_are_in_order(verse)
  prove every span: Span {
    has_quote(verse, span, quote)
      == (span.end <= verse.length()
        and appears_at(@bytes, wanted, offset_of(verse, span.start))
        and offset_of(verse, span.start) + wanted.size == offset_of(verse, span.end))
  } by {
    if span.end <= verse.length() { span_is_between_offsets(verse, span, wanted) }
  }

  var spans = List<Span>()
  for done, offset in offsets {
    invariant every span in spans {
      has_quote(verse, span, quote)
        and done > 0
        and offset_of(verse, span.start) <= offsets[done - 1]
    }

    invariant every i in 1..spans.size { spans[i - 1].start < spans[i].start }
    invariant every span: Span {
      if has_quote(verse, span, quote) {
        spans.has(span) or (done < offsets.size and offsets[done] <= offset_of(verse, span.start))
      }
    }

    if @edges[offset] is some(start) and @edges[offset + wanted.size] is some(end) {
      spans.push(Span { start, end })
    }
  }

  spans
}

// Returns each offset at which `bytes` has `wanted`, in order.
fn offsets_of(wanted: [u8], bytes: [u8]) -> List<Size> {
  require not wanted.is_empty()
  claim are_offsets(result, wanted, bytes, bytes.size + 1)

  var offsets = List<Size>()
  var last = bytes.find_bytes(wanted) else return offsets
  var step = 0
  loop {
    invariant appears_at(bytes, wanted, last) and are_offsets(offsets, wanted, bytes, last)
    invariant step == 0
      or (step > 0
        and appears_at(bytes, wanted, last - step)
        and every at in last - step + 1..last { not appears_at(bytes, wanted, at) })

    offsets.push(last)

    // If the text goes on as it did after the match before, the next one is as far on again.
    // Searching anew would read all of a long quote for each repeat in "la la la …".
    end = last + wanted.size
    if step == 0 or not bytes[end..].starts_with(bytes[end - step..end]) {
      step = 1 + (bytes[last + 1..].find_bytes(wanted) else return offsets)
    } else {
      proof repeats(wanted, bytes, last, step)
    }

    last += step
  }
}

// Whether these are all of the offsets below `limit` at which `bytes` has `wanted`, in order.
spec fn are_offsets(offsets: [Size], wanted: [u8], bytes: [u8], limit: Int) -> Bool {
  (every offset in offsets { offset < limit and appears_at(bytes, wanted, offset) })
    and (every offset in 0..limit {
      if appears_at(bytes, wanted, offset) { offsets.has(offset) }
    })
    and every later in 0..offsets.size {
      every earlier in 0..later { offsets[earlier] < offsets[later] }
    }
}

// What follows two matches alike has its matches in the same places.
proof fn repeats(wanted: [u8], bytes: [u8], last: Int, step: Int) {
  spec end = last + wanted.size

  require step > 0, appears_at(bytes, wanted, last - step), appears_at(bytes, wanted, last)
  require end + step <= bytes.size, bytes[end..end + step] == bytes[end - step..end]

  claim every at in last..=last + step {
    appears_at(bytes, wanted, at) == appears_at(bytes, wanted, at - step)
  }
}

proof fn decomposed_splits(verse: Verse, start: Int, middle: Int, end: Int) {
  require start <= middle <= end
  decreases end - middle
  claim verse.decomposed(start, end)
    == verse.decomposed(start, middle) + verse.decomposed(middle, end)

  if middle < end { decomposed_splits(verse, start, middle, end - 1) }
}

proof fn offsets_are_in_order(verse: Verse) {
  claim every a: Size {
    every b: Size {
      if a <= b { offset_of(verse, a) <= offset_of(verse, b) }
    }
  } by {
    if a <= b { decomposed_splits(verse, 0, a, b) }
  }
}

proof fn span_is_between_offsets(verse: Verse, span: Span, wanted: [u8]) {
  require span.end <= verse.length()
  claim (verse.decomposed(span.start, span.end) == wanted)
    == (appears_at(verse.decomposed(0, verse.length()), wanted, offset_of(verse, span.start))
      and offset_of(verse, span.start) + wanted.size == offset_of(verse, span.end))

  decomposed_splits(verse, 0, span.start, span.end)
  decomposed_splits(verse, 0, span.end, verse.length())
}
