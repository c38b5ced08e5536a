// Where a request puts a note, which it says by positions or by quoting the text's words.
import error
import unicode
import ./spans { Span }
import ./verse { Verse }

pub type Quote = Text where not it.is_empty(), "can't be empty"
pub type Occurrence = Int where it >= 1, "must be at least 1"

pub data Target { start: Int?, end: Int?, quote: Quote?, occurrence: Occurrence? }
  where quote is none or (start is none and end is none),
    "can't have a quote and also start or end",
    quote is not none or (start is not none and end is not none),
    "needs a quote, or both start and end",
    quote is not none or occurrence is none, "can't have an occurrence without a quote"

pub fn Target.positions(self) -> (Int, Int)? { (try @start, try @end) }

// What came of looking for a target. `count` is how often the text has its quote.
pub type Place = at(start: Int, end: Int) | ambiguous(count: Size) | not_found(count: Size)

// Returns `start` and `end`, or refuses the request. Those that were sent aren't checked here.
pub fn Place.positions(self) -> (Int, Int) {
  match self {
    :at(start, end) => (start, end)
    :ambiguous(count) => fail error.conflict(
      "the quote occurs {count} times, so say which occurrence",
      code: "ambiguous_quote",
    )
    :not_found(0) => fail error.conflict("the text doesn't have the quote", code: "quote_not_found")
    :not_found(count) =>
      fail error.conflict("the quote's last occurrence is number {count}", code: "quote_not_found")
  }
}

// Returns the place of each target.
pub fn locate(targets: [Target], verse: Verse) -> List<Place> {
  // A quote may occur 100,000 times, so it's looked for once for all the targets that have it.
  // Until then they're not found.
  var places = List<Place>(), by_quote = Map<Quote, List<Size>>()
  for i, target in targets {
    if target.quote is some(quote) { by_quote.get_or_insert(quote, []).push(i) }
    places.push(
      if target.positions() is some((start, end)) { :at(start, end) } else { :not_found(0) }
    )
  }

  if by_quote.is_empty() { return places }
  text = Decomposed(verse)
  for quote, quoting in by_quote {
    spans = text.occurrences(quote)
    for i in quoting { places[i] = choose(spans, targets[i].occurrence) }
  }

  places
}

fn choose(spans: [Span], occurrence: Occurrence?) -> Place {
  if occurrence is none and spans.size > 1 { return :ambiguous(spans.size) }
  span = spans.get((occurrence else 1) - 1) else return :not_found(spans.size)
  :at(span.start, span.end)
}

// A text in NFD, in which equivalent words have the same bytes. A quote isn't divided into
// characters, since where those end can depend on what's around them. `edges` has an item for each
// offset in `bytes` and for their end, which is its position in the text if it's between
// characters.
type Decomposed { bytes: List<u8>, edges: List<Size?> }

fn Decomposed.new(verse: Verse) -> Decomposed {
  var bytes = List<u8>(), edges: List<Size?> = [0]
  for at in 0..verse.size() {
    character = unicode.nfd(verse.character(at))
    bytes.extend(character)
    edges.grow_by(character.size - 1, none)
    edges.push(at + 1)
  }

  Decomposed { bytes, edges }
}

// Returns each span that has just the quote, in order. They may overlap.
fn Decomposed.occurrences(self, quote: Quote) -> List<Span> {
  wanted = unicode.nfd(quote)
  offsets_of(wanted, @bytes).filter_map(offset => {
    Span { start: try @edges[offset], end: try @edges[offset + wanted.size] }
  })
}

// Returns each offset at which `bytes` has `wanted`, in order.
fn offsets_of(wanted: [u8], bytes: [u8]) -> List<Size> {
  require not wanted.is_empty()

  var offsets = List<Size>()
  var last = bytes.find_bytes(wanted) else return offsets
  var step = 0
  loop {
    offsets.push(last)

    // If the text goes on as it did after the match before, the next one is as far on again.
    // Searching anew would read all of a long quote for each repeat in "la la la …".
    end = last + wanted.size
    if step == 0 or not bytes[end..].starts_with(bytes[end - step..end]) {
      step = 1 + (bytes[last + 1..].find_bytes(wanted) else return offsets)
    }

    last += step
  }
}
