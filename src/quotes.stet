// Finds where a text has the words that someone quoted.
import unicode
import ./spans { Span }
import ./verse { Verse }

pub type Quote = Text where not it.is_empty(), "can't be empty"

// A text in NFD, in which equivalent words have the same bytes. A quote isn't divided into
// characters, since where those end can depend on what's around them. `edges` has an item for each
// offset in `bytes` and for their end, which is its position in the text if it's between
// characters.
type Decomposed { bytes: List<u8>, edges: List<Size?> }

fn Decomposed.new(verse: Verse) -> Decomposed {
  var bytes = List<u8>(), edges: List<Size?> = [0]
  for at in 0..verse.size() {
    character = unicode.nfd(verse.character(at))
    bytes.extend(character)
    edges.grow_by(character.size - 1, none)
    edges.push(at + 1)
  }

  Decomposed { bytes, edges }
}

// Returns each span that has just the quote, in order. They may overlap.
fn Decomposed.occurrences(self, quote: Quote) -> List<Span> {
  wanted = unicode.nfd(quote)
  offsets_of(wanted, @bytes).filter_map(offset => {
    Span { start: try @edges[offset], end: try @edges[offset + wanted.size] }
  })
}

// Returns each offset at which `bytes` has `wanted`, in order.
fn offsets_of(wanted: [u8], bytes: [u8]) -> List<Size> {
  require not wanted.is_empty()

  var offsets = List<Size>()
  var last = bytes.find_bytes(wanted) else return offsets
  var step = 0
  loop {
    offsets.push(last)

    // If the text goes on as it did after the match before, the next one is as far on again.
    // Searching anew would read all of a long quote for each repeat in "la la la …".
    end = last + wanted.size
    if step == 0 or not bytes[end..].starts_with(bytes[end - step..end]) {
      step = 1 + (bytes[last + 1..].find_bytes(wanted) else return offsets)
    }

    last += step
  }
}
