// What a search asks for, and which of a poem's notes match it.
import json { Json }
import ./fields { Value }
import ./spans { Span }
import ./verse { Language }

// A note matches if it passes every test that's given. For each clause in `having` there must be
// such a note, and for each in `without` there mustn't.
pub data Pattern {
  layer: Text? = none,
  language: Language? = none,
  text: Text? = none,
  fields: Map<Text, Value> = Map(),
  flagged: Bool? = none,
  crosses_line_break: Bool? = none,
  having: List<Clause> = [],
  without: List<Clause> = [],
}

pub Pattern is Json { having as "with" }

// Some other note that matches `note`, and to which this one has that relation.
pub data Clause { relation: Relation, note: Pattern }

pub type Relation = overlaps | inside | contains | same_span | straddles | linked

// Whether two spans of one text have this relation.
fn Relation.holds(self, span: Span, other: Span) -> Bool {
  match self {
    :overlaps => span.overlaps(other)
    :inside => other.contains(span)
    :contains => span.contains(other)
    :same_span => span == other
    :straddles => span.overlaps(other) and not span.contains(other) and not other.contains(span)
    :linked => false
  }
}

spec fn has(span: Span, at: Int) -> Bool { span.start <= at < span.end }

spec fn share(a: Span, b: Span) -> Bool {
  any at: Int { has(a, at) and has(b, at) }
}

spec fn has_more(a: Span, b: Span) -> Bool {
  any at: Int { has(a, at) and not has(b, at) }
}

// What the relations mean, in terms of the characters that two spans have.
pub proof fn relations_are_about_characters(a: Span, b: Span) {
  claim Relation.overlaps.holds(a, b) == share(a, b)
  claim Relation.inside.holds(a, b) == not has_more(a, b)
  claim Relation.contains.holds(a, b) == not has_more(b, a)
  claim Relation.same_span.holds(a, b) == (not has_more(a, b) and not has_more(b, a))
  claim Relation.straddles.holds(a, b) == (share(a, b) and has_more(a, b) and has_more(b, a))

  prove has(a, a.start) and has(a, a.end - 1) and has(b, b.start) and has(b, b.end - 1)
}

// What a search knows about one note of a poem.
pub data Entry {
  id: Text,
  text: Text,
  language: Text,
  layer: Text,
  place: Place?,      // A flagged note has none.
  links: List<Size>,  // Its counterparts' positions among the poem's entries.
}

pub data Place { span: Span, crosses_line_break: Bool }

// Says for each of a poem's entries whether it matches. Those of one text must be together. Values
// can be large, so an entry doesn't hold them, and `has_values` is asked by its id.
pub fn Pattern.matches(
  self,
  entries: [Entry],
  has_values: fn(Str, Map<Text, Value>) -> Bool,
) -> List<Bool> {
  var found = entries.map(entry => {
    @describes(entry) and (@fields.is_empty() or has_values(entry.id, @fields))
  })

  for clause in @having {
    narrow(edit found, entries, clause.relation, clause.note.matches(entries, has_values), true)
  }

  for clause in @without {
    narrow(edit found, entries, clause.relation, clause.note.matches(entries, has_values), false)
  }

  found
}

fn Pattern.describes(self, entry: Entry) -> Bool {
  (@layer is none or @layer == entry.layer)
    and (@language is none or @language == entry.language)
    and (@text is none or @text == entry.text)
    and (@flagged is none or @flagged == (entry.place is none))
    and (@crosses_line_break is none or @crosses_line_break == entry.place?.crosses_line_break)
}

// Keeps the entries for which having this relation to one of `others` is as `wanted`. Nobody knows
// where a flagged note is, so it fails a test of position either way. Its links still count.
fn narrow(
  edit found: List<Bool>,
  entries: [Entry],
  relation: Relation,
  others: [Bool],
  wanted: Bool,
) {
  if relation is :linked {
    for at, entry in entries {
      found[at] = found[at] and entry.links.any(other => others[other]) == wanted
    }

    return
  }

  var first = 0
  for in_text in entries.chunks_by(entry => entry.text[..]) {
    var neighbors = List<(Int, Span)>()
    for at, entry in in_text {
      if others[first + at] and entry.place is some(place) { neighbors.push((at, place.span)) }
    }

    for at, entry in in_text {
      found[first + at] = found[first + at]
        and entry.place is some(place)
        and neighbors.any(((other, span)) => relation.holds(place.span, span) and other != at)
          == wanted
    }

    first += in_text.size
  }
}
