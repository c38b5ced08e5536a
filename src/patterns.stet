// What a search asks for, and which of a poem's notes match it.
import json { Json }
import ./fields { Value }
import ./spans { Span }
import ./verse { Language }

// A note matches if it passes every test that's given. For each clause in `having` there must be
// such a note, and for each in `without` there mustn't.
pub data Pattern {
  layer: Text? = none,
  language: Language? = none,
  text: Text? = none,
  fields: Map<Text, Value> = Map(),
  flagged: Bool? = none,
  crosses_line_break: Bool? = none,
  having: List<Clause> = [],
  without: List<Clause> = [],
}

pub Pattern is Json { having as "with" }

// Some other note that matches `note`, and to which this one has that relation.
pub data Clause { relation: Relation, note: Pattern }

pub type Relation = overlaps | inside | contains | same_span | straddles | linked

// Whether two spans of one text have this relation.
fn Relation.holds(self, span: Span, other: Span) -> Bool {
  match self {
    :overlaps => span.overlaps(other)
    :inside => other.contains(span)
    :contains => span.contains(other)
    :same_span => span == other
    :straddles => span.overlaps(other) and not span.contains(other) and not other.contains(span)
    :linked => false
  }
}

spec fn has(span: Span, at: Int) -> Bool { span.start <= at < span.end }

spec fn share(a: Span, b: Span) -> Bool {
  any at: Int { has(a, at) and has(b, at) }
}

spec fn has_more(a: Span, b: Span) -> Bool {
  any at: Int { has(a, at) and not has(b, at) }
}

// What the relations mean, in terms of the characters that two spans have.
pub proof fn relations_are_about_characters(a: Span, b: Span) {
  claim Relation.overlaps.holds(a, b) == share(a, b)
  claim Relation.inside.holds(a, b) == not has_more(a, b)
  claim Relation.contains.holds(a, b) == not has_more(b, a)
  claim Relation.same_span.holds(a, b) == (not has_more(a, b) and not has_more(b, a))
  claim Relation.straddles.holds(a, b) == (share(a, b) and has_more(a, b) and has_more(b, a))

  prove has(a, a.start) and has(a, a.end - 1) and has(b, b.start) and has(b, b.end - 1)
}

// What a search knows about one note of a poem.
pub data Entry {
  id: Text,
  text: Text,
  language: Text,
  layer: Text,
  place: Place?,      // A flagged note has none.
  links: List<Size>,  // Its counterparts' positions among the poem's entries.
}

pub data Place { span: Span, crosses_line_break: Bool }

// Says for each of a poem's entries whether it matches. Values can be large, so an entry doesn't
// hold them, and `has_values` is asked by its id.
pub fn Pattern.matches(
  self,
  entries: [Entry],
  has_values: fn(Str, Map<Text, Value>) -> Bool,
) -> List<Bool> {
  claim result.size == entries.size
  claim every at in 0..entries.size { result[at] == @is_hit(entries, at, has_values) }

  // A note that has a link is never reported as having no counterpart, even if either is flagged.
  claim every at in 0..entries.size {
    if result[at]
        and @without.any(clause => clause.relation is :linked and clause.note.is_blank()) {
      every other in 0..entries.size { not relates(entries, at, :linked, other) }
    }
  }

  var found = entries.map(entry => {
    @describes(entry) and (@fields.is_empty() or has_values(entry.id, @fields))
  })

  for clause in @having {
    narrow(edit found, entries, clause.relation, clause.note.matches(entries, has_values), true)
  }

  for clause in @without {
    narrow(edit found, entries, clause.relation, clause.note.matches(entries, has_values), false)
  }

  found
}

fn Pattern.describes(self, entry: Entry) -> Bool {
  (@layer is none or @layer == entry.layer)
    and (@language is none or @language == entry.language)
    and (@text is none or @text == entry.text)
    and (@flagged is none or @flagged == (entry.place is none))
    and (@crosses_line_break is none or @crosses_line_break == entry.place?.crosses_line_break)
}

// Keeps the entries for which having this relation to one of `others` is as `wanted`. Nobody knows
// where a flagged note is, so it fails a test of position either way. Its links still count.
fn narrow(
  edit found: List<Bool>,
  entries: [Entry],
  relation: Relation,
  others: [Bool],
  wanted: Bool,
) {
  proved require found.size == entries.size and others.size == entries.size
  claim found.size == entries.size
  claim every at in 0..entries.size {
    found[at] == ((old found)[at] and passes(entries, at, relation, others, wanted))
  }

  if relation is :linked {
    for at, entry in entries {
      found[at] = found[at] and entry.links.any(other => others[other]) == wanted
    }

    return
  }

  neighbors = placed_by_text(entries, others)
  for at, entry in entries {
    invariant every i in 0..entries.size {
      found[i] == ((old found)[i] and (i >= at or passes(entries, i, relation, others, wanted)))
    }

    found[at] = found[at]
      and entry.place is some(place)
      and (neighbors.get(entry.text) is some(spans)
          and spans.any(((other, span)) => relation.holds(place.span, span) and other != at))
        == wanted
  }
}

// Returns the position and span of each chosen entry that isn't flagged, under its text's id.
fn placed_by_text(entries: [Entry], is_chosen: [Bool]) -> Map<Text, List<(Size, Span)>> {
  proved require is_chosen.size == entries.size
  claim has_placed(result, entries, is_chosen, entries.size)

  var placed = Map<Text, List<(Size, Span)>>()
  for at, entry in entries {
    invariant has_placed(placed, entries, is_chosen, at)

    if is_chosen[at] and entry.place is some(place) {
      placed.get_or_insert(entry.text, []).push((at, place.span))
    }
  }

  placed
}

spec fn has_placed(
  placed: Map<Text, List<(Size, Span)>>,
  entries: [Entry],
  is_chosen: [Bool],
  done: Int,
) -> Bool {
  done <= entries.size
    and done <= is_chosen.size
    and (every text, spans in placed {
      every item in spans {
        item.0 < done
          and is_chosen[item.0]
          and entries[item.0].text == text
          and entries[item.0].place?.span == item.1
      }
    })
    and every at in 0..done {
      if is_chosen[at] and entries[at].place is not none {
        placed.get(entries[at].text) is some(spans) and any item in spans { item.0 == at }
      }
    }
}

// Whether the entry at `at` passes a clause, given which entries match the clause's own pattern.
spec fn passes(
  entries: [Entry],
  at: Int,
  relation: Relation,
  others: [Bool],
  wanted: Bool,
) -> Bool {
  can_ask(entries, at, relation)
    and wanted
      == any other in 0..others.size { others[other] and relates(entries, at, relation, other) }
}

spec fn can_ask(entries: [Entry], at: Int, relation: Relation) -> Bool {
  relation is :linked or entries.get(at)?.place is not none
}

spec fn relates(entries: [Entry], at: Int, relation: Relation, other: Int) -> Bool {
  a = entries.get(at) else return false
  b = entries.get(other) else return false
  if relation is :linked {
    return any link in a.links { link == other }
  }

  at != other
    and a.text == b.text
    and a.place is some(here)
    and b.place is some(there)
    and relation.holds(here.span, there.span)
}

// Whether the pattern has a test for this language, at any depth.
pub spec fn Pattern.names(self, language: Str) -> Bool {
  @language == language
    or (any clause in @having { clause.note.names(language) })
    or any clause in @without { clause.note.names(language) }
}

spec fn Pattern.is_blank(self) -> Bool { identical(self, Pattern {}) }

// Rule 6: whether the entry at `at` matches.
spec fn Pattern.is_hit(
  self,
  entries: [Entry],
  at: Int,
  has_values: fn(Str, Map<Text, Value>) -> Bool,
) -> Bool {
  entry = entries.get(at) else return false
  (if @layer is some(layer) { entry.layer == layer })
    and (if @language is some(language) { entry.language == language })
    and (if @text is some(text) { entry.text == text })
    and (if @flagged is some(flagged) { flagged != (entry.place is not none) })
    and (if @crosses_line_break is some(crosses) {
      entry.place is some(place) and place.crosses_line_break == crosses
    })
    and (@fields.is_empty() or has_values(entry.id, @fields))
    and (every clause in @having {
      can_ask(entries, at, clause.relation) and any other in 0..entries.size {
        relates(entries, at, clause.relation, other)
          and clause.note.is_hit(entries, other, has_values)
      }
    })
    and every clause in @without {
      can_ask(entries, at, clause.relation) and not any other in 0..entries.size {
        relates(entries, at, clause.relation, other)
          and clause.note.is_hit(entries, other, has_values)
      }
    }
}
