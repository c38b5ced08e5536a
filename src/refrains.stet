// Says which line of one revision is which line of the next. A line is distinct if its wording
// occurs just once in each. Any other wording that both have is a refrain, and each copy of it is
// known by the distinct lines around it.
import diff
import ./pairing

// The numbers of a line, or of a stanza, in the old revision and the new one.
pub type Pair = (Size, Size)

// Each revision is a list of its lines' wordings, with none for a blank line. No line is in two
// pairs. A copy is in none if it was cut or added, or if nothing says which it is.
pub fn same_lines(before: [Text?], after: [Text?]) -> List<Pair> {
  distinct = distinct_lines(before, after)
  stanzas = whole_stanzas(before, after, distinct)
  known = distinct + by_neighbors(Stretches(before, after, distinct, stanzas))

  // A blank line may have come or gone between a copy and its stanza, so this ignores them.
  known + by_position(Stretches(before, after, known, []))
}

// A line such as * * * has no wording to be recognized by.
fn distinct_lines(before: [Text?], after: [Text?]) -> List<Pair> {
  new_numbers = numbers_by_wording(after)
  numbers_by_wording(before).filter_map((wording, numbers) => {
    if wording.is_empty() { return none }
    if numbers is [i] and (try new_numbers.get(wording)) is [j] { (i, j) } else { none }
  })
}

fn numbers_by_wording(lines: [Text?]) -> Map<Text, List<Size>> {
  var numbers = Map<Text, List<Size>>()
  for number, line in lines { numbers.get_or_insert(line else continue, []).push(number) }
  numbers
}

// Returns the stanzas that have the same distinct lines in both revisions, and at least one.
fn whole_stanzas(before: [Text?], after: [Text?], distinct: [Pair]) -> List<Pair> {
  (old_stanzas, new_stanzas) = (stanza_numbers(before), stanza_numbers(after))
  links = Set.of(distinct.map(((i, j)) => (old_stanzas[i], new_stanzas[j]))).keys()
  (from, to) = (links.group_by(link => link.0), links.group_by(link => link.1))
  links.filter(link => from[link.0].size == 1 and to[link.1].size == 1)
}

// A line's stanza is numbered by the blank lines above it.
fn stanza_numbers(lines: [Text?]) -> List<Size> {
  var numbers = List<Size>(), blanks: Size = 0
  for line in lines {
    numbers.push(blanks)
    if line is none { blanks += 1 }
  }

  numbers
}

// What's next to a stretch: a known line, or with none, the edge of its text or its whole stanza.
// Lines and stanzas have their old numbers here, in either revision.
data Bound { stanza: Size?, is_above: Bool, line: Size? }

data Line { number: Size, wording: Text }

// The lines between two bounds, apart from blank ones. `rank` counts the known lines above them.
data Stretch { above: Bound, below: Bound, rank: Size, lines: List<Line> = [] }

data Stretches { before: List<Stretch>, after: List<Stretch> }

// Divides each revision at the known lines. Each of `stanzas` is like a text of its own, so what's
// in it is never next to anything outside.
fn Stretches.new(before: [Text?], after: [Text?], known: [Pair], stanzas: [Pair]) -> Stretches {
  Stretches {
    before: divide(before, Map.of(known, ((i, _)) => (i, i)), Map.of(stanzas, ((i, _)) => (i, i))),
    after: divide(after, Map.of(known, ((i, j)) => (j, i)), Map.of(stanzas, ((i, j)) => (j, i))),
  }
}

// The maps give the old numbers of the known lines and the whole stanzas.
fn divide(lines: [Text?], known: Map<Size, Size>, stanzas: Map<Size, Size>) -> List<Stretch> {
  var found = List<Stretch>(), closed: Size = 0, rank: Size = 0
  var last_known = Bound { stanza: none, is_above: true, line: none }
  for number, stanza_number in stanza_numbers(lines) {
    wording = lines[number] else continue
    stanza: Size? = stanzas.get(stanza_number)
    if known.get(number) is some(line) {
      for edit stretch in found[closed..] {
        if stretch.below.stanza is none or stretch.below.stanza == stanza {
          stretch.below.line = line
        }
      }

      closed = found.size
      rank += 1
      last_known = Bound { stanza, is_above: true, line }
      continue
    }

    if closed == found.size or found[found.size - 1].above.stanza != stanza {
      line = if stanza is none or stanza == last_known.stanza { last_known.line } else { none }
      above = Bound { stanza, is_above: true, line }
      found.push(Stretch { above, below: Bound { stanza, is_above: false, line: none }, rank })
    }

    found[found.size - 1].lines.push(Line { number, wording })
  }

  found
}

// Where a copy is. A bound counts only if the other revision has a copy next to it too. So a copy
// follows either bound if the other says nothing, and two that disagree leave it with no match. If
// neither counts, as when the lines on both sides were reordered, it goes by its rank.
type Place = beside(Bound?, Bound?) | ranked(stanza: Size?, rank: Size)

// It touches a distinct line if no line between them was cut, added or reworded. It's settled if
// none in its whole stretch was.
data Occurrence { line: Line, touches_distinct: Bool, is_settled: Bool }

// Matches the copies that are in the same place, in order.
fn by_neighbors(stretches: Stretches) -> List<Pair> {
  new_places = copies_by_place(stretches.after, stretches.before)
  var pairs = List<Pair>()
  for place, copies in copies_by_place(stretches.before, stretches.after) {
    pairs += in_order(copies, new_places.get(place) else continue)
  }

  pairs
}

fn copies_by_place(stretches: [Stretch], others: [Stretch]) -> Map<Place, List<Occurrence>> {
  var wordings = Set<Text>(), bounds = Set<(Text, Bound)>()
  for stretch in others {
    for line in stretch.lines {
      wordings.add(line.wording)
      bounds.extend([(line.wording, stretch.above), (line.wording, stretch.below)])
    }
  }

  var places = Map<Place, List<Occurrence>>()
  for stretch in stretches {
    first_change = stretch.lines.find_where(line => not wordings.has(line.wording))
    last_change = stretch.lines.find_last_where(line => not wordings.has(line.wording))
    for at, line in stretch.lines {
      if not wordings.has(line.wording) { continue }
      above: Bound? = if bounds.has((line.wording, stretch.above)) { stretch.above } else { none }
      below: Bound? = if bounds.has((line.wording, stretch.below)) { stretch.below } else { none }
      place: Place = if above is none and below is none {
        :ranked(stretch.above.stanza, stretch.rank)
      } else {
        :beside(above, below)
      }

      touches_distinct = (above?.line is not none and at < (first_change else stretch.lines.size))
        or (below?.line is not none and at > (last_change else -1))
      is_settled = first_change is none
      places.get_or_insert(place, []).push(Occurrence { line, touches_distinct, is_settled })
    }
  }

  places
}

fn in_order(before: [Occurrence], after: [Occurrence]) -> List<Pair> {
  // If lines were only added, or only cut, the copies that stayed touch the same distinct lines.
  if before.all(it => it.is_settled) or after.all(it => it.is_settled) {
    (was, now) = (before.filter(it => it.touches_distinct), after.filter(it => it.touches_distinct))
    if not was.is_empty() and wordings_of(was) == wordings_of(now) {
      return List.filled_by(was.size, at => (was[at].line.number, now[at].line.number))
    }
  }

  (old_wordings, new_wordings) = (wordings_of(before), wordings_of(after))
  pairing.sure_pairs(diff.items(old_wordings, new_wordings), old_wordings, new_wordings)
    .map(((i, j)) => (before[i].line.number, after[j].line.number))
}

fn wordings_of(copies: [Occurrence]) -> List<Text> { copies.map(it => copy it.line.wording) }

// Matches the copies that have as many lines as before between them and both of their bounds.
fn by_position(stretches: Stretches) -> List<Pair> {
  new_lines = Map.of(stretches.after, it => ((it.above, it.below, it.lines.size), copy it.lines))
  var pairs = List<Pair>()
  for stretch in stretches.before {
    now = new_lines.get((stretch.above, stretch.below, stretch.lines.size)) else continue
    for at, line in stretch.lines {
      if line.wording == now[at].wording { pairs.push((line.number, now[at].number)) }
    }
  }

  pairs
}
