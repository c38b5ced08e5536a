// Says which line of one revision is which line of the next. A line is distinct if its wording
// occurs just once in each. Any other wording that both have is a refrain, and each copy of it is
// known by the distinct lines around it.
//
// In the small poems below, each letter is a line, F is a refrain, and a space is a blank line. So
// "aF bF" is two couplets. refrains.tests checks what's said of each.
import diff
import ./lines { Line }
import ./pairing

// The numbers of a line, or of a stanza, in the old revision and the new one.
pub type Pair = (Size, Size)

// Each revision is all of its lines, in order. No line is in two pairs, and a blank one is in none.
// Nor is a copy that was cut or added, or one that nothing tells from another.
pub fn same_lines(before: [Line], after: [Line]) -> List<Pair> {
  // From "aF bF" to "bF cF", the first pass finds b, which is the only distinct line.
  distinct = distinct_lines(before, after)

  // The second finds the copy that's just below b in both. The other two stay unmatched.
  stretches = Stretches(before, after, distinct, whole_stanzas(before, after, distinct))
  known = distinct + by_neighbors(stretches)

  // From "aF bF" to "a F b F", each copy has left its stanza, so only the third pass finds it.
  known + across_blank_lines(before, after, known, stretches)
}

// A line such as * * * has no wording to be recognized by.
fn distinct_lines(before: [Line], after: [Line]) -> List<Pair> {
  new_numbers = numbers_by_wording(after)
  numbers_by_wording(before).filter_map((wording, numbers) => {
    if wording.is_empty() { return none }
    if numbers is [i] and (try new_numbers.get(wording)) is [j] { (i, j) } else { none }
  })
}

fn numbers_by_wording(lines: [Line]) -> Map<Text, List<Size>> {
  var numbers = Map<Text, List<Size>>()
  for line in lines { numbers.get_or_insert(line.wording, []).push(line.number) }
  numbers
}

// A stanza is whole if it has the same distinct lines in both revisions, and at least one. From
// "aF bF c" to "aF bFc", only the first is.
fn whole_stanzas(before: [Line], after: [Line], distinct: [Pair]) -> List<Pair> {
  (old_stanzas, new_stanzas) = (stanza_numbers(before), stanza_numbers(after))
  links = Set.of(distinct.map(((i, j)) => (old_stanzas[i], new_stanzas[j]))).keys()
  (from, to) = (links.group_by(link => link.0), links.group_by(link => link.1))
  links.filter(link => from[link.0].size == 1 and to[link.1].size == 1)
}

// A line's stanza is numbered by the blank lines above it.
fn stanza_numbers(lines: [Line]) -> List<Size> {
  var numbers = List<Size>(), blanks: Size = 0
  for line in lines {
    numbers.push(blanks)
    if line.is_blank() { blanks += 1 }
  }

  numbers
}

// What's next to a stretch: a known line, or with none, the edge of its text or its whole stanza.
// In "aF bF" with both stanzas whole, the first copy's bounds are a and the end of its stanza, and
// not b. Lines and stanzas have their old numbers here, in either revision.
data Bound { stanza: Size?, is_above: Bool, line: Size? }

// The lines between two bounds, apart from blank ones. `rank` counts the known lines above them. If
// a, b and c are known, "aFxbcF" has the stretch "Fx" at rank 1, and "F" at rank 3.
data Stretch { above: Bound, below: Bound, rank: Size, lines: List<Line> = [] }

// Whether one of its lines comes before another, if there are both. Outside a whole stanza, lines
// with no blank one between them belong together, so neither does.
fn Stretch.is_before(self, first: Size?, second: Size?) -> Bool {
  (i, j) = (first else return true, second else return true)
  i < j and (@above.stanza is not none or @lines[j].number - @lines[i].number > j - i)
}

data Stretches { before: List<Stretch>, after: List<Stretch> }

// Divides each revision at the known lines. Each of `stanzas` is like a text of its own, so what's
// in it is never next to anything outside.
fn Stretches.new(before: [Line], after: [Line], known: [Pair], stanzas: [Pair]) -> Stretches {
  Stretches {
    before: divide(before, Map.of(known, ((i, _)) => (i, i)), Map.of(stanzas, ((i, _)) => (i, i))),
    after: divide(after, Map.of(known, ((i, j)) => (j, i)), Map.of(stanzas, ((i, j)) => (j, i))),
  }
}

// The maps give the old numbers of the known lines and the whole stanzas.
fn divide(lines: [Line], known: Map<Size, Size>, stanzas: Map<Size, Size>) -> List<Stretch> {
  var found = List<Stretch>(), closed: Size = 0, rank: Size = 0
  var last_known = Bound { stanza: none, is_above: true, line: none }
  for number, stanza_number in stanza_numbers(lines) {
    if lines[number].is_blank() { continue }
    stanza: Size? = stanzas.get(stanza_number)
    if known.get(number) is some(line) {
      for edit stretch in found[closed..] {
        if stretch.below.stanza is none or stretch.below.stanza == stanza {
          stretch.below.line = line
        }
      }

      closed = found.size
      rank += 1
      last_known = Bound { stanza, is_above: true, line }
      continue
    }

    if closed == found.size or found[found.size - 1].above.stanza != stanza {
      line = if stanza is none or stanza == last_known.stanza { last_known.line } else { none }
      above = Bound { stanza, is_above: true, line }
      found.push(Stretch { above, below: Bound { stanza, is_above: false, line: none }, rank })
    }

    found[found.size - 1].lines.push(lines[number])
  }

  found
}

// Where a copy is. A bound counts only if the other revision has a copy next to it too.
// - From "aFbc eF" to "aFcb eF", the first copy follows a, since b and c say nothing.
// - From "aFbFcF" to "bFaFcF", the copy between a and c has no match, since those two disagree.
// - From "abFcd eF" to "baFdc eF", neither of the first copy's bounds counts, so it goes by rank.
type Neighborhood = beside(Bound?, Bound?) | ranked(stanza: Size?, rank: Size)

// It touches a distinct line if it's nearer to that than any line that was cut, added or reworded.
// It's settled if its stretch has no such line. From "aF" to "aFxF", the old copy is settled, and
// only the first new one touches a.
data RefrainCopy { line: Line, touches_distinct: Bool, is_settled: Bool }

fn are_settled(copies: [RefrainCopy]) -> Bool { copies.all(it => it.is_settled) }

// Matches the copies that are in the same neighborhood.
fn by_neighbors(stretches: Stretches) -> List<Pair> {
  new_copies = copies_by_neighborhood(stretches.after, stretches.before)
  var pairs = List<Pair>()
  for neighborhood, before in copies_by_neighborhood(stretches.before, stretches.after) {
    after = new_copies.get(neighborhood) else continue
    if are_settled(before) or are_settled(after) {
      pairs += touching(before, after) else in_order(before, after)
    } else if neighborhood is :beside(some(_), some(_)) {
      // One stanza may have been cut and another added, so this takes just the same place.
      pairs += in_order(before, after)
    }
  }

  pairs
}

fn copies_by_neighborhood(
  stretches: [Stretch],
  others: [Stretch],
) -> Map<Neighborhood, List<RefrainCopy>> {
  var wordings = Set<Text>(), bounds = Set<(Text, Bound)>()
  for stretch in others {
    for line in stretch.lines {
      wordings.add(line.wording)
      bounds.extend([(line.wording, stretch.above), (line.wording, stretch.below)])
    }
  }

  var copies = Map<Neighborhood, List<RefrainCopy>>()
  for stretch in stretches {
    first_change = stretch.lines.find_where(line => not wordings.has(line.wording))
    last_change = stretch.lines.find_last_where(line => not wordings.has(line.wording))
    for at, line in stretch.lines {
      if not wordings.has(line.wording) { continue }
      above: Bound? = if bounds.has((line.wording, stretch.above)) { stretch.above } else { none }
      below: Bound? = if bounds.has((line.wording, stretch.below)) { stretch.below } else { none }
      neighborhood: Neighborhood = if above is none and below is none {
        :ranked(stretch.above.stanza, stretch.rank)
      } else {
        :beside(above, below)
      }

      is_settled = first_change is none
      touches_distinct = (above?.line is not none and stretch.is_before(at, first_change))
        or (below?.line is not none and stretch.is_before(last_change, at))
      copies.get_or_insert(neighborhood, [])
        .push(RefrainCopy { line, touches_distinct, is_settled })
    }
  }

  copies
}

// If lines were only added, or only cut, the copies that stayed are those that touch a distinct
// line, as from "aF" to "aFxF".
fn touching(before: [RefrainCopy], after: [RefrainCopy]) -> List<Pair>? {
  (was, now) = (before.filter(it => it.touches_distinct), after.filter(it => it.touches_distinct))
  if was.is_empty() or was.map(it => it.line.wording) != now.map(it => it.line.wording) {
    return none
  }

  List.filled_by(was.size, at => (was[at].line.number, now[at].line.number))
}

// Punctuation may say which copy came or went. It often goes with a line's place in the poem, so
// it's not trusted over a distinct line that touches only some of them.
fn in_order(before: [RefrainCopy], after: [RefrainCopy]) -> List<Pair> {
  by_wording = match_by(before, after, line => copy line.wording)
  if by_wording.size == min(before.size, after.size) { return by_wording }

  is_settled = are_settled(before) and are_settled(after)
  if not is_settled and (before + after).any(it => it.touches_distinct) { return by_wording }

  as_written = match_by(before, after, line => copy line.written)
  if as_written.size > by_wording.size { as_written } else { by_wording }
}

// Matches the copies in order by a key, and leaves out any that could as well be another.
fn match_by(before: [RefrainCopy], after: [RefrainCopy], key_of: fn(Line) -> Text) -> List<Pair> {
  (old_keys, new_keys) = (before.map(it => key_of(it.line)), after.map(it => key_of(it.line)))
  pairing.sure_pairs(diff.items(old_keys, new_keys), old_keys, new_keys)
    .map(((i, j)) => (before[i].line.number, after[j].line.number))
}

// A blank line may have come or gone between a copy and its stanza, so this ignores them. But a
// stanza that has as many copies as before didn't lose or gain one in that way. So from "aF bF" to
// "Fa Fb", the copy between a and b isn't the same one, since its home is another stanza.
fn across_blank_lines(
  before: [Line],
  after: [Line],
  known: [Pair],
  in_stanzas: Stretches,
) -> List<Pair> {
  old_homes = home_stanzas(in_stanzas.before, in_stanzas.after)
  new_homes = home_stanzas(in_stanzas.after, in_stanzas.before)
  by_position(Stretches(before, after, known, []))
    .filter(((i, j)) => old_homes.get(i) == new_homes.get(j))
}

// Matches the copies that have as many lines as before between them and both of their bounds.
fn by_position(stretches: Stretches) -> List<Pair> {
  new_lines = Map.of(stretches.after, it => ((it.above, it.below, it.lines.size), copy it.lines))
  var pairs = List<Pair>()
  for stretch in stretches.before {
    now = new_lines.get((stretch.above, stretch.below, stretch.lines.size)) else continue
    for at, line in stretch.lines {
      if line.wording == now[at].wording { pairs.push((line.number, now[at].number)) }
    }
  }

  pairs
}

// A copy's home is its whole stanza, if that has as many copies of it in both revisions. This gives
// the home of each line that has one.
fn home_stanzas(stretches: [Stretch], others: [Stretch]) -> Map<Size, Size> {
  other_copies = copies_by_stanza(others)
  var homes = Map<Size, Size>()
  for key, numbers in copies_by_stanza(stretches) {
    if other_copies.get(key)?.size != numbers.size { continue }
    for number in numbers { homes[number] = key.0 }
  }

  homes
}

fn copies_by_stanza(stretches: [Stretch]) -> Map<(Size, Text), List<Size>> {
  var copies = Map<(Size, Text), List<Size>>()
  for stretch in stretches {
    stanza = stretch.above.stanza else continue
    for line in stretch.lines {
      copies.get_or_insert((stanza, line.wording), []).push(line.number)
    }
  }

  copies
}
